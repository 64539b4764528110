// People says "Not sent" once an invitation's mail has been given up.
import test_tabs { BrowserTab, css }
import server/scenarios { anonymous, checkpoint, kill, set_peer, start, wait }
import ./access
import ./account { mailed_code, signed_in }
import ./main { play }
import ./people
import ./region { set_up_region }
import ./reset

with scenarios, test_tabs

// The badges in this person's row of People.
fn badges(tab: BrowserTab, name: Str) -> List<Text> {
  tab.reload()
  tab.texts(test_tabs.in_row("{name}@example.com", css(".badge")))
}

test "an invitation is Not sent once its mail is refused or given up, until it's sent again" {
  play(() => {
    region = set_up_region()
    (rita, corner) = (region.rita, access.Seat.store(region.corner))
    set_peer("smtp", :status(550))
    rita.send(Server.people.invite("Bo", "bo@example.com", corner))
    wait(1s)
    set_peer("smtp", :ok)
    rita.send(Server.people.invite("Cy", "cy@example.com", corner))
    tab = rita.open_tab("/people")
    expect badges(tab, "bo") == ["Not sent"] and badges(tab, "cy") == ["Invited"]
    kill()
    start([])
    expect badges(tab, "bo") == ["Not sent"] and badges(tab, "cy") == ["Invited"]

    since = checkpoint()
    rita.send(Server.people.invite("Bo", "bo@example.com", corner))
    expect badges(tab, "bo") == ["Invited"]
    anonymous().send(Server.reset.set_password(mailed_code("bo", since), "a-password"))
    expect badges(tab, "bo").is_empty()

    set_peer("smtp", :down)
    rita.send(Server.people.invite("Dee", "dee@example.com", corner))
    tab.close()
    wait(70h)
    later = rita.open_tab("/people")
    expect badges(later, "dee") == ["Invited"]
    later.close()
    wait(4h)
    last = rita.open_tab("/people")
    expect badges(last, "dee") == ["Not sent"] and badges(last, "cy") == ["Invited"]
    last.click("Change dee@example.com")
    last.click("Withdraw the invitation")
    expect not last.screen().contains("dee@example.com")
  })
}
