// People says "Not sent" once an invitation's mail has been given up.
import random
import test_tabs { BrowserTab, css, in_row }
import server/scenarios { anonymous, checkpoint, day, kill, move_clock, set_peer, start, wait }
import ./access
import ./account { mailed_code, signed_in }
import ./main { play }
import ./people { id_of }
import ./region { set_up_region }
import ./reset

with scenarios, test_tabs

// The badges in this person's row of People.
fn badges(tab: BrowserTab, name: Str) -> List<Text> {
  tab.texts(in_row("{name}@example.com", css(".badge")))
}

test "an invitation is Not sent once its mail is refused or given up, until it's sent again" {
  play(() => {
    region = set_up_region()
    (rita, corner) = (region.rita, access.Seat.store(region.corner))
    set_peer("smtp", :status(550))
    rita.send(Server.people.invite("Bo", "bo@example.com", corner))
    wait(1s)
    set_peer("smtp", :ok)
    rita.send(Server.people.invite("Cy", "cy@example.com", corner))
    tab = rita.open_tab("/people")
    expect badges(tab, "bo") == ["Not sent"] and badges(tab, "cy") == ["Invited"]
    kill()
    start([])
    tab.reload()
    expect badges(tab, "bo") == ["Not sent"] and badges(tab, "cy") == ["Invited"]

    since = checkpoint()
    rita.send(Server.people.invite("Bo", "bo@example.com", corner))
    tab.reload()
    expect badges(tab, "bo") == ["Invited"]
    anonymous().send(Server.reset.set_password(mailed_code("bo", since), "a-password"))
    tab.reload()
    expect badges(tab, "bo").is_empty()

    set_peer("smtp", :down)
    rita.send(Server.people.invite("Dee", "dee@example.com", corner))
    tab.close()
    wait(70h)
    later = rita.open_tab("/people")
    expect badges(later, "dee") == ["Invited"]
    later.close()
    wait(4h)
    last = rita.open_tab("/people")
    expect badges(last, "dee") == ["Not sent"] and badges(last, "cy") == ["Invited"]
    last.click("Change dee@example.com")
    last.click("Withdraw the invitation")
    expect not last.screen().contains("dee@example.com")
  })
}

test "a slow mail that's accepted doesn't stand for a newer invitation that's refused" {
  play(() => {
    rita = signed_in("admin")
    set_peer("smtp", :slow(5s))
    rita.send(Server.people.invite("Bo", "bo@example.com", :waiting))
    wait(each(1s, 4_990ms, 5s))
    set_peer("smtp", :status(550))
    rita.send(Server.people.invite("Bo", "bo@example.com", :waiting))
    wait(1m)
    expect badges(rita.open_tab("/people"), "bo") == ["Not sent"]
  })
}

// ## Against a plain model
// The model is written from NOTES.md. Each step is followed by two hours, in which any mail that's
// waiting is tried again. A run's steps add up to under three days, apart from the long ones.

type Relay = accepts | refuses | is_down
type Fate = being_tried | accepted | given_up

type Step =
  | invite
  | set_relay(Relay)
  | forget_password
  | disable_for_a_while
  | restart
  | pass_days(Int)
  | stop_for_days(Int)

fn any_step(edit rng: random.Rng) -> Step {
  match rng.below(12) {
    0..=2 => :invite
    3..=5 => :set_relay([Relay.accepts, :refuses, :is_down, :is_down][rng.below(4)])
    6..=7 => :forget_password
    8 => :disable_for_a_while
    9 => :restart
    10 => :pass_days([4, 35][rng.below(2)])
    else => :stop_for_days(8)
  }
}

// `is_theirs` says whether the step was about this person.
table fate_after(fate: Fate, step: Step, is_theirs: Bool) -> Fate {
  _            | :invite                            | true => :being_tried
  :being_tried | :disable_for_a_while               | true => :given_up
  :being_tried | :pass_days(_) or :stop_for_days(_) | _    => :given_up
  _            | _                                  | _    => fate
}

table fate_at(relay: Relay, fate: Fate) -> Fate {
  :accepts | :being_tried => :accepted
  :refuses | :being_tried => :given_up
  _        | _            => fate
}

fn set_relay(relay: Relay) {
  response: scenarios.PeerResponse = match relay {
    :accepts => :ok
    :refuses => :status(550)
    :is_down => :down
  }

  set_peer("smtp", response, optional: true)
}

fn pass(time: Duration) {
  wait(3s)
  move_clock(time)
  wait(5s)
}

test "People says Not sent just when the latest invitation's mail has been given up" {
  set_time_limit(10m)
  seed = u64(each(0..24))
  play(() => {
    var rng = random.new(seed), model = Map<Text, Fate>()
    var relay = Relay.all[rng.below(3)]
    set_relay(relay)
    for turn in 0..16 {
      (rita, name) = (signed_in("admin"), ["bo", "cy", "dee"][rng.below(3)])
      step = if model.has(name) { any_step(edit rng) } else { :invite }
      match step {
        :invite => rita.send(Server.people.invite(name, "{name}@example.com", :waiting))
        :set_relay(next) => {
          relay = next
          set_relay(relay)
        }
        :forget_password => anonymous().send(Server.reset.send_link("{name}@example.com"))
        :disable_for_a_while => for is_disabled in [true, false] {
          _ = rita.send(Server.people.set_disabled(id_of(rita, name), is_disabled))
          pass(2h)
        }
        :restart | :stop_for_days(_) => {
          kill()
          if step is :stop_for_days(days) { move_clock(day * days) }
          start([])
        }
        :pass_days(days) => pass(day * days)
      }

      pass(2h)
      _ = model.get_or_insert(name, :being_tried)
      tab = signed_in("admin").open_tab("/people", browser: "device {turn}")
      for other in model.keys() {
        fate = fate_at(relay, fate_after(model.get(other) else never, step, other == name))
        model[other] = fate
        expected: List<Text> = [if fate is :given_up { "Not sent" } else { "Invited" }]
        expect (turn, step, other, badges(tab, other)) == (turn, step, other, expected)
      }

      tab.close()
    }
  })
}
