// An invitation lasts only as long as its sender is a regional manager.
import calls { Seen }
import server/scenarios { TestClient, anonymous, checkpoint, consistently, kill, start }
import ./access { Seat }
import ./account { mailed_code, signed_in }
import ./main { play }
import ./people { id_of, invited }
import ./region { set_up_region }
import ./reset

with scenarios

// Returns the code in the link that they're mailed.
fn invite(sender: TestClient, name: Str, seat: Seat) -> Text {
  since = checkpoint()
  sender.send(Server.people.invite(name, "{name}@example.com", seat))
  mailed_code(name, since)
}

// Tries a link, and returns whether it worked.
fn accept(code: Str) -> Bool {
  anonymous().send(Server.reset.set_password(code, "a-password")) catch e {
    expect e.code == "bad-link"
    return false
  }

  true
}

fn still_invited(rita: TestClient) -> List<Text> {
  rita.send(Server.people.list()).filter(it => it.is_invited).map(it => it.name)
}

test "disabling a regional manager ends the invitations that they sent last, for good" {
  play(() => {
    region = set_up_region()
    (rita, (ann, ann_id)) = (region.rita, invited("ann", :regional_manager))
    bea = invite(ann, "bea", :regional_manager)
    cy = invite(ann, "cy", :department(region.pricing))
    expect accept(invite(ann, "dee", :store(region.corner)))
    _ = invite(ann, "eve", :store(region.mall))
    eve = invite(rita, "eve", :store(region.mall))
    kill()
    start([])

    rita.send(Server.people.set_disabled(ann_id, true))
    expect not accept(bea) and not accept(cy) and still_invited(rita) == ["eve"]
    since = checkpoint()
    scenarios.move_clock(1h)
    for name in ["bea", "cy"] {
      anonymous().send(Server.reset.send_link("{name}@example.com"))
    }

    expect consistently(1m, () => since.outgoing_calls("MAIL").is_empty())
    expect signed_in("dee").send(Server.account.me()).place.name == "Corner" and accept(eve)

    rita.send(Server.people.set_disabled(ann_id, false))
    expect not accept(bea) and accept(invite(rita, "bea", :regional_manager))
  })
}

test "moving a regional manager ends their invitations, and a change to a store manager doesn't" {
  play(() => {
    region = set_up_region()
    (rita, (ann, ann_id)) = (region.rita, invited("ann", :regional_manager))
    (bea, cy) = (invite(ann, "bea", :regional_manager), invite(ann, "cy", :regional_manager))
    cora_id = id_of(rita, "cora")
    rita.send(Server.people.move(cora_id, Seen.of(Seat.store(region.corner)), :store(region.mall)))
    rita.send(Server.people.set_disabled(cora_id, true))
    expect accept(cy)

    rita.send(
      Server.people.move(ann_id, Seen.of(Seat.regional_manager), :department(region.pricing))
    )
    expect not accept(bea)
  })
}
