// An invitation lasts only as long as its sender is a regional manager.
import calls { Seen }
import random
import server/scenarios { TestClient, anonymous, checkpoint, consistently, kill, start }
import ./access { Seat }
import ./account { mailed_code, signed_in }
import ./main { play }
import ./people { id_of, invited }
import ./region { set_up_region }
import ./reset
import ./departments

with scenarios

// Returns the code in the link that they're mailed.
fn invite(sender: TestClient, name: Str, seat: Seat) -> Text {
  since = checkpoint()
  sender.send(Server.people.invite(name, "{name}@example.com", seat))
  mailed_code(name, since)
}

// Tries a link, and returns whether it worked.
fn accept(code: Str) -> Bool {
  anonymous().send(Server.reset.set_password(code, "a-password")) catch e {
    expect e.code == "bad-link"
    return false
  }

  true
}

fn still_invited(rita: TestClient) -> List<Text> {
  rita.send(Server.people.list()).filter(it => it.is_invited).map(it => it.name)
}

test "disabling a regional manager ends the invitations that they sent last, for good" {
  play(() => {
    region = set_up_region()
    (rita, (ann, ann_id)) = (region.rita, invited("ann", :regional_manager))
    bea = invite(ann, "bea", :regional_manager)
    cy = invite(ann, "cy", :department(region.pricing))
    expect accept(invite(ann, "dee", :store(region.corner)))
    _ = invite(ann, "eve", :store(region.mall))
    eve = invite(rita, "eve", :store(region.mall))
    kill()
    start([])

    rita.send(Server.people.set_disabled(ann_id, true))
    expect not accept(bea) and not accept(cy) and still_invited(rita) == ["eve"]
    since = checkpoint()
    scenarios.move_clock(1h)
    for name in ["bea", "cy"] {
      anonymous().send(Server.reset.send_link("{name}@example.com"))
    }

    expect consistently(1m, () => since.outgoing_calls("MAIL").is_empty())
    expect signed_in("dee").send(Server.account.me()).place.name == "Corner" and accept(eve)

    rita.send(Server.people.set_disabled(ann_id, false))
    expect not accept(bea) and accept(invite(rita, "bea", :regional_manager))
  })
}

test "moving a regional manager ends their invitations, and a change to a store manager doesn't" {
  play(() => {
    region = set_up_region()
    (rita, (ann, ann_id)) = (region.rita, invited("ann", :regional_manager))
    (bea, cy) = (invite(ann, "bea", :regional_manager), invite(ann, "cy", :regional_manager))
    cora_id = id_of(rita, "cora")
    rita.send(Server.people.move(cora_id, Seen.of(Seat.store(region.corner)), :store(region.mall)))
    rita.send(Server.people.set_disabled(cora_id, true))
    expect accept(cy)

    rita.send(
      Server.people.move(ann_id, Seen.of(Seat.regional_manager), :department(region.pricing))
    )
    expect not accept(bea)
  })
}

// ## Against a plain model
// The model is written from NOTES.md. Everyone is known by name, and "admin" is never changed.

const guests: List<Text> = ["ann", "bea", "cy", "dee"]

// `sender` is none once they've accepted.
data Account { seat: Seat, sender: Text?, is_disabled: Bool = false }

fn Account.can_manage(self) -> Bool {
  @seat is :regional_manager and @sender is none and not @is_disabled
}

type Step = invite(Seat) | accept | withdraw | move(Seat) | set_disabled(Bool) | restart

fn any_step(edit rng: random.Rng, account: Account?, department_id: Str) -> Step {
  seat: Seat = if rng.below(4) == 0 { :department(department_id) } else { :regional_manager }
  found = account else return :invite(seat)
  match rng.below(10) {
    0 => :restart
    1..=2 => :set_disabled(not found.is_disabled)
    3..=4 => :move(seat)
    _ if found.sender is none or found.is_disabled => :move(seat)
    5..=6 => :invite(seat)
    7 => :withdraw
    else => :accept
  }
}

// Takes a step that `by` makes about `name`.
fn step_model(edit model: Map<Text, Account>, by: Str, name: Str, step: Step) {
  match step {
    :invite(seat) => model[name] = Account { seat, sender: by }
    :accept => if edit model.get(name) is some(account) { account.sender = none }
    :withdraw => _ = model.swap_remove(name)
    :move(seat) => if edit model.get(name) is some(account) { account.seat = seat }
    :set_disabled(is_disabled) => if edit model.get(name) is some(account) {
      account.is_disabled = is_disabled
    }
    :restart => {}
  }

  managers = model.filter((_, account) => account.can_manage()).keys()
  model.retain((_, account) => account.sender is none or managers.has(account.sender else ""))
}

test "a link works just while whoever sent it last has stayed a regional manager" (seed: u64) {
  set_time_limit(5m)
  play(() => {
    admin = signed_in("admin")
    department_id = admin.send(Server.departments.add("Pricing"))
    var model = Map<Text, Account>(), codes = Map<Text, Text>(), rng = random.new(seed)
    model["admin"] = Account { seat: :regional_manager, sender: none }
    for _ in 0..30 {
      name = guests[rng.below(guests.size)]
      managers = model.filter((other, account) => account.can_manage() and other != name).keys()
      by = managers[max(rng.below(managers.size), rng.below(managers.size))]
      (client, was) = (signed_in(by), copy model.get(name))
      step = any_step(edit rng, was, department_id)
      match step {
        :invite(seat) => codes[name] = invite(client, name, seat)
        :accept => if codes.swap_remove(name) is some(code) {
          expect accept(code)
        } else {
          continue
        }
        :withdraw => client.send(Server.people.withdraw(id_of(admin, name)))
        :move(seat) =>
          client.send(Server.people.move(id_of(admin, name), Seen.of(was?.seat else never), seat))
        :set_disabled(is_disabled) => {
          client.send(Server.people.set_disabled(id_of(admin, name), is_disabled))
          if codes.swap_remove(name) is some(code) { expect not accept(code) }
        }
        :restart => {
          kill()
          start([])
        }
      }

      step_model(edit model, by, name, step)
      for other, code in codes {
        if not model.has(other) { expect (step, other, accept(code)) == (step, other, false) }
      }

      codes.retain((other, _) => model.has(other))
      listed = admin.send(Server.people.list())
      expect listed.size == model.size
      for person in listed {
        account = model.get(person.email.cut('@').0) else never
        expect (person.place.seat, person.is_invited, person.is_disabled)
          == (account.seat, account.sender is not none, account.is_disabled)
      }
    }
  })
}
