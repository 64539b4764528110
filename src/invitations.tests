// An invitation lasts only as long as its sender is a regional manager.
import calls { Seen }
import random
import tasks
import test_tabs { css }
import server/members
import server/password_reset
import server/rules
import server/saved_state
import server/scenarios { TestClient, anonymous, checkpoint, consistently, kill, start, wait }
import ./access { Seat }
import ./account { mailed_code, signed_in }
import ./main { play }
import ./people { id_of, invited }
import ./region { set_up_region }
import ./reset
import ./departments
import ./state { database }

with scenarios

// Returns the code in the link that they're mailed.
fn invite(sender: TestClient, name: Str, seat: Seat) -> Text {
  since = checkpoint()
  sender.send(Server.people.invite(name, "{name}@example.com", seat))
  mailed_code(name, since)
}

// Tries a link, and returns whether it worked.
fn accept(code: Str) -> Bool {
  anonymous().send(Server.reset.set_password(code, "a-password")) catch e {
    expect e.code == "bad-link"
    return false
  }

  true
}

fn still_invited(rita: TestClient) -> List<Text> {
  rita.send(Server.people.list()).filter(it => it.membership is not :joined).map(it => it.name)
}

test "disabling a regional manager ends the invitations that they sent last, for good" {
  play(() => {
    region = set_up_region()
    (rita, (ann, ann_id)) = (region.rita, invited("ann", :regional_manager))
    bea = invite(ann, "bea", :regional_manager)
    cy = invite(ann, "cy", :department(region.pricing))
    expect accept(invite(ann, "dee", :store(region.corner)))
    _ = invite(ann, "eve", :store(region.mall))
    eve = invite(rita, "eve", :store(region.mall))
    kill()
    start([])

    expect rita.send(Server.people.set_disabled(ann_id, true))
      == ["bea@example.com", "cy@example.com"]
    expect not accept(bea) and not accept(cy) and still_invited(rita) == ["eve"]
    since = checkpoint()
    scenarios.move_clock(1h)
    for name in ["bea", "cy"] {
      anonymous().send(Server.reset.send_link("{name}@example.com"))
    }

    expect consistently(1m, () => since.outgoing_calls("MAIL").is_empty())
    expect signed_in("dee").send(Server.account.me()).place.name == "Corner" and accept(eve)

    expect rita.send(Server.people.set_disabled(ann_id, false)).is_empty()
    expect not accept(bea) and accept(invite(rita, "bea", :regional_manager))
  })
}

test "moving a regional manager ends their invitations, and a change to a store manager doesn't" {
  play(() => {
    region = set_up_region()
    (rita, (ann, ann_id)) = (region.rita, invited("ann", :regional_manager))
    (bea, cy) = (invite(ann, "bea", :regional_manager), invite(ann, "cy", :regional_manager))
    cora_id = id_of(rita, "cora")
    expect rita.send(
      Server.people.move(cora_id, Seen.of(Seat.store(region.corner)), :store(region.mall))
    ).is_empty()
    expect rita.send(Server.people.set_disabled(cora_id, true)).is_empty()
    expect accept(cy)

    demotion =
      Server.people.move(ann_id, Seen.of(Seat.regional_manager), :department(region.pricing))
    expect rita.send(demotion) == ["bea@example.com"]
    expect not accept(bea)
  })
}

test "an invitation that races its sender's removal is either refused or ended" {
  play(() => {
    (rita, (ann, ann_id)) = (signed_in("admin"), invited("ann", :regional_manager))
    removal = each(
      Server.people.set_disabled(ann_id, true),
      Server.people.move(ann_id, Seen.of(Seat.regional_manager), :waiting),
    )
    simulate(only: [], () => {
      (inviting, ended) = tasks.all(
        () => ann.post_call(Server.people.invite("bea", "bea@example.com", :regional_manager)),
        () => rita.send(removal),
      )
      expect inviting.status() is 200 | 401 | 403 and still_invited(rita).is_empty()
      expect ended.size == if inviting.status() == 200 { 1 } else { 0 }
    })
  })
}

test "if a link is used as its sender is disabled, they either join or are reported" {
  play(() => {
    (rita, (ann, ann_id)) = (signed_in("admin"), invited("ann", :regional_manager))
    code = invite(ann, "bea", :regional_manager)
    simulate(only: [], () => {
      (has_joined, ended) =
        tasks.all(() => accept(code), () => rita.send(Server.people.set_disabled(ann_id, true)))
      outcome = (has_joined, ended.size, rita.send(Server.people.list()).size)
      expect outcome == (true, 0, 3) or outcome == (false, 1, 2)
    })
  })
}

// Saves an invitation as a build did before senders were recorded.
fn save_old_invitation() {
  with saved_state.Store = database.open(state.store_options) {
    database.change(rules.no_caller(), (_, tx) => {
      _ = password_reset.invite(edit tx, "old@example.com", members.allowed_by_app(), database)
    })

    database.close()
  }
}

fn main_with_old_invitation() -> u8 {
  save_old_invitation() catch e { panic("{e}") }
  main.main()
}

test "an invitation whose sender isn't known ends when any regional manager is disabled or moved" {
  scenarios.run(main_with_old_invitation, settings: main.scene_settings(), () => {
    code = mailed_code("old", scenarios.Checkpoint {})
    (rita, (_, ann_id)) = (signed_in("admin"), invited("ann", :regional_manager))
    as_manager = Seen.of(Seat.regional_manager)

    // Bea has only been invited to be one, so she can't have sent it.
    _ = invite(rita, "bea", :regional_manager)
    for harmless in [
      Server.people.set_disabled(invited("nia").1, true),
      Server.people.move(id_of(rita, "bea"), as_manager, :waiting),
      Server.people.move(ann_id, as_manager, :regional_manager),
    ] {
      expect rita.send(harmless).is_empty()
    }

    is_accepted = each(false, true)
    if is_accepted { expect accept(code) }
    removal = each(
      Server.people.set_disabled(ann_id, true),
      Server.people.move(ann_id, as_manager, :waiting),
    )
    ended: List<Text> = if is_accepted { [] } else { ["old@example.com"] }
    expect rita.send(removal) == ended and not accept(code) and still_invited(rita) == ["bea"]
  })
}

test "an invitation whose mail an older version had queued is followed like any other" {
  scenarios.run(main_with_old_invitation, autostart: false, settings: main.scene_settings(), () => {
    is_refused = each(false, true)
    if is_refused { scenarios.set_peer("smtp", :status(550)) }
    start([])
    wait(5s)
    scenarios.move_clock(scenarios.day * 35)
    wait(5s)
    invitees =
      signed_in("admin").send(Server.people.list()).filter(it => it.membership is not :joined)
    expect invitees.map(it => it.membership is :not_sent) == [is_refused]
  })
}

test "whoever removes a regional manager is told which invitations ended, even if a reply is lost"
    with test_tabs {
  play(() => {
    (ann, _) = invited("ann", :regional_manager)
    for name in ["bea", "cy"] { _ = invite(ann, name, :waiting) }
    tab = signed_in("admin").open_tab("/people")
    tab.click("Change ann@example.com")
    is_move = each(false, true)
    if is_move {
      tab.click("Change where they work")
      tab.type("Where they work", "Nowhere yet")
    }

    tab.set_network(
      each(:ok, :lost_reply(1)),
      only: "/_calls/people/{if is_move { "move" } else { "set_disabled" }}",
    )
    tab.click(if is_move { "Save" } else { "Disable their account" })
    wait(1m)
    expect tab.is_visible(
      "These invitations have ended, so send any that are still wanted again: bea@example.com, cy@example.com"
    )
    expect tab.texts(css("tbody td:nth-child(2)")) == ["ann@example.com", "admin@example.com"]
  })
}

// ## Against a plain model
// The model is written from NOTES.md. Everyone is known by name, and "admin" is never changed.

const guests: List<Text> = ["ann", "bea", "cy", "dee"]

// `sender` is none once they've accepted.
data Account { seat: Seat, sender: Text?, is_disabled: Bool = false }

fn Account.can_manage(self) -> Bool {
  @seat is :regional_manager and @sender is none and not @is_disabled
}

type Step = invite(Seat) | accept | withdraw | move(Seat) | set_disabled(Bool) | restart

fn any_step(edit rng: random.Rng, account: Account?, department_id: Str) -> Step {
  seat: Seat = if rng.below(4) == 0 { :department(department_id) } else { :regional_manager }
  found = account else return :invite(seat)
  match rng.below(10) {
    0 => :restart
    1..=2 => :set_disabled(not found.is_disabled)
    3..=4 => :move(seat)
    _ if found.sender is none or found.is_disabled => :move(seat)
    5..=6 => :invite(seat)
    7 => :withdraw
    else => :accept
  }
}

// Takes a step that `by` makes about `name`.
fn step_model(edit model: Map<Text, Account>, by: Str, name: Str, step: Step) {
  match step {
    :invite(seat) => model[name] = Account { seat, sender: by }
    :accept => if edit model.get(name) is some(account) { account.sender = none }
    :withdraw => _ = model.swap_remove(name)
    :move(seat) => if edit model.get(name) is some(account) { account.seat = seat }
    :set_disabled(is_disabled) => if edit model.get(name) is some(account) {
      account.is_disabled = is_disabled
    }
    :restart => {}
  }

  managers = model.filter((_, account) => account.can_manage()).keys()
  model.retain((_, account) => account.sender is none or managers.has(account.sender else ""))
}

test "a link works just while whoever sent it last has stayed a regional manager" (seed: u64) {
  set_time_limit(5m)
  play(() => {
    admin = signed_in("admin")
    department_id = admin.send(Server.departments.add("Pricing"))
    var model = Map<Text, Account>(), codes = Map<Text, Text>(), rng = random.new(seed)
    model["admin"] = Account { seat: :regional_manager, sender: none }
    for _ in 0..30 {
      name = guests[rng.below(guests.size)]
      managers = model.filter((other, account) => account.can_manage() and other != name).keys()
      by = managers[max(rng.below(managers.size), rng.below(managers.size))]
      (client, was) = (signed_in(by), copy model.get(name))
      step = any_step(edit rng, was, department_id)
      var reported = List<Text>()
      match step {
        :invite(seat) => codes[name] = invite(client, name, seat)
        :accept => if codes.swap_remove(name) is some(code) {
          expect accept(code)
        } else {
          continue
        }
        :withdraw => client.send(Server.people.withdraw(id_of(admin, name)))
        :move(seat) => reported =
          client.send(Server.people.move(id_of(admin, name), Seen.of(was?.seat else never), seat))
        :set_disabled(is_disabled) => {
          reported = client.send(Server.people.set_disabled(id_of(admin, name), is_disabled))
          if codes.swap_remove(name) is some(code) { expect not accept(code) }
        }
        :restart => {
          kill()
          start([])
        }
      }

      others = model.keys().filter(other => other != name)
      step_model(edit model, by, name, step)
      ended = others.filter(other => not model.has(other))
      expect reported.sorted() == ended.map(other => "{other}@example.com").sorted()
      for other, code in codes {
        if not model.has(other) { expect (step, other, accept(code)) == (step, other, false) }
      }

      codes.retain((other, _) => model.has(other))
      listed = admin.send(Server.people.list())
      expect listed.size == model.size
      for person in listed {
        account = model.get(person.email.cut('@').0) else never
        expect (person.place.seat, person.membership is not :joined, person.is_disabled)
          == (account.seat, account.sender is not none, account.is_disabled)
      }
    }
  })
}
