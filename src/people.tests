import test_tabs { css }
import server/scenarios { TestClient, anonymous, checkpoint }
import ./account { joined, mailed_code, signed_in }
import ./main { play }
import ./people
import ./region { set_up_region }
import ./reset
import ./stores

// Returns someone whom the regional manager has invited, and their account's id.
pub fn invited(name: Str, seat: Seat = :waiting) -> (TestClient, Text) {
  (admin, since) = (signed_in("admin"), checkpoint())
  admin.send(Server.people.invite(name, "{name}@example.com", seat))
  anonymous().send(Server.reset.set_password(mailed_code(name, since), "a-password"))
  (signed_in(name), id_of(admin, name))
}

pub fn id_of(staff: TestClient, name: Str) -> Text {
  everyone = staff.send(Server.people.list())
  copy (everyone.first_where(it => it.email == "{name}@example.com") else panic("not listed")).id
}

test "a regional manager invites another, demotes them, and disables them"
    with scenarios, test_tabs {
  play(() => {
    (office, since) = (signed_in("admin").open_tab("/account"), checkpoint())
    office.click("People")
    office.click("Invite someone")
    office.type("Their name", "ann")
    office.type("Their email", "ann@example.com")
    office.type("Where they work", "Regional manager")
    office.click("Invite")
    anonymous().send(Server.reset.set_password(mailed_code("ann", since), "a-password"))

    ann = signed_in("ann")
    expect ann.send(Server.people.list()).size == 2
    office.click("Change ann@example.com")
    office.click("Change where they work")
    office.type("Where they work", "Nowhere yet")
    office.click("Save")
    expect ann.send(Server.people.list()) fails e and e.kind is :forbidden
    office.click("Change ann@example.com")
    office.click("Disable their account")
    expect ann.send(Server.people.list()) fails e and e.kind is :signed_out
  })
}

test "a regional manager can disable another, even the first, but not themselves" with scenarios {
  play(() => {
    ((ann, ann_id), first) = (invited("ann", :regional_manager), signed_in("admin"))
    _ = ann.send(Server.people.set_disabled(id_of(ann, "admin"), true))
    expect first.send(Server.people.list()) fails e and e.kind is :signed_out
    expect ann.send(Server.people.set_disabled(ann_id, true)) fails e and e.kind is :forbidden
  })
}

test "a newcomer sees nothing until they're given a place" with scenarios, test_tabs {
  play(() => {
    (region, nia) = (set_up_region(), joined("nia"))
    expect nia.send(Server.stores.list()) fails e and e.kind is :forbidden
    theirs = nia.open_tab("/")
    expect theirs.is_visible("You're nearly in")

    tab = region.rita.open_tab("/people")
    tab.click("Give nia@example.com a place")
    tab.type("Where they work", "Department: Safety")
    tab.click("Save")
    expect nia.send(Server.stores.list()).size == 2
    expect scenarios.becomes_true(15s, () => theirs.address() == "/week")
    expect tab.texts(css("tbody td:nth-child(3)")) == [
      "Corner · store manager",
      "Safety · head office",
      "Pricing · head office",
      "Regional manager",
      "Safety · head office",
    ]
  })
}

test "nobody moves themselves, or is moved to a place that doesn't exist" with scenarios {
  play(() => {
    region = set_up_region()
    (pat_id, seen) = (id_of(region.rita, "pat"), Seen.of(Seat.department(region.pricing)))
    promotion = Server.people.move(pat_id, seen, :regional_manager)
    expect region.pat.send(promotion) fails e and e.kind is :forbidden
    expect region.rita.send(Server.people.move(pat_id, seen, :store("nowhere"))) fails e
      and e.message == "We can't find that store."

    _ = region.rita.send(Server.people.move(pat_id, seen, :waiting))
    expect region.rita.send(promotion) fails e and e.code == "changed_elsewhere"
  })
}
