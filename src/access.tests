import calls { Edit, Seen }
import server/access_test { Customer }
import server/request_search
import server/scenarios { Reply, TestClient, anonymous, move_clock }
import server/two_worlds
import ../share/workload { Effort }
import ./account { joined, signed_in }
import ./board
import ./calendar
import ./checklist
import ./departments
import ./excuses
import ./gate
import ./job { Terms }
import ./jobs
import ./loads
import ./main { play }
import ./people { invited }
import ./proposals { NewJob, Proposal }
import ./region { Region, catching_up, excusing, proposal, propose_job, set_up_region, this_week }
import ./stores { StoreDetails }

with scenarios

// This finds each export by itself, and fails if someone can use one to see or change what isn't
// theirs. Each of its two customers is a department, and two stores that it has given work to.
test "each route keeps users apart" {
  set_time_limit(10m)
  access_test.run(play, set_up_users, [
    :shared("/_calls/account/join"),
    :shared("/_calls/reset/*"),

    // Every department sees every store's time, and may propose a job for any of them.
    :shared_reply("/_calls/stores/list"),
    :shared_reply("/_calls/loads/*"),
    :shared_reply("/_calls/board/of_week"),
    :shared_input("/_calls/proposals/*", "store_ids"),
  ])
}

const for_everyone = "/_calls/account/* /_calls/reset/* /_calls/session /_calls/sign_out"

const for_the_regional_manager: List<Text> = [
  "/_calls/calendar/set_time_zone",
  "/_calls/departments/*",
  "/_calls/excuses/*",
  "/_calls/gate/*",
  "/_calls/jobs/other_weeks",
  "/_calls/outstanding/choices",
  "/_calls/people/*",
  "/_calls/stores/* except /_calls/stores/list",
]

fn set_up_users(name: Str) -> Customer {
  rita = signed_in("admin")
  department_id = rita.send(Server.departments.add("Team {name}"))
  (store_id, other_id) = (add_store(rita, "Shop {name}"), add_store(rita, "Kiosk {name}"))
  (proposer, _) = invited(name, :department(department_id))
  (shopkeeper, _) = invited("shop-{name}", :store(store_id))
  (leaver, leaver_id) = invited("left-{name}", :regional_manager)
  (newcomer, signed_out) = (joined("new-{name}"), joined("old-{name}"))
  expect signed_out.post("/_calls/sign_out", "").status() == 204

  released_id = add_jobs(rita, proposer, name, [store_id, other_id])
  shopkeeper.send(Server.checklist.set_done(released_id, store_id, this_week, false))
  Customer {
    people: [proposer, shopkeeper],
    staff: [rita],
    staff_only: for_the_regional_manager,
    refused: [
      (signed_out, "/_calls/account/me"),
      (newcomer, "/_calls/* except {for_everyone}"),
      (shopkeeper, "/_calls/* except /_calls/checklist/* {for_everyone}"),
      (proposer, "/_calls/checklist/*"),
    ],
    leavers: [(leaver, rita.new_call(Server.people.set_disabled(leaver_id, true)))],
  }
}

fn add_store(rita: TestClient, name: Str) -> Text {
  rita.send(Server.stores.add(StoreDetails { name, aisles: 2, spare_hours: 90 }))
}

// Adds a job that waits, one that's released, and two that the second store has missed. Returns the
// id of the released one.
fn add_jobs(rita: TestClient, proposer: TestClient, name: Str, store_ids: List<Text>) -> Text {
  terms = Terms {
    title: "Job {name}",
    instructions: "From {name}",
    week: this_week,
    effort: Effort { fixed: 5, per_aisle: 1 },
    store_ids,
  }

  _ = propose_job(proposer, terms)
  id = propose_job(proposer, terms)
  rita.send(Server.gate.release(Seen.of(proposal(rita, id)), store_ids))
  for is_excused in [false, true] {
    miss_job(rita, propose_job(proposer, terms), store_ids, is_excused)
  }

  id
}

// Each change is then reversed, so that a search can send it again.
fn miss_job(rita: TestClient, id: Str, store_ids: [Text], is_excused: Bool) {
  missing = store_ids[1]
  rita.send(Server.gate.release(Seen.of(proposal(rita, id)), [store_ids[0]]))
  if is_excused {
    rita.send(excusing([id], missing))
    rita.send(Server.excuses.undo(id, missing))
    rita.send(excusing([id], missing))
  } else {
    rita.send(catching_up(id, [(missing, this_week + 1)]))
    rita.send(Server.gate.take_back(id, missing, "Busy", listed_in: this_week + 1))
  }
}

// ## Requests that nobody thought of

// The proofs say nothing of a call that panics, so this looks for a request that gets 500. A seed
// takes over ten seconds, so it has only a few. It can't replay an invitation's id or its code.
test "no request breaks a rule or panics" {
  set_time_limit(30m)
  unreached: [Str] = ["POST /_calls/people/withdraw", "POST /_calls/reset/set_password"]
  request_search.run(play, u8(each(0..8)), set_up_search, except: unreached)
}

// Adds the changes that the search doesn't find by itself.
fn set_up_search(name: Str) -> Customer {
  customer = set_up_users(name)
  (rita, proposer, shopkeeper) = (customer.staff[0], customer.people[0], customer.people[1])
  zone = rita.send(Server.calendar.time_zone())
  _ = rita.send(
    Server.calendar.set_time_zone(Edit.of(zone, if zone == "UTC" { "Asia/Tokyo" } else { "UTC" }))
  )
  waiting = copy proposer.send(Server.board.of_week(none)).waiting[0]

  // The name is changed back, so that the search can send the first change again.
  for (was, now) in [("Team", "Office"), ("Office", "Team")] {
    _ = rita.send(
      Server.departments.rename(waiting.department.id, Edit.of("{was} {name}", "{now} {name}"))
    )
  }

  _ = proposer.send(Server.account.rename(Edit.of(name, "Dr {name}")))

  (mover, mover_id) = invited("moved-{name}", :regional_manager)
  mover.send(Server.people.invite("Guest", "guest-{name}@example.com", :waiting))
  _ = rita.send(Server.people.move(mover_id, Seen.of(Seat.regional_manager), :waiting))

  terms = proposal(proposer, waiting.id).terms
  id = propose_job(proposer, terms)
  _ = proposer.send(Server.proposals.revise(id, Edit.of(terms, Terms { ..terms, title: "Edited" })))
  for week in [this_week + 2, this_week + 1] {
    rita.send(Server.gate.defer(Seen.of(proposal(rita, id)), week, "Busy"))
  }

  proposer.send(Server.proposals.withdraw(Seen.of(proposal(proposer, id))))

  released = copy proposer.send(Server.board.of_week(none)).released[0]
  shopkeeper.send(Server.checklist.set_done(released.id, terms.store_ids[0], this_week, true))
  customer
}

// ## Secrets
// Each of these plays a scene twice, changing only a secret, and fails if any route then sends an
// outsider something different.

// two_worlds can't make up these calls, whose arguments have to agree. `seen` is someone else's
// job, as the outsider would see it if they could.
fn try_hard_calls(region: Region, outsider: TestClient, seen: Proposal) {
  _ = outsider.post_call(Server.calendar.set_time_zone(Edit.of("UTC", "Asia/Tokyo")))
  _ = outsider.post_call(Server.proposals.propose(NewJob { terms: seen.terms, week_count: 2 }))
  _ = outsider.post_call(
    Server.proposals.revise(seen.id, Edit.of(seen.terms, region.terms("Mine", 1, 0)))
  )
  _ = outsider.post_call(Server.proposals.withdraw(Seen.of(seen)))
  _ = outsider.post_call(Server.gate.defer(Seen.of(seen), this_week + 1, "Later"))
  _ = outsider.post_call(Server.gate.release(Seen.of(seen), [region.corner, region.mall]))
  _ = outsider.post_call(Server.gate.take_back(seen.id, region.mall, "Busy"))
  _ = outsider.post_call(catching_up(seen.id, [(region.mall, this_week + 1)]))
  _ = outsider.post_call(excusing([seen.id], region.corner))
  _ = outsider.post_call(Server.excuses.undo(seen.id, region.corner))
  _ = outsider.post_call(Server.jobs.other_weeks(seen.id, :later))
  _ = outsider.post_call(Server.loads.tightest(this_week, 1))
}

test "only the regional manager can tell what a member's email address is" {
  set_time_limit(10m)
  two_worlds.run(play, worlds => {
    region = set_up_region()
    _ = worlds.secretly_either(
      owner: region.rita,
      outsiders: [region.pat, anonymous()],
      () => region.rita.post_call(Server.people.invite("Ann", "ann@example.com", :waiting)),
      () => region.rita.post_call(Server.people.invite("Ann", "amy@example.com", :waiting)),
    )

    seen = proposal(region.sam, propose_job(region.sam, region.terms("Labels", 20, 10)))
    for outsider in [region.pat, anonymous()] { try_hard_calls(region, outsider, seen) }
  })
}

test "neither a store nor another department can tell that a job has been proposed" {
  set_time_limit(10m)
  two_worlds.run(play, worlds => {
    region = set_up_region()
    terms = region.terms("Labels", 20, 10)
    proposing = Server.proposals.propose(NewJob { terms })
    reply = worlds.secretly(
      owner: region.pat,
      outsiders: [region.cora, region.sam],
      () => region.pat.post_call(proposing),
    )
    _ = region.sam.send(proposing)
    seen = Proposal { id: reply.text_at(""), terms, status: :proposed }
    for outsider in [region.cora, region.sam] { try_hard_calls(region, outsider, seen) }
  })
}

test "another department can't tell what a released job is about" {
  set_time_limit(10m)
  two_worlds.run(play, worlds => {
    region = set_up_region()
    _ = worlds.secretly_either(
      owner: region.pat,
      outsiders: [region.sam],
      () => region.cora.post_call(region.ticking(region.release_new("Prices", 20, 10))),
      () => region.cora.post_call(
        region.ticking(region.release_new("Recall", 20, 10), is_done: false)
      ),
    )
  })
}

test "another department can't tell what a store's leftovers are about, or how many there are" {
  set_time_limit(10m)
  two_worlds.run(play, worlds => {
    region = set_up_region()
    own = propose_job(region.sam, region.terms("Exits", 45, 0))
    region.rita.send(region.releasing(own, [region.corner]))
    _ = worlds.secretly_either(
      owner: region.pat,
      outsiders: [region.sam],
      () => leave_over(region, ["Banners", "Coupons"]),
      () => leave_over(region, ["Recall"]),
    )

    terms = Terms { ..region.terms("Labels", 20, 10), week: this_week + 1 }
    id = propose_job(region.sam, terms)
    _ = region.sam.send(Server.proposals.revise(id, Edit.of(terms, Terms {
      ..terms,
      title: "Mine",
    })))

    try_hard_calls(region, region.sam, proposal(region.sam, id))
  })
}

// Both stores miss an hour of Pricing's work, which is split among these jobs.
fn leave_over(region: Region, titles: [Str]) -> Reply {
  for title in titles { _ = region.release_new(title, 60 / titles.size, 0) }
  move_clock(168h)
  region.pat.post_call(Server.board.of_week(none))
}

test "a store can't tell what another store has been given" {
  set_time_limit(10m)
  two_worlds.run(play, worlds => {
    region = set_up_region()
    id = propose_job(region.pat, region.terms("Labels", 20, 10))
    (seen, releasing) = (proposal(region.rita, id), region.releasing(id, [region.mall]))
    _ = worlds.secretly(
      owner: region.rita,
      outsiders: [region.cora],
      () => region.rita.post_call(releasing),
    )
    expect region.cora.send(region.ticking(id)) fails e and e.kind is :not_found
    try_hard_calls(region, region.cora, seen)
  })
}

test "nobody can confirm a guess at a proposal's wording by deciding on it" {
  set_time_limit(10m)
  two_worlds.run(play, worlds => {
    region = set_up_region()
    (guess, other) = (region.terms("Labels", 20, 10), region.terms("Recall", 20, 10))
    reply = worlds.secretly_either(
      owner: region.pat,
      outsiders: [region.cora, region.sam],
      () => region.pat.post_call(Server.proposals.propose(NewJob { terms: guess })),
      () => region.pat.post_call(Server.proposals.propose(NewJob { terms: other })),
    )

    seen = Proposal { id: reply.text_at(""), terms: guess, status: :proposed }
    for outsider in [region.cora, region.sam] { try_hard_calls(region, outsider, seen) }
  })
}

test "a store can't tell whether another has done a job that they share, or had it taken back" {
  set_time_limit(10m)
  two_worlds.run(play, worlds => {
    region = set_up_region()
    (max_of_mall, _) = invited("max", :store(region.mall))
    id = region.release_labels()
    seen = proposal(region.rita, id)
    _ = worlds.secretly_either(
      owner: region.rita,
      outsiders: [region.cora],
      () => max_of_mall.post_call(Server.checklist.set_done(id, region.mall, this_week, true)),
      () => region.rita.post_call(Server.gate.take_back(id, region.mall, "Short of staff")),
    )
    try_hard_calls(region, region.cora, seen)
  })
}

test "a store can't tell whether another has been caught up or excused" {
  set_time_limit(10m)
  two_worlds.run(play, worlds => {
    region = set_up_region()
    id = region.release_labels(to: [region.corner])
    seen = proposal(region.rita, id)
    _ = worlds.secretly_either(
      owner: region.rita,
      outsiders: [region.cora],
      () => region.rita.post_call(catching_up(id, [(region.mall, this_week + 1)])),
      () => region.rita.post_call(excusing([id], region.mall)),
    )
    try_hard_calls(region, region.cora, seen)
  })
}
