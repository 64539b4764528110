// The preview under a proposal's fields, which the page works out from the stores' loads.
import test_tabs { BrowserTab, css }
import server/scenarios { becomes_true, wait }
import ./board
import ./job { Terms }
import ./main { play }
import ./region { Region, propose_job, set_up_region, this_week }

with scenarios, test_tabs

test "a repeating job's preview warns of an overload in any of its weeks" {
  play(() => {
    region = set_up_region()
    _ = region.release_new("Stocktaking", 100, 0, week: this_week + 2)
    tab = region.sam.open_tab("/propose")
    tab.type("Fixed minutes", "60")
    tab.type("Repeat", "3 weeks running")
    expect tab.texts(css(".verdict")) == ["This would overload Corner."]
    expect tab.texts(css(".outcome")) == ["40 min over", "7 h 20 min left"]
    expect tab.is_visible("6 h in all") and tab.is_visible("Least time in the week of Mar 15")
  })
}

test "minutes that can't be read aren't previewed as no time at all" {
  play(() => {
    tab = set_up_region().sam.open_tab("/propose")
    (field, typed) = each(("Minutes per aisle", "30.5"), ("Fixed minutes", "6001"))
    tab.type(field, typed)
    expect not tab.has_text(css(".verdict"), "stores have time for this")
    expect tab.texts(css(".cost, .outcome, .total")).is_empty()
  })
}

test "one week's loads aren't used to preview another, while that one's are on their way" {
  play(() => {
    region = set_up_region()
    _ = region.release_new("Stocktaking", 100, 0)
    tab = region.sam.open_tab("/propose")
    tab.type("Fixed minutes", "60")
    tab.set_network(:offline)
    tab.type("Which week?", "Mar 1 – Mar 7 · This week")
    wait(10s)
    expect not tab.has_text(css(".verdict"), "stores have time for this")
    expect tab.texts(css(".outcome")).is_empty()

    tab.set_network(:ok)
    expect becomes_true(1m, () => tab.is_visible("This would overload Corner."))
  })
}

// ## Against the gate

type Fifths = Int where 0 <= it <= 5
type Minutes = Int where 0 <= it <= 15

type Entry =
  | fixed(Minutes)
  | per_aisle(Minutes)
  | mistype(field: Bool, Typo)
  | this_week
  | next_week
  | repeat(Repeat)

table Typo | text: Str {
  blank    | ""
  fraction | "2.5"
  unit     | "1h"
  too_many | "7000"
}

table Repeat | label: Str {
  once       | "Just that week"
  twice      | "2 weeks running"
  thrice     | "3 weeks running"
}

fn enter(tab: BrowserTab, entry: Entry) {
  match entry {
    :fixed(minutes) => tab.type("Fixed minutes", "{minutes * 5}")
    :per_aisle(minutes) => tab.type("Minutes per aisle", "{minutes}")
    :mistype(true, typo) => tab.type("Fixed minutes", typo.text)
    :mistype(false, typo) => tab.type("Minutes per aisle", typo.text)
    :this_week => tab.type("Which week?", "Mar 1 – Mar 7 · This week")
    :next_week => tab.type("Which week?", "Mar 8 – Mar 14 · Next week")
    :repeat(repeat) => tab.type("Repeat", repeat.label)
  }
}

// Fills each of the first four weeks by so many fifths, at Corner and then at Mall.
fn fill_weeks(region: Region, fullness: [Fifths]) {
  for i, fifths in fullness {
    if fifths == 0 { continue }
    (store_id, minutes) = if i < 4 { (region.corner, 120) } else { (region.mall, 600) }
    terms = Terms { ..region.terms("Busy", minutes * fifths / 5, 0), week: this_week + i % 4 }
    region.rita.send(region.releasing(propose_job(region.pat, terms), [store_id]))
  }
}

// Tries to release each of Safety's jobs to each store, and says how that went in a preview's
// words.
fn verdict_of_the_gate(region: Region) -> Text? {
  jobs = region.sam.send(Server.board.every_job(true))
  if jobs.is_empty() { return none }
  var refused = List<Text>()
  for (name, store_id) in [("Corner", region.corner), ("Mall", region.mall)] {
    statuses = jobs.map(job => region.rita.post_call(region.releasing(job.id, [store_id])).status())
    if statuses.has(400) { refused.push(name) }
  }

  if refused.is_empty() { return "All 2 chosen stores have time for this." }
  "This would overload {refused.join(" and ")}."
}

test "a preview says just what the gate will, and is only silent if it can't know" (
  fullness: [Fifths; 8],
  entries: [Entry; 5],
  offline_from: Fifths,
) {
  set_time_limit(5m)
  play(() => {
    region = set_up_region()
    fill_weeks(region, fullness)
    tab = region.sam.open_tab("/propose")
    tab.type("What should stores do?", "Drill")
    for i, entry in entries {
      if i == offline_from { tab.set_network(:offline) }
      enter(tab, entry)
    }

    early = tab.texts(css(".verdict .success, .verdict .danger")).first()
    tab.set_network(:ok)
    wait(1m)
    settled = tab.texts(css(".verdict .success, .verdict .danger")).first()
    tab.click("Send for a decision")
    expect settled == verdict_of_the_gate(region)
    expect early is none or early == settled
  })
}
