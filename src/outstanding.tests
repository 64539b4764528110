import test_tabs { css }
import server/scenarios { becomes_true, wait }
import ./account { signed_in }
import ./gate
import ./job { Terms }
import ./main { play }
import ./region {
  Region, catching_up, excusing, march_8, outstanding_rows, propose_job, set_up_region, this_week,
}

with scenarios

test "a job that isn't done is outstanding once its week is over, by the store's present aisles" {
  play(() => {
    region = set_up_region()
    id = region.release_labels()
    wait(158h)  // It's now after 23:00 on Sunday.
    expect outstanding_rows(region.rita).is_empty()
    wait(1h)
    region.change_corner(6, 2)
    expect outstanding_rows(region.rita)
      == ["Labels, Corner, not_done, 80, March 8", "Labels, Mall, not_done, 220, March 8"]
    region.cora.send(region.ticking(id))
    expect outstanding_rows(region.rita) == ["Labels, Mall, not_done, 220, March 8"]

    wait(168h * 60)
    expect outstanding_rows(signed_in("admin")) == ["Labels, Mall, not_done, 220, May 1"]
  })
}

test "a row's first room isn't before its job's week, and may be filled exactly, a year ahead" {
  play(() => {
    region = set_up_region()
    for (title, minutes, week) in [("Later", 10, this_week + 2), ("Drill", 150, this_week)] {
      id = propose_job(region.sam, Terms { ..region.terms(title, minutes, 0), week })
      region.rita.send(region.releasing(id, [region.mall]))
    }

    later = "Later, Corner, left_out, 10, March 15"
    expect outstanding_rows(region.rita) == ["Drill, Corner, left_out, 150, no room", later]
    region.give_hours(region.corner, this_week + 52, 2.5)
    expect outstanding_rows(region.rita) == ["Drill, Corner, left_out, 150, February 28", later]
  })
}

// Pricing's Labels has left out Corner and been taken back from Mall, and Safety's Drill has left
// out Corner. Posters is only proposed.
pub fn miss_jobs(region: Region) {
  region.rita.send(
    Server.gate.take_back(region.release_labels(to: [region.mall]), region.mall, "Busy")
  )
  drill = propose_job(region.sam, region.terms("Drill", 150, 0))
  region.rita.send(region.releasing(drill, [region.mall]))
  _ = propose_job(region.pat, region.terms("Posters", 5, 0))
}

test "the board links to Outstanding, which is narrowed by store or department" with test_tabs {
  play(() => {
    region = set_up_region()
    tab = region.rita.open_tab("/outstanding")
    expect tab.is_visible("Nothing is outstanding.")
    miss_jobs(region)
    tab.visit("/week?of=2027-03-08")
    expect tab.count(css(".outstanding")) == 0
    tab.click("Today")
    tab.click("3 outstanding")
    expect tab.texts(css("tbody td:not(:has(button, input))")) == [
      "Labels", "Corner", "Pricing", "Mar 1, 2027", "Left out", "1 h", "Mar 1, 2027",
      "Labels", "Mall", "Pricing", "Mar 1, 2027", "Taken back", "3 h 40 min", "Mar 1, 2027",
      "Drill", "Corner", "Safety", "Mar 1, 2027", "Left out", "2 h 30 min", "No week has room",
    ]

    tab.click(css("button", text: "Store"))
    tab.click("Corner")
    expect tab.texts(css("tbody a")) == ["Labels", "Drill"]
    tab.press("escape")
    tab.click(css("button", text: "Department"))
    tab.click("Safety")
    expect tab.texts(css("tbody a")) == ["Drill"]
  })
}

test "narrowing Outstanding to every store leaves the same rows, in the same order" with test_tabs {
  play(() => {
    region = set_up_region()
    _ = region.release_labels(to: [region.mall])
    (signs, posters) = (region.release_new("Signs", 5, 0), region.release_new("Posters", 10, 0))
    region.cora.send(region.ticking(posters))
    wait(168h)
    region.rita.send(catching_up(signs, [(region.mall, march_8)]))
    region.rita.send(excusing([posters], region.mall))

    tab = region.rita.open_tab("/week")
    tab.click("3 outstanding")
    cells = css("td[data-label=Job], td[data-label=Store], td[data-label=Why]")
    rows: List<Text> = [
      "Labels", "Corner", "Left out",
      "Labels", "Mall", "Not done",
      "Signs", "Corner", "Not done",
    ]
    expect tab.texts(cells) == rows
    tab.click(css("button", text: "Store"))
    tab.click("Mall")
    expect tab.texts(cells) == rows[3..6]
    tab.click("Corner")
    expect tab.texts(cells) == rows
  })
}

test "a department sees only its own jobs there, and a store doesn't have it" with test_tabs {
  play(() => {
    region = set_up_region()
    miss_jobs(region)
    tab = region.pat.open_tab("/")
    tab.click("2 outstanding")
    expect tab.texts(css("tbody a")) == ["Labels", "Labels"] and not tab.screen().contains("Safety")
    expect tab.count(css("tbody button")) == 0
    asking = Server.outstanding.list(Query { filter: "department:{region.safety}" })
    expect region.pat.send(asking).page.total == 0
    expect region.cora.send(asking) fails e and e.kind is :forbidden
    expect not region.cora.open_tab("/").screen().contains("Outstanding")
  })
}

test "a long list comes in pages, and only the rows on show can be excused" with test_tabs {
  play(() => {
    region = set_up_region()
    for n in 1..=13 { _ = region.release_new("Job {n}", 1, 0) }
    wait(168h)
    tab = region.rita.open_tab("/outstanding")
    expect tab.count(css("tbody a")) == 25
    tab.click("Select Job 1 at Corner")
    tab.click("Next page")
    expect tab.texts(css("tbody a")) == ["Job 13"] and tab.is_disabled("Excuse selected…")
    tab.click("Select Job 13 at Mall")
    tab.click("Excuse selected…")
    tab.type("Tell head office why", "Too late")
    tab.click("Excuse")
    expect tab.count(css("tbody a")) == 25 and tab.is_visible("Select Job 1 at Corner")
  })
}
