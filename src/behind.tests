import test_tabs { BrowserTab, css }
import server/scenarios { TestClient, becomes_true, wait }
import ./account { signed_in }
import ./board
import ./calendar
import ./excuses
import ./gate
import ./main { play }
import ./region {
  catching_up, excusing, march_8, march_15, outstanding_rows, propose_job, set_up_region, this_week,
}

with scenarios

// A store's figure on someone's board, and the lines that make it up.
fn behind_at(member: TestClient, store_id: Str) -> (Int, List<Text>) {
  stores = member.send(Server.board.of_week(none)).behind else []
  found = stores.first_where(it => it.store_id == store_id) else panic("every store has a figure")
  lines = found.lines.map(line => {
    "{line.job?.title else "-"}, {line.department.name}, {calendar.name_of(line.week)}, {line.minutes}"
  })

  (found.minutes, lines)
}

test "a store isn't behind on a job that's caught up or excused, until it misses that again" {
  play(() => {
    region = set_up_region()
    (rita, corner, mall) = (region.rita, region.corner, region.mall)
    id = region.release_labels()
    wait(168h)
    rita.send(catching_up(id, [(corner, march_15)]))
    rita.send(excusing([id], mall))
    expect behind_at(rita, corner) == (0, []) and behind_at(rita, mall) == (0, [])
    rita.send(Server.excuses.undo(id, mall))
    expect behind_at(rita, mall) == (220, ["Labels, Pricing, March 1, 220"])
    wait(168h)
    expect behind_at(rita, corner) == (0, [])
    wait(168h)
    expect behind_at(rita, corner) == (60, ["Labels, Pricing, March 15, 60"])
  })
}

test "a store isn't behind on a job that it was left out of or had taken back" {
  play(() => {
    region = set_up_region()
    (rita, corner, mall) = (region.rita, region.corner, region.mall)
    rita.send(Server.gate.take_back(region.release_labels(to: [mall]), mall, "Busy"))
    wait(168h)
    expect outstanding_rows(rita).size == 2
    expect behind_at(rita, corner) == (0, []) and behind_at(rita, mall) == (0, [])
  })
}

test "a leftover counts for four weeks, by the aisles of the week that was missed" {
  play(() => {
    region = set_up_region()
    _ = region.leave_labels_undone()
    region.release_to_corner(region.pat, "Aisle signs", 30, week: march_8)
    wait(168h * 2)
    region.change_corner(6, 2)
    (labels, signs) = ("Labels, Pricing, March 1, 60", "Aisle signs, Pricing, March 8, 30")
    expect behind_at(region.rita, region.corner) == (90, [labels, signs])
    expect outstanding_rows(region.rita)[0] == "Labels, Corner, not_done, 80, March 15"
    wait(168h * 2)
    expect behind_at(region.rita, region.corner) == (90, [labels, signs])

    wait(168h)
    rita = signed_in("admin")  // Her session has run out.
    expect behind_at(rita, region.corner) == (30, [signs])
    wait(168h)
    expect behind_at(rita, region.corner) == (0, []) and outstanding_rows(rita).size == 2
  })
}

test "everyone has the same figure, but a department only gets the time of others' jobs" {
  play(() => {
    region = set_up_region()
    for (title, minutes) in [("Zones", 1), ("aisle 10", 2), ("Aisle 9", 4)] {
      region.release_to_corner(region.pat, title, minutes)
    }

    region.release_to_corner(region.sam, "Exits", 8)
    region.release_to_corner(region.sam, "Alarms", 16, week: march_8)
    region.release_to_corner(region.pat, "Banners", 32, week: march_8)
    wait(168h * 2)
    (for_rita, for_sam) =
      (behind_at(region.rita, region.corner), behind_at(region.sam, region.corner))
    expect for_rita.0 == 63 and for_sam.0 == 63
    expect for_rita.1 == [
      "Aisle 9, Pricing, March 1, 4",
      "aisle 10, Pricing, March 1, 2",
      "Exits, Safety, March 1, 8",
      "Zones, Pricing, March 1, 1",
      "Alarms, Safety, March 8, 16",
      "Banners, Pricing, March 8, 32",
    ]
    expect for_sam.1 == [
      "Exits, Safety, March 1, 8",
      "-, Pricing, March 1, 7",
      "Alarms, Safety, March 8, 16",
      "-, Pricing, March 8, 32",
    ]
    expect behind_at(region.cora, region.corner) fails e and e.kind is :forbidden
  })
}

// ## Through the page

fn figures(tab: BrowserTab) -> List<Text> { tab.texts(css("tbody .store-name strong, .behind")) }

fn opened(tab: BrowserTab) -> List<Text> {
  tab.texts(css("dialog h2, dialog li > div > *, dialog strong"))
}

test "only this week's board has Behind, which opens and takes none of a store's time"
    with test_tabs {
  play(() => {
    region = set_up_region()
    _ = region.leave_labels_undone()
    region.release_to_corner(region.sam, "Exits", 45)
    wait(158h)  // It's now after 23:00 on Sunday.
    tab = region.rita.open_tab("/")
    expect figures(tab) == ["Corner", "0 min", "Mall", "0 min"]
    tab.click("Corner is 0 min behind")
    expect opened(tab) == ["Corner is 0 min behind"] and tab.is_visible("There are none.")
    tab.close()

    wait(1h)
    later = region.rita.open_tab("/week")
    expect figures(later) == ["Corner", "1 h 45 min", "Mall", "0 min"]
    later.click("Corner is 1 h 45 min behind")
    expect later.address() == "/week"
      and opened(later) == [
        "Corner is 1 h 45 min behind",
        "Exits", "Safety · week of Mar 1", "45 min",
        "Labels", "Pricing · week of Mar 1", "1 h",
      ]
    later.click("Close")
    expect later.texts(css("td:nth-child(4)")) == ["2 h", "10 h"] and later.is_visible("Behind")
    region.release_to_corner(region.pat, "Stocktaking", 120, week: march_8)
    for day in ["2027-03-01", "2027-03-15"] {
      later.visit("/week?of={day}")
      expect figures(later) == ["Corner", "Mall"] and not later.is_visible("Behind")
    }
  })
}

test "a department sorts by Behind, follows its job's link, and sees a late tick" with test_tabs {
  play(() => {
    region = set_up_region()
    id = region.release_labels()
    wait(168h)
    tab = region.pat.open_tab("/")
    expect figures(tab) == ["Corner", "1 h", "Mall", "3 h 40 min"]
    for _ in 0..2 { tab.click("Behind") }
    expect figures(tab) == ["Mall", "3 h 40 min", "Corner", "1 h"]
    tab.click("Following week")
    expect figures(tab) == ["Corner", "Mall"]
    tab.click("Today")
    tab.click("Corner is 1 h behind")
    tab.click("Labels")
    expect tab.address() == "/jobs/{id}" and tab.texts(css("h1")) == ["Labels"]

    tab.visit("/week")
    tab.click("Corner is 1 h behind")
    region.cora.send(region.ticking(id))
    expect becomes_true(15s, () => opened(tab) == ["Corner is 0 min behind"])
    expect figures(tab) == ["Corner", "0 min", "Mall", "3 h 40 min"]
    expect region.corner_list().leftovers.map(it => it.title) == ["Labels"]
    region.cora.send(region.ticking(id, is_done: false))
    expect becomes_true(15s, () => figures(tab) == ["Corner", "1 h", "Mall", "3 h 40 min"])
  })
}

test "a department opens a figure by keyboard, and isn't sent another's job" with test_tabs {
  play(() => {
    region = set_up_region()
    labels = region.release_labels()
    region.release_to_corner(region.sam, "Exits", 45)
    wait(168h)
    tab = region.sam.open_tab("/")
    figure = css("button", text: "1 h 45 min")
    tab.press_in(figure, "enter")
    expect opened(tab) == [
      "Corner is 1 h 45 min behind",
      "Exits", "Safety · week of Mar 1", "45 min",
      "Another department's work", "Pricing · week of Mar 1", "1 h",
    ]
    expect tab.texts(css("dialog a")) == ["Exits"] and tab.is_focused("Close")
    tab.press("tab")
    expect tab.is_focused("Exits")
    received = tab.received_text()
    expect received.contains("Exits")
      and not received.contains("Labels")
      and not received.contains(labels)
    tab.press("escape")
    expect opened(tab).is_empty() and tab.is_focused(figure)
  })
}

test "a figure that was left open doesn't come back with this week's board" with test_tabs {
  play(() => {
    region = set_up_region()
    _ = propose_job(region.pat, region.terms("Posters", 60, 0))
    tab = region.rita.open_tab("/week?of=2027-03-08")
    tab.click("Mar 1 (1)")
    tab.click("Corner is 0 min behind")
    tab.back()
    expect figures(tab) == ["Corner", "Mall"] and opened(tab).is_empty()
    tab.click("Today")
    expect figures(tab) == ["Corner", "0 min", "Mall", "0 min"] and opened(tab).is_empty()
  })
}
