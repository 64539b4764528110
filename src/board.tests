import test_tabs { css }
import server/scenarios { wait }
import ./account { signed_in }
import ./main { play }
import ./proposals
import ./region { Region, propose_job, set_up_region, this_week }

with scenarios

// Labels is released to both stores and done at Corner, and Signs is released to Mall alone. Drill
// is proposed for this week and the next two.
fn fill_week(region: Region) {
  region.cora.send(region.ticking(region.release_labels()))
  signs = propose_job(region.sam, region.terms("Signs", 5, 1))
  region.rita.send(region.releasing(signs, [region.mall]))
  _ = region.sam.send(Server.proposals.propose(proposals.NewJob {
    terms: region.terms("Drill", 61, 0),
    week_count: 3,
  }))

  _ = propose_job(region.pat, region.terms("Posters", 60, 0))
}

test "the board adds up the week, and says which proposals fit" with test_tabs {
  play(() => {
    region = set_up_region()
    fill_week(region)
    tab = region.rita.open_tab("/")
    expect tab.texts(css(".stats dd")) == ["5 h 5 min", "6 h 55 min", "1 h", "Corner"]
    expect tab.texts(css(".waiting li a")) == ["Drill", "Posters"]
    expect tab.texts(css(".waiting .badge")) == ["Overloads 1 store", "Fits"]
    expect tab.texts(css(".released small"))
      == ["Pricing · 4 h 40 min across 2 stores", "Safety · 25 min across 1 store"]
    expect tab.texts(css(".released .badge")) == ["1 of 2 done", "0 of 1 done"]
    expect tab.texts(css("td:nth-child(3)")) == ["1 h", "4 h 5 min"]
    expect tab.texts(css("td:nth-child(4)")) == ["1 h", "5 h 55 min"]
    expect tab.texts(css(".elsewhere a")) == ["Mar 8 (1)", "Mar 15 (1)"]

    tab.click("Following week")
    expect tab.is_visible("Mar 8 – Mar 14") and tab.texts(css(".waiting .badge")) == ["Fits"]
    expect tab.is_visible("Nothing has been released for this week.")
  })
}

test "a department's board has everyone's minutes, but only its own jobs" with test_tabs {
  play(() => {
    region = set_up_region()
    fill_week(region)
    tab = region.pat.open_tab("/")
    expect tab.texts(css(".job-list a")) == ["Posters", "Labels"]
      and tab.count(css(".elsewhere")) == 0
    expect tab.texts(css(".shares li")) == ["Pricing 1 h", "Pricing 3 h 40 min", "Safety 25 min"]
  })
}

test "a proposal that missed its week stays on the board" with test_tabs {
  play(() => {
    region = set_up_region()
    _ = propose_job(region.pat, region.terms("Posters", 60, 0))
    wait(168h)
    tab = region.rita.open_tab("/")
    expect tab.texts(css(".waiting .badge")) == ["Missed its week"]
    tab.click("Posters")
    expect tab.is_visible("Defer…") and not tab.is_visible("Release…")
  })
}

test "the list of jobs has the latest weeks first, and old ones when asked" with test_tabs {
  play(() => {
    region = set_up_region()
    fill_week(region)
    tab = region.sam.open_tab("/jobs")
    expect tab.texts(css(".row-link")) == ["Drill", "Drill", "Signs", "Drill"]
    expect tab.texts(css("td:nth-child(3)"))[..3] == ["Mar 15, 2027", "Mar 8, 2027", "Mar 1, 2027"]
    expect tab.texts(css("td:nth-child(6)"))[2..] == ["34 min", "2 h 2 min"]
    tab.close()

    wait(168h * 9)
    later = signed_in("admin").open_tab("/jobs")
    expect later.count(css(".row-link")) == 2
    later.click("Go back more than 8 weeks")
    expect later.count(css(".row-link")) == 6
  })
}

// A tooltip shows while its element has the focus, so each has to be able to take that.
test "every tooltip on every screen can be reached by keyboard" with test_tabs {
  play(() => {
    region = set_up_region()
    fill_week(region)
    _ = region.release_new("Stocktaking", 100, 0, week: this_week + 1)
    shown = region.rita.send(Server.board.of_week(none))
    (waiting, released) = ("/jobs/{shown.waiting[1].id}", "/jobs/{shown.released[0].id}")
    member = each(region.rita, region.pat, region.cora)
    tab = member.open_tab("/")
    mouse_only = css("[data-tip]:not([tabindex='0']):not([href]):not(button)")
    for path in [
      "/week",
      "/week?of=2027-03-08",
      "/jobs",
      "/outstanding",
      "/stores",
      "/stores/{region.corner}",
      "/departments",
      "/people",
      "/propose",
      released,
      waiting,
    ] {
      tab.visit(path)
      if tab.is_visible("Defer…") { tab.click("Defer…") }
      expect (path, tab.texts(mouse_only)) == (path, [])
    }
  })
}
