import calls { Edit }
import test_tabs { BrowserTab, css }
import server/scenarios
import ./gate
import ./main { play }
import ./proposals
import ./region { Region, propose_job, set_up_region }
import ./stores { StoreDetails }

// Pricing has 60 of Corner's 120 minutes and 220 of Mall's 600, and Safety has 30 of each. Returns
// a proposal that takes 36 minutes at Corner and 68 at Mall.
fn propose_into_busy_week(region: Region) -> Text {
  _ = region.release_new("Prices", 5, 10)
  _ = region.release_new("Posters", 15, 0)
  drill = propose_job(region.sam, region.terms("Drill", 30, 0))
  region.rita.send(region.releasing(drill, [region.corner, region.mall]))
  propose_job(region.sam, region.terms("Exits", 28, 2))
}

fn widths(tab: BrowserTab, row: Int, parts: [Str]) -> List<Text> {
  parts.map(part => tab.attribute(css("tbody tr:nth-child({row}) .bar .{part}"), "style") else "")
}

test "a job shows which store it would overload, and who uses that store's time"
    with scenarios, test_tabs {
  play(() => {
    region = set_up_region()
    tab = region.sam.open_tab("/jobs/{propose_into_busy_week(region)}")
    expect tab.texts(css(".stats dd"))
      == ["Mar 1 – Mar 7", "28 min + 2 min per aisle", "1 h 44 min"]
    expect tab.texts(css(".store-name small")) == ["4 aisles · 2 h spare", "20 aisles · 10 h spare"]
    expect tab.texts(css(".cost")) == ["36 min", "1 h 8 min"]
    expect tab.texts(css(".outcome")) == ["6 min over", "4 h 42 min left"]
    expect tab.texts(css(".shares li"))
      == ["Pricing 1 h", "Safety 30 min", "Pricing 3 h 40 min", "Safety 30 min"]
    expect widths(tab, 1, ["color-1", "color-2", "extra", "spill"])
      == ["width: 50%;", "width: 25%;", "width: 25%;", "width: 25%;"]
    expect widths(tab, 2, ["color-1", "extra"]) == ["width: 36.6%;", "width: 11.3%;"]
    expect tab.count(css(".bar .spill")) == 1 and not tab.screen().contains("Prices")
  })
}

test "a department follows its released job as stores tick it off" with scenarios, test_tabs {
  play(() => {
    region = set_up_region()
    id = region.release_labels()
    tab = region.pat.open_tab("/jobs/{id}")
    region.cora.send(region.ticking(id))
    expect scenarios.becomes_true(15s, () => tab.texts(css(".outcome")) == ["Done", "To do"])
    expect tab.texts(css(".stats dd"))[2..] == ["4 h 40 min", "1 of 2"]
    expect tab.texts(css(".history p"))
      == ["Regional manager released it to 2 stores", "pat proposed it"]
    expect tab.count(css(".extra")) == 0
  })
}

test "a department can find out by keyboard who ticked a job off, and when"
    with scenarios, test_tabs {
  play(() => {
    region = set_up_region()
    id = region.release_labels()
    region.cora.send(region.ticking(id))
    tab = region.pat.open_tab("/jobs/{id}")
    for _ in 0..30 {
      if tab.is_focused(css(".outcome .badge", text: "Done")) { break }
      tab.press("tab")
    }

    scenarios.wait(1s)
    expect tab.screen().contains("cora, Mar 1, 2027")
  })
}

test "a job counts every store that it was proposed for, and says why one is outstanding"
    with scenarios, test_tabs {
  play(() => {
    region = set_up_region()
    id = region.release_labels(to: [region.mall])
    tab = region.pat.open_tab("/jobs/{id}")
    expect tab.texts(css(".stats dd"))[2..] == ["4 h 40 min", "0 of 2", "1 outstanding"]
    expect tab.texts(css(".outcome")) == ["Left out", "To do"]
    expect tab.texts(css(".store-week")) == ["Week of Mar 1"]

    region.rita.send(region.releasing(id, [region.corner]))
    region.rita.send(Server.gate.take_back(id, region.corner, "Short of staff"))
    scenarios.wait(168h)
    tab.reload()
    expect tab.texts(css(".outcome")) == ["Taken back", "Not done"]
    tab.visit("/jobs")
    expect tab.texts(css("td:nth-child(5) .badge")) == ["0 of 2 done", "2 outstanding"]
    expect tab.texts(css("td:nth-child(6)")) == ["4 h 40 min"]
  })
}

test "a job's history and its table go by each store's present name" with scenarios, test_tabs {
  play(() => {
    region = set_up_region()
    (rita, labels) = (region.rita, region.terms("Labels", 20, 10))
    id = propose_job(region.pat, labels)
    _ = region.pat.send(
      Server.proposals.revise(id, Edit.of(labels, region.terms("Labels", 25, 10)))
    )
    rita.send(region.releasing(id, [region.corner]))
    rita.send(Server.gate.take_back(id, region.corner, "Stocktaking"))
    was = StoreDetails { name: "Corner", aisles: 4, spare_hours: 2 }
    renaming = Edit.of(was, StoreDetails { ..was, name: "Corner Shop" })
    _ = rita.send(Server.stores.update(region.corner, renaming))

    tab = each(rita, region.pat).open_tab("/jobs/{id}")
    expect tab.texts(css(".history p, .history q")) == [
      "Regional manager took it back from Corner Shop",
      "Stocktaking",
      "Regional manager released it to Corner Shop",
      "pat edited it",
      "pat proposed it",
    ]
    expect tab.texts(css(".store-name strong, .cost, .outcome"))
      == ["Corner Shop", "1 h 5 min", "Taken back", "Mall", "3 h 45 min", "Left out"]
  })
}
