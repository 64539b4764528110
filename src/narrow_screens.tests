// What has to be in view on a phone or a tablet, without scrolling sideways.
import calls { Edit }
import test_tabs { BrowserTab, css, in_row }
import server/scenarios
import ./departments
import ./job { Terms }
import ./main { play }
import ./people
import ./region { Region, propose_job, set_up_region }
import ./stores { StoreDetails }

with scenarios, test_tabs

data Names { store: Text, department: Text, person: Text, email: Text, job: Text }

const likely = Names {
  store: "Harbour Road Express and Filling Station",
  department: "Health, Safety and Compliance",
  person: "Alexandra Featherstonehaugh",
  email: "alexandra.featherstonehaugh@northern-grocers.example.com",
  job: "Check the temperature logs of every chiller and freezer",
}

fn set_up(names: Names) -> Region {
  region = set_up_region()
  rita = copy region.rita
  store_id =
    rita.send(Server.stores.add(StoreDetails { name: names.store, aisles: 6, spare_hours: 2.5 }))
  _ = rita.send(Server.departments.rename(region.safety, Edit.of("Safety", names.department)))
  rita.send(Server.people.invite(names.person, names.email, :store(store_id)))
  id = propose_job(region.sam, region.terms(names.job, 20, 10))
  rita.send(region.releasing(id, [region.corner, region.mall]))
  region
}

// Whether all of each match is inside the window, and inside the table's own frame.
fn is_in_view(tab: BrowserTab, target: Str) -> Bool {
  (page, frame) = (tab.bounding_box(css("html")), tab.bounding_box(css("div:has(> table)")))
  right_edge = min(page.width, frame.x + frame.width)
  tab.bounding_boxes(target).all(box => box.x >= 0.0 and box.x + box.width <= right_edge + 0.5)
}

test "Stores, People and Jobs keep what matters in view, with long names" {
  set_time_limit(3m)
  (address, targets) = each(
    (
      "/stores",
      [css("td[data-label=Store]"), css(".week-cell[href*='2027-03-01']"), "Edit {likely.store}"],
    ),
    ("/people", [in_row(likely.email, css(".row > span")), "Invited", "Change {likely.email}"]),
    ("/jobs", [Text(likely.job), css(".department"), css("td", showing: "4 h 40 min")]),
  )
  play(() => {
    tab = set_up(likely).rita.open_tab(address)
    for width in [360, 800, 1_024, 1_280] {
      tab.resize(width, 1_000)
      for target in targets {
        expect (width, target, is_in_view(tab, target)) == (width, target, true)
      }
    }
  })
}
