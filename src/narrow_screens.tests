// What has to be in view on a phone or a tablet, without scrolling sideways.
import calls { Edit }
import test_tabs { BrowserTab, css, in_row }
import server/scenarios
import ./departments
import ./job { Terms }
import ./main { play }
import ./people
import ./region { Region, propose_job, set_up_region }
import ./stores { StoreDetails }

with scenarios, test_tabs

data Names { store: Text, department: Text, person: Text, email: Text, job: Text }

const likely = Names {
  store: "Harbour Road Express and Filling Station",
  department: "Health, Safety and Compliance",
  person: "Alexandra Featherstonehaugh",
  email: "alexandra.featherstonehaugh@northern-grocers.example.com",
  job: "Check the temperature logs of every chiller and freezer",
}

fn set_up(names: Names) -> Region {
  region = set_up_region()
  rita = copy region.rita
  store_id =
    rita.send(Server.stores.add(StoreDetails { name: names.store, aisles: 6, spare_hours: 2.5 }))
  _ = rita.send(Server.departments.rename(region.safety, Edit.of("Safety", names.department)))
  rita.send(Server.people.invite(names.person, names.email, :store(store_id)))
  id = propose_job(region.sam, region.terms(names.job, 20, 10))
  rita.send(region.releasing(id, [region.corner, region.mall]))
  region
}

// Whether all of each match is inside the window, and inside the table's own frame.
fn is_in_view(tab: BrowserTab, target: Str) -> Bool {
  (page, frame) = (tab.bounding_box(css("html")), tab.bounding_box(css("div:has(> table)")))
  right_edge = min(page.width, frame.x + frame.width)
  tab.bounding_boxes(target).all(box => box.x >= 0.0 and box.x + box.width <= right_edge + 0.5)
}

test "Stores, People and Jobs keep what matters in view, with long names" {
  set_time_limit(3m)
  (address, targets) = each(
    (
      "/stores",
      [css("td[data-label=Store]"), css(".week-cell[href*='2027-03-01']"), "Edit {likely.store}"],
    ),
    (
      "/people",
      [
        in_row(likely.email, css(".row > span")),
        css(".badge", text: "Invited"),
        "Change {likely.email}",
      ],
    ),
    ("/jobs", [Text(likely.job), css(".department"), css("td", showing: "4 h 40 min")]),
  )
  play(() => {
    tab = set_up(likely).rita.open_tab(address)
    for width in [360, 800, 1_024, 1_280] {
      tab.resize(width, 1_000)
      for target in targets {
        expect (width, target, is_in_view(tab, target)) == (width, target, true)
      }
    }
  })
}

// Each is as long as is allowed, in the widest letters, with nowhere to break.
const longest = Names {
  store: "W".repeat(40),
  department: "M".repeat(40),
  person: "W".repeat(100),
  email: "{"w".repeat(64)}@{"m".repeat(60)}.{"m".repeat(60)}.example.com",
  job: "W".repeat(80),
}

// Adds the widest figures and the most badges that a row can have.
fn crowd_rows(region: Region, names: Names) {
  rita = copy region.rita
  huge = StoreDetails { name: "Huge", aisles: 500, spare_hours: 999.75 }
  store_ids: List<Text> = [region.corner, region.mall, rita.send(Server.stores.add(huge))]
  _ = propose_job(region.sam, Terms { ..region.terms(names.job, 5_999, 600), store_ids })
  _ = region.release_labels(to: [region.mall])
  invitee = rita.send(Server.people.list()).first_where(it => it.email == names.email) else never
  _ = rita.send(Server.people.set_disabled(invitee.id, true))
  rita.send(Server.people.invite("Nia", "nia@example.com", :waiting))
}

test "at any width, every cell of a table is in view and whole, apart from Stores' later weeks" {
  set_time_limit(5m)
  names = each(likely, longest)
  play(() => {
    region = set_up(names)
    crowd_rows(region, names)
    for (reader, address) in [
      (region.rita, "/stores"),
      (region.rita, "/people"),
      (region.rita, "/jobs"),
      (region.rita, "/outstanding"),
      (region.sam, "/stores"),
      (region.sam, "/jobs"),
      (region.sam, "/week"),
      (region.sam, "/propose"),
    ] {
      tab = reader.open_tab(address)
      cells: Text = if address == "/stores" { "td:nth-child(-n+4)" } else { "td" }

      // These buttons are meant to overhang their cells, so they're measured by themselves.
      parts = css("{cells}:not(.table-actions, :has(.behind)), .table-actions > button, .behind")

      // Rows are cards up to 768 px, and close together up to 1,024.
      for width in [360, 480, 768, 769, 800, 900, 1_024, 1_025, 1_280] {
        tab.resize(width, 1_000)
        is_cut = tab.overflows_horizontally(css("html")) or tab.overflows_horizontally(parts)
        expect (address, width, is_in_view(tab, parts), is_cut) == (address, width, true, false)
        if address != "/stores" { continue }

        // The Edit buttons may cover a later week, but not this one.
        boxes = tab.bounding_boxes(parts)
        for i in 1..boxes.size { expect not shrunk(boxes[i]).overlaps(boxes[i - 1]) }
      }

      tab.close()
    }
  })
}

// Neighbors may share a border.
fn shrunk(box: test_tabs.BoundingBox) -> test_tabs.BoundingBox {
  test_tabs.BoundingBox {
    x: box.x + 1.0,
    y: box.y + 1.0,
    width: box.width - 2.0,
    height: box.height - 2.0,
  }
}
