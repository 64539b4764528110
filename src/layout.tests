// Where things are drawn, which takes Chromium. Most of this is about what has to be in view on a
// phone or a tablet, without scrolling sideways.
import calls { Edit }
import test_tabs { BrowserTab, css, in_row }
import server/scenarios { wait }
import ./departments
import ./job { Terms }
import ./main { play }
import ./outstanding { miss_jobs }
import ./people
import ./region { Region, propose_job, set_up_region }
import ./stores { StoreDetails }

with scenarios, test_tabs

// Makes the window this wide. Nothing may then scroll the page sideways, and every match of each
// target has to be inside both the window and the frame of the screen's table.
fn expect_in_view(tab: BrowserTab, width: Int, targets: [Text], height: Int = 1_000) {
  tab.resize(width, height)
  expect (tab.address(), width, tab.overflows_horizontally(css("html")))
    == (tab.address(), width, false)
  (page, frame) = (tab.bounding_box(css("html")), tab.bounding_box(css(table_frame)))
  right_edge = min(F64(width), min(page.width, frame.x + frame.width) + 0.5)
  for target in targets {
    boxes = tab.bounding_boxes(target)
    is_in_view =
      not boxes.is_empty() and boxes.all(box => box.x >= 0.0 and box.x + box.width <= right_edge)
    expect (tab.address(), width, target, is_in_view) == (tab.address(), width, target, true)
  }
}

const table_frame = "div:has(> table)"

data Names { store: Text, department: Text, person: Text, email: Text, job: Text }

const likely = Names {
  store: "Harbour Road Express and Filling Station",
  department: "Health, Safety and Compliance",
  person: "Alexandra Featherstonehaugh",
  email: "alexandra.featherstonehaugh@northern-grocers.example.com",
  job: "Check the temperature logs of every chiller and freezer",
}

fn set_up(names: Names) -> Region {
  region = set_up_region()
  rita = copy region.rita
  store_id =
    rita.send(Server.stores.add(StoreDetails { name: names.store, aisles: 6, spare_hours: 2.5 }))
  _ = rita.send(Server.departments.rename(region.safety, Edit.of("Safety", names.department)))
  rita.send(Server.people.invite(names.person, names.email, :store(store_id)))
  id = propose_job(region.sam, region.terms(names.job, 20, 10))
  rita.send(region.releasing(id, [region.corner, region.mall]))
  region
}

test "Stores, People and Jobs keep what matters in view, with long names" {
  set_time_limit(3m)
  (address, targets) = each(
    (
      "/stores",
      [css("td[data-label=Store]"), css(".week-cell[href*='2027-03-01']"), "Edit {likely.store}"],
    ),
    (
      "/people",
      [
        in_row(likely.email, css(".row > span")),
        css(".badge", text: "Invited"),
        "Change {likely.email}",
      ],
    ),
    ("/jobs", [Text(likely.job), css(".department"), css("td", showing: "4 h 40 min")]),
  )
  play(() => {
    tab = set_up(likely).rita.open_tab(address)
    for width in [360, 800, 1_024, 1_280] { expect_in_view(tab, width, targets) }
  })
}

// Each is as long as is allowed, in the widest letters, with nowhere to break.
const longest = Names {
  store: "W".repeat(40),
  department: "M".repeat(40),
  person: "W".repeat(100),
  email: "{"w".repeat(64)}@{"m".repeat(60)}.{"m".repeat(60)}.example.com",
  job: "W".repeat(80),
}

// Adds the widest figures and the most badges that a row can have.
fn crowd_rows(region: Region, names: Names) {
  rita = copy region.rita
  huge = StoreDetails { name: "Huge", aisles: 500, spare_hours: 999.75 }
  store_ids: List<Text> = [region.corner, region.mall, rita.send(Server.stores.add(huge))]
  _ = propose_job(region.sam, Terms { ..region.terms(names.job, 5_999, 600), store_ids })
  _ = region.release_labels(to: [region.mall])
  invitee = rita.send(Server.people.list()).first_where(it => it.email == names.email) else never
  _ = rita.send(Server.people.set_disabled(invitee.id, true))
  rita.send(Server.people.invite("Nia", "nia@example.com", :waiting))
}

test "at any width, every cell of a table is in view and whole, apart from Stores' later weeks" {
  set_time_limit(5m)
  names = each(likely, longest)
  play(() => {
    region = set_up(names)
    crowd_rows(region, names)
    for (reader, address) in [
      (region.rita, "/stores"),
      (region.rita, "/people"),
      (region.rita, "/jobs"),
      (region.rita, "/outstanding"),
      (region.sam, "/stores"),
      (region.sam, "/jobs"),
      (region.sam, "/week"),
      (region.sam, "/propose"),
    ] {
      tab = reader.open_tab(address)
      cells: Text = if address == "/stores" { "td:nth-child(-n+4)" } else { "td" }

      // These buttons are meant to overhang their cells, so they're measured by themselves.
      parts = css("{cells}:not(.table-actions, :has(.behind)), .table-actions > button, .behind")

      // Rows are cards up to 768 px, and close together up to 1,024.
      for width in [360, 480, 768, 769, 800, 900, 1_024, 1_025, 1_280] {
        expect_in_view(tab, width, [parts])
        expect (address, width, tab.overflows_horizontally(parts)) == (address, width, false)
        if address != "/stores" { continue }

        // The Edit buttons may cover a later week, but not this one.
        boxes = tab.bounding_boxes(parts)
        for i in 1..boxes.size { expect not shrunk(boxes[i]).overlaps(boxes[i - 1]) }
      }

      tab.close()
    }
  })
}

// Neighbors may share a border.
fn shrunk(box: test_tabs.BoundingBox) -> test_tabs.BoundingBox {
  test_tabs.BoundingBox {
    x: box.x + 1.0,
    y: box.y + 1.0,
    width: box.width - 2.0,
    height: box.height - 2.0,
  }
}

test "First room and Catch up are in view on a tablet, however long the names are" {
  set_time_limit(2m)
  play(() => {
    region = set_up_region()
    (name, title, department) = each(
      ("Harbour Road Express", "Evacuation drill", "Safety"),
      (longest.store, longest.job, longest.department),
    )
    _ = region.rita.send(Server.departments.rename(region.safety, Edit.of("Safety", department)))
    store_id =
      region.rita.send(Server.stores.add(StoreDetails { name, aisles: 6, spare_hours: 2.5 }))
    terms = Terms { ..region.terms(title, 155, 0), store_ids: [region.mall, store_id] }
    region.rita.send(region.releasing(propose_job(region.sam, terms), [region.mall]))
    miss_jobs(region)
    tab = region.rita.open_tab("/outstanding")
    first_room = in_row(name, css(".danger", text: "No week has room"))
    for width in [800, 769, 1_025] {
      expect_in_view(tab, width, [first_room, "Catch {name} up on {title}"])
      expect not tab.overflows_horizontally(css(".outstanding-table, td"))
    }
  })
}

test "a figure is in view on a tablet and a phone, and a tap opens it and not its store" {
  set_time_limit(2m)
  play(() => {
    region = set_up_region()
    name = "Harbour Road Express and Garden Centre 2"
    _ = region.rita.send(Server.stores.add(StoreDetails { name, aisles: 6, spare_hours: 2.5 }))
    _ = region.release_labels()
    region.release_to_corner(region.sam, longest.job, 45)
    wait(168h)
    tab = region.rita.open_tab("/week")
    for width in [800, 390] {
      expect_in_view(tab, width, [css(".behind")], height: 800)
      tab.tap("Corner is 1 h 45 min behind")
      expect tab.address() == "/week" and tab.is_visible("Labels")
      expect not tab.overflows_horizontally(css("html, dialog, {table_frame}"))
      tab.tap("Close")
    }
  })
}

test "the week's field lines up with the instructions" {
  play(() => {
    tab = set_up_region().pat.open_tab("/propose")
    expect tab.bounding_box("Which week?").y == tab.bounding_box("Instructions for stores").y
  })
}
