import server/scenarios { TestClient, wait }
import ./account { signed_in }
import ./board
import ./calendar
import ./excuses
import ./gate
import ./job { Terms }
import ./main { play }
import ./region {
  Region, catching_up, excusing, outstanding_rows, propose_job, set_up_region, this_week,
}

with scenarios

const march_8 = this_week + 1
const march_15 = this_week + 2

// A store's figure on someone's board, and the lines that make it up.
fn behind_at(member: TestClient, store_id: Str) -> (Int, List<Text>) {
  stores = member.send(Server.board.of_week(none)).behind else []
  found = stores.first_where(it => it.store_id == store_id) else panic("every store has a figure")
  lines = found.lines.map(line => {
    "{line.job?.title else "-"}, {line.department.name}, {calendar.name_of(line.week)}, {line.minutes}"
  })

  (found.minutes, lines)
}

fn Region.release_to_corner(
  self,
  author: TestClient,
  title: Str,
  minutes: Int,
  week: Week = this_week,
) {
  id = propose_job(author, Terms { ..@terms(title, minutes, 0), week, store_ids: [@corner] })
  @rita.send(@releasing(id, [@corner]))
}

test "a store isn't behind on a job that's caught up or excused, until it misses that again" {
  play(() => {
    region = set_up_region()
    (rita, corner, mall) = (region.rita, region.corner, region.mall)
    id = region.release_labels([corner, mall])
    wait(168h)
    rita.send(catching_up(id, [(corner, march_15)]))
    rita.send(excusing([id], mall))
    expect behind_at(rita, corner) == (0, []) and behind_at(rita, mall) == (0, [])
    rita.send(Server.excuses.undo(id, mall))
    expect behind_at(rita, mall) == (220, ["Labels, Pricing, March 1, 220"])
    wait(168h)
    expect behind_at(rita, corner) == (0, [])
    wait(168h)
    expect behind_at(rita, corner) == (60, ["Labels, Pricing, March 15, 60"])
  })
}

test "a store isn't behind on a job that it was left out of or had taken back" {
  play(() => {
    region = set_up_region()
    (rita, corner, mall) = (region.rita, region.corner, region.mall)
    rita.send(Server.gate.take_back(region.release_labels([mall]), mall, "Busy"))
    wait(168h)
    expect outstanding_rows(rita).size == 2
    expect behind_at(rita, corner) == (0, []) and behind_at(rita, mall) == (0, [])
  })
}

test "a leftover counts for four weeks, by the aisles of the week that was missed" {
  play(() => {
    region = set_up_region()
    _ = region.leave_labels_undone()
    region.release_to_corner(region.pat, "Aisle signs", 30, week: march_8)
    wait(168h * 2)
    _ = region.rita.send(region.changing_corner(6, 2))
    (labels, signs) = ("Labels, Pricing, March 1, 60", "Aisle signs, Pricing, March 8, 30")
    expect behind_at(region.rita, region.corner) == (90, [labels, signs])
    expect outstanding_rows(region.rita)[0] == "Labels, Corner, not_done, 80, March 15"
    wait(168h * 2)
    expect behind_at(region.rita, region.corner) == (90, [labels, signs])

    wait(168h)
    rita = signed_in("admin")  // Her session has run out.
    expect behind_at(rita, region.corner) == (30, [signs])
    wait(168h)
    expect behind_at(rita, region.corner) == (0, []) and outstanding_rows(rita).size == 2
  })
}

test "everyone has the same figure, but a department only gets the time of others' jobs" {
  play(() => {
    region = set_up_region()
    for (title, minutes) in [("Zones", 1), ("aisle 10", 2), ("Aisle 9", 4)] {
      region.release_to_corner(region.pat, title, minutes)
    }

    region.release_to_corner(region.sam, "Exits", 8)
    region.release_to_corner(region.sam, "Alarms", 16, week: march_8)
    region.release_to_corner(region.pat, "Banners", 32, week: march_8)
    wait(168h * 2)
    (for_rita, for_sam) =
      (behind_at(region.rita, region.corner), behind_at(region.sam, region.corner))
    expect for_rita.0 == 63 and for_sam.0 == 63
    expect for_rita.1 == [
      "Aisle 9, Pricing, March 1, 4",
      "aisle 10, Pricing, March 1, 2",
      "Exits, Safety, March 1, 8",
      "Zones, Pricing, March 1, 1",
      "Alarms, Safety, March 8, 16",
      "Banners, Pricing, March 8, 32",
    ]
    expect for_sam.1 == [
      "Exits, Safety, March 1, 8",
      "-, Pricing, March 1, 7",
      "Alarms, Safety, March 8, 16",
      "-, Pricing, March 8, 32",
    ]
    expect behind_at(region.cora, region.corner) fails e and e.kind is :forbidden
  })
}
