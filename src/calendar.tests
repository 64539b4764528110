import test_tabs
import time
import server/scenarios
import ../share/weeks { monday_of }
import ./account
import ./board
import ./main { play }
import ./region { outstanding_rows, set_up_region, this_week }

test "a week turns at midnight in the region" {
  sunday_evening_in_chicago = time.parse("2027-03-08T05:59:00Z") else never
  expect "{monday_of(week_at("UTC", sunday_evening_in_chicago))}" == "2027-03-08"
  expect "{monday_of(week_at("America/Chicago", sunday_evening_in_chicago))}" == "2027-03-01"
  expect "{monday_of(week_at("America/Chicago", sunday_evening_in_chicago + 1m))}" == "2027-03-08"
}

// The rules take a zone's clocks as they are, so this looks for one that turns back into Sunday.
test "no zone's clock change reopens a week, from 2027 to 2040" {
  (first, last) = (monday_of(2_974).start_of_day(), monday_of(3_705).start_of_day())
  for name in tzdata.names() {
    clocks = tzdata.load(name) else never
    var at = first
    while clocks.next_change(at) is some(change) and change < last {
      expect clocks.to_local(change - 1ms).date.monday() <= clocks.to_local(change).date.monday()
      at = change
    }
  }
}

test "in every zone, a week turns between 10:00 on Sunday and noon on Monday, in UTC" {
  monday = monday_of(2_983).start_of_day()
  for name in tzdata.names() {
    expect week_at(name, monday - 14h - 1ms) == 2_982 and week_at(name, monday + 12h) == 2_983
  }
}

test "only the regional manager sets the time zone, and only to a real one"
    with scenarios, test_tabs {
  play(() => {
    region = set_up_region()
    expect region.pat.send(Server.calendar.set_time_zone(Edit.of("UTC", "Asia/Tokyo"))) fails e
      and e.kind is :forbidden

    tab = region.rita.open_tab("/stores")
    tab.click("Change the time zone")
    tab.type("Time zone", "Chicago")
    tab.click("Save")
    expect tab.is_visible("Enter a time zone such as Europe/London or America/Chicago.")
    tab.type("Time zone", "America/Chicago")
    tab.click("Save")
    expect region.pat.send(Server.calendar.time_zone()) == "America/Chicago"
  })
}

test "a change of time zone can't reopen a week that's over" with scenarios {
  play(() => {
    // The scene starts at 09:00 UTC on a Monday, when it's Sunday evening in Hawaii.
    to_hawaii = Server.calendar.set_time_zone(Edit.of("UTC", "Pacific/Honolulu"))
    expect set_up_region().rita.send(to_hawaii) fails e and e.message.contains("still last week")
  })
}

fn save_zone(tab: test_tabs.BrowserTab, name: Str) {
  if not tab.is_visible("Time zone") { tab.click("Change the time zone") }
  tab.type("Time zone", name)
  tab.click("Save")
}

test "a time zone that would end the week is saved only once that's confirmed"
    with scenarios, test_tabs {
  play(() => {
    region = set_up_region()
    rita = copy region.rita
    _ = region.release_labels()
    scenarios.move_clock(scenarios.day * 6 + 50m)
    tab = rita.open_tab("/stores")
    tab.click("Change the time zone")
    tab.type("Time zone", "Pacific/Kiritimati")
    scenarios.move_clock(15m)
    tab.click("Save")
    expect tab.screen().contains("ends the week of March 1 for good, and it can't be reopened")
    tab.click("Keep the week open")
    expect rita.send(Server.calendar.time_zone()) == "UTC" and outstanding_rows(rita).is_empty()

    save_zone(tab, "Europe/London")
    expect rita.send(Server.calendar.time_zone()) == "Europe/London"
    save_zone(tab, "Pacific/Kiritimati")
    tab.click("End the week")
    expect tab.has_text(test_tabs.css("main"), "at midnight, Pacific/Kiritimati time.")
    expect rita.send(Server.board.of_week(none)).week == this_week + 1
    expect outstanding_rows(rita).size == 2
    save_zone(tab, "Europe/London")
    expect tab.screen().contains("It's still last week there")
  })
}

test "a time zone that only changes the day is saved with no warning" with scenarios, test_tabs {
  play(() => {
    rita = set_up_region().rita
    scenarios.move_clock(scenarios.day * 2 + 65m)
    save_zone(rita.open_tab("/stores"), "Pacific/Kiritimati")
    expect rita.send(Server.calendar.time_zone()) == "Pacific/Kiritimati"
  })
}

test "a week only ends early if that very week was confirmed" with scenarios {
  // These are from 09:00 UTC on Monday: Wednesday, and either side of each midnight on Sunday.
  (hours, name) = (each(48, 144, 145, 149, 150, 158, 159), each("Pacific/Kiritimati", "Asia/Tokyo"))
  ahead: Int? = each(none, some(-1), some(0), some(1))
  play(() => {
    rita = account.signed_in("admin")
    scenarios.move_clock(1h * hours)
    week = rita.send(Server.account.me()).this_week
    may_end = ahead.map(it => week + it)
    _ = rita.post_call(Server.calendar.set_time_zone(Edit.of("UTC", name), may_end))

    is_monday_only_there = (if name == "Asia/Tokyo" { 150 } else { 145 }) <= hours < 159
    is_saved = not is_monday_only_there or may_end == week
    expect rita.send(Server.calendar.time_zone()) == if is_saved { name } else { "UTC" }
    expect rita.send(Server.account.me()).this_week
      == if is_saved and is_monday_only_there { week + 1 } else { week }
  })
}
