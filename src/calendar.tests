import test_tabs
import time
import server/scenarios
import ../share/weeks { monday_of }
import ./main { play }
import ./region { set_up_region }

test "a week turns at midnight in the region" {
  sunday_evening_in_chicago = time.parse("2027-03-08T05:59:00Z") else never
  expect "{monday_of(week_at("UTC", sunday_evening_in_chicago))}" == "2027-03-08"
  expect "{monday_of(week_at("America/Chicago", sunday_evening_in_chicago))}" == "2027-03-01"
  expect "{monday_of(week_at("America/Chicago", sunday_evening_in_chicago + 1m))}" == "2027-03-08"
}

test "only the regional manager sets the time zone, and only to a real one"
    with scenarios, test_tabs {
  play(() => {
    region = set_up_region()
    expect region.pat.send(Server.calendar.set_time_zone(Edit.of("UTC", "Asia/Tokyo"))) fails e
      and e.kind is :forbidden

    tab = region.rita.open_tab("/stores")
    tab.click("Change the time zone")
    tab.type("Time zone", "Chicago")
    tab.click("Save")
    expect tab.is_visible("Enter a time zone such as Europe/London or America/Chicago.")
    tab.type("Time zone", "America/Chicago")
    tab.click("Save")
    expect region.pat.send(Server.calendar.time_zone()) == "America/Chicago"
  })
}

test "a change of time zone can't reopen a week that's over" with scenarios {
  play(() => {
    // The scene starts at 09:00 UTC on a Monday, when it's Sunday evening in Hawaii.
    to_hawaii = Server.calendar.set_time_zone(Edit.of("UTC", "Pacific/Honolulu"))
    expect set_up_region().rita.send(to_hawaii) fails e and e.message.contains("still last week")
  })
}
