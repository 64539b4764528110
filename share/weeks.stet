// Weeks run from Monday to Sunday. Each is known by a number and not by a date, so that two days of
// one week can never be taken for two weeks.
import time { Date }

// Week 0 began on Monday, January 5, 1970.
pub type Week = Int where 0 <= it <= 400_000, "Choose a week."

const first_monday = 4  // as a day number

// How many weeks after this one can be planned.
pub const horizon = 52

// For how many weeks running a job is proposed.
pub type WeekCount = Int where 1 <= it <= 13, "Choose from 1 to 13 weeks."

// How many weeks back the list of jobs goes, unless someone asks for more.
pub const recent_weeks = 8

// How many weeks the list of stores shows, from this one on.
pub const outlook_weeks = 6

// A change that would end a week is refused with this code, followed by that week's number.
pub const ends_week_code = "ends_week_"

pub fn week_of(day: Date) -> Week? { Week.of((day.day_number() - first_monday).floor_div(7)) }

pub fn monday_of(week: Week) -> Date { Date.from_day_number(first_monday + week * 7) }

pub fn sunday_of(week: Week) -> Date { Date.from_day_number(first_monday + week * 7 + 6) }

test "a week runs from Monday to Sunday" (day: Date) {
  if week_of(day) is some(week) {
    expect monday_of(week) == day.monday() and sunday_of(week) == day.monday().plus_days(6)
  } else {
    expect day.year <= 1970 or day.year > 9_000
  }
}
