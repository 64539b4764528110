// How the page writes weeks, and reads them from an address.
import locale
import time { Date }
import ../../share/weeks { Week, monday_of, sunday_of, week_of }

pub fn monday_text(week: Week) -> Text { locale.date(monday_of(week), :month_and_day) }

// For a week that may be in another year.
pub fn full_monday_text(week: Week) -> Text { locale.date(monday_of(week)) }

pub fn dates_text(week: Week) -> Text {
  "{monday_text(week)} – {locale.date(sunday_of(week), :month_and_day)}"
}

pub fn relative_text(week: Week, this_week: Week) -> Text {
  match week - this_week {
    0 => "This week"
    1 => "Next week"
    -1 => "Last week"
    else => if week > this_week {
      "In {week - this_week} weeks"
    } else {
      "{this_week - week} weeks ago"
    }
  }
}

// An address names a week by any day in it.
pub fn week_with(day: Date?) -> Week? { week_of(try day) }
