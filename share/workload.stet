// The arithmetic of a store's time. The page previews a job with the same sums that the server
// releases it by.

pub type Aisles = Int where 1 <= it <= 500, "Enter from 1 to 500 aisles."

pub type Hours = Decimal(2)

// Quarters keep every value a whole number of minutes.
pub type SpareHours = Hours
  where 0 <= it.units <= 100_000 and it.units % 25 == 0,
    "Enter from 0 to 1,000 hours, to the quarter hour, such as 7.5."

pub fn minutes_in(hours: SpareHours) -> Int {
  claim result * 100 == hours.units * 60

  hours.units / 25 * 15
}

expect minutes_in(7.25) == 435

pub type FixedMinutes = Int where 0 <= it <= 6_000, "Enter from 0 to 6,000 minutes."
pub type AisleMinutes = Int where 0 <= it <= 600, "Enter from 0 to 600 minutes."

pub data Effort { fixed: FixedMinutes, per_aisle: AisleMinutes }

pub fn minutes_for(effort: Effort, aisles: Aisles) -> Int {
  effort.fixed + effort.per_aisle * aisles
}

expect minutes_for(Effort { fixed: 20, per_aisle: 6 }, 4) == 44

// Writes a length of time as people say it.
pub fn time_text(minutes: Int) -> Text {
  match (minutes / 60, minutes % 60) {
    (0, rest) => "{rest} min"
    (hours, 0) => "{hours.with_commas()} h"
    (hours, rest) => "{hours.with_commas()} h {rest} min"
  }
}

expect time_text(0) == "0 min" and time_text(59) == "59 min"
expect time_text(60) == "1 h" and time_text(135) == "2 h 15 min"
