// Which week it is in the region.
import calls { Edit }
import tzdata
import zone
import server/backend { Now, User }
import ../share/weeks { Week, ends_week_code, horizon, monday_of, week_of }
import ./access
import ./state { State }

pub fn week_at(time_zone: Str, now: Moment) -> Week {
  claim result == state.first_open_week(time_zone, now)

  local = tzdata.load(time_zone) else panic("only a known time zone is saved")
  week_of(local.to_local(now).date) else panic("the clock is centuries out")
}

// Names a week by its Monday, for a message.
pub fn name_of(week: Week) -> Text { zone.format("%B %-d", monday_of(week).start_of_day()) }

// Refuses a week that's over, or too far off to plan.
pub fn check_is_open(db: State, now: Moment, week: Week) {
  this_week = week_at(db.time_zone, now)
  if week < this_week {
    fail calls.invalid("That week is over. Choose this week or a later one.")
  }

  if week > this_week + horizon { fail calls.invalid("Choose a week within the next year.") }
}

export query time_zone(user: User, db: State) -> Text {
  _ = access.permit(db, user, :see_region)
  db.time_zone
}

// `may_end` is the week that the regional manager has agreed to end, if any.
export mutation set_time_zone(
  user: User,
  now: Now,
  edit db: State,
  change: Edit<Text>,
  may_end: Week? = none,
) -> Text {
  spec open_week = state.first_open_week((old db).time_zone, now)
  claim state.first_open_week(db.time_zone, now) == open_week or may_end == open_week

  _ = access.permit(db, user, :set_up)
  name = change.over(db.time_zone)
  if tzdata.load(name) is none {
    fail calls.invalid("Enter a time zone such as Europe/London or America/Chicago.")
  }

  (this_week, week_there) = (week_at(db.time_zone, now), week_at(name, now))
  if week_there < this_week {
    fail calls.invalid(
      "It's still last week there, and that week is over here. Try again tomorrow."
    )
  }

  if week_there > this_week and may_end != this_week {
    fail calls.invalid(
      "It's already Monday in {name}. Saving it ends the week of {name_of(this_week)} for good, and it can't be reopened."
    ).with_code("{ends_week_code}{this_week}")
  }

  db.time_zone = name
  name
}
