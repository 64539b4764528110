// Steps from week to week. The week that's shown is kept in the address, as its Monday.
import icons { Icon }
import time { Date }
import ../../share/weeks { Week, monday_of }

pub view WeekPicker(edit day: Date?, shown: Week, this_week: Week) {
  fn step(weeks: Int) {
    if Week.of(shown + weeks) is some(week) {
      @day = if week == this_week { none } else { monday_of(week) }
    }
  }

  <div class="row week-picker" role="group" aria-label="Choose a week">
    <button class="icon" aria-label="Previous week" on.click={step(-1)}>
      <Icon name={icons.chevron_left}/>
    </button>
    <button disabled={shown == this_week} on.click={@day = none}>"Today"</button>
    <button class="icon" aria-label="Following week" on.click={step(1)}>
      <Icon name={icons.chevron_right}/>
    </button>
  </div>
}
