// Asks which week to defer a job to, or to move it back to, and shows which of them have room for
// it.
import widgets/dialog { Dialog }
import ../../share/weeks { Week }
import ../../src/job { Reason }
import ../../src/jobs { Direction, JobSheet, WeekFit }
import ./labels { FitBadge }
import ./layout { Field }
import ./week_names { dates_text }

pub data Deferral { week: Week, reason: Reason }

pub view DeferDialog(sheet: JobSheet, direction: Direction, on.defer: Deferral, on.close) {
  live offered = Server.jobs.other_weeks(sheet.proposal.id, direction)
  live is_later = direction is :later

  <Dialog
    aria-label={if @is_later { "Defer this job" } else { "Move this job back" }}
    on.close={on.close()}
  >
    // allow(unchecked-edit): The week that starts out chosen is only a suggestion.
    <form on.submit={await on.defer(form)}>
      <hgroup>
        <h2>
          if @is_later { "Defer to a later week" } else { "Move to an earlier week" }
        </h2>
        <p>"It will wait there for you to decide again."</p>
      </hgroup>
      if @offered is some(fits) {
        <WeekChoices fits={fits} direction={direction}/>
      } else {
        <p class="skeleton">"Loading"</p>
      }
      <Field label="Tell {sheet.department.name} why" name="reason" required autocomplete="off"/>
      <footer>
        <button class="primary">
          if @is_later { "Defer" } else { "Move" }
        </button>
        <button type="button" on.click={on.close()}>"Cancel"</button>
      </footer>
    </form>
  </Dialog>
}

view WeekChoices(fits: List<WeekFit>, direction: Direction) {
  live first_with_room = fits.first_where(fit => fit.overloaded.is_empty())?.week

  <fieldset name="week" class="week-choices" aria-label="Week">
    for fit in fits key fit.week {
      <label>
        <input
          type="radio"
          name="week"
          value="{fit.week}"
          checked={fit.week == @first_with_room}
          required
        />
        <span>{dates_text(fit.week)}</span>
        <FitBadge overloaded={fit.overloaded}/>
      </label>
    }
    if fits.is_empty() {
      <p class="muted">
        match direction {
          :later => "It's already in the last week that can be planned."
          :earlier => "It's already in the earliest week that it can have."
        }
      </p>
    }
  </fieldset>
}
