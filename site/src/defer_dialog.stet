// Asks which week to defer a job to, and shows which of them have room for it.
import widgets/dialog { Dialog }
import ../../share/weeks { Week }
import ../../src/job { Reason }
import ../../src/jobs { JobSheet, WeekFit }
import ./labels { FitBadge }
import ./layout { Field }
import ./week_names { dates_text }

pub data Deferral { week: Week, reason: Reason }

pub view DeferDialog(sheet: JobSheet, on.defer: Deferral, on.close) {
  live later = Server.jobs.later_weeks(sheet.proposal.id)

  <Dialog aria-label="Defer this job" on.close={on.close()}>
    // allow(unchecked-edit): The week that starts out chosen is only a suggestion.
    <form on.submit={await on.defer(form)}>
      <hgroup>
        <h2>"Defer to a later week"</h2>
        <p>"It will wait there for you to decide again."</p>
      </hgroup>
      if @later is some(fits) {
        <WeekChoices fits={fits}/>
      } else {
        <p class="skeleton">"Loading"</p>
      }
      <Field label="Tell {sheet.department.name} why" name="reason" required autocomplete="off"/>
      <footer>
        <button class="primary">"Defer"</button>
        <button type="button" on.click={on.close()}>"Cancel"</button>
      </footer>
    </form>
  </Dialog>
}

view WeekChoices(fits: List<WeekFit>) {
  live first_with_room = fits.first_where(fit => fit.overloaded.is_empty())?.week

  <fieldset name="week" class="week-choices" aria-label="Week">
    for fit in fits key fit.week {
      <label>
        <input
          type="radio"
          name="week"
          value="{fit.week}"
          checked={fit.week == @first_with_room}
          required
        />
        <span>{dates_text(fit.week)}</span>
        <FitBadge overloaded={fit.overloaded}/>
      </label>
    }
    if fits.is_empty() {
      <p class="muted">"It's already in the last week that can be planned."</p>
    }
  </fieldset>
}
