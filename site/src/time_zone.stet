// Says when the region's weeks turn, and lets the regional manager change that.
import calls { CallError, Edit }
import editing { Draft }
import locale
import widgets/dialog { Dialog }
import ../../share/weeks { Week, ends_week_code }
import ../../src/calendar
import ./layout { Field }

pub view TimeZoneNote(name: Text, may_change: Bool) {
  var is_changing = false

  <p class="muted row">
    "Weeks begin on Monday at midnight, {name} time."
    if may_change {
      <button class="link" on.click={@is_changing = true}>"Change the time zone"</button>
    }
  </p>
  if @is_changing {
    <TimeZoneDialog name={name} on.close={@is_changing = false}/>
  }
}

view TimeZoneDialog(name: Text, on.close) {
  var draft = Draft.of(name)

  // Only the server knows whether a zone ends the week at the moment that it's saved.
  fn save(change: Edit<Text>) {
    var may_end: Week? = none
    loop {
      await Server.calendar.set_time_zone(change, may_end) catch error {
        may_end = week_ended_by(error) else fail error
        if await confirm_ending(error.message) { continue }
        return
      }

      return await on.close()
    }
  }

  <Dialog aria-label="The region's time zone" on.close={on.close()}>
    <form edits={edit @draft} key={1} on.submit={await save(form)}>
      <h2>"The region's time zone"</h2>
      <Field label="Time zone" value={edit @draft} required/>
      if locale.zone_name() is some(own) {
        <small class="muted">"This device is set to {own}."</small>
      }
      <footer>
        <button class="primary">"Save"</button>
        <button type="button" on.click={on.close()}>"Cancel"</button>
      </footer>
    </form>
  </Dialog>
}

fn week_ended_by(error: CallError) -> Week? {
  Week.of(try (try (try error.code).strip_prefix(ends_week_code)).to_int())
}

fn confirm_ending(warning: Str) -> Bool {
  await dialog.confirm(
    "End this week now?",
    detail: "{warning} Each of its jobs that isn't ticked off becomes outstanding.",
    accept: "End the week",
    decline: "Keep the week open",
    is_destructive: true,
  )
}
