// Says when the region's weeks turn, and lets the regional manager change that.
import editing { Draft }
import locale
import widgets/dialog { Dialog }
import ../../src/calendar
import ./layout { Field }

pub view TimeZoneNote(name: Text, may_change: Bool) {
  var is_changing = false

  <p class="muted row">
    "Weeks begin on Monday at midnight, {name} time."
    if may_change {
      <button class="link" on.click={@is_changing = true}>"Change the time zone"</button>
    }
  </p>
  if @is_changing {
    <TimeZoneDialog name={name} on.close={@is_changing = false}/>
  }
}

view TimeZoneDialog(name: Text, on.close) {
  var draft = Draft.of(name)

  <Dialog aria-label="The region's time zone" on.close={on.close()}>
    <form
      edits={edit @draft}
      key={1}
      on.submit={
        await Server.calendar.set_time_zone(form)
        await on.close()
      }
    >
      <h2>"The region's time zone"</h2>
      <Field label="Time zone" value={edit @draft} required/>
      if locale.zone_name() is some(own) {
        <small class="muted">"This device is set to {own}."</small>
      }
      <footer>
        <button class="primary">"Save"</button>
        <button type="button" on.click={on.close()}>"Cancel"</button>
      </footer>
    </form>
  </Dialog>
}
