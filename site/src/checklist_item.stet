// One job on a store's list.
import locale
import widgets/dialog { Dialog }
import ../../share/store_load { Load }
import ../../share/workload { time_text }
import ../../src/account { Me }
import ../../src/checklist { Item }
import ../../src/gate
import ../../src/job { Reason }
import ./labels { DepartmentLabel, effort_text }
import ./layout { Field }
import ./week_names { monday_text }

pub view ChecklistItem(item: Item, load: Load, me: Me) {
  // The box shows a tick at once, and goes back if the server refuses it.
  live is_done = item.mark is none
    and (Server.checklist.set_done.pending_for(item.job_id)?.is_done else (item.done is not none))
  live is_regional_manager = me.place.seat is :regional_manager
  var is_taking_back = false

  <li class="item" class.done={@is_done} tabindex="-1">
    <label>
      <input
        type="checkbox"
        checked={@is_done}
        disabled={@is_regional_manager or item.mark is not none}
        on.change={Server.checklist.set_done(item.job_id, load.store_id, item.week, checked)}
      />
      <span class="title">{item.title}</span>
    </label>
    <strong class="minutes">{time_text(item.minutes)}</strong>
    <div class="details">
      <small>
        <DepartmentLabel department={item.department}/>
        " · {effort_text(item.effort)}"
        if item.week != load.week { " · week of {monday_text(item.week)}" }
      </small>
      if item.mark is some(:moved(to)) {
        <p><span class="badge">"Moved to the week of {monday_text(to)}"</span></p>
      } else if item.mark is some(:excused) {
        <p><span class="badge">"Excused"</span></p>
      } else if item.done is some(done) {
        <small>"Ticked off by {done.by_name}, {locale.date_time(done.at)}"</small>
      } else if not item.instructions.is_blank() {
        <p class="instructions">{item.instructions}</p>
      }
      if @is_regional_manager {
        <p class="row">
          <a href="/jobs/{item.job_id}" aria-label="See {item.title} in every store">
            "See it in every store"
          </a>
          if not @is_done and item.mark is none and item.week >= me.this_week {
            <button
              class="small"
              aria-label="Take back {item.title}"
              on.click={@is_taking_back = true}
            >
              "Take back…"
            </button>
          }
        </p>
      }
    </div>
    if @is_taking_back {
      <TakeBackDialog item={item} load={load} on.close={@is_taking_back = false}/>
    }
  </li>
}

view TakeBackDialog(item: Item, load: Load, on.close) {
  fn take_back(reason: Reason) {
    await Server.gate.take_back(item.job_id, load.store_id, reason, listed_in: item.week)
  }

  <Dialog aria-label="Take a job back" on.close={on.close()}>
    <form on.submit={await take_back(form)}>
      <hgroup>
        <h2>"Take back “{item.title}”?"</h2>
        <p>"This frees {time_text(item.minutes)} at {load.name}. Other stores keep the job."</p>
      </hgroup>
      <Field label="Tell {item.department.name} why" name="reason" required autocomplete="off"/>
      <footer>
        <button class="primary">"Take it back"</button>
        <button type="button" on.click={on.close()}>"Cancel"</button>
      </footer>
    </form>
  </Dialog>
}
