// Asks which of a job's outstanding stores to give it to, and in which week each.
import widgets/dialog { Dialog }
import widgets/toasts
import ../../share/weeks { Week }
import ../../share/workload { time_text }
import ../../src/gate
import ../../src/job { Placement, Placements }
import ../../src/outstanding { Choice, Room, Row }
import ./week_names { full_monday_text }

// It's opened from one row, whose store starts out ticked.
pub view CatchUpDialog(row: Row, on.close) {
  live offered = Server.outstanding.choices(row.job_id)

  <Dialog class="catch-up" aria-label="Catch up on a job" on.close={on.close()}>
    <hgroup>
      <h2>"Catch up on “{row.title}”"</h2>
      <p>"It goes on each ticked store's list, and uses that store's time in the week you pick."</p>
    </hgroup>
    if @offered is some(choices) {
      <CatchUpForm row={row} choices={choices} on.close={on.close()}/>
    } else {
      <p class="skeleton">"Loading"</p>
    }
  </Dialog>
}

view CatchUpForm(row: Row, choices: List<Choice>, on.close) {
  var ticked: List<Text> = [row.store_id]

  // These don't follow the server, so that a week doesn't change just as it's being accepted.
  var weeks =
    Map.of(choices, it => (copy it.store_id, it.rooms.first_where(room => room.left >= 0)?.week))

  live chosen = choices.filter(it => @ticked.has(it.store_id))
  live placements = @chosen.filter_map(it => placement_of(it, @weeks))

  fn give() {
    ready = Placements.of(@placements) else return
    await Server.gate.catch_up(row.job_id, ready)
    toasts.show("Given to {ready.size.with_noun("store", "stores")}.", kind: :success)
    await on.close()
  }

  fn tick(id: Text, is_ticked: Bool) {
    @ticked.retain(other => other != id)
    if is_ticked { @ticked.push(id) }
  }

  <form data-never-store="" on.submit={await give()}>
    if choices.size > 1 {
      <div class="row">
        <button
          type="button"
          class="ghost small end"
          on.click={
            @ticked =
              choices.filter(it => placement_of(it, @weeks) is not none).map(it => it.store_id)
          }
        >
          "Tick all that have a week"
        </button>
      </div>
    }
    <ul class="list store-weeks">
      for choice in choices {
        <li>
          <label>
            <input
              type="checkbox"
              aria-label={choice.store_name}
              checked={@ticked.has(choice.store_id)}
              on.change={tick(choice.store_id, checked)}
            />
            <span>{choice.store_name}<small>{time_text(choice.minutes)}</small></span>
          </label>
          <WeekSelect
            choice={choice}
            week={placement_of(choice, @weeks)?.week}
            on.pick={
              @weeks[choice.store_id] = value
              tick(choice.store_id, true)
            }
          />
        </li>
      }
    </ul>
    if choices.is_empty() {
      <p class="empty">"No store is outstanding on this job any more."</p>
    }
    <footer>
      <button class="primary" disabled={@chosen.is_empty() or @placements.size < @chosen.size}>
        "Give it to {@chosen.size.with_noun("store", "stores")}"
      </button>
      <button type="button" on.click={on.close()}>"Cancel"</button>
    </footer>
  </form>
}

// This is none until the store has a week that's still on offer.
fn placement_of(choice: Choice, weeks: Map<Text, Week?>) -> Placement? {
  week = try try weeks.get(choice.store_id)
  if not choice.rooms.any(room => room.week == week) { return none }
  Placement { store_id: choice.store_id, week }
}

view WeekSelect(choice: Choice, week: Week?, on.pick: Week?) {
  <select aria-label="Week for {choice.store_name}" value={week} on.change={on.pick(value)}>
    if week is none {
      <option value="">
        if choice.rooms.any(room => room.left >= 0) { "Choose a week" } else { "No week has room" }
      </option>
    }
    for room in choice.rooms key room.week {
      <option value="{room.week}">{room_text(room)}</option>
    }
  </select>
}

fn room_text(room: Room) -> Text {
  outcome = if room.left < 0 { "over" } else { "left" }
  "{full_monday_text(room.week)} · {time_text(room.left.abs())} {outcome}"
}
