// One store's week. Its manager ticks jobs off here, and the regional manager can lighten it.
import time { Date }
import ../../share/weeks { horizon }
import ../../share/workload { time_text }
import ../../src/account
import ../../src/checklist { Checklist }
import ./checklist_item { ChecklistItem }
import ./layout { Shell }
import ./load_bar { LoadBar }
import ./store_forms { WeekHoursDialog }
import ./week_names { dates_text, relative_text, week_with }
import ./week_picker { WeekPicker }

view StoreScreen(id: Text, edit of: Date? = none) at "/stores/{id}" in Shell {
  live me = await Server.account.me()
  live list = await Server.checklist.of_store(id, week_with(@of))
  live load = @list.load
  live may_adjust =
    @me.place.seat is :regional_manager and 0 <= @load.week - @me.this_week <= horizon
  var is_adjusting = false

  <title>{@load.name}</title>
  <header>
    <hgroup>
      <h1>{@load.name}</h1>
      <p>"{relative_text(@load.week, @me.this_week)}, {dates_text(@load.week)}"</p>
    </hgroup>
    <WeekPicker day={edit @of} shown={@load.week} this_week={@me.this_week}/>
    if @may_adjust {
      <button on.click={@is_adjusting = true}>"Set hours for this week"</button>
    }
  </header>
  <StoreFigures list={@list}/>
  <LoadBar load={@load}/>
  <section class="due">
    <h2>"Jobs from head office"</h2>
    if @list.items.is_empty() { <p class="empty">"There are no jobs for this week."</p> }
    <ul class="list">
      for item in @list.items { <ChecklistItem item={item} load={@load} me={@me}/> }
    </ul>
  </section>
  if not @list.leftovers.is_empty() {
    <section class="leftovers">
      <h2>"Left over from earlier weeks"</h2>
      <ul class="list">
        for item in @list.leftovers { <ChecklistItem item={item} load={@load} me={@me}/> }
      </ul>
    </section>
  }
  if @is_adjusting {
    <WeekHoursDialog load={@load} hours={@list.hours} on.close={@is_adjusting = false}/>
  }
}

view StoreFigures(list: Checklist) {
  live to_do = list.items.filter(item => item.done is none and item.mark is none)
  live done_count = list.items.count(item => item.done is not none)

  <dl class="stats">
    <div>
      <dt>"Still to do"</dt>
      <dd>{time_text(@to_do.sum(item => item.minutes))}</dd>
      <dd>"{@done_count} of {list.items.size.with_noun("job", "jobs")} done"</dd>
    </div>
    <div>
      <dt>"Asked by head office"</dt>
      <dd>{time_text(list.load.used)}</dd>
      <dd>"for {list.load.aisles.with_noun("aisle", "aisles")}"</dd>
    </div>
    <div>
      <dt>"Spare time left"</dt>
      <dd>{time_text(list.load.spare - list.load.used)}</dd>
      <dd>
        "of {time_text(list.load.spare)}" if list.load.is_adjusted { ", set for this week" }
      </dd>
    </div>
  </dl>
}
