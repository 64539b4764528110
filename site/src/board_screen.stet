// One week across the region: what's waiting, what's released, and how full each store is.
import fields
import icons { Icon }
import time { Date }
import extra/data_table { Column, column }
import ../../share/store_load { Load }
import ../../share/weeks { Week, monday_of }
import ../../share/workload { time_text }
import ../../src/account
import ../../src/behind { Behind }
import ../../src/board { Board, JobSummary }
import ./behind_dialog { BehindDialog }
import ./first_steps { FirstSteps }
import ./labels { DepartmentLabel, JobOutlook, StoreName }
import ./layout { PageButtons, Shell }
import ./load_bar { LoadBar }
import ./week_names { dates_text, monday_text, relative_text, week_with }
import ./week_picker { WeekPicker }

view BoardScreen(edit of: Date? = none) at "/week" in Shell {
  live me = await Server.account.me()
  live shown = await Server.board.of_week(week_with(@of))
  live is_department = @me.place.seat is :department(_)

  if @shown.loads.is_empty() and not @is_department {
    <FirstSteps/>
    return
  }
  <title>"Week of {monday_text(@shown.week)}"</title>
  <header>
    <hgroup>
      <h1>{dates_text(@shown.week)}</h1>
      <p>{relative_text(@shown.week, @me.this_week)}</p>
    </hgroup>
    <WeekPicker day={edit @of} shown={@shown.week} this_week={@me.this_week}/>
    if @is_department {
      <a class="button primary" href="/propose"><Icon name={icons.plus}/>"Propose a job"</a>
    }
  </header>
  <BoardFigures loads={@shown.loads}/>
  <div class="columns">
    <section class="waiting">
      <h2>
        if @is_department { "Your proposals" } else { "Waiting for your decision" }
      </h2>
      <JobList
        jobs={@shown.waiting}
        week={@shown.week}
        this_week={@me.this_week}
        empty="Nothing is waiting for this week."
      />
      <Elsewhere shown={@shown}/>
    </section>
    <section class="released">
      <h2>
        if @is_department { "Your released jobs" } else { "Released" }
      </h2>
      <JobList
        jobs={@shown.released}
        week={@shown.week}
        this_week={@me.this_week}
        empty="Nothing has been released for this week."
      />
      if @shown.outstanding is some(count) {
        <p class="row muted outstanding">
          "Jobs that stores have missed, in any week:"
          <a href="/outstanding">"{count.with_commas()} outstanding"</a>
        </p>
      }
    </section>
  </div>
  <section>
    <h2>"Who is using each store's time"</h2>
    <LoadTable loads={@shown.loads} behind={@shown.behind} has_links={not @is_department}/>
  </section>
}

view BoardFigures(loads: List<Load>) {
  live used = loads.sum(load => load.used)
  live spare = loads.sum(load => load.spare)

  <dl class="stats">
    <div><dt>"Released to stores"</dt><dd>{time_text(@used)}</dd></div>
    <div><dt>"Spare time left"</dt><dd>{time_text(@spare - @used)}</dd></div>
    if loads.min_by(load => load.spare - load.used) is some(tightest) {
      <div>
        <dt>"Least time left"</dt>
        <dd>{time_text(tightest.spare - tightest.used)}</dd>
        <dd>{tightest.name}</dd>
      </div>
    }
  </dl>
}

view JobList(jobs: List<JobSummary>, week: Week, this_week: Week, empty: Str) {
  if jobs.is_empty() { <p class="empty">{empty}</p> }
  <ul class="list job-list">
    for job in jobs {
      <li>
        <div>
          <a href="/jobs/{job.id}">{job.title}</a>
          <small>
            <DepartmentLabel department={job.department}/>
            " · {time_text(job.tally.minutes)} across {job.tally.stores.with_noun("store", "stores")}"
            if job.status is :deferred { " · deferred" }
            if job.status is :released and job.week != week {
              " · caught up from {monday_text(job.week)}"
            }
          </small>
        </div>
        <JobOutlook job={job} this_week={this_week} no_stores="Taken back"/>
      </li>
    }
  </ul>
}

view Elsewhere(shown: Board) {
  if shown.elsewhere.is_empty() { return }
  <p class="row muted elsewhere">
    "Waiting in other weeks:"
    for backlog in shown.elsewhere {
      <a href="/week?of={monday_of(backlog.week)}">
        "{monday_text(backlog.week)} ({backlog.count})"
      </a>
    }
  </p>
}

data LoadRow { load: Load, left: Int, behind: Int? }

LoadRow is fields.Fields

view LoadTable(loads: List<Load>, behind: List<Behind>?, has_links: Bool) {
  live usual: List<Column> = [
    column("load.name", "Store", cell_class: "name-cell"),
    column("bar", "Spare time in use", cell_class: "bar-cell", has_data: false),
    column("load.used", "Released"),
    column("left", "Left"),
  ]
  live columns = if behind is none { @usual } else { @usual + [column("behind", "Behind")] }
  live by_store = Map.of(behind else [], it => (copy it.store_id, copy it))
  live rows = loads.map(load => LoadRow {
    load,
    left: load.spare - load.used,
    behind: @by_store.get(load.store_id)?.minutes,
  })

  live table = data_table.table(@rows, row => row.load.store_id, @columns, default_sort: "left")
  var opened_id: Text? = none

  // Going Back to another week closes an open figure for good.
  task close_figure {
    run while behind is none

    @opened_id = none
  }

  <data_table.Table table={@table} label="Each store's time" empty="There are no stores yet.">
    view cell(row, field) {
      match field {
        "load.name" if has_links => <a
          class="row-link"
          href="/stores/{row.load.store_id}?of={monday_of(row.load.week)}"
        >
          <StoreName load={row.load}/>
        </a>
        "load.name" => <StoreName load={row.load}/>
        "bar" => <LoadBar load={row.load}/>
        "load.used" => "{time_text(row.load.used)}"
        "behind" => if row.behind is some(minutes) {
          <button
            class="link behind"
            aria-haspopup="dialog"
            aria-label="{row.load.name} is {time_text(minutes)} behind"
            on.click={@opened_id = row.load.store_id}
          >
            {time_text(minutes)}
          </button>
        }
        else => <strong>{time_text(row.left)}</strong>
      }
    }
  </data_table.Table>
  <PageButtons table={@table}/>

  load = loads.first_where(it => it.store_id == @opened_id) else return

  if @by_store.get(load.store_id) is some(opened) {
    <BehindDialog store_name={load.name} behind={opened} on.close={@opened_id = none}/>
  }
}
