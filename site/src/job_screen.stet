// One job: what it asks, what it means for each store, and what has happened to it.
import locale
import ../../share/workload { time_text }
import ../../src/history { HistoryLine }
import ../../src/jobs { JobSheet }
import ./impact_table { ImpactTable }
import ./labels { DepartmentLabel, StatusBadge, effort_text }
import ./layout { Shell }
import ./week_names { dates_text }

view JobScreen(id: Text) at "/jobs/{id}" in Shell {
  live sheet = await Server.jobs.sheet(id)
  live terms = @sheet.proposal.terms

  <title>{@terms.title}</title>
  <header>
    <hgroup>
      <h1>{@terms.title}</h1>
      <p class="row">
        <DepartmentLabel department={@sheet.department}/>
        <StatusBadge status={@sheet.proposal.status}/>
      </p>
    </hgroup>
  </header>
  <JobFigures sheet={@sheet}/>
  <ImpactTable impacts={@sheet.impacts} chosen={asked_of(@sheet)}>
    view tick_box(_) {}
  </ImpactTable>
  <div class="columns">
    <section>
      <h2>"Instructions for stores"</h2>
      if @terms.instructions.is_blank() {
        <p class="muted">"There are none."</p>
      } else {
        <p class="instructions">{@terms.instructions}</p>
      }
    </section>
    <section><h2>"History"</h2><History lines={@sheet.history}/></section>
  </div>
}

// The stores that are still being asked to take this job.
fn asked_of(sheet: JobSheet) -> List<Text> {
  if sheet.proposal.status is :proposed | :deferred { sheet.proposal.terms.store_ids } else { [] }
}

// Once a job is released, only the stores that have it count.
view JobFigures(sheet: JobSheet) {
  live is_released = sheet.proposal.status is :released
  live counted = sheet.impacts.filter(it => it.is_released or not @is_released)

  <dl class="stats">
    <div><dt>"Week"</dt><dd>{dates_text(sheet.proposal.terms.week)}</dd></div>
    <div><dt>"Each store spends"</dt><dd>{effort_text(sheet.proposal.terms.effort)}</dd></div>
    <div>
      <dt>"Across {@counted.size.with_noun("store", "stores")}"</dt>
      <dd>{time_text(@counted.sum(it => it.minutes))}</dd>
    </div>
    if @is_released {
      <div>
        <dt>"Done"</dt><dd>"{@counted.count(it => it.done is not none)} of {@counted.size}"</dd>
      </div>
    }
  </dl>
}

view History(lines: List<HistoryLine>) {
  <ol class="history">
    for i, line in lines key lines.size - i {
      <li>
        <p>{line.text}</p>
        if line.reason is some(reason) { <q>{reason}</q> }
        <small class="muted">{locale.date_time(line.at)}</small>
      </li>
    }
  </ol>
}
