// One job: what it asks, what it means for each store, and what has happened to it.
import calls
import locale
import widgets/dialog
import ../../share/weeks { monday_of }
import ../../share/workload { time_text }
import ../../src/excuses
import ../../src/history { HistoryLine }
import ../../src/jobs { JobSheet }
import ../../src/proposals
import ./decision { Decision }
import ./impact_table { ImpactTable, Verdict }
import ./labels { DepartmentLabel, StatusBadge, effort_text }
import ./layout { Shell }
import ./week_names { dates_text }

view JobScreen(id: Text) at "/jobs/{id}" in Shell {
  live sheet = await Server.jobs.sheet(id)
  live terms = @sheet.proposal.terms

  <title>{@terms.title}</title>
  <header>
    <hgroup>
      <h1>{@terms.title}</h1>
      <p class="row">
        <DepartmentLabel department={@sheet.department}/>
        <StatusBadge status={@sheet.proposal.status}/>
      </p>
    </hgroup>
    <DepartmentButtons sheet={@sheet}/>
  </header>
  <JobFigures sheet={@sheet}/>
  <Notice sheet={@sheet}/>
  if @sheet.may_release or @sheet.may_defer {
    <Decision sheet={@sheet}/>
  } else {
    <Standing sheet={@sheet}/>
  }
  if @sheet.may_undo_excuse { <ExcusedStores sheet={@sheet}/> }
  <div class="columns">
    <section>
      <h2>"Instructions for stores"</h2>
      if @terms.instructions.is_blank() {
        <p class="muted">"There are none."</p>
      } else {
        <p class="instructions">{@terms.instructions}</p>
      }
    </section>
    <section><h2>"History"</h2><History lines={@sheet.history}/></section>
  </div>
}

view DepartmentButtons(sheet: JobSheet) {
  live id = sheet.proposal.id
  live decision = calls.deciding_on(sheet.proposal)

  fn withdraw() {
    if await dialog.confirm("Withdraw this proposal?", accept: "Withdraw", is_destructive: true) {
      await Server.proposals.withdraw(@decision.seen)
    }
  }

  if sheet.may_edit {
    <button class="ghost" on.click={await withdraw()}>"Withdraw…"</button>
    <a class="button primary" href="/jobs/{@id}/edit">"Edit"</a>
  } else if sheet.may_copy {
    <a class="button" href="/jobs/{@id}/again">"Propose again"</a>
  }
}

view Notice(sheet: JobSheet) {
  if sheet.is_over and sheet.proposal.status is :proposed | :deferred {
    <p class="alert warning">
      "Its week ended before it was released. It has to move to a later one."
    </p>
  } else if sheet.history.first() is some(line) and line.reason is some(reason) {
    <p class="alert warning">"{line.text}: “{reason}”"</p>
  }
}

// How the job stands at each store, for someone who has nothing to decide.
view Standing(sheet: JobSheet) {
  live asked = sheet.proposal.terms.store_ids

  if sheet.proposal.status is :released {
    <ImpactTable impacts={sheet.impacts} chosen={[]}/>
  } else if sheet.proposal.status is not :withdrawn and not sheet.is_over {
    <div class="decision"><Verdict impacts={sheet.impacts} chosen={@asked}/></div>
    <ImpactTable impacts={sheet.impacts} chosen={@asked}/>
  }
}

view ExcusedStores(sheet: JobSheet) {
  live excused = sheet.impacts.filter(it => it.standing is some(:excused(_))).map(it => it.load)

  if @excused.is_empty() { return }
  <section>
    <h2>"Excused stores"</h2>
    <ul class="list">
      for load in @excused key load.store_id {
        <li>
          <div>{load.name}</div>
          <button
            class="small"
            aria-label="Undo the excuse for {load.name}"
            on.click={await Server.excuses.undo(sheet.proposal.id, load.store_id)}
          >
            "Undo the excuse"
          </button>
        </li>
      }
    </ul>
  </section>
}

view JobFigures(sheet: JobSheet) {
  live week = sheet.proposal.terms.week
  live tally = sheet.tally

  <dl class="stats">
    <div><dt>"Week"</dt><dd><a href="/week?of={monday_of(@week)}">{dates_text(@week)}</a></dd></div>
    <div><dt>"Each store spends"</dt><dd>{effort_text(sheet.proposal.terms.effort)}</dd></div>
    <div>
      <dt>"Across {@tally.stores.with_noun("store", "stores")}"</dt>
      <dd>{time_text(@tally.minutes)}</dd>
    </div>
    if sheet.proposal.status is :released {
      <div>
        <dt>"Done"</dt>
        <dd>"{@tally.done} of {@tally.stores}"</dd>
        if @tally.outstanding > 0 {
          <dd><a href="/outstanding">"{@tally.outstanding} outstanding"</a></dd>
        }
      </div>
    }
  </dl>
}

view History(lines: List<HistoryLine>) {
  <ol class="history">
    for i, line in lines key lines.size - i {
      <li>
        <p>{line.text}</p>
        if line.reason is some(reason) { <q>{reason}</q> }
        <small class="muted">{locale.date_time(line.at)}</small>
      </li>
    }
  </ol>
}
