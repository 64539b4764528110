// Asks why these outstanding rows are excused.
import widgets/dialog { Dialog }
import widgets/toasts
import ../../src/excuses { Excuse, Excuses }
import ../../src/job { Reason }
import ../../src/outstanding { Row }
import ./layout { Field }

pub view ExcuseDialog(rows: List<Row>, on.excused, on.close) {
  live count = rows.size.with_noun("row", "rows")

  fn excuse(reason: Reason) {
    chosen = Excuses.of(by_job(rows)) else return
    await Server.excuses.excuse(chosen, reason)
    toasts.show("Excused {@count}. You can undo that on each job's page.")
    await on.excused()
  }

  <Dialog aria-label="Excuse stores" on.close={on.close()}>
    <form on.submit={await excuse(form)}>
      <hgroup>
        <h2>"Excuse {@count}?"</h2>
        <p>"These stores won't have to do these jobs, and can't be given them."</p>
      </hgroup>
      <ul class="excused-rows">
        for row in rows key "{row.job_id} {row.store_id}" {
          <li>"{row.title} at {row.store_name}"</li>
        }
      </ul>
      <Field label="Tell head office why" name="reason" required autofocus autocomplete="off"/>
      <footer>
        <button class="primary">"Excuse"</button>
        <button type="button" on.click={on.close()}>"Cancel"</button>
      </footer>
    </form>
  </Dialog>
}

fn by_job(rows: [Row]) -> List<Excuse> {
  var stores = Map<Text, List<Text>>()
  for row in rows { stores.get_or_insert(row.job_id, []).push(row.store_id) }
  stores.map((job_id, store_ids) => Excuse { job_id, store_ids })
}
