// Shows what makes up a store's Behind figure.
import icons { Icon }
import widgets/dialog { Dialog }
import ../../share/workload { time_text }
import ../../src/behind { Behind }
import ./labels { DepartmentLabel }
import ./week_names { monday_text }

pub view BehindDialog(store_name: Str, behind: Behind, on.close) {
  <Dialog class="behind-dialog stack" aria-label="Left over at {store_name}" on.close={on.close()}>
    // The focus starts at the first control, so this keeps a long list from opening at its end.
    <header>
      <hgroup>
        <h2>"{store_name} is {time_text(behind.minutes)} behind"</h2>
        <p>"Jobs from earlier weeks that are still on its list, and aren't ticked off."</p>
      </hgroup>
      <button type="button" class="ghost icon" aria-label="Close" on.click={on.close()}>
        <Icon name={icons.x}/>
      </button>
    </header>
    if behind.lines.is_empty() { <p class="empty">"There are none."</p> }
    <ul class="list">
      for line in behind.lines key "{line.week} {line.job?.id else line.department.id}" {
        <li>
          <div>
            if line.job is some(job) {
              <a href="/jobs/{job.id}">{job.title}</a>
            } else {
              <span>"Another department's work"</span>
            }
            <small>
              <DepartmentLabel department={line.department}/>
              " · week of {monday_text(line.week)}"
            </small>
          </div>
          <strong>{time_text(line.minutes)}</strong>
        </li>
      }
    </ul>
  </Dialog>
}
