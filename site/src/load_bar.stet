// Draws a store's spare time as a bar, which each department's work fills a part of.
import ../../share/store_load { Load }
import ../../share/workload { time_text }

pub view LoadBar(load: Load, extra: Int? = none) {
  <div class="load">
    <Bar load={load} extra={extra}/>
    <ul class="shares">
      for share in load.shares key share.department.id {
        <li class="department color-{share.department.color}">
          "{share.department.name} {time_text(share.minutes)}"
        </li>
      }
      if load.shares.is_empty() { <li>"Nothing released"</li> }
    </ul>
  </div>
}

// Every bar is the same length, whatever its store's hours, so a full one always looks full. Work
// that doesn't fit spills past the end.
pub view Bar(load: Load, extra: Int? = none) {
  live free = load.spare - load.used

  <div class="bar" aria-hidden="true">
    <div class="track">
      for share in load.shares key share.department.id {
        <span
          class="part color-{share.department.color}"
          style.width="{percent(share.minutes, load.spare)}%"
        ></span>
      }
      if extra is some(minutes) and min(minutes, @free) > 0 {
        <span class="part extra" style.width="{percent(min(minutes, @free), load.spare)}%"></span>
      }
    </div>
    if extra is some(minutes) {
      <div class="margin">
        if minutes > @free {
          <span
            class="part spill"
            style.width="{percent((minutes - @free) * margins_in_track, load.spare)}%"
          ></span>
        }
      </div>
    }
  </div>
}

// This matches the widths in load_bar.css, so that a spill is drawn to the track's scale.
const margins_in_track = 5

// A store with no spare time is filled by any work at all.
fn percent(minutes: Int, spare: Int) -> F64 {
  if minutes <= 0 { return 0.0 }
  if minutes >= spare { 100.0 } else { F64(minutes * 1_000 / spare) / 10.0 }
}

pub view BarKey() {
  <p class="key">
    <span><span class="part extra"></span>"This job"</span>
    <span><span class="part spill"></span>"More than the store can spare"</span>
  </p>
}
