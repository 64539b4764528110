// What a job means for each store: its minutes there, who already uses that store's time, and
// whether it fits.
import fields
import icons { Icon }
import locale
import extra/data_table { column }
import ../../share/impact { Impact, Standing, is_listed, overloaded_names }
import ../../share/workload { time_text }
import ./labels { StoreName, cause_text }
import ./layout { PageButtons }
import ./load_bar { BarKey, LoadBar }
import ./week_names { monday_text }

data ImpactRow { impact: Impact }

ImpactRow is fields.Fields

// The `chosen` stores all need the job, and each shows how it would fit. With `may_choose`, each
// store has a box to tick. Without `is_known`, the job's own figures are left out. With
// `is_repeated`, each load is from that store's tightest week, which is named.
pub view ImpactTable(
  impacts: List<Impact>,
  chosen: List<Text>,
  may_choose: Bool = false,
  is_known: Bool = true,
  is_repeated: Bool = false,
  on.choose: List<Text>,
) {
  live columns = [
    column("impact.load.name", "Store", cell_class: "name-cell"),
    column("load", "Spare time in use", cell_class: "bar-cell", has_data: false),
    column("impact.minutes", "This job"),
    column("impact.left", "Outcome"),
  ]
  live rows = impacts.map(impact => ImpactRow { impact })
  live table = data_table.table(
    @rows,
    row => row.impact.load.store_id,
    @columns,
    default_sort: "impact.load.name",
  )

  <data_table.Table table={@table} label="Effect on each store">
    view cell(row, field) {
      impact = row.impact
      is_chosen = chosen.has(impact.load.store_id)
      match field {
        "impact.load.name" => <label class="store-choice">
          if may_choose {
            <StoreBox impact={impact} chosen={chosen} on.choose={on.choose(value)}/>
          }
          <StoreName load={impact.load}/>
        </label>
        "load" => {
          if is_repeated {
            <small class="muted">"Least time in the week of {monday_text(impact.load.week)}"</small>
          }
          <LoadBar
            load={impact.load}
            extra={if is_chosen and is_known { impact.minutes } else { 0 }}
          />
        }
        _ if not is_known => <span class="muted">"–"</span>
        "impact.minutes" => <span class="cost">{time_text(impact.minutes)}</span>
        else => <Outcome impact={impact} is_chosen={is_chosen}/>
      }
    }
  </data_table.Table>
  <PageButtons table={@table}/>
  if not chosen.is_empty() { <BarKey/> }
}

view Outcome(impact: Impact, is_chosen: Bool) {
  <span class="outcome">
    if is_chosen { <Fit left={impact.left}/> } else { <StandingBadge standing={impact.standing}/> }
  </span>
  if is_listed(impact.standing) {
    <small class="muted store-week">"Week of {monday_text(impact.load.week)}"</small>
  }
}

view Fit(left: Int) {
  if left < 0 {
    <span class="badge danger overloaded">"{time_text(-left)} over"</span>
  } else {
    <span class="success">"{time_text(left)} left"</span>
  }
}

view StandingBadge(standing: Standing?) {
  match standing {
    none => <span class="muted">"Left out"</span>
    some(:to_do) => <span class="badge">"To do"</span>
    some(:done(done)) => <span
      class="badge success"
      tabindex="0"
      data-tip="{done.by_name}, {locale.date_time(done.at)}"
    >
      "Done"
    </span>
    some(:outstanding(cause)) => <span class="badge warning">{cause_text(cause)}</span>
    some(:excused(_)) => <span class="badge muted">"Excused"</span>
  }
}

view StoreBox(impact: Impact, chosen: List<Text>, on.choose: List<Text>) {
  live id = impact.load.store_id
  live others = chosen.filter(it => it != @id)

  <input
    type="checkbox"
    aria-label={impact.load.name}
    checked={is_listed(impact.standing) or chosen.has(@id)}
    disabled={not impact.needs_job()}
    on.change={on.choose(if checked { @others + [@id] } else { @others })}
  />
}

pub view Verdict(impacts: List<Impact>, chosen: List<Text>) {
  live overloaded = overloaded_names(impacts, chosen: chosen)

  <p class="verdict" role="status">
    if chosen.is_empty() {
      <span class="muted">"Tick the stores that should get this job."</span>
    } else if not @overloaded.is_empty() {
      <span class="danger">
        <Icon name={icons.triangle_alert}/>"This would overload {locale.list(@overloaded)}."
      </span>
    } else {
      stores = if chosen.size == 1 {
        "The chosen store has"
      } else {
        "All {chosen.size} chosen stores have"
      }
      <span class="success"><Icon name={icons.circle_check}/>"{stores} time for this."</span>
    }
  </p>
}
