// A proposal's fields, with a preview of its effect on each store that follows what's typed.
import calls
import editing { Draft }
import ../../share/impact { Impact }
import ../../share/weeks { Week, WeekCount, horizon }
import ../../share/workload { Effort, minutes_for, time_text }
import ../../src/job { Terms }
import ../../src/loads
import ./impact_table { ImpactTable, Verdict }
import ./layout { Field }
import ./week_names { dates_text, relative_text }

// `children` are any other fields, which go beside the week.
pub view TermsFields(
  edit terms: Draft<Terms>,
  this_week: Week,
  week_count: WeekCount = 1,
  children: view(),
) {
  live week = @terms.week.value() else this_week

  <div class="columns">
    <div class="stack">
      <Field
        label="What should stores do?"
        value={edit @terms.title}
        placeholder="Change shelf labels"
        required
        autocomplete="off"
      />
      <div>
        <label>
          "Instructions for stores" <textarea value={edit @terms.instructions}></textarea>
        </label>
      </div>
    </div>
    <div class="pair">
      <Field label="Fixed minutes" inputmode="numeric" value={edit @terms.effort.fixed} required/>
      <Field
        label="Minutes per aisle"
        inputmode="numeric"
        value={edit @terms.effort.per_aisle}
        required
      />
      <div>
        <label>
          "Which week?"
          <select value={edit @terms.week}>
            if @week < this_week {
              <option value="{@week}">"{dates_text(@week)} (over)"</option>
            }
            for choice in this_week..=this_week + horizon {
              <option value="{choice}">
                "{dates_text(choice)} · {relative_text(choice, this_week)}"
              </option>
            }
          </select>
        </label>
      </div>
      children()
    </div>
  </div>
  <StorePicker terms={edit @terms} week={@week} week_count={week_count}/>
}

const no_effort = Effort { fixed: 0, per_aisle: 0 }

view StorePicker(edit terms: Draft<Terms>, week: Week, week_count: WeekCount) {
  live latest = Server.loads.tightest(week, week_count)
  live kept = calls.keep_previous(@latest)
  live effort = @terms.effort.value() else no_effort

  // Until the minutes and these weeks' loads are both there, the table is only for choosing stores.
  live is_known = @effort != no_effort and @latest is not none
  live impacts = (@kept.value else []).map(load => Impact(load, minutes_for(@effort, load.aisles)))
  live chosen = @terms.store_ids.map(id => Text(id.text()))
  live total = @impacts.filter(it => @chosen.has(it.load.store_id)).sum(it => it.minutes)

  fn choose(ids: List<Text>) {
    @terms.store_ids.clear()
    for id in ids { @terms.store_ids.push(Draft.of(id)) }
  }

  <section class="stack" aria-busy={@latest is none}>
    <div class="row">
      <h2>"Stores"</h2>
      if @is_known {
        <span class="muted total">"{time_text(@total * week_count)} in all"</span>
      }
      <button
        type="button"
        class="ghost small end"
        on.click={choose(@impacts.map(it => it.load.store_id))}
      >
        "Tick all"
      </button>
      <button type="button" class="ghost small" on.click={choose([])}>"Untick all"</button>
    </div>
    if @kept.value is not none {
      <div class="decision" form-part={edit @terms.store_ids}>
        if @is_known {
          <Verdict impacts={@impacts} chosen={@chosen}/>
        } else {
          <p class="verdict muted" role="status">
            if @effort == no_effort {
              "To see which stores have time, enter whole minutes: up to 6,000 fixed, and 600 per aisle."
            } else {
              "Checking the stores' time…"
            }
          </p>
        }
      </div>
      <ImpactTable
        impacts={@impacts}
        chosen={@chosen}
        may_choose={true}
        is_known={@is_known}
        is_repeated={week_count > 1}
        on.choose={choose(value)}
      />
    }
  </section>
}
