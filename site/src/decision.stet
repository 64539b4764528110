// The regional manager's choice of stores for a job, and the buttons that release or move it.
import calls
import widgets/dialog
import widgets/toasts
import ../../share/impact { overloaded_names }
import ../../src/gate
import ../../src/job { StoreIds }
import ../../src/jobs { Direction, JobSheet }
import ./defer_dialog { DeferDialog }
import ./impact_table { ImpactTable, Verdict }
import ./week_names { dates_text }

pub view Decision(sheet: JobSheet) {
  live decision = calls.deciding_on(sheet.proposal)
  var picked: List<Text>? = none
  var moving: Direction? = none

  // A proposal starts with all its stores chosen, and a job that's already out with none.
  live open = sheet.impacts.filter(it => it.needs_job() and sheet.may_release)
  live chosen =
    @open.map(it => it.load.store_id).filter(id => @picked?.has(id) else sheet.may_defer)
  live with_room =
    @open.filter(it => it.left >= 0).map(it => it.load.store_id).filter(id => @chosen.has(id))
  live is_blocked = not overloaded_names(sheet.impacts, chosen: @chosen).is_empty()

  fn release() {
    store_ids = StoreIds.of(@chosen) else return
    stores = store_ids.size.with_noun("store", "stores")
    detail = "It goes on their lists for {dates_text(sheet.proposal.terms.week)}, and {sheet.department.name} can no longer change it."
    if not await dialog.confirm("Release to {stores}?", detail: detail, accept: "Release") {
      return
    }

    await Server.gate.release(@decision.seen, store_ids)
    @picked = none
    toasts.show("Released to {stores}.", kind: :success)
  }

  <div class="decision">
    if sheet.may_release {
      <Verdict impacts={sheet.impacts} chosen={@chosen}/>
    } else {
      <p class="verdict">"Choose a new week for this job."</p>
    }
    <div class="row end">
      if @is_blocked and not @with_room.is_empty() {
        <button on.click={@picked = @with_room}>"Leave out overloaded stores"</button>
      }
      if sheet.may_move_back {
        <button on.click={@moving = :earlier}>"Move earlier…"</button>
      }
      if sheet.may_defer { <button on.click={@moving = :later}>"Defer…"</button> }
      if sheet.may_release {
        <button
          class="primary"
          disabled={@is_blocked or @chosen.is_empty()}
          on.click={await release()}
        >
          "Release…"
        </button>
      }
    </div>
  </div>
  if sheet.may_release {
    <ImpactTable
      impacts={sheet.impacts}
      chosen={@chosen}
      may_choose={true}
      on.choose={@picked = value}
    />
  }
  if @moving is some(direction) {
    <DeferDialog
      sheet={sheet}
      direction={direction}
      on.close={@moving = none}
      on.defer={
        await Server.gate.defer(@decision.seen, value.week, value.reason)
        (@moving, @picked) = (none, none)
        toasts.show(
          "{if direction is :later { "Deferred" } else { "Moved" }} to {dates_text(value.week)}."
        )
      }
    />
  }
}
