// The week and the stores that a new proposal's form starts with.
//
// A fresh form starts with its screen's suggestion, which changes with each new week or store. But
// Stet only puts a draft back into a form that starts as the draft did. So a form that opens on a
// draft takes that draft's start, and keeps it for as long as it has a draft.
import drafts
import editing { Draft }
import json { Json }
import router
import storage
import ../../share/weeks { Week }
import ../../src/job { Terms }

pub data Start { week: Week, store_ids: List<Text> }

pub Start is Json

// While a form opens, it may not yet be known which of several drafts it will show.
type Stage = fresh | opening(draft_ids: List<Text>) | begun(draft_id: Text)

// A form's drafts are found by its screen's path. `autosave_name` is only for `kept_starts`.
pub helper form_start(autosave_name: Str, suggested: Start) {
  live kept = kept_starts(autosave_name)
  var path = "/{router.segments().join("/")}"
  live stage = stage_at(drafts.all, @path)
  pub live is_fresh = @stage is :fresh

  pub var start = match @stage {
    :fresh => suggested
    :opening(draft_ids) => @kept.likeliest(draft_ids) else suggested
    :begun(draft_id) => @kept.likeliest([draft_id]) else suggested
  }

  task follow_stage {
    restart on @stage, suggested

    match @stage {
      :fresh => @start = suggested
      :opening(_) => {}

      // A draft that's continued here takes this form's start, and holds its own as edits.
      :begun(draft_id) => @kept.keep(draft_id, @start)
    }
  }
}

fn stage_at(all: [drafts.Summary], path: Str) -> Stage {
  ids = all.filter(it => it.path == path and not is_set_aside(it)).map(it => it.id)
  match ids {
    [] => :fresh
    [id] => :begun(id)
    else => :opening(ids)
  }
}

// Such a draft is only listed above the form.
fn is_set_aside(draft: drafts.Summary) -> Bool {
  draft.can_continue or draft.status is :elsewhere | :sending_elsewhere
}

// ## What the device keeps

data KeptStart { draft_id: Text, start: Start }

KeptStart is Json

// The start of each draft on this device.
helper kept_starts(autosave_name: Str) {
  live by_draft = storage.slot("starts of drafts", List<KeptStart>())  // The last shown is last.
  live last_in_tab = storage.slot("draft in this tab", "", area: :session)

  // An older version kept one start for all of a form's drafts. Nothing writes this now.
  live by_form = storage.slot<Start?>("start of {autosave_name}", none)

  // Guesses which of these drafts the person wants, and returns its start. After a reload or Back,
  // that's the one that this tab had. In a new tab, it's the one that was shown last. If none has a
  // start here, an older version began them. After a wrong guess, a draft is still listed.
  pub fn likeliest(draft_ids: [Text]) -> Start? {
    starts = @by_draft.value.filter(it => draft_ids.has(it.draft_id))
    if starts.first_where(it => it.draft_id == @last_in_tab.value) is some(own) { return own.start }
    starts.last()?.start else @by_form.value
  }

  // Notes that this tab is showing a draft, and drops the starts of any that have gone.
  pub fn keep(draft_id: Str, start: Start) {
    others = @by_draft.value.filter(
      it => it.draft_id != draft_id and drafts.all.any(draft => draft.id == it.draft_id)
    )
    @by_draft.set(others + [KeptStart { draft_id, start }])
    @last_in_tab.set(draft_id)
  }
}

// ## A form that has lost its draft

// Goes around the form that edits `terms`. A fresh form normally follows its start by itself, but
// one whose draft another tab has taken stops doing so until it's drawn anew. So if its week or its
// stores have fallen behind, this takes it off the page for one draw.
pub view KeepFresh(starting: form_start, terms: Draft<Terms>, children: view()) {
  var is_drawn = true

  task watch_start {
    run while starting.is_fresh
    restart on starting.start

    await next_draw()
    store_ids = terms.store_ids.map(id => Text(id.text()))
    if terms.week.value() != starting.start.week or store_ids != starting.start.store_ids {
      redraw()
    }
  }

  action redraw() {
    skip if running

    @is_drawn = false
    await next_draw()
    @is_drawn = true
  }

  if @is_drawn { children() }
}
