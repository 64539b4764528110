// The week and the stores that a new proposal's form starts with.
//
// A draft only comes back by itself into a form that starts as it did, and the suggestion changes
// with each new week or store. So each draft's start is kept, for a form that may show that draft.
import drafts
import json { Json }
import router
import storage
import ../../share/weeks { Week }

pub data Start { week: Week, store_ids: List<Text> }

pub Start is Json

data KeptStart { draft_id: Text, start: Start }

KeptStart is Json

// `name` is what the form's drafts are kept under.
pub helper form_start(name: Str, suggested: Start) {
  live kept = storage.slot("starts of drafts", List<KeptStart>())  // The last shown is last.
  live last_in_tab = storage.slot("draft in this tab", "", area: :session)

  // An older version kept one start for all of a form's drafts.
  live older = storage.slot<Start?>("start of {name}", none)

  // The draft that the form is showing, or while it opens, those that it may show.
  var path = "/{router.segments().join("/")}"
  live ids = drafts.all.filter(it => it.path == @path and not is_set_aside(it)).map(it => it.id)
  pub live has_draft = not @ids.is_empty()

  pub var start = if @has_draft {
    likeliest(@kept.value, @ids, @last_in_tab.value) else @older.value else suggested
  } else {
    suggested
  }

  task follow {
    restart on @ids, suggested

    if not @has_draft { @start = suggested }
    [id] = @ids else return

    // A draft that's continued here takes this form's start, and holds its own as edits.
    others = @kept.value.filter(
      it => it.draft_id != id and drafts.all.any(draft => draft.id == it.draft_id)
    )
    @kept.set(others + [KeptStart { draft_id: id, start: @start }])
    @last_in_tab.set(id)
  }
}

fn likeliest(kept: [KeptStart], ids: [Text], last_in_tab: Str) -> Start? {
  starts = kept.filter(it => ids.has(it.draft_id))
  starts.first_where(it => it.draft_id == last_in_tab)?.start else starts.last()?.start
}

// Such a draft is only listed above the form.
fn is_set_aside(draft: drafts.Summary) -> Bool {
  draft.can_continue or draft.status is :elsewhere | :sending_elsewhere
}
