// What a job means for one store. The server works this out for a saved job, and the page does for
// one that's still being typed.
import ./store_load { Load }

// Who ticked a job off, and when.
pub data Done { by_name: Text, at: Moment }

pub type Cause = left_out | taken_back | not_done

// How a store stands on a released job. An excused store's week still lists a job that it hadn't
// done, but no week lists one that it was left out of or had taken back.
pub type Standing = to_do | done(Done) | outstanding(Cause) | excused(is_listed: Bool)

// `standing` is none until the job is released. `load` is of the week that lists the job, or else
// of the job's own. `left` is that week's spare time with the job counted once, and is negative if
// the job would overload it.
pub data Impact { load: Load, minutes: Int, left: Int, standing: Standing? }

pub fn Impact.new(load: Load, minutes: Int, standing: Standing? = none) -> Impact {
  added = if is_listed(standing) { 0 } else { minutes }
  Impact { load, minutes, left: load.spare - load.used - added, standing }
}

// Whether one of the store's weeks lists the job, other than as a record.
pub fn is_listed(standing: Standing?) -> Bool {
  match standing {
    some(:to_do | :done(_) | :outstanding(:not_done)) => true
    some(:outstanding(:left_out | :taken_back)) | none => false
    some(:excused(is_still_listed)) => is_still_listed
  }
}

// Whether the store has yet to be given the job, or to be given it again.
pub fn Impact.needs_job(self) -> Bool { @standing is none | some(:outstanding(_)) }

// The names of the stores that a job would overload, out of all of them or just the `chosen` ones.
pub fn overloaded_names(impacts: [Impact], chosen: [Text]? = none) -> List<Text> {
  overloaded = impacts.filter(it => it.left < 0 and (chosen?.has(it.load.store_id) else true))
  overloaded.map(it => it.load.name).sorted()
}
