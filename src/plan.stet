// One store's week, as it's saved. Its row's owner is the store.
import server/private_rows { Private }
import ../share/weeks { Week }
import ../share/workload { Aisles, Effort, Hours, SpareHours, minutes_for, minutes_in }
import ./state { State, Store }

// A released job's place in a store's week.
pub data Task { job_id: Text, department_id: Text, effort: Effort }

// A plan has its own copy of the store's aisles and hours, so that a week that's over stays as it
// was. `is_adjusted` says that its hours were set for this week alone.
pub data Plan {
  aisles: Aisles,
  spare_hours: SpareHours,
  is_adjusted: Bool = false,
  tasks: List<Task> = [],
}

pub fn Plan.used(self) -> Int { @tasks.sum(task => minutes_for(task.effort, @aisles)) }

// This is negative if the week is overloaded.
pub fn Plan.left(self) -> Int { minutes_in(@spare_hours) - @used() }

// The fewest hours that this week's work fits in, or none if a week can't have that many.
pub fn Plan.least_hours(self) -> SpareHours? {
  spec work = @tasks.sum(task => task.effort.fixed + task.effort.per_aisle * @aisles)
  claim (result is none) == (work > 1_000 * 60)
  claim if result is some(hours) { (hours.units - 25) * 60 < work * 100 <= hours.units * 60 }

  SpareHours.of(Hours.units(@used().ceil_div(15) * 25))
}

pub fn Plan.has(self, job_id: Str) -> Bool { @tasks.any(task => task.job_id == job_id) }

// Returns this plan with the store's present aisles, and its usual hours unless it has its own.
pub fn Plan.following(self, store: Store) -> Plan {
  spare_hours = if @is_adjusted { @spare_hours } else { store.spare_hours }
  Plan { ..self, aisles: store.aisles, spare_hours }
}

// Every change to a store's week is saved here. Returns false if the week would be overloaded.
pub fn save_if_it_fits(edit db: State, store_id: Str, week: Week, plan: Plan) -> Bool {
  // The rules would all hold if every job were refused, so this says exactly when a week is saved.
  spec work = plan.tasks.sum(task => task.effort.fixed + task.effort.per_aisle * plan.aisles)
  claim result == (work * 100 <= plan.spare_hours.units * 60)

  // The rules' proofs only know what these say about the row that's saved.
  claim if result {
    identical(state.inside(db.plans.row((store_id, week))), some(plan))
      and db.plans.row((store_id, week))?.owner == store_id
  }

  claim db.plans.differs_only_at(old db.plans, (store_id, week))
  claim result or identical(db.plans, old db.plans)

  claim if result { state.overload(db.plans.row((store_id, week))) == 0 }

  if plan.left() < 0 { return false }
  db.plans.put((store_id, week), Private(store_id, plan))
  true
}
