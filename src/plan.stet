// One store's week, as it's saved. Its row's owner is the store.
import ../share/workload { Aisles, Effort, SpareHours, minutes_for, minutes_in }
import ./state { Store }

// A released job's place in a store's week.
pub data Task { job_id: Text, department_id: Text, effort: Effort }

// A plan has its own copy of the store's aisles and hours, so that a week that's over stays as it
// was. `is_adjusted` says that its hours were set for this week alone.
pub data Plan {
  aisles: Aisles,
  spare_hours: SpareHours,
  is_adjusted: Bool = false,
  tasks: List<Task> = [],
}

pub fn Plan.used(self) -> Int { @tasks.sum(task => minutes_for(task.effort, @aisles)) }

// This is negative if the week is overloaded.
pub fn Plan.left(self) -> Int { minutes_in(@spare_hours) - @used() }

pub fn Plan.has(self, job_id: Str) -> Bool { @tasks.any(task => task.job_id == job_id) }

// Returns this plan with the store's present aisles, and its usual hours unless it has its own.
pub fn Plan.following(self, store: Store) -> Plan {
  spare_hours = if @is_adjusted { @spare_hours } else { store.spare_hours }
  Plan { ..self, aisles: store.aisles, spare_hours }
}

// Adds the task if it fits, and otherwise returns how many minutes too long it is.
pub fn Plan.try_add(edit self, task: Task) -> Int? {
  // The rules would all hold if every job were refused, so this says exactly when one is accepted.
  spec earlier = (old @tasks).sum(it => it.effort.fixed + it.effort.per_aisle * old @aisles)
  spec total = earlier + task.effort.fixed + task.effort.per_aisle * old @aisles
  claim (result is none) == (total * 100 <= old @spare_hours.units * 60)

  // A job never makes room for itself, by pushing another out or by stretching the week.
  claim @tasks == if result is none { old @tasks + [task] } else { old @tasks }
  claim @aisles == old @aisles and @spare_hours == old @spare_hours

  excess = minutes_for(task.effort, @aisles) - @left()
  if excess > 0 { return excess }
  @tasks.push(task)
  none
}
