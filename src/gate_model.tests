// Plays generated steps against the server and against a plain model of one store's week, and
// expects the two to agree on every answer and every total.
import calls { Edit }
import server/scenarios { move_clock }
import ../share/workload { Hours }
import ./gate
import ./loads
import ./main { play }
import ./region { Region, propose_job, set_up_region, this_week, week_hours }
import ./stores { StoreDetails }

type JobNumber = Int where 0 <= it < 4
type FewAisles = Int where 1 <= it <= 9
type FewHours = Int where 0 <= it <= 3

type Step =
  | release(JobNumber)
  | take_back(JobNumber)
  | record(aisles: FewAisles, hours: FewHours)
  | adjust(FewHours?)

// Each job's fixed minutes and its minutes per aisle.
const efforts = [(60, 0), (0, 15), (20, 10), (1, 0)]

// This starts out as Corner does.
data Model { aisles: Int = 4, usual_hours: Int = 2, own_hours: Int? = none, jobs: List<Int> = [] }

fn Model.used(self) -> Int { @jobs.sum(job => efforts[job].0 + efforts[job].1 * @aisles) }
fn Model.spare(self) -> Int { 60 * (@own_hours else @usual_hours) }

// Returns none if the step should be refused.
fn Model.after(take self, step: Step) -> Model? {
  match step {
    :release(job) => if @jobs.has(job) { return none } else { @jobs.push(job) }
    :take_back(job) => _ = @jobs.remove(try @jobs.find(job))
    :record(aisles, hours) => (@aisles, @usual_hours) = (aisles, hours)
    :adjust(hours) => @own_hours = hours
  }

  if @used() <= @spare() { self } else { none }
}

fn corner(aisles: Int, hours: Int) -> StoreDetails {
  StoreDetails { name: "Corner", aisles, spare_hours: Hours.units(hours * 100) }
}

fn send(region: Region, job_ids: [Text], model: Model, step: Step) -> scenarios.Reply {
  rita = region.rita
  match step {
    :release(job) => rita.post_call(region.releasing(job_ids[job], [region.corner]))
    :take_back(job) => rita.post_call(Server.gate.take_back(job_ids[job], region.corner, "Busy"))
    :record(aisles, hours) => {
      change = Edit.of(corner(model.aisles, model.usual_hours), corner(aisles, hours))
      rita.post_call(Server.stores.update(region.corner, change))
    }
    :adjust(hours) => {
      change = Edit.of(week_hours(model.own_hours), week_hours(hours))
      rita.post_call(Server.stores.adjust_week(region.corner, this_week, change))
    }
  }
}

test "the gate agrees with a plain model" (steps: [Step; 16]) with scenarios {
  set_time_limit(5m)
  play(() => {
    region = set_up_region()
    job_ids = efforts.map(it => propose_job(region.pat, region.terms("Job", it.0, it.1)))
    var model = Model {}
    for step in steps {
      next = model.after(step)
      expect send(region, job_ids, model, step).status() == if next is none { 400 } else { 200 }
      model = next else model
      load = copy region.rita.send(Server.loads.tightest(this_week, 1))[0]
      expect (load.used, load.spare) == (model.used(), model.spare())
    }
  })
}

// The week is open again, and was last saved with figures that its store no longer has.
test "after a fast clock is put right, each change goes by the store's present aisles and hours" (
  aisles: FewAisles,
  hours: FewHours,
  steps: [Step; 6],
) with scenarios {
  set_time_limit(5m)
  play(() => {
    region = set_up_region()
    job_ids = efforts.map(it => propose_job(region.pat, region.terms("Job", it.0, it.1)))
    var model = Model { jobs: [1, 3] }
    for job in model.jobs {
      region.rita.send(region.releasing(job_ids[job], [region.corner]))
    }

    var shown = (model.used(), model.spare())

    move_clock(168h)
    expect send(region, job_ids, model, :record(aisles, hours)).status() == 200
    move_clock(-168h)
    (model.aisles, model.usual_hours) = (aisles, hours)
    for step in steps {
      next = model.after(step)
      expect send(region, job_ids, model, step).status() == if next is none { 400 } else { 200 }
      if next is some(changed) {
        (model, shown) = (changed, (changed.used(), changed.spare()))
      }

      load = copy region.rita.send(Server.loads.tightest(this_week, 1))[0]
      expect (load.used, load.spare) == shown
    }
  })
}
