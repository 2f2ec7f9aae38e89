// Shares the processor's cores among the layouts.
//
// Layouts that run side by side, a core each, never wait for one another. But one that's much the
// largest, or is left over, would keep the other cores idle. So that one runs by itself, in bands.
import parallel
import ./fold { Fold }
import ./plan { Plan }
import ./trip { Outcome, Trip, trip_of }

// The size of a layout's grid.
data Job { position: Size, vectors: Size, rows: Size }

// What it costs the cores to meet after each step, in the time that a vector takes.
const meeting = 800

// A thinner band would spend too much of its time on its borders.
const least_rows = 8

// By experiment, each part of a parallel loop stays on one core, with its cache, only if it takes
// under about 25 microseconds. With bands of twice this size, a step took 1.7 times as long.
const most_vectors = 3500

pub spec fn trip_in(plan: Plan, outcome: Outcome) -> Trip? {
  trip_of(plan.box, plan.day, try plan.layouts.get(outcome.layout))
}

// Whether it's what the physics says of its layout.
pub spec fn is_true(plan: Plan, outcome: Outcome) -> Bool {
  opaque

  trip_in(plan, outcome) is some(its)
    and its.has_verdict(outcome)
    and its.has_fates(outcome)
    and its.has_thermometer(outcome)
    and its.has_extremes(outcome)
    and its.has_cold_margin(outcome)
}

// Returns the outcomes in the plan's order. The number of cores only affects speed.
pub fn simulate_all(plan: Plan, cores: Size) -> List<Outcome> {
  require cores >= 1
  claim result.map(outcome => Int(outcome.layout)) == range_list(0, plan.layouts.size)
  claim every outcome in result { is_true(plan, outcome) }

  var jobs = parallel.filled_by(plan.layouts.size, position => {
    fold = Fold(plan.box.pack(plan.layouts[position]))
    Job { position, vectors: fold.vectors(), rows: plan.box.outside().height }
  })

  spec positions = range_list(0, plan.layouts.size)
  prove jobs.map(job => Int(job.position)) == positions
  jobs.sort_by(job => -job.vectors)
  prove is_permutation(jobs.map(job => Int(job.position)), positions)
  alone = count_alone(jobs, cores)
  var outcomes = jobs[..alone].map(job => simulate(plan, job, job.bands(cores)))
  outcomes.append(parallel.map(jobs[alone..], job => simulate(plan, job, 1)))
  prove outcomes.map(outcome => Int(outcome.layout)) == jobs.map(job => Int(job.position))
  prove every outcome in outcomes { is_true(plan, outcome) }
  outcomes.sort_by(outcome => outcome.layout)
  prove is_permutation(outcomes.map(outcome => Int(outcome.layout)), positions)
  proof permutation_sorted(outcomes.map(outcome => Int(outcome.layout)), positions, (a, b) => a < b)
  outcomes
}

fn simulate(plan: Plan, job: Job, bands: Size) -> Outcome {
  claim result.layout == job.position and is_true(plan, result)

  trip.simulate(plan.box, plan.day, plan.layouts, job.position, bands)
}

fn Job.bands(self, cores: Size) -> Size {
  require cores >= 1

  wanted = @vectors.ceil_div(most_vectors).round_up(cores)
  most = min(@rows / least_rows, @vectors / meeting)
  if most < cores { max(most, 1) } else { min(wanted, most.round_down(cores)) }
}

// Returns how many of the jobs, which are in order from the largest, had best run by themselves.
fn count_alone(jobs: [Job], cores: Size) -> Size {
  require cores >= 1

  times = List.filled_by(min(jobs.size, cores) + 1, alone => {
    jobs[..alone].sum(job => time_alone(job, cores)) + time_side_by_side(jobs[alone..], cores)
  })

  times.find_min_by(time => time) else panic("there's at least one way")
}

fn time_alone(job: Job, cores: Size) -> Int {
  used = min(job.bands(cores), cores)
  if used == 1 { job.vectors } else { job.vectors * 6 / 5 / used + meeting }
}

// Each job goes to the core that's free first.
fn time_side_by_side(jobs: [Job], cores: Size) -> Int {
  require cores >= 1

  var busy = List.filled(cores, 0)
  for job in jobs {
    edit least = busy.min_by(time => time) else panic("there's a core")
    least += job.vectors
  }

  busy.max() else panic("there's a core")
}
