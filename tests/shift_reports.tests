// Reports by shift at a real size. Work that grows much faster than the figures that are read takes
// these tests past a test's limit.

import timeinstate { Periods, Reliability, Role, Summary, Tracker }
import ./helpers { minutes }

const shifts_in_year = 3 * 365
const hours_in_year = 24 * 365

// `running` names a job.
type JobState = running(Int) | broken

table job_role(state: JobState) -> Role {
  :running(_) => :healthy
  :broken     => :down
}

fn hour(n: Int) -> Moment { Moment.epoch() + n * 1h }

fn plant(keep: Int) -> Tracker<Int, JobState> {
  Tracker.new(expires_after: none, job_role, Periods.repeating(8h, start: hour(0), keep))
}

// Each shift's total, asked for as in README.md's report by shift.
fn report_by_shift(tracker: Tracker<Int, JobState>, now: Moment) -> List<Summary<JobState>> {
  tracker.period_totals(now).map(((_, total)) => total)
}

test "ten years of shifts can be read if each report names a new job" {
  machines = 2
  var tracker = plant(keep: 10 * shifts_in_year)
  for at in 0..10 * hours_in_year {
    for machine in 0..machines {
      job = at * machines + machine
      tracker.report(machine, if at % 4 == 3 { :broken } else { :running(job) }, hour(at))
    }
  }

  now = hour(10 * hours_in_year) - 1s
  shifts =
    tracker.periods_on_offer(now).map(shift => tracker.period_total(shift.first_moment(), now))
  expect shifts.size == 10 * shifts_in_year
  expect shifts.all(shift => Reliability(shift, job_role).failures == 2 * machines)
  expect shifts[0].span == minutes(8 * 60 * machines) and shifts[0].states.size == 6 * machines + 1
  expect Reliability(shifts[0], job_role).down == minutes(2 * 60 * machines)
}

test "a year's shifts can be read if a machine comes and goes every two minutes" {
  machines = 30 * hours_in_year
  var tracker = plant(keep: shifts_in_year)
  for machine in 0..machines {
    born = hour(0) + machine * 2m
    tracker.report(machine, :running(0), born)
    if machine % 10 == 0 { tracker.report(machine, :broken, born + 1m) }
    tracker.retire(machine, born + 10m)
  }

  shifts = report_by_shift(tracker, hour(hours_in_year) - 1s)
  expect shifts.size == shifts_in_year
  expect shifts.all(shift => Reliability(shift, job_role).failures == 24)
  expect shifts[1].span == minutes(240 * 10)
  expect Reliability(shifts[1], job_role).down == minutes(24 * 9)
}

// The ways in which a machine can be missing from nearly every kept shift.
type Absence = retired_before_all | first_seen_in_last | in_order | out_of_order | by_correction

test "a report takes no time for the shifts that a machine wasn't there for" {
  count = 50_000
  absence = each(Absence.all)
  var tracker = plant(keep: count)
  for machine in 0..count {
    shift = match absence {
      :retired_before_all => -1 - machine
      :first_seen_in_last => count - 1
      :in_order | :by_correction => machine
      :out_of_order => machine * 7919 % count
    }

    tracker.report(machine, :running(machine), hour(8 * shift))
    if absence == :by_correction { tracker.retire(machine, hour(8 * count)) }
    if absence != :first_seen_in_last { tracker.retire(machine, hour(8 * shift + 1)) }
  }

  shifts = report_by_shift(tracker, hour(8 * count - 7))
  expect shifts.size == count
  expect shifts.count(shift => shift.span > 0) == match absence {
    :retired_before_all => 0
    :first_seen_in_last => 1
    :in_order | :out_of_order | :by_correction => count
  }

  expect shifts.all(shift => shift.span == minutes(60 * shift.states.size))
}

test "the shifts can be listed anew for each of 100,000 machines" {
  machines = 100_000
  var tracker = plant(keep: 3)
  for machine in 0..machines { tracker.report(machine, :running(0), hour(0)) }

  var span = minutes(0)
  for machine in 0..machines {
    for shift in tracker.periods_on_offer(hour(23)) {
      span += (try tracker.period_summary(machine, shift.first_moment(), hour(23))).span
    }
  }

  expect span == minutes(23 * 60 * machines)
}
