// Decides which of a plan's vesting schedules a worker is on. A schedule is known by the day from
// which it's in force, or by none if it's the plan's first.
part proofs/schedules

import time { Date }
import ./histories { History }
import ./plans { Plan }
import ./vesting { Row }
import ./years { Year }

// The first hire, and any work, put a worker on the schedule that's in force. A plan year has only
// one, since a change is from its first day.
pub fn sets_schedule(at: Int, year: Year) -> Bool { at == 0 or year.worked > 0 }

// Returns the schedule that the row `at` leaves the worker on, given the one that they had before
// it.
pub fn schedule_after(plan: Plan, rows: [Row], at: Int, before: Date?) -> Date? {
  proved require 0 <= at < rows.size, before == schedule_in(plan, rows, at - 1)
  claim result == schedule_in(plan, rows, at)

  year = rows[at].year
  if sets_schedule(at, year) { plan.change_on(year.period.first)?.from } else { before }
}

// Returns the schedule that the last of the rows leaves the worker on.
pub fn schedule_from(plan: Plan, rows: [Row]) -> Date? {
  claim result == schedule_in(plan, rows, rows.size - 1)

  var schedule: Date? = none
  for at in 0..rows.size { schedule = schedule_after(plan, rows, at, schedule) }

  schedule
}

// In a row, the worker is on the schedule of this day. It begins their latest year with any work,
// or else the year of their first hire.
pub spec fn schedule_day(rows: [Row], at: Int) -> Date? {
  decreases at + 1
  claim (result is not none) == (0 <= at < rows.size)
  claim if result is some(day) {
    any moved in 0..at + 1 { rows[moved].year.period.first == day }
  }

  year = rows.get(at)?.year else return none
  if at == 0 or year.worked > 0 { year.period.first } else { schedule_day(rows, at - 1) }
}

// The day from which a row's schedule is in force, unless it's the plan's first.
pub spec fn schedule_in(plan: Plan, rows: [Row], at: Int) -> Date? {
  day = schedule_day(rows, at) else return none
  plan.change_on(day)?.from
}

// A worker has reached the schedule of a day if, on that day or later, they were first hired or
// worked more than 0 hours.
pub spec fn has_reached(history: History, from: Date, as_of: Date) -> Bool {
  (history.employments.first() is some(job) and from <= job.hired <= as_of)
    or any work in history.worked { work.hours > 0 and from <= work.date <= as_of }
}

// It's the day of the latest change that the worker has reached, or none if they have reached none.
pub spec fn is_schedule_from(found: Date?, plan: Plan, history: History, as_of: Date) -> Bool {
  opaque
  (if found is some(day) {
    any change in plan.vesting_changes { change.from == day }
  })
    and every change in plan.vesting_changes {
      (found is some(day) and change.from <= day) == has_reached(history, change.from, as_of)
    }
}

// A row owns what the worker's schedule gives for all of their unerased years. It owns more only if
// they have left the schedule that they started on, and then just what they already had.
pub spec fn follows_schedule(plan: Plan, rows: [Row], at: Int) -> Bool {
  opaque
  service = rows.get(at)?.service else return false
  day = schedule_day(rows, at) else return false
  scheduled = plan.percent_for(service.kept(), day)
  has_moved = plan.vesting_changes.any(change => rows[0].year.period.first < change.from <= day)
  service.percent
    == if has_moved {
      max(scheduled, vesting.service_before(plan, rows, at).percent)
    } else {
      scheduled
    }
}
