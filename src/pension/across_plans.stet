// The rules that compare one worker's statements under two plans, on the same day. This file has
// only proofs.
import time { Date }
import ./absences
import ./histories { History }
import ./plans { Hours, Plan }
import ./schedules
import ./statements { replay }
import ./vesting { Row }

// Beside the same plan without it, full vesting earns no year of service, and changes no row of a
// year that ended before it applied.
pub proof fn full_vesting_changes_no_earlier_year(plan: Plan, history: History, day: Date) {
  claim if replay(plan, history, day) returns told
      and replay(plan.without_full_vesting(), history, day) returns plain {
    told.service.kept() + told.service.erased == plain.service.kept() + plain.service.erased
      and told.rows.map(row => row.year) == plain.rows.map(row => row.year)
      and every at, row in told.rows {
        row == plain.rows[at] or absences.is_by(told.full_vesting?.from, row.year.period.last)
      }
  }

  if replay(plan, history, day) returns told
      and replay(plan.without_full_vesting(), history, day) returns plain {
    vesting.full_vesting_changes_no_earlier_row(
      plan,
      history,
      history.closing_day(day),
      told.rows,
      plain.rows,
    )
    same_years_earn_alike(plan.hours.service_at_least, told.rows, plain.rows)
  }
}

// A worker who has been hired gets the same statement from a plan that has no later schedule than
// the one that they're on.
pub proof fn later_schedules_change_nothing(plan: Plan, other: Plan, history: History, day: Date) {
  require plans.differ_only_in_changes(plan, other)
  claim if replay(plan, history, day) returns told
      and not told.rows.is_empty()
      and other.vesting_changes == plan.changes_through(told.schedule_from)
      and replay(other, history, day) returns plain {
    told == plain
  }

  if replay(plan, history, day) returns told
      and not told.rows.is_empty()
      and other.vesting_changes == plan.changes_through(told.schedule_from) {
    statements.unreached_changes_alter_nothing(plan, other, history, day)
  }
}

// Two plans are the same, but for changes of schedule after `eve`. Those earn no year of service,
// and alter no row of a year that ended before them.
pub proof fn schedule_changes_alter_no_earlier_year(
  plan: Plan,
  other: Plan,
  eve: Date,
  history: History,
  day: Date,
) {
  require plans.differ_only_in_changes(plan, other), plans.have_same_changes(eve, plan, other)
  claim if replay(plan, history, day) returns told and replay(other, history, day) returns plain {
    told.service.kept() + told.service.erased == plain.service.kept() + plain.service.erased
      and told.rows.map(row => row.year) == plain.rows.map(row => row.year)
      and every at, row in told.rows { row == plain.rows[at] or row.year.period.last > eve }
  }

  if replay(plan, history, day) returns told and replay(other, history, day) returns plain {
    last_day = history.closing_day(day)
    schedules.changes_alter_no_year(plan, other, history, last_day, told.rows, plain.rows)
    schedules.changes_alter_no_earlier_row(
      plan, other, eve, history, last_day, told.rows, plain.rows,
    )
    same_years_earn_alike(plan.hours.service_at_least, told.rows, plain.rows)
  }
}

proof fn same_years_earn_alike(needed: Hours, rows: [Row], other: [Row]) {
  require rows.map(row => row.year) == other.map(row => row.year)
  claim rows.count(row => row.year.worked >= needed)
    == other.count(row => row.year.worked >= needed)
}
