// Lemmas about the schedule that a worker is on, and about plans that differ in their changes.
part of schedules

import ../calendar
import ../freezes

pub proof fn unvested_row_follows_schedule(
  plan: Plan,
  history: History,
  as_of: Date,
  rows: [Row],
  at: Int,
) {
  require vesting.is_replay(plan, history, as_of, rows), 0 <= at < rows.size
  require not rows[at].is_fully_vested(plan, history, as_of)
  decreases at
  claim follows_schedule(plan, rows, at)

  if at > 0 {
    unvested_row_follows_schedule(plan, history, as_of, rows, at - 1)
  }

  next_row_follows_schedule(plan, rows, at)
}

proof fn next_row_follows_schedule(plan: Plan, rows: [Row], at: Int) {
  require 0 <= at < rows.size

  spec (row, before) = (rows[at], vesting.service_before(plan, rows, at))

  require vesting.are_plan_years(plan, rows), vesting.is_next(plan, before, row, at == 0)
  require vesting.owns_its_due(plan, rows, at, false),
    row.year.kind != :service or row.year.worked > 0
  require at == 0 or follows_schedule(plan, rows, at - 1)

  claim follows_schedule(plan, rows, at)

  first = row.year.period.first
  if schedule_day(rows, at - 1) is some(day) {
    if plan.vesting_changes.all(change => not (day < change.from <= first)) {
      plans.same_changes_give_same_steps(plan, day, plan, first)
    }
  }
}

// The day from which a schedule is in force gives the same steps as any of its other days.
pub proof fn schedule_is_known_by_its_day(plan: Plan, rows: [Row], at: Int) {
  claim plan.schedule_on(schedule_in(plan, rows, at)) == plan.schedule_on(schedule_day(rows, at))

  if schedule_day(rows, at) is some(day) and plan.change_on(day) is some(change) {
    plans.same_changes_give_same_steps(plan, day, plan, change.from)
  }
}

// A row's schedule is that of a year that's the first or has work, and of no earlier such year.
proof fn schedule_day_is_latest(plan: Plan, rows: [Row], at: Int) {
  require vesting.are_plan_years(plan, rows), 0 <= at < rows.size
  decreases at
  claim any moved in 0..at + 1 {
    schedule_day(rows, at) == rows[moved].year.period.first
      and (moved == 0 or rows[moved].year.worked > 0)
      and every later in moved + 1..at + 1 { rows[later].year.worked == 0 }
  }

  if at > 0 { schedule_day_is_latest(plan, rows, at - 1) }
}

proof fn reached_year_has_a_row(
  plan: Plan,
  history: History,
  as_of: Date,
  rows: [Row],
  from: Date,
) {
  require vesting.is_replay(plan, history, as_of, rows),
    from.month == plan.year_start_month,
    from.day == 1
  claim has_reached(history, from, as_of) == any at, row in rows {
    (at == 0 or row.year.worked > 0) and from <= row.year.period.first
  }

  prove vesting.are_plan_years(plan, rows)
  prove every row in rows {
    if row.year.worked > 0 and from <= row.year.period.first { has_reached(history, from, as_of) }
  } by {
    years.work_has_a_record(row.year, plan, history, as_of)
  }

  if history.worked.first_where(work => work.hours > 0 and from <= work.date <= as_of)
      is some(work) {
    at = calendar.year_of(work.date, plan.year_start_month) - rows[0].year.number
    years.work_has_a_record(rows[at].year, plan, history, as_of)
  }
}

pub proof fn last_row_has_latest_schedule(plan: Plan, history: History, as_of: Date, rows: [Row]) {
  require vesting.is_replay(plan, history, as_of, rows)
  claim is_schedule_from(schedule_in(plan, rows, rows.size - 1), plan, history, as_of)

  if rows.size > 0 { schedule_day_is_latest(plan, rows, rows.size - 1) }
  prove every change in plan.vesting_changes {
    has_reached(history, change.from, as_of)
      == (schedule_day(rows, rows.size - 1) is some(day) and change.from <= day)
  } by {
    reached_year_has_a_row(plan, history, as_of, rows, change.from)
  }
}

pub proof fn changes_alter_no_year(
  plan: Plan,
  other: Plan,
  history: History,
  as_of: Date,
  rows: [Row],
  others: [Row],
) {
  require plans.differ_only_in_changes(plan, other)
  require vesting.is_replay(plan, history, as_of, rows),
    vesting.is_replay(other, history, as_of, others)
  claim rows.size == others.size, every at in 0..rows.size { rows[at].year == others[at].year }
  claim rows.map(row => row.year) == others.map(row => row.year)

  prove every at in 0..rows.size { rows[at].year == others[at].year } by {
    years.changes_alter_no_year(plan, other, history, as_of, rows[at].year)
    prove years.is_right(others[at].year, other, history, as_of)
  }
}

// Two plans have the same schedule in each of the first years that puts the worker on one.
spec fn have_same_schedules(plan: Plan, other: Plan, rows: [Row], count: Int) -> Bool {
  plans.differ_only_in_changes(plan, other) and every at, row in rows {
    if at < count and (at == 0 or row.year.worked > 0) {
      plans.have_same_changes(row.year.period.first, plan, other)
    }
  }
}

proof fn same_schedules_give_same_rows(
  plan: Plan,
  other: Plan,
  history: History,
  as_of: Date,
  rows: [Row],
  others: [Row],
  count: Int,
) {
  require vesting.is_replay(plan, history, as_of, rows),
    vesting.is_replay(other, history, as_of, others)
  require 0 <= count <= rows.size, have_same_schedules(plan, other, rows, count)
  decreases count
  claim rows.size == others.size, every at in 0..count { rows[at] == others[at] }

  changes_alter_no_year(plan, other, history, as_of, rows, others)
  if count > 0 {
    at = count - 1
    same_schedules_give_same_rows(plan, other, history, as_of, rows, others, at)
    is_vested = rows[at].is_fully_vested(plan, history, as_of)
    prove others[at].is_fully_vested(other, history, as_of) == is_vested
    same_schedule_gives_same_row(plan, other, rows, others, at, is_vested)
  }
}

proof fn same_schedule_gives_same_row(
  plan: Plan,
  other: Plan,
  rows: [Row],
  others: [Row],
  at: Int,
  is_vested: Bool,
) {
  require 0 <= at < min(rows.size, others.size), have_same_schedules(plan, other, rows, at + 1)
  require rows[at].year == others[at].year, at == 0 or rows[at - 1] == others[at - 1]
  require vesting.follows_rules(plan, rows), vesting.follows_rules(other, others)
  require vesting.owns_its_due(plan, rows, at, is_vested),
    vesting.owns_its_due(other, others, at, is_vested)
  claim rows[at] == others[at]

  first = rows[at].year.period.first
  if at == 0 or rows[at].year.worked > 0 {
    plans.same_changes_give_same_steps(plan, first, other, first)
  }
}

pub proof fn changes_alter_no_earlier_row(
  plan: Plan,
  other: Plan,
  eve: Date,
  history: History,
  as_of: Date,
  rows: [Row],
  others: [Row],
) {
  require plans.differ_only_in_changes(plan, other), plans.have_same_changes(eve, plan, other)
  require vesting.is_replay(plan, history, as_of, rows),
    vesting.is_replay(other, history, as_of, others)
  claim every at, row in rows {
    if row.year.period.last <= eve { others.get(at) == row }
  } by {
    prove vesting.are_plan_years(plan, rows)
    same_schedules_give_same_rows(plan, other, history, as_of, rows, others, at + 1)
  }
}

proof fn same_schedules_give_same_shares(plan: Plan, other: Plan, rows: [Row], count: Int) {
  require have_same_schedules(plan, other, rows, rows.size), vesting.are_plan_years(plan, rows)
  require 0 <= count <= rows.size
  decreases count
  claim freezes.shares_before(plan, rows, count) == freezes.shares_before(other, rows, count)
  claim schedule_in(plan, rows, count - 1) == schedule_in(other, rows, count - 1)

  if schedule_day(rows, count - 1) is some(day) {
    same_schedules_give_same_shares(plan, other, rows, count - 1)
    schedule_day_is_latest(plan, rows, count - 1)
    plans.same_changes_give_same_steps(plan, day, other, day)
    prove freezes.share_frozen_at(plan, rows, count - 1)
      == freezes.share_frozen_at(other, rows, count - 1)
  }
}

// `other` is `plan` without some changes that the worker hasn't reached.
pub spec fn has_reached_changes(other: Plan, plan: Plan, history: History, as_of: Date) -> Bool {
  plans.differ_only_in_changes(plan, other)
    and (every change in other.vesting_changes { plan.vesting_changes.has(change) })
    and every change in plan.vesting_changes {
      if has_reached(history, change.from, as_of) { other.vesting_changes.has(change) }
    }
}

pub proof fn unreached_changes_alter_no_row(
  plan: Plan,
  other: Plan,
  history: History,
  as_of: Date,
) {
  require has_reached_changes(other, plan, history, as_of)
  claim if vesting.rows_through(plan, history, as_of) returns rows
      and vesting.rows_through(other, history, as_of) returns others {
    rows == others
      and freezes.shares_before(plan, rows, rows.size)
        == freezes.shares_before(other, rows, rows.size)
      and schedule_from(plan, rows) == schedule_from(other, others)
  }

  if vesting.rows_through(plan, history, as_of) returns rows
      and vesting.rows_through(other, history, as_of) returns others {
    prove every change in plan.vesting_changes {
      every at, row in rows {
        if (at == 0 or row.year.worked > 0) and change.from <= row.year.period.first {
          other.vesting_changes.has(change)
        }
      }
    } by {
      reached_year_has_a_row(plan, history, as_of, rows, change.from)
    }

    same_schedules_give_same_rows(plan, other, history, as_of, rows, others, rows.size)
    same_schedules_give_same_shares(plan, other, rows, rows.size)
  }
}
