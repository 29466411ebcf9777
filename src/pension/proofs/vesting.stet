// Lemmas that compare the rows of two days' statements.
part of vesting

import ../freezes

// The later rows keep each year that was over by this day, and each year of service.
pub spec fn are_continued(rows: [Row], day: Date, later: [Row]) -> Bool {
  rows.size <= later.size
    and (every at in 0..rows.size - 1 { later[at].year.period.last <= day })
    and (every at in rows.size..later.size { later[at].year.period.last > day })
    and every at, row in rows { is_continued(row, day, later[at]) }
}

pub spec fn is_continued(row: Row, day: Date, later: Row) -> Bool {
  later.year.period == row.year.period
    and later.service.percent >= row.service.percent
    and (if row.year.kind == :service { later.year.kind == :service })
    and if row.year.period.last <= day { later == row } else { row.year.kind is :open | :service }
}

pub proof fn rows_stand(
  plan: Plan,
  history: History,
  day: Date,
  rows: [Row],
  later_history: History,
  later_day: Date,
  later: [Row],
) {
  require day <= later_day, histories.agree_through(day, history, later_history)
  require is_replay(plan, history, day, rows), is_replay(plan, later_history, later_day, later)
  claim are_continued(rows, day, later)

  years_line_up(plan, history, day, rows, later_history, later_day, later)
  full_vestings.later_events_change_no_cause(plan, history, day, later_history)
  prove every at in 0..rows.size { is_continued(rows[at], day, later[at]) } by {
    years.year_stands(plan, history, day, rows[at].year, later_history, later_day, later[at].year)

    end = rows[at].year.period.last
    full_vestings.it_goes_on_applying(plan, later_history, min(end, day), min(end, later_day))
    same_year_gives_same_row(
      plan,
      rows,
      later,
      at,
      rows[at].is_fully_vested(plan, history, day),
      later[at].is_fully_vested(plan, later_history, later_day),
    )
  }
}

proof fn years_line_up(
  plan: Plan,
  history: History,
  day: Date,
  rows: [Row],
  later_history: History,
  later_day: Date,
  later: [Row],
) {
  require day <= later_day, histories.agree_through(day, history, later_history)
  require is_replay(plan, history, day, rows), is_replay(plan, later_history, later_day, later)
  claim rows.size <= later.size
  claim every at, row in rows { later[at].year.number == row.year.number }
  claim every at in 0..rows.size - 1 { rows[at].year.period.last <= day }
  claim every at in rows.size..later.size { later[at].year.period.last > day }

  histories.earlier_employments_stand(history, day)
  histories.earlier_employments_stand(later_history, day)
}

proof fn same_year_gives_same_row(
  plan: Plan,
  rows: [Row],
  others: [Row],
  at: Int,
  is_vested: Bool,
  is_other_vested: Bool,
) {
  require 0 <= at < min(rows.size, others.size)

  spec (row, other) = (rows[at], others[at])

  require follows_rules(plan, rows), follows_rules(plan, others)
  require service_before(plan, rows, at) == service_before(plan, others, at)
  require owns_its_due(plan, rows, at, is_vested), owns_its_due(plan, others, at, is_other_vested)
  require is_other_vested or not is_vested

  claim if row.year == other.year and is_vested == is_other_vested { row == other }

  claim if row.year.period == other.year.period
      and row.year.worked <= other.year.worked
      and (row.year.kind != :service or other.year.kind == :service) {
    other.service.percent >= row.service.percent
  }
}

pub proof fn rules_obey_plan(plan: Plan, rows: [Row], count: Int) {
  require follows_rules(plan, rows), 0 <= count <= rows.size
  decreases count
  claim every at in 0..count { obeys_plan(plan.breaks, rows[at]) }

  if count > 0 { rules_obey_plan(plan, rows, count - 1) }
}

// Only a break erases, and only a year that's over is a break.
pub proof fn breaks_are_over(plan: Plan, history: History, day: Date, rows: [Row]) {
  require is_replay(plan, history, day, rows)
  claim every row in rows {
    if row.change is some(:erased(_)) { row.year.kind == :break_in_service }
  }

  claim every row in rows {
    if row.year.kind == :break_in_service { row.year.period.last <= day }
  }

  claim every row in rows { years.is_right(row.year, plan, history, day) }
}

pub proof fn open_year_ends_first(
  plan: Plan,
  history: History,
  day: Date,
  rows: [Row],
  later_history: History,
  later_day: Date,
  later: [Row],
) {
  require is_replay(plan, history, day, rows), is_replay(plan, later_history, later_day, later)
  claim every row in rows {
    every other in later { not (day < other.year.period.last < row.year.period.last) }
  }
}

pub proof fn later_rows_own_as_much(plan: Plan, rows: [Row], day: Date, later: [Row]) {
  require are_continued(rows, day, later), never_falls(later), follows_rules(plan, later)

  spec owned = latest_service(plan, rows).percent
  claim every at, row in later {
    if at >= rows.size - 1 { owned <= row.service.percent }
  }
}

pub proof fn closed_rows_are_shared(rows: [Row], day: Date, later: [Row]) {
  require are_continued(rows, day, later)
  claim every row in rows {
    if row.year.period.last <= day { later.has(row) }
  }

  claim every row in later {
    if row.year.period.last <= day { rows.has(row) }
  }
}

pub proof fn later_events_change_no_row(
  plan: Plan,
  history: History,
  day: Date,
  rows: [Row],
  other: History,
) {
  require histories.agree_through(day, history, other), is_replay(plan, history, day, rows)
  claim is_replay(plan, other, day, rows)

  full_vestings.later_events_change_no_cause(plan, history, day, other)
  histories.earlier_employments_stand(history, day)
  histories.earlier_employments_stand(other, day)
}

pub spec fn have_same_service(rows: [Row], later: [Row]) -> Bool {
  every at, row in later {
    (row.year.kind == :service) == (at < rows.size and rows[at].year.kind == :service)
  }
}

pub proof fn absence_earns_no_year(
  plan: Plan,
  away: History,
  today: Date,
  rows: [Row],
  gone: History,
  later_day: Date,
  later: [Row],
) {
  require today <= later_day, away.ends_by(today)
  require histories.have_same_hours(away, gone)
  require is_replay(plan, away, today, rows), is_replay(plan, gone, later_day, later)
  claim have_same_service(rows, later)

  prove every at, row in later {
    (row.year.kind == :service) == (at < rows.size and rows[at].year.kind == :service)
  } by {
    years.year_away_is_empty(plan, away, today, later_day, row.year)
    if at < rows.size { prove years.is_right(rows[at].year, plan, away, today) }
  }
}

// A worker who stays away keeps just today's years, until an erasure takes them.
pub proof fn absence_adds_no_service(
  plan: Plan,
  away: History,
  today: Date,
  rows: [Row],
  later_day: Date,
  later: [Row],
) {
  spec kept = latest_service(plan, rows).kept()

  require today <= later_day, away.ends_by(today)
  require is_replay(plan, away, today, rows), is_replay(plan, away, later_day, later)

  claim have_same_service(rows, later)
  claim every row in later {
    if row.year.period.last > today and row.change is some(:erased(lost)) { lost <= kept }
  }

  claim latest_service(plan, later).kept() == if erase_years_after(today, later) { 0 } else { kept }

  absence_earns_no_year(plan, away, today, rows, away, later_day, later)
  rows_stand(plan, away, today, rows, away, later_day, later)
  only_erasure_changes_years(plan, rows, today, later, later.size)
}

// A worker who stays away stays on their schedule, so only full vesting changes their percentage.
pub proof fn absence_keeps_percent(
  plan: Plan,
  away: History,
  today: Date,
  rows: [Row],
  later_day: Date,
  later: [Row],
) {
  require today <= later_day,
    away.ends_by(today),
    not full_vestings.applies_by(plan, away, later_day)
  require is_replay(plan, away, today, rows), is_replay(plan, away, later_day, later)
  claim latest_service(plan, later).percent == latest_service(plan, rows).percent

  absence_earns_no_year(plan, away, today, rows, away, later_day, later)
  rows_stand(plan, away, today, rows, away, later_day, later)
  years_line_up(plan, away, today, rows, away, later_day, later)
  prove rows.is_empty() == later.is_empty()
  prove every at in 0..later.size {
    owns_its_due(plan, later, at, false)
      and later[at].year.worked == if at < rows.size { rows[at].year.worked } else { 0 }
  } by {
    full_vestings.it_goes_on_applying(
      plan,
      away,
      min(later[at].year.period.last, later_day),
      later_day,
    )
    years.year_away_is_empty(plan, away, today, later_day, later[at].year)
    if at < rows.size { prove years.is_right(rows[at].year, plan, away, today) }
  }

  if rows.last() is some(row) {
    prove owns_its_due(plan, rows, rows.size - 1, false)
    prove later[rows.size - 1].service.percent == row.service.percent
    prove every at in rows.size - 1..later.size { later[at].service.percent == row.service.percent }
  }
}

pub spec fn erase_years_after(day: Date, rows: [Row]) -> Bool {
  any row in rows {
    row.year.period.last > day and row.change is some(:erased(lost)) and lost > 0
  }
}

proof fn only_erasure_changes_years(
  plan: Plan,
  rows: [Row],
  today: Date,
  later: [Row],
  count: Int,
) {
  spec kept = latest_service(plan, rows).kept()

  require follows_rules(plan, rows), follows_rules(plan, later), rows.size <= count <= later.size
  require are_continued(rows, today, later), have_same_service(rows, later)
  decreases count

  claim every row in later[..count] {
    if row.year.period.last > today and row.change is some(:erased(lost)) { lost <= kept }
  }

  claim service_before(plan, later, count).kept()
    == if erase_years_after(today, later[..count]) { 0 } else { kept }

  at = count - 1
  if count > rows.size { only_erasure_changes_years(plan, rows, today, later, at) }
}

// For a worker who stays away, all of the years after the next are one run of breaks.
pub proof fn absence_is_one_run(
  plan: Plan,
  away: History,
  today: Date,
  later_day: Date,
  later: [Row],
) {
  spec next_year = calendar.year_of(today, plan.year_start_month) + 1

  require today <= later_day, away.ends_by(today), is_replay(plan, away, later_day, later)

  claim every at in 0..later.size {
    if later[at].year.kind == :break_in_service {
      later[at].service.breaks_in_a_row >= later[at].year.number - next_year
    }
  } by {
    if at > 0 {
      years.year_away_is_empty(plan, away, today, later_day, later[at - 1].year)
      prove is_next(plan, later[at - 1].service, later[at], false)
    }
  }
}

// `later` ends with the year that gained the work, and `rows` go at least as far without it.
pub proof fn gained_work_decides_last_row(
  plan: Plan,
  away: History,
  last_day: Date,
  rows: [Row],
  back: History,
  later_day: Date,
  later: [Row],
  added: Int,
) {
  spec number = calendar.year_of(later_day, plan.year_start_month)

  require years.gains_work(plan, away, back, number, added), later_day <= last_day
  require away.ends_by(later_day), every work in back.worked { work.date <= later_day }
  require is_replay(plan, away, last_day, rows), is_replay(plan, back, later_day, later)
  require away.employments.size > 0, back.employments.size > 0
  require away.employments[0].hired == back.employments[0].hired
  require every day: Date {
    if calendar.year_of(day, plan.year_start_month) == number { day <= later_day }
  }

  claim 0 < later.size <= rows.size
  claim later[later.size - 1].year.period.last == later_day
  claim every at in 0..later.size - 1 { later[at].year == rows[at].year }
  claim (later[later.size - 1].year.kind == :break_in_service)
    == (years.available_to(plan, away, number) + added <= plan.hours.break_at_most.units)

  histories.ended_history_stands(away, last_day)
  histories.ended_history_stands(away, later_day)
  prove histories.dated_through(later_day, back.worked) == back.worked
  end = later.size - 1
  prove later[end].year.number == number, later[end].year.period.last == later_day
  prove every at in 0..later.size { later[at].year.number == rows[at].year.number }
  prove every at in 0..end { later[at].year == rows[at].year } by {
    years.gained_work_decides_its_year(
      plan,
      away,
      last_day,
      rows[at].year,
      back,
      later_day,
      later[at].year,
      number,
      added,
    )
  }

  years.gained_work_decides_its_year(
    plan,
    away,
    last_day,
    rows[end].year,
    back,
    later_day,
    later[end].year,
    number,
    added,
  )
}

pub proof fn same_years_give_same_rows(plan: Plan, rows: [Row], other: [Row], count: Int) {
  require follows_rules(plan, rows), follows_rules(plan, other)
  require 0 <= count <= min(rows.size, other.size)
  require every at in 0..count { other[at].year == rows[at].year }
  require every at in 0..count {
    owns_its_due(plan, rows, at, false) and owns_its_due(plan, other, at, false)
  }

  decreases count
  claim every at in 0..count { other[at] == rows[at] }

  if count > 0 {
    at = count - 1
    same_years_give_same_rows(plan, rows, other, at)
  }
}

// Whatever the worker does, only an erasure takes years away.
pub proof fn years_stand_unless_erased(
  plan: Plan,
  rows: [Row],
  today: Date,
  later: [Row],
  count: Int,
) {
  spec service = latest_service(plan, rows)

  require follows_rules(plan, rows), follows_rules(plan, later), rows.size <= count <= later.size
  require are_continued(rows, today, later), not erase_years_after(today, later)
  decreases count

  claim service_before(plan, later, count).kept() >= service.kept()
  claim service_before(plan, later, count).erased == service.erased

  if count > rows.size {
    years_stand_unless_erased(plan, rows, today, later, count - 1)
  }
}

// A later year erases only if the plan does, and the worker owns nothing today.
pub proof fn owner_is_never_erased(plan: Plan, rows: [Row], day: Date, later: [Row]) {
  require are_continued(rows, day, later), follows_rules(plan, later), never_falls(later)
  claim every row in later {
    if row.year.period.last > day and row.change is some(:erased(_)) {
      plan.breaks.erase_after is not none and latest_service(plan, rows).percent == 0
    }
  }
}

// Nothing is erased or frozen in a year that leaves the worker with everything.
pub proof fn full_rows_take_nothing(plan: Plan, rows: [Row]) {
  require follows_rules(plan, rows)
  claim every at, row in rows {
    if row.service.percent == 100 or row.year.kind != :break_in_service {
      row.change is not some(:erased(_)) and freezes.share_frozen_at(plan, rows, at) is none
    }
  }
}

pub proof fn same_schedule_gives_same_rules(plan: Plan, other: Plan, rows: [Row]) {
  require plans.differ_only_in_full_vesting(plan, other)
  claim every count: Int {
    every day: Date? {
      plan.percent_for(count, day) == other.percent_for(count, day)
    }
  }

  claim follows_rules(plan, rows) == follows_rules(other, rows)
  claim every at in 0..rows.size {
    freezes.share_frozen_at(plan, rows, at) == freezes.share_frozen_at(other, rows, at)
  }
}

// Under a plan without full vesting, the years are the same, and so are the rows until it applies.
pub proof fn full_vesting_changes_no_earlier_row(
  plan: Plan,
  history: History,
  day: Date,
  rows: [Row],
  plain: [Row],
) {
  spec plain_plan = plan.without_full_vesting()

  require is_replay(plan, history, day, rows), is_replay(plain_plan, history, day, plain)

  claim rows.map(row => row.year) == plain.map(row => row.year)
  claim every at, row in rows {
    if not full_vestings.applies_by(plan, history, min(row.year.period.last, day)) {
      row == plain[at]
    }
  } by {
    prove every earlier in 0..at + 1 {
      owns_its_due(plan, rows, earlier, false) and owns_its_due(plan, plain, earlier, false)
    } by {
      full_vestings.it_goes_on_applying(
        plan,
        history,
        min(rows[earlier].year.period.last, day),
        min(row.year.period.last, day),
      )
      prove not rows[earlier].is_fully_vested(plan, history, day),
        not plain[earlier].is_fully_vested(plain_plan, history, day)
    }

    same_years_give_same_rows(plan, rows, plain, at + 1)
  }

  prove rows.size == plain.size, follows_rules(plan, rows), follows_rules(plan, plain)
  prove every at in 0..rows.size { rows[at].year == plain[at].year } by {
    years.full_vesting_changes_no_year(plan, plain_plan, history, day, rows[at].year)
    prove years.is_right(plain[at].year, plain_plan, history, day)
  }
}

// The rows of a worker who isn't fully vested follow from the schedule and the hours alone. `day`
// is the end of the last of them, or else the day of their statement.
pub proof fn unvested_rows_need_only_hours(
  plan: Plan,
  history: History,
  as_of: Date,
  rows: [Row],
  count: Int,
  plain: Plan,
  away: History,
  day: Date,
) {
  require is_replay(plan, history, as_of, rows), 0 <= count <= rows.size
  require plans.differ_only_in_full_vesting(plan, plain), histories.have_same_hours(away, history)
  require day == as_of and count == rows.size
    or count > 0 and day == rows[count - 1].year.period.last and day <= as_of
  require away.ends_by(day), every date: Date { not full_vestings.applies_by(plain, away, date) }
  require every at in 0..count { owns_its_due(plan, rows, at, false) }
  claim is_replay(plain, away, day, rows[..count])

  same_schedule_gives_same_rules(plan, plain, rows[..count])
  histories.ended_history_stands(away, day)
  histories.ended_history_stands(away, as_of)
  prove follows_rules(plan, rows), are_plan_years(plan, rows), never_falls(rows)
  prove follows_rules(plan, rows[..count])
  prove every at in 0..count { years.is_right(rows[at].year, plain, away, day) } by {
    prove years.is_right(rows[at].year, plan, history, as_of)
    years.full_vesting_changes_no_year(plan, plain, away, day, rows[at].year)
  }

  prove every at in 0..count { owns_its_due(plain, rows[..count], at, false) }
}

pub proof fn same_hours_give_same_years(
  plan: Plan,
  away: History,
  today: Date,
  last_day: Date,
  rows: [Row],
  gone: History,
  day: Date,
  other: [Row],
) {
  require today <= day <= last_day, away.ends_by(today), histories.have_same_hours(away, gone)
  require is_replay(plan, away, last_day, rows), is_replay(plan, gone, day, other)
  claim other.size <= rows.size
  claim every at, row in other {
    if row.year.period.last <= day { row.year == rows[at].year }
  } by {
    years.year_stands(plan, away, day, row.year, away, last_day, rows[at].year)
  }
}
