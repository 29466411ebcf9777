// Lemmas about a year that follows from a history.
part of years

pub proof fn right_year_wastes_no_leave(year: Year, plan: Plan, history: History, as_of: Date) {
  require is_right(year, plan, history, as_of)
  claim wastes_no_leave(year, plan, history, as_of)
}

// Later events can add work to a year that's open, and change nothing in one that's over.
pub proof fn year_stands(
  plan: Plan,
  history: History,
  day: Date,
  year: Year,
  later_history: History,
  later_day: Date,
  later: Year,
) {
  require day <= later_day, histories.agree_through(day, history, later_history)
  require is_right(year, plan, history, day), is_right(later, plan, later_history, later_day)
  require later.number == year.number
  claim later.period == year.period, later.worked >= year.worked
  claim if year.kind == :service { later.kind == :service }
  claim if year.period.last <= day { later == year } else { year.kind is :open | :service }

  start_month = plan.year_start_month
  worked = dated_through(later_day, later_history.worked)
  all_leaves = dated_through(later_day, later_history.leaves)
  histories.earlier_records_stand(later_history.worked, day, later_day)
  histories.earlier_records_stand(later_history.leaves, day, later_day)
  prove hundredths_in(dated_through(day, worked), start_month, year.number)
    <= hundredths_in(worked, start_month, year.number)
  if year.period.last <= day {
    closed_year_stands(plan, worked, all_leaves, day, year.number - 1)
    closed_year_stands(plan, worked, all_leaves, day, year.number)
  }
}

proof fn closed_year_stands(
  plan: Plan,
  worked: [DatedHours],
  all_leaves: [DatedHours],
  day: Date,
  number: Int,
) {
  spec start_month = plan.year_start_month
  spec known_work = dated_through(day, worked)
  spec known_leaves = dated_through(day, all_leaves)

  require every date: Date {
    if year_of(date, start_month) <= number { date <= day }
  }

  decreases number + 2

  claim hundredths_in(known_work, start_month, number) == hundredths_in(worked, start_month, number)
  claim leaves_in(known_leaves, start_month, number) == leaves_in(all_leaves, start_month, number)
  claim carried_into(plan, known_work, known_leaves, number + 1)
    == carried_into(plan, worked, all_leaves, number + 1)

  closed_year_keeps_leaves(all_leaves, start_month, day, number)
  if number >= -1 {
    closed_year_stands(plan, worked, all_leaves, day, number - 1)
  }
}

proof fn closed_year_keeps_leaves(
  all_leaves: [DatedHours],
  start_month: Month,
  day: Date,
  number: Int,
) {
  require every leave in all_leaves {
    if year_of(leave.date, start_month) == number { leave.date <= day }
  }

  claim dated_through(day, all_leaves).filter(leave => year_of(leave.date, start_month) == number)
    == all_leaves.filter(leave => year_of(leave.date, start_month) == number)

  if all_leaves.size > 0 {
    closed_year_keeps_leaves(all_leaves[..all_leaves.size - 1], start_month, day, number)
  }
}

// A year has at least the hours of any run of its days.
pub proof fn year_has_hours_between(
  year: Year,
  plan: Plan,
  history: History,
  as_of: Date,
  day: Date,
  first: Date,
  last: Date,
) {
  require is_right(year, plan, history, as_of), year.period.first <= first, day <= year.period.last

  spec known = dated_through(day, dated_through(as_of, history.worked))
  claim known.filter(record => first <= record.date <= last).sum(record => record.hours.units)
    <= year.worked.units

  prove known.filter(record => first <= record.date <= last).sum(record => record.hours.units)
    <= hundredths_in(known, plan.year_start_month, year.number)
}

// With no more events, this year gains no work, later ones have none, and only the next has leave.
pub proof fn year_away_is_empty(
  plan: Plan,
  away: History,
  today: Date,
  later_day: Date,
  year: Year,
) {
  spec this_year = year_of(today, plan.year_start_month)

  require today <= later_day, away.ends_by(today), is_right(year, plan, away, later_day)

  claim has_own_hours(year, plan, away, today)
  claim if year.number > this_year { year.kind != :service }
  claim if year.number > this_year + 1 and year.period.last <= later_day {
    year.kind == :break_in_service
  }

  histories.ended_history_stands(away, later_day)
  if year.number > this_year + 1 {
    prove leaves_in(away.leaves, plan.year_start_month, year.number - 1).size == 0
    prove leaves_in(away.leaves, plan.year_start_month, year.number).size == 0
    prove carried_into(plan, away.worked, away.leaves, year.number) == 0
  }
}

// `back` is `away` with work added to one plan year, and with the same leaves.
pub spec fn gains_work(plan: Plan, away: History, back: History, number: Int, added: Int) -> Bool {
  back.leaves == away.leaves and every other: Int {
    hundredths_in(back.worked, plan.year_start_month, other)
      == hundredths_in(away.worked, plan.year_start_month, other)
        + (if other == number { added } else { 0 })
  }
}

pub proof fn later_work_is_gained(
  plan: Plan,
  away: History,
  today: Date,
  back: History,
  number: Int,
) {
  require back.leaves == away.leaves, away.worked == dated_through(today, back.worked)
  require every work in back.worked {
    work.date <= today or year_of(work.date, plan.year_start_month) == number
  }

  claim gains_work(plan, away, back, number, back.hundredths_after(today))
}

proof fn gained_work_moves_no_earlier_leave(
  plan: Plan,
  away: History,
  back: History,
  number: Int,
  added: Int,
  other: Int,
) {
  require gains_work(plan, away, back, number, added), other <= number
  decreases other + 1
  claim carried_into(plan, back.worked, back.leaves, other)
    == carried_into(plan, away.worked, away.leaves, other)

  if other >= 0 {
    gained_work_moves_no_earlier_leave(plan, away, back, number, added, other - 1)
  }
}

// Added work changes no earlier year, and its own is a break just if it still falls short.
pub proof fn gained_work_decides_its_year(
  plan: Plan,
  away: History,
  last_day: Date,
  year: Year,
  back: History,
  later_day: Date,
  later: Year,
  number: Int,
  added: Int,
) {
  require gains_work(plan, away, back, number, added), year.number == later.number <= number
  require dated_through(last_day, away.worked) == away.worked
  require dated_through(last_day, away.leaves) == away.leaves
  require dated_through(later_day, back.worked) == back.worked
  require dated_through(later_day, back.leaves) == back.leaves
  require is_right(year, plan, away, last_day), is_right(later, plan, back, later_day)
  require later.period.last <= later_day <= last_day

  claim if later.number < number {
    later == year
  } else {
    (later.kind == :break_in_service)
      == (available_to(plan, away, number) + added <= plan.hours.break_at_most.units)
  }

  gained_work_moves_no_earlier_leave(plan, away, back, number, added, later.number)
  if later.number < number {
    gained_work_moves_no_earlier_leave(plan, away, back, number, added, later.number + 1)
  }
}

pub proof fn full_vesting_changes_no_year(
  plan: Plan,
  other: Plan,
  history: History,
  as_of: Date,
  year: Year,
) {
  require plans.differ_only_in_full_vesting(plan, other), is_right(year, plan, history, as_of)
  claim is_right(year, other, history, as_of)
}

pub proof fn work_has_a_record(year: Year, plan: Plan, history: History, as_of: Date) {
  require is_right(year, plan, history, as_of)
  claim (year.worked > 0) == any work in history.worked {
    work.hours > 0
      and work.date <= as_of
      and year_of(work.date, plan.year_start_month) == year.number
  }
}

pub proof fn changes_alter_no_year(
  plan: Plan,
  other: Plan,
  history: History,
  as_of: Date,
  year: Year,
) {
  require plans.differ_only_in_changes(plan, other), is_right(year, plan, history, as_of)
  claim is_right(year, other, history, as_of)
}
