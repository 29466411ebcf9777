// Adds up each plan year's hours, and decides what kind of year it was.
part proofs/years

import time { Date, Month }
import ./calendar { Period, year_of }
import ./histories { DatedHours, History, dated_in, dated_through }
import ./leaves
import ./plans { Hours, Plan, Thresholds, TotalHours }

pub type YearKind =
  | service    // Enough hours were worked to earn a year of service.
  | neutral    // Too few were worked for that, but too many for a break.
  | protected  // Only the credit for protected leave kept it from being a break.
  | break_in_service
  | open  // The year isn't over, and hasn't earned service yet.

pub data Year {
  number: Int,
  period: Period,
  worked: TotalHours,
  leave: TotalHours,  // The hours credited for protected leave.
  kind: YearKind,
}

// Classifies every plan year from the first hire through `as_of`. Later events are ignored.
pub fn classify(plan: Plan, history: History, as_of: Date) -> List<Year> {
  claim if succeeds {
    every year in result { is_right(year, plan, history, as_of) }
  }

  // No year is repeated or skipped.
  claim if succeeds {
    every at, year in result { year.number == result[0].number + at }
  }

  claim if succeeds and not result.is_empty() {
    result[0].number == year_of(history.employments[0].hired, plan.year_start_month)
      and result[result.size - 1].number == year_of(as_of, plan.year_start_month)
  }

  // Once the worker is hired, the years have all of the hours between them.
  claim if succeeds {
    result.is_empty() == history.employments.all(job => job.hired > as_of)
  }

  claim if succeeds and not result.is_empty() {
    result.sum(year => year.worked.units)
      == history.worked.filter(record => record.date <= as_of).sum(record => record.hours.units)
  }

  start_month = plan.year_start_month
  known = history.through(as_of)
  first_employment = known.employments.first() else return []
  first = year_of(first_employment.hired, start_month)
  totals = totals_by_year(known.worked, start_month, first, year_of(as_of, start_month))
  prove first_employment.hired == history.employments[0].hired

  classify_totals(plan, first, totals, known, as_of)
}

// Classifies a run of years that begins with `first`, given the hours worked in each.
fn classify_totals(
  plan: Plan,
  first: Int,
  totals: [TotalHours],
  known: History,
  as_of: Date,
) -> List<Year> {
  proved require every at, total in totals {
    total.units == hundredths_in(known.worked, plan.year_start_month, first + at)
  }

  proved require every leave in known.leaves { year_of(leave.date, plan.year_start_month) >= first }
  claim if succeeds { result.map(year => year.worked) == totals }
  claim if succeeds {
    every at, year in result {
      year.number == first + at and follows_from(year, plan, known.worked, known.leaves, as_of)
    }
  }

  var classified = List<Year>(), carried: TotalHours = 0
  for at, worked in totals {
    // Each total so far has its year.
    invariant classified.map(year => year.worked) == totals[..at]

    // Those years are consecutive, and each follows from the history.
    invariant every done, year in classified {
      year.number == first + done and follows_from(year, plan, known.worked, known.leaves, as_of)
    }

    invariant carried.units == carried_into(plan, known.worked, known.leaves, first + at)

    number = first + at
    period = calendar.plan_year(number, plan.year_start_month)
    begun = dated_in(period, known.leaves).map(record => record.hours)
    prove begun == leaves_in(known.leaves, plan.year_start_month, number)
    credit = leaves.place(plan.hours, worked + carried, begun)
    leave = carried + credit.this_year
    carried = credit.next_year

    kind = kind_of(plan.hours, worked, leave, period.last <= as_of)
    classified.push(Year { number, period, worked, leave, kind })
  }

  classified
}

// Returns the most work that a break could gain and still be one. The leaves that began in it count
// too: a break passes them on, but the year would keep them if they were enough to protect it.
pub fn Year.room_in_break(self, plan: Plan, known: History) -> Hours {
  proved require @is_break_of(plan, known)
  claim result.units == plan.hours.break_at_most.units - available_to(plan, known, @number)

  begun = dated_in(@period, known.leaves).map(record => record.hours)
  prove begun == leaves_in(known.leaves, plan.year_start_month, @number)
  credit = begun.sum(hours => min(hours, plan.hours.leave_cap))
  plan.hours.break_at_most - @worked - @leave - credit
}

pub spec fn Year.is_break_of(self, plan: Plan, known: History) -> Bool {
  @kind == :break_in_service and follows_from(self, plan, known.worked, known.leaves, @period.last)
}

// All the hundredths of an hour that could keep a year from being a break.
pub spec fn available_to(plan: Plan, known: History, number: Int) -> Int {
  hundredths_in(known.worked, plan.year_start_month, number)
    + carried_into(plan, known.worked, known.leaves, number)
    + leaves.credit_for(plan.hours, leaves_in(known.leaves, plan.year_start_month, number))
}

// Every part of a year is what the history through `as_of` makes it.
pub spec fn is_right(year: Year, plan: Plan, history: History, as_of: Date) -> Bool {
  follows_from(
    year,
    plan,
    dated_through(as_of, history.worked),
    dated_through(as_of, history.leaves),
    as_of,
  )
}

spec fn follows_from(
  year: Year,
  plan: Plan,
  worked: [DatedHours],
  all_leaves: [DatedHours],
  as_of: Date,
) -> Bool {
  calendar.is_plan_year(year.period, year.number, plan.year_start_month)
    and year.worked.units == hundredths_in(worked, plan.year_start_month, year.number)
    and year.leave.units == leave_credited(plan, worked, all_leaves, year.number)
    and has_right_kind(year, plan.hours, as_of)
}

// A year has just the hours of work that are dated in it.
pub spec fn has_own_hours(year: Year, plan: Plan, history: History, as_of: Date) -> Bool {
  known = history.worked.filter(record => record.date <= as_of)
  year.worked.units == hundredths_in(known, plan.year_start_month, year.number)
}

// Work alone makes a year of service. A year is a break just when it's over, and its work and leave
// together fell short.
pub spec fn has_right_kind(year: Year, thresholds: Thresholds, as_of: Date) -> Bool {
  is_over = year.period.last <= as_of
  fell_short = year.worked + year.leave <= thresholds.break_at_most
  (year.kind == :service) == (year.worked >= thresholds.service_at_least)
    and (year.kind == :break_in_service) == (is_over and fell_short)
    and (year.kind == :protected)
      == (is_over and year.worked <= thresholds.break_at_most and not fell_short)
    and (year.kind == :open) == (not is_over and year.kind != :service)
}

// No year is a break if leave could have prevented it. That's the leave that began in it, and all
// that began the year before, if that year's work left no need for it.
pub spec fn wastes_no_leave(year: Year, plan: Plan, history: History, as_of: Date) -> Bool {
  opaque
  (start_month, limit) = (plan.year_start_month, plan.hours.break_at_most.units)
  known = dated_through(as_of, history.leaves)
  own = leaves.credit_for(plan.hours, leaves_in(known, start_month, year.number))
  earlier = leaves.credit_for(plan.hours, leaves_in(known, start_month, year.number - 1))
  was_needless =
    hundredths_in(dated_through(as_of, history.worked), start_month, year.number - 1) > limit
  year.kind != :break_in_service
    or year.worked.units + own + (if was_needless { earlier } else { 0 }) <= limit
}

spec fn leaves_in(all_leaves: [DatedHours], start_month: Month, number: Int) -> [Hours] {
  all_leaves.filter(leave => year_of(leave.date, start_month) == number).map(leave => leave.hours)
}

// A year has what's carried into it and its own leaves, less what it passes on.
spec fn leave_credited(
  plan: Plan,
  worked: [DatedHours],
  all_leaves: [DatedHours],
  number: Int,
) -> Int {
  carried_into(plan, worked, all_leaves, number)
    + leaves.credit_for(plan.hours, leaves_in(all_leaves, plan.year_start_month, number))
    - carried_into(plan, worked, all_leaves, number + 1)
}

spec fn carried_into(
  plan: Plan,
  worked: [DatedHours],
  all_leaves: [DatedHours],
  number: Int,
) -> Int {
  decreases number + 1
  claim result >= 0

  if number < 0 { return 0 }
  other = hundredths_in(worked, plan.year_start_month, number - 1)
    + carried_into(plan, worked, all_leaves, number - 1)
  leaves.passed_on(plan.hours, other, leaves_in(all_leaves, plan.year_start_month, number - 1))
}

spec fn hundredths_in(records: [DatedHours], start_month: Month, number: Int) -> Int {
  records.sum(record => if year_of(record.date, start_month) == number {
    record.hours.units
  } else {
    0
  })
}

// Every record has to be dated in the plan years from `first` through `last`.
fn totals_by_year(
  records: [DatedHours],
  start_month: Month,
  first: Int,
  last: Int,
) -> List<TotalHours> {
  claim result.size == last - first + 1
  claim every at, total in result {
    total.units == hundredths_in(records, start_month, first + at)
  }

  claim result.sum(total => total.units) == records.sum(record => record.hours.units)

  var totals = List<TotalHours>.filled(last - first + 1, 0)
  for record in records {
    totals[year_of(record.date, start_month) - first] += record.hours
  }

  totals
}

// Service is earned as soon as the hours are worked, but only a year that's over can be a break.
fn kind_of(
  thresholds: Thresholds,
  worked: TotalHours,
  leave: TotalHours,
  is_over: Bool,
) -> YearKind {
  if worked >= thresholds.service_at_least { return :service }
  if not is_over { return :open }
  if worked > thresholds.break_at_most { return :neutral }
  if worked + leave > thresholds.break_at_most { return :protected }
  :break_in_service
}
