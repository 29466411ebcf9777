// Adds up each plan year's hours, and decides what kind of year it was.
import time { Date, Month }
import ./calendar { Period, year_of }
import ./histories { DatedHours, History, dated_in }
import ./leaves
import ./plans { Plan, Thresholds, TotalHours }

pub type YearKind =
  | service    // Enough hours were worked to earn a year of service.
  | neutral    // Too few were worked for that, but too many for a break.
  | protected  // Only the credit for protected leave kept it from being a break.
  | break_in_service
  | open  // The year isn't over, and hasn't earned service yet.

pub data Year {
  number: Int,
  period: Period,
  worked: TotalHours,
  leave: TotalHours,  // The hours credited for protected leave.
  kind: YearKind,
}

// Classifies every plan year from the first hire through `as_of`. Later events are ignored.
pub fn classify(plan: Plan, history: History, as_of: Date) -> List<Year> {
  claim if succeeds {
    every year in result {
      has_own_hours(year, plan, history, as_of) and has_right_kind(year, plan.hours, as_of)
    }
  }

  // No year is repeated or skipped.
  claim if succeeds {
    every at, year in result { year.number == result[0].number + at }
  }

  // Once the worker is hired, the years have all of the hours between them.
  claim if succeeds {
    result.is_empty() == history.employments.all(job => job.hired > as_of)
  }

  claim if succeeds and not result.is_empty() {
    result.sum(year => year.worked.units)
      == history.worked.filter(record => record.date <= as_of).sum(record => record.hours.units)
  }

  start_month = plan.year_start_month
  known = history.through(as_of)
  first_employment = known.employments.first() else return []
  first = year_of(first_employment.hired, start_month)
  totals = totals_by_year(known.worked, start_month, first, year_of(as_of, start_month))
  classify_totals(plan, first, totals, known.leaves, as_of)
}

// Classifies a run of years that begins with `first`, given the hours worked in each.
fn classify_totals(
  plan: Plan,
  first: Int,
  totals: [TotalHours],
  all_leaves: [DatedHours],
  as_of: Date,
) -> List<Year> {
  proved require histories.are_in_order(all_leaves)
  claim if succeeds { result.map(year => year.worked) == totals }
  claim if succeeds {
    every at, year in result {
      year.number == first + at and has_right_kind(year, plan.hours, as_of)
    }
  }

  var classified = List<Year>(), carried: TotalHours = 0
  for at, worked in totals {
    invariant classified.map(year => year.worked) == totals[..at]
    invariant every done, year in classified {
      year.number == first + done and has_right_kind(year, plan.hours, as_of)
    }

    number = first + at
    period = calendar.plan_year(number, plan.year_start_month)
    begun = dated_in(period, all_leaves).map(record => record.hours)
    credit = leaves.place(plan.hours, worked + carried, begun)
    leave = carried + credit.this_year
    carried = credit.next_year

    kind = kind_of(plan.hours, worked, leave, period.last <= as_of)
    classified.push(Year { number, period, worked, leave, kind })
  }

  classified
}

// A year has just the hours of work that are dated in it.
pub spec fn has_own_hours(year: Year, plan: Plan, history: History, as_of: Date) -> Bool {
  known = history.worked.filter(record => record.date <= as_of)
  year.worked.units == hundredths_in(known, plan.year_start_month, year.number)
}

// Work alone makes a year of service. A year is a break just when it's over, and its work and leave
// together fell short.
pub spec fn has_right_kind(year: Year, thresholds: Thresholds, as_of: Date) -> Bool {
  fell_short = year.worked + year.leave <= thresholds.break_at_most
  (year.kind == :service) == (year.worked >= thresholds.service_at_least)
    and (year.kind == :break_in_service) == (year.period.last <= as_of and fell_short)
}

spec fn hundredths_in(records: [DatedHours], start_month: Month, number: Int) -> Int {
  records.sum(record => if year_of(record.date, start_month) == number {
    record.hours.units
  } else {
    0
  })
}

// Every record has to be dated in the plan years from `first` through `last`.
fn totals_by_year(
  records: [DatedHours],
  start_month: Month,
  first: Int,
  last: Int,
) -> List<TotalHours> {
  claim every at, total in result {
    total.units == hundredths_in(records, start_month, first + at)
  }

  claim result.sum(total => total.units) == records.sum(record => record.hours.units)

  var totals = List<TotalHours>.filled(last - first + 1, 0)
  for record in records {
    totals[year_of(record.date, start_month) - first] += record.hours
  }

  totals
}

// Service is earned as soon as the hours are worked, but only a year that's over can be a break.
fn kind_of(
  thresholds: Thresholds,
  worked: TotalHours,
  leave: TotalHours,
  is_over: Bool,
) -> YearKind {
  if worked >= thresholds.service_at_least { return :service }
  if not is_over { return :open }
  if worked > thresholds.break_at_most { return :neutral }
  if worked + leave > thresholds.break_at_most { return :protected }
  :break_in_service
}
