// Adds up each plan year's hours, and decides what kind of year it was.
import time { Date, Month }
import ./calendar { Period, year_of }
import ./histories { DatedHours, History }
import ./plans { Plan, Thresholds, TotalHours }

pub type YearKind =
  | service  // Enough hours were worked to earn a year of service.
  | neutral  // Too few were worked for that, but too many for a break.
  | break_in_service
  | open  // The year isn't over, and hasn't earned service yet.

pub data Year { number: Int, period: Period, worked: TotalHours, kind: YearKind }

// Classifies every plan year from the first hire through `as_of`. Later events are ignored.
pub fn classify(plan: Plan, history: History, as_of: Date) -> List<Year> {
  claim if succeeds {
    every year in result { is_earned_by_work(year, plan, history, as_of) }
  }

  claim if succeeds {
    every at, year in result { year.number == result[0].number + at }
  }

  start_month = plan.year_start_month
  known = history.through(as_of)
  first_employment = known.employments.first() else return []
  first = year_of(first_employment.hired, start_month)
  totals = totals_by_year(known.worked, start_month, first, year_of(as_of, start_month))

  var classified = List<Year>()
  for at, worked in totals {
    number = first + at
    period = calendar.plan_year(number, start_month)
    kind = kind_of(plan.hours, worked, period.last <= as_of)
    classified.push(Year { number, period, worked, kind })
  }

  classified
}

// A year has just the hours of work that are dated in it, and they alone make it a year of service.
pub spec fn is_earned_by_work(year: Year, plan: Plan, history: History, as_of: Date) -> Bool {
  known = history.worked.filter(record => record.date <= as_of)
  year.worked.units == hundredths_in(known, plan.year_start_month, year.number)
    and (year.kind == :service) == (year.worked >= plan.hours.service_at_least)
}

spec fn hundredths_in(records: [DatedHours], start_month: Month, number: Int) -> Int {
  records.sum(record => if year_of(record.date, start_month) == number {
    record.hours.units
  } else {
    0
  })
}

// Every record has to be dated in the plan years from `first` through `last`.
fn totals_by_year(
  records: [DatedHours],
  start_month: Month,
  first: Int,
  last: Int,
) -> List<TotalHours> {
  claim every at, total in result {
    total.units == hundredths_in(records, start_month, first + at)
  }

  claim result.sum(total => total.units) == records.sum(record => record.hours.units)

  var totals = List<TotalHours>.filled(last - first + 1, 0)
  for record in records {
    totals[year_of(record.date, start_month) - first] += record.hours
  }

  totals
}

// Service is earned as soon as the hours are worked, but only a year that's over can be a break.
fn kind_of(thresholds: Thresholds, worked: TotalHours, is_over: Bool) -> YearKind {
  if worked >= thresholds.service_at_least { return :service }
  if not is_over { return :open }
  if worked > thresholds.break_at_most { return :neutral }
  :break_in_service
}
