// Plan years, anniversaries and the other date arithmetic that the rules share.
import time { Date, Month }

// A run of days that includes both of its ends.
pub data Period { first: Date, last: Date }

// An answer needs a date that can't be written.
pub data OutsideCalendar {}

pub OutsideCalendar is Shown {
  fn text(self) -> Text { "the answer needs a date outside the years 0 to 9999" }
}

// Returns the plan year that holds a date. A plan year is numbered by the year in which it begins.
pub fn year_of(date: Date, start_month: Month) -> Int {
  claim 0 <= (date.year - result) * 12 + date.month - start_month < 12

  if date.month >= start_month { date.year } else { date.year - 1 }
}

pub fn plan_year(number: Int, start_month: Month) -> Period {
  claim if succeeds { is_plan_year(result, number, start_month) }

  period = twelve_months_from(Date.of(number, start_month, 1) else fail OutsideCalendar {})
  prove if period.first.plus_months(11) is some(month) { month.with_day(31) <= period.last }
  period
}

// A plan year runs from the first day of its first month through the last day of its twelfth.
pub spec fn is_plan_year(period: Period, number: Int, start_month: Month) -> Bool {
  (first, last) = (period.first, period.last)
  first.year == number
    and first.month == start_month
    and first.day == 1
    and (last.year - number) * 12 + last.month - start_month == 11
    and last.day == time.days_in_month(last.year, last.month)
}

// Says whether this many years have passed since a date, as a day begins.
pub spec fn have_passed(years: Int, since: Date, day: Date) -> Bool {
  (day.year - years, day.month, day.day) >= (Int(since.year), since.month, since.day)
}

pub fn twelve_months_from(first: Date) -> Period {
  claim if succeeds { result.first == first }
  claim if succeeds {
    every day: Date { (day > result.last) == have_passed(1, first, day) }
  }

  Period { first, last: day_before(anniversary(first, 1)) }
}

// In a common year, the anniversary of February 29 is March 1.
pub fn anniversary(date: Date, years: Size) -> Date {
  claim if succeeds {
    every day: Date { (day >= result) == have_passed(years, date, day) }
  }

  year = date.year + years
  Date.of(year, date.month, date.day) else Date.of(year, 3, 1) else fail OutsideCalendar {}
}

pub fn day_after(date: Date) -> Date {
  claim if succeeds {
    every day: Date { (day >= result) == (day > date) }
  }

  next = date.plus_days(1) else fail OutsideCalendar {}
  proof no_day_is_between(date, next)
  next
}

fn day_before(date: Date) -> Date {
  claim if succeeds {
    every day: Date { (day > result) == (day >= date) }
  }

  previous = date.plus_days(-1) else fail OutsideCalendar {}
  proof no_day_is_between(previous, date)
  previous
}

proof fn no_day_is_between(date: Date, next: Date) {
  require time.epoch_day(next) == time.epoch_day(date) + 1
  claim every day: Date { (day > date) == (day >= next) } by {
    time.epoch_day_is_monotonic(date, day)
  }
}

test year_of {
  Date { year: 2020, month: 12, day: 31 }, 1 => 2020
  Date { year: 2020, month: 6, day: 30 }, 7  => 2019
  Date { year: 2020, month: 7, day: 1 }, 7   => 2020
}

test "each day is in its own plan year, and the next year begins as that one ends" (
  date: Date,
  start_month: Month,
) {
  if not (1 <= date.year <= 9997) { return }
  number = year_of(date, start_month)
  year = plan_year(number, start_month)
  expect year.first <= date <= year.last
  expect plan_year(number + 1, start_month).first == day_after(year.last)
}

test "twelve months from a leap day end with February" {
  expect "{twelve_months_from(Date { year: 2020, month: 2, day: 29 }).last}" == "2021-02-28"
}

test "a plan year that leaves the calendar is refused" {
  expect plan_year(each(-1, 9999), 7) fails OutsideCalendar {}
}
