// The rules of entry, for claims. They ask about one day at a time, where the code in
// participation.stet works out whole careers.
part proofs/entry_rules

import time { Date }
import ./calendar { have_passed }
import ./histories { Employment, History }
import ./plans { Plan }
import ./vesting { Row }
import ./years

// What's known of a worker on the day of a statement.
pub spec data Facts { plan: Plan, known: History, rows: List<Row> }

// A worker who is employed enters on the first day that admits them, and on each later hire.
pub spec fn Facts.enters_on(self, day: Date) -> Bool {
  opaque
  after = @erased_before(day)
  was_eligible = any earlier: Date { earlier < day and @admits(after, earlier) }
  if was_eligible {
    any job in @known.employments { job.hired == day }
  } else {
    @admits(after, day) and histories.is_employed_on(@known.employments, day)
  }
}

// An entry is held if it comes after a break that no year of service has followed.
pub spec fn Facts.is_held(self, day: Date) -> Bool {
  opaque
  @plan.breaks.suspend and @plan.entry.needs_service() and any row in @rows {
    row.year.kind == :break_in_service
      and row.year.period.last < day
      and not @has_served_since(row.year.period.last, @erased_before(day))
  }
}

// An erasure drops the entries that are held.
pub spec fn Facts.has_entry(self, day: Date) -> Bool {
  @enters_on(day) and not (@is_held(day) and @is_erased_from(day))
}

// A termination or an erasure ends an entry, which still has that day.
pub spec fn Facts.ends_before(self, entered: Date, day: Date) -> Bool {
  opaque
  (any job in @known.employments {
    job.terminated is some(last_day) and entered <= last_day < day
  }) or any row in @rows { erases(@plan, row) and entered <= row.year.period.last < day }
}

pub spec fn erases(plan: Plan, row: Row) -> Bool {
  plan.entry.needs_service() and row.change is some(:erased(_))
}

pub spec fn Facts.is_erased_from(self, day: Date) -> Bool {
  any row in @rows { erases(@plan, row) and row.year.period.last >= day }
}

// Neither end is included, and one that's none sets no limit.
pub spec fn is_between(after: Date?, day: Date, before: Date?) -> Bool {
  (if after is some(start) { start < day }) and (if before is some(end) { day < end })
}

// Service counts toward entry only if it comes after this erasure.
pub spec fn Facts.erased_before(self, day: Date?) -> Date? { latest_erasure(@plan, @rows, day) }

spec fn latest_erasure(plan: Plan, rows: [Row], before: Date?) -> Date? {
  opaque

  claim if result is some(day) {
    is_between(none, day, before)
      and any row in rows { erases(plan, row) and row.year.period.last == day }
  }

  claim every row in rows {
    not (erases(plan, row) and is_between(result, row.year.period.last, before))
  }

  last = rows.last() else return none
  earlier = latest_erasure(plan, rows[..rows.size - 1], before)
  end = last.year.period.last
  if erases(plan, last) and is_between(earlier, end, before) { end } else { earlier }
}

// An entry date admits a worker who has been hired, and has the age and the service.
pub spec fn Facts.admits(self, after: Date?, day: Date) -> Bool {
  opaque
  hired = @first_hire(after) else return false
  rules = @plan.entry
  @plan.is_entry_date(day)
    and hired <= day
    and (rules.age == 0 or @known.birth is some(born) and have_passed(rules.age, born, day))
    and @years_served(hired, after, day) >= rules.years
}

pub spec fn lasts_past(job: Employment, after: Date?) -> Bool {
  if job.terminated is some(last_day) { is_between(after, last_day, none) }
}

pub spec fn Facts.first_hire(self, after: Date?) -> Date? {
  opaque

  claim if result is some(hired) {
    any job in @known.employments { lasts_past(job, after) and job.hired == hired }
  }

  claim every job in @known.employments {
    if lasts_past(job, after) { result is some(hired) and hired <= job.hired }
  }

  @known.employments.first_where(job => lasts_past(job, after))?.hired
}

// Counts the twelve months from a hire, and the plan years that begin after it, if they have the
// hours and end between two days.
pub spec fn Facts.years_served(self, hired: Date, after: Date?, before: Date?) -> Int {
  opaque

  claim result >= 0

  Int(first_year_end(@plan, @known, hired) is some(end) and is_between(after, end, before))
    + @rows.count(row => is_later_year(row, hired, after, before))
}

// The years since the latest erasure that count toward entry, up to as many as it needs.
pub spec fn Facts.years_toward_entry(self) -> Int {
  after = @erased_before(none)
  hired = @first_hire(after) else return 0
  min(@years_served(hired, after, none), @plan.entry.years)
}

pub spec fn is_later_year(row: Row, hired: Date, after: Date?, before: Date?) -> Bool {
  period = row.year.period
  row.year.kind == :service and period.first > hired and is_between(after, period.last, before)
}

// The last day of the twelve months from a hire, if the work in them makes a year of service.
pub spec fn first_year_end(plan: Plan, known: History, hired: Date) -> Date? {
  opaque

  claim if result is some(end) { hired <= end and not have_passed(1, hired, end) }

  if calendar.twelve_months_from(hired) returns period
      and hundredths_between(known, hired, period.last) >= plan.hours.service_at_least.units {
    period.last
  } else {
    none
  }
}

pub spec fn hundredths_between(known: History, first: Date, last: Date) -> Int {
  known.worked.filter(record => first <= record.date <= last).sum(record => record.hours.units)
}

// Says whether a year of service ends on or after a day, and before the next erasure. It can be a
// plan year, or the twelve months from any hire.
pub spec fn Facts.has_served_since(self, day: Date, after: Date?) -> Bool {
  opaque
  any end: Date {
    end >= day and @is_service_end(end, after) and @erased_before(end) == after
  }
}

pub spec fn Facts.is_service_end(self, end: Date, after: Date?) -> Bool {
  opaque
  (any row in @rows { row.year.kind == :service and row.year.period.last == end })
    or any job in @known.employments {
      lasts_past(job, after) and first_year_end(@plan, @known, job.hired) == end
    }
}
