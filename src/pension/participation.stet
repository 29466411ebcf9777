// Decides when a worker enters the plan, and enters it again after a rehire.
part proofs/participation

import time { Date }
import ./calendar { Period }
import ./entry_rules { Facts, erases, is_between, lasts_past }
import ./freezes { FrozenShare }
import ./histories { Employment, History, dated_in }
import ./plans { Plan }
import ./vesting { Row }

pub data Participation {
  years: Size = 0,  // The years of service that count toward entry, up to as many as it needs.
  // The first of the plan's entry dates that the worker has qualified for, whether or not they were
  // employed on it. It may be in the future, and is lost when service is erased.
  eligible_on: Date? = none,
  entries: List<Entry> = [],
}

// One stretch in the plan, which lasts through a termination or an erasure.
pub data Entry { date: Date, through: Date?, status: EntryStatus }

pub spec fn Entry.has(self, day: Date) -> Bool { @date <= day <= (@through else day) }

// Says whether any of the entries earned pension that `share` is the first of `shares` to freeze.
pub fn have_earned(entries: [Entry], share: FrozenShare, shares: [FrozenShare]) -> Bool {
  claim result == any day: Date {
    (any entry in entries { entry.has(day) })
      and day < share.earned_before
      and every other in shares {
        not (other.frozen_on < share.frozen_on and day < other.earned_before)
      }
  }

  since = share.earned_since(shares)
  entries.any(entry => {
    first = max(entry.date, since else entry.date)
    first < share.earned_before and first <= (entry.through else first)
  })
}

pub type EntryStatus =
  | entered
  | upcoming  // The worker will enter if they're employed on the date, unless breaks delay it.
  | held      // Service is suspended. The entry is backdated to this date if it's restored.

// The time between two erasures, in which a worker has to qualify just once. The first career has
// no start, and the latest has no end.
type Career { after: Date?, through: Date? }

fn Career.has(self, day: Date) -> Bool { @overlaps(day, day) }

fn Career.overlaps(self, first: Date, last: Date?) -> Bool {
  is_earlier = last is some(last_day) and @after is some(start) and last_day <= start
  is_later = @through is some(end) and first > end
  not is_earlier and not is_later
}

// It has just the entries that the rules give, each with its right status and last day.
pub spec fn Participation.is_right(self, facts: Facts, as_of: Date) -> Bool {
  (every entry in @entries { entry.is_right(facts, as_of) })
    and (every day: Date {
      if facts.has_entry(day) { @has_entry(day) }
    })
    and @years == facts.years_toward_entry()
}

pub spec fn Participation.has_entry(self, day: Date) -> Bool {
  any entry in @entries { entry.date == day }
}

pub spec fn Participation.is_in_plan_on(self, day: Date) -> Bool {
  any entry in @entries { entry.has(day) }
}

// The worker was in the plan on a day that a share covers, and that wasn't frozen already.
pub spec fn Participation.has_pension_in(
  self,
  plan: Plan,
  rows: [Row],
  share: FrozenShare,
) -> Bool {
  any day: Date {
    @is_in_plan_on(day)
      and day < share.earned_before
      and not freezes.was_frozen(plan, rows, day, share.frozen_on)
  }
}

spec fn Entry.is_right(self, facts: Facts, as_of: Date) -> Bool {
  opaque
  status: EntryStatus = if facts.is_held(@date) {
    :held
  } else if @date <= as_of {
    :entered
  } else {
    :upcoming
  }

  facts.has_entry(@date) and @status == status and every day: Date {
    (@through is some(last_day) and last_day < day) == facts.ends_before(@date, day)
  }
}

// `known` is the history through `as_of`, and `rows` are its years of vesting.
pub fn decide(plan: Plan, known: History, rows: [Row], as_of: Date) -> Participation {
  proved require vesting.are_plan_years(plan, rows)
  claim if succeeds { result.is_right(Facts { plan, known, rows }, as_of) }
  claim if succeeds and plan.entry.age > 0 {
    known.has_real_birth() or known.employments.is_empty()
  }

  spec facts = Facts { plan, known, rows }
  found = careers(plan, rows)
  all = found.map(career => decide_career(plan, known, rows, as_of, career))
  proof careers_add_up(facts, as_of, found, all)
  Participation { ..all[all.size - 1], entries: all.flat_map(career => career.entries) }
}

fn decide_career(
  plan: Plan,
  known: History,
  rows: [Row],
  as_of: Date,
  career: Career,
) -> Participation {
  proved require vesting.are_plan_years(plan, rows), career.is_right(plan, rows)
  spec facts = Facts { plan, known, rows }
  claim if succeeds { result.is_right_for(facts, as_of, career) }
  claim if succeeds and plan.entry.age > 0 {
    known.has_real_birth() or known.employments.all(job => not career.has(job.hired))
  }

  proof career_begins_with_first_hire(facts, career)
  proof no_entry_unless_admitted(facts, career)
  employments = known.employments.filter(job => career.overlaps(job.hired, job.terminated))
  hired = employments.first()?.hired else return Participation {}
  of_age_on = of_age_date(plan, known) else hired
  served = qualifying_years(plan, known, rows, career, hired)
  prove if served.size < plan.entry.years { career.never_admits(facts) }
  if served.size < plan.entry.years { return Participation { years: served.size } }

  served_on = if served.last() is some(period) { calendar.day_after(period.last) } else { hired }
  eligible_on = plan.entry_date_from(max(served_on, of_age_on))
  prove career.first_admits(facts, eligible_on)
  proof if plan.entry.needs_service() { served_year_has_an_end(facts, career, hired) }
  suspended_on = suspension_date(plan, known, rows, career, employments)
  entries = employments.filter_map(job => entry_for(job, career, eligible_on, suspended_on, as_of))
  proof entries_are_right(facts, career, eligible_on, suspended_on, as_of, entries)
  Participation { years: served.size, eligible_on, entries }
}

fn careers(plan: Plan, rows: [Row]) -> List<Career> {
  proved require vesting.are_plan_years(plan, rows)
  claim every career in result { career.is_right(plan, rows) }
  claim every day: Date {
    any career in result { career.has(day) }
  }

  claim result.last() is some(latest) and latest.through is none

  var found = List<Career>(), after: Date? = none
  for at, row in rows {
    invariant every career in found { career.is_right(plan, rows) }
    invariant if after is some(day) {
      any done in rows[..at] { erases(plan, done) and done.year.period.last == day }
    }

    invariant every done in rows[..at] {
      if erases(plan, done) { after is some(day) and done.year.period.last <= day }
    }

    if plan.entry.needs_service() and row.change is some(:erased(_)) {
      found.push(Career { after, through: row.year.period.last })
      after = row.year.period.last
    }
  }

  found + [Career { after, through: none }]
}

// Service for entry is measured over the first twelve months, and then over each plan year that
// begins after the hire. Those overlap, so an hour can count twice here, though never for vesting.
fn qualifying_years(
  plan: Plan,
  known: History,
  rows: [Row],
  career: Career,
  hired: Date,
) -> List<Period> {
  proved require vesting.are_plan_years(plan, rows)
  spec facts = Facts { plan, known, rows }
  claim if succeeds and career.through is none {
    result.size == min(facts.years_served(hired, career.after, none), plan.entry.years)
  }

  claim if succeeds {
    every day: Date {
      if day <= (career.through else day) {
        (facts.years_served(hired, career.after, day) >= plan.entry.years)
          == (result.size >= plan.entry.years and is_between(result.last()?.last, day, none))
      }
    }
  }

  claim if succeeds { result.size <= career.years_served(facts, hired) }
  claim if succeeds {
    every period in result { career.has(period.last) and hired <= period.last }
  }

  var served = service_years(rows).filter(period => period.first > hired)
  spec later = served
  prove later.filter(period => career.has(period.last)) == career.later_years(rows, hired)
  first_year = served_from(plan, known, hired)
  if first_year is some(period) { served.insert(0, period) }
  prove served == if first_year is some(period) { [period] + later } else { later }
  served.retain(period => career.has(period.last))
  proof qualifying_years_are_counted(facts, career, hired, first_year, served)
  served.truncate(plan.entry.years)
  served
}

// Returns the day on which the worker reaches the entry age, if the plan has one.
fn of_age_date(plan: Plan, known: History) -> Date? {
  if plan.entry.age == 0 { return none }
  calendar.anniversary(known.birth_for(:entry), plan.entry.age)
}

// Returns the end of the first break that no year of service has followed in this career. For
// entry, the twelve months from a rehire can be that year, so a worker needn't wait for a plan
// year.
fn suspension_date(
  plan: Plan,
  known: History,
  rows: [Row],
  career: Career,
  employments: [Employment],
) -> Date? {
  spec facts = Facts { plan, known, rows }
  proved require vesting.are_plan_years(plan, rows), career.is_right(plan, rows)
  proved require employments == career.employments(known)
  proved require if plan.entry.needs_service() {
    any end: Date { career.has(end) and facts.is_service_end(end, career.after) }
  }

  claim if succeeds {
    every day: Date {
      if career.has(day) { facts.is_held(day) == (result is some(end) and end < day) }
    }
  }

  if not plan.breaks.suspend or not plan.entry.needs_service() { return none }

  served = service_years(rows) + employments.filter_map(job => served_from(plan, known, job.hired))
  proof service_ends_are_listed(facts, career, served)
  last_served = try served.map(period => period.last).filter(day => career.has(day)).max()
  proof held_after_last_service(facts, career, served, last_served)
  row = try rows.first_where(
    row => row.year.kind == :break_in_service and row.year.period.last > last_served
  )
  row.year.period.last
}

fn service_years(rows: [Row]) -> List<Period> {
  rows.filter(row => row.year.kind == :service).map(row => row.year.period)
}

// Returns the twelve months from a hire, as soon as they have the hours for a year of service.
fn served_from(plan: Plan, known: History, hired: Date) -> Period? {
  claim if succeeds {
    result?.last == entry_rules.first_year_end(plan, known, hired)
  }

  period = calendar.twelve_months_from(hired)
  worked = dated_in(period, known.worked).sum(record => record.hours)
  if worked >= plan.hours.service_at_least { period } else { none }
}

// An eligible worker enters on the first day that they're employed.
fn entry_for(
  employment: Employment,
  career: Career,
  eligible_on: Date,
  suspended_on: Date?,
  as_of: Date,
) -> Entry? {
  date = max(eligible_on, employment.hired)
  through = [employment.terminated, career.through].filter_map(end => end).min()
  if through is some(last_day) and last_day < date { return none }

  if suspended_on is some(suspension) and suspension < date {
    // If the career has ended, the service that this entry waited for was erased.
    return if career.through is none { Entry { date, through, status: :held } } else { none }
  }

  Entry { date, through, status: if date <= as_of { :entered } else { :upcoming } }
}
