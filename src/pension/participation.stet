// Decides when a worker enters the plan, and enters it again after a rehire.
import time { Date }
import ./calendar { Period }
import ./histories { Employment, History, dated_in }
import ./plans { Plan }
import ./vesting { Row }

pub data Participation {
  years: Size = 0,  // The years of service that count toward entry, up to as many as it needs.
  // The first of the plan's entry dates that the worker has qualified for, whether or not they were
  // employed on it. It may be in the future, and is lost when service is erased.
  eligible_on: Date? = none,
  entries: List<Entry> = [],
}

// Says whether the worker can have earned any pension before a day.
pub fn Participation.began_before(self, day: Date) -> Bool {
  @entries.any(entry => entry.date < day)
}

// One stretch in the plan, which lasts through a termination or an erasure.
pub data Entry { date: Date, through: Date?, status: EntryStatus }

pub type EntryStatus =
  | entered
  | upcoming  // The worker will enter if they're still employed on the date.
  | held      // Service is suspended. The entry is backdated to this date if it's restored.

pub data MissingBirth {}

pub MissingBirth is Shown {
  fn text(self) -> Text { "the plan has an entry age, so it needs a date of birth" }
}

// The time between two erasures, in which a worker has to qualify just once. The first career has
// no start, and the latest has no end.
type Career { after: Date?, through: Date? }

fn Career.has(self, day: Date) -> Bool { @overlaps(day, day) }

fn Career.overlaps(self, first: Date, last: Date?) -> Bool {
  is_earlier = last is some(last_day) and @after is some(start) and last_day <= start
  is_later = @through is some(end) and first > end
  not is_earlier and not is_later
}

// `known` is the history through `as_of`, and `rows` are its replay for vesting.
pub fn replay(plan: Plan, known: History, rows: [Row], as_of: Date) -> Participation {
  all = careers(plan, rows).map(career => replay_career(plan, known, rows, as_of, career))
  Participation { ..all[all.size - 1], entries: all.flat_map(career => career.entries) }
}

fn replay_career(
  plan: Plan,
  known: History,
  rows: [Row],
  as_of: Date,
  career: Career,
) -> Participation {
  employments = known.employments.filter(job => career.overlaps(job.hired, job.terminated))
  hired = employments.first()?.hired else return Participation {}
  of_age_on = of_age_date(plan, known) else hired
  served = qualifying_years(plan, known, rows, career, hired)
  if served.size < plan.entry.years { return Participation { years: served.size } }

  served_on = if served.last() is some(period) { calendar.day_after(period.last) } else { hired }
  eligible_on = plan.entry_date_from(max(served_on, of_age_on))
  suspended_on = suspension_date(plan, known, rows, career, employments)
  entries = employments.filter_map(job => entry_for(job, career, eligible_on, suspended_on, as_of))
  Participation { years: served.size, eligible_on, entries }
}

fn careers(plan: Plan, rows: [Row]) -> List<Career> {
  var found = List<Career>(), after: Date? = none
  for row in rows {
    if plan.entry.needs_service() and row.change is some(:erased(_)) {
      found.push(Career { after, through: row.year.period.last })
      after = row.year.period.last
    }
  }

  found + [Career { after, through: none }]
}

// Service for entry is measured over the first twelve months, and then over each plan year that
// begins after the hire. Those overlap, so an hour can count twice here, though never for vesting.
fn qualifying_years(
  plan: Plan,
  known: History,
  rows: [Row],
  career: Career,
  hired: Date,
) -> List<Period> {
  var served = service_years(rows).filter(period => period.first > hired)
  if served_from(plan, known, hired) is some(period) { served.insert(0, period) }
  served.retain(period => career.has(period.last))
  served.truncate(plan.entry.years)
  served
}

// Returns the day on which the worker reaches the entry age, if the plan has one.
fn of_age_date(plan: Plan, known: History) -> Date? {
  if plan.entry.age == 0 { return none }
  calendar.anniversary(known.birth else fail MissingBirth {}, plan.entry.age)
}

// Returns the end of the first break that no year of service has followed in this career. For
// entry, the twelve months from a rehire can be that year, so a worker needn't wait for a plan
// year.
fn suspension_date(
  plan: Plan,
  known: History,
  rows: [Row],
  career: Career,
  employments: [Employment],
) -> Date? {
  if not plan.breaks.suspend or not plan.entry.needs_service() { return none }

  served = service_years(rows) + employments.filter_map(job => served_from(plan, known, job.hired))
  last_served = try served.map(period => period.last).filter(day => career.has(day)).max()
  row = try rows.first_where(
    row => row.year.kind == :break_in_service and row.year.period.last > last_served
  )
  row.year.period.last
}

fn service_years(rows: [Row]) -> List<Period> {
  rows.filter(row => row.year.kind == :service).map(row => row.year.period)
}

// Returns the twelve months from a hire, as soon as they have the hours for a year of service.
fn served_from(plan: Plan, known: History, hired: Date) -> Period? {
  period = calendar.twelve_months_from(hired)
  worked = dated_in(period, known.worked).sum(record => record.hours)
  if worked >= plan.hours.service_at_least { period } else { none }
}

// An eligible worker enters on the first day that they're employed.
fn entry_for(
  employment: Employment,
  career: Career,
  eligible_on: Date,
  suspended_on: Date?,
  as_of: Date,
) -> Entry? {
  date = max(eligible_on, employment.hired)
  through = [employment.terminated, career.through].filter_map(end => end).min()
  if through is some(last_day) and last_day < date { return none }

  if suspended_on is some(suspension) and suspension < date {
    // If the career has ended, the service that this entry waited for was erased.
    return if career.through is none { Entry { date, through, status: :held } } else { none }
  }

  Entry { date, through, status: if date <= as_of { :entered } else { :upcoming } }
}
