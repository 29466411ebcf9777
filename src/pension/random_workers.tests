// Makes up plans, and working lives that are long enough to meet every rule.
import random
import time { Date }
import ./histories { Event, History }
import ./plans {
  BreakCount, BreakRules, EntryDates, EntryRules, FullVestingRules, Hours, Plan, Schedule, Step,
  Thresholds, VestingChange,
}

pub data WorkDay {
  date: Date,
  is_employed: Bool,
  is_hired: Bool = false,
  is_terminated: Bool = false,
  worked: Hours = 0,
  leave: Hours = 0,
  is_disabled: Bool = false,
  is_death: Bool = false,
  has_statement: Bool = false,  // A replay for every day would be too slow, so tests use these.
}

// It has every day from the start of 2001.
pub data Sample { plan: Plan, born: Date, days: List<WorkDay> }

// Several of these add up to exactly one of the thresholds.
const monthly_hours: List<Hours> = [0, 25, 50, 62.5, 100, 125, 200, 250]
const leave_hours: List<Hours> = [100, 250, 500, 2000]
const leave_caps: List<Hours> = [250, 501, 501, 2000]

const service_and_break_hours: List<(Hours, Hours)> = [
  (1000, 500),
  (1000, 500),
  (1000, 750),
  (750, 500),
  (500, 250),
  (250, 0),
  (1500, 1000),
]

pub fn Sample.new(seed: u64) -> Sample {
  var rng = random.new(seed), days = List<WorkDay>(), next = Date { year: 2001, month: 1, day: 1 }
  var plan = random_plan(edit rng)
  born = random_day(edit rng, next, -12 * 16 - rng.below(48))
  while next.year < 2026 {
    last = max(next, random_end(edit rng, plan, next))
    days += if rng.below(5) < 3 {
      random_employment(edit rng, next, last)
    } else {
      next.through(last).map(date => WorkDay { date, is_employed: false })
    }

    next = last.plus_days(1) else panic("a sample stays on the calendar")
  }

  choose_statements(edit rng, plan, edit days)
  if rng.below(2) > 0 {
    add_misfortunes(edit rng, edit days)
    plan.full_vesting = random_full_vesting(edit rng)
  }

  if rng.below(2) > 0 { plan = with_random_changes(edit rng, plan) }
  Sample { plan, born, days }
}

fn pick<T: Copy>(edit rng: random.Rng, choices: [T]) -> T { choices[rng.below(choices.size)] }

// Returns a day in the month that's this many from a date's. It favors a few days, so that events,
// anniversaries and entry dates often fall together, or a day apart.
fn random_day(edit rng: random.Rng, from: Date, months: Int) -> Date {
  month = from.plus_months(months) else panic("a sample stays on the calendar")
  any_day = rng.below(31) + 1
  month.with_day(pick(edit rng, [1, 1, 1, 2, 14, 15, 31, 31, 31, any_day]))
}

// Returns the last day of an employment or an absence. Many end with a plan year, or a day sooner.
fn random_end(edit rng: random.Rng, plan: Plan, began: Date) -> Date {
  longest = pick(edit rng, [2, 6, 30, 30, 90, 90])
  last = random_day(edit rng, began, rng.below(longest))
  if rng.below(3) > 0 { return last }
  new_year = Date { year: last.year, month: plan.year_start_month, day: 1 }
  new_year.plus_days(pick(edit rng, [-1, -2])) else panic("a sample stays on the calendar")
}

fn random_employment(edit rng: random.Rng, hired: Date, terminated: Date) -> List<WorkDay> {
  worked = pick(edit rng, monthly_hours)
  var days = List<WorkDay>(), paid_on = hired, leave_on: Date? = none
  for date in hired.through(terminated) {
    if date == hired or date.day == 1 {
      paid_on = random_day(edit rng, date, 0)
      leave_on = if rng.below(15) == 0 { random_day(edit rng, date, 0) } else { none }
    }

    days.push(WorkDay {
      date,
      is_employed: true,
      is_hired: date == hired,
      is_terminated: date == terminated,
      worked: if date == paid_on { worked } else { 0 },
      leave: if leave_on == date { pick(edit rng, leave_hours) } else { 0 },
    })
  }

  days
}

// Most statements are for a day on which something can change, or for the day before it.
fn choose_statements(edit rng: random.Rng, plan: Plan, edit days: [WorkDay]) {
  for at in 0..days.size - 1 {
    tomorrow = days[at + 1].date
    odds = if tomorrow.day == 1 and tomorrow.month == plan.year_start_month {
      1
    } else if days[at..at + 2].any(day => day.is_hired or day.is_terminated or day.leave > 0) {
      2
    } else if days[at..at + 2].any(day => day.date.day == 1 or day.worked > 0) {
      3
    } else {
      200
    }

    days[at].has_statement = rng.below(odds) == 0
  }
}

// Disabilities and a death fall on days that have statements, since those are the eventful ones.
fn add_misfortunes(edit rng: random.Rng, edit days: [WorkDay]) {
  hired = days.find_where(day => day.is_hired) else return
  eventful =
    List.filled_by(days.size, at => at).filter(at => at >= hired and days[at].has_statement)
  if eventful.is_empty() { return }
  for _ in 0..rng.below(3) { days[pick(edit rng, eventful)].is_disabled = true }
  if rng.below(2) == 0 { return }

  last = pick(edit rng, eventful)
  days[last].is_death = true
  days[last].is_disabled = rng.below(4) == 0
  for edit day in days[last + 1..] {
    day = WorkDay { date: day.date, is_employed: false, has_statement: day.has_statement }
  }
}

// The workers are 16 to 20 as they begin, so these ages come early, late and never.
fn random_full_vesting(edit rng: random.Rng) -> FullVestingRules {
  rules = FullVestingRules { disability: rng.below(3) > 0, death: rng.below(3) > 0 }
  if rng.below(5) == 0 { return rules }
  years_from_hire = Size.of(rng.below(20) - 8)
  FullVestingRules { ..rules, retirement_age: 18 + rng.below(30), years_from_hire }
}

fn random_plan(edit rng: random.Rng) -> Plan {
  first_step = rng.below(8)
  (service_at_least, break_at_most) = pick(edit rng, service_and_break_hours)
  Plan {
    year_start_month: rng.below(12) + 1,
    hours: Thresholds { service_at_least, break_at_most, leave_cap: pick(edit rng, leave_caps) },
    entry: EntryRules {
      years: rng.below(3),
      age: pick(edit rng, [0, 0, 0, 18, 21, 25, 35]),
      dates: pick(edit rng, EntryDates.all),
    },
    breaks: BreakRules {
      suspend: rng.below(3) > 0,
      erase_after: random_count(edit rng),
      freeze_after: random_count(edit rng),
    },
    vesting: [
      Step { years: first_step, percent: 30 },
      Step { years: first_step + 1, percent: 60 },
      Step { years: first_step + 4, percent: pick(edit rng, [100, 100, 100, 80]) },
    ],
  }
}

// The changes may come before the first hire, a year apart, and in the years of the last forecasts.
fn with_random_changes(edit rng: random.Rng, plan: Plan) -> Plan {
  odds = pick(edit rng, [2, 5, 12])
  var vesting_changes = List<VestingChange>()
  for year in 2000..2035 {
    if rng.below(odds) > 0 { continue }
    from = Date { year, month: plan.year_start_month, day: 1 }
    vesting_changes.push(VestingChange { from, vesting: random_schedule(edit rng) })
  }

  Plan { ..plan, vesting_changes }
}

// It may give more or less than the one before, and may stop well short of 100%.
fn random_schedule(edit rng: random.Rng) -> Schedule {
  years = rng.below(12)
  [
    Step { years, percent: pick(edit rng, [0, 10, 30, 50]) },
    Step { years: years + 1 + rng.below(4), percent: pick(edit rng, [50, 60, 100, 100]) },
  ]
}

fn random_count(edit rng: random.Rng) -> BreakCount? { BreakCount.of(rng.below(6)) }

pub fn Sample.statement_dates(self) -> List<Date> {
  @days.filter(day => day.has_statement).map(day => day.date)
}

pub fn Sample.is_employed_on(self, date: Date) -> Bool {
  @days[time.days_between(@days[0].date, date)].is_employed
}

pub fn Sample.history(self) -> History { History.new(@events()) }

pub fn Sample.events(self) -> List<Event> {
  var events: List<Event> = [Event { date: @born, kind: :birth }]
  for day in @days {
    date = day.date
    if day.is_hired { events.push(Event { date, kind: :hire }) }
    if day.is_terminated { events.push(Event { date, kind: :termination }) }
    if day.leave > 0 { events.push(Event { date, kind: :leave(day.leave) }) }
    if day.worked > 0 { events.push(Event { date, kind: :hours(day.worked) }) }
    if day.is_disabled { events.push(Event { date, kind: :disability }) }
    if day.is_death { events.push(Event { date, kind: :death }) }
  }

  events
}
