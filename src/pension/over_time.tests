// The rules that compare one day's statement with a later day's.
import random
import time { Date }
import ./calendar
import ./freezes { FrozenShare }
import ./histories { Event, History }
import ./plans { BreakRules, Hours, Plan }
import ./random_workers { Sample }
import ./samples { cliff_plan, day, on, statement_on }
import ./statements { Statement }

fn entry_dates(statement: Statement) -> List<Date> {
  statement.participation.entries.filter(entry => entry.status == :entered).map(entry => entry.date)
}

test "no later statement takes back a percentage or an entry date" (seed: u64) {
  sample = Sample.new(seed)
  history = sample.history()
  var earlier = statements.replay(sample.plan, history, sample.days[0].date)
  for as_of in sample.statement_dates() {
    later = statements.replay(sample.plan, history, as_of)
    for row in earlier.rows {
      earned_on = row.year.period.first
      expect later.percent_owned(earned_on) >= earlier.percent_owned(earned_on)
    }

    kept = entry_dates(earlier)
    expect entry_dates(later).first_items(kept.size) == kept
    for date in entry_dates(later) { expect sample.is_employed_on(date) }

    earlier = later
  }
}

// Everything that a worker could lose for good. An entry's status isn't here, since a held one
// can be released.
data Holdings {
  years: Int,
  percent: Int,
  frozen: List<FrozenShare>,
  owned_by_year: List<Int>,
  years_toward_entry: Int,
  eligible_on: Date?,
  entries: List<(Date, Date?)>,
}

// Returns what a statement leaves the worker of the pension that they have earned by today.
fn holdings(statement: Statement, today: Statement) -> Holdings {
  member = statement.participation
  Holdings {
    years: statement.service.kept(),
    percent: statement.service.percent,
    frozen: statement.frozen,
    owned_by_year: today.rows.map(row => Int(statement.percent_owned(row.year.period.first))),
    years_toward_entry: member.years,
    eligible_on: member.eligible_on,
    entries: member.entries.map(entry => (entry.date, entry.through)),
  }
}

// Returns today's holdings as a later statement should have them. Reaching the retirement date
// raises all that isn't frozen to 100%, and nothing else changes them.
fn holdings_kept(today: Statement, later_day: Date) -> Holdings {
  var kept = copy today
  if today.full_vesting_due is some(due) and due <= later_day { kept.service.percent = 100 }
  holdings(kept, today)
}

// Checks that something first shows in a statement on the date that was forecast, or never does.
fn expect_first_on(
  forecast: Date?,
  plan: Plan,
  away: History,
  today: Date,
  has_happened: fn(Statement) -> Bool,
) {
  safe_through = forecast?.plus_days(-1) else calendar.anniversary(today, 30)
  expect safe_through >= today
  expect not has_happened(statements.replay(plan, away, safe_through))
  if forecast is some(date) { expect has_happened(statements.replay(plan, away, date)) }
}

test "a worker who stays away loses something on the costly date, and nothing sooner" (seed: u64) {
  sample = Sample.new(seed)
  history = sample.history()
  dates = sample.statement_dates()
  for at in 0..dates.size by 5 {
    today = statements.replay(sample.plan, history, dates[at])
    away = history.through(today.as_of)
    expect_first_on(today.absence.costly_on(), sample.plan, away, today.as_of, later => {
      holdings(later, today) != holdings_kept(today, later.as_of)
    })
  }
}

fn count_breaks(statement: Statement) -> Int {
  statement.rows.count(row => row.year.kind == :break_in_service)
}

fn count_suspensions(statement: Statement) -> Int {
  statement.rows.count(row => row.change is some(:suspended(_)))
}

test "each date of a forecast comes true for a worker who stays away" (seed: u64) {
  sample = Sample.new(seed)
  (plan, history, dates) = (sample.plan, sample.history(), sample.statement_dates())
  for at in 0..dates.size by 15 {
    as_of = dates[at]
    today = statements.replay(plan, history, as_of)
    away = history.through(as_of)
    expect statements.replay(plan, away, as_of) == today
    expect_first_on(today.absence.break_on, plan, away, as_of, later => {
      count_breaks(later) > count_breaks(today)
    })

    expect_first_on(today.absence.suspended_on, plan, away, as_of, later => {
      count_suspensions(later) > count_suspensions(today)
    })

    expect_first_on(today.absence.erased_on, plan, away, as_of, later => {
      later.service.kept() < today.service.kept()
        or later.participation.years < today.participation.years
    })

    expect_first_on(today.absence.frozen_on, plan, away, as_of, later => {
      later.frozen.any(share => share.frozen_on > as_of)
    })
  }
}

// Returns the first day, the last, or any between them.
fn day_between(edit rng: random.Rng, first: Date, last: Date) -> Date {
  days = time.days_between(first, last)
  first.plus_days([0, days, rng.below(days + 1)][rng.below(3)]) else panic("it's on the calendar")
}

test "a worker who leaves loses nothing before the date that they were told, or ever" (seed: u64) {
  sample = Sample.new(seed)
  (plan, events, dates) = (sample.plan, sample.events(), sample.statement_dates())
  var rng = random.new(seed)
  for at in 0..dates.size by 5 {
    known = events.filter(event => event.date <= dates[at])
    history = History.new(known)
    if (history.employments.last() else continue).terminated is not none { continue }

    told = statements.replay(plan, history, dates[at])
    far_off = calendar.anniversary(told.as_of, 30)
    left_on = day_between(edit rng, told.as_of, told.full_vesting_due?.plus_days(-1) else far_off)
    warned_of = told.absence.costly_on() else told.absence.costly_if_leaving
    gone = History.new(known + [Event { date: left_on, kind: :termination }])
    later = statements.replay(plan, gone, warned_of?.plus_days(-1) else far_off)
    expect later.service.kept() == told.service.kept() and later.frozen == told.frozen
    expect later.participation.years == told.participation.years
  }
}

// The worker does these hours in one or two records from `first` through `last`.
fn random_work(edit rng: random.Rng, hours: Hours, first: Date, last: Date) -> List<Event> {
  date = day_between(edit rng, first, last)
  if date == last or hours < 100 { return [Event { date, kind: :hours(hours) }] }
  [Event { date, kind: :hours(100) }, Event { date: last, kind: :hours(hours - 100) }]
}

fn expect_all_kept(told: Statement, later: Statement) {
  (had, has) = (holdings(told, told), holdings(later, told))
  expect has.years >= had.years and later.service.erased == told.service.erased
  expect has.years_toward_entry >= had.years_toward_entry
  expect had.eligible_on is none or has.eligible_on == had.eligible_on
  expect has.entries.first_items(had.entries.size) == had.entries
  expect has.percent >= had.percent
  for at, owned in had.owned_by_year { expect has.owned_by_year[at] >= owned }

  // Any new share holds only days that a rehire brought into the plan.
  expect has.frozen.first_items(had.frozen.size) == had.frozen
  if has.frozen.get(had.frozen.size) is some(share) {
    expect not participation.have_earned(told.participation.entries, share, has.frozen)
  }
}

test "more than the hours that were told loses nothing, and just those leave a break" (seed: u64) {
  sample = Sample.new(seed)
  (plan, events, dates) = (sample.plan, sample.events(), sample.statement_dates())
  var rng = random.new(seed)
  for at in 0..dates.size by 10 {
    known = events.filter(event => event.date <= dates[at])
    history = History.new(known)
    told = statements.replay(plan, history, dates[at])
    costly_on = told.absence.costly_on() else continue
    chance = told.absence.to_avoid else panic("a costly date needs a last chance")

    back_on = day_between(edit rng, calendar.day_after(told.as_of), costly_on)
    is_away = history.employments.last()?.terminated is not none
    rehire: List<Event> = if is_away { [Event { date: back_on, kind: :rehire }] } else { [] }
    extras: List<Hours> = [0, 0.01, 2000]
    for extra in extras {
      work = random_work(edit rng, chance.more_than + extra, max(back_on, chance.from), costly_on)
      later = statements.replay(plan, History.new(known + rehire + work), costly_on)
      expect (later.rows.last()?.year.kind == some(:break_in_service)) == (extra == 0)
      if extra == 0 { continue }
      expect_all_kept(told, later)
      if not is_away or back_on >= chance.from { expect later.frozen == told.frozen }
    }
  }
}

test "an early rehire can bring new pension that's frozen before the costly date" {
  // The worker leaves a month before entering, so has nothing to freeze until the rehire.
  plan = Plan { ..cliff_plan(3), breaks: BreakRules { erase_after: 5, freeze_after: 2 } }
  events = [
    on("2020-03-01", :hire),
    on("2020-12-31", :hours(1200)),
    on("2021-05-31", :hours(600)),
    on("2021-05-31", :termination),
    on("2021-10-01", :rehire),
    on("2026-12-31", :hours(501)),
  ]
  told = statement_on(plan, events, "2021-06-30")
  expect told.absence.costly_on() == day("2026-12-31")

  later = statement_on(plan, events, "2026-12-31")
  expect_all_kept(told, later)
  expect later.frozen.map(share => share.frozen_on) == [day("2023-12-31")]
  expect statement_on(plan, events, "2021-10-01").absence.costly_on() == day("2023-12-31")
}
