// The rules that compare one day's statement with a later day's.
import time { Date }
import ./calendar
import ./histories { History }
import ./plans { Plan }
import ./random_workers { Sample }
import ./statements { Statement }
import ./vesting { FrozenShare }

fn entry_dates(statement: Statement) -> List<Date> {
  statement.participation.entries.filter(entry => entry.status == :entered).map(entry => entry.date)
}

test "no later statement takes back a percentage or an entry date" (seed: u64) {
  sample = Sample.new(seed)
  history = sample.history()
  var earlier = statements.replay(sample.plan, history, sample.days[0].date)
  for as_of in sample.statement_dates() {
    later = statements.replay(sample.plan, history, as_of)
    for row in earlier.rows {
      earned_on = row.year.period.first
      expect later.percent_owned(earned_on) >= earlier.percent_owned(earned_on)
    }

    kept = entry_dates(earlier)
    expect entry_dates(later).first_items(kept.size) == kept
    for date in entry_dates(later) { expect sample.is_employed_on(date) }

    earlier = later
  }
}

// Everything that a worker could lose for good. An entry's status isn't here, since a held one
// can be released.
data Holdings {
  years: Int,
  percent: Int,
  frozen: List<FrozenShare>,
  owned_by_year: List<Int>,
  years_toward_entry: Int,
  eligible_on: Date?,
  entries: List<(Date, Date?)>,
}

// Returns what a statement leaves the worker of the pension that they have earned by today.
fn holdings(statement: Statement, today: Statement) -> Holdings {
  member = statement.participation
  Holdings {
    years: statement.service.kept(),
    percent: statement.service.percent,
    frozen: statement.frozen,
    owned_by_year: today.rows.map(row => Int(statement.percent_owned(row.year.period.first))),
    years_toward_entry: member.years,
    eligible_on: member.eligible_on,
    entries: member.entries.map(entry => (entry.date, entry.through)),
  }
}

// Checks that something first shows in a statement on the date that was forecast, or never does.
fn expect_first_on(
  forecast: Date?,
  plan: Plan,
  away: History,
  today: Date,
  has_happened: fn(Statement) -> Bool,
) {
  safe_through = forecast?.plus_days(-1) else calendar.anniversary(today, 30)
  expect safe_through >= today
  expect not has_happened(statements.replay(plan, away, safe_through))
  if forecast is some(day) { expect has_happened(statements.replay(plan, away, day)) }
}

test "a worker who stays away loses something on the costly date, and nothing sooner" (seed: u64) {
  sample = Sample.new(seed)
  history = sample.history()
  dates = sample.statement_dates()
  for at in 0..dates.size by 5 {
    today = statements.replay(sample.plan, history, dates[at])
    away = history.through(today.as_of)
    expect_first_on(today.absence.costly_on(), sample.plan, away, today.as_of, later => {
      holdings(later, today) != holdings(today, today)
    })
  }
}

fn count_breaks(statement: Statement) -> Int {
  statement.rows.count(row => row.year.kind == :break_in_service)
}

fn count_suspensions(statement: Statement) -> Int {
  statement.rows.count(row => row.change is some(:suspended(_)))
}

test "each date of a forecast comes true for a worker who stays away" (seed: u64) {
  sample = Sample.new(seed)
  (plan, history, dates) = (sample.plan, sample.history(), sample.statement_dates())
  for at in 0..dates.size by 15 {
    as_of = dates[at]
    today = statements.replay(plan, history, as_of)
    away = history.through(as_of)
    expect statements.replay(plan, away, as_of) == today
    expect_first_on(today.absence.break_on, plan, away, as_of, later => {
      count_breaks(later) > count_breaks(today)
    })

    expect_first_on(today.absence.suspended_on, plan, away, as_of, later => {
      count_suspensions(later) > count_suspensions(today)
    })

    expect_first_on(today.absence.erased_on, plan, away, as_of, later => {
      later.service.kept() < today.service.kept()
        or later.participation.years < today.participation.years
    })

    expect_first_on(today.absence.frozen_on, plan, away, as_of, later => {
      later.frozen.any(share => share.frozen_on > as_of)
    })
  }
}
