// The rules that compare one day's statement with a later day's.
import time { Date }
import ./calendar
import ./random_workers { Sample, first_day, last_day }
import ./statements { Statement }

fn entry_dates(statement: Statement) -> List<Date> {
  statement.participation.entries.filter(entry => entry.status == :entered).map(entry => entry.date)
}

test "no later statement takes back a percentage or an entry date" (seed: u64) {
  sample = Sample.new(seed)
  history = sample.history()
  var earlier = statements.replay(sample.plan, history, first_day(0))
  for month in 0..sample.months.size {
    later = statements.replay(sample.plan, history, last_day(month))
    for row in earlier.rows {
      earned_on = row.year.period.first
      expect later.percent_owned(earned_on) >= earlier.percent_owned(earned_on)
    }

    kept = entry_dates(earlier)
    expect entry_dates(later).first_items(kept.size) == kept
    for date in entry_dates(later) {
      expect sample.months[first_day(0).months_until(date)].is_employed
    }

    earlier = later
  }
}

// Everything that a worker could lose for good.
fn holdings(statement: Statement) -> (Int, Int, Int) {
  (statement.service.kept(), statement.participation.years, statement.frozen.size)
}

test "a worker who stays away loses something on the costly date, and nothing sooner" (seed: u64) {
  sample = Sample.new(seed)
  history = sample.history()
  for month in 0..sample.months.size by 5 {
    today = statements.replay(sample.plan, history, last_day(month))
    away = history.through(today.as_of)
    costly_on = today.absence.costly_on()
    safe_through = costly_on?.plus_days(-1) else calendar.anniversary(today.as_of, 30)
    expect holdings(statements.replay(sample.plan, away, safe_through)) == holdings(today)
    if costly_on is some(day) {
      expect holdings(statements.replay(sample.plan, away, day)) != holdings(today)
    }
  }
}
