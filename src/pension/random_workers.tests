// Makes up plans, and working lives that are long enough to meet every rule.
import random
import time { Date }
import ./histories { Event, History }
import ./plans { BreakCount, BreakRules, EntryDates, EntryRules, Hours, Plan, Step, Thresholds }

// A hire or a leave is on the first of its month, and hours or a termination on the last.
pub data WorkMonth { is_employed: Bool, worked: Hours = 0, leave: Hours = 0 }
pub data Sample { plan: Plan, months: List<WorkMonth> }

// Months are numbered from January 2001.
pub fn first_day(month: Int) -> Date {
  Date { year: 2001 + month / 12, month: month % 12 + 1, day: 1 }
}

pub fn last_day(month: Int) -> Date { first_day(month).year_month().last_day() }

// Several of these add up to exactly 500 or 1,000.
const monthly_hours: List<Hours> = [0, 25, 50, 62.5, 100, 125, 200, 250]
const leave_hours: List<Hours> = [100, 250, 500, 2000]

pub fn Sample.new(seed: u64) -> Sample {
  var rng = random.new(seed), months = List<WorkMonth>()
  while months.size < 300 {
    is_employed = rng.below(5) < 3
    worked = monthly_hours[rng.below(monthly_hours.size)]
    longest = [6, 30, 90][rng.below(3)]
    for _ in 0..=rng.below(longest) {
      leave = if rng.below(15) == 0 { leave_hours[rng.below(leave_hours.size)] } else { 0 }
      months.push(
        if is_employed {
          WorkMonth { is_employed, worked, leave }
        } else {
          WorkMonth { is_employed }
        }
      )
    }
  }

  Sample { plan: random_plan(edit rng), months }
}

fn random_plan(edit rng: random.Rng) -> Plan {
  first_step = rng.below(8)
  Plan {
    year_start_month: rng.below(12) + 1,
    hours: Thresholds {
      break_at_most: if rng.below(4) == 0 { 750 } else { 500 },
      leave_cap: if rng.below(4) == 0 { 2000 } else { 501 },
    },
    entry: EntryRules {
      years: rng.below(3),
      dates: EntryDates.all[rng.below(EntryDates.all.size)],
    },
    breaks: BreakRules {
      suspend: rng.below(3) > 0,
      erase_after: random_count(edit rng),
      freeze_after: random_count(edit rng),
    },
    vesting: [
      Step { years: first_step, percent: 30 },
      Step { years: first_step + 1, percent: 60 },
      Step { years: first_step + 4, percent: 100 },
    ],
  }
}

fn random_count(edit rng: random.Rng) -> BreakCount? { BreakCount.of(rng.below(6)) }

pub fn Sample.history(self) -> History {
  var events = List<Event>(), was_employed = false
  for at, month in @months {
    if month.is_employed and not was_employed {
      events.push(Event { date: first_day(at), kind: :hire })
    }

    if was_employed and not month.is_employed {
      events.push(Event { date: last_day(at - 1), kind: :termination })
    }

    if month.leave > 0 {
      events.push(Event { date: first_day(at), kind: :leave(month.leave) })
    }

    if month.worked > 0 {
      events.push(Event { date: last_day(at), kind: :hours(month.worked) })
    }

    was_employed = month.is_employed
  }

  History.new(events)
}
