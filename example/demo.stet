// Uses the library directly, for a worker who has two years of service and then leaves.
import time { Date }
import /src/pension/histories { Event, History }
import /src/pension/plans { BreakRules, Plan, Step }
import /src/pension/statements

fn main() {
  plan = Plan {
    breaks: BreakRules { suspend: true, erase_after: 5 },
    vesting: [Step { years: 3, percent: 100 }],
  }

  history = History.new([
    Event { date: Date { year: 2020, month: 1, day: 6 }, kind: :hire },
    Event { date: Date { year: 2020, month: 12, day: 31 }, kind: :hours(1900) },
    Event { date: Date { year: 2021, month: 8, day: 31 }, kind: :hours(1250.5) },
    Event { date: Date { year: 2021, month: 8, day: 31 }, kind: :termination },
  ])

  statement = statements.replay(plan, history, Date { year: 2024, month: 6, day: 30 })
  Console.print("{statement.service.suspended} years are suspended")
  if statement.absence.costly_on() is some(date) { Console.print("they'll be lost on {date}") }
  if statement.absence.to_avoid is some(chance) {
    Console.print("unless more than {chance.more_than} hours are worked from {chance.from}")
  }
}
