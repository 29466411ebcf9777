// Short ways to write the plans and histories that tests use.
import time { Date }
import ./histories { Event, EventKind }
import ./plans { BreakRules, Hours, Plan, Step }

pub fn day(text: Str) -> Date { Date.parse(text) else panic("a test's date is valid") }
pub fn on(date: Str, kind: EventKind) -> Event { Event { date: day(date), kind } }

// A worker who is hired as 2001 begins, and works these hours in that year and the following ones.
pub fn yearly(hours: [Hours]) -> List<Event> {
  var events: List<Event> = [on("2001-01-01", :hire)]
  for at, worked in hours { events.push(on("{2001 + at}-12-31", :hours(worked))) }
  events
}

// Vests 20% after two years, and 20% more after each of the next four. It has every break rule.
pub fn graded_plan() -> Plan {
  Plan {
    breaks: BreakRules { suspend: true, erase_after: 5, freeze_after: 5 },
    vesting: List.filled_by(5, at => Step { years: at + 2, percent: 20 * (at + 1) }),
  }
}

// Vests nothing until these years of service, and then everything. It has every break rule.
pub fn cliff_plan(years: Size) -> Plan {
  Plan { ..graded_plan(), vesting: [Step { years, percent: 100 }] }
}
