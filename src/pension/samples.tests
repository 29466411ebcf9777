// Short ways to write the plans and histories that tests use.
import time { Date }
import ./histories { Event, EventKind }

pub fn day(text: Str) -> Date { Date.parse(text) else panic("a test's date is valid") }
pub fn on(date: Str, kind: EventKind) -> Event { Event { date: day(date), kind } }
