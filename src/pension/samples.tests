// Short ways to write the plans, histories and statements that tests use.
import time { Date }
import ./histories { Event, EventKind, History }
import ./plans {
  BreakRules, EntryRules, FullVestingRules, Hours, Plan, Schedule, Step, Thresholds, VestingChange,
}
import ./statements { Statement }

pub fn day(text: Str) -> Date { Date.parse(text) else panic("a test's date is valid") }
pub fn on(date: Str, kind: EventKind) -> Event { Event { date: day(date), kind } }

pub fn statement_on(plan: Plan, events: [Event], as_of: Str) -> Statement {
  statements.replay(plan, History.new(events), day(as_of))
}

// A worker who is hired as 2001 begins, and works these hours in that year and the following ones.
pub fn yearly(hours: [Hours]) -> List<Event> {
  var events: List<Event> = [on("2001-01-01", :hire)]
  for at, worked in hours { events.push(on("{2001 + at}-12-31", :hours(worked))) }
  events
}

// Returns that worker's statement under the graded plan, as the last of those years ends.
pub fn after_years(hours: [Hours]) -> Statement {
  statement_on(graded_plan(), yearly(hours), "{2000 + hours.size}-12-31")
}

// The worker of `yearly`, with a birth for a plan that needs one.
pub fn born_on(date: Str, hours: [Hours]) -> List<Event> { [on(date, :birth)] + yearly(hours) }

// Vests 20% after two years, and 20% more after each of the next four. It has every break rule.
pub fn graded_plan() -> Plan {
  Plan {
    breaks: BreakRules { suspend: true, erase_after: 5, freeze_after: 5 },
    vesting: List.filled_by(5, at => Step { years: at + 2, percent: 20 * (at + 1) }),
  }
}

// Vests nothing until these years of service, and then everything. It has every break rule.
pub fn cliff_plan(years: Size) -> Plan {
  Plan { ..graded_plan(), vesting: [Step { years, percent: 100 }] }
}

// The same as example/plan.json.
pub fn example_plan() -> Plan { Plan { ..graded_plan(), entry: EntryRules { age: 21 } } }

// The example's plan, with full vesting at 65, and for disability and death.
pub fn full_plan(years_from_hire: Size? = none) -> Plan {
  full_vesting = FullVestingRules {
    retirement_age: 65,
    years_from_hire,
    disability: true,
    death: true,
  }

  Plan { ..example_plan(), full_vesting }
}

// The example's plan, but with a five-year cliff until its own steps take over in 2007.
pub fn amended_plan() -> Plan {
  Plan {
    ..example_plan(),
    vesting: cliff_plan(5).vesting,
    vesting_changes: [VestingChange { from: day("2007-01-01"), vesting: example_plan().vesting }],
  }
}

// The same, with a second change in 2010.
pub fn twice_amended_plan(vesting: Schedule) -> Plan {
  second = VestingChange { from: day("2010-01-01"), vesting }
  Plan { ..amended_plan(), vesting_changes: amended_plan().vesting_changes + [second] }
}

// Hal has two years of service, and turns 65 on 2023-03-15.
pub fn hal() -> List<Event> {
  [
    on("1958-03-15", :birth),
    on("2021-01-04", :hire),
    on("2021-12-31", :hours(1800)),
    on("2022-12-31", :hours(1800)),
  ]
}

// Cal leaves with one year of service, which the example's plan erases on 2022-12-31.
pub fn cal() -> List<Event> {
  [
    on("1990-05-05", :birth),
    on("2016-01-04", :hire),
    on("2016-12-31", :hours(1900)),
    on("2017-05-31", :hours(800)),
    on("2017-05-31", :termination),
  ]
}

pub fn cal_rehired() -> List<Event> {
  cal() + [on("2022-10-17", :rehire), on("2022-11-15", :hours(180.5))]
}

// Jo dies at work, with two years of service.
pub fn jo() -> List<Event> {
  [
    on("1980-02-01", :birth),
    on("2020-01-06", :hire),
    on("2020-12-31", :hours(2000)),
    on("2021-12-31", :hours(2000)),
    on("2022-04-20", :hours(600)),
    on("2022-04-20", :death),
  ]
}

// Eve owns half of her pension, and begins a leave that her second year has no need for.
pub fn eve() -> List<Event> {
  [
    on("2020-07-01", :hire),
    on("2021-06-30", :hours(2000)),
    on("2022-04-29", :hours(1700)),
    on("2022-05-02", :leave(300)),
  ]
}

pub fn eve_plan() -> Plan {
  Plan {
    year_start_month: 7,
    hours: Thresholds { break_at_most: 435 },
    breaks: BreakRules { freeze_after: 1 },
    vesting: [Step { years: 2, percent: 50 }, Step { years: 3, percent: 100 }],
  }
}

// Ann has three years of service when the amended plan's schedule changes.
pub fn ann() -> List<Event> {
  [on("1970-01-01", :birth), on("2004-01-05", :hire)]
    + [2004, 2005, 2006].map(year => on("{year}-12-31", :hours(2000)))
}

// Bob leaves with two years of service, which the amended plan erases on 2007-12-31.
pub fn bob() -> List<Event> {
  [
    on("1970-01-01", :birth),
    on("2001-01-08", :hire),
    on("2001-12-31", :hours(2000)),
    on("2002-12-31", :hours(2000)),
    on("2002-12-31", :termination),
  ]
}

pub fn back_for_a_day(date: Str) -> List<Event> { [on(date, :rehire), on(date, :hours(8))] }
