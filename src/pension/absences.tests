import ./histories { Event }
import ./plans { BreakRules, Step }
import ./samples { cliff_plan, day, graded_plan, on, yearly }
import ./statements

fn absence(plan: Plan, events: [Event], as_of: Str) -> Forecast {
  statements.replay(plan, History.new(events), day(as_of)).absence
}

test "a worker who owns nothing stands to lose it all" {
  expect absence(graded_plan(), yearly([2000, 700]), "2002-12-31") == Forecast {
    break_on: day("2003-12-31"),
    suspended_on: day("2003-12-31"),
    erased_on: day("2007-12-31"),
    frozen_on: day("2007-12-31"),
  }
}

test "breaks already taken count, until the cost has been paid" {
  events = yearly([2000, 2000])
  expect absence(graded_plan(), events, each("2004-06-01", "2007-12-30")).costly_on()
    == day("2007-12-31")
  expect absence(graded_plan(), events, "2007-12-31") == Forecast { break_on: day("2008-12-31") }
}

test "leave puts the date off by a year" {
  events = yearly([2000, 2000]) + [on("2002-12-01", :leave(600))]
  expect absence(graded_plan(), events, "2002-12-31").costly_on() == day("2008-12-31")
}

test "long service puts off an erasure, but not a freeze" {
  found = absence(cliff_plan(10), yearly(List.filled(8, 2000)), "2008-12-31")
  expect found.erased_on == day("2016-12-31") and found.costly_on() == day("2013-12-31")
}

test "a year that counts only toward entry is worth keeping" {
  events = [
    on("2001-07-01", :hire),
    on("2001-12-31", :hours(600)),
    on("2002-05-31", :hours(600)),
    on("2002-05-31", :termination),
  ]
  expect absence(graded_plan(), events, "2002-06-01")
    == Forecast { break_on: day("2003-12-31"), erased_on: day("2007-12-31") }
}

test "no freeze is forecast for a held entry that an erasure would drop first" {
  // The worker qualifies, is away on the entry date, and comes back while service is suspended.
  events = yearly([2000])
    + [on("2001-12-31", :termination), on("2003-01-01", :rehire), on("2003-12-31", :hours(700))]
  freeze_after = each(4, 5, 6)
  plan = Plan { ..graded_plan(), breaks: BreakRules { ..graded_plan().breaks, freeze_after } }
  found = absence(plan, events, "2003-12-31")
  expect found.erased_on == day("2008-12-31")
  expect found.frozen_on == if freeze_after == 4 { day("2007-12-31") } else { none }

  later = statements.replay(plan, History.new(events), day("{2003 + freeze_after}-12-31"))
  expect later.frozen.first()?.frozen_on == found.frozen_on
}

test "no absence is costly with full vesting, nothing to lose, or no rule that takes anything" {
  expect absence(cliff_plan(2), yearly([2000, 2000]), "2002-12-31").costly_on() is none
  expect absence(graded_plan(), yearly([700]), "2001-12-31").costly_on() is none
  expect absence(graded_plan(), [], "2001-12-31") == Forecast {}

  lenient = Plan { ..graded_plan(), breaks: BreakRules { suspend: true } }
  expect absence(lenient, yearly([2000]), "2001-12-31").costly_on() is none
}

test "no absence is costly for a worker whose whole pension is already frozen" {
  // The worker loses everything in 2007, and comes back in 2010 for too short a time to enter
  // again.
  events = yearly([2000]) + [
    on("2002-05-31", :hours(700)),
    on("2002-05-31", :termination),
    on("2010-03-01", :rehire),
    on("2010-07-30", :hours(700)),
    on("2010-07-30", :termination),
  ]
  expect absence(graded_plan(), events, "2010-12-31") == Forecast { break_on: day("2011-12-31") }

  later = statements.replay(graded_plan(), History.new(events), day("2015-12-31"))
  expect later.frozen.map(share => share.frozen_on) == [day("2007-12-31")]
}

test "no absence is costly at the top of a schedule that stops short of 100%" {
  plan = Plan { ..graded_plan(), vesting: [Step { years: 2, percent: 80 }] }
  expect absence(plan, yearly([2000, 2000]), "2002-12-31").costly_on() is none
}

test "a forecast that would run off the calendar is refused" {
  expect absence(
    graded_plan(),
    [on("9997-01-01", :hire)],
    "9997-06-01",
  ) fails calendar.OutsideCalendar {}
}
