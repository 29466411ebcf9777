import ./histories { Event }
import ./plans { BreakRules, Step, Thresholds }
import ./random_workers { Sample }
import ./samples {
  cal, cal_rehired, cliff_plan, day, eve, eve_plan, example_plan, full_plan, graded_plan, hal, on,
  statement_on, yearly,
}
import ./statements

fn chance(from: Str, more_than: Hours) -> LastChance { LastChance { from: day(from), more_than } }

test "a worker who owns nothing stands to lose it all" {
  expect statement_on(graded_plan(), yearly([2000, 700]), "2002-12-31").absence == Forecast {
    break_on: day("2003-12-31"),
    suspended_on: day("2003-12-31"),
    erased_on: day("2007-12-31"),
    frozen_on: day("2007-12-31"),
    to_avoid: chance("2007-01-01", 500),
  }
}

test "breaks already taken count, until the cost has been paid" {
  events = yearly([2000, 2000])
  expect statement_on(graded_plan(), events, each("2004-06-01", "2007-12-30")).absence.costly_on()
    == day("2007-12-31")
  expect statement_on(graded_plan(), events, "2007-12-31").absence
    == Forecast { break_on: day("2008-12-31") }
}

test "leave puts the date off by a year" {
  events = yearly([2000, 2000]) + [on("2002-12-01", :leave(600))]
  expect statement_on(graded_plan(), events, "2002-12-31").absence.costly_on() == day("2008-12-31")
}

test "long service puts off an erasure, but not a freeze" {
  found = statement_on(cliff_plan(10), yearly(List.filled(8, 2000)), "2008-12-31").absence
  expect found.erased_on == day("2016-12-31") and found.costly_on() == day("2013-12-31")
}

test "a year that counts only toward entry is worth keeping" {
  events = [
    on("2001-07-01", :hire),
    on("2001-12-31", :hours(600)),
    on("2002-05-31", :hours(600)),
    on("2002-05-31", :termination),
  ]
  expect statement_on(graded_plan(), events, "2002-06-01").absence == Forecast {
    break_on: day("2003-12-31"),
    erased_on: day("2007-12-31"),
    to_avoid: chance("2007-01-01", 500),
  }
}

test "no freeze is forecast for a held entry that an erasure would drop first" {
  // The worker qualifies, is away on the entry date, and comes back while service is suspended.
  events = yearly([2000])
    + [on("2001-12-31", :termination), on("2003-01-01", :rehire), on("2003-12-31", :hours(700))]
  freeze_after = each(4, 5, 6)
  plan = Plan { ..graded_plan(), breaks: BreakRules { ..graded_plan().breaks, freeze_after } }
  found = statement_on(plan, events, "2003-12-31").absence
  expect found.erased_on == day("2008-12-31")
  expect found.frozen_on == if freeze_after == 4 { day("2007-12-31") } else { none }

  later = statement_on(plan, events, "{2003 + freeze_after}-12-31")
  expect later.frozen.first()?.frozen_on == found.frozen_on
}

test "no absence is costly with full vesting, nothing to lose, or no rule that takes anything" {
  expect statement_on(cliff_plan(2), yearly([2000, 2000]), "2002-12-31").absence.costly_on() is none
  expect statement_on(graded_plan(), yearly([700]), "2001-12-31").absence.costly_on() is none
  expect statement_on(graded_plan(), [], "2001-12-31").absence == Forecast {}

  lenient = Plan { ..graded_plan(), breaks: BreakRules { suspend: true } }
  expect statement_on(lenient, yearly([2000]), "2001-12-31").absence.costly_on() is none
}

test "no absence is costly for a worker whose whole pension is already frozen" {
  // The worker loses everything in 2007, and comes back in 2010 for too short a time to enter
  // again.
  events = yearly([2000]) + [
    on("2002-05-31", :hours(700)),
    on("2002-05-31", :termination),
    on("2010-03-01", :rehire),
    on("2010-07-30", :hours(700)),
    on("2010-07-30", :termination),
  ]
  expect statement_on(graded_plan(), events, "2010-12-31").absence
    == Forecast { break_on: day("2011-12-31") }

  later = statement_on(graded_plan(), events, "2015-12-31")
  expect later.frozen.map(share => share.frozen_on) == [day("2007-12-31")]
}

test "no absence is costly at the top of a schedule that stops short of 100%" {
  plan = Plan { ..graded_plan(), vesting: [Step { years: 2, percent: 80 }] }
  expect statement_on(plan, yearly([2000, 2000]), "2002-12-31").absence.costly_on() is none
}

test "a forecast that would run off the calendar is refused" {
  events = [on("9997-01-01", :hire)]
  expect statement_on(graded_plan(), events, "9997-06-01") fails calendar.OutsideCalendar {}
}

test "the last chance begins with the costly year, or tomorrow if that's later" {
  (as_of, from) = each(
    ("2020-06-30", "2022-01-01"),
    ("2021-12-31", "2022-01-01"),
    ("2022-01-01", "2022-01-02"),
    ("2022-06-30", "2022-07-01"),
    ("2022-12-30", "2022-12-31"),  // One day is too few, and Cal would need a rehire.
  )
  found = statement_on(example_plan(), cal(), as_of).absence
  expect found.costly_on() == day("2022-12-31") and found.to_avoid == chance(from, 500)
}

// Returns the statement for the end of 2022, with these hours on its last day.
fn after_working(hours: Hours, events: [Event]) -> statements.Statement {
  statement_on(example_plan(), events + [on("2022-12-31", :hours(hours))], "2022-12-31")
}

test "the hours to exceed allow for those already worked" {
  expect statement_on(example_plan(), cal_rehired(), "2022-11-15").absence.to_avoid
    == chance("2022-11-16", 319.5)
  expect after_working(319.5, cal_rehired()).rows.last()?.change == some(:erased(1))

  saved = after_working(319.51, cal_rehired())
  expect saved.service.erased == 0 and saved.absence.costly_on() == day("2027-12-31")
  expect saved.absence.to_avoid == chance("2027-01-01", 500)
}

test "the hours to exceed allow for a leave that the year's row doesn't show yet" {
  events = cal_rehired() + [on("2022-11-16", :leave(200))]
  told = statement_on(example_plan(), events, "2022-11-30")
  expect told.rows.last()?.year.leave == some(0)
  expect told.absence.to_avoid == chance("2022-12-01", 119.5)
  expect after_working(119.5, events).rows.last()?.year.kind == some(:break_in_service)

  saved = after_working(119.51, events)
  expect saved.rows.last()?.year.kind == some(:protected) and saved.service.erased == 0
}

test "the hours to exceed allow for a leave from the year before" {
  found = statement_on(eve_plan(), eve(), "2022-05-31").absence
  expect found.costly_on() == day("2023-06-30") and found.to_avoid == chance("2022-07-01", 135)
}

test "a leave lowers the hours to exceed only once it has begun, and only up to the cap" {
  plan = Plan { ..example_plan(), hours: Thresholds { leave_cap: 100 } }
  events = cal_rehired() + [on("2022-11-16", :leave(900)), on("2022-11-17", :leave(19.5))]
  expect statement_on(plan, events, "2022-11-15").absence.to_avoid == chance("2022-11-16", 319.5)
  expect statement_on(plan, events, "2022-11-17").absence.to_avoid == chance("2022-11-18", 200)
}

test "the hours to exceed may be none at all" {
  events = cal_rehired() + [on("2022-11-16", :leave(319.5))]
  expect statement_on(example_plan(), events, "2022-11-30").absence.to_avoid
    == chance("2022-12-01", 0)
}

test "a worker who is employed reaches the retirement date, and is told the cost of leaving" {
  expect statement_on(full_plan(), hal(), "2023-03-14").absence == Forecast {
    break_on: day("2023-12-31"),
    suspended_on: day("2023-12-31"),
    costly_if_leaving: day("2027-12-31"),
  }

  expect statement_on(full_plan(), hal(), "2023-03-15").absence.costly_if_leaving is none
}

test "a retirement date that comes too late leaves the costly date and its last chance" {
  found = statement_on(full_plan(7), hal(), "2026-01-03").absence
  expect found.costly_on() == day("2027-12-31") and found.to_avoid == chance("2027-01-01", 500)
  expect found.costly_if_leaving is none
}

test "a retirement date on the costly date is in time, and one on the next day isn't" {
  (born, is_in_time) = each(("1962-12-31", true), ("1963-01-01", false))
  found = statement_on(full_plan(), [on(born, :birth)] + hal()[1..], "2023-03-14").absence
  expect found.costly_on() == if is_in_time { none } else { day("2027-12-31") }
  expect found.costly_if_leaving == if is_in_time { day("2027-12-31") } else { none }
}

test "leaving isn't costly for a worker who would lose nothing anyway" {
  plan = Plan { ..full_plan(), vesting: [Step { years: 2, percent: 100 }] }
  found = statement_on(plan, hal(), "2023-03-14").absence
  expect found.costly_on() is none and found.costly_if_leaving is none
}

test "service that the retirement date saves from erasure is forecast to be suspended" {
  plan = Plan { ..full_plan(), breaks: BreakRules { suspend: true, erase_after: 1 } }
  expect statement_on(plan, hal()[..3] + [on("2022-12-31", :hours(600))], "2023-03-14").absence
    == Forecast {
      break_on: day("2023-12-31"),
      suspended_on: day("2023-12-31"),
      costly_if_leaving: day("2023-12-31"),
    }
}

test "the soonest erasure is the one that's forecast without full vesting, or else the next break" (
  seed: u64,
) {
  sample = Sample.new(seed)
  (plan, history, dates) = (sample.plan, sample.history(), sample.statement_dates())
  if plan.breaks.erase_after is none { return }
  for at in 0..dates.size by 3 {
    told = statements.replay(plan, history, dates[at])
    if told.service.percent > 0 or told.participation.years == 0 { continue }

    plain = statements.replay(plan.without_full_vesting(), history, dates[at]).absence
    expect told.absence.soonest_erasure(plan, told.rows, told.as_of)
      == (plain.erased_on else plain.break_on).map(
        date => calendar.year_of(date, plan.year_start_month)
      )
  }
}
