// The rules for a plan whose vesting schedule changes.
import ./freezes { FrozenShare }
import ./histories { Event, EventKind, History }
import ./plans { FullVestingRules, Plan, Schedule, Step, VestingChange }
import ./random_workers { Sample }
import ./samples {
  amended_plan, ann, back_for_a_day, bob, day, on, statement_on, twice_amended_plan,
}
import ./statements { Statement }
import ./vesting { Service }

fn percents(statement: Statement) -> List<Int> {
  statement.rows.map(row => Int(row.service.percent))
}

fn step(years: Size, percent: plans.Percent) -> Step { Step { years, percent } }

// The amended plan, with other steps before and after its change in 2007.
fn changing(before: Schedule, after: Schedule) -> Plan {
  vesting_changes = [VestingChange { from: day("2007-01-01"), vesting: after }]
  Plan { ..amended_plan(), vesting: before, vesting_changes }
}

test "a worker moves on their first day of work after a change, and their forecast with them" {
  events = ann() + [on("2007-01-31", :hours(160))]
  before = statement_on(amended_plan(), events, "2007-01-30")
  expect before.service.percent == 0 and before.absence.erased_on == day("2011-12-31")
  expect before.schedule_from is none

  after = statement_on(amended_plan(), events, "2007-01-31")
  expect percents(after) == [0, 0, 0, 40] and after.schedule_from == day("2007-01-01")
  expect after.absence.frozen_on == day("2011-12-31") and after.absence.erased_on is none
}

test "later years of service climb the new steps" {
  events = ann() + [
    on("2007-01-31", :hours(160)),
    on("2007-12-31", :hours(1840)),
    on("2008-12-31", :hours(2000)),
  ]
  expect percents(statement_on(amended_plan(), events, "2008-12-31")) == [0, 0, 0, 60, 80]
}

test "any work moves a worker with their suspended years, but no hours or a leave doesn't" {
  (kind, percent) = each((EventKind.hours(0), 0), (:leave(960), 0), (:hours(0.01), 40))
  statement = statement_on(amended_plan(), ann() + [on("2007-01-31", kind)], "2007-12-31")
  expect statement.service.percent == percent
  expect statement.schedule_from == if percent == 0 { none } else { day("2007-01-01") }
  expect statement.service.suspended == if kind is :leave(_) { 0 } else { 3 }
}

test "a change does nothing for a worker who has left, or is only rehired" {
  events = bob() + each(List<Event>(), [on("2007-12-03", :rehire)])
  statement = statement_on(amended_plan(), events, "2008-06-30")
  expect statement
    == statement_on(Plan { ..amended_plan(), vesting_changes: [] }, events, "2008-06-30")
  expect statement.service.percent == 0 and statement.service.erased == 2
}

test "a move in the year of an erasure stops it, and raises what's frozen" {
  statement = statement_on(
    amended_plan(),
    bob() + back_for_a_day(each("2007-12-03", "2007-12-31")),
    "2008-06-30",
  )
  expect statement.service == Service { suspended: 2, breaks_in_a_row: 5, percent: 20 }
  expect statement.frozen
    == [FrozenShare { earned_before: day("2003-01-01"), percent: 20, frozen_on: day("2007-12-31") }]
}

test "a move brings back no erased year, and raises no frozen share" {
  events = bob()
    + [on("2008-01-07", :rehire), on("2008-12-31", :hours(2000)), on("2009-12-31", :hours(2000))]
  statement = statement_on(amended_plan(), events, "2009-12-31")
  expect statement.service == Service { counted: 2, erased: 2, percent: 20 }
  expect statement.percent_owned(day("2002-12-31")) == 0
  expect statement.percent_owned(day("2003-01-01")) == 20
}

fn gus() -> List<Event> {
  [
    on("1970-01-01", :birth),
    on("2005-01-03", :hire),
    on("2005-12-31", :hours(2000)),
    on("2005-12-31", :termination),
  ] + back_for_a_day("2010-03-01")
}

test "a worker moves straight to the schedule that's in force" {
  plan = twice_amended_plan([step(1, 50), step(2, 100)])
  away = statement_on(plan, gus(), "2010-02-28")
  expect away.service.percent == 0 and away.absence.costly_on() == day("2010-12-31")

  back = statement_on(plan, gus(), "2010-03-01")
  expect back.service.percent == 50 and back.absence.costly_on() is none
  expect back.schedule_from == day("2010-01-01")
}

test "a schedule that a worker was never on gives them nothing" {
  plan = twice_amended_plan([step(5, 100)])
  events = ann() + [on("2010-03-01", :hours(8))]
  expect statement_on(plan, events, "2010-03-01").service.percent == 0
}

test "a schedule that gives less takes nothing away, and the old one gives no more" {
  plan = changing(samples.graded_plan().vesting, [step(6, 100)])
  events = ann() + [2007, 2008, 2009].map(year => on("{year}-12-31", :hours(2000)))
  expect percents(statement_on(plan, events, "2009-12-31")) == [0, 20, 40, 40, 40, 100]

  // What they kept still stops an erasure, and is what a long absence freezes.
  gone = statement_on(plan, ann() + [on("2007-01-31", :hours(8))], "2020-12-31")
  expect gone.service.erased == 0 and gone.frozen.map(share => share.percent) == [40]
}

test "a change that's added from a past date can lower a percentage, and its step is lower still" {
  lu = [
    on("1970-01-01", :birth),
    on("2005-01-03", :hire),
    on("2005-12-31", :hours(2000)),
    on("2006-12-31", :hours(2000)),
    on("2007-06-30", :hours(1000)),
  ]
  expect statement_on(samples.example_plan(), lu, "2007-06-30").service.percent == 40

  plan = changing(samples.example_plan().vesting, [step(5, 100)])
  statement = statement_on(plan, lu, "2007-06-30")
  expect statement.service == Service { counted: 3, percent: 20 }
  expect plan.percent_for(3, statement.schedule_from) == 0 and plan.percent_for(3) == 40
}

test "a worker starts on the schedule of their first hire, which lowers no percentage" {
  plan = changing([step(0, 50)], [step(0, 10), step(3, 100)])
  (hired, percent) = each(("2006-12-31", 50), ("2007-01-01", 10))
  events = [on("1970-01-01", :birth), on(hired, :hire)]
  expect statement_on(plan, events, "2006-12-30").service.percent == 10
  expect statement_on(plan, events, "2007-06-30").service.percent == percent
}

test "a first hire needs no hours to put a worker on a later schedule" {
  dee = [on("1970-01-01", :birth)]
  expect statement_on(amended_plan(), dee + [on("2007-01-01", :hire)], "2007-01-01").schedule_from
    == day("2007-01-01")
  expect statement_on(amended_plan(), dee + [on("2006-12-31", :hire)], "2007-01-01").schedule_from
    is none
  expect statement_on(amended_plan(), dee + [on("2007-01-02", :hire)], "2007-01-01").schedule_from
    is none
}

test "only a higher step of the worker's own schedule makes a freeze" {
  (short, full) = ([step(2, 80)], [step(2, 80), step(4, 100)])
  (before, after, stays, moves) = each((short[..], full[..], 0, 1), (full[..], short[..], 1, 0))
  plan = changing(copy before, copy after)
  expect statement_on(plan, bob(), "2007-12-31").frozen.size == stays
  expect statement_on(plan, bob() + back_for_a_day("2007-12-03"), "2007-12-31").frozen.size == moves

  // A move after the fifth break neither adds a share nor takes one away.
  expect statement_on(plan, bob() + back_for_a_day("2008-01-01"), "2020-12-31").frozen.size == stays
}

test "a move that stops an erasure keeps a held entry, and the share that was frozen of it" {
  plan = Plan {
    ..samples.graded_plan(),
    breaks: plans.BreakRules { suspend: true, erase_after: 5, freeze_after: 3 },
    vesting_changes: [VestingChange { from: day("2008-01-01"), vesting: [step(1, 50)] }],
  }

  held = samples.yearly([2000])
    + [on("2001-12-31", :termination), on("2003-01-01", :rehire), on("2003-12-31", :hours(700))]
  frozen = statement_on(plan, held, "2007-12-31").frozen
  expect frozen.map(share => (share.frozen_on, share.percent)) == [(day("2006-12-31"), 0)]
  expect statement_on(plan, held, "2008-12-31").frozen == []
  expect statement_on(plan, held + [on("2008-06-02", :hours(8))], "2008-12-31").frozen == frozen
}

test "full vesting gives 100% before a move and after it" {
  plan = Plan { ..amended_plan(), full_vesting: FullVestingRules { disability: true } }
  (disabled_on, owned) = each(("2006-06-01", [0, 0, 100, 100]), ("2007-06-01", [0, 0, 0, 100]))
  events = ann() + [on("2007-01-31", :hours(160)), on(disabled_on, :disability)]
  expect percents(statement_on(plan, events, "2007-12-31")) == owned
}

test "once a worker is hired, a later schedule than theirs changes nothing" (seed: u64) {
  sample = Sample.new(seed)
  (plan, history, dates) = (sample.plan, sample.history(), sample.statement_dates())
  if plan.vesting_changes.is_empty() { return }
  for at in 0..dates.size by 3 {
    statement = statements.replay(plan, history, dates[at])
    if statement.rows.is_empty() { continue }

    vesting_changes = plan.vesting_changes.filter(
      change => statement.schedule_from is some(from) and change.from <= from
    )
    without_later = Plan { ..plan, vesting_changes }
    expect statements.replay(without_later, history, dates[at]) == statement
  }
}

test "a change earns no year of service, and alters no year that ended before it" (seed: u64) {
  sample = Sample.new(seed)
  (plan, history) = (sample.plan, sample.history())
  as_of = sample.statement_dates().last() else return
  amended = statements.replay(plan, history, as_of)
  for at, change in plan.vesting_changes {
    earlier = Plan { ..plan, vesting_changes: copy plan.vesting_changes[..at] }
    plain = statements.replay(earlier, history, as_of)
    expect amended.rows.map(row => row.year) == plain.rows.map(row => row.year)
    expect amended.service.kept() + amended.service.erased
      == plain.service.kept() + plain.service.erased
    expect amended.rows.filter(row => row.year.period.last < change.from)
      == plain.rows.filter(row => row.year.period.last < change.from)

    eve = change.from.plus_days(-1) else panic("it's on the calendar")
    until_then = statements.replay(plan, history, eve)
    expect until_then.rows.is_empty() or until_then == statements.replay(earlier, history, eve)
  }
}
