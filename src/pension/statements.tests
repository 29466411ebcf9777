import ./plans { BreakCount, BreakRules, EntryRules, Hours, Step }
import ./random_workers { Sample }
import ./samples {
  after_years, born_on, cal, day, example_plan, full_plan, graded_plan, hal, jo, on, statement_on,
  yearly,
}

test "each long absence leaves what came before it at its own percentage" {
  statement = after_years([2000, 2000, 0, 0, 0, 0, 0, 2000, 0, 0, 0, 0, 0, 0, 2000])
  expect statement.frozen == [
    FrozenShare { earned_before: day("2003-01-01"), percent: 20, frozen_on: day("2007-12-31") },
    FrozenShare { earned_before: day("2009-01-01"), percent: 40, frozen_on: day("2013-12-31") },
  ]
  expect ["2002-12-31", "2003-01-01", "2008-12-31", "2015-06-01"].map(
    date => statement.percent_owned(day(date))
  ) == [20, 40, 40, 60]
}

test "after four breaks, later service still raises the earlier percentage" {
  expect after_years([2000, 2000, 0, 0, 0, 0, 2000]).percent_owned(day("2002-06-01")) == 40
}

test "nothing is frozen for a worker who owns it all, never entered, or has had only breaks" {
  expect after_years([2000, 2000, 2000, 2000, 2000, 2000, 0, 0, 0, 0, 0]).frozen == []
  expect after_years([700, 0, 0, 0, 0, 0]).frozen == []
  expect after_years([0, 0, 0, 0, 0]).frozen == []
}

test "a second absence freezes even one day in the plan that the first left out" {
  (terminated, shares) = each(("2002-12-31", 1), ("2003-01-01", 2))
  events = yearly([2000, 700])
    + [on(terminated, :termination), on("2010-03-01", :rehire), on("2010-07-30", :hours(700))]
  expect statement_on(graded_plan(), events, "2015-12-31").frozen.size == shares
}

test "the open year after a freeze doesn't freeze again" {
  expect statement_on(graded_plan(), yearly([2000, 2000]), "2008-06-01").frozen.size == 1
}

test "a leave can put off a freeze, which then covers more of the pension" {
  leave: List<histories.Event> = [on("2003-03-01", :leave(960))]
  (leaves, earned_before, frozen_on) = each(
    (List<histories.Event>(), day("2003-01-01"), day("2007-12-31")),
    (leave, day("2004-01-01"), day("2008-12-31")),
  )
  mo = born_on("1970-01-01", [2000, 2000]) + leaves + [
    on("2003-04-01", :hours(300)),
    on("2003-04-01", :termination),
    on("2010-01-04", :rehire),
    on("2010-12-31", :hours(2000)),
  ]
  statement = statement_on(example_plan(), mo, "2010-12-31")
  expect statement.frozen == [FrozenShare { earned_before, percent: 20, frozen_on }]
  expect statement.service.percent == 40
}

// Nan begins two leaves in her second year, is away for five more, and comes back for 2008.
fn nan_after(first_leave: Hours, second_leave: Hours) -> Statement {
  nan = born_on("1970-01-01", [2000, 200]) + [
    on("2002-03-01", :leave(first_leave)),
    on("2002-09-02", :leave(second_leave)),
    on("2002-12-31", :termination),
    on("2008-01-07", :rehire),
    on("2008-12-31", :hours(2000)),
  ]
  statement_on(example_plan(), nan, "2008-12-31")
}

test "the order of two leaves in a year can decide an erasure" {
  kept = nan_after(350, 960)
  expect kept.service == Service { counted: 2, percent: 20 } and kept.frozen == []
  expect kept.participation.entries.last()
    == Entry { date: day("2008-01-07"), through: none, status: :entered }

  lost = nan_after(960, 350)
  expect lost.service == Service { counted: 1, erased: 1, percent: 0 }
  expect lost.rows.first_where(row => row.change == some(:erased(1)))?.year.period.last
    == day("2007-12-31")
  expect lost.participation.entries.last()
    == Entry { date: day("2009-07-01"), through: none, status: :upcoming }
}

test "a worker who hasn't been hired has no service" {
  expect after_years([]).rows == [] and after_years([]).service == Service { percent: 0 }
}

test "only a rule that could act before an upcoming entry can delay it" {
  // The worker comes of age as 2005 begins, after three years that could be breaks.
  events = yearly([2000]) + [on("1984-01-01", :birth)]
  (breaks, years, could_delay) = each(
    (BreakRules {}, 1, false),
    (BreakRules { suspend: true }, 1, true),
    (BreakRules { suspend: true }, 0, false),
    (BreakRules { erase_after: 3 }, 1, true),
    (BreakRules { erase_after: 4 }, 1, false),
  )
  plan = Plan { ..graded_plan(), breaks, entry: EntryRules { years, age: 21 } }
  statement = statement_on(plan, events, "2001-12-31")
  expect statement.breaks_could_delay(plan, statement.participation.entries[0]) == could_delay
}

test "every statement after a death is that day's, and none before it is changed" {
  (plan, history) = (example_plan(), History.new(jo()))
  closed = replay(plan, history, day("2022-04-20"))
  expect closed.died_on == day("2022-04-20") and closed.absence == Forecast {}
  expect closed.rows.map(row => row.year.kind) == [:service, :service, :open]
  expect closed.service.percent == 20 and closed.frozen == []

  as_of = day(each("2022-04-21", "2030-12-31", "9999-12-31"))
  expect replay(plan, history, as_of) == Statement { ..closed, as_of }

  alive = History.new(jo().filter(event => event.kind != :death))
  expect replay(plan, history, day("2022-04-19")) == replay(plan, alive, day("2022-04-19"))
}

test "breaks end with a death, though a year that ends on its day is over" {
  (died_on, last_year, service) = each(
    ("2020-03-01", 2020, Service { suspended: 1, breaks_in_a_row: 2, percent: 0 }),
    ("2022-12-30", 2022, Service { suspended: 1, breaks_in_a_row: 4, percent: 0 }),
    ("2022-12-31", 2022, Service { erased: 1, breaks_in_a_row: 5, percent: 0 }),
  )
  statement = statement_on(example_plan(), cal() + [on(died_on, :death)], "2030-12-31")
  expect statement.rows.last()?.year.number == last_year and statement.service == service
}

test "full vesting gives 100% from its day, in that year's row, and earns no service" {
  (as_of, percent) = each(("2023-03-14", 20), ("2023-03-15", 100))
  statement = statement_on(full_plan(), hal(), as_of)
  expect statement.rows.map(row => Int(row.service.percent)) == [0, 20, percent]
  expect statement.service.counted == 2
}

test "a later year of service leaves a fully vested worker at 100%" {
  expect statement_on(full_plan(), hal() + [on("2024-12-31", :hours(1800))], "2024-12-31").service
    == Service { counted: 3, percent: 100 }
}

test "after full vesting, breaks suspend service but freeze nothing" {
  retired = statement_on(full_plan(), hal() + [on("2023-03-15", :termination)], "2030-12-31")
  expect retired.service == Service { suspended: 2, breaks_in_a_row: 8, percent: 100 }
  expect retired.frozen == []

  left = hal() + [on("2023-03-14", :termination)]
  expect statement_on(full_plan(), left, "2023-03-14").absence.costly_on() == day("2027-12-31")
  expect statement_on(full_plan(), left, "2030-12-31").service.percent == 20
}

test "full vesting stops a freeze on its own day, and leaves an earlier one as it is" {
  left = hal() + [on("2023-03-14", :termination)]
  in_time = statement_on(full_plan(), left + [on("2027-12-31", :rehire)], "2028-06-30")
  expect in_time.full_vesting?.from == day("2027-12-31") and in_time.frozen == []
  expect in_time.participation.entries.map(entry => entry.status) == [:entered, :held]

  late = statement_on(full_plan(), left + [on("2028-01-01", :rehire)], "2028-06-30")
  expect late.full_vesting?.from == day("2028-01-01")
  expect late.frozen
    == [FrozenShare { earned_before: day("2023-01-01"), percent: 20, frozen_on: day("2027-12-31") }]
  expect late.percent_owned(day("2022-12-31")) == 20
    and late.percent_owned(day("2023-01-01")) == 100
}

test "a disability at work keeps service from being erased" {
  disabled = cal() + [on("2017-05-31", :disability)]
  expect statement_on(full_plan(), disabled, "2023-12-31").service
    == Service { suspended: 1, breaks_in_a_row: 6, percent: 100 }

  too_late = statement_on(full_plan(), cal() + [on("2017-06-01", :disability)], "2023-12-31")
  rules = plans.FullVestingRules { retirement_age: 65, death: true }
  uncovered = statement_on(Plan { ..full_plan(), full_vesting: rules }, disabled, "2023-12-31")
  for statement in [too_late, uncovered] {
    expect statement.service == Service { erased: 1, breaks_in_a_row: 6, percent: 0 }
    expect statement.rows.first_where(row => row.change == some(:erased(1)))?.year.period.last
      == day("2022-12-31")
  }
}

test "full vesting stops an erasure on its own day, and brings back none from before" {
  (date, erased) = each(("2022-12-31", 0), ("2023-01-01", 1))
  service = statement_on(
    full_plan(),
    cal() + [on(date, :rehire), on(date, :disability)],
    "2030-12-31",
  ).service
  expect service.erased == erased and service.kept() == 1 - erased and service.percent == 100
}

test "full vesting gives 100% under a schedule that stops short of it" {
  plan = Plan { ..full_plan(), vesting: [Step { years: 2, percent: 80 }] }
  events = hal() + [on("2023-03-14", :termination), on("2030-01-01", :rehire)]
  expect statement_on(plan, events, "2030-01-01").percent_owned(day("2022-12-31")) == 100
}

test "full vesting is due on the retirement date, until it applies or employment ends" {
  waiting = statement_on(full_plan(5), hal(), "2026-01-03")
  expect waiting.full_vesting_due == day("2026-01-04") and waiting.service.percent == 20
  expect statement_on(full_plan(7), hal(), "2026-01-03").full_vesting_due == day("2028-01-04")

  events = hal() + [on("2023-01-31", each(histories.EventKind.termination, :disability, :death))]
  expect statement_on(full_plan(), events, "2023-01-30").full_vesting_due == day("2023-03-15")
  expect statement_on(full_plan(), events, "2023-01-31").full_vesting_due is none
  expect statement_on(full_plan(), hal(), "2021-01-03").full_vesting_due is none
}

test "a retirement date that's still to come changes no warning about an entry" {
  // The worker comes of age as 2007 begins, and would be fully vested two years sooner.
  hours = each(List<Hours>(), [0], [700], [0, 700], [0, 0])
  leaves = each(List<histories.Event>(), [on("2003-03-01", :leave(600))])
  history = History.new(yearly([2000] + hours) + leaves + [on("1984-01-01", :birth)])
  plan = Plan {
    ..graded_plan(),
    breaks: BreakRules { erase_after: BreakCount(each(3..=6)) },
    entry: EntryRules { age: 23 },
    full_vesting: plans.FullVestingRules { retirement_age: 21 },
  }

  as_of = day(each("2002-06-30", "2002-12-31", "2003-06-30", "2003-12-31"))
  (told, plain) =
    (replay(plan, history, as_of), replay(plan.without_full_vesting(), history, as_of))
  entry = told.participation.entries[0]
  expect told.full_vesting_due == day("2005-01-01") and entry.status == :upcoming
  expect told.breaks_could_delay(plan, entry)
    == plain.breaks_could_delay(plan.without_full_vesting(), entry)
}

test "a placeholder birth refuses a worker just where a missing one does" (seed: u64) {
  sample = Sample.new(seed)
  (plan, dates) = (sample.plan, sample.statement_dates())
  events = sample.events().filter(event => event.kind != :birth)
  date = day(each("1900-01-01", "0000-01-01"))
  unknown = History.new(events + [histories.Event { date, kind: :birth }])
  missing = History.new(events)
  for at in 0..dates.size by 25 {
    told = replay(plan, missing, dates[at]) catch _ {
      expect replay(plan, unknown, dates[at]) fails histories.PlaceholderBirth { date }
      continue
    }

    expect replay(plan, unknown, dates[at]) == told
  }
}
