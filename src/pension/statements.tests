import ./plans { BreakRules, EntryRules, Hours }
import ./samples { cal, day, example_plan, graded_plan, jo, on, yearly }

fn after_years(hours: [Hours]) -> Statement {
  replay(graded_plan(), History.new(yearly(hours)), day("{2000 + hours.size}-12-31"))
}

test "each long absence leaves what came before it at its own percentage" {
  statement = after_years([2000, 2000, 0, 0, 0, 0, 0, 2000, 0, 0, 0, 0, 0, 0, 2000])
  expect statement.frozen == [
    FrozenShare { earned_before: day("2003-01-01"), percent: 20, frozen_on: day("2007-12-31") },
    FrozenShare { earned_before: day("2009-01-01"), percent: 40, frozen_on: day("2013-12-31") },
  ]
  expect ["2002-12-31", "2003-01-01", "2008-12-31", "2015-06-01"].map(
    date => statement.percent_owned(day(date))
  ) == [20, 40, 40, 60]
}

test "after four breaks, later service still raises the earlier percentage" {
  expect after_years([2000, 2000, 0, 0, 0, 0, 2000]).percent_owned(day("2002-06-01")) == 40
}

test "nothing is frozen for a worker who owns it all, never entered, or has had only breaks" {
  expect after_years([2000, 2000, 2000, 2000, 2000, 2000, 0, 0, 0, 0, 0]).frozen == []
  expect after_years([700, 0, 0, 0, 0, 0]).frozen == []
  expect after_years([0, 0, 0, 0, 0]).frozen == []
}

test "a second absence freezes even one day in the plan that the first left out" {
  (terminated, shares) = each(("2002-12-31", 1), ("2003-01-01", 2))
  events = yearly([2000, 700])
    + [on(terminated, :termination), on("2010-03-01", :rehire), on("2010-07-30", :hours(700))]
  expect replay(graded_plan(), History.new(events), day("2015-12-31")).frozen.size == shares
}

test "the open year after a freeze doesn't freeze again" {
  history = History.new(yearly([2000, 2000]))
  expect replay(graded_plan(), history, day("2008-06-01")).frozen.size == 1
}

test "a worker who hasn't been hired has no service" {
  expect after_years([]).rows == [] and after_years([]).service == Service { percent: 0 }
}

test "only a rule that could act before an upcoming entry can delay it" {
  // The worker comes of age as 2005 begins, after three years that could be breaks.
  history = History.new(yearly([2000]) + [on("1984-01-01", :birth)])
  (breaks, years, could_delay) = each(
    (BreakRules {}, 1, false),
    (BreakRules { suspend: true }, 1, true),
    (BreakRules { suspend: true }, 0, false),
    (BreakRules { erase_after: 3 }, 1, true),
    (BreakRules { erase_after: 4 }, 1, false),
  )
  plan = Plan { ..graded_plan(), breaks, entry: EntryRules { years, age: 21 } }
  statement = replay(plan, history, day("2001-12-31"))
  expect statement.breaks_could_delay(plan, statement.participation.entries[0]) == could_delay
}

test "every statement after a death is that day's, and none before it is changed" {
  (plan, history) = (example_plan(), History.new(jo()))
  closed = replay(plan, history, day("2022-04-20"))
  expect closed.died_on == day("2022-04-20") and closed.absence == Forecast {}
  expect closed.rows.map(row => row.year.kind) == [:service, :service, :open]
  expect closed.service.percent == 20 and closed.frozen == []

  as_of = day(each("2022-04-21", "2030-12-31", "9999-12-31"))
  expect replay(plan, history, as_of) == Statement { ..closed, as_of }

  alive = History.new(jo().filter(event => event.kind != :death))
  expect replay(plan, history, day("2022-04-19")) == replay(plan, alive, day("2022-04-19"))
}

test "breaks end with a death, though a year that ends on its day is over" {
  (died_on, last_year, service) = each(
    ("2020-03-01", 2020, Service { suspended: 1, breaks_in_a_row: 2, percent: 0 }),
    ("2022-12-30", 2022, Service { suspended: 1, breaks_in_a_row: 4, percent: 0 }),
    ("2022-12-31", 2022, Service { erased: 1, breaks_in_a_row: 5, percent: 0 }),
  )
  statement = replay(example_plan(), History.new(cal() + [on(died_on, :death)]), day("2030-12-31"))
  expect statement.rows.last()?.year.number == last_year and statement.service == service
}
