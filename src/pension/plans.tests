import ./samples { day, twice_amended_plan }

test "a step holds from its year until the next step" {
  plan = Plan { vesting: [Step { years: 2, percent: 20 }, Step { years: 4, percent: 100 }] }
  expect [0, 1, 2, 3, 4, 50].map(years => plan.percent_for(years)) == [0, 0, 20, 20, 100, 100]
}

test "a plan may vest at once" {
  expect Plan { vesting: [Step { years: 0, percent: 100 }] }.percent_for(0) == 100
}

test "a schedule can't be empty, fall or repeat a year" {
  first = Step { years: 2, percent: 40 }
  expect Schedule.of([]) is none
  expect Schedule.of([first, Step { years: 3, percent: 39 }]) is none
  expect Schedule.of([first, Step { years: each(1, 2), percent: 60 }]) is none
}

test "a change is in force from its day until the next one's" {
  plan = twice_amended_plan([Step { years: 1, percent: 100 }])
  expect ["2006-12-31", "2007-01-01", "2009-12-31", "2010-01-01", "9999-12-31"].map(
    date => plan.change_on(day(date))?.from.year else 0
  ) == [0, 2007, 2007, 2010, 2010]
}
