import ./histories { Event }
import ./samples { day, graded_plan, on, yearly }

fn classified(events: [Event], as_of: Str) -> List<Year> {
  classify(graded_plan(), History.new(events), day(as_of))
}

fn kinds(events: [Event], as_of: Str) -> List<YearKind> {
  classified(events, as_of).map(year => year.kind)
}

test "the thresholds are exact, and a year with no records is a break" {
  expect kinds(yearly([1000, 999.99, 500.01, 500]), "2005-12-31")
    == [:service, :neutral, :neutral, :break_in_service, :break_in_service]
}

test "a year earns service at once, but is a break only when it's over" {
  events = [on("2001-01-01", :hire), on("2001-06-30", :hours(1000))]
  expect kinds(events, "2001-06-29") == [:open]
  expect kinds(events, "2001-06-30") == [:service]
  expect kinds(events, "2002-12-30") == [:service, :open]
  expect kinds(events, "2002-12-31") == [:service, :break_in_service]
}

test "there are no years before the first hire" {
  expect kinds([], "2005-12-31") == []
  expect kinds(yearly([2000]), "2000-12-31") == []
}

test "hours on either side of a plan year's end go to different years" {
  plan = Plan { ..graded_plan(), year_start_month: 7 }
  events = [on("2001-01-01", :hire), on("2001-06-30", :hours(900)), on("2001-07-01", :hours(100))]
  found = classify(plan, History.new(events), day("2001-12-31"))
  expect found.map(year => "{year.period.first} {year.worked}")
    == ["2000-07-01 900.00", "2001-07-01 100.00"]
}

test "leave prevents a break in the year that it begins" {
  events = yearly([2000, 100]) + [on("2002-02-01", :leave(1900))]
  expect kinds(events, "2003-12-31") == [:service, :protected, :break_in_service]
  expect classified(events, "2003-12-31").map(year => year.leave) == [0, 501, 0]
}

test "a leave that begins on a year's last day protects it in that day's statement" {
  events = yearly([2000, 100]) + [on("2002-12-31", :leave(501))]
  expect kinds(events, "2002-12-31") == [:service, :protected]
}

test "leave that isn't needed protects the next year, and no later one" {
  leave = on("2001-12-31", :leave(501))
  expect kinds(yearly([600]) + [leave], "2003-12-31") == [:neutral, :protected, :break_in_service]
  expect kinds(yearly([600, 600]) + [leave], "2003-12-31")
    == [:neutral, :neutral, :break_in_service]
}

test "a year that's protected by one leave passes the next leave on" {
  events = yearly([2000]) + [on("2001-11-01", :leave(600)), on("2002-11-01", :leave(600))]
  expect kinds(events, "2004-12-31") == [:service, :protected, :protected, :break_in_service]
}

test "leave never earns service, however much of it the plan credits" {
  plan = Plan { ..graded_plan(), hours: Thresholds { leave_cap: 2000 } }
  events = yearly([0, 0, 999.99]) + [
    on("2001-02-01", :leave(2000)),
    on("2001-12-01", :leave(2000)),
    on("2002-12-01", :leave(2000)),
  ]
  found = classify(plan, History.new(events), day("2003-12-31"))
  expect found.all(year => year.leave == 2000)
  expect found.map(year => year.kind) == [:protected, :protected, :neutral]
}
