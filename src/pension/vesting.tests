import ./histories { History }
import ./plans { Hours }
import ./samples { cliff_plan, day, graded_plan, yearly }

table hours_for(letter: u8) -> Hours {
  'S'  => 2000
  'n'  => 700
  else => 0
}

// A career has a letter for each year from 2001: S for service, n for neutral and - for a break.
fn rows_of(plan: Plan, career: Str) -> List<Row> {
  history = History.new(yearly(career.bytes.map(hours_for)))
  rows_for(plan, years.classify(plan, history, day("{2000 + career.size}-12-31")))
}

fn service_after(plan: Plan, career: Str) -> Service {
  rows_of(plan, career)[career.size - 1].service
}

test "a break suspends service but not what it owns, and only a year of service restores it" {
  rows = rows_of(graded_plan(), "SSS--nS")
  expect rows.map(row => row.service.counted) == [1, 2, 3, 0, 0, 0, 4]
  expect rows.map(row => row.service.percent) == [0, 20, 40, 40, 40, 40, 60]
  expect rows.filter_map(row => row.change) == [:suspended(3), :restored(3)]
}

test "the fifth break erases the service of a worker who owns nothing" {
  expect service_after(graded_plan(), "S----S") == Service { counted: 2, percent: 20 }
  expect service_after(graded_plan(), "S-----S") == Service { counted: 1, erased: 1, percent: 0 }
}

test "a worker who owns anything keeps their service" {
  expect service_after(graded_plan(), "SS------------S") == Service { counted: 3, percent: 40 }
}

test "the breaks have to be in a row" {
  expect service_after(graded_plan(), "S----n----S").counted == 2
}

test "six years of service take six breaks to erase" {
  expect service_after(cliff_plan(10), "SSSSSS-----S").counted == 7
  expect service_after(cliff_plan(10), "SSSSSS------S").counted == 1
}

test "years that were erased don't help to outlast the next absence" {
  expect service_after(cliff_plan(5), "SSSS-----SSSS-----").erased == 8
}

test "a long absence erases only once" {
  expect rows_of(graded_plan(), "S------------").filter_map(row => row.change)
    == [:suspended(1), :erased(1)]
}

test "a plan with no break rules counts every year" {
  plan = Plan { ..graded_plan(), breaks: BreakRules {} }
  expect service_after(plan, "S------") == Service { counted: 1, breaks_in_a_row: 6, percent: 0 }
}
