import ./pension/histories { History }
import ./pension/plans { Hours }
import ./pension/samples { day, graded_plan, yearly }

fn text_after(worker: Str, hours: [Hours]) -> Text {
  as_of = day("{2000 + hours.size}-12-31")
  as_text(worker, statements.replay(graded_plan(), History.new(yearly(hours)), as_of))
}

test "a second frozen share begins where the first ends" {
  expect text_after("Al", [2000, 2000, 0, 0, 0, 0, 0, 2000, 0, 0, 0, 0, 0]).contains(
    "Owns 40% of the pension earned since 2003-01-01 and before 2009-01-01, frozen on 2013-12-31."
  )
}

test "an erasure with no years of service has no count" {
  expect text_after("Al", [700, 0, 0, 0, 0, 0]).contains("0%  erased\n")
}

test "a worker's name can't control the terminal" {
  expect text_after("Al\u{1b}[2J", []).starts_with("Al\u{fffd}[2J, as of")
}
