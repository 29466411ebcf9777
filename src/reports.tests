import ./pension/histories { History }
import ./pension/plans { Hours }
import ./pension/random_workers { Sample }
import ./pension/samples { day, graded_plan, yearly }

fn text_after(worker: Str, hours: [Hours]) -> Text {
  as_of = day("{2000 + hours.size}-12-31")
  as_text(
    worker,
    graded_plan(),
    statements.replay(graded_plan(), History.new(yearly(hours)), as_of),
  )
}

test "a second frozen share begins where the first ends" {
  expect text_after("Al", [2000, 2000, 0, 0, 0, 0, 0, 2000, 0, 0, 0, 0, 0]).contains(
    "Owns 40% of the pension earned since 2003-01-01 and before 2009-01-01, frozen on 2013-12-31."
  )
}

test "an erasure with no years of service has no count" {
  expect text_after("Al", [700, 0, 0, 0, 0, 0]).contains("0%  erased\n")
}

test "a worker's name can't control the terminal" {
  expect text_after("Al\u{1b}[2J", []).starts_with("Al\u{fffd}[2J, as of")
}

fn years_earned(statement: Statement) -> Int { statement.service.kept() + statement.service.erased }

// Says whether a later statement's worker has done all that a line about an entry asked.
fn has_met(line: Str, date: Date, told: Statement, later: Statement, sample: Sample) -> Bool {
  date <= later.as_of
    and (not line.contains("if still employed") or sample.is_employed_on(date))
    and (not line.contains("After a year of service") or years_earned(later) > years_earned(told))
}

test "a worker who meets the terms of a promised entry gets it, unless warned of breaks" (
  seed: u64,
) {
  sample = Sample.new(seed)
  history = sample.history()
  all = sample.statement_dates().map(as_of => statements.replay(sample.plan, history, as_of))
  for at, told in all {
    for entry in told.participation.entries.filter(entry => entry.status != :entered) {
      text = as_text("Al", sample.plan, told)
      line = text.lines()
          .first_where(line => line.contains("the plan") and line.contains("{entry.date}"))
        else panic("each entry has a line")
      if line.ends_with("Breaks could delay that.") { continue }

      later =
        all[at..].first_where(later => has_met(line, entry.date, told, later, sample)) else continue
      expect later.participation.entries.any(
        made => made.date == entry.date and made.status == :entered
      )
    }
  }
}
