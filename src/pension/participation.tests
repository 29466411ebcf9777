import ./histories { Event, MissingBirth }
import ./plans { BreakRules, EntryDates, EntryRules, Hours, Thresholds }
import ./samples { graded_plan, on, statement_on, yearly }

fn entries(plan: Plan, events: [Event], as_of: Str) -> List<Text> {
  statement_on(plan, events, as_of).participation.entries.map(entry => match entry.through {
    some(last_day) => "{entry.status.name} {entry.date} to {last_day}"
    none => "{entry.status.name} {entry.date}"
  })
}

fn with_entry(entry: EntryRules) -> Plan { Plan { ..graded_plan(), entry } }

// The first twelve months have 1,000 hours, though neither plan year has.
fn spring_hire() -> List<Event> {
  [on("2001-03-15", :hire), on("2001-12-31", :hours(700)), on("2002-03-14", :hours(300))]
}

// A worker who enters as 2002 begins, and soon leaves with one year of service.
fn leaver() -> List<Event> { yearly([2000]) + [on("2002-01-31", :termination)] }
const first_entry = "entered 2002-01-01 to 2002-01-31"

test "a worker enters on the first entry date after twelve months of service" {
  (dates, expected) = each(
    (EntryDates.immediate, "2002-03-15"),
    (EntryDates.monthly, "2002-04-01"),
    (EntryDates.quarterly, "2002-05-01"),
    (EntryDates.semiannual, "2002-08-01"),
    (EntryDates.annual, "2003-02-01"),
  )
  plan = Plan { ..with_entry(EntryRules { dates }), year_start_month: 2, breaks: BreakRules {} }
  expect entries(plan, spring_hire(), "2003-02-01") == ["entered {expected}"]
}

test "an entry is upcoming once its hours are worked" {
  expect entries(graded_plan(), spring_hire(), "2002-03-13") == []
  expect entries(graded_plan(), spring_hire(), "2002-06-30") == ["upcoming 2002-07-01"]
  expect entries(graded_plan(), spring_hire(), "2002-07-01") == ["entered 2002-07-01"]
}

test "a worker who falls short in the first twelve months qualifies by a plan year" {
  events = spring_hire()[..2] + [on("2002-03-15", :hours(1000))]
  expect entries(graded_plan(), events, "2003-01-01") == ["entered 2003-01-01"]
}

test "the twelve months from a hire need the plan's own hours, and no more" {
  needed: Hours = each(750, 1500)
  plan = Plan { ..graded_plan(), hours: Thresholds { service_at_least: needed } }
  enough = spring_hire()[..2] + [on("2002-03-14", :hours(needed - 700))]
  too_few = spring_hire()[..2] + [on("2002-03-14", :hours(needed - 700.01))]
  expect entries(plan, enough, "2002-07-01") == ["entered 2002-07-01"]
  expect entries(plan, too_few, "2002-07-01") == []
}

test "a hire on a plan year's first day doesn't earn that year twice" {
  plan = with_entry(EntryRules { years: 2 })
  expect entries(plan, yearly([2000, 700, 2000]), "2004-01-01") == ["entered 2004-01-01"]
}

test "a young worker waits for the entry age" {
  plan = with_entry(EntryRules { age: 21, dates: :immediate })
  events = yearly([2000, 2000, 2000, 2000])
  expect entries(plan, events + [on("1984-02-29", :birth)], "2005-03-01") == ["entered 2005-03-01"]
  expect entries(plan, events, "2005-03-01") fails MissingBirth { rule: :entry }
}

test "a worker who comes of age waits for the plan's next entry date" {
  (born, expected) = each(("1982-07-01", "2003-07-01"), ("1982-07-02", "2004-01-01"))
  events = yearly([2000, 2000, 2000]) + [on(born, :birth)]
  expect entries(with_entry(EntryRules { age: 21 }), events, "2004-01-01") == ["entered {expected}"]
}

test "the entry age still applies after an erasure" {
  events = yearly([2000, 0, 0, 0, 0, 0, 2000, 2000]) + [on("1987-10-10", :birth)]
  expect entries(with_entry(EntryRules { age: 21 }), events, "2009-01-01") == ["entered 2009-01-01"]
}

test "a worker whose last day is the entry date enters for that day" {
  events = spring_hire() + [on("2002-07-01", :termination)]
  expect entries(graded_plan(), events, each("2002-07-01", "2002-07-02"))
    == ["entered 2002-07-01 to 2002-07-01"]
}

test "a termination cancels an upcoming entry on the same day" {
  events = spring_hire() + [on("2002-06-30", :termination)]
  expect entries(graded_plan(), events, "2002-06-29") == ["upcoming 2002-07-01"]
  expect entries(graded_plan(), events, "2002-06-30") == []
}

test "a worker who is away on the entry date enters when rehired" {
  events = spring_hire() + [on("2002-06-30", :termination), on("2002-09-09", :rehire)]
  expect entries(graded_plan(), events, "2002-09-08") == []
  expect entries(graded_plan(), events, "2002-09-09") == ["entered 2002-09-09"]
}

test "after a suspension, an entry is held and then backdated to the rehire" {
  events = leaver()
    + [on("2004-09-01", :rehire), on("2004-12-31", :hours(400)), on("2005-08-31", :hours(600))]
  expect entries(graded_plan(), events, "2005-08-30") == [first_entry, "held 2004-09-01"]
  expect entries(graded_plan(), events, "2005-08-31") == [first_entry, "entered 2004-09-01"]

  lenient = Plan { ..graded_plan(), breaks: BreakRules {} }
  expect entries(lenient, events, "2004-09-01") == [first_entry, "entered 2004-09-01"]
}

test "a break holds only the entries that come after its last day" {
  (rehired, status) = each(("2002-12-31", "entered"), ("2003-01-01", "held"))
  expect entries(graded_plan(), leaver() + [on(rehired, :rehire)], "2003-01-01")
    == [first_entry, "{status} {rehired}"]
}

test "a held entry is dropped if the service is erased" {
  events = leaver() + [on("2004-09-01", :rehire)]
  expect entries(graded_plan(), events, "2006-12-30") == [first_entry, "held 2004-09-01"]
  expect entries(graded_plan(), events, "2006-12-31") == [first_entry]
}

test "after an erasure, a worker qualifies again, even from a rehire late in the last break" {
  events = leaver()
    + [on("2006-11-01", :rehire), on("2006-12-31", :hours(300)), on("2007-10-31", :hours(700))]
  expect entries(graded_plan(), events, "2008-01-01") == [first_entry, "entered 2008-01-01"]
}

test "breaks can't delay an entry that needs no service" {
  plan = with_entry(EntryRules { years: 0, dates: :immediate })
  expect entries(plan, leaver() + [on("2020-05-05", :rehire)], "2020-05-05")
    == ["entered 2001-01-01 to 2002-01-31", "entered 2020-05-05"]
}
