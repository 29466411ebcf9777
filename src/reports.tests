import random
import ./pension/histories { Event, EventKind, History }
import ./pension/plans { BreakRules, EntryRules, FullVestingRules, Hours, Step }
import ./pension/random_workers { Sample }
import ./pension/samples {
  after_years, amended_plan, ann, back_for_a_day, bob, born_on, cal, cal_rehired, eve, eve_plan,
  example_plan, full_plan, graded_plan, hal, jo, on, statement_on,
}

fn text_on(plan: Plan, events: [Event], as_of: Str) -> Text {
  as_text("Al", plan, statement_on(plan, events, as_of))
}

fn json_on(plan: Plan, events: [Event], as_of: Str) -> Text {
  as_json("Al", plan, statement_on(plan, events, as_of))
}

fn with_breaks(breaks: BreakRules) -> Plan { Plan { ..example_plan(), breaks } }

// The title and the table of years.

test "a worker's name can't control the terminal" {
  expect as_text("Al\u{1b}[2J", graded_plan(), after_years([])).starts_with("Al\u{fffd}[2J, as of")
}

test "an erasure with no years of service has no count" {
  expect as_text("Al", graded_plan(), after_years([700, 0, 0, 0, 0, 0])).contains("0%  erased\n")
}

// Entries, and the warning that breaks could delay one.

// This worker has the service to enter by the end of 2022, and is waiting to turn 21.
fn waiting_to_enter(born: Str) -> List<Event> {
  [
    on(born, :birth),
    on("2021-01-01", :hire),
    on("2021-12-31", :hours(1200)),
    on("2022-12-31", :hours(600)),
  ]
}

test "a break can't delay an entry on its own last day, but can delay one on the next" {
  plan = Plan { ..graded_plan(), entry: EntryRules { age: 21, dates: :immediate } }
  (born, line) = each(
    ("2002-12-31", "Will enter the plan on 2023-12-31, if still employed."),
    (
      "2003-01-01",
      "Will enter the plan on 2024-01-01, if still employed. Breaks could delay that.",
    ),
  )
  expect text_on(plan, waiting_to_enter(born), "2022-12-31").contains("\n{line}\n")
}

fn with_or_without_retirement(plan: Plan) -> Plan {
  Plan { ..plan, full_vesting: each(FullVestingRules {}, FullVestingRules { retirement_age: 65 }) }
}

test "long service puts off the erasure that could delay an entry" {
  plan = with_or_without_retirement(Plan {
    ..with_breaks(BreakRules { erase_after: 2 }),
    vesting: [Step { years: 10, percent: 100 }],
  })

  (born, line) = each(
    ("1985-06-01", "Will enter the plan on 2006-07-01, if still employed."),
    (
      "1986-06-01",
      "Will enter the plan on 2007-07-01, if still employed. Breaks could delay that.",
    ),
  )
  text = text_on(plan, born_on(born, [2000, 2000, 2000]), "2003-12-31")
  expect text.contains("\n{line}\n")
  expect text.contains("\nAn absence would become costly on 2006-12-31.\n")
}

test "a run that has already erased can't delay an entry that comes before its next break" {
  plan = with_or_without_retirement(with_breaks(BreakRules { erase_after: 1 }))
  ida = [
    on("1970-01-01", :birth),
    on("2021-07-01", :hire),
    on("2021-12-31", :hours(500)),
    on("2022-06-30", :hours(500)),
  ]
  expect text_on(plan, ida, "2022-06-30")
    .contains("\nWill enter the plan on 2022-07-01, if still employed.\n")
}

test "an entry that a new run of breaks could take is warned about" {
  // Flo's first run has already erased, so no erasure is forecast.
  plan = Plan {
    entry: EntryRules { age: 21 },
    breaks: BreakRules { erase_after: 1 },
    vesting: [Step { years: 3, percent: 100 }],
  }

  flo: List<Event> = [
    on("2005-03-01", :birth),
    on("2021-07-01", :hire),
    on("2021-12-31", :hours(500)),
    on("2022-06-30", :hours(500)),
  ]
  expect text_on(plan, flo, "2022-12-31")
    .contains("\nWill enter the plan on 2026-07-01, if still employed. Breaks could delay that.\n")

  later = flo + [on("2023-12-31", :hours(600))]
  expect statement_on(plan, later, "2026-07-01").participation.entries == []
}

test "the JSON says whether breaks could delay an entry" {
  (as_of, hours_in_2023, members) = each(
    ("2022-12-31", 600, `"status":"upcoming","breaks_could_delay":true`),
    ("2023-12-31", 600, `"status":"upcoming","breaks_could_delay":false`),
    ("2023-12-31", 400, `"status":"held","breaks_could_delay":true`),
  )
  di = waiting_to_enter("2003-03-01") + [on("2023-12-31", :hours(Hours(hours_in_2023)))]
  expect json_on(example_plan(), di, as_of)
    .contains(`"entries":[{"date":"2024-07-01",` + members + "}]")
}

fn years_earned(statement: Statement) -> Int { statement.service.kept() + statement.service.erased }

// Says whether a later statement's worker has done all that a line about an entry asked.
fn has_met(line: Str, date: Date, told: Statement, later: Statement, sample: Sample) -> Bool {
  date <= later.as_of
    and (not line.contains("if still employed") or sample.is_employed_on(date))
    and (not line.contains("After a year of service") or years_earned(later) > years_earned(told))
}

test "a worker who meets the terms of a promised entry gets it, unless warned of breaks" (
  seed: u64,
) {
  sample = Sample.new(seed)
  history = sample.history()
  all = sample.statement_dates().map(as_of => statements.replay(sample.plan, history, as_of))
  for at, told in all {
    if told.died_on is not none { break }  // Nothing is promised from then on.
    for entry in told.participation.entries.filter(entry => entry.status != :entered) {
      text = as_text("Al", sample.plan, told)
      line = text.lines()
          .first_where(line => line.contains("the plan") and line.contains("{entry.date}"))
        else panic("each entry has a line")
      if line.ends_with("Breaks could delay that.") { continue }

      later =
        all[at..].first_where(later => has_met(line, entry.date, told, later, sample)) else continue
      expect later.participation.entries.any(
        made => made.date == entry.date and made.status == :entered
      )
    }
  }
}

// A former worker who has to be employed to enter.

// Cy leaves with the service to enter, but before his entry date.
fn cy(born: Str = "1970-01-01") -> List<Event> {
  [
    on(born, :birth),
    on("2001-01-08", :hire),
    on("2001-12-31", :hours(2000)),
    on("2002-01-31", :termination),
  ]
}

test "a former worker is warned if being employed may not be enough to enter" {
  (plan, as_of) = each(
    (example_plan(), "2002-02-01"),
    (example_plan(), "2006-06-30"),
    (with_breaks(BreakRules { erase_after: 5 }), "2006-06-30"),
  )
  expect text_on(plan, cy(), as_of).contains(
    "\nEligible from 2002-07-01, but has to be employed to enter the plan. Breaks could delay that.\n"
  )
  expect json_on(plan, cy(), as_of).contains(
    `"participation":{"years":1,"eligible_on":"2002-07-01","entries":[],"breaks_could_delay":true},`
  )
}

test "a former worker who has entered before is warned only about the next entry" {
  fay = born_on("1970-01-01", [2000]) + [
    on("2002-01-31", :termination),
    on("2008-01-07", :rehire),
    on("2008-12-31", :hours(2000)),
    on("2009-01-31", :termination),
  ]
  expect text_on(example_plan(), fay, "2009-02-01").contains(
    "\nEntered the plan on 2002-01-01, through 2002-01-31.\n"
      + "Eligible from 2009-07-01, but has to be employed to enter the plan. Breaks could delay that.\n"
  )
  expect json_on(example_plan(), fay, "2009-02-01").contains(
    `"entries":[{"date":"2002-01-01","through":"2002-01-31","status":"entered",`
      + `"breaks_could_delay":false}],"breaks_could_delay":true},`
  )
}

test "after a rehire, only the entry has the warning" {
  events = cy() + [on("2003-03-03", :rehire)]
  expect not text_on(example_plan(), events, "2003-03-03").contains("Eligible from")
  expect json_on(example_plan(), events, "2003-03-03")
    .contains(`"entries":[{"date":"2003-03-03","status":"held","breaks_could_delay":true}]},`)
}

fn owns_too_much_to_erase() -> Plan {
  Plan {
    ..with_breaks(BreakRules { erase_after: 5 }),
    vesting: [Step { years: 1, percent: 20 }, Step { years: 5, percent: 100 }],
  }
}

test "a former worker isn't warned if no break can delay their entry" {
  (plan, born, eligible_on) = each(
    (with_breaks(BreakRules { freeze_after: 5 }), "1970-01-01", "2002-07-01"),
    (owns_too_much_to_erase(), "1970-01-01", "2002-07-01"),
    (
      Plan { ..example_plan(), entry: EntryRules { years: 0, age: 21 } },
      "1982-03-01",
      "2003-07-01",
    ),
  )
  expect text_on(plan, cy(born), "2006-06-30")
    .contains("\nEligible from {eligible_on}, but has to be employed to enter the plan.\n")
  expect not json_on(plan, cy(born), "2006-06-30").contains("breaks_could_delay")
  expect text_on(plan, cy(born) + [on("2020-03-02", :rehire)], "2020-03-02")
    .contains("\nEntered the plan on 2020-03-02.\n")
}

test "a worker who is told only to be employed enters on any lasting rehire" (seed: u64) {
  sample = Sample.new(seed)
  (plan, events, history) = (sample.plan, sample.events(), sample.history())
  var rng = random.new(seed)
  for as_of in sample.statement_dates() {
    told = statements.replay(plan, history, as_of)
    if not as_text("Al", plan, told).contains("has to be employed to enter the plan.\n") {
      continue
    }

    eligible_on = told.participation.eligible_on else panic("the line gives that date")

    // The rehire is within days, years or decades, and may bring a year of service or no hours.
    days_away = 1 + rng.below([3, 1000, 11_000][rng.below(3)])
    back_on = as_of.plus_days(days_away) else panic("it's on the calendar")
    back = History.new(
      events.filter(event => event.date <= as_of) + [
        Event { date: back_on, kind: :rehire },
        Event { date: back_on, kind: :hours(Hours(rng.below(3) * 800)) },
      ]
    )
    due = max(back_on, eligible_on)
    entry = statements.replay(plan, back, due).participation.entries.last()
    expect entry?.date == due and entry?.status == some(:entered)
  }
}

// What the worker owns, and under which schedule.

test "a second frozen share begins where the first ends" {
  statement = after_years([2000, 2000, 0, 0, 0, 0, 0, 2000, 0, 0, 0, 0, 0])
  expect as_text("Al", graded_plan(), statement).contains(
    "Owns 40% of the pension earned since 2003-01-01 and before 2009-01-01, frozen on 2013-12-31."
  )
}

test "a later schedule follows the percentages" {
  events = bob() + back_for_a_day("2007-12-03")
  expect text_on(amended_plan(), events, "2008-06-30").contains("""
    Owns 20% of the pension earned before 2003-01-01, frozen on 2007-12-31.
    Owns 20% of the pension earned since 2003-01-01.
    Vests under the schedule from 2007-01-01.
    With no more hours:
    """)
  expect json_on(amended_plan(), events, "2008-06-30")
    .contains(`}],"schedule_from":"2007-01-01","absence":`)

  expect not text_on(amended_plan(), events, "2007-12-02").contains("schedule")
  expect not json_on(amended_plan(), events, "2007-12-02").contains("schedule")
}

test "a later schedule comes before full vesting, and stays after a death" {
  plan = Plan { ..amended_plan(), full_vesting: full_plan().full_vesting }
  events = ann() + [on("2007-01-31", :hours(160)), on("2007-02-01", :death)]
  (as_of, rest) = each(("2007-01-31", "will apply from 2035"), ("2030-12-31", "applies from 2007"))
  expect text_on(plan, events, as_of)
    .contains("% of the pension.\nVests under the schedule from 2007-01-01.\nFull vesting {rest}")
}

// Full vesting.

test "before the retirement date, a worker is told when it is and what leaving could cost" {
  expect text_on(full_plan(), hal(), "2023-03-14").ends_with(
    """
      Owns 20% of the pension.
      Full vesting will apply from 2023-03-15, for retirement age, if still employed.
      With no more hours:
        next break on 2023-12-31
        service suspended on 2023-12-31
      If employment ends before 2023-03-15, an absence could become costly on 2027-12-31.
      """
      + "\n\n"
  )

  line = json_on(full_plan(), hal(), "2023-03-14")
  expect line.contains(
    `"frozen":[],"full_vesting_due":"2023-03-15","absence":{"break_on":"2023-12-31","suspended_on":"2023-12-31","costly_if_leaving":"2027-12-31"},`
  )
  expect not line.contains(`"costly_on"`)
}

test "full vesting follows the percentages, with its day and its cause" {
  text = text_on(full_plan(), hal(), "2023-03-15")
  expect text.contains(
    "\nOwns 100% of the pension.\nFull vesting applies from 2023-03-15, for retirement age.\nWith no more hours:\n"
  )
  expect text.ends_with("\nAn absence would take nothing more for good.\n\n")
  expect json_on(full_plan(), hal(), "2023-03-15")
    .contains(`"full_vesting":{"from":"2023-03-15","cause":"retirement_age"},"absence":`)

  left = hal() + [on("2023-03-14", :termination)]
  expect not text_on(full_plan(), left, "2023-03-14").contains("Full vesting")
  expect not json_on(full_plan(), left, "2023-03-14").contains("full_vesting")
}

test "a death at work vests in full, with or without a termination or a disability on its day" {
  (kinds, cause) =
    each((List<EventKind>(), "death"), ([:termination], "death"), ([:disability], "disability"))
  events = jo() + kinds.map(kind => on("2022-04-20", kind))
  expect text_on(full_plan(), events, "2030-12-31").ends_with(
    """
      2022-01-01     600      0  open           2   100%
      Entered the plan on 2021-07-01, through 2022-04-20.
      Owns 100% of the pension.
      Full vesting applies from 2022-04-20, for {cause}.
      Died on 2022-04-20.
      """
      + "\n\n"
  )

  alive = jo().filter(event => event.kind != :death)
  expect text_on(full_plan(), events, "2022-04-19") == text_on(full_plan(), alive, "2022-04-19")
  expect text_on(full_plan(), events, "2022-04-19").contains("\nOwns 20% of the pension.\n")
}

test "a death vests only a worker who is employed, even one who never entered" {
  away = cal() + [on("2020-03-01", :death)]
  expect text_on(full_plan(), away, "2030-12-31") == text_on(example_plan(), away, "2030-12-31")

  back = away + [on("2020-02-03", :rehire)]
  expect text_on(full_plan(), back, "2030-12-31").contains(
    "\nNever entered the plan.\nOwns 100% of the pension.\nFull vesting applies from 2020-03-01, for death.\n"
  )
  expect json_on(full_plan(), back, "2030-12-31").contains(
    `[{"date":"2020-02-03","through":"2020-03-01","status":"held","breaks_could_delay":false}]`
  )
}

// The forecast.

test "a costly date comes with the last chance to avoid it" {
  expect text_on(example_plan(), cal_rehired(), "2022-11-15").ends_with(
    "\nAn absence would become costly on 2022-12-31.\n"
      + "The last chance to avoid that is to work more than 319.5 hours from 2022-11-16 through 2022-12-31.\n\n"
  )
  expect json_on(example_plan(), cal_rehired(), "2022-11-15")
    .contains(`,"to_avoid":{"from":"2022-11-16","more_than":319.50}},"rows":`)
}

test "with no costly date, there's nothing to avoid" {
  events = eve() + [on("2023-06-30", :hours(1000))]
  text = text_on(eve_plan(), events, "2023-06-30")
  expect text.contains("\nOwns 100% of the pension.\n")
  expect text.ends_with("\nAn absence would take nothing more for good.\n\n")

  line = json_on(eve_plan(), events, "2023-06-30")
  expect not line.contains("to_avoid")
  expect line.contains(`[{"date":"2021-07-01","status":"entered","breaks_could_delay":false}]`)
}

// A worker who has died.

test "a death replaces the forecast" {
  expect text_on(example_plan(), jo(), "2030-12-31").ends_with(
    "20%\nEntered the plan on 2021-07-01, through 2022-04-20.\nOwns 20% of the pension.\nDied on 2022-04-20.\n\n"
  )

  line = json_on(example_plan(), jo(), "2030-12-31")
  expect line.contains(`"frozen":[],"died_on":"2022-04-20","absence":{},`)
  expect not line.contains("costly")
}

test "no entry is promised to a worker who has died, or warned about" {
  away = cal() + [on("2020-03-01", :death)]
  back = away + [on("2020-02-03", :rehire)]
  expect text_on(example_plan(), each(away, back), "2030-12-31")
    .ends_with("0%\nNever entered the plan.\nOwns 0% of the pension.\nDied on 2020-03-01.\n\n")
  expect json_on(example_plan(), back, "2030-12-31").contains(
    `[{"date":"2020-02-03","through":"2020-03-01","status":"held","breaks_could_delay":false}]`
  )
}

test "a former worker who has died isn't warned" {
  events = cy() + [on("2006-06-01", :death)]
  expect not text_on(example_plan(), events, "2006-06-30").contains("Breaks could delay")
  expect not json_on(example_plan(), events, "2006-06-30").contains("breaks_could_delay")
}

// The JSON as a whole.

test "the JSON has the whole statement, and warns about the same entries as the text" (seed: u64) {
  sample = Sample.new(seed)
  (plan, history, dates) = (sample.plan, sample.history(), sample.statement_dates())
  for at in 0..dates.size by 5 {
    statement = statements.replay(plan, history, dates[at])
    (text, line) = (as_text("Al", plan, statement), as_json("Al", plan, statement))
    expect json.decode<Statement>(line) == statement

    report = json.parse(line)
    var warned = List<Text>()
    for entry in report.at("participation").at("entries").items() {
      if entry.at("breaks_could_delay").bool() { warned.push(entry.at("date").text()) }
    }

    member = report.at("participation")
    if member.at("breaks_could_delay").opt_bool() is some(is_warned) {
      expect is_warned
      warned.push("Eligible from {member.at("eligible_on").text()}")
    }

    warnings = text.lines().filter(each => each.ends_with(" Breaks could delay that."))
    expect warnings.size == warned.size
    for index, date in warned { expect warnings[index].contains(date) }
  }
}
