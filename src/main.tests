// These tests run the real main on a simulated machine.
import server/scenarios { CommandResult, run_command, start_command, write_file }
import ./sample_files { header, plan_file, plan_file_with }

const example_events: Str = embed "../example/events.csv"
const example_statements: Str = embed "../example/statements.txt"
const example_json: Str = embed "../example/statements.jsonl"
const example_arguments = "plan events --as-of 2024-06-30"

fn with_example(scene: fn()) {
  scenarios.run(
    main,
    autostart: false,
    files: [("plan", plan_file), ("events", example_events)],
    scene,
  )
}

// Printing statements.

test "the example prints its statements" with scenarios {
  with_example(() => {
    expect run_command(example_arguments) == CommandResult { stdout: example_statements }
  })
}

test "--json prints a line for each worker" with scenarios {
  with_example(() => {
    expect run_command("{example_arguments} --json") == CommandResult { stdout: example_json }
  })
}

test "a worker who isn't in the plan is told why" with scenarios {
  with_example(() => {
    expect run_command("plan events --as-of 2015-01-01").stdout
      .ends_with("Ben, as of 2015-01-01\nNot hired yet.\n\n")

    write_file("events", example_events.replace("2017-08-18", "2017-06-30"))
    lines = run_command("plan events --as-of 2018-01-01").stdout
    expect lines.contains("Eligible from 2017-07-01, but has to be employed to enter the plan.")

    later = run_command("plan events --as-of 2023-01-01").stdout
    expect later.contains("After a year of service, will be in the plan from 2022-09-06.\n")
    expect later.contains("Needs more service to enter the plan.")
  })
}

test "an entry that a break would delay isn't promised outright" with scenarios {
  with_example(() => {
    // Di has the service, and is waiting to turn 21. Then 2023 is a break, which holds her entry.
    write_file(
      "events",
      """
        worker,date,event,hours
        Di,2003-03-01,birth,
        Di,2021-01-01,hire,
        Di,2021-12-31,hours,1200
        Di,2022-12-31,hours,600
        Di,2023-12-31,hours,400
        """,
    )
    (as_of, promise) = each(
      ("2022-12-31", "Will enter the plan on 2024-07-01, if still employed."),
      (
        "2023-12-31",
        "After a year of service, will be in the plan from 2024-07-01, if still employed.",
      ),
      ("2024-07-01", "After a year of service, will be in the plan from 2024-07-01."),
    )
    lines = run_command("plan events --as-of {as_of}").stdout
    expect lines.contains("{promise} Breaks could delay that.\n")
  })
}

// Options, files and output.

test "the date is required" with scenarios {
  with_example(() => { expect run_command("plan events").exit_code == 2 })
}

test "a file that can't be read stops the run" with scenarios {
  with_example(() => {
    expect run_command("x events --as-of 2024-06-30") == CommandResult {
      exit_code: 2,
      stderr: "pension: can't read the plan: \"x\": no such file or folder\n",
    }

    write_file("events", "Cy,2020-01-06,hire,\n")
    expect run_command(example_arguments) == CommandResult {
      exit_code: 2,
      stderr: "pension: can't read the events: the first line has to name the column worker\n",
    }
  })
}

test "lost output isn't reported as success" with scenarios {
  with_example(() => {
    process = start_command(example_arguments)
    process.close_output()
    expect process.wait_for_exit(1m) == 3
  })
}

// Refusing one worker, and going on with the rest.

test "workers with bad histories are named, and the others still get statements" with scenarios {
  with_example(() => {
    write_file(
      "events",
      example_events.replace(
        "event,hours\n",
        "event,hours\nCy,2020-01-31,hours,8\nDi,2020-01-06,hire,\n",
      ),
    )
    expect run_command(example_arguments) == CommandResult {
      exit_code: 1,
      stdout: example_statements,
      stderr: "pension: Cy: 2020-01-31: the worker wasn't employed on this day\n"
        + "pension: Di: the plan has an entry age, so it needs a date of birth\n",
    }
  })
}

const jo_events = """
  Jo,1980-02-01,birth,
  Jo,2020-01-06,hire,
  Jo,2020-12-31,hours,2000
  Jo,2021-12-31,hours,2000
  Jo,2022-04-20,hours,600
  Jo,2022-04-20,death,
  """

test "an event after a death or before a hire, or a missing birth, refuses only that worker"
    with scenarios {
  with_example(() => {
    plan = plan_file_with("full_vesting", `{"retirement_age":65,"disability":true,"death":true}`)
    write_file("plan", plan.replace(`"age": 21`, `"age": 0`))
    arguments = "plan events --as-of 2021-06-30"
    others = run_command(arguments).stdout
    expect others.starts_with("Ana, as of")

    too_late = "Jo: 2022-04-21: the worker had died before this day"
    (lines, reason) = each(
      ("{jo_events}\nJo,2022-04-21,hours,8", too_late),
      ("{jo_events}\nJo,2022-04-21,termination,", too_late),
      ("{jo_events}\nJo,2022-04-21,death,", too_late),
      (
        "{jo_events}\nJo,2020-01-05,disability,",
        "Jo: 2020-01-05: the worker hadn't been hired by this day",
      ),
      ("Hal,2021-01-04,hire,", "Hal: the plan has a retirement age, so it needs a date of birth"),
    )
    write_file("events", example_events + lines)
    expect run_command(arguments)
      == CommandResult { exit_code: 1, stdout: others, stderr: "pension: {reason}\n" }
  })
}

// The example's plan, with these ages. An entry age of 0 is none.
fn plan_file_with_ages(entry_age: Int, retirement_age: Int?) -> Text {
  rules = if retirement_age is some(age) { `{"retirement_age":` + "{age}}" } else { "\{}" }
  plan_file_with("full_vesting", rules).replace(`"age": 21`, `"age": ` + "{entry_age}")
}

test "under both ages, a missing birth is blamed on the retirement age, from the hire on"
    with scenarios {
  with_example(() => {
    write_file("plan", plan_file_with_ages(21, 65))
    write_file("events", header + "Kit,2021-01-04,hire,\n")
    expect run_command("plan events --as-of 2021-06-30") == CommandResult {
      exit_code: 1,
      stderr: "pension: Kit: the plan has a retirement age, so it needs a date of birth\n",
    }

    expect run_command("plan events --as-of 2021-01-03")
      == CommandResult { stdout: "Kit, as of 2021-01-03\nNot hired yet.\n\n" }
  })
}

fn dot_events(born: Str) -> Text {
  "Dot,{born},birth,\nDot,2005-01-03,hire,\nDot,2005-12-31,hours,2000\n"
}

test "a placeholder birth refuses only that worker, if the plan has either age" with scenarios {
  with_example(() => {
    write_file(
      "plan",
      each(plan_file_with_ages(21, 65), plan_file_with_ages(21, none), plan_file_with_ages(0, 65)),
    )
    arguments = "plan events --as-of 2006-01-01"
    others = run_command(arguments).stdout
    expect others.starts_with("Ana, as of")

    born = each("1900-01-01", "1899-12-30")
    write_file(
      "events",
      example_events.replace("event,hours\n", "event,hours\n" + dot_events(born)),
    )
    expect run_command(arguments) == CommandResult {
      exit_code: 1,
      stdout: others,
      stderr: "pension: Dot: the date of birth {born} is a placeholder, and the plan needs a real one\n",
    }
  })
}

test "a placeholder birth does no harm until it's needed, and a later one is believed"
    with scenarios {
  with_example(() => {
    (plan, born, as_of, lines) = each(
      (plan_file_with_ages(21, 65), "1900-01-01", "2004-01-01", "Not hired yet."),
      (plan_file_with_ages(0, none), "1900-01-01", "2006-01-01", "Owns 0% of the pension."),
      (
        plan_file_with_ages(21, 65),
        "1900-01-02",
        "2006-01-01",
        "Owns 100% of the pension.\nFull vesting applies from 2005-01-03, for retirement age.",
      ),
    )
    write_file("plan", plan)
    write_file("events", header + dot_events(born))
    outcome = run_command("plan events --as-of {as_of}")
    expect outcome.exit_code == 0 and outcome.stdout.contains("\n{lines}\n")
  })
}

test "a date or a count that runs off the calendar is refused" with scenarios {
  with_example(() => {
    reason = "the answer needs a date outside the years 0 to 9999"
    refusal = CommandResult {
      exit_code: 1,
      stderr: "pension: Ana: {reason}\npension: Ben: {reason}\n",
    }

    expect run_command("plan events --as-of 9999-12-31") == refusal

    for setting in [`"age": 21`, `"erase_after": 5`, `"freeze_after": 5`] {
      write_file("plan", plan_file.replace(setting, "{setting}000000000000000"))
      expect run_command(example_arguments) == refusal
    }
  })
}

// Refusing a setting or an event that makes no sense.

test "a death with hours, or years from hire with no retirement age, stops the run" with scenarios {
  with_example(() => {
    (name, contents) = each(
      ("events", example_events + jo_events + "8"),
      ("plan", plan_file_with("full_vesting", `{"years_from_hire":5}`)),
    )
    write_file(name, contents)
    outcome = run_command(example_arguments)
    expect outcome.exit_code == 2 and outcome.stdout == ""
  })
}

fn plan_file_with_changes(dates: [Text], steps: Str = `{"years":3,"percent":100}`) -> Text {
  changes = dates.map(date => `{"from":"` + date + `","vesting":[` + steps + "]}")
  plan_file_with("vesting_changes", "[{changes.join(",")}]")
}

fn from_july(plan: Str) -> Text {
  plan.replace(`"year_start_month": 1`, `"year_start_month": 7`)
}

test "a change needs good steps, and the first day of a later plan year" with scenarios {
  with_example(() => {
    write_file("plan", from_july(plan_file_with_changes(["2007-07-01"])))
    expect run_command(example_arguments).exit_code == 0

    (plan, reason) = each(
      (plan_file_with_changes(["2007-07-01"]), "the first day of a plan year"),
      (plan_file_with_changes(["2007-01-02"]), "the first day of a plan year"),
      (from_july(plan_file_with_changes(["2007-01-01"])), "the first day of a plan year"),
      (plan_file_with_changes(["2007-01-01", "2007-01-01"]), "a later day than the one before"),
      (plan_file_with_changes(["2010-01-01", "2007-01-01"]), "a later day than the one before"),
      (plan_file_with_changes(["2007-01-01"], ""), "needs one or more steps"),
      (
        plan_file_with_changes(["2007-01-01"]).replace(`"from"`, `"hours":{},"from"`),
        "isn't allowed here",
      ),
    )
    write_file("plan", plan)
    outcome = run_command(example_arguments)
    expect outcome.exit_code == 2 and outcome.stdout == "" and outcome.stderr.contains(reason)
  })
}

// Reading the lines of the events.

test "the columns may be in any order" with scenarios {
  with_example(() => {
    lines = example_events.lines().map(line => line.split(',').list().reversed().join(","))
    write_file("events", lines.join("\n"))
    expect run_command(example_arguments) == CommandResult { stdout: example_statements }
  })
}

test "spaces around the names of the columns stop the run" with scenarios {
  with_example(() => {
    write_file("events", example_events.replace(header, "worker, date, event, hours\n"))
    expect run_command(example_arguments) == CommandResult {
      exit_code: 2,
      stderr: "pension: can't read the events: the first line has to name the column date\n",
    }
  })
}

// Al's hours for 2006 are on line 5, and those for 2007 are on line 6.
fn al_events(note_for_2006: Str, note_for_2007: Str) -> Text {
  """
    worker,date,event,hours,note
    Al,1970-01-01,birth,,
    Al,2005-01-03,hire,,
    Al,2005-12-31,hours,2000,full time
    Al,2006-12-31,hours,2000,{note_for_2006}
    Al,2007-12-31,hours,2000,{note_for_2007}
    """
}

test "a line break in a cell stops the run, and the record's first line is named" with scenarios {
  with_example(() => {
    events = each(al_events(`"`, `"`), al_events("\"nights,\nB shift\"", ""))
    write_file("events", events.replace("\n", each("\n", "\r\n")))
    expect run_command("plan events --as-of 2008-01-01") == CommandResult {
      exit_code: 2,
      stderr: "pension: can't read the events: line 5: a record has to be one line, "
        + "but a quoted cell has a line break in it\n",
    }
  })
}

test "a quoted note can have commas and quotes" with scenarios {
  with_example(() => {
    write_file("events", al_events(`"nights, ""B"" shift"`, ""))
    outcome = run_command("plan events --as-of 2008-01-01")
    expect outcome.exit_code == 0 and outcome.stdout.contains("\nOwns 40% of the pension.\n")
  })
}

// Reading names.

// Ann Lee leaves with two years of service, and earns a third under a name that may be typed
// otherwise. This returns the title and the percentage of each statement.
fn statements_of_ann(later_name: Str, is_reversed: Bool = false) -> List<Text> {
  var records: List<Text> = [
    "Ann Lee,2001-01-08,hire,",
    "Ann Lee,2001-12-31,hours,2000",
    "Ann Lee,2002-12-31,hours,2000",
    "Ann Lee,2002-12-31,termination,",
    "{later_name},2003-01-06,hire,",
    "{later_name},2003-12-31,hours,2000",
  ]
  if is_reversed { records.reverse() }
  write_file("plan", plan_file.replace(`"age": 21`, `"age": 0`))
  write_file("events", header + records.join("\n"))
  outcome = run_command("plan events --as-of 2004-01-01")
  expect outcome.exit_code == 0
  outcome.stdout.lines()
    .filter(line => line.contains(", as of") or line.starts_with("Owns"))
    .map(line => "{line}")
}

test "no kind of space and no invisible mark splits a worker" with scenarios {
  with_example(() => {
    name = each(
      "Ann\u{a0}Lee",
      "Ann  Lee",
      "Ann\tLee",
      "\u{feff}Ann Lee",
      "Ann Lee\u{200b}",
      "Ann \u{200b} Lee",
    )
    expect statements_of_ann(name, is_reversed: each(false, true))
      == ["Ann Lee, as of 2004-01-01", "Owns 40% of the pension."]
  })
}

test "a name in another case, or without its space, is another worker" with scenarios {
  with_example(() => {
    name = each("ann lee", "AnnLee")
    expect statements_of_ann(name) == [
      "Ann Lee, as of 2004-01-01",
      "Owns 20% of the pension.",
      "{name}, as of 2004-01-01",
      "Owns 0% of the pension.",
    ]
  })
}

test "a name that's only an invisible mark stops the run, as a blank one does" with scenarios {
  with_example(() => {
    write_file("events", "{header}{each("", "\u{200b}")},2001-01-08,hire,\n")
    expect run_command(example_arguments) == CommandResult {
      exit_code: 2,
      stderr: "pension: can't read the events: worker: can't be blank, on line 2\n",
    }
  })
}

// Reading hours.

fn run_with_ed(event_and_hours: Str) -> CommandResult {
  lines = "Ed,1970-01-01,birth,\nEd,2005-01-03,hire,\nEd,2005-12-31,{event_and_hours}\n"
  write_file("events", header + lines)
  run_command("plan events --as-of 2005-12-31 --json")
}

test "hours with three digits after the point stop the run" with scenarios {
  with_example(() => {
    cells = each("hours,1.500", `hours,"1.500"`, "hours,80.000", "leave,1.040")
    expect run_with_ed(cells) == CommandResult {
      exit_code: 2,
      stderr: "pension: can't read the events: line 4: "
        + "hours can't have three digits after the point, since 1.500 may mean 1500 or 1.5\n",
    }
  })
}

test "hours that don't belong on their line are refused for that, however they're written"
    with scenarios {
  with_example(() => {
    write_file("events", header + "Al,2020-01-06,hire,1.500\n")
    expect run_command(example_arguments) == CommandResult {
      exit_code: 2,
      stderr: "pension: can't read the events: line 2: "
        + "give hours for the events hours and leave, and for no others\n",
    }
  })
}

test "hours with more digits after the point, or fewer, are read" with scenarios {
  with_example(() => {
    (written, worked) =
      each(("1500", "1500.00"), ("1.5", "1.50"), ("1.50", "1.50"), ("80.0000", "80.00"))
    outcome = run_with_ed("hours,{written}")
    expect outcome.exit_code == 0 and outcome.stdout.contains(`"worked":` + "{worked},")
  })
}
