import random
import ./pension/plans { Step, VestingChange }
import ./pension/samples { day, example_plan, full_plan, on }
import ./sample_files { header, plan_file, plan_file_with }

test "a plan is read whole, and needs only its schedule" {
  expect parse_plan(plan_file) == example_plan()
  expect parse_plan(`{"vesting": [{"years": 3, "percent": 100}]}`)
    == Plan { vesting: [Step { years: 3, percent: 100 }] }
}

test "a plan that's misspelled or makes no sense is refused" {
  (right, wrong) = each(
    (`"erase_after"`, `"erase"`),
    (`"erase_after": 5`, `"erase_after": 0`),
    (`"break_at_most": 500`, `"break_at_most": 1000`),
    (`"percent": 60`, `"percent": 30`),
    (`"percent": 100`, `"percent": 101`),
    (`"year_start_month": 1`, `"year_start_month": 13`),
  )
  expect parse_plan(plan_file.replace(right, wrong)) fails json.Error { .. }
}

test "full vesting is off unless it's given, and years from hire need a retirement age" {
  expect parse_plan(plan_file_with("full_vesting", `{}`)) == parse_plan(plan_file)

  rules = `{"retirement_age":65,"years_from_hire":5,"disability":true,"death":true}`
  expect parse_plan(plan_file_with("full_vesting", rules)) == full_plan(5)

  wrong =
    each(`{"years_from_hire":5}`, `{"years_from_hire":0}`, `{"retirement_age":-1}`, `{"age":65}`)
  expect parse_plan(plan_file_with("full_vesting", wrong)) fails json.Error { .. }
}

test "changes of schedule are read, and an empty list is the same as none" {
  expect parse_plan(plan_file_with("vesting_changes", "[]")) == parse_plan(plan_file)

  list = `[{"from":"2007-01-01","vesting":[{"years":3,"percent":100}]}]`
  expect parse_plan(plan_file_with("vesting_changes", list)).vesting_changes
    == [VestingChange { from: day("2007-01-01"), vesting: [Step { years: 3, percent: 100 }] }]
}

test "events are gathered by worker" {
  found = parse_events(
    header + "Bo,2020-01-06,hire,\nAl,2020-01-07,hire,\n Bo , 2020-01-31 ,hours,7.25\n"
  )
  expect found.keys() == ["Bo", "Al"]
  expect found.get("Bo") == [on("2020-01-06", :hire), on("2020-01-31", :hours(7.25))]
}

test "a disability and a death are events" {
  expect parse_events(header + "Al,2020-01-06,disability,\nAl,2020-01-07,death,\n").get("Al")
    == [on("2020-01-06", :disability), on("2020-01-07", :death)]
}

test "a name is one worker, however its accents and the spaces around it were typed" {
  name = each("Jose\u{301}", "Jos\u{e9}\u{a0}", "\u{3000}Jos\u{e9}")
  found = parse_events(header + "Jos\u{e9},2018-01-01,hire,\n{name},2020-01-01,hire,\n")
  expect found.keys() == ["Jos\u{e9}"]
}

test "names that differ in case or in accents are different workers" {
  lines = ["Jos\u{e9}", "Jose", "JOSE"].map(name => "{name},2020-01-01,hire,\n")
  expect parse_events(header + lines.join("")).size == 3
}

test "a bad cell is refused, with its line" {
  line = each(
    ",2020-01-06,hire,",
    "\u{a0},2020-01-06,hire,",
    "Al,2020-02-30,hire,",
    "Al,2020-01-06,fired,",
    "Al,2020-01-06,hours,-1",
    "Al,2020-01-06,hours,8784.01",
    "Al,2020-01-06,hours,0.001",
  )
  expect parse_events(header + line) fails csv.RecordError { line: 2, .. }
}

test "hours go with work and leave, and nothing else" {
  line = each(
    "Al,2020-01-06,hire,8",
    "Al,2020-01-06,hours,",
    "Al,2020-01-06,leave,",
    "Al,2020-01-06,disability,8",
    "Al,2020-01-06,death,8",
  )
  expect parse_events(header + line) fails MisplacedHours { line: 2 }
}

// What someone might type in a column of notes. One that's whole begins and ends on its own line.
table Note      | text: Str             | is_whole: Bool {
  empty         | ""                    | true
  plain         | "full time"           | true
  quoted        | `"nights, ""B"" too"` | true
  quoted_ditto  | `""""`                | true
  ditto         | `"`                   | false
  opening       | `"nights`             | false
  closing       | `shift"`              | false
  split_by_lf   | "\"a\nb\""            | false
  split_by_crlf | "\"a\r\nb\""          | false
  split_by_cr   | "\"a\rb\""            | false
}

data NotedLine { note: Note, follows_blank_line: Bool }
type NotedLines = List<NotedLine> where 1 <= it.size <= 6

fn line_named_by_refusal(events: Str) -> Int? {
  _ = parse_events(events) catch e {
    (_, rest) = "{e}".cut_text("line ")
    return unicode.split_prefix_where(try rest, c => c.is_digit()).0.to_int()
  }

  none
}

test "each line is read as a record, or the first that isn't one is named" (lines: NotedLines) {
  (line_end, is_note_first) = (each("\n", "\r\n"), each(false, true))
  var rows = List<Text>(), first_broken: Int? = none
  for at, line in lines {
    if line.follows_blank_line { rows.push("") }
    cells = if at == 0 { header.trim() } else { "Al,2020-01-0{at},hours,{at}" }
    note = line.note.text
    rows.push(if is_note_first { "{note},{cells}" } else { "{cells},{note}" })
    if not line.note.is_whole { first_broken = first_broken else rows.size }
  }

  events = rows.join(line_end)
  expect line_named_by_refusal(events) == first_broken
  if first_broken is none {
    expect (parse_events(events).get("Al") else []).size == lines.size - 1
  }
}

test "a ditto mark is blamed for its own line, even if it runs into a later quoted note" {
  lines = ["worker,date,event,hours,note", `Al,2020-01-06,hire,,"`, `Al,2020-01-07,hours,8,"late"`]
  expect parse_events(lines.join("\n")) fails LineBreakInCell { line: 2 }
}

test "a line break in the header can't hide the first record" {
  expect parse_events(
    "worker,date,event,hours,\"\nAl,2020-01-06,hours,8,\"\n"
  ) fails LineBreakInCell { line: 1 }
}

// These are all of Unicode's white space, but for the LF and the CR that end a record.
const spaces = "\t\u{b}\u{c} \u{85}\u{a0}\u{1680}\u{2000}\u{2001}\u{2002}\u{2003}\u{2004}\u{2005}"
  + "\u{2006}\u{2007}\u{2008}\u{2009}\u{200a}\u{2028}\u{2029}\u{202f}\u{205f}\u{3000}"

const marks = "\u{ad}\u{200b}\u{200e}\u{200f}\u{2060}\u{feff}"

fn random_run(edit rng: random.Rng, choices: Str, at_least: Int) -> Text {
  var run = ""
  for _ in 0..at_least + rng.below(3) {
    run.push_char(rng.choice(choices.char_list()) else panic("there are choices"))
  }

  run
}

// Puts marks anywhere, even between a letter and its accent, and any spaces around each word.
fn retyped(edit rng: random.Rng, name: Str) -> Text {
  var typed = random_run(edit rng, spaces + marks, 0)
  for c in unicode.nfd(name).chars {
    if c == ' ' {
      typed.add(random_run(edit rng, spaces, 1) + random_run(edit rng, spaces + marks, 0))
    } else {
      typed.push_char(c)
    }

    typed.add(random_run(edit rng, marks, 0))
  }

  typed + random_run(edit rng, spaces + marks, 0)
}

test "however a name's spaces and marks are typed, it's that worker and no other" (seed: u64) {
  // The last has a zero-width non-joiner, which is part of how some names are spelled.
  names: List<Text> = [
    "Ann Lee",
    "ann lee",
    "AnnLee",
    "An n Lee",
    "Jos\u{e9} de la Cruz",
    "Ann\u{200c}Lee",
  ]
  var rng = random.new(seed), events = header + ""
  for name in names + names { events.add("{retyped(edit rng, name)},2020-01-06,hire,\n") }
  found = parse_events(events)
  expect found.keys() == names and found.all((_, hires) => hires.size == 2)

  blank = retyped(edit rng, "")
  expect parse_events("{header}{blank},2020-01-06,hire,") fails csv.RecordError { line: 2, .. }
}

// How a cell may be wrapped without changing its number.
const wrappings: List<(Text, Text)> = [("", ""), (" ", "\t"), (`"`, `"`), (`" `, ` "`), ("+0", "")]

test "hours are read as written, unless a point could be a mark of thousands" (hours: Hours) {
  (before, after) = wrappings[each(0..wrappings.size)]
  (event, kind) = each(("hours", EventKind.hours(hours)), ("leave", EventKind.leave(hours)))

  // The number has as few places as it needs, and then up to three zeros.
  shortest = hours.text().without_trailing_zeros()
  (whole, fraction) = shortest.cut('.')
  digits = "{fraction else ""}{"0".repeat(each(0..=3))}"
  events = "{header}Al,2020-01-06,{event},{before}{whole}.{digits}{after}\n"
  if digits.size == 3 {
    expect line_named_by_refusal(events) == 2
  } else {
    expect parse_events(events).get("Al") == [on("2020-01-06", kind)]
  }
}
