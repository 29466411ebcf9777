// Writes out a worker's statement, as text for people or as JSON for programs.
import format { Flat }
import json { Json }
import printf
import time { Date }
import unicode
import ./pension/absences { Forecast }
import ./pension/freezes { FrozenShare }
import ./pension/full_vestings { FullVesting }
import ./pension/participation { Entry }
import ./pension/plans { Plan, TotalHours }
import ./pension/statements { Statement }
import ./pension/vesting { Change, Row, Service }

// A statement, with the answers that a library caller would get from its methods. The warnings go
// inside `participation`, so this can't be a `Flat<Statement>`, and has to repeat the other fields.
// A test reads the JSON back as a Statement, to see that none is left out.
data Report {
  worker: Text,
  costly_on: Date?,
  as_of: Date,
  participation: ParticipationReport,
  service: Service,
  frozen: List<FrozenShare>,
  schedule_from: Date?,
  full_vesting: FullVesting?,
  full_vesting_due: Date?,
  died_on: Date?,
  absence: Forecast,
  rows: List<Row>,
}

data ParticipationReport {
  years: Size,
  eligible_on: Date?,
  entries: List<EntryReport>,
  breaks_could_delay: Bool?,  // It's left out unless it's true.
}

data EntryReport { entry: Flat<Entry>, breaks_could_delay: Bool }

Report is Json

// Returns one line.
pub fn as_json(worker: Str, plan: Plan, statement: Statement) -> Text {
  json.encode(Report {
    worker,
    costly_on: statement.absence.costly_on(),
    as_of: statement.as_of,
    participation: participation_report(plan, statement),
    service: statement.service,
    frozen: statement.frozen,
    schedule_from: statement.schedule_from,
    full_vesting: statement.full_vesting,
    full_vesting_due: statement.full_vesting_due,
    died_on: statement.died_on,
    absence: statement.absence,
    rows: statement.rows,
  }) + "\n"
}

fn participation_report(plan: Plan, statement: Statement) -> ParticipationReport {
  member = statement.participation
  ParticipationReport {
    years: member.years,
    eligible_on: member.eligible_on,
    entries: member.entries.map(entry => EntryReport {
      entry: Flat(entry),
      breaks_could_delay: statement.breaks_could_delay(plan, entry),
    }),
    breaks_could_delay: if statement.breaks_could_delay_on_rehire(plan) { true } else { none },
  }
}

pub fn as_text(worker: Str, plan: Plan, statement: Statement) -> Text {
  title = "{printf.replace_control_chars(worker)}, as of {statement.as_of}\n"
  if statement.rows.is_empty() { return title + "Not hired yet.\n\n" }

  owned = ownership_lines(statement) + schedule_lines(statement) + full_vesting_lines(statement)
  lines = match statement.died_on {
    none => participation_lines(plan, statement) + owned + absence_lines(statement)
    some(date) => participation_lines_after_death(statement) + owned + ["Died on {date}."]
  }

  title + year_table(statement.rows) + lines.join("\n") + "\n\n"
}

fn year_table(rows: [Row]) -> Text {
  var cells: List<List<Text>> = [
    ["Plan year", "Worked", "Leave", "Kind", "Counted", "Owned", "Earlier service"],
  ]
  for row in rows {
    year = row.year
    kind = if year.kind == :break_in_service { "break" } else { year.kind.name }
    var line: List<Text> = [
      "{year.period.first}",
      hours_text(year.worked),
      hours_text(year.leave),
      kind,
      "{row.service.counted}",
      "{row.service.percent}%",
    ]
    if row.change is some(change) { line.push(change_text(change)) }
    cells.push(line)
  }

  unicode.format_table(cells, [:left, :right, :right, :left, :right, :right])
}

fn hours_text(hours: TotalHours) -> Text { hours.text().without_trailing_zeros() }

fn change_text(change: Change) -> Text {
  match change {
    :suspended(years) => "{years.with_noun("year", "years")} suspended"
    :restored(years) => "{years.with_noun("year", "years")} restored"
    :erased(0) => "erased"
    :erased(years) => "{years.with_noun("year", "years")} erased"
  }
}

// Describes each entry, with any warning, and then what the worker needs for their next one.
fn participation_lines(plan: Plan, statement: Statement) -> List<Text> {
  member = statement.participation
  var lines = member.entries.map(entry => {
    describe_entry(entry, statement.as_of) + warning(statement.breaks_could_delay(plan, entry))
  })

  if member.eligible_on is none { lines.push("Needs more service to enter the plan.") }
  if statement.eligible_if_rehired() is some(date) {
    line = "Eligible from {date}, but has to be employed to enter the plan."
    lines.push(line + warning(statement.breaks_could_delay_on_rehire(plan)))
  }

  lines
}

fn warning(could_delay: Bool) -> Str {
  if could_delay { " Breaks could delay that." } else { "" }
}

// Nothing is promised to a worker who has died, so these leave out any entry that's held.
fn participation_lines_after_death(statement: Statement) -> List<Text> {
  made = statement.participation.entries.filter(entry => entry.status == :entered)
  if made.is_empty() { return ["Never entered the plan."] }
  made.map(entry => describe_entry(entry, statement.as_of))
}

fn describe_entry(entry: Entry, as_of: Date) -> Text {
  ending = if entry.through is some(last_day) { ", through {last_day}" } else { "" }
  condition = if entry.date > as_of { ", if still employed" } else { "" }
  match entry.status {
    :entered => "Entered the plan on {entry.date}{ending}."
    :upcoming => "Will enter the plan on {entry.date}{condition}."
    :held => "After a year of service, will be in the plan from {entry.date}{ending}{condition}."
  }
}

fn ownership_lines(statement: Statement) -> List<Text> {
  var lines = List<Text>(), since: Date? = none
  for share in statement.frozen {
    start = if since is some(date) { "since {date} and " } else { "" }
    lines.push(
      "Owns {share.percent}% of the pension earned {start}before {share.earned_before}, frozen on {share.frozen_on}."
    )
    since = share.earned_before
  }

  rest = if since is some(date) { " earned since {date}" } else { "" }
  lines + ["Owns {statement.service.percent}% of the pension{rest}."]
}

fn schedule_lines(statement: Statement) -> List<Text> {
  from = statement.schedule_from else return []
  ["Vests under the schedule from {from}."]
}

fn full_vesting_lines(statement: Statement) -> List<Text> {
  if statement.full_vesting_due is some(due) {
    return ["Full vesting will apply from {due}, for retirement age, if still employed."]
  }

  full = statement.full_vesting else return []
  ["Full vesting applies from {full.from}, for {full.cause.words}."]
}

fn absence_lines(statement: Statement) -> List<Text> {
  absence = statement.absence
  var lines: List<Text> = ["With no more hours:"]
  if absence.break_on is some(date) { lines.push("  next break on {date}") }
  if absence.suspended_on is some(date) { lines.push("  service suspended on {date}") }
  if absence.erased_on is some(date) { lines.push("  service erased on {date}") }
  if absence.frozen_on is some(date) { lines.push("  percentage frozen on {date}") }
  if absence.costly_if_leaving is some(date) {
    due = statement.full_vesting_due else panic("only a retirement date makes leaving costly")
    return lines + ["If employment ends before {due}, an absence could become costly on {date}."]
  }

  costly_on =
    absence.costly_on() else return lines + ["An absence would take nothing more for good."]

  chance = absence.to_avoid else panic("every costly date comes with a last chance")
  hours = hours_text(chance.more_than)
  lines + [
    "An absence would become costly on {costly_on}.",
    "The last chance to avoid that is to work more than {hours} hours from {chance.from} through {costly_on}.",
  ]
}
