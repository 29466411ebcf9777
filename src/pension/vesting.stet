// Replays classified years into service that counts, is suspended or is erased.
part proofs/vesting

import time { Date }
import ./calendar
import ./full_vestings
import ./histories { History }
import ./plans { BreakRules, Percent, Plan }
import ./schedules
import ./years { Year, YearKind }

// Where each of a worker's years of service stands, and how much the worker owns.
pub data Service {
  counted: Size = 0,
  suspended: Size = 0,
  erased: Size = 0,
  breaks_in_a_row: Size = 0,
  percent: Percent,
}

// What happened to earlier service, and to how many years of it. Erasing no years still matters,
// since the worker then has to qualify for entry again.
pub type Change = suspended(Size) | restored(Size) | erased(Size)

// One plan year, and the service as that year left it.
pub data Row { year: Year, change: Change?, service: Service }

// The service of a worker who has yet to be hired, and so to start on a schedule.
pub fn Service.new(plan: Plan) -> Service { Service { percent: plan.least_percent() } }

// The years that haven't been erased.
pub fn Service.kept(self) -> Int { @counted + @suspended }

// Returns a row for each plan year from the first hire through `as_of`.
pub fn rows_through(plan: Plan, history: History, as_of: Date) -> List<Row> {
  claim if succeeds { is_replay(plan, history, as_of, result) }
  claim if succeeds and not result.is_empty() {
    result.sum(row => row.year.worked.units)
      == history.worked.filter(record => record.date <= as_of).sum(record => record.hours.units)
  }

  rows_for(
    plan,
    years.classify(plan, history, as_of),
    full_vestings.find(plan, history, as_of)?.from,
  )
}

// Returns a row for each year. Full vesting applies from `vested_from`, if that's given.
fn rows_for(plan: Plan, classified: [Year], vested_from: Date? = none) -> List<Row> {
  proved require every at in 1..classified.size {
    classified[at - 1].period.last <= classified[at].period.last
  }

  claim result.map(row => row.year) == classified
  claim never_falls(result)
  claim is_fair(plan, result)
  claim follows_rules(plan, result)
  claim every row in result { obeys_plan(plan.breaks, row) }
  claim every at, row in result { row.service.breaks_in_a_row <= at + 1 }
  claim every at, row in result {
    owns_its_due(plan, result, at, vested_from is some(day) and day <= row.year.period.last)
  }

  // Each year of service is in exactly one place.
  claim if result.last() is some(row) {
    row.service.kept() + row.service.erased == classified.count(year => year.kind == :service)
  }

  var rows = List<Row>(), service = Service.new(plan)
  for at, year in classified {
    invariant service == service_before(plan, rows, rows.size)
    invariant service.kept() + service.erased
      == classified[..at].count(done => done.kind == :service)

    // Erasures and freezes come on a year's last day, so full vesting on any of its days stops
    // them.
    if vested_from is some(day) and day <= year.period.last { service.percent = 100 }
    if schedules.sets_schedule(at, year) { service.vest(plan, year) }
    change = service.advance(plan.breaks, year.kind)
    rows.push(Row { year, change, service })
  }

  rows
}

// Counts the unerased years, and any that this one earns, under this year's schedule. Full vesting
// or an earlier schedule may have given more, and the worker keeps that.
fn Service.vest(edit self, plan: Plan, year: Year) {
  claim @percent == scheduled_percent(plan, old self, year, true) and @percent >= old @percent

  unerased = @kept() + Int(year.kind == :service)
  @percent = max(@percent, plan.percent_for(unerased, year.period.first))
}

// Applies the rules for breaks to one more year.
internal fn Service.advance(edit self, rules: BreakRules, kind: YearKind) -> Change? {
  claim @percent == old @percent
  claim @kept() + @erased
    == (old self).kept() + old @erased + (if kind == :service { 1 } else { 0 })
  claim is_fair_step(rules, old self, kind, self)

  match kind {
    :service => return @earn_year()
    :break_in_service => return @take_break(rules)
    :neutral | :protected => @breaks_in_a_row = 0
    :open => {}
  }

  none
}

fn Service.earn_year(edit self) -> Change? {
  restored = @suspended
  @counted += restored + 1
  @suspended = 0
  @breaks_in_a_row = 0
  if restored > 0 { :restored(restored) } else { none }
}

fn Service.take_break(edit self, rules: BreakRules) -> Change? {
  @breaks_in_a_row += 1
  kept = @kept()

  // With == and not >=, a run of breaks erases only once, however long it goes on.
  if @percent == 0 and rules.erase_after is some(needed) and @breaks_in_a_row == max(needed, kept) {
    @erased += kept
    @counted = 0
    @suspended = 0
    return :erased(kept)
  }

  if not rules.suspend or @counted == 0 { return none }
  @suspended = kept
  @counted = 0
  :suspended(kept)
}

// The rest of this file is for claims. It says what the rows have to be, without the code above.

// The rows are all that a history gives through a day. Only one list of rows can be.
pub spec fn is_replay(plan: Plan, history: History, as_of: Date, rows: [Row]) -> Bool {
  opaque
  start_month = plan.year_start_month
  are_plan_years(plan, rows)
    and rows.is_empty() == history.employments.all(job => job.hired > as_of)
    and (if rows.first() is some(row) {
      row.year.number == calendar.year_of(history.employments[0].hired, start_month)
    })
    and (if rows.last() is some(row) { row.year.number == calendar.year_of(as_of, start_month) })
    and (every row in rows { years.is_right(row.year, plan, history, as_of) })
    and (every at, row in rows {
      owns_its_due(plan, rows, at, row.is_fully_vested(plan, history, as_of))
    })
    and follows_rules(plan, rows)
    and never_falls(rows)
}

pub spec fn owns_its_due(plan: Plan, rows: [Row], at: Int, is_fully_vested: Bool) -> Bool {
  row = rows.get(at) else return false
  scheduled = scheduled_percent(plan, service_before(plan, rows, at), row.year, at == 0)
  row.service.percent == if is_fully_vested { 100 } else { scheduled }
}

// Only the year of the first hire, or one with work, can raise a percentage by a schedule.
spec fn scheduled_percent(plan: Plan, before: Service, year: Year, is_first: Bool) -> Int {
  if year.worked == 0 and not is_first { return before.percent }
  unerased = before.kept() + Int(year.kind == :service)
  max(before.percent, plan.percent_for(unerased, year.period.first))
}

// Full vesting shows in the row of the year in which it applies, and in all later ones.
pub spec fn Row.is_fully_vested(self, plan: Plan, history: History, as_of: Date) -> Bool {
  full_vestings.applies_by(plan, history, min(@year.period.last, as_of))
}

// The rows are for consecutive plan years.
pub spec fn are_plan_years(plan: Plan, rows: [Row]) -> Bool {
  every at, row in rows {
    row.year.number == rows[0].year.number + at
      and calendar.is_plan_year(row.year.period, row.year.number, plan.year_start_month)
  }
}

pub spec fn never_falls(rows: [Row]) -> Bool {
  every later in 0..rows.size {
    every earlier in 0..later { rows[earlier].service.percent <= rows[later].service.percent }
  }
}

pub spec fn is_fair(plan: Plan, rows: [Row]) -> Bool {
  every at, row in rows {
    is_fair_step(plan.breaks, service_before(plan, rows, at), row.year.kind, row.service)
  }
}

pub spec fn latest_service(plan: Plan, rows: [Row]) -> Service {
  service_before(plan, rows, rows.size)
}

pub spec fn service_before(plan: Plan, rows: [Row], at: Int) -> Service {
  if 0 < at <= rows.size { rows[at - 1].service } else { Service.new(plan) }
}

// Service is lost only as the rule of parity allows, and a year of service brings back all the
// rest.
spec fn is_fair_step(rules: BreakRules, before: Service, kind: YearKind, after: Service) -> Bool {
  may_erase = kind == :break_in_service
    and before.percent == 0
    and after.breaks_in_a_row >= before.kept()
    and rules.erase_after is some(needed)
    and after.breaks_in_a_row >= needed
  breaks = match kind {
    :break_in_service => before.breaks_in_a_row + 1
    :open => before.breaks_in_a_row
    :service | :neutral | :protected => 0
  }

  after.breaks_in_a_row == breaks
    and (may_erase or after.kept() >= before.kept() and after.erased == before.erased)
    and (kind == :break_in_service or after.counted >= before.counted)
    and (kind != :service or after.counted == before.kept() + 1 and after.suspended == 0)
}

// Service is suspended or erased only under a plan that says so, and then as soon as it says.
pub spec fn obeys_plan(rules: BreakRules, row: Row) -> Bool {
  service = row.service
  suspends = if rules.suspend {
    service.breaks_in_a_row == 0 or service.counted == 0
  } else {
    service.suspended == 0
  }

  erases = match rules.erase_after {
    some(needed) => service.percent > 0
      or service.kept() == 0
      or service.breaks_in_a_row < max(needed, service.kept())
    none => service.erased == 0
  }

  suspends and erases
}

pub spec fn follows_rules(plan: Plan, rows: [Row]) -> Bool {
  every at, row in rows { is_next(plan, service_before(plan, rows, at), row, at == 0) }
}

// The service before a year, the year itself and whether the worker is fully vested decide all of
// the rest of its row. `owns_its_due` says which of the two percentages it has.
pub spec fn is_next(plan: Plan, before: Service, row: Row, is_first: Bool) -> Bool {
  (kind, after, kept) = (row.year.kind, row.service, before.kept())
  is_erased = kind == :break_in_service
    and after.percent == 0
    and plan.breaks.erase_after is some(needed)
    and after.breaks_in_a_row == max(needed, kept)
  is_suspended =
    kind == :break_in_service and plan.breaks.suspend and before.counted > 0 and not is_erased
  is_restored = kind == :service and before.suspended > 0
  is_reported = match row.change {
    some(:erased(count)) => is_erased and count == kept
    some(:suspended(count)) => is_suspended and count == kept
    some(:restored(count)) => is_restored and count == before.suspended
    none => not (is_erased or is_suspended or is_restored)
  }

  is_reported
    and is_fair_step(plan.breaks, before, kind, after)
    and after.erased == before.erased + (if is_erased { kept } else { 0 })
    and after.kept() == (if is_erased { 0 } else { kept + Int(kind == :service) })
    and after.suspended
      == (if is_suspended { kept } else if is_erased or is_restored { 0 } else { before.suspended })
    and after.percent >= before.percent
    and (after.percent == 100
      or after.percent == scheduled_percent(plan, before, row.year, is_first))
}
