// Replays classified years into service that counts, is suspended or is erased.
import time { Date }
import ./plans { BreakRules, Percent, Plan }
import ./years { Year, YearKind }

// Where each of a worker's years of service stands, and how much the worker owns.
pub data Service {
  counted: Size = 0,
  suspended: Size = 0,
  erased: Size = 0,
  breaks_in_a_row: Size = 0,
  percent: Percent,
}

// What happened to earlier service, and to how many years of it. Erasing no years still matters,
// since the worker then has to qualify for entry again.
pub type Change = suspended(Size) | restored(Size) | erased(Size)

// One plan year, and the service as that year left it.
pub data Row { year: Year, change: Change?, service: Service }

// The service of a worker who has just been hired.
pub fn Service.new(plan: Plan) -> Service { Service { percent: plan.percent_for(0) } }

// The years that haven't been erased.
pub fn Service.kept(self) -> Int { @counted + @suspended }

pub fn replay(plan: Plan, classified: [Year]) -> List<Row> {
  claim result.map(row => row.year) == classified
  claim never_falls(result)
  claim is_fair(plan, result)
  claim every row in result { row.service.percent == plan.percent_for(row.service.kept()) }

  // Each year of service is in exactly one place.
  claim if result.last() is some(row) {
    row.service.kept() + row.service.erased == classified.count(year => year.kind == :service)
  }

  var rows = List<Row>(), service = Service.new(plan)
  for at, year in classified {
    invariant service == service_before(plan, rows, rows.size)
    invariant service.kept() + service.erased
      == classified[..at].count(done => done.kind == :service)

    change = service.advance(plan, year.kind)
    rows.push(Row { year, change, service })
  }

  rows
}

pub spec fn never_falls(rows: [Row]) -> Bool {
  every later in 0..rows.size {
    every earlier in 0..later { rows[earlier].service.percent <= rows[later].service.percent }
  }
}

pub spec fn is_fair(plan: Plan, rows: [Row]) -> Bool {
  every at, row in rows {
    is_fair_step(plan.breaks, service_before(plan, rows, at), row.year.kind, row.service)
  }
}

spec fn service_before(plan: Plan, rows: [Row], at: Int) -> Service {
  if 0 < at <= rows.size { rows[at - 1].service } else { Service.new(plan) }
}

// Service is lost only as the rule of parity allows, and a year of service brings back all the
// rest.
spec fn is_fair_step(rules: BreakRules, before: Service, kind: YearKind, after: Service) -> Bool {
  may_erase = kind == :break_in_service
    and before.percent == 0
    and after.breaks_in_a_row >= before.kept()
    and rules.erase_after is some(needed)
    and after.breaks_in_a_row >= needed
  breaks = match kind {
    :break_in_service => before.breaks_in_a_row + 1
    :open => before.breaks_in_a_row
    :service | :neutral | :protected => 0
  }

  after.breaks_in_a_row == breaks
    and (may_erase or after.kept() >= before.kept() and after.erased == before.erased)
    and (kind == :break_in_service or after.counted >= before.counted)
    and (kind != :service or after.counted == before.kept() + 1 and after.suspended == 0)
}

fn Service.advance(edit self, plan: Plan, kind: YearKind) -> Change? {
  proved require @percent == plan.percent_for(@kept())
  claim @percent == plan.percent_for(@kept()) and @percent >= old @percent
  claim @kept() + @erased
    == (old self).kept() + old @erased + (if kind == :service { 1 } else { 0 })
  claim is_fair_step(plan.breaks, old self, kind, self)

  match kind {
    :service => return @earn_year(plan)
    :break_in_service => return @take_break(plan.breaks)
    :neutral | :protected => @breaks_in_a_row = 0
    :open => {}
  }

  none
}

fn Service.earn_year(edit self, plan: Plan) -> Change? {
  restored = @suspended
  @counted += restored + 1
  @suspended = 0
  @breaks_in_a_row = 0
  @percent = plan.percent_for(@counted)
  if restored > 0 { :restored(restored) } else { none }
}

fn Service.take_break(edit self, rules: BreakRules) -> Change? {
  @breaks_in_a_row += 1
  kept = @kept()

  // With == and not >=, a run of breaks erases only once, however long it goes on.
  if @percent == 0 and rules.erase_after is some(needed) and @breaks_in_a_row == max(needed, kept) {
    @erased += kept
    @counted = 0
    @suspended = 0
    return :erased(kept)
  }

  if not rules.suspend or @counted == 0 { return none }
  @suspended = kept
  @counted = 0
  :suspended(kept)
}

// Of what was earned before a long run of breaks, the worker owns this percentage for good.
pub data FrozenShare { earned_before: Date, percent: Percent, frozen_on: Date }

// Lists the shares that the rows of a `replay` have frozen, oldest first.
pub fn frozen_shares(rules: BreakRules, rows: [Row]) -> List<FrozenShare> {
  // A share is frozen at all that the worker owned on that day.
  claim every share in result {
    any row in rows {
      row.year.period.last == share.frozen_on and row.service.percent == share.percent
    }
  }

  needed = rules.freeze_after else return []
  var shares = List<FrozenShare>()
  for at, row in rows {
    if row.year.kind != :break_in_service or row.service.breaks_in_a_row != needed { continue }

    // There's nothing to freeze if the worker owns it all, or began with these breaks.
    first_break = at + 1 - needed
    if row.service.percent == 100 or first_break == 0 { continue }
    shares.push(FrozenShare {
      earned_before: rows[first_break].year.period.first,
      percent: row.service.percent,
      frozen_on: row.year.period.last,
    })
  }

  shares
}
