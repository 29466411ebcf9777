// What a plan supplies: hour thresholds, rules for entry and for breaks, and vesting schedules.
import json { Json }
import time { Date, Month }
import ./calendar { OutsideCalendar }

// The hours in one threshold or one record. A leap year has 8,784.
pub type Hours = TotalHours where it <= 8784
pub type TotalHours = Decimal(2) where it >= 0
pub type Percent = Int where 0 <= it <= 100
pub type BreakCount = Size where it >= 1

pub data Plan {
  year_start_month: Month = 1,  // Each plan year begins on the first of this month.
  hours: Thresholds = Thresholds {},
  entry: EntryRules = EntryRules {},
  breaks: BreakRules = BreakRules {},
  vesting: Schedule,  // It's in force until the first change.
  vesting_changes: VestingChanges = [],
  full_vesting: FullVestingRules = FullVestingRules {},
}
  where vesting_changes.all(
    change => change.from.month == year_start_month and change.from.day == 1
  ), "each of vesting_changes must be from the first day of a plan year"

pub Plan is Json

pub data Thresholds {
  service_at_least: Hours = 1000,  // Working this many in a year earns a year of service.
  break_at_most: Hours = 500,      // A year with no more than this many is a break.
  leave_cap: Hours = 501,          // One protected leave is credited with no more than this many.
} where break_at_most < service_at_least, "break_at_most must be below service_at_least"

// A worker enters on the first entry date by which they have this service and this age.
pub data EntryRules { years: Size = 1, age: Size = 0, dates: EntryDates = :semiannual }

// Entry dates are this many months apart, counting from the start of the plan year.
pub table EntryDates | months_apart: Int? {
  immediate          | none
  monthly            | 1
  quarterly          | 3
  semiannual         | 6
  annual             | 12
}

// If entry needs no service, then suspending or erasing service has no effect on it.
pub fn EntryRules.needs_service(self) -> Bool { @years > 0 }

pub spec fn Plan.is_entry_date(self, day: Date) -> Bool {
  months_apart = @entry.dates.months_apart else return true
  day.day == 1 and (day.month + 12 - @year_start_month) % months_apart == 0
}

// Returns the first entry date that's on or after a day.
pub fn Plan.entry_date_from(self, day: Date) -> Date {
  claim if succeeds { result >= day and @is_entry_date(result) }
  claim if succeeds {
    every other: Date {
      if other >= day and @is_entry_date(other) { result <= other }
    }
  }

  months_apart = @entry.dates.months_apart else return day
  months_past = (day.month - @year_start_month).floor_mod(months_apart)
  if months_past == 0 and day.day == 1 { return day }
  day.with_day(1).plus_months(months_apart - months_past) else fail OutsideCalendar {}
}

// What breaks do to earlier service. A rule that the plan leaves out doesn't apply.
pub data BreakRules {
  // The one-year holdout: a break suspends earlier service until the next year of service.
  suspend: Bool = false,
  // The rule of parity: this many breaks in a row erase the service of a worker who owns nothing.
  // A worker with more years of service than that keeps them until the breaks are as many.
  erase_after: BreakCount? = none,
  // The five-break rule: after this many breaks in a row, later service no longer raises the
  // percentage that the worker owns of what was earned before them.
  freeze_after: BreakCount? = none,
}

// What makes a worker who is employed own everything, whatever their service. A rule that the plan
// leaves out doesn't apply.
pub data FullVestingRules {
  retirement_age: Size? = none,
  // The retirement date is no sooner than this after the first hire.
  years_from_hire: Size? = none,
  disability: Bool = false,
  death: Bool = false,
}
  where years_from_hire is none or retirement_age is not none,
    "years_from_hire needs a retirement_age"

pub fn Plan.without_full_vesting(self) -> Plan {
  Plan { ..self, full_vesting: FullVestingRules {} }
}

// A worker with at least this many years of service owns this much.
pub data Step { years: Size, percent: Percent }

pub type Schedule = List<Step>
  where is_rising(it),
    "needs one or more steps, with years that rise and percentages that never fall"

fn is_rising(steps: [Step]) -> Bool {
  steps.size > 0 and every at in 1..steps.size {
    steps[at - 1].years < steps[at].years and steps[at - 1].percent <= steps[at].percent
  }
}

// A later schedule, which is in force from a day until the next change.
pub data VestingChange { from: Date, vesting: Schedule }

pub type VestingChanges = List<VestingChange>
  where are_in_order(it), "each has to be from a later day than the one before"

fn are_in_order(changes: [VestingChange]) -> Bool {
  every at in 1..changes.size { changes[at - 1].from < changes[at].from }
}

// Returns the change that's in force on a day, or none if the first schedule still is.
pub fn Plan.change_on(self, day: Date) -> read VestingChange? {
  claim if result is some(change) { change.from <= day and @vesting_changes.has(change) }
  claim every other in @vesting_changes {
    if other.from <= day { result is some(change) and other.from <= change.from }
  }

  @vesting_changes.get(@vesting_changes.partition_point(change => change.from <= day) - 1)
}

// Returns the steps that are in force on a day. With no day, they're the plan's first.
pub fn Plan.schedule_on(self, day: Date?) -> [Step] {
  spec begun = @changes_through(day)
  claim if begun.is_empty() {
    result == @vesting
  } else {
    any latest in begun {
      result == latest.vesting and begun.all(other => other.from <= latest.from)
    }
  }

  change = @change_on(day else return @vesting) else return @vesting
  change.vesting
}

// Returns the percentage that this many years of service own, under the schedule of a day.
pub fn Plan.percent_for(self, years: Int, day: Date? = none) -> Percent {
  spec steps = @schedule_on(day)

  // It's the best of the steps that were reached, and nothing before the first.
  claim every step in steps {
    if step.years <= years { step.percent <= result }
  }

  claim result == 0 or any step in steps { step.years <= years and step.percent == result }

  var best: Percent = 0
  for step in @schedule_on(day) {
    if step.years <= years { best = max(best, step.percent) }
  }

  best
}

// Returns the least that a worker can own on being hired, whichever schedule they start on.
pub fn Plan.least_percent(self) -> Percent {
  claim every day: Date? { result <= @percent_for(0, day) }
  claim result == @percent_for(0)
    or any change in @vesting_changes { result == @percent_for(0, change.from) }

  var least = @percent_for(0)
  for at, change in @vesting_changes {
    invariant least <= @percent_for(0)
    invariant every done in @vesting_changes[..at] { least <= @percent_for(0, done.from) }

    least = min(least, @percent_for(0, change.from))
  }

  prove every day: Date { least <= @percent_for(0, day) } by {
    if @change_on(day) is some(change) {
      same_changes_give_same_steps(self, day, self, change.from)
    }
  }

  least
}

// Says whether any amount of service owns more than a percentage, under the schedule of a day.
pub fn Plan.can_raise(self, percent: Percent, day: Date? = none) -> Bool {
  claim result == any years: Size { @percent_for(years, day) > percent }

  @schedule_on(day).any(step => step.percent > percent)
}

pub proof fn more_service_never_owns_less(plan: Plan, day: Date?, fewer: Int, more: Int) {
  require fewer <= more
  claim plan.percent_for(fewer, day) <= plan.percent_for(more, day)
}

pub spec fn differ_only_in_full_vesting(plan: Plan, other: Plan) -> Bool {
  other == Plan { ..plan, full_vesting: other.full_vesting }
}

pub spec fn differ_only_in_changes(plan: Plan, other: Plan) -> Bool {
  other.year_start_month == plan.year_start_month
    and other == Plan { ..plan, vesting_changes: other.vesting_changes }
}

// With no day, there are none.
pub spec fn Plan.changes_through(self, day: Date?) -> [VestingChange] {
  @vesting_changes.filter(change => day is some(last_day) and change.from <= last_day)
}

// Two plans have the same changes of schedule through a day, whatever comes after it.
pub spec fn have_same_changes(day: Date, plan: Plan, other: Plan) -> Bool {
  (every change in plan.vesting_changes {
    if change.from <= day { other.vesting_changes.has(change) }
  })
    and every change in other.vesting_changes {
      if change.from <= day { plan.vesting_changes.has(change) }
    }
}

pub spec fn Plan.has_change_by(self, change: VestingChange, day: Date) -> Bool {
  change.from <= day and @vesting_changes.has(change)
}

pub proof fn same_changes_give_same_steps(plan: Plan, day: Date, other: Plan, other_day: Date) {
  require plan.vesting == other.vesting
  require every change in plan.vesting_changes {
    if change.from <= day { other.has_change_by(change, other_day) }
  }

  require every change in other.vesting_changes {
    if change.from <= other_day { plan.has_change_by(change, day) }
  }

  claim plan.change_on(day)?.from == other.change_on(other_day)?.from
  claim plan.schedule_on(day) == other.schedule_on(other_day)
  claim every years: Int {
    plan.percent_for(years, day) == other.percent_for(years, other_day)
  }

  changes_rise(plan)
}

proof fn changes_rise(plan: Plan) {
  spec changes = plan.vesting_changes
  claim every later in 0..changes.size {
    every earlier in 0..later { changes[earlier].from < changes[later].from }
  }
}
