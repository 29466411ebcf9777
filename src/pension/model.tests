// A plain model of the rules, which goes forward a month at a time as a clerk would. It calls none
// of the library's logic.
import time { Date }
import ./plans { Plan, TotalHours }
import ./random_workers { Sample, WorkMonth, first_day, last_day }
import ./statements

data Clerk {
  // For vesting.
  year_began: Int,
  carried_leave: TotalHours = 0,
  years: Int = 0,
  erased: Int = 0,
  is_suspended: Bool = false,
  run_of_breaks: List<Int> = [],  // The month in which each began.
  breaks: List<Date> = [],
  frozen: List<(Int, Int)> = [],  // The month in which the breaks began, and the percentage.

  // For entry.
  hires: List<Int> = [],
  entry_years: Int = 0,
  is_eligible: Bool = false,
  is_in_plan: Bool = false,
  is_held_out: Bool = false,
  held: List<Int> = [],
  entered: List<Int> = [],
}

fn Clerk.percent(self, plan: Plan) -> Int {
  plan.vesting.last_where(step => step.years <= @years)?.percent else 0
}

fn is_served(plan: Plan, months: [WorkMonth], since: Int) -> Bool {
  months[max(since, 0)..].sum(month => month.worked) >= plan.hours.service_at_least
}

// Handles the last of these months, for entry.
fn Clerk.take_month(edit self, plan: Plan, months: [WorkMonth]) {
  now = months.size - 1
  is_employed = months[now].is_employed
  hired = months.find_last_where(month => not month.is_employed).map(at => at + 1) else 0
  if is_employed { @hires.push_unique(hired) } else { @is_in_plan = false }

  is_entry_month = (now - @year_began) % (plan.entry.dates.months_apart else 1) == 0
  if is_entry_month and @entry_years >= plan.entry.years { @is_eligible = true }
  if @is_eligible and is_employed and not @is_in_plan {
    @is_in_plan = true
    @held.push(now)
  }

  if is_served(plan, months, @year_began)
      or @hires.any(hire => now < hire + 12 and is_served(plan, months, hire)) {
    @is_held_out = false
  }

  if not @is_held_out { @entered += replace(edit @held, []) }
  if @hires.first() == now - 11 and is_served(plan, months, now - 11) { @entry_years += 1 }
}

// Returns the leave that's credited to a year, and carries the rest.
fn Clerk.credit_leave(edit self, plan: Plan, year: [WorkMonth]) -> TotalHours {
  worked = year.sum(month => month.worked)
  leaves = year.map(month => min(month.leave, plan.hours.leave_cap))
  var credit: TotalHours = @carried_leave + leaves.sum()
  is_hopeless = worked + credit <= plan.hours.break_at_most
  @carried_leave = 0
  for leave in reverse leaves {
    if is_hopeless or worked + credit - leave > plan.hours.break_at_most {
      credit -= leave
      @carried_leave += leave
    }
  }

  credit
}

fn Clerk.close_year(edit self, plan: Plan, months: [WorkMonth]) {
  year = months[max(@year_began, 0)..]
  leave = @credit_leave(plan, year)
  if is_served(plan, months, @year_began) {
    @years += 1
    @is_suspended = false
    if @hires[0] < @year_began { @entry_years += 1 }
  }

  if year.sum(month => month.worked) + leave > plan.hours.break_at_most {
    @run_of_breaks = []
  } else {
    @breaks.push(last_day(months.size - 1))
    @take_break(plan)
  }

  @year_began += 12
}

fn Clerk.take_break(edit self, plan: Plan) {
  @run_of_breaks.push(@year_began)
  @is_suspended = plan.breaks.suspend
  @is_held_out = plan.breaks.suspend and plan.entry.years > 0
  if plan.breaks.freeze_after == @run_of_breaks.size and @percent(plan) < 100 {
    @frozen.push((@run_of_breaks[0], @percent(plan)))
  }

  needed = plan.breaks.erase_after else return
  if @percent(plan) > 0 or @run_of_breaks.size != max(needed, @years) { return }
  @erased += replace(edit @years, 0)
  if plan.entry.years == 0 { return }
  @hires = []
  @held = []
  @entry_years = 0
  @is_eligible = false
  @is_in_plan = false
}

test "at the end of every plan year, the statement agrees with a clerk" (seed: u64) {
  sample = Sample.new(seed)
  history = sample.history()
  plan = sample.plan
  hired = sample.months.find_where(month => month.is_employed) else return
  var clerk = Clerk { year_began: hired - (hired + 1 - plan.year_start_month).floor_mod(12) }
  for now in hired..sample.months.size {
    clerk.take_month(plan, sample.months[..now + 1])
    if now < clerk.year_began + 11 { continue }
    clerk.close_year(plan, sample.months[..now + 1])

    statement = statements.replay(plan, history, last_day(now))
    breaks = statement.rows.filter(row => row.year.kind == :break_in_service)
    expect breaks.map(row => row.year.period.last) == clerk.breaks
    expect statement.service.counted == if clerk.is_suspended { 0 } else { clerk.years }
    expect statement.service.suspended == if clerk.is_suspended { clerk.years } else { 0 }
    expect statement.service.erased == clerk.erased
    expect statement.service.percent == clerk.percent(plan)

    entries = statement.participation.entries
    expect entries.filter(entry => entry.status == :entered).map(entry => entry.date)
      == clerk.entered.map(first_day)
    expect entries
        .filter(entry => entry.status == :held and entry.date <= last_day(now))
        .map(entry => entry.date)
      == clerk.held.map(first_day)

    shares =
      clerk.frozen.filter(((began, _)) => (clerk.entered + clerk.held).any(entry => entry < began))
    expect statement.frozen.map(share => (share.earned_before, Int(share.percent)))
      == shares.map(((began, percent)) => (first_day(began), percent))
  }
}
