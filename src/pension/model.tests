// A plain model of the rules, which goes forward a day at a time as a clerk would. It calls none of
// the library's logic.
import time { Date }
import ./absences { Forecast }
import ./freezes { FrozenShare }
import ./full_vestings { FullVesting }
import ./participation { Entry }
import ./plans { Plan, Schedule, TotalHours }
import ./random_workers { Sample, WorkDay }
import ./statements { Statement }

// The hours that have been worked so far in twelve months.
data Tally { began: Date, worked: TotalHours = 0 }

data Clerk {
  plan: Plan,
  born: Date,
  first_hired: Date,
  is_staying: Bool = false,  // The employment goes on past today.
  died_on: Date? = none,

  // For vesting.
  year: Tally,
  leaves: List<TotalHours> = [],  // Those that began this year.
  carried_leave: TotalHours = 0,
  closed_years: List<(TotalHours, TotalHours)> = [],  // The work and the leave in each.
  years: Int = 0,
  erased: Int = 0,
  is_suspended: Bool = false,
  run_of_breaks: List<Date> = [],  // The day on which each began.
  breaks: List<Date> = [],
  frozen: List<FrozenShare> = [],
  full_vesting: FullVesting? = none,
  schedule: Schedule,
  schedule_from: Date? = none,
  owned_at_move: Int = 0,

  // For entry.
  hires: List<Tally> = [],
  entry_years: Int = 0,
  eligible_on: Date? = none,
  is_held_out: Bool = false,
  entries: List<Entry> = [],
}

fn whole_years(since: Date, today: Date) -> Int {
  today.year - since.year - Int((today.month, today.day) < (since.month, since.day))
}

fn Clerk.new(sample: Sample, hired: Date) -> Clerk {
  var began = Date { year: hired.year, month: sample.plan.year_start_month, day: 1 }
  if began > hired { began.year -= 1 }
  plan = sample.plan
  change = plan.vesting_changes.last_where(change => change.from <= hired)
  Clerk {
    plan,
    born: sample.born,
    first_hired: hired,
    year: Tally { began },
    schedule: change?.vesting else plan.vesting,
    schedule_from: change?.from,
  }
}

fn Clerk.move_schedule(edit self, today: Date) {
  change = @plan.vesting_changes.last_where(change => change.from <= today) else return
  if change.from == @schedule_from { return }
  @owned_at_move = @percent()
  @schedule = change.vesting
  @schedule_from = change.from
}

fn Clerk.could_retire(self, today: Date) -> Bool {
  rules = @plan.full_vesting
  whole_years(@born, today) >= (rules.retirement_age else return false)
    and whole_years(@first_hired, today) >= (rules.years_from_hire else 0)
}

fn Clerk.vest(edit self, day: WorkDay) {
  if @full_vesting is not none or not day.is_employed { return }
  if @could_retire(day.date) {
    @full_vesting = FullVesting { from: day.date, cause: :retirement_age }
  } else if day.is_disabled and @plan.full_vesting.disability {
    @full_vesting = FullVesting { from: day.date, cause: :disability }
  } else if day.is_death and @plan.full_vesting.death {
    @full_vesting = FullVesting { from: day.date, cause: :death }
  }
}

fn Clerk.percent(self) -> Int {
  if @full_vesting is not none { return 100 }
  max(@owned_at_move, @schedule.last_where(step => step.years <= @years)?.percent else 0)
}

fn Clerk.is_served(self, tally: Tally) -> Bool { tally.worked >= @plan.hours.service_at_least }

// Returns true if these are the hours that make it a year of service.
fn Tally.add(edit self, day: WorkDay, needed: TotalHours) -> Bool {
  if whole_years(@began, day.date) > 0 { return false }
  @worked += day.worked
  @worked - day.worked < needed <= @worked
}

fn Clerk.take_day(edit self, day: WorkDay, tomorrow: Date) {
  if day.is_hired { @hires.push(Tally { began: day.date }) }
  @is_staying = day.is_employed and not day.is_terminated and not day.is_death
  if day.is_death { @died_on = day.date }
  @vest(day)
  @admit(day)
  if day.leave > 0 { @leaves.push(min(day.leave, @plan.hours.leave_cap)) }
  if day.worked > 0 { @take_hours(day) }
  if not @is_staying { @end_entry(day.date) }

  if @hires.first() is some(first)
      and @is_served(first)
      and whole_years(first.began, day.date) == 0
      and whole_years(first.began, tomorrow) == 1 {
    @entry_years += 1
  }

  if whole_years(@year.began, tomorrow) == 1 {
    @close_year(day)
    @year = Tally { began: tomorrow }
  }
}

fn Clerk.admit(edit self, day: WorkDay) {
  rules = @plan.entry
  is_entry_date = match rules.dates.months_apart {
    some(months) => day.date.day == 1 and @year.began.months_until(day.date) % months == 0
    none => true
  }

  if is_entry_date and @entry_years >= rules.years and whole_years(@born, day.date) >= rules.age {
    @eligible_on = @eligible_on else day.date
  }

  if @eligible_on is not none
      and day.is_employed
      and @entries.all(entry => entry.through is not none) {
    @entries.push(Entry {
      date: day.date,
      through: none,
      status: if @is_held_out { :held } else { :entered },
    })
  }
}

fn Clerk.end_entry(edit self, today: Date) {
  for edit entry in @entries { entry.through = entry.through else today }
}

fn Clerk.take_hours(edit self, day: WorkDay) {
  @move_schedule(day.date)
  needed = @plan.hours.service_at_least
  if @year.add(day, needed) {
    @years += 1
    @is_suspended = false
    @is_held_out = false
  }

  for edit hire in @hires {
    if hire.add(day, needed) { @is_held_out = false }
  }

  if @is_held_out { return }
  for edit entry in @entries { entry.status = :entered }
}

// Returns the leave that's credited to this year, and carries the rest.
fn Clerk.credit_leave(edit self) -> TotalHours {
  var credit: TotalHours = @carried_leave + @leaves.sum()
  is_hopeless = @year.worked + credit <= @plan.hours.break_at_most
  @carried_leave = 0
  while @leaves.pop() is some(leave) {
    if is_hopeless or @year.worked + credit - leave > @plan.hours.break_at_most {
      credit -= leave
      @carried_leave += leave
    }
  }

  credit
}

fn Clerk.close_year(edit self, day: WorkDay) {
  leave = @credit_leave()
  @closed_years.push((@year.worked, leave))
  if @is_served(@year) and @hires[0].began < @year.began { @entry_years += 1 }
  if @year.worked + leave > @plan.hours.break_at_most {
    @run_of_breaks = []
  } else {
    @take_break(day)
  }
}

fn Clerk.take_break(edit self, day: WorkDay) {
  rules = @plan.breaks
  @breaks.push(day.date)
  @run_of_breaks.push(@year.began)
  @is_suspended = rules.suspend
  @is_held_out = rules.suspend and @plan.entry.years > 0
  most = @schedule[@schedule.size - 1].percent
  if rules.freeze_after == @run_of_breaks.size and @percent() < most {
    @frozen.push(FrozenShare {
      earned_before: @run_of_breaks[0],
      percent: @percent(),
      frozen_on: day.date,
    })
  }

  needed = rules.erase_after else return
  if @percent() > 0 or @run_of_breaks.size != max(needed, @years) { return }
  @erased += replace(edit @years, 0)
  if @plan.entry.years == 0 { return }

  // Only an employment that goes on past today counts toward the next entry.
  @hires = copy @hires.last_items(Int(@is_staying))
  @entries.retain(entry => entry.status != :held)
  @end_entry(day.date)
  @entry_years = 0
  @eligible_on = none
}

// Each share takes the time in the plan that comes before it, and leaves the rest for the next.
fn Clerk.shares_with_pension(self) -> List<FrozenShare> {
  var shares = List<FrozenShare>(), unfrozen = copy @entries
  for share in @frozen {
    if unfrozen.any(entry => entry.date < share.earned_before) { shares.push(share) }
    unfrozen.retain(entry => entry.through is not some(last_day) or last_day >= share.earned_before)
  }

  shares
}

// Says whether the year that ends on a day would be a break, with these hours in it and no others.
fn Clerk.would_break(self, last_day: Date, hours: TotalHours) -> Bool {
  var clerk = copy self
  for _ in 0..whole_years(@year.began, last_day) {
    _ = clerk.credit_leave()
    clerk.year.worked = 0
  }

  clerk.year.worked += hours
  leave = clerk.credit_leave()
  clerk.year.worked + leave <= @plan.hours.break_at_most
}

fn Clerk.check_last_chance(self, statement: Statement) {
  costly_on = statement.absence.costly_on() else {
    expect statement.absence.to_avoid is none
    return
  }

  chance = statement.absence.to_avoid else panic("a costly date needs a last chance")
  year_began = Date { ..@year.began, year: @year.began.year + whole_years(@year.began, costly_on) }
  expect chance.from
    == if year_began > statement.as_of { some(year_began) } else { statement.as_of.plus_days(1) }

  expect @would_break(costly_on, chance.more_than)
  expect not @would_break(costly_on, chance.more_than + 0.01)
}

fn Clerk.check_full_vesting(self, statement: Statement) {
  expect statement.full_vesting == @full_vesting
  is_due = @is_staying and @full_vesting is none and @plan.full_vesting.retirement_age is not none
  expect (statement.full_vesting_due is not none) == is_due

  due = statement.full_vesting_due else return
  expect @could_retire(due) and not @could_retire(due.plus_days(-1) else panic("it's after a hire"))
}

fn Clerk.check(self, statement: Statement) {
  today = @died_on else statement.as_of
  expect statement.died_on == @died_on
  if @died_on is not none {
    expect statement.absence == Forecast {}
    expect statement.participation.entries == @entries
  }

  closed = statement.rows.map(row => row.year).filter(year => year.period.last <= today)
  expect closed.map(year => (year.worked, year.leave)) == @closed_years

  breaks = statement.rows.filter(row => row.year.kind == :break_in_service)
  expect breaks.map(row => row.year.period.last) == @breaks
  expect statement.service.counted == if @is_suspended { 0 } else { @years }
  expect statement.service.suspended == if @is_suspended { @years } else { 0 }
  expect statement.service.erased == @erased
  expect statement.service.percent == @percent()
  expect statement.schedule_from == @schedule_from

  // The clerk doesn't look ahead.
  member = statement.participation
  expect member.entries.filter(entry => entry.date <= today) == @entries
  expect @eligible_on
    == if member.eligible_on is some(date) and date <= today { date } else { none }
  expect statement.frozen == @shares_with_pension()
  @check_last_chance(statement)
  @check_full_vesting(statement)
}

test "on any day, the statement agrees with a clerk" (seed: u64) {
  sample = Sample.new(seed)
  history = sample.history()
  hired = sample.days.find_where(day => day.is_hired) else return
  var clerk = Clerk.new(sample, sample.days[hired].date)
  for at in hired..sample.days.size - 1 {
    day = sample.days[at]
    if clerk.died_on is none { clerk.take_day(day, sample.days[at + 1].date) }
    if day.has_statement {
      clerk.check(statements.replay(sample.plan, history, day.date))
    }
  }
}
