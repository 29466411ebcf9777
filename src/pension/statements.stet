// The library's front door: replays a worker's history under a plan.
//
// The claims on `replay` begin with SPEC.md's three rules. The other proved rules each have a name:
// safeguards.stet has those about one statement, over_time.stet those that compare two days, and
// across_plans.stet those that compare two plans.
part safeguards, proofs/statements

import json { Json }
import time { Date }
import ./absences { Forecast }
import ./calendar { year_of }
import ./entry_rules { Facts }
import ./freezes { FrozenShare }
import ./full_vestings { FullVesting }
import ./histories { History }
import ./participation { Entry, Participation }
import ./plans { Percent, Plan }
import ./schedules
import ./vesting { Row, Service }
import ./years

// Where a worker stands at the end of a day.
pub data Statement {
  as_of: Date,
  participation: Participation,
  service: Service,
  frozen: List<FrozenShare>,
  schedule_from: Date?,  // It's none on the plan's first schedule, and before the first hire.
  full_vesting: FullVesting?,
  full_vesting_due: Date?,  // The retirement date, until full vesting applies or employment ends.
  died_on: Date?,
  absence: Forecast,  // What would follow if the worker worked no more hours.
  rows: List<Row>,    // One for each plan year since the first hire.
}

pub Statement is Json

// Events after `as_of` are ignored, so one history answers for any day. A death closes the record,
// so every later statement is that day's, apart from its `as_of`.
pub fn replay(plan: Plan, history: History, as_of: Date) -> Statement {
  spec last_day = history.closing_day(as_of)

  // SPEC.md's first rule: a percentage that a worker already owns never falls. This is within one
  // statement, and `owned_percentages_never_fall` in over_time.stet compares two.
  claim if succeeds { vesting.never_falls(result.rows) }
  claim if succeeds {
    every row in result.rows { row.service.percent <= result.service.percent }
  }

  // Its second: leave can prevent a break, but only work earns a year of service.
  claim if succeeds {
    every row in result.rows { years.has_right_kind(row.year, plan.hours, last_day) }
  }

  claim if succeeds {
    result.service.kept() + result.service.erased
      == result.rows.count(row => row.year.worked >= plan.hours.service_at_least)
  }

  // Its third: no hour is counted twice. Each plan year has one row, with just its own hours.
  claim if succeeds {
    every row in result.rows { years.has_own_hours(row.year, plan, history, last_day) }
  }

  claim if succeeds {
    every at, row in result.rows { row.year.number == result.rows[0].year.number + at }
  }

  // Nor is any hour left out.
  claim if succeeds {
    result.rows.is_empty() == history.employments.all(job => job.hired > last_day)
  }

  claim if succeeds and not result.rows.is_empty() {
    result.rows.sum(row => row.year.worked.units)
      == history.worked.filter(record => record.date <= last_day).sum(record => record.hours.units)
  }

  // Under a plan that goes by age, no hired worker's statement rests on a birth that isn't known.
  claim if succeeds and not result.rows.is_empty() {
    if plan.entry.age > 0 or plan.full_vesting.retirement_age is not none {
      history.birth is some(born) and born > Date { year: 1900, month: 1, day: 1 }
    }
  }

  // The other claims say what each field has to be. safeguards.stet proves what follows from them.
  claim if succeeds {
    result.as_of == as_of and result.died_on == history.death_by(as_of)
  }

  // The rows are the only ones that the plan and the history allow, and the service is the last's.
  claim if succeeds { vesting.is_replay(plan, history, last_day, result.rows) }
  claim if succeeds { result.service == vesting.latest_service(plan, result.rows) }

  // The entries are just those that the rules of entry give, with their statuses and last days.
  claim if succeeds {
    result.participation.is_right(
      Facts { plan, known: history.through(last_day), rows: result.rows },
      last_day,
    )
  }

  // A share is frozen just if a long enough run of breaks finds pension that isn't frozen yet. The
  // worker owns the least share that covers a day, or else all that their service gives.
  claim if succeeds { result.has_right_shares(plan) }
  claim if succeeds { result.owns_least_share() }

  // The worker is on the schedule of their first hire or their latest work, as their last row is.
  claim if succeeds {
    schedules.is_schedule_from(result.schedule_from, plan, history, last_day)
  }

  claim if succeeds {
    result.schedule_from == schedules.schedule_in(plan, result.rows, result.rows.size - 1)
  }

  // Full vesting gives 100% just from the first day that the plan says. Until then it may be due.
  claim if succeeds {
    full_vestings.is_right(result.full_vesting, plan, history, last_day)
  }

  claim if succeeds {
    if result.full_vesting is none {
      full_vestings.is_due_on(result.full_vesting_due, plan, history.through(last_day))
    } else {
      result.full_vesting_due is none and result.service.percent == 100
    }
  }

  // A worker who is alive has the right costly date, last chance and cost of leaving, which
  // over_time.stet proves to come true. One who has died has no forecast.
  claim if succeeds {
    result.has_right_forecast(plan, history.through(last_day), last_day)
  }

  day = history.closing_day(as_of)
  rows = vesting.rows_through(plan, history, day)
  prove every row in rows { years.is_right(row.year, plan, history, day) }
  service = rows.last()?.service else Service.new(plan)
  proof years_are_all_placed(plan, day, rows)
  known = history.through(day)
  member = participation.decide(plan, known, rows, day)
  shares = freezes.frozen_shares(plan, rows)
  frozen = shares.filter(share => participation.have_earned(member.entries, share, shares))
  prove every share in shares {
    if member.has_pension_in(plan, rows, share) { frozen.has(share) }
  }

  prove freezes.are_rising(frozen)
  died_on = known.death
  full_vesting = full_vestings.find(plan, history, day)
  full_vesting_due = if full_vesting is none { full_vestings.due_on(plan, known) } else { none }
  absence = if died_on is not none {
    Forecast {}
  } else {
    absences.forecast(plan, known, day, service, member, full_vesting_due)
  }

  statement = Statement {
    as_of,
    participation: member,
    service,
    frozen,
    schedule_from: schedules.schedule_from(plan, rows),
    full_vesting,
    full_vesting_due,
    died_on,
    absence,
    rows,
  }

  proof schedules.last_row_has_latest_schedule(plan, history, day, statement.rows)
  statement
}

// Returns the percentage that the worker owns of the pension that was earned on a given day.
pub fn Statement.percent_owned(self, earned_on: Date) -> Percent {
  @frozen.first_where(share => earned_on < share.earned_before)?.percent else @service.percent
}

// Says whether breaks could still hold or drop one of the statement's entries, for a worker who is
// employed on its date and, if it's held, earns a year of service.
pub fn Statement.breaks_could_delay(self, plan: Plan, entry: Entry) -> Bool {
  // A break holds only an entry that comes after it. An erasure drops any that isn't made yet, and
  // a held one waits for a year of service, which could come at any time.
  made_on = if entry.status == :held { none } else { entry.date }
  entry.status != :entered
    and @died_on is none
    and (@could_hold(plan, before: entry.date) or @could_erase(plan, before: made_on))
}

// Returns the day from which a former worker is eligible, if they have to be rehired to enter.
pub fn Statement.eligible_if_rehired(self) -> Date? {
  date = try @participation.eligible_on
  has_entry = @participation.entries.any(entry => entry.date >= date)
  if has_entry or @died_on is not none { none } else { date }
}

// Says whether there's such a day, and breaks could keep a rehire from bringing the entry. It's the
// same rule, for an entry that could come at any time.
pub fn Statement.breaks_could_delay_on_rehire(self, plan: Plan) -> Bool {
  @eligible_if_rehired() is not none
    and (@could_hold(plan, before: none) or @could_erase(plan, before: none))
}

// Says whether a break could suspend service toward entry before a day or, with none, ever.
fn Statement.could_hold(self, plan: Plan, before: Date?) -> Bool {
  if not plan.entry.needs_service() or not plan.breaks.suspend { return false }
  day = before else return true
  @absence.break_on is some(break_on) and break_on < day
}

// Says whether breaks could erase service toward entry before a day or, with none, ever.
fn Statement.could_erase(self, plan: Plan, before: Date?) -> Bool {
  if not plan.entry.needs_service() or plan.breaks.erase_after is none or @service.percent > 0 {
    return false
  }

  day = before else return true
  @absence.soonest_erasure(plan, @rows, @as_of) is some(year)
    and year < year_of(day, plan.year_start_month)
}

pub spec fn Statement.has_right_shares(self, plan: Plan) -> Bool {
  (every share in @frozen {
    @participation.has_pension_in(plan, @rows, share)
      and any at in 0..@rows.size { freezes.share_frozen_at(plan, @rows, at) == share }
  })
    and every at in 0..@rows.size {
      if freezes.share_frozen_at(plan, @rows, at) is some(share)
          and @participation.has_pension_in(plan, @rows, share) {
        @frozen.has(share)
      }
    }
}

pub spec fn Statement.owns_least_share(self) -> Bool {
  every earned_on: Date {
    owned = @percent_owned(earned_on)
    owned <= @service.percent
      and (every share in @frozen {
        if earned_on < share.earned_before { owned <= share.percent }
      })
      and (owned == @service.percent
        or any share in @frozen { earned_on < share.earned_before and owned == share.percent })
  }
}

pub spec fn Statement.has_right_forecast(self, plan: Plan, known: History, day: Date) -> Bool {
  if @died_on is not none { return @absence == Forecast {} and @full_vesting_due is none }
  @absence.is_right(plan, known, day, @service, @participation)
    and @absence.has_right_last_chance(plan, known, day)
    and @absence.has_right_cost_of_leaving(
      plan, known, day, @service, @participation, @full_vesting_due,
    )
}
