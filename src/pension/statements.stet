// The library's front door: replays a worker's history under a plan.
part proofs/statements

import json { Json }
import time { Date }
import ./absences { Forecast }
import ./calendar { year_of }
import ./entry_rules { Facts }
import ./freezes { FrozenShare }
import ./full_vestings { FullVesting }
import ./histories { History }
import ./participation { Entry, Participation }
import ./plans { Percent, Plan }
import ./schedules
import ./vesting { Row, Service }
import ./years

// Where a worker stands at the end of a day.
pub data Statement {
  as_of: Date,
  participation: Participation,
  service: Service,
  frozen: List<FrozenShare>,
  schedule_from: Date?,  // It's none on the plan's first schedule, and before the first hire.
  full_vesting: FullVesting?,
  full_vesting_due: Date?,  // The retirement date, until full vesting applies or employment ends.
  died_on: Date?,
  absence: Forecast,  // What would follow if the worker worked no more hours.
  rows: List<Row>,    // One for each plan year since the first hire.
}

pub Statement is Json

// Events after `as_of` are ignored, so one history answers for any day. A death closes the record,
// so every later statement is that day's, apart from its `as_of`.
pub fn replay(plan: Plan, history: History, as_of: Date) -> Statement {
  spec last_day = history.closing_day(as_of)

  claim if succeeds {
    result.as_of == as_of and result.died_on == history.death_by(as_of)
  }

  claim if succeeds and result.died_on is not none { result.absence == Forecast {} }

  // A percentage that a worker already owns never falls. over_time.stet compares two statements.
  claim if succeeds { vesting.never_falls(result.rows) }
  claim if succeeds {
    every row in result.rows { row.service.percent <= result.service.percent }
  }

  // It's 100 from the year of full vesting, and until then it follows the worker's schedule.
  claim if succeeds and result.full_vesting is not none { result.service.percent == 100 }
  claim if succeeds { result.follows_schedules(plan) }

  // The worker is on the schedule of their first hire or their latest work, as their last row is.
  claim if succeeds {
    schedules.is_schedule_from(result.schedule_from, plan, history, last_day)
  }

  claim if succeeds {
    result.schedule_from == schedules.schedule_in(plan, result.rows, result.rows.size - 1)
  }

  // Full vesting applies just from the first day that the plan gives, and until then it may be due.
  claim if succeeds {
    full_vestings.is_right(result.full_vesting, plan, history, last_day)
  }

  claim if succeeds {
    if result.full_vesting is none {
      full_vestings.is_due_on(result.full_vesting_due, plan, history.through(last_day))
    } else {
      result.full_vesting_due is none
    }
  }

  // From that day on, nothing is erased or frozen.
  claim if succeeds { result.honors_full_vesting() }

  // Under a plan that goes by age, no hired worker's statement rests on a birth that isn't known.
  claim if succeeds and not result.rows.is_empty() {
    if plan.entry.age > 0 or plan.full_vesting.retirement_age is not none {
      history.birth is some(born) and born > Date { year: 1900, month: 1, day: 1 }
    }
  }

  // Leave can prevent a break, but only work earns a year of service.
  claim if succeeds {
    every row in result.rows { years.has_right_kind(row.year, plan.hours, last_day) }
  }

  claim if succeeds {
    result.service.kept() + result.service.erased
      == result.rows.count(row => row.year.worked >= plan.hours.service_at_least)
  }

  claim if succeeds {
    every row in result.rows { years.wastes_no_leave(row.year, plan, history, last_day) }
  }

  // Each year's days, work, leave and kind all follow from the plan and the history.
  claim if succeeds {
    every row in result.rows { years.is_right(row.year, plan, history, last_day) }
  }

  // No hour is counted twice: each plan year has one row, with just the hours that are dated in it.
  claim if succeeds {
    every row in result.rows { years.has_own_hours(row.year, plan, history, last_day) }
  }

  claim if succeeds {
    every at, row in result.rows { row.year.number == result.rows[0].year.number + at }
  }

  // Nor is any hour left out.
  claim if succeeds {
    result.rows.is_empty() == history.employments.all(job => job.hired > last_day)
  }

  claim if succeeds and not result.rows.is_empty() {
    result.rows.sum(row => row.year.worked.units)
      == history.worked.filter(record => record.date <= last_day).sum(record => record.hours.units)
  }

  // Service is erased only by the rule of parity, and suspended service comes back whole.
  claim if succeeds { vesting.is_fair(plan, result.rows) }

  // Service is suspended, restored and erased just when the plan says, and each row reports it.
  claim if succeeds { vesting.follows_rules(plan, result.rows) }
  claim if succeeds {
    every row in result.rows { vesting.obeys_plan(plan.breaks, row) }
  }

  claim if succeeds { result.service == vesting.latest_service(plan, result.rows) }

  // Together, these leave only one choice of rows.
  claim if succeeds { vesting.is_replay(plan, history, last_day, result.rows) }

  // A share is frozen just if a long enough run of breaks finds pension that isn't frozen yet.
  claim if succeeds { result.has_right_shares(plan) }

  // No freeze is idle, so none makes an absence costly for a worker with nothing to lose.
  claim if succeeds {
    every share in result.frozen { result.holds_something_down(plan, share) }
  }

  // Nor does any pension from before a long enough run of breaks escape its freeze.
  claim if succeeds { result.freezes_all_pension(plan) }

  // The worker owns the least share that covers a day, or else all that their service gives.
  claim if succeeds { result.owns_least_share() }

  // The entries are just those that the rules of entry give, each with its right status and last
  // day.
  claim if succeeds {
    result.participation.is_right(
      Facts { plan, known: history.through(last_day), rows: result.rows },
      last_day,
    )
  }

  // Nobody has entered on a day that's still to come, or on which they weren't employed.
  claim if succeeds {
    every entry in result.participation.entries {
      if entry.status == :entered {
        entry.date <= last_day and histories.is_employed_on(history.employments, entry.date)
      }
    }
  }

  // over_time.stet proves from this that the costly date comes true.
  claim if succeeds and result.died_on is none {
    result.absence.is_right(
      plan,
      history.through(last_day),
      last_day,
      result.service,
      result.participation,
    )
  }

  // Every costly date comes with a last chance, and over_time.stet proves that it's exact.
  claim if succeeds and result.died_on is none {
    result.absence.has_right_last_chance(plan, history.through(last_day), last_day)
  }

  // Only a retirement date that's to come makes leaving costly.
  claim if succeeds {
    result.absence.has_right_cost_of_leaving(
      plan,
      history.through(last_day),
      last_day,
      result.service,
      result.participation,
      result.full_vesting_due,
    )
  }

  day = history.closing_day(as_of)
  rows = vesting.rows_through(plan, history, day)

  // Each row's year follows from the history, which most of the claims above rest on.
  prove every row in rows { years.is_right(row.year, plan, history, day) }
  prove every row in rows { years.wastes_no_leave(row.year, plan, history, day) } by {
    years.right_year_wastes_no_leave(row.year, plan, history, day)
  }

  service = rows.last()?.service else Service.new(plan)
  proof years_are_all_placed(plan, day, rows)
  known = history.through(day)
  member = participation.decide(plan, known, rows, day)
  shares = freezes.frozen_shares(plan, rows)
  frozen = shares.filter(share => participation.have_earned(member.entries, share, shares))
  prove every share in shares {
    if member.has_pension_in(plan, rows, share) { frozen.has(share) }
  }

  prove freezes.are_rising(frozen)
  died_on = known.death
  full_vesting = full_vestings.find(plan, history, day)
  full_vesting_due = if full_vesting is none { full_vestings.due_on(plan, known) } else { none }
  absence = if died_on is not none {
    Forecast {}
  } else {
    absences.forecast(plan, known, day, service, member, full_vesting_due)
  }

  statement = Statement {
    as_of,
    participation: member,
    service,
    frozen,
    schedule_from: schedules.schedule_from(plan, rows),
    full_vesting,
    full_vesting_due,
    died_on,
    absence,
    rows,
  }

  proof first_share_is_least(statement)
  proof no_share_is_idle(plan, statement)
  proof no_pension_escapes(plan, statement)
  proof schedules.last_row_has_latest_schedule(plan, history, day, statement.rows)
  proof schedules_are_followed(plan, history, day, statement)
  proof full_vesting_is_honored(plan, history, day, statement)
  statement
}

// Returns the percentage that the worker owns of the pension that was earned on a given day.
pub fn Statement.percent_owned(self, earned_on: Date) -> Percent {
  @frozen.first_where(share => earned_on < share.earned_before)?.percent else @service.percent
}

// Says whether breaks could still hold or drop one of the statement's entries, for a worker who is
// employed on its date and, if it's held, earns a year of service.
pub fn Statement.breaks_could_delay(self, plan: Plan, entry: Entry) -> Bool {
  // A break holds only an entry that comes after it. An erasure drops any that isn't made yet, and
  // a held one waits for a year of service, which could come at any time.
  made_on = if entry.status == :held { none } else { entry.date }
  entry.status != :entered
    and @died_on is none
    and (@could_hold(plan, before: entry.date) or @could_erase(plan, before: made_on))
}

// Returns the day from which a former worker is eligible, if they have to be rehired to enter.
pub fn Statement.eligible_if_rehired(self) -> Date? {
  date = try @participation.eligible_on
  has_entry = @participation.entries.any(entry => entry.date >= date)
  if has_entry or @died_on is not none { none } else { date }
}

// Says whether there's such a day, and breaks could keep a rehire from bringing the entry. It's the
// same rule, for an entry that could come at any time.
pub fn Statement.breaks_could_delay_on_rehire(self, plan: Plan) -> Bool {
  @eligible_if_rehired() is not none
    and (@could_hold(plan, before: none) or @could_erase(plan, before: none))
}

// Says whether a break could suspend service toward entry before a day or, with none, ever.
fn Statement.could_hold(self, plan: Plan, before: Date?) -> Bool {
  if not plan.entry.needs_service() or not plan.breaks.suspend { return false }
  day = before else return true
  @absence.break_on is some(break_on) and break_on < day
}

// Says whether breaks could erase service toward entry before a day or, with none, ever.
fn Statement.could_erase(self, plan: Plan, before: Date?) -> Bool {
  if not plan.entry.needs_service() or plan.breaks.erase_after is none or @service.percent > 0 {
    return false
  }

  day = before else return true
  @absence.soonest_erasure(plan, @rows, @as_of) is some(year)
    and year < year_of(day, plan.year_start_month)
}

spec fn Statement.follows_schedules(self, plan: Plan) -> Bool {
  opaque
  every at, row in @rows {
    absences.is_by(@full_vesting?.from, row.year.period.last)
      or schedules.follows_schedule(plan, @rows, at)
  }
}

pub spec fn Statement.has_right_shares(self, plan: Plan) -> Bool {
  (every share in @frozen {
    @participation.has_pension_in(plan, @rows, share)
      and any at in 0..@rows.size { freezes.share_frozen_at(plan, @rows, at) == share }
  })
    and every at in 0..@rows.size {
      if freezes.share_frozen_at(plan, @rows, at) is some(share)
          and @participation.has_pension_in(plan, @rows, share) {
        @frozen.has(share)
      }
    }
}

// The schedule that the worker was on could have raised the share's percentage, and they were in
// the plan on a day that it covers and no earlier share does.
spec fn Statement.holds_something_down(self, plan: Plan, share: FrozenShare) -> Bool {
  could_rise = any at, row in @rows {
    row.year.period.last == share.frozen_on
      and any step in plan.schedule_on(schedules.schedule_day(@rows, at)) {
        step.percent > share.percent
      }
  }

  could_rise and any day: Date {
    day < share.earned_before
      and @participation.is_in_plan_on(day)
      and every other in @frozen { not (day < other.earned_before < share.earned_before) }
  }
}

spec fn Statement.freezes_all_pension(self, plan: Plan) -> Bool {
  every at in 0..@rows.size {
    every day: Date {
      if @participation.is_in_plan_on(day)
          and freezes.share_frozen_at(plan, @rows, at) is some(share)
          and day < share.earned_before {
        any kept in @frozen { day < kept.earned_before and kept.percent <= share.percent }
      }
    }
  }
}

pub spec fn Statement.owns_least_share(self) -> Bool {
  every earned_on: Date {
    owned = @percent_owned(earned_on)
    owned <= @service.percent
      and (every share in @frozen {
        if earned_on < share.earned_before { owned <= share.percent }
      })
      and (owned == @service.percent
        or any share in @frozen { earned_on < share.earned_before and owned == share.percent })
  }
}

// The worker owns all of the pension that wasn't frozen before full vesting applied, and no year
// that ends on that day or later erases any service.
pub spec fn Statement.honors_full_vesting(self) -> Bool {
  opaque
  full = @full_vesting else return true
  (every share in @frozen { share.frozen_on < full.from })
    and (every earned_on: Date {
      @percent_owned(earned_on) == 100 or any share in @frozen { earned_on < share.earned_before }
    })
    and every row in @rows {
      if row.year.period.last >= full.from {
        row.service.percent == 100 and row.change is not some(:erased(_))
      }
    }
}
