// The harms that no statement does. Each follows from the claims on `replay`, and is stated here in
// its own words, in case those share a mistake with the code. This file has only proofs.
part of statements

// No year is a break if leave could have prevented it.
pub proof fn no_leave_is_wasted(plan: Plan, history: History, as_of: Date) {
  spec last_day = history.closing_day(as_of)

  claim if replay(plan, history, as_of) returns told {
    every row in told.rows { years.wastes_no_leave(row.year, plan, history, last_day) }
  }

  if replay(plan, history, as_of) returns told {
    prove every row in told.rows { years.wastes_no_leave(row.year, plan, history, last_day) } by {
      years.right_year_wastes_no_leave(row.year, plan, history, last_day)
    }
  }
}

// Service is erased only by the rule of parity, and suspended service comes back whole.
pub proof fn service_is_taken_fairly(plan: Plan, history: History, as_of: Date) {
  claim if replay(plan, history, as_of) returns told { vesting.is_fair(plan, told.rows) }
}

// Service is suspended or erased only under a plan that says so, and then as soon as it says.
pub proof fn breaks_obey_the_plan(plan: Plan, history: History, as_of: Date) {
  claim if replay(plan, history, as_of) returns told {
    every row in told.rows { vesting.obeys_plan(plan.breaks, row) }
  }

  if replay(plan, history, as_of) returns told {
    vesting.rules_obey_plan(plan, told.rows, told.rows.size)
  }
}

// Nobody has entered on a day that's still to come, or on which they weren't employed.
pub proof fn only_the_employed_enter(plan: Plan, history: History, as_of: Date) {
  spec last_day = history.closing_day(as_of)

  claim if replay(plan, history, as_of) returns told {
    every entry in told.participation.entries {
      if entry.status == :entered {
        entry.date <= last_day and histories.is_employed_on(history.employments, entry.date)
      }
    }
  }
}

// No freeze is idle, so none makes an absence costly for a worker with nothing to lose.
pub proof fn no_freeze_is_idle(plan: Plan, history: History, as_of: Date) {
  claim if replay(plan, history, as_of) returns told {
    every share in told.frozen { told.holds_something_down(plan, share) }
  }

  if replay(plan, history, as_of) returns told { no_share_is_idle(plan, told) }
}

// The schedule that the worker was on could have raised the share's percentage, and they were in
// the plan on a day that it covers and no earlier share does.
spec fn Statement.holds_something_down(self, plan: Plan, share: FrozenShare) -> Bool {
  could_rise = any at, row in @rows {
    row.year.period.last == share.frozen_on
      and any step in plan.schedule_on(schedules.schedule_day(@rows, at)) {
        step.percent > share.percent
      }
  }

  could_rise and any day: Date {
    day < share.earned_before
      and @participation.is_in_plan_on(day)
      and every other in @frozen { not (day < other.earned_before < share.earned_before) }
  }
}

// Nor does any pension from before a long enough run of breaks escape its freeze.
pub proof fn no_freeze_is_missed(plan: Plan, history: History, as_of: Date) {
  claim if replay(plan, history, as_of) returns told { told.freezes_all_pension(plan) }

  if replay(plan, history, as_of) returns told { no_pension_escapes(plan, told) }
}

spec fn Statement.freezes_all_pension(self, plan: Plan) -> Bool {
  every at in 0..@rows.size {
    every day: Date {
      if @participation.is_in_plan_on(day)
          and freezes.share_frozen_at(plan, @rows, at) is some(share)
          and day < share.earned_before {
        any kept in @frozen { day < kept.earned_before and kept.percent <= share.percent }
      }
    }
  }
}

// Until full vesting applies, each year's percentage follows the schedule that the worker was on.
pub proof fn percentages_follow_schedules(plan: Plan, history: History, as_of: Date) {
  claim if replay(plan, history, as_of) returns told { told.follows_schedules(plan) }

  if replay(plan, history, as_of) returns told {
    schedules_are_followed(plan, history, history.closing_day(as_of), told)
  }
}

spec fn Statement.follows_schedules(self, plan: Plan) -> Bool {
  opaque
  every at, row in @rows {
    absences.is_by(@full_vesting?.from, row.year.period.last)
      or schedules.follows_schedule(plan, @rows, at)
  }
}

// From the day that full vesting applies, nothing is erased or frozen.
pub proof fn full_vesting_stops_losses(plan: Plan, history: History, as_of: Date) {
  claim if replay(plan, history, as_of) returns told { told.honors_full_vesting() }

  if replay(plan, history, as_of) returns told {
    full_vesting_is_honored(plan, history, history.closing_day(as_of), told)
  }
}

// The worker owns all of the pension that wasn't frozen before full vesting applied, and no year
// that ends on that day or later erases any service.
pub spec fn Statement.honors_full_vesting(self) -> Bool {
  opaque
  full = @full_vesting else return true
  (every share in @frozen { share.frozen_on < full.from })
    and (every earned_on: Date {
      @percent_owned(earned_on) == 100 or any share in @frozen { earned_on < share.earned_before }
    })
    and every row in @rows {
      if row.year.period.last >= full.from {
        row.service.percent == 100 and row.change is not some(:erased(_))
      }
    }
}
