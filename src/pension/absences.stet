// Forecasts what would happen to a worker who worked no more hours.
import time { Date }
import ./calendar
import ./histories { History }
import ./participation { Participation }
import ./plans { Plan }
import ./vesting { Service }

// Each date is the last day of a plan year. It's none if that wouldn't happen, or already has.
pub data Forecast {
  break_on: Date? = none,
  suspended_on: Date? = none,
  erased_on: Date? = none,
  frozen_on: Date? = none,
}

// The first day on which the worker would lose something that coming back can't restore.
pub fn Forecast.costly_on(self) -> Date? { [@erased_on, @frozen_on].filter_map(day => day).min() }

// `known` is the history through `as_of`. It's replayed into the future by the same code as the
// past, so a forecast follows every rule, such as a leave that protects next year.
pub fn forecast(
  plan: Plan,
  known: History,
  as_of: Date,
  service: Service,
  member: Participation,
) -> Forecast {
  rows = vesting.rows_through(plan, known, horizon(plan, as_of, service))

  var found = Forecast {}
  for row in rows {
    day = row.year.period.last
    if day <= as_of { continue }
    if row.year.kind == :break_in_service and found.break_on is none { found.break_on = day }
    if row.change is some(:suspended(_)) { found.suspended_on = day }
    if row.change is some(:erased(lost)) and (lost > 0 or member.years > 0) {
      found.erased_on = day
    }
  }

  for share in vesting.frozen_shares(plan.breaks, rows) {
    // An erasure drops the held entries, and with them any pension that they would have earned.
    is_erased = found.erased_on is some(day) and day <= share.frozen_on
    has_pension = member.entries.any(
      entry => entry.date < share.earned_before and not (is_erased and entry.status == :held)
    )
    if share.frozen_on > as_of and has_pension { found.frozen_on = share.frozen_on }
  }

  found
}

// Returns a day by which every break rule has run its course. This year may not be a break, and
// leave may protect the next, but all later years are breaks.
fn horizon(plan: Plan, as_of: Date, service: Service) -> Date {
  to_erase = plan.breaks.erase_after.map(needed => max(needed, service.kept())) else 1
  to_freeze = plan.breaks.freeze_after else 1
  next_year = calendar.year_of(as_of, plan.year_start_month) + 1
  calendar.plan_year(next_year + max(to_erase, to_freeze), plan.year_start_month).last
}
