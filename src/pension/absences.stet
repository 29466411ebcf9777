// Forecasts what would happen to a worker who worked no more hours.
part proofs/absences

import time { Date }
import ./calendar
import ./freezes { FrozenShare }
import ./histories { History }
import ./participation { Participation }
import ./plans { Hours, Plan }
import ./vesting { Row, Service }
import ./years { YearKind }

// Each date is the last day of a plan year. It's none if that wouldn't happen, or already has.
pub data Forecast {
  break_on: Date? = none,
  suspended_on: Date? = none,
  erased_on: Date? = none,
  frozen_on: Date? = none,
  to_avoid: LastChance? = none,  // It's there just if there's a costly date.
  // If only reaching the retirement date leaves no costly date, it's the one there would have been.
  costly_if_leaving: Date? = none,
}

// To avoid the costly date, a worker has to work more than these hours from this day through it.
// Too few days may be left for that, and the worker may need a rehire.
pub data LastChance { from: Date, more_than: Hours }

// The first day on which the worker would lose something that coming back can't restore.
pub fn Forecast.costly_on(self) -> Date? { [@erased_on, @frozen_on].filter_map(day => day).min() }

// `known` is the history through `as_of`, and `due` is the worker's retirement date if they have
// yet to reach it. The forecast supposes that they do, and says what leaving first could cost.
pub fn forecast(
  plan: Plan,
  known: History,
  as_of: Date,
  service: Service,
  member: Participation,
  due: Date?,
) -> Forecast {
  proved require known.ends_by(as_of)
  claim if succeeds { result.is_right(plan, known, as_of, service, member) }
  claim if succeeds { result.has_right_last_chance(plan, known, as_of) }
  claim if succeeds {
    result.has_right_cost_of_leaving(plan, known, as_of, service, member, due)
  }

  staying = look_ahead(plan, known, as_of, service, member)
  if due is none or staying.costly_on() is not none { return staying }
  leaving = look_ahead(plan.without_full_vesting(), known, as_of, service, member)
  Forecast { ..staying, costly_if_leaving: leaving.costly_on() }
}

// Replays the history into the future by the same code as the past, so a forecast follows every
// rule, such as a leave that protects next year.
fn look_ahead(
  plan: Plan,
  known: History,
  as_of: Date,
  service: Service,
  member: Participation,
) -> Forecast {
  proved require known.ends_by(as_of)
  claim if succeeds { result.is_right(plan, known, as_of, service, member) }
  claim if succeeds { result.has_right_last_chance(plan, known, as_of) }
  claim if succeeds { result.costly_if_leaving is none }

  last_day = horizon(plan, as_of, service)
  rows = vesting.rows_through(plan, known, last_day)
  found = first_dates(plan, as_of, member, rows, freezes.frozen_shares(plan, rows))
  costly_on = found.costly_on() else return found
  proof cost_comes_with_a_break(plan, known, last_day, rows, member, as_of, costly_on)
  Forecast { ..found, to_avoid: last_chance(plan, known, as_of, rows, costly_on) }
}

// Returns a day by which every break rule has run its course.
fn horizon(plan: Plan, as_of: Date, service: Service) -> Date {
  claim if succeeds { is_far_enough(plan, as_of, service, result) }

  calendar.plan_year(horizon_year(plan, as_of, service), plan.year_start_month).last
}

// This year may not be a break, and leave may protect the next, but all later years are breaks.
fn horizon_year(plan: Plan, as_of: Date, service: Service) -> Int {
  to_erase = plan.breaks.erase_after.map(needed => max(needed, service.kept())) else 1
  to_freeze = plan.breaks.freeze_after else 1
  next_year = calendar.year_of(as_of, plan.year_start_month) + 1
  next_year + max(to_erase, to_freeze)
}

// Finds the first break, suspension, erasure and freeze that the rows have after `as_of`.
fn first_dates(
  plan: Plan,
  as_of: Date,
  member: Participation,
  rows: [Row],
  shares: [FrozenShare],
) -> Forecast {
  proved require every share in shares {
    any at in 0..rows.size { freezes.share_frozen_at(plan, rows, at) == share }
  }

  proved require every at in 0..rows.size {
    if freezes.share_frozen_at(plan, rows, at) is some(share) { shares.has(share) }
  }

  claim result.to_avoid is none and result.costly_if_leaving is none
  claim every day: Date {
    is_by(result.costly_on(), day) == has_cost(plan, rows, member, as_of, day)
  }

  var found = Forecast {}
  for at, row in rows {
    invariant found.frozen_on is none and found.costly_if_leaving is none
    invariant every done in rows[..at] {
      if done.year.period.last > as_of and erases_something(done, member) {
        is_by(found.erased_on, done.year.period.last)
      }
    }

    invariant if found.erased_on is some(date) {
      date > as_of and any done in rows {
        done.year.period.last == date and erases_something(done, member)
      }
    }

    day = row.year.period.last
    if day <= as_of { continue }
    if row.year.kind == :break_in_service { keep_earliest(edit found.break_on, day) }
    if row.change is some(:suspended(_)) { keep_earliest(edit found.suspended_on, day) }
    if row.change is some(:erased(lost)) and (lost > 0 or member.years > 0) {
      keep_earliest(edit found.erased_on, day)
    }
  }

  for at, share in shares {
    invariant every done in shares[..at] {
      if done.frozen_on > as_of and member.has_pension_in(plan, rows, done) {
        is_by(found.erased_on, done.frozen_on) or is_by(found.frozen_on, done.frozen_on)
      }
    }

    invariant if found.frozen_on is some(date) {
      date > as_of and any done in shares {
        done.frozen_on == date and member.has_pension_in(plan, rows, done)
      }
    }

    if share.frozen_on <= as_of { continue }

    // An erasure drops the held entries, and with them any pension that they would have earned.
    is_erased = found.erased_on is some(day) and day <= share.frozen_on
    entries = member.entries.filter(entry => not (is_erased and entry.status == :held))
    if participation.have_earned(entries, share, shares) {
      keep_earliest(edit found.frozen_on, share.frozen_on)
    }
  }

  prove every day: Date {
    is_by(found.costly_on(), day) == (is_by(found.erased_on, day) or is_by(found.frozen_on, day))
  }

  found
}

// A cost comes only as a break ends, so it's avoided if that year isn't one.
fn last_chance(
  plan: Plan,
  known: History,
  as_of: Date,
  rows: [Row],
  costly_on: Date,
) -> LastChance {
  proved require as_of < costly_on, ends_a_break(plan, known, rows, costly_on)
  claim if succeeds { result.is_right(plan, known, as_of, costly_on) }

  year = rows.first_where(row => row.year.period.last == costly_on)?.year
    else panic("a costly date ends one of the forecast's years")
  LastChance {
    from: max(year.period.first, calendar.day_after(as_of)),
    more_than: year.room_in_break(plan, known),
  }
}

fn keep_earliest(edit earliest: Date?, day: Date) { earliest = min(earliest else day, day) }

// Returns the first plan year that could erase the service of a worker who owns nothing.
// `erased_on` supposes that they reach any retirement date, but they could leave before it and come
// back. So this takes their service on from the statement's `rows`, with no full vesting.
internal fn Forecast.soonest_erasure(self, plan: Plan, rows: [Row], as_of: Date) -> Int? {
  first_break = calendar.year_of(try @break_on, plan.year_start_month)
  latest = try rows.last()
  next_to_end = latest.year.number + Int(latest.year.period.last <= as_of)
  var service = latest.service
  for year in next_to_end..=horizon_year(plan, as_of, latest.service) {
    // Once the forecast's breaks begin, every year is one. A year before them only ends a run.
    kind: YearKind = if year < first_break { :neutral } else { :break_in_service }
    if service.advance(plan.breaks, kind) is some(:erased(_)) { return year }
  }

  // This run has already erased, but a new one could. Any break is taken to be enough for that.
  first_break
}

pub spec fn Forecast.is_right(
  self,
  plan: Plan,
  known: History,
  as_of: Date,
  service: Service,
  member: Participation,
) -> Bool {
  is_costly_date(@costly_on(), plan, known, as_of, service, member)
}

// Where full vesting is due and there's no costly date, it's the one that there would be without
// it.
pub spec fn Forecast.has_right_cost_of_leaving(
  self,
  plan: Plan,
  known: History,
  as_of: Date,
  service: Service,
  member: Participation,
  due: Date?,
) -> Bool {
  if due is none or @costly_on() is not none { return @costly_if_leaving is none }
  is_costly_date(@costly_if_leaving, plan.without_full_vesting(), known, as_of, service, member)
}

// The costly date is the first on which there's a cost, in rows that go far enough to show any.
pub spec fn is_costly_date(
  costly_on: Date?,
  plan: Plan,
  known: History,
  as_of: Date,
  service: Service,
  member: Participation,
) -> Bool {
  any last_day: Date {
    any rows: List<Row> {
      is_far_enough(plan, as_of, service, last_day)
        and vesting.is_replay(plan, known, last_day, rows)
        and every day: Date {
          is_by(costly_on, day) == has_cost(plan, rows, member, as_of, day)
        }
    }
  }
}

pub spec fn Forecast.has_right_last_chance(self, plan: Plan, known: History, as_of: Date) -> Bool {
  costly_on = @costly_on() else return @to_avoid is none
  @to_avoid is some(chance) and chance.is_right(plan, known, as_of, costly_on)
}

// It has just the days of the costly year that are still to come, and the hours by which that year
// is short of the most that a break can have.
pub spec fn LastChance.is_right(
  self,
  plan: Plan,
  known: History,
  as_of: Date,
  costly_on: Date,
) -> Bool {
  opaque
  number = calendar.year_of(costly_on, plan.year_start_month)
  as_of < @from <= costly_on
    and @more_than.units + years.available_to(plan, known, number) == plan.hours.break_at_most.units
    and every day: Date {
      (@from <= day <= costly_on)
        == (day > as_of and calendar.year_of(day, plan.year_start_month) == number)
    }
}

pub spec fn is_by(date: Date?, day: Date) -> Bool { date is some(known) and known <= day }

// Says whether the rows erase or freeze anything after `as_of`, and by a later day.
pub spec fn has_cost(
  plan: Plan,
  rows: [Row],
  member: Participation,
  as_of: Date,
  day: Date,
) -> Bool {
  (any row in rows {
    as_of < row.year.period.last <= day and erases_something(row, member)
  })
    or any at in 0..rows.size {
      freezes.share_frozen_at(plan, rows, at) is some(share)
        and as_of < share.frozen_on <= day
        and member.has_pension_in(plan, rows, share)
    }
}

pub spec fn erases_something(row: Row, member: Participation) -> Bool {
  row.change is some(:erased(lost)) and (lost > 0 or member.years > 0)
}

spec fn is_far_enough(plan: Plan, as_of: Date, service: Service, last_day: Date) -> Bool {
  start_month = plan.year_start_month
  breaks = calendar.year_of(last_day, start_month) - calendar.year_of(as_of, start_month) - 1
  breaks >= (plan.breaks.freeze_after else 0)
    and (if plan.breaks.erase_after is some(needed) { breaks >= max(needed, service.kept()) })
    and every day: Date {
      if calendar.year_of(day, start_month) <= calendar.year_of(last_day, start_month) {
        day <= last_day
      }
    }
}
