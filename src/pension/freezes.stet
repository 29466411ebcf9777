// Finds the shares of a pension that long runs of breaks have frozen.
part proofs/freezes

import time { Date }
import ./plans { Percent, Plan }
import ./schedules
import ./vesting { Row }

// Of what was earned before a long run of breaks, the worker owns this percentage for good.
pub data FrozenShare { earned_before: Date, percent: Percent, frozen_on: Date }

// Lists the shares that the rows have frozen, oldest first.
pub fn frozen_shares(plan: Plan, rows: [Row]) -> List<FrozenShare> {
  // A share is frozen at all that the worker owned on that day.
  claim every share in result {
    any row in rows {
      row.year.period.last == share.frozen_on and row.service.percent == share.percent
    }
  }

  claim every share in result {
    any at in 0..rows.size { share_frozen_at(plan, rows, at) == share }
  }

  claim every at in 0..rows.size {
    if share_frozen_at(plan, rows, at) is some(share) { result.has(share) }
  }

  claim if vesting.never_falls(rows) { are_rising(result) }
  claim result == shares_before(plan, rows, rows.size)

  needed = plan.breaks.freeze_after else return []
  var shares = List<FrozenShare>(), schedule: Date? = none
  for at, row in rows {
    invariant schedule == schedules.schedule_in(plan, rows, at - 1)
    invariant shares == shares_before(plan, rows, at)
    invariant every share in shares {
      any done in 0..at { share_frozen_at(plan, rows, done) == share }
    }

    invariant every done in 0..at {
      if share_frozen_at(plan, rows, done) is some(share) { shares.has(share) }
    }

    schedule = schedules.schedule_after(plan, rows, at, schedule)
    proof schedules.schedule_is_known_by_its_day(plan, rows, at)
    if row.year.kind != :break_in_service or row.service.breaks_in_a_row != needed { continue }

    // There's nothing to freeze if the worker owns all that they can, or began with these breaks.
    first_break = at + 1 - needed
    if not plan.can_raise(row.service.percent, schedule) or first_break == 0 { continue }
    shares.push(FrozenShare {
      earned_before: rows[first_break].year.period.first,
      percent: row.service.percent,
      frozen_on: row.year.period.last,
    })
  }

  shares
}

// Returns the day on which the shares that were frozen before this one leave off.
pub fn FrozenShare.earned_since(self, shares: [FrozenShare]) -> Date? {
  shares.filter(other => other.frozen_on < @frozen_on).map(other => other.earned_before).max()
}

// The break that makes a run long enough freezes what was earned before the run, at all that the
// worker owns on that day, unless no service could raise it under the schedule that they're on.
pub spec fn share_frozen_at(plan: Plan, rows: [Row], at: Int) -> FrozenShare? {
  opaque
  row = rows.get(at) else return none
  (breaks, percent) = (row.service.breaks_in_a_row, row.service.percent)
  if row.year.kind != :break_in_service or plan.breaks.freeze_after != breaks { return none }
  if not plan.can_raise(percent, schedules.schedule_day(rows, at)) or breaks > at { return none }
  FrozenShare {
    earned_before: rows[at + 1 - breaks].year.period.first,
    percent,
    frozen_on: row.year.period.last,
  }
}

// The shares that the rows before one have frozen, in order.
pub spec fn shares_before(plan: Plan, rows: [Row], at: Int) -> [FrozenShare] {
  decreases at

  if at <= 0 { return [] }
  earlier = shares_before(plan, rows, at - 1)
  if share_frozen_at(plan, rows, at - 1) is some(share) { earlier + [share] } else { earlier }
}

// Says whether the pension of one day was frozen before another.
pub spec fn was_frozen(plan: Plan, rows: [Row], earned_on: Date, before: Date) -> Bool {
  any at in 0..rows.size {
    share_frozen_at(plan, rows, at) is some(share)
      and share.frozen_on < before
      and earned_on < share.earned_before
  }
}

pub spec fn are_rising(shares: [FrozenShare]) -> Bool {
  every later in 0..shares.size {
    every earlier in 0..later { shares[earlier].percent <= shares[later].percent }
  }
}
