// Decides which year gets the hours of a protected leave.
import ./plans { Hours, Thresholds, TotalHours }

pub data Credit { this_year: TotalHours, next_year: TotalHours }

// Places the leaves that begin in one year, given the hours that it has without them. A leave stays
// in that year only if it's what prevents a break there. Otherwise all of it goes to the next year.
pub fn place(thresholds: Thresholds, other_hours: TotalHours, leaves: [Hours]) -> Credit {
  // Each leave is credited once, up to the cap.
  claim result.this_year + result.next_year == leaves.sum(hours => min(hours, thresholds.leave_cap))

  // A break is prevented if it can be, and no credit is spent where it makes no difference.
  claim if other_hours
      <= thresholds.break_at_most
      < other_hours + result.this_year + result.next_year {
    other_hours + result.this_year > thresholds.break_at_most
  } else {
    result.this_year == 0
  }

  claim result.next_year.units == passed_on(thresholds, other_hours.units, leaves)

  total = leaves.sum(hours => min(hours, thresholds.leave_cap))
  prevents_break = other_hours <= thresholds.break_at_most < other_hours + total
  if not prevents_break { return Credit { this_year: 0, next_year: total } }

  // Pass on each leave that this year can spare, starting with the latest.
  var credit = Credit { this_year: total, next_year: 0 }
  for at, hours in reverse leaves {
    invariant credit.next_year.units
        + spared(thresholds, other_hours.units + credit.this_year.units, leaves[..at])
      == passed_on(thresholds, other_hours.units, leaves)

    capped = min(hours, thresholds.leave_cap)
    if other_hours + credit.this_year - capped > thresholds.break_at_most {
      credit.this_year -= capped
      credit.next_year += capped
    }
  }

  credit
}

// These spec functions count in hundredths of an hour.
pub spec fn credit_for(thresholds: Thresholds, leaves: [Hours]) -> Int {
  leaves.sum(hours => min(hours, thresholds.leave_cap).units)
}

// A year passes on all of its leaves, or if they prevent its break, those that it can spare.
pub spec fn passed_on(thresholds: Thresholds, other: Int, leaves: [Hours]) -> Int {
  credit = credit_for(thresholds, leaves)
  prevents_break = other <= thresholds.break_at_most.units < other + credit
  if prevents_break { spared(thresholds, other + credit, leaves) } else { credit }
}

// The whole leaves that a year with this total can do without, trying the latest first.
spec fn spared(thresholds: Thresholds, total: Int, leaves: [Hours]) -> Int {
  claim 0 <= result <= credit_for(thresholds, leaves)
  claim result == 0 or total - result > thresholds.break_at_most.units

  hours = leaves.last() else return 0
  latest = min(hours, thresholds.leave_cap).units
  given = if total - latest > thresholds.break_at_most.units { latest } else { 0 }
  given + spared(thresholds, total - given, leaves[..leaves.size - 1])
}

test place {
  Thresholds {}, 100, []         => Credit { this_year: 0, next_year: 0 }
  Thresholds {}, 0, [2000]       => Credit { this_year: 501, next_year: 0 }
  Thresholds {}, 500, [0.01]     => Credit { this_year: 0.01, next_year: 0 }
  Thresholds {}, 500.01, [300]   => Credit { this_year: 0, next_year: 300 }
  Thresholds {}, 200, [300]      => Credit { this_year: 0, next_year: 300 }
  Thresholds {}, 200, [300, 200] => Credit { this_year: 500, next_year: 0 }
  Thresholds {}, 200, [400, 450] => Credit { this_year: 400, next_year: 450 }
  Thresholds {}, 200, [10, 450]  => Credit { this_year: 450, next_year: 10 }
}
