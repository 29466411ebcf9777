// The rules that compare one day's statement with a later day's. The history may have gained any
// events between them, so long as they're dated after the first day. This file has only proofs.
import time { Date }
import ./histories { History, agree_through }
import ./plans { Plan }
import ./statements { replay }
import ./vesting

// No later statement changes a year that's over.
pub proof fn closed_years_stand(
  plan: Plan,
  history: History,
  day: Date,
  later_history: History,
  later_day: Date,
) {
  require day <= later_day, agree_through(day, history, later_history)
  claim if replay(plan, history, day) returns earlier
      and replay(plan, later_history, later_day) returns later {
    every at, row in earlier.rows {
      if row.year.period.last <= day { later.rows.get(at) == row }
    }
  }

  if replay(plan, history, day) returns earlier
      and replay(plan, later_history, later_day) returns later {
    vesting.rows_stand(plan, history, day, earlier.rows, later_history, later_day, later.rows)
  }
}
