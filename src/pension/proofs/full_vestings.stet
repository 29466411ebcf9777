// Lemmas that compare full vesting on two days.
part of full_vestings

pub proof fn later_events_change_no_cause(plan: Plan, history: History, day: Date, other: History) {
  require histories.agree_through(day, history, other)
  claim every date: Date {
    every cause: Cause {
      if date <= day {
        vests_on(plan, history, cause, date) == vests_on(plan, other, cause, date)
      }
    }
  }

  claim every date: Date {
    if date <= day {
      applies_by(plan, history, date) == applies_by(plan, other, date)
    }
  }

  histories.earlier_employments_stand(history, day)
  histories.earlier_employments_stand(other, day)
  prove every date: Date {
    if date <= day {
      is_employed_on(history.employments, date) == is_employed_on(other.employments, date)
    }
  }

  prove every date: Date {
    if date <= day {
      history.disabilities.has(date) == other.disabilities.has(date)
    }
  }
}

pub proof fn it_goes_on_applying(plan: Plan, history: History, day: Date, later_day: Date) {
  require day <= later_day
  claim if applies_by(plan, history, day) { applies_by(plan, history, later_day) }
}

pub proof fn it_stands(
  plan: Plan,
  history: History,
  day: Date,
  found: FullVesting?,
  later_history: History,
  later_day: Date,
  later: FullVesting?,
) {
  require day <= later_day, histories.agree_through(day, history, later_history), found is not none
  require is_right(found, plan, history, day), is_right(later, plan, later_history, later_day)
  claim later == found

  later_events_change_no_cause(plan, history, day, later_history)
}

// With no more events, only a retirement date that's due can bring full vesting.
pub proof fn it_has_to_be_due(plan: Plan, away: History, today: Date) {
  require away.ends_by(today), not applies_by(plan, away, today), is_due_on(none, plan, away)
  claim every day: Date { not applies_by(plan, away, day) }
}
