// Lemmas that compare full vesting on two days.
part of full_vestings

pub proof fn later_events_change_no_cause(plan: Plan, history: History, day: Date, other: History) {
  require histories.agree_through(day, history, other)
  claim every date: Date {
    every cause: Cause {
      if date <= day {
        vests_on(plan, history, cause, date) == vests_on(plan, other, cause, date)
      }
    }
  }

  claim every date: Date {
    if date <= day {
      applies_by(plan, history, date) == applies_by(plan, other, date)
    }
  }

  histories.earlier_employments_stand(history, day)
  histories.earlier_employments_stand(other, day)
  prove every date: Date {
    if date <= day {
      is_employed_on(history.employments, date) == is_employed_on(other.employments, date)
    }
  }

  prove every date: Date {
    if date <= day {
      history.disabilities.has(date) == other.disabilities.has(date)
    }
  } by {
    prove history.disabilities.has(date)
      == history.disabilities.filter(each => each <= day).has(date)
    prove other.disabilities.has(date) == other.disabilities.filter(each => each <= day).has(date)
  }
}

pub proof fn it_goes_on_applying(plan: Plan, history: History, day: Date, later_day: Date) {
  require day <= later_day
  claim if applies_by(plan, history, day) { applies_by(plan, history, later_day) }
}
