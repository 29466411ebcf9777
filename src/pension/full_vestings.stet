// Finds the day from which a worker owns everything, whatever their service.
part proofs/full_vestings

import time { Date }
import ./calendar { have_passed }
import ./histories { History, is_employed_on }
import ./plans { Plan }

pub table Cause  | words: Str {
  retirement_age | "retirement age"
  disability     | "disability"
  death          | "death"
}

pub data FullVesting { from: Date, cause: Cause }

// Returns the full vesting that applies by the end of a day. Later events are ignored.
pub fn find(plan: Plan, history: History, as_of: Date) -> FullVesting? {
  claim if succeeds { is_right(result, plan, history, as_of) }
  claim if succeeds and plan.full_vesting.retirement_age is not none {
    history.has_real_birth() or history.employments.all(job => job.hired > as_of)
  }

  if history.employments.all(job => job.hired > as_of) { return none }

  rules = plan.full_vesting
  var found = List<FullVesting>()
  if retirement_date(plan, history) is some(date)
      and history.first_day_employed(date) is some(from) {
    found.push(FullVesting { from, cause: :retirement_age })
  }

  if rules.disability
      and history.disabilities.filter(date => history.employs_on(date)).min() is some(from) {
    found.push(FullVesting { from, cause: :disability })
  }

  if rules.death and history.death is some(from) and history.employs_on(from) {
    found.push(FullVesting { from, cause: :death })
  }

  // Each cause is listed with its first day, if it has one.
  prove every each in found { vests_on(plan, history, each.cause, each.from) }
  prove every day: Date {
    every cause: Cause {
      if vests_on(plan, history, cause, day) {
        any each in found { each.cause == cause and each.from <= day }
      }
    }
  }

  // A tie goes to the first that was found.
  earliest = try found.min_by(each => each.from)
  if earliest.from <= as_of { earliest } else { none }
}

// Returns the retirement date of a worker whose employment hasn't ended. `known` is the history
// through a day by which no full vesting applies.
pub fn due_on(plan: Plan, known: History) -> Date? {
  claim if succeeds { is_due_on(result, plan, known) }

  latest = try known.employments.last()
  if latest.terminated is none { retirement_date(plan, known) } else { none }
}

// It's the birthday at the plan's age or, if that's later, an anniversary of the very first hire.
fn retirement_date(plan: Plan, history: History) -> Date? {
  claim if succeeds {
    every day: Date {
      (result is some(date) and date <= day) == has_retirement_age(plan, history, day)
    }
  }

  age = try plan.full_vesting.retirement_age
  hired = try history.employments.first()?.hired
  birthday = calendar.anniversary(history.birth_for(:retirement), age)
  years = plan.full_vesting.years_from_hire else return birthday
  max(birthday, calendar.anniversary(hired, years))
}

pub spec fn has_retirement_age(plan: Plan, history: History, day: Date) -> Bool {
  rules = plan.full_vesting
  rules.retirement_age is some(age)
    and history.birth is some(born)
    and history.employments.first() is some(job)
    and have_passed(age, born, day)
    and (if rules.years_from_hire is some(years) { have_passed(years, job.hired, day) })
}

// Says whether a cause vests the worker on a day, if nothing has yet.
pub spec fn vests_on(plan: Plan, history: History, cause: Cause, day: Date) -> Bool {
  is_employed_on(history.employments, day) and match cause {
    :retirement_age => has_retirement_age(plan, history, day)
    :disability => plan.full_vesting.disability and history.disabilities.has(day)
    :death => plan.full_vesting.death and history.death == day
  }
}

pub spec fn applies_by(plan: Plan, history: History, day: Date) -> Bool {
  opaque
  any earlier: Date {
    any cause: Cause { earlier <= day and vests_on(plan, history, cause, earlier) }
  }
}

// It's from the first day on which any cause vests the worker, for the first such cause.
pub spec fn is_right(found: FullVesting?, plan: Plan, history: History, as_of: Date) -> Bool {
  (every day: Date {
    (found is some(full) and full.from <= day) == applies_by(plan, history, min(day, as_of))
  })
    and if found is some(full) {
      full.from <= as_of and vests_on(plan, history, full.cause, full.from) and every cause: Cause {
        if vests_on(plan, history, cause, full.from) { Int(full.cause) <= Int(cause) }
      }
    }
}

// It's the first day of retirement age, for a worker who has one and whose employment hasn't ended.
pub spec fn is_due_on(due: Date?, plan: Plan, known: History) -> Bool {
  is_staying = any job in known.employments { job.terminated is none }
  every day: Date {
    (due is some(date) and date <= day) == (is_staying and has_retirement_age(plan, known, day))
  }
}
