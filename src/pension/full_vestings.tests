import ./histories { Event, MissingBirth }
import ./plans { FullVestingRules }
import ./random_workers { Sample }
import ./samples { cal, day, full_plan, graded_plan, hal, jo, on }
import ./statements { Statement }

fn found(plan: Plan, events: [Event], as_of: Str = "2030-12-31") -> FullVesting? {
  find(plan, History.new(events), day(as_of))
}

fn since(date: Str, cause: Cause) -> FullVesting { FullVesting { from: day(date), cause } }
fn plan_with(full_vesting: FullVestingRules) -> Plan { Plan { ..graded_plan(), full_vesting } }

test "retirement age vests from the first day employed on or after it" {
  expect found(full_plan(), hal(), "2023-03-14") is none
  expect found(full_plan(), hal(), "2023-03-15") == since("2023-03-15", :retirement_age)
  expect found(full_plan(), hal() + [on("2023-03-15", :termination)])
    == since("2023-03-15", :retirement_age)

  left = hal() + [on("2023-03-14", :termination)]
  back = left + [on("2027-12-31", :rehire)]
  expect found(full_plan(), left) is none and found(full_plan(), back, "2027-12-30") is none
  expect found(full_plan(), back) == since("2027-12-31", :retirement_age)
}

test "years from the very first hire can put the retirement date off, but not bring it forward" {
  (years_from_hire, date) = each((1, "2023-03-15"), (5, "2026-01-04"), (7, "2028-01-04"))
  plan = plan_with(FullVestingRules { retirement_age: 65, years_from_hire })
  events = hal() + [on("2023-01-31", :termination), on("2023-03-01", :rehire)]
  expect found(plan, events) == since(date, :retirement_age)
}

test "a birthday on February 29 comes on March 1 in a common year" {
  events = [on("1960-02-29", :birth), on("2020-01-06", :hire)]
  expect found(full_plan(), events) == since("2025-03-01", :retirement_age)
}

test "a disability or a death vests only on a day of employment, and if the plan says so" {
  (kind, cause, other_rules) = each(
    (histories.EventKind.disability, Cause.disability, FullVestingRules { death: true }),
    (histories.EventKind.death, Cause.death, FullVestingRules { disability: true }),
  )
  expect found(full_plan(), cal() + [on("2017-05-31", kind)]) == since("2017-05-31", cause)
  expect found(full_plan(), cal() + [on("2017-05-31", kind)], "2017-05-30") is none
  expect found(full_plan(), cal() + [on("2017-06-01", kind)]) is none
  expect found(plan_with(other_rules), cal() + [on("2017-05-31", kind)]) is none
}

test "a disability between employments never vests, but a later one can" {
  events = cal() + [on("2017-06-01", :disability), on("2018-01-01", :rehire)]
  expect found(full_plan(), events) is none
  expect found(full_plan(), events + [on("2019-01-01", :disability), on("2020-01-01", :disability)])
    == since("2019-01-01", :disability)
}

test "the earliest cause wins, and a tie goes to age, then disability, then death" {
  expect found(full_plan(), jo()) == since("2022-04-20", :death)
  expect found(full_plan(), jo() + [on("2022-04-20", :disability)])
    == since("2022-04-20", :disability)
  expect found(full_plan(), hal() + [on("2023-03-15", :disability), on("2023-03-15", :death)])
    == since("2023-03-15", :retirement_age)
  expect found(full_plan(), hal() + [on("2023-03-14", :disability)])
    == since("2023-03-14", :disability)
}

test "a retirement age needs a birth, once the worker is hired" {
  events = [on("2021-01-04", :hire)]
  expect found(full_plan(), events, "2021-01-03") is none
  expect found(full_plan(), events, "2021-01-04") fails MissingBirth { rule: :retirement }
  expect found(plan_with(FullVestingRules { disability: true, death: true }), events) is none
}

test "full vesting earns no service, changes no earlier year, and then nothing is taken" (
  seed: u64,
) {
  sample = Sample.new(seed)
  (plan, history, dates) = (sample.plan, sample.history(), sample.statement_dates())
  for at in 0..dates.size by 5 {
    later = statements.replay(plan, history, dates[at])
    full = later.full_vesting else continue
    plain = statements.replay(plan.without_full_vesting(), history, dates[at])
    expect later.rows.map(row => row.year) == plain.rows.map(row => row.year)
    expect later.service.kept() + later.service.erased
      == plain.service.kept() + plain.service.erased
    for index, row in later.rows {
      if row.year.period.last < full.from {
        expect row == plain.rows[index]
      } else {
        expect row.service.percent == 100 and row.change is not some(:erased(_))
      }
    }

    eve = statements.replay(
      plan,
      history,
      full.from.plus_days(-1) else panic("it's on the calendar"),
    )
    expect later.frozen == eve.frozen and later.service.erased == eve.service.erased
    for row in later.rows {
      earned_on = row.year.period.first
      was_frozen = eve.frozen.any(share => earned_on < share.earned_before)
      expect later.percent_owned(earned_on)
        == if was_frozen { eve.percent_owned(earned_on) } else { 100 }
    }
  }
}

test "until it applies, full vesting changes only the forecast, and no warning" (seed: u64) {
  sample = Sample.new(seed)
  (plan, history, dates) = (sample.plan, sample.history(), sample.statement_dates())
  plain_plan = plan.without_full_vesting()
  for at in 0..dates.size by 2 {
    told = statements.replay(plan, history, dates[at])
    if told.full_vesting_due is none { continue }
    plain = statements.replay(plain_plan, history, dates[at])
    expect Statement { ..told, full_vesting_due: none, absence: plain.absence } == plain

    (costly_on, if_leaving) = (told.absence.costly_on(), told.absence.costly_if_leaving)
    expect costly_on is none or if_leaving is none
    expect (costly_on else if_leaving) == plain.absence.costly_on()
    for entry in told.participation.entries {
      expect told.breaks_could_delay(plan, entry) == plain.breaks_could_delay(plain_plan, entry)
    }
  }
}
