// The rules that compare one day's statement with a later day's. The history may have gained any
// events between them, so long as they're dated after the first day. This file has only proofs.
part proofs/over_time

import time { Date }
import ./absences
import ./entry_rules { Facts }
import ./freezes
import ./full_vestings
import ./histories { History, agree_through }
import ./participation { Participation }
import ./plans { Plan }
import ./statements { Statement, replay }
import ./vesting

// A percentage that a worker already owns never falls, whichever day's pension it's of, and whether
// or not that has been frozen.
pub proof fn owned_percentages_never_fall(
  plan: Plan,
  history: History,
  day: Date,
  later_history: History,
  later_day: Date,
  earned_on: Date,
) {
  require day <= later_day, agree_through(day, history, later_history)
  claim if replay(plan, history, day) returns earlier
      and replay(plan, later_history, later_day) returns later {
    earlier.service.percent <= later.service.percent
      and earlier.percent_owned(earned_on) <= later.percent_owned(earned_on)
  }

  if history.death_by(day) is not none {
    death_closes_the_record(plan, history, day, later_history, later_day)
  } else if replay(plan, history, day) returns earlier
      and replay(plan, later_history, later_day) returns later {
    last_day = later_history.closing_day(later_day)
    facts = Facts { plan, known: history.through(day), rows: earlier.rows }
    later_facts = Facts { plan, known: later_history.through(last_day), rows: later.rows }
    entry_rules.facts_lead_on(facts, history, day, later_facts, later_history, last_day)
    past_entries_stand(
      earlier.participation, facts, day, later.participation, later_facts, last_day,
    )
    no_share_takes_back(plan, earlier, day, later, earned_on)
  }
}

// No later statement changes a year that's over.
pub proof fn closed_years_stand(
  plan: Plan,
  history: History,
  day: Date,
  later_history: History,
  later_day: Date,
) {
  require day <= later_day, agree_through(day, history, later_history)
  claim if replay(plan, history, day) returns earlier
      and replay(plan, later_history, later_day) returns later {
    every at, row in earlier.rows {
      if row.year.period.last <= day { later.rows.get(at) == row }
    }
  }

  if history.death_by(day) is not none {
    death_closes_the_record(plan, history, day, later_history, later_day)
  } else if replay(plan, history, day) returns earlier
      and replay(plan, later_history, later_day) returns later {
    last_day = later_history.closing_day(later_day)
    vesting.rows_stand(plan, history, day, earlier.rows, later_history, last_day, later.rows)
  }
}

// Once a worker has entered the plan, every later statement says that they entered on that day.
pub proof fn entry_dates_stand(
  plan: Plan,
  history: History,
  day: Date,
  later_history: History,
  later_day: Date,
) {
  require day <= later_day, agree_through(day, history, later_history)
  claim if replay(plan, history, day) returns earlier
      and replay(plan, later_history, later_day) returns later {
    keeps_entries(earlier.participation, later.participation)
  }

  if history.death_by(day) is not none {
    death_closes_the_record(plan, history, day, later_history, later_day)
  } else if replay(plan, history, day) returns earlier
      and replay(plan, later_history, later_day) returns later {
    last_day = later_history.closing_day(later_day)
    facts = Facts { plan, known: history.through(day), rows: earlier.rows }
    later_facts = Facts { plan, known: later_history.through(last_day), rows: later.rows }
    entry_rules.facts_lead_on(facts, history, day, later_facts, later_history, last_day)
    past_entries_stand(
      earlier.participation, facts, day, later.participation, later_facts, last_day,
    )
  }
}

pub spec fn keeps_entries(earlier: Participation, later: Participation) -> Bool {
  every entry in earlier.entries {
    if entry.status == :entered {
      any kept in later.entries { kept.date == entry.date and kept.status == :entered }
    }
  }
}

// A former worker is told that they have to be employed to enter, with no warning. However long
// they stay away, none of their entries is ever held, and no later year erases service toward one.
pub proof fn unwarned_entry_escapes_breaks(
  plan: Plan,
  history: History,
  day: Date,
  later_history: History,
  later_day: Date,
) {
  require day <= later_day, agree_through(day, history, later_history)
  claim if replay(plan, history, day) returns told
      and told.eligible_if_rehired() is not none
      and not told.breaks_could_delay_on_rehire(plan)
      and replay(plan, later_history, later_day) returns later {
    (every entry in later.participation.entries { entry.status != :held })
      and every row in later.rows {
        if row.year.period.last > day { not entry_rules.erases(plan, row) }
      }
  }

  if history.death_by(day) is none
      and replay(plan, history, day) returns told
      and replay(plan, later_history, later_day) returns later {
    last_day = later_history.closing_day(later_day)
    vesting.rows_stand(plan, history, day, told.rows, later_history, last_day, later.rows)
    vesting.owner_is_never_erased(plan, told.rows, day, later.rows)
    facts = Facts { plan, known: later_history.through(last_day), rows: later.rows }
    participation.only_suspension_holds(later.participation, facts, last_day)
  }
}

// Once a worker has died, every later statement is the same, apart from its date.
pub proof fn death_closes_the_record(
  plan: Plan,
  history: History,
  day: Date,
  later_history: History,
  later_day: Date,
) {
  require day <= later_day,
    agree_through(day, history, later_history),
    history.death_by(day) is not none
  claim if replay(plan, history, day) returns earlier
      and replay(plan, later_history, later_day) returns later {
    later == Statement { ..earlier, as_of: later_day }
  }

  histories.closed_histories_are_one(history, day, later_history)
}

// Once full vesting applies, every later statement has it from the same day, and has nothing more
// erased or frozen.
pub proof fn full_vesting_stands(
  plan: Plan,
  history: History,
  day: Date,
  later_history: History,
  later_day: Date,
) {
  require day <= later_day, agree_through(day, history, later_history)
  claim if replay(plan, history, day) returns earlier
      and earlier.full_vesting is not none
      and replay(plan, later_history, later_day) returns later {
    later.full_vesting == earlier.full_vesting and erases_and_freezes_nothing(earlier, later)
  }

  if history.death_by(day) is not none {
    death_closes_the_record(plan, history, day, later_history, later_day)
  } else if replay(plan, history, day) returns earlier
      and earlier.full_vesting is not none
      and replay(plan, later_history, later_day) returns later {
    last_day = later_history.closing_day(later_day)
    statements.full_vesting_stops_losses(plan, later_history, later_day)
    full_vestings.it_stands(
      plan, history, day, earlier.full_vesting, later_history, last_day, later.full_vesting,
    )
    facts = Facts { plan, known: history.through(day), rows: earlier.rows }
    later_facts = Facts { plan, known: later_history.through(last_day), rows: later.rows }
    entry_rules.facts_lead_on(facts, history, day, later_facts, later_history, last_day)
    past_entries_stand(
      earlier.participation, facts, day, later.participation, later_facts, last_day,
    )
    prove vesting.follows_rules(plan, earlier.rows), vesting.are_plan_years(plan, later.rows)
    vesting.years_stand_unless_erased(plan, earlier.rows, day, later.rows, later.rows.size)
    past_shares_stand(plan, earlier, day, later)
  }
}

// No more service has been erased, toward vesting or entry, and there's no new frozen share.
pub spec fn erases_and_freezes_nothing(earlier: Statement, later: Statement) -> Bool {
  later.service.kept() >= earlier.service.kept()
    and later.service.erased == earlier.service.erased
    and not has_erasure_after(earlier, earlier.as_of, later)
    and every share in later.frozen { earlier.frozen.has(share) }
}

// A worker who has no more events loses nothing for good before the costly date that they were
// told, or ever, if they were told none. From that date on, they have lost something.
pub proof fn costly_date_comes_true(plan: Plan, history: History, day: Date, later_day: Date) {
  spec away = history.through(day)

  require day <= later_day

  claim if replay(plan, history, day) returns told and replay(plan, away, later_day) returns later {
    has_same_holdings(told, later)
      == (if told.absence.costly_on() is some(costly_on) { later_day < costly_on })
  }

  histories.view_agrees(history, day)
  if history.death_by(day) is not none {
    death_closes_the_record(plan, history, day, away, later_day)
  } else if replay(plan, history, day) returns told
      and replay(plan, away, later_day) returns later {
    // The worker's history has ended, so each later view of it is the same.
    histories.view_ends_by_its_day(history, day)
    histories.ended_history_stands(away, day)
    histories.ended_history_stands(away, later_day)
    vesting.later_events_change_no_row(plan, history, day, told.rows, away)
    absences.forecast_comes_true(
      told.absence.costly_on(),
      plan,
      away,
      day,
      told.rows,
      told.participation,
      later_day,
      later.rows,
    )
    full_vestings.later_events_change_no_cause(plan, history, day, away)
    full_vestings.it_goes_on_applying(plan, away, day, later_day)
    only_a_cost_is_a_loss(plan, away, day, told, later_day, later)
  }
}

// The years that aren't erased, the entries' dates and the percentages are all as they were, unless
// full vesting has raised the last. A suspension or a hold doesn't count, since coming back undoes
// it.
pub spec fn has_same_holdings(earlier: Statement, later: Statement) -> Bool {
  keeps_service(earlier, later) and keeps_shares(earlier, later)
}

spec fn keeps_service(earlier: Statement, later: Statement) -> Bool {
  later.service.kept() == earlier.service.kept()
    and later.participation.years == earlier.participation.years
    and every day: Date {
      later.participation.has_entry(day) == earlier.participation.has_entry(day)
    }
}

spec fn keeps_shares(earlier: Statement, later: Statement) -> Bool {
  (every share in later.frozen { earlier.frozen.has(share) })
    and (every share in earlier.frozen { later.frozen.has(share) })
    and every earned_on: Date {
      is_raised = later.full_vesting is not none
        and earlier.frozen.all(share => share.earned_before <= earned_on)
      later.percent_owned(earned_on)
        == if is_raised { 100 } else { earlier.percent_owned(earned_on) }
    }
}

// A worker who works no more hours may leave on any later day. Nothing of theirs is erased or
// frozen before the date that they were told, whether for staying or for leaving, or ever, if there
// was none.
pub proof fn leaving_takes_nothing_untold(
  plan: Plan,
  history: History,
  day: Date,
  gone: History,
  later_day: Date,
) {
  require day <= later_day, agree_through(day, history, gone), gone.only_leaves_after(day)
  claim if replay(plan, history, day) returns told
      and not absences.is_by(
        told.absence.costly_on() else told.absence.costly_if_leaving,
        later_day,
      )
      and replay(plan, gone, later_day) returns later {
    erases_and_freezes_nothing(told, later)
  }

  if history.death_by(day) is not none {
    death_closes_the_record(plan, history, day, gone, later_day)
    if replay(plan, history, day) returns told {
      vesting.breaks_are_over(plan, history, history.closing_day(day), told.rows)
    }
  } else if replay(plan, history, day) returns told
      and replay(plan, gone, later_day) returns later {
    if told.full_vesting is not none {
      full_vesting_stands(plan, history, day, gone, later_day)
    } else {
      last_day = gone.closing_day(later_day)
      leaving_has_no_untold_cost(plan, history, told, gone, last_day, later.rows)
      if not absences.has_cost(plan, later.rows, told.participation, day, last_day) {
        no_cost_erases_or_freezes_nothing(plan, history, told, gone, last_day, later)
      }
    }
  }
}

// A worker is told their last chance on one day. They have no more leaves, and work only in the
// days that they were told, whenever they're rehired. If they live to its end, the costly year is
// then a break just if they work no more than the hours that they were told. If they work more,
// they keep what they had.
pub proof fn last_chance_is_exact(plan: Plan, history: History, day: Date) {
  require every leave in history.leaves { leave.date <= day }

  claim if replay(plan, history, day) returns told
      and told.absence.costly_on() is some(costly_on)
      and told.absence.to_avoid is some(chance)
      and history.worked.all(work => work.date <= day or chance.from <= work.date <= costly_on)
      and (history.death else costly_on) >= costly_on
      and replay(plan, history, costly_on) returns later {
    is_enough = history.hundredths_after(day) > chance.more_than.units
    ends_with_break(later) == not is_enough
      and (if is_enough { spares_what_was_earned(plan, told, later) })
  }

  if replay(plan, history, day) returns told
      and told.absence.costly_on() is some(costly_on)
      and told.absence.to_avoid is some(chance)
      and history.worked.all(work => work.date <= day or chance.from <= work.date <= costly_on)
      and (history.death else costly_on) >= costly_on
      and replay(plan, history, costly_on) returns later {
    away = history.through(day)
    histories.ended_leaves_stand(history, day)
    absences.last_chance_comes_true(
      told.absence, plan, away, day, told.service, told.participation, costly_on, chance, history,
      later.rows,
    )
    if history.hundredths_after(day) > chance.more_than.units {
      vesting.rows_stand(plan, history, day, told.rows, history, costly_on, later.rows)
      vesting.breaks_are_over(plan, history, costly_on, later.rows)
      no_cost_spares_what_was_earned(plan, told, later)
    }
  }
}

pub spec fn ends_with_break(statement: Statement) -> Bool {
  statement.rows.last() is some(row)
    and row.year.period.last == statement.as_of
    and row.year.kind == :break_in_service
}

// No year of service is erased, toward vesting or entry, and no new share freezes any of the time
// in the plan that the earlier statement had. Time that a rehire has brought since may be frozen.
pub spec fn spares_what_was_earned(plan: Plan, earlier: Statement, later: Statement) -> Bool {
  later.service.kept() >= earlier.service.kept()
    and later.service.erased == earlier.service.erased
    and not has_erasure_after(earlier, earlier.as_of, later)
    and every share in later.frozen {
      share.frozen_on <= earlier.as_of
        or not earlier.participation.has_pension_in(plan, later.rows, share)
    }
}
