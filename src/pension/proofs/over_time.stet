// Lemmas for the rules in over_time.stet.
part of over_time

proof fn past_entries_stand(
  earlier: Participation,
  facts: Facts,
  day: Date,
  later: Participation,
  later_facts: Facts,
  later_day: Date,
) {
  require day <= later_day, facts.lead_to(day, later_facts)
  require earlier.is_right(facts, day), later.is_right(later_facts, later_day)
  claim keeps_entries(earlier, later)
  claim every entry in later.entries {
    if entry.date <= day { earlier.has_entry(entry.date) }
  } by {
    entry_rules.past_entry_stands(facts, day, later_facts, entry.date)
  }

  claim every date: Date {
    if date <= day and later.is_in_plan_on(date) { earlier.is_in_plan_on(date) }
  }

  entry_rules.past_ends_stand(facts, day, later_facts)
  prove every entry in earlier.entries {
    if entry.status == :entered {
      any kept in later.entries { kept.date == entry.date and kept.status == :entered }
    }
  } by {
    entry_rules.past_entry_stands(facts, day, later_facts, entry.date)
    prove later.has_entry(entry.date)
  }
}

// A later share was either in the earlier statement too, or was frozen at no less than it gave.
proof fn no_share_takes_back(
  plan: Plan,
  earlier: Statement,
  day: Date,
  later: Statement,
  earned_on: Date,
) {
  require vesting.are_continued(earlier.rows, day, later.rows),
    vesting.never_falls(later.rows),
    vesting.follows_rules(plan, later.rows)
  require vesting.are_plan_years(plan, later.rows)
  require earlier.service == vesting.latest_service(plan, earlier.rows)
  require later.service == vesting.latest_service(plan, later.rows)
  require earlier.has_right_shares(plan), earlier.owns_least_share()
  require later.has_right_shares(plan), later.owns_least_share()
  require every date: Date {
    if date <= day and later.participation.is_in_plan_on(date) {
      earlier.participation.is_in_plan_on(date)
    }
  }

  claim earlier.service.percent <= later.service.percent
  claim earlier.percent_owned(earned_on) <= later.percent_owned(earned_on)

  vesting.later_rows_own_as_much(plan, earlier.rows, day, later.rows)
  freezes.past_freezes_stand(plan, earlier.rows, day, later.rows)
  prove every share in later.frozen {
    earlier.frozen.has(share) or share.percent >= earlier.service.percent
  } by {
    prove every at in 0..later.rows.size {
      if freezes.share_frozen_at(plan, later.rows, at) == share {
        earlier.frozen.has(share) or share.percent >= earlier.service.percent
      }
    } by {
      freezes.frozen_shares_stand(plan, earlier.rows, day, later.rows, at)
      freezes.share_is_of_its_row(plan, later.rows, at)
    }
  }
}

// What `replay` claims of its statement, for a history that has no later events.
spec fn is_statement(plan: Plan, known: History, day: Date, statement: Statement) -> Bool {
  vesting.is_replay(plan, known, day, statement.rows)
    and statement.service == vesting.latest_service(plan, statement.rows)
    and (statement.full_vesting is not none) == full_vestings.applies_by(plan, known, day)
    and (statement.full_vesting is none or statement.service.percent == 100)
    and statement.participation.is_right(Facts { plan, known, rows: statement.rows }, day)
    and statement.has_right_shares(plan)
    and statement.owns_least_share()
}

spec fn has_erasure_after(told: Statement, day: Date, later: Statement) -> Bool {
  any row in later.rows {
    day < row.year.period.last and absences.erases_something(row, told.participation)
  }
}

proof fn only_a_cost_is_a_loss(
  plan: Plan,
  away: History,
  day: Date,
  told: Statement,
  later_day: Date,
  later: Statement,
) {
  require day <= later_day,
    away.ends_by(day),
    is_statement(plan, away, day, told),
    is_statement(plan, away, later_day, later)
  require told.full_vesting is none or later.full_vesting is not none
  claim has_same_holdings(told, later)
    == not absences.has_cost(plan, later.rows, told.participation, day, later_day)

  only_erasure_loses_service(plan, away, day, told, later_day, later)
  vesting.breaks_are_over(plan, away, later_day, later.rows)
  if later.full_vesting is none {
    vesting.absence_keeps_percent(plan, away, day, told.rows, later_day, later.rows)
  }

  if keeps_service(told, later) {
    vesting.rows_stand(plan, away, day, told.rows, away, later_day, later.rows)
    only_freeze_changes_shares(plan, told, day, later)
  }
}

proof fn only_erasure_loses_service(
  plan: Plan,
  away: History,
  day: Date,
  told: Statement,
  later_day: Date,
  later: Statement,
) {
  require day <= later_day,
    away.ends_by(day),
    is_statement(plan, away, day, told),
    is_statement(plan, away, later_day, later)
  claim keeps_service(told, later) == not has_erasure_after(told, day, later)
  claim if keeps_service(told, later) { keeps_days(told.participation, later.participation) }

  histories.ended_history_stands(away, day)
  histories.ended_history_stands(away, later_day)
  facts = Facts { plan, known: away, rows: told.rows }
  later_facts = Facts { plan, known: away, rows: later.rows }
  entry_rules.facts_lead_on(facts, away, day, later_facts, away, later_day)
  vesting.absence_adds_no_service(plan, away, day, told.rows, later_day, later.rows)
  entry_rules.absence_keeps_entries(facts, day, later_facts)
  has_just_the_right_entries(told.participation, facts, day)
  has_just_the_right_entries(later.participation, later_facts, later_day)
  if keeps_service(told, later) {
    entry_rules.absence_keeps_ends(facts, day, later_facts)
    same_ends_give_same_days(
      told.participation, facts, day, later.participation, later_facts, later_day,
    )
  }
}

spec fn keeps_days(earlier: Participation, later: Participation) -> Bool {
  every day: Date { later.is_in_plan_on(day) == earlier.is_in_plan_on(day) }
}

proof fn same_ends_give_same_days(
  earlier: Participation,
  facts: Facts,
  day: Date,
  later: Participation,
  later_facts: Facts,
  later_day: Date,
) {
  require earlier.is_right(facts, day), later.is_right(later_facts, later_day)
  require facts.have_same_ends(later_facts)
  require every date: Date { later.has_entry(date) == earlier.has_entry(date) }
  claim keeps_days(earlier, later)
}

proof fn has_just_the_right_entries(member: Participation, facts: Facts, as_of: Date) {
  require member.is_right(facts, as_of)
  claim every day: Date { member.has_entry(day) == facts.has_entry(day) }
  claim member.years == facts.years_toward_entry(), member.years <= facts.plan.entry.years
}

proof fn only_freeze_changes_shares(plan: Plan, told: Statement, day: Date, later: Statement) {
  require vesting.are_continued(told.rows, day, later.rows), keeps_service(told, later)
  require later.service.percent
    == if later.full_vesting is none { told.service.percent } else { 100 }
  require keeps_days(told.participation, later.participation)
  require told.has_right_shares(plan), told.owns_least_share()
  require later.has_right_shares(plan), later.owns_least_share()

  spec is_frozen = any at in 0..later.rows.size {
    freezes.share_frozen_at(plan, later.rows, at) is some(share)
      and day < share.frozen_on
      and told.participation.has_pension_in(plan, later.rows, share)
  }

  claim keeps_shares(told, later) == not is_frozen

  freezes.past_freezes_stand(plan, told.rows, day, later.rows)
  prove every at in 0..later.rows.size {
    share = freezes.share_frozen_at(plan, later.rows, at)
    freezes.share_frozen_at(plan, told.rows, at)
        == (if absences.is_by(share?.frozen_on, day) { share } else { none })
      and (at < told.rows.size or not absences.is_by(share?.frozen_on, day))
  }

  prove every share in told.frozen { share.frozen_on <= day and later.frozen.has(share) }
  if not is_frozen {
    prove every share in later.frozen { told.frozen.has(share) }
  }
}

proof fn no_cost_spares_what_was_earned(plan: Plan, told: Statement, later: Statement) {
  require vesting.are_continued(told.rows, told.as_of, later.rows), later.has_right_shares(plan)
  require vesting.follows_rules(plan, told.rows), vesting.follows_rules(plan, later.rows)
  require told.service == vesting.latest_service(plan, told.rows)
  require later.service == vesting.latest_service(plan, later.rows)
  require every row in later.rows {
    if row.year.kind == :break_in_service { row.year.period.last <= later.as_of }
  }

  require not absences.has_cost(plan, later.rows, told.participation, told.as_of, later.as_of)
  claim spares_what_was_earned(plan, told, later)

  vesting.years_stand_unless_erased(plan, told.rows, told.as_of, later.rows, later.rows.size)
}

// A later statement finds no new share among the years that were over.
proof fn past_shares_stand(plan: Plan, earlier: Statement, day: Date, later: Statement) {
  require vesting.are_continued(earlier.rows, day, later.rows),
    vesting.are_plan_years(plan, later.rows)
  require earlier.has_right_shares(plan), later.has_right_shares(plan)
  require every date: Date {
    if date <= day and later.participation.is_in_plan_on(date) {
      earlier.participation.is_in_plan_on(date)
    }
  }

  claim every share in later.frozen { share.frozen_on > day or earlier.frozen.has(share) } by {
    prove every at in 0..later.rows.size {
      if freezes.share_frozen_at(plan, later.rows, at) == share {
        share.frozen_on > day or earlier.frozen.has(share)
      }
    } by {
      freezes.frozen_shares_stand(plan, earlier.rows, day, later.rows, at)
    }
  }

  freezes.past_freezes_stand(plan, earlier.rows, day, later.rows)
}

proof fn leaving_has_no_untold_cost(
  plan: Plan,
  history: History,
  told: Statement,
  gone: History,
  later_day: Date,
  later: [vesting.Row],
) {
  spec day = told.as_of
  spec away = history.through(day)
  spec (absence, member) = (told.absence, told.participation)

  require day <= later_day, agree_through(day, history, gone), gone.only_leaves_after(day)
  require vesting.is_replay(plan, history, day, told.rows),
    vesting.is_replay(plan, gone, later_day, later)
  require told.service == vesting.latest_service(plan, told.rows)
  require full_vestings.is_right(none, plan, history, day),
    full_vestings.is_due_on(told.full_vesting_due, plan, away)
  require absence.is_right(plan, away, day, told.service, member)
  require absence.has_right_cost_of_leaving(
    plan, away, day, told.service, member, told.full_vesting_due,
  )

  claim absences.is_by(absence.costly_on() else absence.costly_if_leaving, later_day)
    or not absences.has_cost(plan, later, member, day, later_day)

  histories.leaving_adds_no_hours(history, day, gone, later_day)
  histories.view_agrees(history, day)
  vesting.later_events_change_no_row(plan, history, day, told.rows, away)
  full_vestings.later_events_change_no_cause(plan, history, day, away)
  if absence.costly_on() is some(costly_on) {
    if later_day < costly_on {
      absences.leaving_costs_no_sooner_than_staying(
        costly_on, plan, away, day, told.service, member, gone, later_day, later,
      )
    }
  } else if told.full_vesting_due is none {
    full_vestings.it_has_to_be_due(plan, away, day)
    absences.leaving_costs_no_sooner(
      none, plan, plan, away, day, told.rows, member, gone, later_day, later,
    )
  } else {
    plain = plan.without_full_vesting()
    prove every at in 0..told.rows.size { vesting.owns_its_due(plan, told.rows, at, false) } by {
      prove not told.rows[at].is_fully_vested(plan, history, day)
    }

    vesting.unvested_rows_need_only_hours(
      plan, away, day, told.rows, told.rows.size, plain, away, day,
    )
    absences.leaving_costs_no_sooner(
      absence.costly_if_leaving, plain, plan, away, day, told.rows, member, gone, later_day, later,
    )
  }
}

proof fn no_cost_erases_or_freezes_nothing(
  plan: Plan,
  history: History,
  told: Statement,
  gone: History,
  later_day: Date,
  later: Statement,
) {
  spec day = told.as_of
  spec facts = Facts { plan, known: history.through(day), rows: told.rows }
  spec later_facts = Facts { plan, known: gone.through(later_day), rows: later.rows }

  require day <= later_day, agree_through(day, history, gone), gone.only_leaves_after(day)
  require vesting.is_replay(plan, history, day, told.rows),
    vesting.is_replay(plan, gone, later_day, later.rows)
  require told.service == vesting.latest_service(plan, told.rows)
  require later.service == vesting.latest_service(plan, later.rows)
  require told.participation.is_right(facts, day),
    later.participation.is_right(later_facts, later_day)
  require told.has_right_shares(plan), later.has_right_shares(plan)
  require not absences.has_cost(plan, later.rows, told.participation, day, later_day)

  claim erases_and_freezes_nothing(told, later)

  histories.leaving_adds_no_hours(history, day, gone, later_day)
  histories.view_agrees(history, day)
  vesting.later_events_change_no_row(plan, history, day, told.rows, facts.known)
  vesting.absence_earns_no_year(plan, facts.known, day, told.rows, gone, later_day, later.rows)
  entry_rules.facts_lead_on(facts, history, day, later_facts, gone, later_day)
  leaving_adds_no_day(told.participation, facts, day, later.participation, later_facts, later_day)
  vesting.breaks_are_over(plan, gone, later_day, later.rows)
  vesting.years_stand_unless_erased(plan, told.rows, day, later.rows, later.rows.size)
  past_shares_stand(plan, told, day, later)
  prove every share in later.frozen {
    share.frozen_on <= later_day and told.participation.has_pension_in(plan, later.rows, share)
  }
}

proof fn leaving_adds_no_day(
  earlier: Participation,
  facts: Facts,
  day: Date,
  later: Participation,
  later_facts: Facts,
  later_day: Date,
) {
  require facts.only_leave(day, later_facts)
  require earlier.is_right(facts, day), later.is_right(later_facts, later_day)
  claim every date: Date {
    if later.is_in_plan_on(date) { earlier.is_in_plan_on(date) }
  }

  entry_rules.past_ends_stand(facts, day, later_facts)
  prove every entry in later.entries { earlier.has_entry(entry.date) } by {
    entry_rules.leaving_adds_no_entry(facts, day, later_facts, entry.date)
  }
}
