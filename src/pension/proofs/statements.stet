// Lemmas that tie a statement's frozen shares to the days on which the worker was in the plan.
part of statements

proof fn no_share_is_idle(plan: Plan, statement: Statement) {
  require vesting.are_plan_years(plan, statement.rows), statement.has_right_shares(plan)
  claim every share in statement.frozen { statement.holds_something_down(plan, share) }

  prove every share in statement.frozen {
    every other in statement.frozen {
      if other.earned_before < share.earned_before { other.frozen_on < share.frozen_on }
    }
  }
}

// A day's pension is in this share, or else in an earlier one, which owns no more.
proof fn share_covers_day(plan: Plan, statement: Statement, at: Int, day: Date) {
  spec rows = statement.rows

  require vesting.are_plan_years(plan, rows), vesting.never_falls(rows), 0 <= at < rows.size
  require statement.has_right_shares(plan), statement.participation.is_in_plan_on(day)
  decreases at

  claim if freezes.share_frozen_at(plan, rows, at) is some(share) and day < share.earned_before {
    any kept in statement.frozen { day < kept.earned_before and kept.percent <= share.percent }
  }

  if range_list(0, at).first_where(
    earlier => freezes.share_frozen_at(plan, rows, earlier) is some(other)
      and day < other.earned_before
  ) is some(earlier) {
    share_covers_day(plan, statement, earlier, day)
  } else if freezes.share_frozen_at(plan, rows, at) is some(share) and day < share.earned_before {
    prove not freezes.was_frozen(plan, rows, day, share.frozen_on)

    // No earlier share has the day, so it's pension in this one.
    prove statement.participation.has_pension_in(plan, rows, share)
    prove statement.frozen.has(share)  // So the statement keeps this share.
  }
}

proof fn no_pension_escapes(plan: Plan, statement: Statement) {
  spec rows = statement.rows

  require vesting.are_plan_years(plan, rows), vesting.never_falls(rows)
  require statement.has_right_shares(plan)

  claim statement.freezes_all_pension(plan)

  prove every at in 0..rows.size {
    every day: Date {
      if statement.participation.is_in_plan_on(day)
          and freezes.share_frozen_at(plan, rows, at) is some(share)
          and day < share.earned_before {
        any kept in statement.frozen { day < kept.earned_before and kept.percent <= share.percent }
      }
    }
  } by {
    share_covers_day(plan, statement, at, day)
  }
}

// Each year with enough work is kept or erased. Saying so here spares `replay` a long search.
proof fn years_are_all_placed(plan: Plan, as_of: Date, rows: [Row]) {
  spec service = vesting.latest_service(plan, rows)

  require vesting.follows_rules(plan, rows)
  require every row in rows { years.has_right_kind(row.year, plan.hours, as_of) }
  decreases rows.size

  claim service.kept() + service.erased
    == rows.count(row => row.year.worked >= plan.hours.service_at_least)

  if rows.size > 0 { years_are_all_placed(plan, as_of, rows[..rows.size - 1]) }
}

proof fn full_vesting_is_honored(plan: Plan, history: History, day: Date, statement: Statement) {
  require vesting.is_replay(plan, history, day, statement.rows), statement.has_right_shares(plan)
  require full_vestings.is_right(statement.full_vesting, plan, history, day)
  require statement.full_vesting is none or statement.service.percent == 100
  claim statement.honors_full_vesting()
}

proof fn schedules_are_followed(plan: Plan, history: History, day: Date, statement: Statement) {
  spec rows = statement.rows

  require vesting.is_replay(plan, history, day, rows)
  require full_vestings.is_right(statement.full_vesting, plan, history, day)

  claim statement.follows_schedules(plan)

  prove every at in 0..rows.size {
    rows[at].is_fully_vested(plan, history, day) or schedules.follows_schedule(plan, rows, at)
  } by {
    if not rows[at].is_fully_vested(plan, history, day) {
      schedules.unvested_row_follows_schedule(plan, history, day, rows, at)
    }
  }
}

pub proof fn unreached_changes_alter_nothing(
  plan: Plan,
  other: Plan,
  history: History,
  as_of: Date,
) {
  spec day = history.closing_day(as_of)

  require schedules.has_reached_changes(other, plan, history, day)

  claim if replay(plan, history, as_of) returns told
      and not told.rows.is_empty()
      and replay(other, history, as_of) returns plain {
    told == plain
  }

  if replay(plan, history, as_of) returns told
      and not told.rows.is_empty()
      and replay(other, history, as_of) returns plain {
    known = history.through(day)
    histories.earlier_employments_stand(history, day)
    schedules.unreached_changes_alter_no_row(plan, other, history, day)
    prove told.rows == plain.rows, told.service == plain.service
    prove told.participation == plain.participation
    prove told.frozen == plain.frozen, told.schedule_from == plain.schedule_from
    prove told.full_vesting == plain.full_vesting, told.full_vesting_due == plain.full_vesting_due
    absences.unreached_changes_alter_no_forecast(
      plan, other, known, day, told.service, told.participation, told.full_vesting_due,
    )
    prove told.absence == plain.absence
  }
}
