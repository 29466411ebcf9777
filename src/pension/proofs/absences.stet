// Lemmas that compare a forecast with what happens to a worker who stays away.
part of absences

pub proof fn forecast_comes_true(
  found: Forecast,
  plan: Plan,
  away: History,
  today: Date,
  rows: [Row],
  member: Participation,
  later_day: Date,
  later: [Row],
) {
  spec service = vesting.latest_service(plan, rows)

  require today <= later_day,
    away.ends_by(today),
    found.is_right(plan, away, today, service, member)
  require vesting.is_replay(plan, away, today, rows),
    vesting.is_replay(plan, away, later_day, later)

  claim is_by(found.costly_on(), later_day) == has_cost(plan, later, member, today, later_day)

  prove every last_day: Date {
    every future: List<Row> {
      if is_far_enough(plan, today, service, last_day)
          and vesting.is_replay(plan, away, last_day, future) {
        has_cost(plan, future, member, today, later_day)
          == has_cost(plan, later, member, today, later_day)
      }
    }
  } by {
    if later_day <= last_day {
      cost_stands(plan, away, member, today, later_day, later, last_day, future)
    } else {
      cost_stands(plan, away, member, today, last_day, future, later_day, later)
      nothing_is_past_the_horizon(plan, away, today, rows, member, last_day, later_day, later)
    }
  }
}

proof fn cost_stands(
  plan: Plan,
  away: History,
  member: Participation,
  today: Date,
  day: Date,
  rows: [Row],
  later_day: Date,
  later: [Row],
) {
  require day <= later_day,
    vesting.is_replay(plan, away, day, rows),
    vesting.is_replay(plan, away, later_day, later)
  claim has_cost(plan, rows, member, today, day) == has_cost(plan, later, member, today, day)
  claim has_cost(plan, rows, member, today, day) == has_cost(plan, rows, member, today, later_day)

  vesting.rows_stand(plan, away, day, rows, away, later_day, later)
  vesting.breaks_are_over(plan, away, day, rows)
  vesting.past_freezes_stand(plan, rows, day, later)
  prove every at in 0..later.size {
    share = vesting.share_frozen_at(plan, later, at)
    vesting.share_frozen_at(plan, rows, at)
        == (if is_by(share?.frozen_on, day) { share } else { none })
      and (at < rows.size or not is_by(share?.frozen_on, day))
  } by {
    vesting.frozen_shares_stand(plan, rows, day, later, at)
  }
}

proof fn nothing_is_past_the_horizon(
  plan: Plan,
  away: History,
  today: Date,
  rows: [Row],
  member: Participation,
  last_day: Date,
  later_day: Date,
  later: [Row],
) {
  require today <= later_day, last_day < later_day, away.ends_by(today)
  require is_far_enough(plan, today, vesting.latest_service(plan, rows), last_day)
  require vesting.is_replay(plan, away, today, rows),
    vesting.is_replay(plan, away, later_day, later)
  claim has_cost(plan, later, member, today, last_day)
    == has_cost(plan, later, member, today, later_day)

  vesting.absence_is_one_run(plan, away, today, later_day, later)
  vesting.absence_adds_no_service(plan, away, today, rows, later_day, later)
  prove vesting.follows_rules(plan, later), vesting.are_plan_years(plan, later)

  // By then, the run of breaks is longer than the one that erases or freezes.
  prove every at, row in later {
    if row.year.period.last > last_day {
      row.change is not some(:erased(_)) and vesting.share_frozen_at(plan, later, at) is none
    }
  }
}

spec fn ends_a_break(plan: Plan, known: History, rows: [Row], day: Date) -> Bool {
  opaque
  every row in rows {
    if row.year.period.last == day { row.year.is_break_of(plan, known) }
  }
}

proof fn cost_comes_with_a_break(
  plan: Plan,
  away: History,
  last_day: Date,
  rows: [Row],
  member: Participation,
  today: Date,
  costly_on: Date,
) {
  require away.ends_by(today), vesting.is_replay(plan, away, last_day, rows)
  require every day: Date {
    (costly_on <= day) == has_cost(plan, rows, member, today, day)
  }

  claim today < costly_on <= last_day, ends_a_break(plan, away, rows, costly_on)

  vesting.breaks_are_over(plan, away, last_day, rows)
  prove has_cost(plan, rows, member, today, costly_on)
  prove every row in rows {
    if row.year.period.last < costly_on {
      not has_cost(plan, rows, member, today, row.year.period.last)
    }
  }

  prove any row in rows {
    row.year.period.last == costly_on and row.year.kind == :break_in_service
  }

  prove today < costly_on <= last_day
  histories.ended_history_stands(away, last_day)
  prove vesting.are_plan_years(plan, rows)
  prove every row in rows {
    if row.year.period.last == costly_on { row.year.kind == :break_in_service }
  }
}
