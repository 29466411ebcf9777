// Lemmas that compare a forecast with what happens to a worker who stays away.
part of absences

import ../full_vestings
import ../schedules

pub proof fn forecast_comes_true(
  costly_on: Date?,
  plan: Plan,
  away: History,
  today: Date,
  rows: [Row],
  member: Participation,
  later_day: Date,
  later: [Row],
) {
  spec service = vesting.latest_service(plan, rows)

  require today <= later_day,
    away.ends_by(today),
    is_costly_date(costly_on, plan, away, today, service, member)
  require vesting.is_replay(plan, away, today, rows),
    vesting.is_replay(plan, away, later_day, later)

  claim is_by(costly_on, later_day) == has_cost(plan, later, member, today, later_day)

  prove every last_day: Date {
    every future: List<Row> {
      if is_far_enough(plan, today, service, last_day)
          and vesting.is_replay(plan, away, last_day, future) {
        has_cost(plan, future, member, today, later_day)
          == has_cost(plan, later, member, today, later_day)
      }
    }
  } by {
    if later_day <= last_day {
      cost_stands(plan, away, member, today, later_day, later, last_day, future)
    } else {
      cost_stands(plan, away, member, today, last_day, future, later_day, later)
      nothing_is_past_the_horizon(plan, away, today, rows, member, last_day, later_day, later)
    }
  }
}

proof fn cost_stands(
  plan: Plan,
  away: History,
  member: Participation,
  today: Date,
  day: Date,
  rows: [Row],
  later_day: Date,
  later: [Row],
) {
  require day <= later_day,
    vesting.is_replay(plan, away, day, rows),
    vesting.is_replay(plan, away, later_day, later)
  claim has_cost(plan, rows, member, today, day) == has_cost(plan, later, member, today, day)
  claim has_cost(plan, rows, member, today, day) == has_cost(plan, rows, member, today, later_day)

  vesting.rows_stand(plan, away, day, rows, away, later_day, later)
  vesting.breaks_are_over(plan, away, day, rows)
  same_past_has_same_cost(plan, rows, member, today, day, later)
}

proof fn nothing_is_past_the_horizon(
  plan: Plan,
  away: History,
  today: Date,
  rows: [Row],
  member: Participation,
  last_day: Date,
  later_day: Date,
  later: [Row],
) {
  require today <= later_day, last_day < later_day, away.ends_by(today)
  require is_far_enough(plan, today, vesting.latest_service(plan, rows), last_day)
  require vesting.is_replay(plan, away, today, rows),
    vesting.is_replay(plan, away, later_day, later)
  claim has_cost(plan, later, member, today, last_day)
    == has_cost(plan, later, member, today, later_day)

  vesting.absence_is_one_run(plan, away, today, later_day, later)
  vesting.absence_adds_no_service(plan, away, today, rows, later_day, later)
  prove vesting.follows_rules(plan, later), vesting.are_plan_years(plan, later)

  // By then, the run of breaks is longer than the one that erases or freezes.
  prove every at, row in later {
    if row.year.period.last > last_day {
      row.change is not some(:erased(_)) and freezes.share_frozen_at(plan, later, at) is none
    }
  }
}

spec fn ends_a_break(plan: Plan, known: History, rows: [Row], day: Date) -> Bool {
  opaque
  every row in rows {
    if row.year.period.last == day { row.year.is_break_of(plan, known) }
  }
}

proof fn cost_comes_with_a_break(
  plan: Plan,
  away: History,
  last_day: Date,
  rows: [Row],
  member: Participation,
  today: Date,
  costly_on: Date,
) {
  require away.ends_by(today), vesting.is_replay(plan, away, last_day, rows)
  require every day: Date {
    (costly_on <= day) == has_cost(plan, rows, member, today, day)
  }

  claim today < costly_on <= last_day, ends_a_break(plan, away, rows, costly_on)

  vesting.breaks_are_over(plan, away, last_day, rows)
  prove has_cost(plan, rows, member, today, costly_on)
  prove every row in rows {
    if row.year.period.last < costly_on {
      not has_cost(plan, rows, member, today, row.year.period.last)
    }
  }

  prove any row in rows {
    row.year.period.last == costly_on and row.year.kind == :break_in_service
  }

  histories.ended_history_stands(away, last_day)
}

// Years that part from the forecast only in the costly one have no cost, unless that's a break.
// Their rows are the forecast's until they reach 100%, and from then on nothing is taken.
proof fn no_cost_without_last_break(
  plan: Plan,
  future: [Row],
  member: Participation,
  today: Date,
  costly_on: Date,
  later: [Row],
) {
  spec end = later.size - 1

  require 0 < later.size <= future.size, every at in 0..end { later[at].year == future[at].year }
  require vesting.are_plan_years(plan, later), vesting.are_plan_years(plan, future)
  require vesting.follows_rules(plan, later), vesting.follows_rules(plan, future)
  require vesting.never_falls(later), vesting.never_falls(future)
  require later[end].year.period.last == costly_on, later[end].year.kind != :break_in_service
  require every day: Date {
    (costly_on <= day) == has_cost(plan, future, member, today, day)
  }

  claim not has_cost(plan, later, member, today, costly_on)

  vesting.full_rows_take_nothing(plan, later)
  cost_comes_short_of_everything(plan, future, member, today, costly_on)
  count = later[..end].find_where(row => row.service.percent == 100) else end

  vesting.same_years_give_same_rows(plan, future, later, count)

  if count > 0 {
    eve = later[count - 1].year.period.last
    same_past_has_same_cost(plan, later[..count], member, today, eve, future)
    same_past_has_same_cost(plan, later[..count], member, today, eve, later)
  }
}

proof fn cost_comes_short_of_everything(
  plan: Plan,
  rows: [Row],
  member: Participation,
  today: Date,
  costly_on: Date,
) {
  require vesting.follows_rules(plan, rows), vesting.are_plan_years(plan, rows)
  require every day: Date {
    (costly_on <= day) == has_cost(plan, rows, member, today, day)
  }

  claim any row in rows {
    row.year.period.last == costly_on and row.service.percent < 100
  }

  vesting.full_rows_take_nothing(plan, rows)
  prove has_cost(plan, rows, member, today, costly_on)
  prove every row in rows {
    if row.year.period.last < costly_on {
      not has_cost(plan, rows, member, today, row.year.period.last)
    }
  }
}

proof fn same_past_has_same_cost(
  plan: Plan,
  rows: [Row],
  member: Participation,
  today: Date,
  day: Date,
  later: [Row],
) {
  require vesting.are_continued(rows, day, later)
  claim has_cost(plan, rows, member, today, day) == has_cost(plan, later, member, today, day)

  freezes.past_freezes_stand(plan, rows, day, later)

  prove every at in 0..rows.size {
    if freezes.share_frozen_at(plan, rows, at) is some(share) {
      freezes.share_frozen_at(plan, later, at) == share
    }
  } by {
    freezes.frozen_shares_stand(plan, rows, day, later, at)
  }

  prove every at in 0..later.size {
    if freezes.share_frozen_at(plan, later, at) is some(share) and share.frozen_on <= day {
      at < rows.size and freezes.share_frozen_at(plan, rows, at) == share
    }
  } by {
    freezes.frozen_shares_stand(plan, rows, day, later, at)
  }
}

pub proof fn last_chance_comes_true(
  found: Forecast,
  plan: Plan,
  away: History,
  today: Date,
  service: Service,
  member: Participation,
  costly_on: Date,
  chance: LastChance,
  back: History,
  later: [Row],
) {
  spec added = back.hundredths_after(today)
  spec is_short = added <= chance.more_than.units
  spec is_right_end = later.last() is some(row)
    and row.year.period.last == costly_on
    and (row.year.kind == :break_in_service) == is_short

  require found.is_right(plan, away, today, service, member), found.costly_on() == costly_on
  require chance.is_right(plan, away, today, costly_on), away == back.through(today)
  require back.leaves == away.leaves, vesting.is_replay(plan, back, costly_on, later)
  require every work in back.worked { work.date <= today or chance.from <= work.date <= costly_on }

  claim is_right_end
  claim is_short or not has_cost(plan, later, member, today, costly_on)

  histories.earlier_employments_stand(back, today)
  years.later_work_is_gained(
    plan,
    away,
    today,
    back,
    calendar.year_of(costly_on, plan.year_start_month),
  )
  prove every last_day: Date {
    every future: List<Row> {
      if vesting.is_replay(plan, away, last_day, future) and every day: Date {
        (costly_on <= day) == has_cost(plan, future, member, today, day)
      } {
        is_right_end and (is_short or not has_cost(plan, later, member, today, costly_on))
      }
    }
  } by {
    cost_comes_with_a_break(plan, away, last_day, future, member, today, costly_on)
    vesting.gained_work_decides_last_row(
      plan, away, last_day, future, back, costly_on, later, added,
    )
    if not is_short {
      no_cost_without_last_break(plan, future, member, today, costly_on, later)
    }
  }
}

// A worker who leaves has no cost sooner than one who stays and is never fully vested. `plain` is a
// plan under which they never would be.
pub proof fn leaving_costs_no_sooner(
  costly_on: Date?,
  plain: Plan,
  plan: Plan,
  away: History,
  today: Date,
  rows: [Row],
  member: Participation,
  gone: History,
  later_day: Date,
  later: [Row],
) {
  require plans.differ_only_in_full_vesting(plan, plain), histories.have_same_hours(away, gone)
  require away.ends_by(today), every day: Date { not full_vestings.applies_by(plain, away, day) }
  require is_costly_date(costly_on, plain, away, today, vesting.latest_service(plain, rows), member)
  require vesting.is_replay(plain, away, today, rows),
    vesting.is_replay(plan, gone, later_day, later)
  claim is_by(costly_on, later_day) or not has_cost(plan, later, member, today, later_day)

  prove vesting.follows_rules(plan, later),
    vesting.are_plan_years(plan, later),
    vesting.never_falls(later)
  prove every at in 0..later.size {
    if today < later[at].year.period.last <= later_day and later[at].service.percent < 100 {
      is_by(costly_on, later_day)
        or not has_cost(plan, later, member, today, later[at].year.period.last)
    }
  } by {
    end = later[at].year.period.last
    vesting.unvested_rows_need_only_hours(plan, gone, later_day, later, at + 1, plain, away, end)
    forecast_comes_true(costly_on, plain, away, today, rows, member, end, later[..at + 1])
    same_schedule_has_same_cost(plan, plain, later[..at + 1], member, today, end)
    same_past_has_same_cost(plan, later[..at + 1], member, today, end, later)
  }

  cost_has_a_row(plan, later, member, today, later_day)
}

proof fn cost_has_a_row(plan: Plan, rows: [Row], member: Participation, today: Date, day: Date) {
  require vesting.follows_rules(plan, rows)
  claim if has_cost(plan, rows, member, today, day) {
    any row in rows {
      today < row.year.period.last <= day
        and row.service.percent < 100
        and has_cost(plan, rows, member, today, row.year.period.last)
    }
  }
}

proof fn same_schedule_has_same_cost(
  plan: Plan,
  other: Plan,
  rows: [Row],
  member: Participation,
  today: Date,
  day: Date,
) {
  require plans.differ_only_in_full_vesting(plan, other)
  claim has_cost(plan, rows, member, today, day) == has_cost(other, rows, member, today, day)

  vesting.same_schedule_gives_same_rules(plan, other, rows)
}

// Nobody is fully vested before their costly date, so leaving can't bring it forward.
pub proof fn leaving_costs_no_sooner_than_staying(
  costly_on: Date,
  plan: Plan,
  away: History,
  today: Date,
  service: Service,
  member: Participation,
  gone: History,
  later_day: Date,
  later: [Row],
) {
  require today <= later_day < costly_on, away.ends_by(today), histories.have_same_hours(away, gone)
  require is_costly_date(costly_on, plan, away, today, service, member),
    vesting.is_replay(plan, gone, later_day, later)
  claim not has_cost(plan, later, member, today, later_day)

  prove every last_day: Date {
    every future: List<Row> {
      if vesting.is_replay(plan, away, last_day, future) and every day: Date {
        (costly_on <= day) == has_cost(plan, future, member, today, day)
      } {
        not has_cost(plan, later, member, today, later_day)
      }
    }
  } by {
    cost_comes_with_a_break(plan, away, last_day, future, member, today, costly_on)
    vesting.same_hours_give_same_years(plan, away, today, last_day, future, gone, later_day, later)
    same_years_cost_no_sooner(plan, future, member, today, costly_on, later, later_day)
  }
}

proof fn same_years_cost_no_sooner(
  plan: Plan,
  future: [Row],
  member: Participation,
  today: Date,
  costly_on: Date,
  later: [Row],
  later_day: Date,
) {
  require later_day < costly_on, later.size <= future.size
  require every at, row in later {
    if row.year.period.last <= later_day { row.year == future[at].year }
  }

  require vesting.are_plan_years(plan, later), vesting.are_plan_years(plan, future)
  require vesting.follows_rules(plan, later), vesting.follows_rules(plan, future)
  require vesting.never_falls(later), vesting.never_falls(future)
  require every day: Date {
    (costly_on <= day) == has_cost(plan, future, member, today, day)
  }

  claim not has_cost(plan, later, member, today, later_day)

  cost_comes_short_of_everything(plan, future, member, today, costly_on)
  prove every at in 0..later.size {
    if later[at].year.period.last <= later_day and later[at].service.percent < 100 {
      not has_cost(plan, later, member, today, later[at].year.period.last)
    }
  } by {
    end = later[at].year.period.last
    prove later[at].year == future[at].year, future[at].service.percent < 100
    prove every earlier in 0..at + 1 { later[earlier].year.period.last <= later_day }
    vesting.same_years_give_same_rows(plan, future, later, at + 1)
    same_past_has_same_cost(plan, later[..at + 1], member, today, end, future)
    same_past_has_same_cost(plan, later[..at + 1], member, today, end, later)
  }

  cost_has_a_row(plan, later, member, today, later_day)
}

// With no more hours, a worker reaches no more changes of schedule.
proof fn unreached_changes_alter_nothing_ahead(
  plan: Plan,
  other: Plan,
  known: History,
  as_of: Date,
  service: Service,
  member: Participation,
) {
  require known.ends_by(as_of), schedules.has_reached_changes(other, plan, known, as_of)
  claim if look_ahead(plan, known, as_of, service, member) returns found
      and look_ahead(other, known, as_of, service, member) returns plain {
    found == plain
  }

  if horizon(plan, as_of, service) returns last_day {
    schedules.unreached_changes_alter_no_row(plan, other, known, last_day)
  }
}

pub proof fn unreached_changes_alter_no_forecast(
  plan: Plan,
  other: Plan,
  known: History,
  as_of: Date,
  service: Service,
  member: Participation,
  due: Date?,
) {
  require known.ends_by(as_of), schedules.has_reached_changes(other, plan, known, as_of)
  claim if forecast(plan, known, as_of, service, member, due) returns found
      and forecast(other, known, as_of, service, member, due) returns plain {
    found == plain
  }

  unreached_changes_alter_nothing_ahead(plan, other, known, as_of, service, member)
  unreached_changes_alter_nothing_ahead(
    plan.without_full_vesting(),
    other.without_full_vesting(),
    known,
    as_of,
    service,
    member,
  )
}
