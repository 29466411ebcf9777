// Lemmas that compare the rows of two days' statements.
part of vesting

// The later rows keep each year that was over by this day, and each year of service.
pub spec fn are_continued(rows: [Row], day: Date, later: [Row]) -> Bool {
  rows.size <= later.size
    and (every at in 0..rows.size - 1 { later[at].year.period.last <= day })
    and (every at in rows.size..later.size { later[at].year.period.last > day })
    and every at, row in rows { is_continued(row, day, later[at]) }
}

pub spec fn is_continued(row: Row, day: Date, later: Row) -> Bool {
  later.year.period == row.year.period
    and later.service.percent >= row.service.percent
    and (if row.year.kind == :service { later.year.kind == :service })
    and if row.year.period.last <= day { later == row } else { row.year.kind is :open | :service }
}

pub proof fn rows_stand(
  plan: Plan,
  history: History,
  day: Date,
  rows: [Row],
  later_history: History,
  later_day: Date,
  later: [Row],
) {
  require day <= later_day, histories.agree_through(day, history, later_history)
  require is_replay(plan, history, day, rows), is_replay(plan, later_history, later_day, later)
  claim are_continued(rows, day, later)

  years_line_up(plan, history, day, rows, later_history, later_day, later)
  prove follows_rules(plan, rows), follows_rules(plan, later)
  prove every at in 0..rows.size { is_continued(rows[at], day, later[at]) } by {
    years.year_stands(plan, history, day, rows[at].year, later_history, later_day, later[at].year)
    prove if at > 0 {
      rows[at - 1].year.period.last <= day and is_continued(rows[at - 1], day, later[at - 1])
    }

    same_kind_gives_same_row(plan, service_before(plan, rows, at), rows[at], later[at])
  }
}

proof fn years_line_up(
  plan: Plan,
  history: History,
  day: Date,
  rows: [Row],
  later_history: History,
  later_day: Date,
  later: [Row],
) {
  require day <= later_day, histories.agree_through(day, history, later_history)
  require is_replay(plan, history, day, rows), is_replay(plan, later_history, later_day, later)
  claim rows.size <= later.size
  claim every at, row in rows { later[at].year.number == row.year.number }
  claim every at in 0..rows.size - 1 { rows[at].year.period.last <= day }
  claim every at in rows.size..later.size { later[at].year.period.last > day }

  histories.earlier_employments_stand(history, day)
  histories.earlier_employments_stand(later_history, day)
}

proof fn same_kind_gives_same_row(plan: Plan, before: Service, row: Row, other: Row) {
  require is_next(plan, before, row), is_next(plan, before, other)
  require before.percent == plan.percent_for(before.kept())
  claim if row.year.kind == other.year.kind {
    row.service == other.service and row.change == other.change
  }

  claim if row.year.kind == :open { other.service.percent >= row.service.percent }
}

pub proof fn frozen_shares_stand(rules: BreakRules, rows: [Row], day: Date, later: [Row], at: Int) {
  require are_continued(rows, day, later)
  claim if share_frozen_at(rules, rows, at) is some(share) {
    share_frozen_at(rules, later, at) == share
  }

  claim if share_frozen_at(rules, later, at) is some(share) and share.frozen_on <= day {
    at < rows.size and share_frozen_at(rules, rows, at) == share
  }

  if 0 <= at < rows.size {
    prove is_continued(rows[at], day, later[at])
    first_break = at + 1 - rows[at].service.breaks_in_a_row
    if 0 <= first_break <= at {
      prove is_continued(rows[first_break], day, later[first_break])
    }
  }
}

// Only a break erases, and only a year that's over is a break.
pub proof fn breaks_are_over(plan: Plan, history: History, day: Date, rows: [Row]) {
  require is_replay(plan, history, day, rows)
  claim every row in rows {
    if row.change is some(:erased(_)) { row.year.kind == :break_in_service }
  }

  claim every row in rows {
    if row.year.kind == :break_in_service { row.year.period.last <= day }
  }

  claim every row in rows { years.is_right(row.year, plan, history, day) }
}

pub proof fn open_year_ends_first(
  plan: Plan,
  history: History,
  day: Date,
  rows: [Row],
  later_history: History,
  later_day: Date,
  later: [Row],
) {
  require is_replay(plan, history, day, rows), is_replay(plan, later_history, later_day, later)
  claim every row in rows {
    every other in later { not (day < other.year.period.last < row.year.period.last) }
  }

  prove every row in rows {
    row.year.period.first <= day
      and calendar.is_plan_year(row.year.period, row.year.number, plan.year_start_month)
  }

  prove every row in later {
    calendar.is_plan_year(row.year.period, row.year.number, plan.year_start_month)
  }
}

pub proof fn share_is_of_its_row(plan: Plan, rows: [Row], at: Int) {
  require are_plan_years(plan, rows), 0 <= at < rows.size
  claim if share_frozen_at(plan.breaks, rows, at) is some(share) {
    share.earned_before <= share.frozen_on
      and share.frozen_on == rows[at].year.period.last
      and share.percent == rows[at].service.percent
  }
}

pub proof fn later_rows_own_as_much(plan: Plan, rows: [Row], day: Date, later: [Row]) {
  require are_continued(rows, day, later), never_falls(later), follows_rules(plan, later)

  spec owned = (rows.last()?.service else Service.new(plan)).percent
  claim every at, row in later {
    if at >= rows.size - 1 { owned <= row.service.percent }
  }

  if rows.size > 0 {
    prove is_continued(rows[rows.size - 1], day, later[rows.size - 1])
  }
}
