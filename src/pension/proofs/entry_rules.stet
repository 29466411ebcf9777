// Lemmas that compare what the rules of entry give on two days.
part of entry_rules

// How the facts on one day are related to those on a later day.
pub spec fn Facts.lead_to(self, today: Date, later: Facts) -> Bool {
  @plan == later.plan
    and histories.is_view_of(@known, today, later.known)
    and vesting.are_continued(@rows, today, later.rows)
    and (every row in @rows {
      if erases(@plan, row) { row.year.period.last <= today }
    })
    and (every row in @rows {
      every other in later.rows { not (today < other.year.period.last < row.year.period.last) }
    })
    and @first_years_last(today, later)
}

// No erasure cuts short twelve months from a hire that already have their hours.
spec fn Facts.first_years_last(self, today: Date, later: Facts) -> Bool {
  opaque
  every job in @known.employments {
    every row in later.rows {
      if erases(@plan, row) and first_year_end(@plan, @known, job.hired) is some(end) {
        not (today < row.year.period.last < end)
      }
    }
  }
}

pub proof fn facts_lead_on(
  facts: Facts,
  history: History,
  today: Date,
  later: Facts,
  later_history: History,
  later_day: Date,
) {
  spec plan = facts.plan

  require later.plan == plan,
    today <= later_day,
    histories.agree_through(today, history, later_history)
  require facts.known == history.through(today), later.known == later_history.through(later_day)
  require vesting.is_replay(plan, history, today, facts.rows),
    vesting.is_replay(plan, later_history, later_day, later.rows)

  claim facts.lead_to(today, later)

  histories.earlier_view_stands(history, today, later_history, later_day)
  vesting.rows_stand(plan, history, today, facts.rows, later_history, later_day, later.rows)
  vesting.breaks_are_over(plan, history, today, facts.rows)
  vesting.breaks_are_over(plan, later_history, later_day, later.rows)

  vesting.open_year_ends_first(
    plan, history, today, facts.rows, later_history, later_day, later.rows,
  )

  // Those hours would all be in the year of the erasure, which then couldn't be a break.
  prove every job in facts.known.employments {
    every row in later.rows {
      if erases(plan, row) and first_year_end(plan, facts.known, job.hired) is some(end) {
        not (today < row.year.period.last < end)
      }
    }
  } by {
    first_year_prevents_break(
      plan, facts.known, today, later_history, later_day, job.hired, row.year,
    )
  }
}

proof fn first_year_prevents_break(
  plan: Plan,
  known: History,
  today: Date,
  history: History,
  as_of: Date,
  hired: Date,
  year: years.Year,
) {
  require years.is_right(year, plan, history, as_of)
  require known.worked
    == histories.dated_through(today, histories.dated_through(as_of, history.worked))
  claim if first_year_end(plan, known, hired) is some(end) and today < year.period.last < end {
    year.kind == :service
  }

  if first_year_end(plan, known, hired) is some(end) and today < year.period.last < end {
    years.year_has_hours_between(year, plan, history, as_of, today, hired, end)
  }
}

// A later statement finds no new entry on a day that has passed, and holds or drops none that was
// made.
pub proof fn past_entry_stands(facts: Facts, today: Date, later: Facts, day: Date) {
  require facts.lead_to(today, later), day <= today
  claim if later.has_entry(day) { facts.has_entry(day) }
  claim if facts.has_entry(day) and not facts.is_held(day) {
    later.has_entry(day) and not later.is_held(day)
  }

  past_day_enters_alike(facts, today, later, day)
  past_hold_only_ends(facts, today, later, day)
}

pub proof fn past_ends_stand(facts: Facts, today: Date, later: Facts) {
  require facts.lead_to(today, later)
  claim every entered: Date {
    every day: Date {
      if facts.ends_before(entered, day) { later.ends_before(entered, day) }
    }
  }
}

proof fn erasure_stands(facts: Facts, today: Date, later: Facts, day: Date?) {
  require facts.lead_to(today, later)
  require every row in later.rows {
    not (erases(facts.plan, row) and is_between(today, row.year.period.last, day))
  }

  claim later.erased_before(day) == facts.erased_before(day)

  vesting.closed_rows_are_shared(facts.rows, today, later.rows)
}

proof fn past_day_enters_alike(facts: Facts, today: Date, later: Facts, day: Date) {
  require facts.lead_to(today, later), day <= today
  claim later.enters_on(day) == facts.enters_on(day)

  erasure_stands(facts, today, later, day)
  after = facts.erased_before(day)
  prove every date: Date {
    if date <= today { later.admits(after, date) == facts.admits(after, date) }
  } by {
    past_day_admits_alike(facts, today, later, after, date)
  }

  prove histories.is_employed_on(later.known.employments, day)
    == histories.is_employed_on(facts.known.employments, day)
  prove (any job in later.known.employments { job.hired == day })
    == (any job in facts.known.employments { job.hired == day })
}

proof fn past_day_admits_alike(facts: Facts, today: Date, later: Facts, after: Date?, day: Date) {
  require facts.lead_to(today, later), day <= today, is_between(after, today, none)
  claim later.admits(after, day) == facts.admits(after, day)

  first_hire_stands(facts, today, later, after)
  if facts.first_hire(after) is some(hired) {
    first_year_stands(facts.plan, facts.known, today, later.known, hired)
    past_years_count_alike(facts.rows, today, later.rows, hired, after, day)
    prove later.years_served(hired, after, day) == facts.years_served(hired, after, day)
  }
}

proof fn first_hire_stands(facts: Facts, today: Date, later: Facts, after: Date?) {
  require histories.is_view_of(facts.known, today, later.known), (after else today) <= today
  claim facts.first_hire(after)
    == if later.first_hire(after) is some(hired) and hired <= today { hired } else { none }
}

proof fn first_year_stands(plan: Plan, known: History, today: Date, later: History, hired: Date) {
  require known.worked == histories.dated_through(today, later.worked)
  claim if first_year_end(plan, known, hired) is some(end) {
    first_year_end(plan, later, hired) == end
  }

  claim if first_year_end(plan, later, hired) is some(end) and end <= today {
    first_year_end(plan, known, hired) == end
  }
}

proof fn past_years_count_alike(
  rows: [Row],
  today: Date,
  later: [Row],
  hired: Date,
  after: Date?,
  day: Date,
) {
  require vesting.are_continued(rows, today, later), day <= today
  claim later.count(row => is_later_year(row, hired, after, day))
    == rows.count(row => is_later_year(row, hired, after, day))
}

proof fn rows_count_alike(rows: [Row], later: [Row], hired: Date, after: Date?, before: Date?) {
  require rows.size <= later.size
  require every at, row in later {
    is_later_year(row, hired, after, before)
      == (at < rows.size and is_later_year(rows[at], hired, after, before))
  }

  decreases later.size
  claim later.count(row => is_later_year(row, hired, after, before))
    == rows.count(row => is_later_year(row, hired, after, before))

  if later.size > 0 {
    rows_count_alike(
      rows[..min(rows.size, later.size - 1)],
      later[..later.size - 1],
      hired,
      after,
      before,
    )
  }
}

// A hold on a past day can end, though not once its service has been erased. None begins.
proof fn past_hold_only_ends(facts: Facts, today: Date, later: Facts, day: Date) {
  require facts.lead_to(today, later), day <= today
  claim if later.is_held(day) { facts.is_held(day) }
  claim if facts.is_held(day) and facts.is_erased_from(day) { later.is_held(day) }

  erasure_stands(facts, today, later, day)
  after = facts.erased_before(day)
  prove every since: Date {
    if facts.has_served_since(since, after) { later.has_served_since(since, after) }
  } by {
    service_stands(facts, today, later, after, since)
  }

  if facts.is_erased_from(day) {
    prove every since: Date {
      if later.has_served_since(since, after) { facts.has_served_since(since, after) }
    } by {
      erased_career_gains_no_service(facts, today, later, day, since)
    }
  }
}

proof fn service_stands(facts: Facts, today: Date, later: Facts, after: Date?, since: Date) {
  require facts.lead_to(today, later), is_between(after, today, none)
  claim if facts.has_served_since(since, after) { later.has_served_since(since, after) }

  prove every end: Date {
    if facts.is_service_end(end, after) {
      later.is_service_end(end, after) and later.erased_before(end) == facts.erased_before(end)
    }
  } by {
    service_end_stands(facts, today, later, after, end)
    no_erasure_before_service_ends(facts, today, later, after, end)
  }
}

proof fn no_erasure_before_service_ends(
  facts: Facts,
  today: Date,
  later: Facts,
  after: Date?,
  end: Date,
) {
  require facts.lead_to(today, later), facts.is_service_end(end, after)
  claim every row in later.rows {
    not (erases(facts.plan, row) and today < row.year.period.last < end)
  }
}

proof fn service_end_stands(facts: Facts, today: Date, later: Facts, after: Date?, end: Date) {
  require facts.lead_to(today, later), is_between(after, today, none)
  claim if facts.is_service_end(end, after) { later.is_service_end(end, after) }
  claim if later.is_service_end(end, after) and end <= today { facts.is_service_end(end, after) }

  prove every job in later.known.employments {
    lasts_past(job.through(today), after) == lasts_past(job, after)
  }

  if facts.known.employments.first_where(
    job => lasts_past(job, after) and first_year_end(facts.plan, facts.known, job.hired) == end
  ) is some(job) {
    first_year_stands(facts.plan, facts.known, today, later.known, job.hired)
  }

  if later.known.employments.first_where(
    job => lasts_past(job, after) and first_year_end(facts.plan, later.known, job.hired) == end
  ) is some(job) {
    first_year_stands(facts.plan, facts.known, today, later.known, job.hired)
  }
}

proof fn erased_career_gains_no_service(
  facts: Facts,
  today: Date,
  later: Facts,
  day: Date,
  since: Date,
) {
  require facts.lead_to(today, later), day <= today, facts.is_erased_from(day)

  spec after = facts.erased_before(day)
  claim if later.has_served_since(since, after) { facts.has_served_since(since, after) }

  prove every end: Date {
    if later.is_service_end(end, after) and later.erased_before(end) == after {
      facts.is_service_end(end, after) and facts.erased_before(end) == after
    }
  } by {
    service_end_stands(facts, today, later, after, end)
    erasure_stands(facts, today, later, end)
  }
}

spec fn Facts.stay_away(self, today: Date, later: Facts) -> Bool {
  @lead_to(today, later) and later.known == @known and vesting.have_same_service(@rows, later.rows)
}

// A worker who stays away keeps their entries, until an erasure takes years that count toward one.
pub proof fn absence_keeps_entries(facts: Facts, today: Date, later: Facts) {
  require facts.stay_away(today, later)

  spec is_erased = any row in later.rows {
    erases(facts.plan, row) and row.year.period.last > today
  }

  claim later.years_toward_entry() == if is_erased { 0 } else { facts.years_toward_entry() } by {
    absence_counts_alike(facts, today, later, later.erased_before(none), none)
    if not is_erased { erasure_stands(facts, today, later, none) }
  }

  claim every day: Date {
    if not is_erased or facts.years_toward_entry() == 0 {
      later.has_entry(day) == facts.has_entry(day)
    }
  } by {
    if facts.is_erased_from(day) {
      past_day_enters_alike(facts, today, later, day)
      past_hold_only_ends(facts, today, later, day)
    } else {
      absence_enters_alike(facts, today, later, day)
      if not is_erased {
        erasure_stands(facts, today, later, day)
      } else {
        no_entry_without_years(facts, day)
      }
    }
  }
}

pub spec fn Facts.have_same_ends(self, later: Facts) -> Bool {
  every entered: Date {
    every day: Date {
      if @has_entry(entered) {
        later.ends_before(entered, day) == @ends_before(entered, day)
      }
    }
  }
}

// An erasure that finds no years toward entry finds no entry to end.
pub proof fn absence_keeps_ends(facts: Facts, today: Date, later: Facts) {
  require facts.stay_away(today, later)
  require facts.years_toward_entry() == 0 or every row in later.rows {
    not (erases(facts.plan, row) and row.year.period.last > today)
  }

  claim facts.have_same_ends(later)

  vesting.closed_rows_are_shared(facts.rows, today, later.rows)
  prove every entered: Date {
    if facts.plan.entry.needs_service()
        and facts.years_toward_entry() == 0
        and facts.has_entry(entered) {
      facts.is_erased_from(entered)
    }
  } by {
    if not facts.is_erased_from(entered) { no_entry_without_years(facts, entered) }
  }
}

proof fn no_entry_without_years(facts: Facts, day: Date) {
  require facts.plan.entry.needs_service(),
    facts.years_toward_entry() == 0,
    not facts.is_erased_from(day)
  claim not facts.enters_on(day)

  after = facts.erased_before(day)
  prove after == facts.erased_before(none)
  prove every date: Date { not facts.admits(after, date) } by {
    if facts.first_hire(after) is some(hired) {
      prove facts.years_served(hired, after, date) <= facts.years_served(hired, after, none)
    }
  }
}

proof fn absence_enters_alike(facts: Facts, today: Date, later: Facts, day: Date) {
  require facts.stay_away(today, later)

  spec after = later.erased_before(day)
  claim later.enters_on(day) == (facts.enters_on(day) and after == facts.erased_before(day))

  is_new = after is some(erased_on) and erased_on > today
  prove every date: Date {
    later.admits(after, date) == (facts.admits(after, date) and not is_new)
  } by {
    absence_counts_alike(facts, today, later, after, date)
  }

  if not is_new { erasure_stands(facts, today, later, day) }
}

proof fn absence_counts_alike(
  facts: Facts,
  today: Date,
  later: Facts,
  after: Date?,
  before: Date?,
) {
  require facts.stay_away(today, later)
  require if after is some(day) {
    any row in later.rows { erases(facts.plan, row) and row.year.period.last == day }
  }

  claim later.first_hire(after) == facts.first_hire(after)
  claim if facts.first_hire(after) is some(hired) {
    served = facts.years_served(hired, after, before)
    later.years_served(hired, after, before) == served
      and (served == 0 or (after else today) <= today)
  }

  if facts.first_hire(after) is some(hired) {
    rows_count_alike(facts.rows, later.rows, hired, after, before)
    if after is some(day) and day > today {
      prove every row in facts.rows { not is_later_year(row, hired, after, before) }
      prove if first_year_end(facts.plan, facts.known, hired) is some(end) { end <= day }
    }
  }
}

pub spec fn Facts.only_leave(self, today: Date, later: Facts) -> Bool {
  @lead_to(today, later)
    and later.known.worked == @known.worked
    and later.known.only_leaves_after(today)
    and vesting.have_same_service(@rows, later.rows)
}

// A worker who only leaves gains no entry.
pub proof fn leaving_adds_no_entry(facts: Facts, today: Date, later: Facts, day: Date) {
  require facts.only_leave(today, later)
  claim if later.has_entry(day) { facts.has_entry(day) }

  if day <= today {
    past_entry_stands(facts, today, later, day)
  } else {
    after = later.erased_before(day)
    is_new = after is some(erased_on) and erased_on > today
    prove every date: Date {
      later.admits(after, date) == (facts.admits(after, date) and not is_new)
    } by {
      leaving_admits_alike(facts, today, later, after, date)
    }

    if not is_new { erasure_stands(facts, today, later, day) }
    prove if histories.is_employed_on(later.known.employments, day) {
      histories.is_employed_on(facts.known.employments, day)
    }
  }
}

proof fn leaving_admits_alike(facts: Facts, today: Date, later: Facts, after: Date?, day: Date) {
  require facts.only_leave(today, later)
  require if after is some(erased_on) {
    any row in later.rows {
      erases(facts.plan, row) and row.year.period.last == erased_on
    }
  }

  claim later.admits(after, day) == (facts.admits(after, day) and (after else today) <= today)

  if later.first_hire(after) is some(hired) {
    rows_count_alike(facts.rows, later.rows, hired, after, day)
    prove later.years_served(hired, after, day) == facts.years_served(hired, after, day)
    if after is some(erased_on) and erased_on > today {
      prove every row in facts.rows { not is_later_year(row, hired, after, day) }
    }
  }
}
