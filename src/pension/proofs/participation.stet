// Lemmas that tie the careers in participation.stet to the rules in entry_rules.stet.
part of participation

// It begins and ends with an erasure, or not at all, and has no other.
spec fn Career.is_right(self, plan: Plan, rows: [Row]) -> Bool {
  opaque
  (if @after is some(day) {
    any row in rows { erases(plan, row) and row.year.period.last == day }
  })
    and (if @through is some(day) {
      @has(day) and any row in rows { erases(plan, row) and row.year.period.last == day }
    })
    and every row in rows {
      if erases(plan, row) and @has(row.year.period.last) { @through == row.year.period.last }
    }
}

proof fn career_is_between_erasures(facts: Facts, career: Career) {
  require career.is_right(facts.plan, facts.rows)
  claim every day: Date {
    career.has(day) == (facts.erased_before(day) == career.after)
  }

  claim every day: Date {
    if career.has(day) { facts.is_erased_from(day) == (career.through is not none) }
  }

  claim if career.through is none { facts.erased_before(none) == career.after }
}

spec fn Career.employments(self, known: History) -> [Employment] {
  known.employments.filter(job => @overlaps(job.hired, job.terminated))
}

proof fn career_begins_with_first_hire(facts: Facts, career: Career) {
  claim match career.employments(facts.known).first() {
    some(job) => facts.first_hire(career.after) == job.hired
    none => if facts.first_hire(career.after) is some(hired) {
      career.through is some(end) and end < hired
    }
  }

  jobs = career.employments(facts.known)
  prove histories.are_apart(jobs)
}

spec fn is_whole_year(period: Period) -> Bool {
  calendar.is_plan_year(period, period.first.year, period.first.month)
}

spec fn end_in_order(periods: [Period]) -> Bool {
  every later in 0..periods.size {
    every earlier in 0..later { periods[earlier].last <= periods[later].last }
  }
}

// At least `count` periods end before a day just if the one in that place does.
proof fn count_reaches(periods: [Period], count: Int, day: Date) {
  require end_in_order(periods), count > 0
  claim (periods.count(period => period.last < day) >= count)
    == (periods.size >= count and periods[count - 1].last < day)
}

// Whatever counts toward entry is a year of service in the career.
proof fn served_year_has_an_end(facts: Facts, career: Career, hired: Date) {
  require facts.first_hire(career.after) == hired, career.years_served(facts, hired) > 0
  claim any end: Date { career.has(end) and facts.is_service_end(end, career.after) }
}

spec fn Career.counts(self, row: Row, hired: Date) -> Bool {
  row.year.kind == :service and row.year.period.first > hired and @has(row.year.period.last)
}

spec fn Career.years_served(self, facts: Facts, hired: Date) -> Int {
  opaque
  Int(entry_rules.first_year_end(facts.plan, facts.known, hired) is some(end) and @has(end))
    + facts.rows.count(row => @counts(row, hired))
}

spec fn Career.later_years(self, rows: [Row], hired: Date) -> [Period] {
  rows
    .filter(row => row.year.kind == :service)
    .map(row => row.year.period)
    .filter(period => period.first > hired)
    .filter(period => @has(period.last))
}

proof fn later_years_are_counted(career: Career, rows: [Row], hired: Date, day: Date) {
  spec periods = career.later_years(rows, hired)
  claim periods.size == rows.count(row => career.counts(row, hired))
  claim if day <= (career.through else day) {
    periods.count(period => period.last < day)
      == rows.count(row => entry_rules.is_later_year(row, hired, career.after, day))
  }

  if rows.last() is some(row) {
    later_years_are_counted(career, rows[..rows.size - 1], hired, day)
    prove periods
      == career.later_years(rows[..rows.size - 1], hired)
        + (if career.counts(row, hired) { [row.year.period] } else { [] })
  }
}

proof fn later_years_are_in_order(plan: Plan, career: Career, rows: [Row], hired: Date) {
  require vesting.are_plan_years(plan, rows)

  spec periods = career.later_years(rows, hired)
  claim end_in_order(periods)
  claim every period in periods {
    career.has(period.last) and period.first > hired and is_whole_year(period)
  }

  all = rows.filter(row => row.year.kind == :service).map(row => row.year.period)
  prove end_in_order(all)
  prove every period in all { is_whole_year(period) }
  prove end_in_order(all.filter(period => period.first > hired))
}

proof fn qualifying_years_are_counted(
  facts: Facts,
  career: Career,
  hired: Date,
  first_year: Period?,
  served: [Period],
) {
  spec later = career.later_years(facts.rows, hired)
  spec needed = facts.plan.entry.years

  require vesting.are_plan_years(facts.plan, facts.rows)
  require first_year?.last == entry_rules.first_year_end(facts.plan, facts.known, hired)
  require served
    == if first_year is some(period) and career.has(period.last) { [period] + later } else { later }

  claim served.size == career.years_served(facts, hired)
  claim if career.through is none { served.size == facts.years_served(hired, career.after, none) }
  claim every period in served { career.has(period.last) and hired <= period.last }
  claim every day: Date {
    if needed > 0 and day <= (career.through else day) {
      (facts.years_served(hired, career.after, day) >= needed)
        == (served.size >= needed and served[needed - 1].last < day)
    }
  } by {
    later_years_are_counted(career, facts.rows, hired, day)
    prove served.count(period => period.last < day) == facts.years_served(hired, career.after, day)
    count_reaches(served, needed, day)
  }

  later_years_are_counted(career, facts.rows, hired, hired)
  prove if career.through is none {
    later.size == facts.rows.count(row => entry_rules.is_later_year(row, hired, career.after, none))
  }

  later_years_are_in_order(facts.plan, career, facts.rows, hired)
  if first_year is some(first) {
    prove every period in later { first.last <= period.last }
  }

  prove end_in_order(served)
}

// It's the first of the career's days that admits the worker, or else it's after the career.
spec fn Career.first_admits(self, facts: Facts, eligible_on: Date) -> Bool {
  is_between(@after, eligible_on, none)
    and (if @has(eligible_on) { facts.admits(@after, eligible_on) })
    and every day: Date {
      if day <= (@through else day) and facts.admits(@after, day) { eligible_on <= day }
    }
}

proof fn enters_when_first_employed(facts: Facts, career: Career, eligible_on: Date, day: Date) {
  require career.first_admits(facts, eligible_on),
    career.has(day),
    facts.erased_before(day) == career.after
  claim facts.enters_on(day)
    == any job in facts.known.employments { job.has(day) and day == max(eligible_on, job.hired) }
}

proof fn ends_with_job_or_career(facts: Facts, career: Career, job: Employment, entered: Date) {
  require career.is_right(facts.plan, facts.rows), career.has(entered)
  require facts.known.employments.has(job), job.has(entered)
  claim every day: Date {
    facts.ends_before(entered, day)
      == ((job.terminated else day) < day or (career.through else day) < day)
  }
}

// The entries are those that `entry_for` gives for the career's employments.
proof fn entries_are_right(
  facts: Facts,
  career: Career,
  eligible_on: Date,
  suspended_on: Date?,
  as_of: Date,
  entries: [Entry],
) {
  require career.is_right(facts.plan, facts.rows), career.first_admits(facts, eligible_on)
  require every day: Date {
    if career.has(day) {
      facts.is_held(day) == (suspended_on is some(end) and end < day)
    }
  }

  require entries == career.employments(facts.known)
    .filter_map(job => entry_for(job, career, eligible_on, suspended_on, as_of))
  claim every entry in entries { entry.is_right(facts, as_of) }
  claim every day: Date {
    if career.has(day) and facts.has_entry(day) {
      any entry in entries { entry.date == day }
    }
  }

  career_is_between_erasures(facts, career)
  jobs = career.employments(facts.known)
  prove every job in jobs {
    if entry_for(job, career, eligible_on, suspended_on, as_of) is some(entry) {
      entry.is_right(facts, as_of)
    }
  } by {
    day = max(eligible_on, job.hired)
    prove facts.known.employments.has(job), career.has(day), job.has(day)
    enters_when_first_employed(facts, career, eligible_on, day)
    ends_with_job_or_career(facts, career, job, day)
  }

  prove every day: Date {
    if career.has(day) and facts.has_entry(day) {
      any entry in entries { entry.date == day }
    }
  } by {
    enters_when_first_employed(facts, career, eligible_on, day)
    if facts.known.employments.first_where(
      job => job.has(day) and day == max(eligible_on, job.hired)
    ) is some(job) {
      prove jobs.has(job)
      prove entry_for(job, career, eligible_on, suspended_on, as_of) is some(entry)
        and entry.date == day
      prove entry_for(job, career, eligible_on, suspended_on, as_of) is some(entry)
        and entries.has(entry)
    }
  }
}

spec fn Career.never_admits(self, facts: Facts) -> Bool {
  every day: Date {
    if day <= (@through else day) { not facts.admits(@after, day) }
  }
}

proof fn no_entry_unless_admitted(facts: Facts, career: Career) {
  require career.is_right(facts.plan, facts.rows)
  claim if career.never_admits(facts) {
    every day: Date { not (career.has(day) and facts.enters_on(day)) }
  }
}

spec fn Participation.has_right_years(self, facts: Facts, after: Date?) -> Bool {
  hired = facts.first_hire(after) else return @years == 0
  @years == min(facts.years_served(hired, after, none), facts.plan.entry.years)
}

spec fn Participation.is_right_for(self, facts: Facts, as_of: Date, career: Career) -> Bool {
  opaque
  (every entry in @entries { entry.is_right(facts, as_of) })
    and (every day: Date {
      if career.has(day) and facts.has_entry(day) { @has_entry(day) }
    })
    and (if career.through is none { @has_right_years(facts, career.after) })
}

proof fn careers_add_up(facts: Facts, as_of: Date, found: [Career], all: [Participation]) {
  require all.size == found.size,
    every at, member in all { member.is_right_for(facts, as_of, found[at]) }
  require every day: Date {
    any career in found { career.has(day) }
  }

  require found.last() is some(latest)
    and latest.through is none
    and latest.is_right(facts.plan, facts.rows)

  spec entries = all.flat_map(member => member.entries)
  claim every entry in entries { entry.is_right(facts, as_of) }
  claim every day: Date {
    if facts.has_entry(day) {
      any entry in entries { entry.date == day }
    }
  }

  claim all[all.size - 1].has_right_years(facts, facts.erased_before(none))
}

// The periods are years of service, and include all that end in the career.
spec fn Career.has_service(self, facts: Facts, served: [Period]) -> Bool {
  (every period in served { facts.is_service_end(period.last, @after) }) and every end: Date {
    if @has(end) and facts.is_service_end(end, @after) {
      any period in served { period.last == end }
    }
  }
}

proof fn service_ends_are_listed(facts: Facts, career: Career, served: [Period]) {
  spec jobs = career.employments(facts.known)
  spec plan = facts.plan
  spec known = facts.known

  require every job in jobs { served_from(plan, known, job.hired) returns _ }
  require served
    == facts.rows.filter(row => row.year.kind == :service).map(row => row.year.period)
      + jobs.filter_map(job => served_from(plan, known, job.hired))

  claim career.has_service(facts, served)

  prove every job in jobs {
    if entry_rules.first_year_end(plan, known, job.hired) is some(end) {
      any period in served { period.last == end }
    }
  }
}

proof fn held_after_last_service(
  facts: Facts,
  career: Career,
  served: [Period],
  last_served: Date,
) {
  require career.is_right(facts.plan, facts.rows),
    facts.plan.breaks.suspend,
    facts.plan.entry.needs_service()
  require career.has_service(facts, served)
  require served.map(period => period.last).filter(day => career.has(day)).max() == last_served
  claim every day: Date {
    if career.has(day) {
      facts.is_held(day) == any row in facts.rows {
        row.year.kind == :break_in_service and last_served < row.year.period.last < day
      }
    }
  }

  career_is_between_erasures(facts, career)
  prove every day: Date {
    facts.has_served_since(day, career.after) == (day <= last_served)
  }
}

pub proof fn only_suspension_holds(member: Participation, facts: Facts, as_of: Date) {
  require member.is_right(facts, as_of)
  claim every entry in member.entries {
    if entry.status == :held {
      facts.plan.breaks.suspend and facts.plan.entry.needs_service()
    }
  }
}
