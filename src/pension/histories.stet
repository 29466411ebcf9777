// One worker's events, checked against each other and put in order.
part proofs/histories

import time { Date }
import ./calendar { Period }
import ./plans { Hours }

pub data Event { date: Date, kind: EventKind }

pub type EventKind =
  | birth
  | hire          // The first day of any employment.
  | rehire        // The same, but it's refused unless the history has an earlier employment.
  | leave(Hours)  // A protected leave begins, in which the worker would have worked these hours.
  | hours(Hours)  // All of these count on this date, which is usually the end of a pay period.
  | termination   // The last day of an employment.
  | disability    // It ends nothing.
  | death         // The last day of any employment that hasn't ended.

pub data Employment { hired: Date, terminated: Date? }
pub data DatedHours { date: Date, hours: Hours }

pub type History {
  pub readonly birth: Date? = none,
  pub readonly employments: List<Employment> = [],
  pub readonly worked: List<DatedHours> = [],
  pub readonly leaves: List<DatedHours> = [],
  pub readonly disabilities: List<Date> = [],
  pub readonly death: Date? = none,
}
  // Employments, hours and leaves are in order of date, and the last two are within an employment.
  claim are_apart(@employments)
  claim are_in_order(@worked), are_in_order(@leaves)
  claim every record in @worked { is_employed_on(@employments, record.date) }
  claim every leave in @leaves { is_employed_on(@employments, leave.date) }

  // Nothing comes after a death, and no employment outlasts it.
  claim if @death is some(died_on) {
    every job in @employments { job.terminated is some(last_day) and last_day <= died_on }
  }

  claim every date in @disabilities { date <= (@death else date) }

// Each employment ends before the next begins.
pub spec fn are_apart(employments: [Employment]) -> Bool {
  every later, job in employments {
    job.has(job.hired) and every earlier in 0..later {
      employments[earlier].terminated is some(last_day) and last_day < job.hired
    }
  }
}

// No two records have the same date.
pub spec fn are_in_order(records: [DatedHours]) -> Bool {
  every later in 0..records.size {
    every earlier in 0..later { records[earlier].date < records[later].date }
  }
}

pub spec fn Employment.has(self, day: Date) -> Bool { @hired <= day <= (@terminated else day) }

pub spec fn is_employed_on(employments: [Employment], day: Date) -> Bool {
  any job in employments { job.has(day) }
}

// Says whether the history has a record of this event, with its date and its hours.
pub spec fn History.has(self, event: Event) -> Bool {
  date = event.date
  match event.kind {
    :birth => @birth == date
    :hire | :rehire => any job in @employments { job.hired == date }
    :leave(hours) => @leaves.has(DatedHours { date, hours })
    :hours(hours) => @worked.has(DatedHours { date, hours })
    :termination => any job in @employments { job.terminated == date }
    :disability => @disabilities.has(date)
    :death => @death == date
  }
}

// Says whether each record comes from an event of its own kind.
pub spec fn History.is_from(self, events: [Event]) -> Bool {
  opaque
  (if @birth is some(date) { events.has(Event { date, kind: :birth }) })
    and (every job in @employments {
      any event in events { event.date == job.hired and event.kind is :hire | :rehire }
    })
    and (every job in @employments {
      if job.terminated is some(date) {
        @death == date or events.has(Event { date, kind: :termination })
      }
    })
    and (every work in @worked {
      events.has(Event { date: work.date, kind: :hours(work.hours) })
    })
    and (every leave in @leaves {
      events.has(Event { date: leave.date, kind: :leave(leave.hours) })
    })
    and (every date in @disabilities { events.has(Event { date, kind: :disability }) })
    and (if @death is some(date) { events.has(Event { date, kind: :death }) })
}

pub table Conflict | message: Str {
  repeated         | "the same kind of event is given twice for this day"
  late_birth       | "a birth must be the first event"
  already_employed | "hired while still employed"
  never_employed   | "rehired, but the earlier employment is missing"
  not_employed     | "the worker wasn't employed on this day"
  not_hired        | "the worker hadn't been hired by this day"
  after_death      | "the worker had died before this day"
}

pub data InvalidHistory { date: Date, conflict: Conflict }

pub InvalidHistory is Shown {
  fn text(self) -> Text { "{@date}: {@conflict.message}" }
}

// The events may be in any order. Two of one kind on one day are refused, since a payroll file that
// was loaded twice would otherwise double the worker's hours.
pub fn History.new(events: [Event]) -> History {
  // No event is lost, and none is made up or changes its kind, so leave never becomes work. Since
  // no two of a list's records have the same date, none is there twice either.
  claim if succeeds {
    every event in events { result.has(event) }
  }

  claim if succeeds { result.is_from(events) }
  claim if succeeds {
    result.worked.sum(record => record.hours.units)
      == events.sum(event => if event.kind is :hours(hours) { hours.units } else { 0 })
  }

  in_order = events.sorted_by(position)
  var history = History {}
  for at, event in in_order {
    // The history has the events so far.
    invariant every done in in_order[..at] { history.has(done) }

    // It has no others.
    invariant history.is_from(in_order[..at])
    invariant history.worked.sum(record => record.hours.units)
      == in_order[..at].sum(done => if done.kind is :hours(hours) { hours.units } else { 0 })

    is_repeat = at > 0 and position(in_order[at - 1]) == position(event)
    if is_repeat {
      fail InvalidHistory { date: event.date, conflict: :repeated }
    }

    proof comes_before_later_event(history, in_order[..at], event)
    proof more_events_are_a_source(history, in_order[..at], in_order[..at + 1])
    history.add(event) catch conflict { fail InvalidHistory { date: event.date, conflict } }
  }

  history
}

// Within a day, work comes after a hire and before a termination, and a death comes last.
fn position(event: Event) -> (Date, Int) {
  rank = match event.kind {
    :birth => 0
    :hire | :rehire => 1
    :leave(_) => 2
    :hours(_) => 3
    :termination => 4
    :disability => 5
    :death => 6
  }

  (event.date, rank)
}

// Says whether all of the history's work and employments come before an event.
spec fn History.is_before(self, event: Event) -> Bool {
  opaque
  (every job in @employments {
    position(Event { date: job.hired, kind: :hire }) < position(event)
      and (if job.terminated is some(date) {
        position(Event { date, kind: :termination }) < position(event)
      })
  })
    and (every work in @worked {
      position(Event { date: work.date, kind: :hours(work.hours) }) < position(event)
    })
    and (every leave in @leaves {
      position(Event { date: leave.date, kind: :leave(leave.hours) }) < position(event)
    })
    and every date in @disabilities { date <= event.date }
}

fn History.add(edit self, event: Event) {
  proved require @is_before(event)
  claim if succeeds { @has(event) }
  claim if succeeds {
    every other: Event {
      if (old self).has(other) { @has(other) }
    }
  }

  claim if succeeds {
    every events: List<Event> {
      if (old self).is_from(events) and events.has(event) { @is_from(events) }
    }
  }

  claim if succeeds {
    @worked
      == if event.kind is :hours(hours) {
        old @worked + [DatedHours { date: event.date, hours }]
      } else {
        old @worked
      }
  }

  if @death is not none { fail Conflict.after_death }

  date = event.date
  is_employed = @employments.last() is some(latest) and latest.terminated is none
  match event.kind {
    :birth if @birth is not none or not @employments.is_empty() => fail Conflict.late_birth
    :birth => @birth = date
    :rehire if @employments.is_empty() => fail Conflict.never_employed
    :hire | :rehire if is_employed => fail Conflict.already_employed
    :hire | :rehire => @employments.push(Employment { hired: date, terminated: none })
    :leave(_) | :hours(_) | :termination if not is_employed => fail Conflict.not_employed
    :leave(hours) => @leaves.push(DatedHours { date, hours })
    :hours(hours) => @worked.push(DatedHours { date, hours })
    :termination => @employments[@employments.size - 1].terminated = date
    :disability | :death if @employments.is_empty() => fail Conflict.not_hired
    :disability => @disabilities.push(date)
    :death => {
      if is_employed { @employments[@employments.size - 1].terminated = date }
      @death = date
    }
  }
}

// Returns the history as it stood at the end of a day.
pub fn History.through(self, day: Date) -> History {
  claim result.employments.is_empty() == @employments.all(job => job.hired > day)
  claim result.worked == @worked.filter(record => record.date <= day)
  claim result.leaves == @leaves.filter(leave => leave.date <= day)
  claim result.disabilities == @disabilities.filter(date => date <= day)
  claim result.birth == @birth, result.death == @death_by(day)

  // It has the hires and the terminations through that day, and no later ones.
  claim result.employments == employments_through(day, self)

  claim every date: Date {
    if date <= day {
      is_employed_on(result.employments, date) == is_employed_on(@employments, date)
    }
  }

  var employments = @employments.filter(employment => employment.hired <= day)
  for edit employment in employments {
    if employment.terminated is some(last_day) and last_day > day { employment.terminated = none }
  }

  History {
    birth: @birth,
    employments,
    worked: @worked.filter(record => record.date <= day),
    leaves: @leaves.filter(leave => leave.date <= day),
    disabilities: @disabilities.filter(date => date <= day),
    death: @death_by(day),
  }
}

// Employers' records have this day, or an earlier one, where a birth is unknown.
const latest_placeholder = Date { year: 1900, month: 1, day: 1 }

// The rules of a plan that go by the worker's age, and so need a real birth.
pub table AgeRule | words: Str {
  entry           | "an entry age"
  retirement      | "a retirement age"
}

pub data MissingBirth { rule: AgeRule }

pub MissingBirth is Shown {
  fn text(self) -> Text { "the plan has {@rule.words}, so it needs a date of birth" }
}

pub data PlaceholderBirth { date: Date }

pub PlaceholderBirth is Shown {
  fn text(self) -> Text {
    "the date of birth {@date} is a placeholder, and the plan needs a real one"
  }
}

// Returns the birth that a rule needs, and fails if it isn't known.
pub fn History.birth_for(self, rule: AgeRule) -> Date {
  claim succeeds == @has_real_birth()
  claim if succeeds { @birth == result }

  date = @birth else fail MissingBirth { rule }
  if date <= latest_placeholder { fail PlaceholderBirth { date } }
  date
}

pub spec fn History.has_real_birth(self) -> Bool {
  @birth is some(date) and date > latest_placeholder
}

// Returns the day of the worker's death, unless they outlived this one.
pub fn History.death_by(self, day: Date) -> Date? {
  if @death is some(died_on) and died_on <= day { died_on } else { none }
}

// Returns the last day that a statement covers, since a death closes the record.
pub fn History.closing_day(self, as_of: Date) -> Date { @death_by(as_of) else as_of }

// Returns the first day of employment that's on or after a day.
pub fn History.first_day_employed(self, day: Date) -> Date? {
  claim if result is some(first) { day <= first and is_employed_on(@employments, first) }
  claim every other: Date {
    if day <= other and is_employed_on(@employments, other) {
      result is some(first) and first <= other
    }
  }

  job = try @employments.get(@employments.partition_point(job => (job.terminated else day) < day))
  max(job.hired, day)
}

pub fn History.employs_on(self, day: Date) -> Bool {
  claim result == is_employed_on(@employments, day)

  @first_day_employed(day) == day
}

pub spec fn Employment.through(self, day: Date) -> Employment {
  Employment {
    hired: @hired,
    terminated: if (@terminated else day) <= day { @terminated } else { none },
  }
}

// The history has no event after a day.
pub spec fn History.ends_by(self, day: Date) -> Bool {
  (every job in @employments { job.hired <= day and (job.terminated else day) <= day })
    and (every record in @worked { record.date <= day })
    and (every leave in @leaves { leave.date <= day })
    and (every date in @disabilities { date <= day })
    and (@death else day) <= day
}

// After a day, the worker has no hours, leave or rehire. Employment may end, in any way.
pub spec fn History.only_leaves_after(self, day: Date) -> Bool {
  (every job in @employments { job.hired <= day })
    and (every record in @worked { record.date <= day })
    and every leave in @leaves { leave.date <= day }
}

// The hundredths of an hour that were worked after a day.
pub spec fn History.hundredths_after(self, day: Date) -> Int {
  @worked.filter(work => work.date > day).sum(work => work.hours.units)
}

// Two histories have the same events through a day, whatever comes after it.
pub spec fn agree_through(day: Date, a: History, b: History) -> Bool {
  a.birth == b.birth
    and employments_through(day, a) == employments_through(day, b)
    and dated_through(day, a.worked) == dated_through(day, b.worked)
    and dated_through(day, a.leaves) == dated_through(day, b.leaves)
    and a.disabilities.filter(date => date <= day) == b.disabilities.filter(date => date <= day)
    and a.death_by(day) == b.death_by(day)
}

pub spec fn employments_through(day: Date, history: History) -> [Employment] {
  history.employments.filter(job => job.hired <= day).map(job => job.through(day))
}

pub spec fn dated_through(day: Date, records: [DatedHours]) -> [DatedHours] {
  records.filter(record => record.date <= day)
}

// Returns the records that are dated in a period.
pub fn dated_in(period: Period, records: [DatedHours]) -> [DatedHours] {
  proved require are_in_order(records)
  claim result == records.filter(record => period.first <= record.date <= period.last)

  start = records.partition_point(record => record.date < period.first)
  end = records.partition_point(record => record.date <= period.last)
  records[start..end]
}
