// One worker's events, checked against each other and put in order.
import time { Date }
import ./calendar { Period }
import ./plans { Hours }

pub data Event { date: Date, kind: EventKind }

pub type EventKind =
  | birth
  | hire          // The first day of any employment.
  | rehire        // The same, but it's refused unless the history has an earlier employment.
  | leave(Hours)  // A protected leave begins, in which the worker would have worked these hours.
  | hours(Hours)  // All of these count on this date, which is usually the end of a pay period.
  | termination   // The last day of an employment.

pub data Employment { hired: Date, terminated: Date? }
pub data DatedHours { date: Date, hours: Hours }

// Each list is in order of date, and all hours and leaves are dated within an employment.
pub type History {
  pub readonly birth: Date? = none,
  pub readonly employments: List<Employment> = [],
  pub readonly worked: List<DatedHours> = [],
  pub readonly leaves: List<DatedHours> = [],
}

pub table Conflict | message: Str {
  repeated         | "the same kind of event is given twice for this day"
  late_birth       | "a birth must be the first event"
  already_employed | "hired while still employed"
  never_employed   | "rehired, but the earlier employment is missing"
  not_employed     | "the worker wasn't employed on this day"
}

pub data InvalidHistory { date: Date, conflict: Conflict }

pub InvalidHistory is Shown {
  fn text(self) -> Text { "{@date}: {@conflict.message}" }
}

// The events may be in any order. Two of one kind on one day are refused, since a payroll file that
// was loaded twice would otherwise double the worker's hours.
pub fn History.new(events: [Event]) -> History {
  in_order = events.sorted_by(position)
  var history = History {}
  for at, event in in_order {
    is_repeat = at > 0 and position(in_order[at - 1]) == position(event)
    if is_repeat {
      fail InvalidHistory { date: event.date, conflict: :repeated }
    }

    history.add(event) catch conflict { fail InvalidHistory { date: event.date, conflict } }
  }

  history
}

// Within a day, work comes after a hire and before a termination.
fn position(event: Event) -> (Date, Int) {
  rank = match event.kind {
    :birth => 0
    :hire | :rehire => 1
    :leave(_) => 2
    :hours(_) => 3
    :termination => 4
  }

  (event.date, rank)
}

fn History.add(edit self, event: Event) {
  date = event.date
  is_employed = @employments.last() is some(latest) and latest.terminated is none
  match event.kind {
    :birth if @birth is not none or not @employments.is_empty() => fail Conflict.late_birth
    :birth => @birth = date
    :rehire if @employments.is_empty() => fail Conflict.never_employed
    :hire | :rehire if is_employed => fail Conflict.already_employed
    :hire | :rehire => @employments.push(Employment { hired: date, terminated: none })
    :leave(_) | :hours(_) | :termination if not is_employed => fail Conflict.not_employed
    :leave(hours) => @leaves.push(DatedHours { date, hours })
    :hours(hours) => @worked.push(DatedHours { date, hours })
    :termination => @employments[@employments.size - 1].terminated = date
  }
}

// Returns the history as it stood at the end of a day.
pub fn History.through(self, day: Date) -> History {
  claim result.employments.is_empty() == @employments.all(job => job.hired > day)
  claim result.worked == @worked.filter(record => record.date <= day)

  var employments = @employments.filter(employment => employment.hired <= day)
  for edit employment in employments {
    if employment.terminated is some(last_day) and last_day > day { employment.terminated = none }
  }

  History {
    birth: @birth,
    employments,
    worked: @worked.filter(record => record.date <= day),
    leaves: @leaves.filter(leave => leave.date <= day),
  }
}

// Returns the records that are dated in a period. They have to be in order, as a History's are.
pub fn dated_in(period: Period, records: [DatedHours]) -> [DatedHours] {
  start = records.partition_point(record => record.date < period.first)
  end = records.partition_point(record => record.date <= period.last)
  records[start..end]
}
