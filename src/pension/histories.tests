import ./samples { day, on }

fn two_employments() -> List<Event> {
  [
    on("1990-05-05", :birth),
    on("2020-01-06", :hire),
    on("2020-01-06", :hours(7.5)),
    on("2020-01-06", :termination),
    on("2021-03-01", :rehire),
    on("2021-04-01", :leave(300)),
    on("2021-08-31", :hours(400)),
    on("2021-08-31", :termination),
  ]
}

test "events are put in order, even within a day" {
  history = History.new(two_employments().reversed())
  expect history == History.new(two_employments())
  expect history.employments.map(employment => "{employment.hired}") == ["2020-01-06", "2021-03-01"]
  expect history.worked.sum(record => record.hours) == 407.5
}

test "an event that contradicts the rest is refused" {
  (event, conflict) = each(
    (on("2021-08-31", :hours(400)), Conflict.repeated),
    (on("2021-04-01", :leave(10)), Conflict.repeated),
    (on("2021-03-01", :hire), Conflict.repeated),
    (on("1991-01-01", :birth), Conflict.late_birth),
    (on("2021-08-31", :rehire), Conflict.already_employed),
    (on("2019-01-01", :rehire), Conflict.never_employed),
    (on("2020-01-05", :hours(8)), Conflict.not_employed),
    (on("2020-01-07", :leave(8)), Conflict.not_employed),
    (on("2021-09-01", :termination), Conflict.not_employed),
    (on("2020-01-05", :disability), Conflict.not_hired),
    (on("2020-01-05", :death), Conflict.not_hired),
  )
  expect History.new(two_employments() + [event]) fails InvalidHistory {
    date: event.date,
    conflict,
  }
}

test "a death ends an employment that hasn't ended, and a disability ends nothing" {
  (later, last_day) = each(
    (on("2020-02-01", :hours(8)), "2020-03-02"),
    (on("2020-02-01", :disability), "2020-03-02"),
    (on("2020-02-01", :termination), "2020-02-01"),
    (on("2020-03-02", :termination), "2020-03-02"),
  )
  history = History.new([on("2020-03-02", :death), later, on("2020-01-06", :hire)])
  expect history.employments == [Employment { hired: day("2020-01-06"), terminated: day(last_day) }]
  expect history.death == day("2020-03-02")
}

test "no event may come after a death" {
  kind = each(EventKind.rehire, :hours(8), :leave(8), :termination, :disability, :death)
  events = [on("2020-01-06", :hire), on("2022-04-20", :death), on("2022-04-21", kind)]
  expect History.new(events) fails InvalidHistory {
    date: day("2022-04-21"),
    conflict: :after_death,
  }
}

// Says whether events agree with each other, by counting them and not by putting them in order.
fn are_consistent(events: [Event]) -> Bool {
  hires = events.filter(event => event.kind is :hire | :rehire)
  events.all(event => {
    begun = hires.count(hire => hire.date <= event.date)
    ended = events.count(other => other.kind == :termination and other.date < event.date)
    is_possible = match event.kind {
      :birth =>
        events.all(other => other == event or other.kind != :birth and other.date >= event.date)
      :rehire => begun == ended + 1 and ended > 0
      :disability | :death => begun > 0
      else => begun == ended + 1
    }

    is_alive = events.all(other => other.kind != :death or other.date >= event.date)
    is_possible and is_alive and events.count(other => other == event) == 1
  })
}

test "any four events in three days are accepted just if they agree with each other" {
  kinds: List<EventKind> = [
    :birth,
    :hire,
    :rehire,
    :leave(8),
    :hours(8),
    :termination,
    :disability,
    :death,
  ]
  dates = day("2020-01-01").through(day("2020-01-03"))
  choices = dates.flat_map(date => kinds.map(kind => Event { date, kind }))
  var lists: List<List<Event>> = [[]]
  for _ in 0..4 {
    lists = lists.flat_map(events => choices.map(event => events + [event]))
    for events in lists {
      if are_consistent(events) {
        expect History.new(events) succeeds
      } else {
        expect History.new(events) fails InvalidHistory { .. }
      }
    }
  }
}

test "an earlier view knows nothing of what came later" {
  earlier = History.new(two_employments()).through(day("2021-03-31"))
  expect earlier == History.new(two_employments()[..5])
}

test "a view has every kind of event from its own day on, and not a day sooner" {
  events = two_employments()
    + [on("2022-01-03", :disability), on("2022-02-01", :rehire), on("2022-03-01", :death)]
  date = events[each(1..events.size)].date.plus_days(each(-1, 0)) else panic("it's a valid date")
  expect History.new(events).through(date)
    == History.new(events.filter(event => event.date <= date))
}
