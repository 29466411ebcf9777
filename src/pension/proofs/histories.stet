// Lemmas about a history as it stood on an earlier day.
part of histories

pub proof fn earlier_records_stand(records: [DatedHours], day: Date, later_day: Date) {
  require day <= later_day
  claim dated_through(day, dated_through(later_day, records)) == dated_through(day, records)
}

pub proof fn earlier_employments_stand(history: History, day: Date) {
  spec known = employments_through(day, history)
  claim every job in history.employments {
    if job.hired <= day { known.has(job.through(day)) }
  }

  claim every seen in known {
    any job in history.employments { job.hired <= day and seen == job.through(day) }
  }

  claim known.is_empty() == history.employments.all(job => job.hired > day)
  claim if known.first() is some(job) { job.hired == history.employments[0].hired }
}

// `known` is what a later history has of the work and the employments through a day.
pub spec fn is_view_of(known: History, day: Date, later: History) -> Bool {
  known.birth == later.birth
    and known.worked == dated_through(day, later.worked)
    and (every job in later.employments {
      if job.hired <= day { known.employments.has(job.through(day)) }
    })
    and every seen in known.employments {
      any job in later.employments { job.hired <= day and seen == job.through(day) }
    }
}

pub proof fn earlier_view_stands(
  history: History,
  day: Date,
  later_history: History,
  later_day: Date,
) {
  require day <= later_day, agree_through(day, history, later_history)
  claim is_view_of(history.through(day), day, later_history.through(later_day))

  earlier_records_stand(later_history.worked, day, later_day)
  earlier_employments_stand(later_history, day)
  earlier_employments_stand(later_history, later_day)
  prove every job in later_history.employments {
    job.through(later_day).through(day) == job.through(day)
  }
}

pub proof fn view_ends_by_its_day(history: History, day: Date) {
  claim history.through(day).ends_by(day)
}

pub proof fn ended_history_stands(history: History, day: Date) {
  require history.ends_by(day)
  claim employments_through(day, history) == history.employments
  claim dated_through(day, history.worked) == history.worked
  claim dated_through(day, history.leaves) == history.leaves
  claim history.through(day) == history
}

pub proof fn ended_leaves_stand(history: History, day: Date) {
  require every leave in history.leaves { leave.date <= day }
  claim history.through(day).leaves == history.leaves
}

// A history has nothing after a death, so two that agree through one are the same.
pub proof fn closed_histories_are_one(history: History, day: Date, other: History) {
  require agree_through(day, history, other), history.death_by(day) is not none
  claim history == other, history.through(day) == history

  ended_history_stands(history, day)
  ended_history_stands(other, day)
}

pub proof fn view_agrees(history: History, day: Date) {
  claim agree_through(day, history, history.through(day))

  ended_history_stands(history.through(day), day)
}

proof fn comes_before_later_event(history: History, done: [Event], event: Event) {
  require history.is_from(done), every earlier in done { position(earlier) < position(event) }
  claim history.is_before(event)
}

proof fn more_events_are_a_source(history: History, events: [Event], more: [Event]) {
  require history.is_from(events), every event in events { more.has(event) }
  claim history.is_from(more)
}

pub spec fn have_same_hours(a: History, b: History) -> Bool {
  a.worked == b.worked
    and a.leaves == b.leaves
    and a.employments.first()?.hired == b.employments.first()?.hired
}

pub proof fn leaving_adds_no_hours(history: History, day: Date, gone: History, later_day: Date) {
  spec away = history.through(day)

  require day <= later_day, agree_through(day, history, gone), gone.only_leaves_after(day)

  claim have_same_hours(away, gone), away.ends_by(day)
  claim gone.through(later_day).worked == away.worked,
    gone.through(later_day).only_leaves_after(day)

  earlier_employments_stand(gone, day)
  earlier_employments_stand(gone, later_day)
  prove dated_through(day, gone.worked) == gone.worked,
    dated_through(later_day, gone.worked) == gone.worked
}
