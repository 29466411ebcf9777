// Lemmas about a history as it stood on an earlier day.
part of histories

pub proof fn earlier_records_stand(records: [DatedHours], day: Date, later_day: Date) {
  require day <= later_day
  claim dated_through(day, dated_through(later_day, records)) == dated_through(day, records)
}

pub proof fn earlier_employments_stand(history: History, day: Date) {
  spec known = employments_through(day, history)
  claim every job in history.employments {
    if job.hired <= day { known.has(job.through(day)) }
  }

  claim every seen in known {
    any job in history.employments { job.hired <= day and seen == job.through(day) }
  }

  claim known.is_empty() == history.employments.all(job => job.hired > day)
  claim if known.first() is some(job) { job.hired == history.employments[0].hired }
}
