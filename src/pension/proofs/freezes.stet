// Lemmas that compare the frozen shares of two days' statements.
part of freezes

pub proof fn frozen_shares_stand(plan: Plan, rows: [Row], day: Date, later: [Row], at: Int) {
  require vesting.are_continued(rows, day, later)
  claim if share_frozen_at(plan, rows, at) is some(share) {
    share_frozen_at(plan, later, at) == share and share.frozen_on <= day
  }

  claim if share_frozen_at(plan, later, at) is some(share) and share.frozen_on <= day {
    at < rows.size and share_frozen_at(plan, rows, at) == share
  }
}

pub proof fn past_freezes_stand(plan: Plan, rows: [Row], day: Date, later: [Row]) {
  require vesting.are_continued(rows, day, later)
  claim every before: Date {
    every earned_on: Date {
      if before <= day {
        was_frozen(plan, later, earned_on, before) == was_frozen(plan, rows, earned_on, before)
      }
    }
  }

  prove every at in 0..later.size {
    share = share_frozen_at(plan, later, at)
    share_frozen_at(plan, rows, at)
      == if share is some(frozen) and frozen.frozen_on <= day { share } else { none }
  } by {
    frozen_shares_stand(plan, rows, day, later, at)
  }
}

pub proof fn share_is_of_its_row(plan: Plan, rows: [Row], at: Int) {
  require vesting.are_plan_years(plan, rows), 0 <= at < rows.size
  claim if share_frozen_at(plan, rows, at) is some(share) {
    share.earned_before <= share.frozen_on
      and share.frozen_on == rows[at].year.period.last
      and share.percent == rows[at].service.percent
  }
}
