// Lemmas for the rules in over_time.stet.
part of over_time

proof fn past_entries_stand(
  earlier: Participation,
  facts: Facts,
  day: Date,
  later: Participation,
  later_facts: Facts,
  later_day: Date,
) {
  require day <= later_day, facts.lead_to(day, later_facts)
  require earlier.is_right(facts, day), later.is_right(later_facts, later_day)
  claim keeps_entries(earlier, later)
  claim every entry in later.entries {
    if entry.date <= day { earlier.has_entry(entry.date) }
  } by {
    entry_rules.past_entry_stands(facts, day, later_facts, entry.date)
  }

  prove every entry in earlier.entries {
    if entry.status == :entered {
      any kept in later.entries { kept.date == entry.date and kept.status == :entered }
    }
  } by {
    entry_rules.past_entry_stands(facts, day, later_facts, entry.date)
    prove later.has_entry(entry.date)
  }
}

// A later share was either in the earlier statement too, or was frozen at no less than it gave.
proof fn no_share_takes_back(
  plan: Plan,
  earlier: Statement,
  day: Date,
  later: Statement,
  earned_on: Date,
) {
  require vesting.are_continued(earlier.rows, day, later.rows),
    vesting.never_falls(later.rows),
    vesting.follows_rules(plan, later.rows)
  require vesting.are_plan_years(plan, later.rows)
  require earlier.service == (earlier.rows.last()?.service else vesting.Service.new(plan))
  require later.service == (later.rows.last()?.service else vesting.Service.new(plan))
  require earlier.has_right_shares(plan), earlier.owns_least_share()
  require later.has_right_shares(plan), later.owns_least_share()
  require every entry in later.participation.entries {
    if entry.date <= day { earlier.participation.has_entry(entry.date) }
  }

  claim earlier.service.percent <= later.service.percent
  claim earlier.percent_owned(earned_on) <= later.percent_owned(earned_on)

  vesting.later_rows_own_as_much(plan, earlier.rows, day, later.rows)
  prove every share in later.frozen {
    earlier.frozen.has(share) or share.percent >= earlier.service.percent
  } by {
    prove every at in 0..later.rows.size {
      if vesting.share_frozen_at(plan.breaks, later.rows, at) == share {
        earlier.frozen.has(share) or share.percent >= earlier.service.percent
      }
    } by {
      vesting.frozen_shares_stand(plan.breaks, earlier.rows, day, later.rows, at)
      vesting.share_is_of_its_row(plan, later.rows, at)
      prove if share.frozen_on <= day { earlier.participation.began_before(share.earned_before) }
    }
  }
}
