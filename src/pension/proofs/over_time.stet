// Lemmas for the rules in over_time.stet.
part of over_time

proof fn past_entries_stand(
  earlier: Participation,
  facts: Facts,
  day: Date,
  later: Participation,
  later_facts: Facts,
  later_day: Date,
) {
  require day <= later_day, facts.lead_to(day, later_facts)
  require earlier.is_right(facts, day), later.is_right(later_facts, later_day)
  claim keeps_entries(earlier, later)
  claim every entry in later.entries {
    if entry.date <= day { earlier.has_entry(entry.date) }
  } by {
    entry_rules.past_entry_stands(facts, day, later_facts, entry.date)
  }

  prove every entry in earlier.entries {
    if entry.status == :entered {
      any kept in later.entries { kept.date == entry.date and kept.status == :entered }
    }
  } by {
    entry_rules.past_entry_stands(facts, day, later_facts, entry.date)
    prove later.has_entry(entry.date)
  }
}
