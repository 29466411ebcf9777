# Reviews

## 2027-01-08, at 9cd1027
**No bug found.**

### What I tried
- A separate model, written after reading the code, on 120,000 statements of 40,000 random workers
  under 1,000 plans, most with changes of schedule. Rows, entries, frozen shares, full vesting and
  `schedule_from` all agreed with the built command. Every forecast date came true, and so did each of
  about 7,900 entries that were promised with no warning. The text and the JSON agreed on percentages
  and on the number of warnings.
- About 90 odd inputs: numbers, dates, quotes, line ends, byte-order marks, repeated columns and
  settings, bad changes of schedule, huge counts, and the ends of the calendar. None panicked.
- Files that were linked, piped, shuffled, doubled or cut short, a full disk, and example/demo.stet.
- 40,000 workers paid twice a month for 30 years, in an 854 MB file: 22 s and 2.5 GB.

### For the owner to decide
I saw each of these. None breaks a stated rule, but each could hurt someone. "Graded" is the example's
steps, a "cliff" is 100% at 5 years, and a year is 2000 hours unless it says otherwise.

1. **A change that's added from a past date can lower a percentage, with no warning.** A graded worker
   has 2005 and 2006, and 1000 hours on 2007-06-30. That day's statement says 40%. Add a cliff from
   2007-01-01, and the next day's says 20%. A change has to be from the first day of a plan year, so one
   that's adopted in mid-year invites this. Rule 1 in NOTES.md doesn't say that it needs the same plan.
2. **The last chance can ask for far more work than would save the service.** Bob, of the ticket's case
   4, is told on 2007-12-20 that he needs more than 500 hours in the 11 days left, which nobody can work.
   But 8 hours would stop the erasure and give him 20%, and he's never told. Rule 14 requires this.
3. **A day's work can cost pension.** Give Bob a first schedule of 80% at 2 years, and one from
   2007-01-01 of 100% at 3. On 2007-12-20 he's told that an absence would take nothing more. He's rehired
   the next day, and works all of 2008. With no hours in 2007, he then owns 100% of everything. With 8
   hours on the day of his rehire, his pension from before 2003 is frozen at 80%.
4. **A schedule that gives less stops the old one at once.** A graded worker has 2004 to 2006, and moves
   to a cliff in 2007. After that year he owns 40%, where the old steps gave 60%. This is the open
   question in NOTES.md.
5. **Without `freeze_after`, pension from before an erasure comes back.** Under a cliff with only
   `"erase_after":5`, Bob's two years are erased in 2007. He works 2010 to 2014, and then "Owns 100% of
   the pension", which includes 2002's.
6. **One more hour can lower what's owned.** Under the example's breaks and steps, a worker has 2001 and
   2002, leaves on 2003-04-01, and comes back for 2010. With 500 hours in 2003 he owns 40% of those
   months' pension, and with 501 he owns 20%.
7. **An early rehire can bring a freeze before the costly date.** The plan vests at 3 years, freezes
   after 2 breaks and erases after 5. A worker has 1200 hours from 2020-03-01 and 600 in 2021, leaves on
   2021-05-31, and is told 2026-12-31. He's rehired on 2021-10-01 and works the hours that he was told,
   in 2026. His new pension was frozen at 0% on 2023-12-31.
8. **Some mistakes in the events still give a statement.**
   - The same 600 hours, dated both 2005-12-30 and 2005-12-31, earn a year of service. It exits with 0.
   - The example's events, less their last 3 bytes, give Ben 13 hours and a break in 2023. It exits with 0.
   - If one record says `ann` for `Ann`, or has an invisible byte-order mark before the name, that name
     is refused and it exits with 1. But Ann's statement is printed without those hours, and unmarked.
