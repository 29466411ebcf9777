# Reviews

## 2027-01-08, at 9cd1027
**No bug found.**

### What I tried
- A separate model, written after reading the code, on 120,000 statements of 40,000 random workers
  under 1,000 plans, most with changes of schedule. Rows, entries, frozen shares, full vesting and
  `schedule_from` all agreed with the built command. Every forecast date came true, and so did each of
  about 7,900 entries that were promised with no warning. The text and the JSON agreed on percentages
  and on the number of warnings.
- About 90 odd inputs: numbers, dates, quotes, line ends, byte-order marks, repeated columns and
  settings, bad changes of schedule, huge counts, and the ends of the calendar. None panicked.
- Files that were linked, piped, shuffled, doubled or cut short, a full disk, and example/demo.stet.
- 40,000 workers paid twice a month for 30 years, in an 854 MB file: 22 s and 2.5 GB.

### For the owner to decide
I saw each of these. None breaks a stated rule, but each could hurt someone. "Graded" is the example's
steps, a "cliff" is 100% at 5 years, and a year is 2000 hours unless it says otherwise.

1. **A change that's added from a past date can lower a percentage, with no warning.** A graded worker
   has 2005 and 2006, and 1000 hours on 2007-06-30. That day's statement says 40%. Add a cliff from
   2007-01-01, and the next day's says 20%. A change has to be from the first day of a plan year, so one
   that's adopted in mid-year invites this. Rule 1 in NOTES.md doesn't say that it needs the same plan.
2. **The last chance can ask for far more work than would save the service.** Bob, of the ticket's case
   4, is told on 2007-12-20 that he needs more than 500 hours in the 11 days left, which nobody can work.
   But 8 hours would stop the erasure and give him 20%, and he's never told. Rule 14 requires this.
3. **A day's work can cost pension.** Give Bob a first schedule of 80% at 2 years, and one from
   2007-01-01 of 100% at 3. On 2007-12-20 he's told that an absence would take nothing more. He's rehired
   the next day, and works all of 2008. With no hours in 2007, he then owns 100% of everything. With 8
   hours on the day of his rehire, his pension from before 2003 is frozen at 80%.
4. **A schedule that gives less stops the old one at once.** A graded worker has 2004 to 2006, and moves
   to a cliff in 2007. After that year he owns 40%, where the old steps gave 60%. This is the open
   question in NOTES.md.
5. **Without `freeze_after`, pension from before an erasure comes back.** Under a cliff with only
   `"erase_after":5`, Bob's two years are erased in 2007. He works 2010 to 2014, and then "Owns 100% of
   the pension", which includes 2002's.
6. **One more hour can lower what's owned.** Under the example's breaks and steps, a worker has 2001 and
   2002, leaves on 2003-04-01, and comes back for 2010. With 500 hours in 2003 he owns 40% of those
   months' pension, and with 501 he owns 20%.
7. **An early rehire can bring a freeze before the costly date.** The plan vests at 3 years, freezes
   after 2 breaks and erases after 5. A worker has 1200 hours from 2020-03-01 and 600 in 2021, leaves on
   2021-05-31, and is told 2026-12-31. He's rehired on 2021-10-01 and works the hours that he was told,
   in 2026. His new pension was frozen at 0% on 2023-12-31.
8. **Some mistakes in the events still give a statement.**
   - The same 600 hours, dated both 2005-12-30 and 2005-12-31, earn a year of service. It exits with 0.
   - The example's events, less their last 3 bytes, give Ben 13 hours and a break in 2023. It exits with 0.
   - If one record says `ann` for `Ann`, or has an invisible byte-order mark before the name, that name
     is refused and it exits with 1. But Ann's statement is printed without those hours, and unmarked.

## 2027-01-08, a second review, at 226381f
**No bug found.** I looked where the review above didn't, and its eight gaps are still open.

### What I tried
- The build from before changes of schedule (a4129f1), on 72,000 random workers under 480 plans. With
  no `vesting_changes`, or an empty list, today's text and JSON were the same as its own.
- The same workers, one run against another, with no model. Many plans erase or freeze after 1 or 2
  breaks. Later events changed no statement, leaving on the as-of date brought no earlier cost, and
  full vesting lowered nothing. About 2,900 upcoming entries with no warning came true, and 16,400 last
  chances that were taken kept every year, share and entry date. Leave did lower some shares (gap 1).
- A caller of the library: a plan and 6,000 statements through JSON and back, `History.through`,
  `percent_owned`, `percent_for` and an empty history.
- About 50 odd files and options, mostly as spreadsheets and payroll systems write them: extra columns,
  other encodings, placeholder dates, names like `NA` and `#12`, and two files joined. None panicked.
- 100 workers who are each hired on 14,600 days (2 s), 2 million workers (21 s), and a 4.5 GB file (7 s).

### For the owner to decide
I saw each of these, and none breaks a stated rule. Unless it says otherwise, the plan is the
example's, the worker is born in 1970, and a year is 2000 hours.

1. **Protected leave can lower what's owned.** A worker has 2001 and 2002, works 300 hours in 2003,
   leaves on 2003-04-01, and comes back for 2010. She owns 40% of 2003's pension. With a leave of 960
   on 2003-03-01 as well, she owns 20% of it. It's gap 6 above, but brought on by the leave alone.
2. **The order of two leaves can decide an erasure.** A worker has 2001, works 200 hours in 2002, leaves
   at its end, and comes back for 2008. With leaves in 2002 of 350 and then 960, she owns 20%. With 960
   and then 350, her year is erased and she owns 0%, though they could have protected both years.
3. **"Eligible from …, but has to be employed to enter the plan" never warns about breaks.** A worker is
   hired on 2001-01-08, has 2001, and leaves on 2002-01-31. He's told that on 2006-06-30, along with his
   costly date. He's rehired on 2006-10-01, works 480 hours and then all of 2007, and enters only on
   2008-01-01.
4. **A death leaves a held entry held for ever, and the text doesn't show it.** The plan vests at death.
   A worker has 2001 and 2002, leaves, is rehired on 2004-01-05, works 900 hours and dies on 2004-06-01.
   The text says "Owns 100%", with no time in the plan after 2002. Only the JSON has the entry of 2004.
5. **Yearly totals can delay an entry, and the statement doesn't say so.** With monthly entry, a worker is
   hired on 2001-09-01 and has 680 hours in 2001. With 1330 on 2002-08-31 and 670 on 2002-12-31, he
   enters on 2002-09-01. With 2000 on 2002-12-31, he enters on 2003-01-01. README.md warns of this.
6. **More mistakes in the events give a statement, and exit with 0.**
   - Where the plan has a retirement age of 65, a placeholder birth of 1900-01-01 gives 100% at the hire.
   - Hours of `1.500`, as 1500 is written in much of Europe, count as 1.5.
   - With a fifth column, the row `A,2005-12-31,hours,1,900` counts as 1 hour.
   - With a column of notes, a lone `"` as a ditto mark on two rows drops the second row's hours.
   - `Ann Lee` with a no-break space is another worker than `Ann Lee`. If her records under that name
     begin with a `hire`, she gets two statements that look as if they had the same name.
7. **`percent_for` can give a caller less than the worker owns,** even with `schedule_from`. A worker
   with 40% moves to a five-year cliff and has 4 years. The statement says 40%, and `percent_for` says 0.
8. **A first line with spaces is refused with a misleading message.** `worker, date, event, hours` gets
   "the first line has to name the column date", though spaces around the other lines' cells are fine.
