# Notes

## Open questions for the owner
None.

## Rules that must always hold
1. For the same plan and the same earlier events, a percentage that I already own never falls.
2. Hours credited for my protected leave can prevent a break, but never earn a year of service.
3. None of my hours is counted twice toward vesting, and none is left out.
4. My service is erased only if I own nothing, and only after as many breaks in a row as the plan
   says, and at least as many as I had years of service.
5. My suspended years all come back as soon as I earn another year of service.
6. Once I have entered the plan, that entry date stands for the same earlier events, and it's a day
   on which I was employed.
7. Working no more hours costs me nothing for good before the date that I was told. If I was told a
   costly date, I have something to lose on it.
8. If I work more than the hours that I was told, in the days that I was told, and nothing else
   changes but a rehire, then through the costly date I lose nothing for good that I had when told.
9. If I work just those hours and no more, that year is still a break.
10. The text and the JSON warn about the same entries.
11. From the day that full vesting applies, I own all of my pension that wasn't frozen before it, and
    nothing more of mine is ever erased or frozen.
12. Full vesting never earns me a year of service, and changes no plan year that ended before it
    applied.
13. If I'm told that an absence would take nothing more for good, then leaving, with no more hours,
    gets none of my service erased and none of my pension frozen.
14. Once I'm hired, a schedule that's later than the one I'm on changes nothing in my statement.
15. A change of schedule never earns me a year of service, and alters no plan year that ended before it.
16. Each line of my hours is read as a record of its own, or the file is refused.
17. Names that differ only in the kind or length of their spaces, or in the invisible marks that
    README.md lists, are one worker.
18. If I'm told that I have to be employed, with no warning, any lasting rehire puts me in the plan on
    that day, or on my eligible date if that's later.
19. A later schedule never lowers my percentage. I keep what I own, of later pension too, and the old
    steps raise it no further.

## Other rules
- The rules are the hours method of US plans (ERISA sections 202 and 203), with every number taken
  from the plan. Nothing checks that a plan is lawful.
- "Costly" is a loss that coming back can't undo: service is erased, or a percentage is frozen.
- The forecast supposes only that hours stop, so a worker who is employed reaches the retirement date.
  One who quits before an upcoming entry misses it at once.
- Where the retirement date alone leaves no costly date, the worker is told the one that they'd have
  without it. That comes with no last chance, and one who leaves may turn out to lose less.
- Every costly date comes with the hours to exceed, and the first day for working them. That's the
  start of the plan year that ends on the costly date, or the day after the as-of date if it's later.
- Those hours are the most that could be worked from then through the costly date with that year still
  a break, supposing no other hours or leaves. They may be 0, and are given even if too few days are
  left or the worker would need a rehire.
- The last chance protects only what the worker had when told. An early rehire can bring new pension
  that's frozen before the costly date, and a statement after the rehire gives that earlier date.
- Hours alone make a break, even for a worker who is still employed.
- Pension from the first year of a run of breaks isn't frozen by that run.
- Full vesting applies from the earliest of these that the plan has, a tie going to the first: a day
  employed on or after the retirement date, a disability while employed, or a death while employed.
- The retirement date is the birthday at the plan's age or, if later, the anniversary of the very first
  hire, even one whose service was erased. A worker needs a birth for it once they're hired.
- Full vesting gives 100% even if the schedule stops short of that. Nothing is frozen at the top of such
  a schedule, so it then covers the pension from before a long absence too.
- Breaks still suspend the service and hold the entries of a worker who is fully vested.
- A retirement date that's still to come changes no warning about an entry, since the worker could
  leave before it and come back.
- A disability ends nothing, and a worker may have several. One between employments never vests.
- A death is the last day of any employment that hasn't ended, and no event may come on a later day.
- Every statement after a death is that day's, so its year stays open unless it ended on that day.
  It has no forecast and warns about no entry. Its JSON keeps `eligible_on`, even if that's later.
- Only the vesting schedule can change by date. Each change is from the first day of a plan year, and
  is later than the one before.
- A worker starts on the schedule in force at their very first hire. On any later day with more than 0
  hours worked, they move to the one then in force. Leave or a rehire alone moves nobody.
- From a move, all unerased years count under the new steps, suspended or not, in that plan year's row
  and later ones. So a move in a break can stop that year's erasure, and raises what it freezes.
- The forecast keeps a worker on the schedule that they have. So the hours of a last chance are those
  that avoid the break, even where fewer would move the worker to a schedule that saves their service.
- A freeze needs a higher step in the schedule that the worker is then on. With none, nothing is frozen,
  and a later schedule can raise the pension from before that absence too.
- Until the first hire, the percentage in the JSON and the library is the least that any of the plan's
  schedules gives for no service, so that the hire can't lower it.
- A correction of earlier events may lower a percentage or take back an entry, even by adding hours.
- Hours are checked a record at a time.
- A line break in a cell is an LF or a CR, and is refused in the header and in unused columns too.
- Vesting and breaks are measured over plan years, never over years from the hire.
- The plan year of the first hire is a break if it has too few hours, however late the hire was.
- A neutral or protected year ends a run of breaks, but doesn't restore suspended service.
- Years that were erased don't count toward the breaks that a later erasure needs.
- Years of vesting service decide when service is erased, and service toward entry goes with them.
  That ends an entry even if the worker is still employed. One run of breaks erases only once.
- The first twelve months overlap a plan year, so an hour can count twice toward entry.
- A year toward entry is complete when its twelve months end, so entry is the next day at the
  earliest. The date is reported as soon as the hours have been worked.
- The twelve months from a rehire can release a held entry, but restore no vesting service.
- Breaks have no effect on entry if the plan asks for no service.
- Years before the entry age count toward vesting.
- In a common year, the anniversary of February 29 is March 1.
- A leave's hours are all credited from its first day. While its year is open, they're placed as if
  no more hours will be worked.
- Leaves that begin in one year may prevent its break together. Any that the year can spare go to
  the next, the latest first. No leave is carried further than that.
- A held entry counts as time in the plan that can be frozen, until an erasure drops it. So a move that
  stops the erasure also keeps any share that was frozen of that entry.
- Without `freeze_after`, one percentage covers all of a pension, even from before an erasure.
- Events after the as-of date change no answer, but are still checked against the others.
- Spaces around a worker's name, and how its accents are encoded, don't matter.
- A worker can't be rehired on the day of a termination, which is a day of employment.
- A statement is refused if it or its forecast needs a date outside the years 0 to 9999. It always
  needs the retirement date of a worker who has one.
