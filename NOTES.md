# Notes

## Open questions for the owner
- **Which law?** SPEC.md names none. The rules follow the hours method of US plans (ERISA sections
  202 and 203), with every number taken from the plan. Nothing checks that a plan is lawful.
- **What makes an absence "costly"?** Here, a loss that coming back can't undo: service is erased,
  or a percentage is frozen. The dates of the next break and of a suspension are given beside it.
- **Can a worker who is still employed have a break?** Here, yes. Only hours decide, so years of
  very short hours cost as much as years away. Some plans also ask for a termination.
- **Does anything but service vest a worker?** Here, no. Retirement age, death, disability and
  changes to the plan are left to the caller.
- **May a correction lower a percentage?** Here, yes. Each statement is replayed from the events that
  it's given, so taking away earlier hours can take back a percentage or an entry date. Adding hours
  or a leave can lower a percentage too, as the next question shows.
- **Should pension from the first year of the breaks be frozen?** Here, no. A worker who leaves in
  April with 500 hours can come to own all of those months' pension. With 501 hours, or a leave, the
  breaks begin a year later, and those months are frozen with the rest.
- **Should a worker be told when to be back?** Here, no. The costly date is the day of the loss, and
  one who returns before it still loses, unless there's time to work enough hours to avoid that break.
- **Should the forecast suppose that a worker quits?** Here, no: only the hours stop. One who quits
  before an upcoming entry misses it at once, and the freeze that was forecast may never come.
- **Should impossible hours be refused?** Here, only one record at a time. A year may add up to more
  hours than it has, and the same work counts twice if it's given under two dates.

## Rules that must always hold
1. A percentage that I already own never falls.
2. Hours credited for my protected leave can prevent a break, but never earn a year of service.
3. None of my hours is counted twice toward vesting, and none is left out.
4. My service is erased only if I own nothing, and only after as many breaks in a row as the plan
   says, and at least as many as I had years of service.
5. My suspended years all come back as soon as I earn another year of service.
6. Once I have entered the plan, that entry date stands, and it's a day on which I was employed.
7. Working no more hours costs me nothing for good before the date that I was told. If I was told a
   date, I have something to lose on it.

## Other rules
- Vesting and breaks are measured over plan years, never over years from the hire.
- The plan year of the first hire is a break if it has too few hours, however late the hire was.
- A neutral or protected year ends a run of breaks, but doesn't restore suspended service.
- Years that were erased don't count toward the breaks that a later erasure needs.
- Years of vesting service decide when service is erased, and service toward entry goes with them.
  That ends an entry even if the worker is still employed. One run of breaks erases only once.
- The first twelve months overlap a plan year, so an hour can count twice toward entry.
- A year toward entry is complete when its twelve months end, so entry is the next day at the
  earliest. The date is reported as soon as the hours have been worked.
- The twelve months from a rehire can release a held entry, but restore no vesting service.
- Breaks have no effect on entry if the plan asks for no service.
- Years before the entry age count toward vesting.
- In a common year, the anniversary of February 29 is March 1.
- A leave's hours are all credited from its first day. While its year is open, they're placed as if
  no more hours will be worked.
- Leaves that begin in one year may prevent its break together. Any that the year can spare go to
  the next, the latest first. No leave is carried further than that.
- A held entry counts as time in the plan that can be frozen, until an erasure drops it.
- Without `freeze_after`, one percentage covers all of a pension, even from before an erasure.
- Events after the as-of date change no answer, but are still checked against the others.
- Spaces around a worker's name, and how its accents are encoded, don't matter. Its case does.
- A worker can't be rehired on the day of a termination, which is a day of employment.
- A statement is refused if it or its forecast needs a date outside the years 0 to 9999.
