# Notes

## Open questions for the owner
None.

## Rules that must always hold
1. For the same plan and the same earlier events, a percentage that I already own never falls, even
   when I move to a later schedule.
2. Hours credited for my protected leave can prevent a break, but never earn a year of service.
3. None of my hours is counted twice toward vesting, and none is left out.
4. Each line of my events is read as a record of its own, or the file is refused. It's mine however
   the spaces in my name are typed, and whichever of the invisible marks in README.md it has.
5. My service is erased only if I own nothing, and only after as many breaks in a row as the plan
   says, and at least as many as I had years of service.
6. My suspended years all come back as soon as I earn another year of service.
7. Once I have entered the plan, that entry date stands for the same earlier events, and it's a day
   on which I was employed.
8. Working no more hours costs me nothing for good before the date that I was told, or ever if I was
   told none, whether I stay or leave. If I was told a costly date, I have something to lose on it.
9. If I work more than the hours that I was told, in the days that I was told, and nothing else
   changes but a rehire, then through the costly date I lose nothing for good that I had when told.
   If I work just those hours, that year is still a break.
10. The text and the JSON warn about the same entries. If I'm told that I have to be employed, with no
    warning, any lasting rehire puts me in the plan on that day, or on my eligible date if that's later.
11. From the day that full vesting applies, I own all of my pension that wasn't frozen before it, and
    nothing more of mine is ever erased or frozen.
12. Neither full vesting nor a change of schedule ever earns me a year of service, or alters a plan
    year that ended before it applied.
13. Once I'm hired, a schedule that's later than the one I'm on changes nothing in my statement.

## Other rules
Years and leave:
- Hours alone make a break. So a worker who is still employed can have one, and the year of the first
  hire can be one, however late the hire was.
- A neutral or protected year ends a run of breaks, but doesn't restore suspended service.
- A leave's hours are all credited from its first day. While its year is open, they're placed as if
  no more hours will be worked. No leave is carried further than the next year.

Erasures and freezes:
- One run of breaks erases only once, and the erased years don't count toward the breaks that a later
  erasure needs.
- Years of vesting service decide when service is erased, and service toward entry goes with them.
  That ends an entry even if the worker is still employed.
- A freeze needs a higher step in the schedule that the worker is then on. With none, or without
  `freeze_after`, whatever raises the percentage later covers the pension from before the absence too,
  even from before an erasure.
- A held entry counts as time in the plan that can be frozen. An erasure drops it, along with any share
  that froze nothing else.

Entry:
- The first twelve months overlap a plan year, so an hour can count twice toward entry.
- A year toward entry is complete when its twelve months end, so entry is the next day at the
  earliest. The date is reported as soon as the hours have been worked.
- The twelve months from a rehire can release a held entry, but restore no vesting service.
- Breaks have no effect on entry if the plan asks for no service.
- Years before the entry age count toward vesting.

Changes of schedule:
- A move shows in that plan year's row. So a move in a break can stop that year's erasure, and raises
  what it freezes.
- The hours of a last chance are those that avoid the break, even where fewer would move the worker to
  a schedule that saves their service.
- Until the first hire, the percentage in the JSON and the library is the least that any of the plan's
  schedules gives for no service, so that the hire can't lower it.

Full vesting and death:
- The earliest cause of full vesting applies. A tie goes to retirement age, then disability, then death.
- Full vesting gives 100% even if the schedule stops short of that. Breaks still suspend service and
  hold entries after it.
- `costly_if_leaving` comes with no last chance, and a worker who leaves may turn out to lose less.
- The year of a death stays open unless it ended on that day. The JSON keeps `eligible_on`, even if
  that's later.

Dates and files:
- If the plan has both ages, a missing birth is blamed on the retirement age.
- In a common year, the anniversary of February 29 is March 1.
- Events after the as-of date change no answer, but are still checked against the others.
- A worker can't be rehired on the day of a termination.
- A hired worker whose retirement date would be after the year 9999 is refused, even if they have left.
- A line break in a cell is an LF or a CR, and is refused in the header and in unused columns too.
- Spaces around a worker's name, and how its accents are encoded, don't matter.
