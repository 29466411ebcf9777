# Notes

## Open questions for the owner
- **Which law?** SPEC.md names none. The rules follow the hours method of US plans (ERISA sections
  202 and 203), with every number taken from the plan. Nothing checks that a plan is lawful.
- **What makes an absence "costly"?** Here, a loss that coming back can't undo: service is erased,
  or a percentage is frozen. The dates of the next break and of a suspension are given beside it.
- **Can a worker who is still employed have a break?** Here, yes. Only hours decide, so years of
  very short hours cost as much as years away. Some plans also ask for a termination.
- **Does anything but service vest a worker?** Here, no. Retirement age, death, disability and
  changes to the plan are left to the caller.

## Rules that must always hold
1. A percentage that I already own never falls.
2. Hours credited for my protected leave can prevent a break, but never earn a year of service.
3. None of my hours is counted twice toward vesting, and none is left out.
4. My service is erased only if I own nothing, and only after as many breaks in a row as the plan
   says, and at least as many as I had years of service.
5. My suspended years all come back as soon as I earn another year of service.
6. Once I have entered the plan, that entry date stands, and it's a day on which I was employed.
7. Staying away costs me nothing for good before the date that I was told.
