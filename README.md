# Pension Breaks in Service

A library that replays a worker's hires, hours, leaves and rehires under a pension plan. It
classifies each year, suspends, restores or erases earlier service, follows changes of the vesting
schedule, and vests a worker in full at retirement age, disability or death. It returns entry dates,
owned percentages, the date on which another absence would become costly, and the hours that would
avoid that. A small command drives it.

## The command

    stet build
    tmp/main example/plan.json example/events.csv --as-of 2024-06-30

That prints [a statement for each worker](example/statements.txt), or with `--json`,
[a line of JSON for each](example/statements.jsonl). It exits with 1 if a worker was refused (the
others are still printed), 2 for a bad option or file, and 3 if output was lost.

### The plan
A plan is JSON, as in [example/plan.json](example/plan.json). Only `vesting` is required.

| Setting | Default | Meaning |
|-|-|-|
| `vesting` | | Steps, each with the `years` of service that own a whole `percent` |
| `vesting_changes` | none | Later schedules, each with its own `vesting` and a `from`. That's the first day of a plan year, and later than the one before |
| `year_start_month` | 1 | The month in which a plan year begins |
| `hours.service_at_least` | 1000 | Working this much earns a year of service |
| `hours.break_at_most` | 500 | A year with no more than this is a break |
| `hours.leave_cap` | 501 | The most that one protected leave is credited |
| `entry.years`, `entry.age` | 1, 0 | What a worker needs to enter. Service is measured over the first twelve months, and then over plan years |
| `entry.dates` | `semiannual` | Or `immediate`, `monthly`, `quarterly` or `annual` |
| `breaks.suspend` | false | A break suspends earlier service until the next year of service. An entry meanwhile is held, and then backdated |
| `breaks.erase_after` | never | This many breaks in a row, or as many as the years of service if that's more, erase the service of a worker who owns nothing |
| `breaks.freeze_after` | never | After this many breaks in a row, later service no longer raises the percentage of what was earned before them |
| `full_vesting.retirement_age` | off | Vests in full on the first day employed on or after the retirement date, which is this birthday |
| `full_vesting.years_from_hire` | off | Makes the retirement date this anniversary of the very first hire, if that's later. It needs a `retirement_age` |
| `full_vesting.disability`, `full_vesting.death` | false | One on a day of employment vests in full |

Each year is one of `service`, `neutral` (between the thresholds), `protected` (a break but for
leave), a break, or still `open`. A leave is credited to the year in which it begins if it prevents
a break there, and otherwise to the next. An absence is *costly* once it erases or freezes something.
An entry that's upcoming or held isn't certain, and the text says so if breaks could still delay it.
In the command's JSON, every entry has `breaks_could_delay`, which is true just when the text warns.

A former worker may be eligible, but have to be employed to enter. A rehire could come at any time, so
that line has the same warning just when the plan asks for service toward entry, and either it suspends
service, or it erases service and the worker owns 0%. The JSON's `participation` then has
`"breaks_could_delay":true`, and otherwise leaves it out.

The costly date is the day of the loss, and not a date to be back by. So it comes with the hours that
the worker has to exceed, and the first day for working them: a line in the text, and
`absence.to_avoid` in the JSON and the library. They allow for the work and the leave that the costly
year already has. They may be 0, and are given even if too few days are left or a rehire is needed.

A worker starts on the schedule in force at their very first hire. On any later day with more than 0
hours worked, they move to the one then in force, and all of their unerased years count under its
steps. If those give less than the worker already owns, they keep what they own, of later pension too,
until the new steps give more. The old steps raise it no further, and a worker can't elect to keep the
old schedule. The forecast keeps them on the schedule that they have. A worker on a later schedule gets
its date in a line of the text, and as `schedule_from` in the JSON and the library.

From the day that full vesting applies, the worker owns all of the pension that isn't frozen yet, and
nothing more is erased or frozen. The statement gives that day and its cause as `full_vesting`. Until
then, a worker who is still employed gets the retirement date as `full_vesting_due`, and the forecast
supposes that they reach it. If that alone leaves no costly date, `absence.costly_if_leaving` is the
one that they'd otherwise have.

A death closes the record. Every later statement is that day's, apart from its as-of date. It has
`died_on` and no forecast, and it promises no entry and warns about none.

### The events
Events are CSV, in any order, with the columns `worker`, `date`, `event` and `hours`, as in
[example/events.csv](example/events.csv). A worker can have each kind of event only once a day, so
that a payroll file that's loaded twice is refused.

A record has to be one line, so that a stray quote, such as a ditto mark, can't hide the records after
it. A file with a line break inside any cell is refused, with the line on which that record begins.

Names are matched and printed in one form. The invisible marks U+00AD, U+200B, U+200E, U+200F, U+2060
and U+FEFF are dropped, and then each run of white space within the name, of any kind, counts as one
ordinary space. A name with nothing left is blank, and the file is refused. A name that's misspelled or
in another case is another worker.

| Event | Its date | Its hours |
|-|-|-|
| `birth` | Needed only if the plan has an entry age or a retirement age | |
| `hire`, `rehire` | The first day employed. A `rehire` needs an earlier employment | |
| `termination` | The last day employed | |
| `hours` | A day of employment, on which they all count. Date final pay on the last day | Worked: 0 to 8784, to two places |
| `leave` | The day of employment on which a protected leave begins | Missed, in the same range |
| `disability` | Any day from the first hire on. It ends nothing | |
| `death` | Any day from the first hire on, and the last of any employment that hasn't ended. No event may come on a later day | |

A birth on 1900-01-01 or earlier is taken for a placeholder. It refuses a worker wherever a missing
birth does, in the library too, and the message gives its date. Any later birth is believed.

Give hours by pay period if you can. Totals for each plan year are exact for vesting, but can't show
which hours fell in the first twelve months, and so may delay an entry.

Hours are checked a record at a time. A year may add up to more hours than it has, and the same work
counts twice if it's given under two dates.

A file is refused, with the line's number, if hours of work or leave are written with exactly three
digits after the point, since `1.500` is how much of Europe writes 1500. A file that's cut short, or an
unquoted `1,900` that spills into an unused column, can go unnoticed.

## The library
It's in src/pension/, and uses no files and no clock. Check a worker's events with `History.new`,
and pass the result to `statements.replay(plan, history, as_of)`.
[example/demo.stet](example/demo.stet) is a whole program that does so. Before you promise an entry
to a worker, ask the statement's `breaks_could_delay`. For a former worker who has to be employed to
enter, `eligible_if_rehired` gives the date, and `breaks_could_delay_on_rehire` the warning. If you
encode a `Statement` as JSON yourself, it has neither warning. A plan's `percent_for` and `can_raise`
answer for its first schedule, unless you also pass a date, such as a statement's `schedule_from`.

## What's proved, and what's tested
**Proved of every `History`.** It has all of the events that it was given and no others, so leave
never becomes work. Each record of hours or leave is there once, in order, within an employment.
Nothing comes after a death, and no employment outlasts it.

**Proved of every statement that the library returns** (statements.stet). For a worker who has died,
these hold as of the day of the death.
- Each hour worked through the as-of date counts toward vesting once, in the plan year that it's dated
  in. The counted, suspended and erased years add up to the years earned.
- Only hours that were worked earn a year of service. A year is a break exactly when it's over, and
  its work and leave together fall short. A leave is credited, up to the cap, to the year in which it
  begins or to the next. No year is a break if its own leaves could have saved it.
- Service is suspended and erased exactly when the plan says. It's erased only if the worker owns
  nothing, and the breaks in a row have reached both the plan's number and the worker's years. A year
  of service restores all of the suspended years.
- A worker is on the schedule that was in force at their first hire or, if that's later, on their last
  day with more than 0 hours worked. `schedule_from` is its date, or none for the plan's first.
- Each year's percentage is what the worker's schedule in that year gives for their unerased years. A
  worker who has changed schedules keeps the year before's percentage if that's more. It's 100 from
  the year of full vesting, and it never falls from one year to a later one.
- Full vesting has the day and the cause that the plan gives. From that day nothing is erased or
  frozen, and the worker owns all of the pension that wasn't frozen before. Until then, it's shown as
  due exactly when the worker has a retirement date and their employment hasn't ended.
- Under a plan with an entry age or a retirement age, a worker who has been hired has a birth, and it's
  after 1900-01-01.
- A long enough run of breaks freezes the pension from before it, at the percentage that the worker
  owns on the day of the freeze. That happens exactly when their schedule has a higher step, and they
  have time in the plan from before the run that isn't frozen yet. A held entry counts as such time.
  If an erasure later drops that entry, a share that froze nothing else is no longer listed.
- `percent_owned` gives the lowest frozen percentage that covers a day, or else the owned percentage.
- The entries have the first days, last days and statuses that
  [the rules of entry](src/pension/entry_rules.stet) give, and none is missing. Nobody has entered on
  a day when they weren't employed.
- Every costly date comes with a `to_avoid`, and there's none without one. Its days are those of the
  costly year that come after the as-of date.
- There's a `costly_if_leaving` only if full vesting is due and there's no costly date. It's then the
  costly date that the plan gives without full vesting. A worker who has died has an empty forecast.

**Proved of a later statement** ([over_time.stet](src/pension/over_time.stet)). These all need the same
plan, and the same events through the first statement's date. They don't cover a correction to either,
which can lower a percentage. Adding a change of schedule from a past date is such a correction.
- Whatever events come in between, the later statement lowers no percentage, frozen or not. It takes
  back no date on which the worker entered, and changes no year that was over.
- If a statement has an `eligible_if_rehired` date and no `breaks_could_delay_on_rehire`, no later one
  holds an entry, and no later year erases service toward entry. That the rehire then brings an entry
  on the right day is only tested.
- Once full vesting applies, its day and cause stay the same, and nothing more is erased or frozen.
  Once the worker has died, only the as-of date changes.
- A worker who has no more events, not even a termination, loses nothing for good before the costly
  date, or ever if there's none. Their unerased years toward vesting and entry, their entries' dates,
  their frozen shares and their percentages all stay the same, except that full vesting raises what
  isn't frozen to 100%. From the costly date on, one of those has changed.
- A worker who has no more hours, leaves or rehires may quit on any later day. Nothing is erased or
  frozen before the date that they were told, which is the costly date or `costly_if_leaving`. If they
  were told neither, nothing ever is.
- The hours of `to_avoid` are exact, for a worker who works only in its days, has no more leaves and
  lives to the costly date. Working those hours or fewer leaves that year a break, and working more
  doesn't. With more, none of their years is erased through the costly date, and none of the time that
  they already had in the plan is newly frozen. That holds whenever they're rehired, though an early
  rehire can bring new pension that's frozen sooner (NOTES.md).

**Proved of one worker under two plans,** on the same day (also over_time.stet):
- Adding full vesting or a change of schedule to a plan earns no year of service, and alters no year's
  hours or kind. It changes no row of a year that ended before it applied.
- Once a worker is hired, removing all of the schedules that are later than theirs changes nothing in
  their statement or its forecast.

**Only tested.** The proofs would allow a library that refused everything. These are checked by
examples, and most also on generated careers, against a model that goes a day at a time:
- Consistent events are accepted and get a statement, and contradictory ones are refused.
- A placeholder birth changes nothing where a missing one isn't refused.
- `eligible_on`, and that entries and frozen shares are each listed once and in order.
- A forecast's separate dates for a break, a suspension, an erasure and a freeze.
- An upcoming or held entry comes true, unless the worker was warned that breaks could delay it.
  A retirement date that's still to come changes no such warning, and a death ends them all.
- A worker who is told that they have to be employed, with no warning, enters on the day of any lasting
  rehire, or on their eligible date if that's later.
- A worker who leaves on the as-of date itself is as safe as one who leaves later.
- A worker who exceeds the hours of `to_avoid` keeps the dates of their upcoming and held entries, and
  has no new frozen share at all unless they were rehired before its first day.
- Reading the files, including that each line is a record, that a name is one worker however its spaces
  and marks are typed, and that hours with three places are refused.
- Refusing a bad plan, and printing, including that the text and the JSON give the same warnings.

**Checked at run time.** Ranges and contradictory events are checked as they're read, and indexes and
arithmetic as they run.

The claims, the model and the code share one reading of the rules, which hasn't been compared with an
outside reference. [NOTES.md](NOTES.md) has the finer rules.
