# Pension Breaks in Service

People leave an employer and come back, and the administrator of the pension plan has to decide what
their earlier years are worth. This program works that out. Given a plan's rules and a worker's hires,
hours and leaves, it says when the worker entered the plan, how much of their pension they own, and
when another absence would cost them something for good.

It's a command for administrators, and a library for those who write their software. It follows the
hours method of US plans (ERISA sections 202 and 203), with every number taken from your plan. It
doesn't check that a plan is lawful.

## The words that it uses
- A **plan year** is the twelve months over which the plan adds up hours. Enough work in one, by default
  1000 hours, earns a **year of service**. One with few hours, by default 500 or fewer, is a **break**.
- A **protected leave**, such as a parental leave, is credited with hours that can prevent a break. They
  never earn a year of service.
- A worker **enters** the plan, and begins to earn a pension, once they have the service and the age that
  it asks for. Each stretch of time in the plan is an **entry**.
- The plan's **vesting schedule** says what percentage of that pension they own, by their years of
  service. **Full vesting** gives them all of it, at retirement age, disability or death.

A plan may let breaks do any of three things:
- A break may **suspend** the earlier years, which then don't count until the worker earns another year
  of service. An entry in the meantime is **held**, and is backdated once they have earned that year.
- A long run of breaks may **erase** the earlier years of a worker who owns nothing.
- A long run may **freeze** the pension from before it, so that later service no longer raises the
  percentage of that share.

Coming back undoes a suspension, but not an erasure or a freeze. So an absence is **costly** once it
erases or freezes something.

## Running the command
Build it, and give it a plan, a file of events and a date:

    stet build
    tmp/main example/plan.json example/events.csv --as-of 2024-06-30

That prints [a statement for each worker](example/statements.txt), as of the end of that day. With
`--json`, it prints [a line of JSON for each](example/statements.jsonl). It exits with 1 if a worker was
refused (the others are still printed), 2 for a bad option or file, and 3 if output was lost.

## Reading a statement
This is the example's first statement:

    Ana, as of 2024-06-30
    Plan year   Worked  Leave  Kind       Counted  Owned  Earlier service
    2014-01-01    1600      0  service          1     0%
    2015-01-01  1720.5      0  service          2    20%
    2016-01-01       0    501  protected        2    20%
    2017-01-01       0      0  break            0    20%  2 years suspended
    2018-01-01       0      0  break            0    20%
    2019-01-01       0      0  break            0    20%
    2020-01-01       0      0  break            0    20%
    2021-01-01       0      0  break            0    20%
    2022-01-01     640      0  neutral          0    20%
    2023-01-01    2010      0  service          3    40%  2 years restored
    2024-01-01     850      0  open             3    40%
    Entered the plan on 2015-07-01, through 2016-04-15.
    Entered the plan on 2022-09-06.
    Owns 20% of the pension earned before 2017-01-01, frozen on 2021-12-31.
    Owns 40% of the pension earned since 2017-01-01.
    With no more hours:
      next break on 2025-12-31
      service suspended on 2025-12-31
      percentage frozen on 2029-12-31
    An absence would become costly on 2029-12-31.
    The last chance to avoid that is to work more than 500 hours from 2029-01-01 through 2029-12-31.

Ana earned two years of service, and a leave kept 2016 from being a break. Her next five years were
breaks. The first suspended her service, and the fifth froze her earlier pension at 20%. She came back in
2022, and her year of service in 2023 restored the other two, so she owns 40% of what she has earned since.

### The table
Each row is a plan year, with the hours worked and the hours credited for leave. `Counted` is the years
of service that count after it, and `Owned` is the percentage. A year's kind is `service`, `break`,
`neutral` (between the two thresholds), `protected` (a break but for leave), or `open` (not over yet).

A leave is credited to the year in which it begins if it prevents a break there, and otherwise to the
next. Several may prevent a break together, and those that the year can spare go to the next, the latest
first. So the order of two leaves in a year can decide an erasure. After 200 hours of work, leaves of 350
and then 960 hours protect both years, but leaves of 960 and then 350 protect only the first.

### The entries
An entry that's upcoming or held isn't certain. Its line says what the worker still has to do, and ends
with "Breaks could delay that." if they could. In the JSON, every entry has `breaks_could_delay`, which is
true just when the text warns.

A former worker may be eligible, but have to be employed to enter. A rehire could come at any time, so
that line has the same warning just when the plan asks for service toward entry, and either it suspends
service, or it erases service and the worker owns 0%. The JSON's `participation` then has
`"breaks_could_delay":true`, and otherwise leaves it out.

### What the worker owns
There's a line for each frozen share, and one for the rest of the pension. A freeze covers what was earned
before its run of breaks began. So a protected leave, or a few more hours, can put off a freeze, which then
covers more of the pension. The worker may own less as a result.

From the day that full vesting applies, the worker owns all of the pension that isn't frozen yet, and
nothing more is erased or frozen. The statement gives that day and its cause, as `full_vesting` in the
JSON. Until then, a worker who is still employed is told the retirement date, as `full_vesting_due`.

### The forecast
The lines from "With no more hours" on say what would happen if the worker's hours stopped.

The costly date is the day of the loss, and not a date to be back by. So it comes with a last chance,
which is the hours that the worker has to exceed and the first day for working them (`absence.to_avoid`).
Those hours allow for the work and the leave that the costly year already has. They may be 0, and are
given even if too few days are left or a rehire is needed. They protect only what the worker already has.
An early rehire can bring new pension that's frozen sooner, and a statement after the rehire says so.

The forecast supposes that a worker who is employed reaches the retirement date. If that alone leaves no
costly date, they're told the one that they'd otherwise have (`absence.costly_if_leaving`). A retirement
date that's still to come changes no warning about an entry, since the worker could leave before it.

A death closes the record. Every later statement is that day's, apart from its as-of date. It has
`died_on` and no forecast, and it promises no entry and warns about none.

## Writing a plan
A plan is JSON, as in [example/plan.json](example/plan.json). Only `vesting` is required.

| Setting | Default | Meaning |
|-|-|-|
| `vesting` | | Steps, each with the `years` of service that own a whole `percent` |
| `vesting_changes` | none | Later schedules, each with its own `vesting` and a `from`. That's the first day of a plan year, and later than the one before |
| `year_start_month` | 1 | The month in which a plan year begins |
| `hours.service_at_least` | 1000 | Working this much earns a year of service |
| `hours.break_at_most` | 500 | A year with no more than this is a break |
| `hours.leave_cap` | 501 | The most that one protected leave is credited |
| `entry.years`, `entry.age` | 1, 0 | What a worker needs to enter. Service is measured over the first twelve months, and then over plan years |
| `entry.dates` | `semiannual` | Or `immediate`, `monthly`, `quarterly` or `annual` |
| `breaks.suspend` | false | A break suspends earlier service until the next year of service. An entry meanwhile is held, and then backdated |
| `breaks.erase_after` | never | This many breaks in a row, or as many as the years of service if that's more, erase the service of a worker who owns nothing |
| `breaks.freeze_after` | never | After this many breaks in a row, later service no longer raises the percentage of what was earned before them |
| `full_vesting.retirement_age` | off | Vests in full on the first day employed on or after the retirement date, which is this birthday |
| `full_vesting.years_from_hire` | off | Makes the retirement date this anniversary of the very first hire, if that's later. It needs a `retirement_age` |
| `full_vesting.disability`, `full_vesting.death` | false | One on a day of employment vests in full |

### Changing the schedule
A worker starts on the schedule in force at their very first hire. On any later day with more than 0
hours worked, they move to the one then in force, and all of their unerased years count under its
steps. If those give less than the worker already owns, they keep what they own, of later pension too,
until the new steps give more. The old steps raise it no further, and a worker can't elect to keep the
old schedule. The forecast keeps them on the schedule that they have. A worker on a later schedule gets
its date in a line of the text, and as `schedule_from` in the JSON and the library.

A change that's added from a past date can lower a percentage that was already reported, with no warning.
Under the example's plan, a worker who earns a third year in June 2007 is told 40%. If a change from
2007-01-01 to 100% at five years is then added, they keep only the 20% that they had as that year began.

## Writing the events
Events are CSV, in any order, as in [example/events.csv](example/events.csv). The first line names the
columns `worker`, `date`, `event` and `hours`, which may be in any order too. It can't have spaces around
those names, or the file is refused for a missing column.

| Event | Its date | Its hours |
|-|-|-|
| `birth` | Needed only if the plan has an entry age or a retirement age | |
| `hire`, `rehire` | The first day employed. A `rehire` needs an earlier employment | |
| `termination` | The last day employed | |
| `hours` | A day of employment, on which they all count. Date final pay on the last day | Worked: 0 to 8784, to two places |
| `leave` | The day of employment on which a protected leave begins | Missed, in the same range |
| `disability` | Any day from the first hire on. It ends nothing | |
| `death` | Any day from the first hire on, and the last of any employment that hasn't ended. No event may come on a later day | |

A worker can have each kind of event only once a day, so that a payroll file that's loaded twice is
refused. Correcting earlier events can lower a percentage or take back an entry, even if it adds hours.

A record has to be one line, so that a stray quote, such as a ditto mark, can't hide the records after
it. A file with a line break inside any cell is refused, with the line on which that record begins.

Names are matched and printed in one form. The invisible marks U+00AD, U+200B, U+200E, U+200F, U+2060
and U+FEFF are dropped, and then each run of white space within the name, of any kind, counts as one
ordinary space. A name with nothing left is blank, and the file is refused. A name that's misspelled or
in another case is another worker.

A birth on 1900-01-01 or earlier is taken for a placeholder. It refuses a worker wherever a missing
birth does, in the library too, and the message gives its date. Any later birth is believed.

Give hours by pay period if you can. Totals for each plan year are exact for vesting, but can't show
which hours fell in the first twelve months, and so may delay an entry.

Hours are checked a record at a time. A year may add up to more hours than it has, and the same work
counts twice if it's given under two dates.

A file is refused, with the line's number, if hours of work or leave are written with exactly three
digits after the point, since `1.500` is how much of Europe writes 1500. A file that's cut short, or an
unquoted `1,900` that spills into an unused column, can go unnoticed.

## Calling the library
The library is in src/pension/, and uses no files and no clock. Check a worker's events with
`History.new(events)`, and pass the result to `statements.replay(plan, history, as_of)`. That returns a
`Statement`, whose fields have the names that the JSON has. [example/demo.stet](example/demo.stet) is a
whole program that does so:

    $ stet run example/demo.stet
    2 years are suspended
    they'll be lost on 2026-12-31
    unless more than 500.00 hours are worked from 2026-01-01

A caller has to expect four failures, each of which prints as a message for a person:

| Call | Failure | When |
|-|-|-|
| `History.new` | `histories.InvalidHistory` | An event contradicts the others, as hours outside any employment do |
| `replay` | `histories.MissingBirth` | The worker has been hired and has no birth, but the plan has an entry age or a retirement age |
| `replay` | `histories.PlaceholderBirth` | The same, but the birth is on 1900-01-01 or earlier |
| `replay` | `calendar.OutsideCalendar` | The statement or its forecast needs a date outside the years 0 to 9999 |

The statement's `percent_owned(earned_on)` gives what the worker owns of one day's pension, frozen or not.
A plan's `percent_for` gives only a schedule's step, which can be less than the worker owns, so take what
they own from the statement. `percent_for` and `can_raise` answer for the plan's first schedule, unless
you also pass a date, such as a statement's `schedule_from`.

Before you promise an entry to a worker, ask the statement's `breaks_could_delay`. For a former worker
who has to be employed to enter, `eligible_if_rehired` gives the date, and `breaks_could_delay_on_rehire`
the warning. If you encode a `Statement` as JSON yourself, it has neither warning.

## What you can rely on
These are proved of every statement that the library returns, for any plan and any events. For a worker
who has died, they hold as of the day of the death.

- **A percentage that a worker owns never falls,** frozen or not. No later statement takes back a date on
  which they entered, or changes a year that was over.
- **Leave can prevent a break, but never earns a year of service.** No year is a break if the leaves that
  began in it could have saved it.
- **Each hour worked counts toward vesting once,** in the plan year that it's dated in. A `History` has
  all of the events that it was given and no others.
- **Breaks do just what the plan says.** Service is erased only if the worker owns nothing, and a year of
  service restores all of the suspended years. A share is frozen at what the worker owned on that day.
- **The percentages and the entries are those that the rules give.** That includes the schedule that a
  worker is on, and the day and cause of full vesting. Nobody enters on a day when they weren't employed.
- **Full vesting and a death are final.** Nothing is erased or frozen after either.
- **The costly date comes true.** A worker with no more events loses something for good on it, and nothing
  sooner. One with no more hours, leaves or rehires may also quit on any later day, and nothing is erased
  or frozen before the date that they were told. If they were told none, nothing ever is.
- **The last chance is exact,** for a worker who works only in its days, has no more leaves and lives to
  the costly date. Just those hours leave the year a break. With any more, none of their years is erased
  through that date, and none of the time that they already had in the plan is newly frozen.
- **A former worker who has to be employed to enter, and gets no warning, is safe from breaks.** No later
  one holds their entry, or erases their service toward it.
- **Adding full vesting or a change of schedule to a plan earns no year of service,** and alters no year
  that ended before it applied. Once a worker is hired, a later schedule than theirs changes nothing.
- **No age is guessed.** Under a plan that has one, a hired worker has a birth after 1900-01-01.

What's proved about a later statement needs the same plan, and the same events through the first
statement's date. It doesn't cover a correction to either, such as a change of schedule from a past date.
For the exact claims, start at [statements.stet](src/pension/statements.stet).

### What's only tested
The proofs would allow a library that refused everything. These are checked by examples, and most also on
generated careers, against a model that goes a day at a time:

- Consistent events are accepted and get a statement, and contradictory ones are refused. A placeholder
  birth changes nothing where a missing one isn't refused.
- The date from which a worker is eligible is right, and entries and frozen shares are each listed once
  and in order.
- The forecast's separate dates for a break, a suspension, an erasure and a freeze come true.
- An upcoming or held entry comes true, unless the worker was warned that breaks could delay it. A
  retirement date that's still to come changes no such warning, and a death ends them all.
- A worker who is told that they have to be employed, with no warning, enters on the day of any lasting
  rehire, or on their eligible date if that's later.
- A worker who leaves on the as-of date itself is as safe as one who leaves later.
- A worker who takes the last chance keeps the dates of their upcoming and held entries, and has no new
  frozen share at all unless they were rehired before its first day.
- The command reads its files as this page says, and refuses a bad plan. It prints what the library
  returned, with the same warnings in the text and the JSON.

Ranges and contradictory events are checked as they're read, and indexes and arithmetic as they run. The
claims, the model and the code share one reading of the rules, which hasn't been compared with an outside
reference. [NOTES.md](NOTES.md) has the finer rules.
