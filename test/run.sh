#!/bin/sh
# Runs the built program, $PROGRAM, on a large payroll and on the longest history that dates allow.
# Each input is written once, before any check, so no check depends on another.
set -e

# The plans.

cat > all_breaks.json <<'END'
{
  "breaks": { "suspend": true, "erase_after": 5, "freeze_after": 5 },
  "vesting": [{ "years": 3, "percent": 100 }]
}
END

# Under the rest, every break freezes a share.
freezes='"breaks": { "freeze_after": 1 }, "vesting": [{ "years": 9000, "percent": 100 }]'
misfortunes='"disability": true, "death": true'
echo "{ $freezes }" > freezes.json
echo "{ $freezes, \"full_vesting\": { $misfortunes } }" > no_age.json
echo "{ $freezes, \"full_vesting\": { \"retirement_age\": 8070, $misfortunes } }" > retirement.json

# The schedule changes in every plan year. For the years of a worker who comes back every second
# one, it gives 1% more each century.
awk 'BEGIN {
  printf "{\"breaks\":{\"freeze_after\":1},\"vesting\":[{\"years\":9000,\"percent\":100}],"
  printf "\"vesting_changes\":["
  for (year = 0; year <= 9999; year++) {
    printf "%s{\"from\":\"%04d-01-01\",\"vesting\":", year ? "," : "", year
    printf "[{\"years\":%d,\"percent\":%d},{\"years\":9000,\"percent\":100}]}\n", year / 2 + 1, year / 100
  }
  print "]}"
}' > changes.json

# The events.

# 2,000 workers are paid monthly for 40 years.
awk 'BEGIN {
  print "worker,date,event,hours"
  for (worker = 0; worker < 2000; worker++) printf "w%d,1985-01-01,hire,\n", worker
  for (month = 0; month < 480; month++)
    for (worker = 0; worker < 2000; worker++)
      printf "w%d,%d-%02d-28,hours,160.25\n", worker, 1985 + month / 12, month % 12 + 1
}' > payroll.csv

# One worker comes back every tenth year, from the year 0 to 9980.
awk 'BEGIN {
  print "worker,date,event,hours"
  for (year = 0; year <= 9980; year += 10) {
    printf "w,%04d-01-01,hire,\nw,%04d-12-31,hours,8784\n", year, year
    printf "w,%04d-01-31,termination,\n", year + 1
  }
}' > tenth_years.csv

# Another comes back every second year.
awk 'BEGIN {
  print "worker,date,event,hours"
  for (year = 0; year <= 9980; year += 2) {
    printf "w,%04d-01-01,hire,\nw,%04d-12-31,hours,8784\n", year, year
    printf "w,%04d-12-31,termination,\n", year
  }
}' > second_years.csv

# The same worker also has some hours in the middle of 9970.
{ cat second_years.csv; echo 'w,9970-06-01,hours,600'; } > extra_hours.csv

# Another is employed for one day of each month, is disabled on each of the next three, and dies.
awk 'BEGIN {
  print "worker,date,event,hours"
  for (month = 0; month < 9960 * 12; month++) {
    prefix = sprintf("w,%04d-%02d", month / 12, month % 12 + 1)
    printf "%s-01,hire,\n%s-01,termination,\n", prefix, prefix
    for (day = 2; day <= 4; day++) printf "%s-%02d,disability,\n", prefix, day
  }
  print "w,9960-01-01,hire,\nw,9960-01-01,death,"
}' > disabilities.csv

# A retirement age needs a real birth, so this leaves out a worker's events from before one.
born_in_1901() {
  awk -F, 'NR == 1 { print; print "w,1901-01-01,birth," } NR > 1 && $2 >= "1901"' "$1"
}

born_in_1901 extra_hours.csv > extra_hours_with_birth.csv
born_in_1901 disabilities.csv > disabilities_with_birth.csv

# The checks.

expect_lines() {
  found=$(grep -c -- "$2" out || true)
  [ "$found" = "$1" ] || { echo "expected $1 lines with '$2', but found $found"; exit 1; }
}

# Every worker of the payroll has all 40 years.
"$PROGRAM" all_breaks.json payroll.csv --as-of 2024-12-31 > out
expect_lines 2000 '^2024-01-01  *1923  *0  service  *40  *100%$'

# Each long absence erases a year.
"$PROGRAM" all_breaks.json tenth_years.csv --as-of 9989-12-31 > out
expect_lines 999 '1 year erased$'
expect_lines 999 '^Entered the plan'
"$PROGRAM" all_breaks.json tenth_years.csv --as-of 9985-06-30 > out
expect_lines 1 '^The last chance .* more than 500 hours from 9985-07-01 through 9985-12-31.$'

# Each short absence freezes a share.
"$PROGRAM" freezes.json second_years.csv --as-of 9989-12-31 > out
expect_lines 4990 '^Owns 0% .* frozen on'
"$PROGRAM" freezes.json second_years.csv --as-of 9980-12-31 --json > out
expect_lines 1 '"to_avoid":{"from":"9981-01-01","more_than":500.00}'

# A late rehire vests the worker in full. Until then, the retirement date is still to come.
"$PROGRAM" retirement.json extra_hours_with_birth.csv --as-of 9970-06-30 > out
expect_lines 1 '^If employment ends before 9971-01-01, an absence could become costly on 9971-12-31.$'
"$PROGRAM" retirement.json extra_hours_with_birth.csv --as-of 9989-12-31 > out
expect_lines 4034 '^Owns 0% .* frozen on'
expect_lines 1 '^Full vesting applies from 9972-01-01, for retirement age.$'

# No disability comes on a day of employment, so only the death vests.
"$PROGRAM" retirement.json disabilities_with_birth.csv --as-of 9999-12-31 --json > out
"$PROGRAM" no_age.json disabilities.csv --as-of 9999-12-31 --json >> out
expect_lines 2 '"full_vesting":{"from":"9960-01-01","cause":"death"},"died_on":"9960-01-01"'

# Workers follow the changes of schedule.
"$PROGRAM" changes.json extra_hours.csv --as-of 9989-12-31 > out
expect_lines 50 '^Owns 42% .* frozen on'
expect_lines 1 '^Vests under the schedule from 9980-01-01.$'
"$PROGRAM" changes.json payroll.csv --as-of 2024-12-31 --json > out
expect_lines 2000 '"schedule_from":"2024-01-01"'
