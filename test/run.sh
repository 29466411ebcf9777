#!/bin/sh
# Runs the built program, $PROGRAM, on a large payroll and on the longest history that dates allow.
set -e

cat > plan.json <<'END'
{
  "breaks": { "suspend": true, "erase_after": 5, "freeze_after": 5 },
  "vesting": [{ "years": 3, "percent": 100 }]
}
END

expect_lines() {
  found=$(grep -c -- "$2" out || true)
  [ "$found" = "$1" ] || { echo "expected $1 lines with '$2', but found $found"; exit 1; }
}

# 2,000 workers are paid monthly for 40 years.
awk 'BEGIN {
  print "worker,date,event,hours"
  for (worker = 0; worker < 2000; worker++) printf "w%d,1985-01-01,hire,\n", worker
  for (month = 0; month < 480; month++)
    for (worker = 0; worker < 2000; worker++)
      printf "w%d,%d-%02d-28,hours,160.25\n", worker, 1985 + month / 12, month % 12 + 1
}' > payroll.csv
"$PROGRAM" plan.json payroll.csv --as-of 2024-12-31 > out
expect_lines 2000 '^2024-01-01  *1923  *0  service  *40  *100%$'

# One worker comes back every tenth year, from the year 0 to 9980.
awk 'BEGIN {
  print "worker,date,event,hours"
  for (year = 0; year <= 9980; year += 10) {
    printf "w,%04d-01-01,hire,\nw,%04d-12-31,hours,8784\n", year, year
    printf "w,%04d-01-31,termination,\n", year + 1
  }
}' > ages.csv
"$PROGRAM" plan.json ages.csv --as-of 9989-12-31 > out
expect_lines 999 '1 year erased$'
expect_lines 999 '^Entered the plan'
"$PROGRAM" plan.json ages.csv --as-of 9985-06-30 > out
expect_lines 1 '^The last chance .* more than 500 hours from 9985-07-01 through 9985-12-31.$'

# Another comes back every second year, and each absence freezes a share.
echo '{ "breaks": { "freeze_after": 1 }, "vesting": [{ "years": 9000, "percent": 100 }] }' > plan.json
awk 'BEGIN {
  print "worker,date,event,hours"
  for (year = 0; year <= 9980; year += 2) {
    printf "w,%04d-01-01,hire,\nw,%04d-12-31,hours,8784\n", year, year
    printf "w,%04d-12-31,termination,\n", year
  }
}' > shares.csv
"$PROGRAM" plan.json shares.csv --as-of 9989-12-31 > out
expect_lines 4990 '^Owns 0% .* frozen on'
"$PROGRAM" plan.json shares.csv --as-of 9980-12-31 --json > out
expect_lines 1 '"to_avoid":{"from":"9981-01-01","more_than":500.00}'
