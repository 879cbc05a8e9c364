#!/bin/sh
# Searches the whole calendar, with as many steps and holidays as fit in one argument each.
set -eu

expect_answer() {
  grep -qxF -- "Answer: $1" out || { echo "expected '$1', but got: $(grep Answer out)"; exit 1; }
}

# The 1st of every month from 2000 to 2899, which is 10,800 holidays.
holidays=$(awk 'BEGIN { for (y = 2000; y < 2900; y++) for (m = 1; m <= 12; m++) printf "%d-%02d-01,", y, m }')

# 6,000 steps that end where they began, for any start that's a working day.
steps=$(awk 'BEGIN { for (i = 0; i < 3000; i++) printf " + 9 working days - 9 working days" }')

"$PROGRAM" --holidays "$holidays" "2027-01-06 $steps" > out
expect_answer 'Wed 2027-01-06'

"$PROGRAM" --holidays "$holidays" "? in 0000..9999 $steps end of month = 2027-06-30" > out
expect_answer '30 starts from 0000-01-01 to 9999-12-31 give Wed 2027-06-30'

"$PROGRAM" --holidays "$holidays" "days from ? in 0000..9999 $steps to 9999-12-31 = 2912072" > out
expect_answer '1 start from 0000-01-01 to 9999-12-31 gives 2,912,072 days'
grep -qxF '  Wed 2027-01-06' out

# A mistake at the top of the longest list quotes none of the rest.
code=0
"$PROGRAM" --holidays "26/03/2027,$holidays" 2027-01-06 > out 2>&1 || code=$?
wanted='2 datecalc: --holidays: expected a date, written as YYYY-MM-DD, at "26/03/2027"'
[ "$code $(cat out)" = "$wanted" ] || { echo "expected '$wanted', but got: $code $(cat out)"; exit 1; }

"$PROGRAM" 'working days from 0000-01-01 to ? in 0000..9999 = 2608875' > out
expect_answer '1 start from 0000-01-01 to 9999-12-31 gives 2,608,875 working days'

"$PROGRAM" 'months from 9999-12-31 to 0000-01-01' > out
expect_answer '-119,999 whole months'
