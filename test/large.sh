#!/bin/sh
# Gives the built program, $PROGRAM, its largest questions, both forward and backward: as many steps
# and holidays as fit in one argument each, and ranges and counts that span the whole calendar.
set -eu
. "$(dirname "$0")/expect.sh"

# The 1st of every month from 2000 to 2899, which is 10,800 holidays.
holidays=$(awk 'BEGIN { for (y = 2000; y < 2900; y++) for (m = 1; m <= 12; m++) printf "%d-%02d-01,", y, m }')

# 6,000 steps that end where they began, for any start that's a working day.
steps=$(awk 'BEGIN { for (i = 0; i < 3000; i++) printf " + 9 working days - 9 working days" }')

expect_exit 0 "$PROGRAM" --holidays "$holidays" "2027-01-06 $steps"
expect_answer 'Wed 2027-01-06'

expect_exit 0 "$PROGRAM" --holidays "$holidays" "? in 0000..9999 $steps end of month = 2027-06-30"
expect_answer '30 starts from 0000-01-01 to 9999-12-31 give Wed 2027-06-30'

expect_exit 0 "$PROGRAM" --holidays "$holidays" "days from ? in 0000..9999 $steps to 9999-12-31 = 2912072"
expect_answer '1 start from 0000-01-01 to 9999-12-31 gives 2,912,072 days'
expect_line '  Wed 2027-01-06'

# A mistake at the top of the longest list quotes none of the rest.
expect_exit 2 "$PROGRAM" --holidays "26/03/2027,$holidays" 2027-01-06
expect_contents err 'datecalc: --holidays: expected a date, written as YYYY-MM-DD, at "26/03/2027"'
expect_contents out ''

expect_exit 0 "$PROGRAM" 'working days from 0000-01-01 to ? in 0000..9999 = 2608875'
expect_answer '1 start from 0000-01-01 to 9999-12-31 gives 2,608,875 working days'

expect_exit 0 "$PROGRAM" 'months from 9999-12-31 to 0000-01-01'
expect_answer '-119,999 whole months'

# A whole year of starts fits, and only the first and the last show all those steps.
expect_exit 0 "$PROGRAM" --holidays "$holidays" "? in 0000..9999 end of year $steps = 2027-12-31"
expect_answer '365 starts from 0000-01-01 to 9999-12-31 give Fri 2027-12-31'
expect_line '... 363 workings left out'
expect_count 2 '^start'

# The same, but every start has the same day pulled back, which keeps no more of them in.
expect_exit 0 "$PROGRAM" --holidays "$holidays" "? in 0000..9999 end of year $steps + 6 months = 2028-06-30"
expect_answer '365 starts from 0000-01-01 to 9999-12-31 give Fri 2028-06-30'
expect_line '... 363 workings left out'
expect_count 2 'pulled back'

# Every other step pulls a day back, and each start's working has the same 4,000 pull-backs.
pulls=$(awk 'BEGIN { for (i = 0; i < 4000; i++) printf " end of year - 1 month" }')
expect_exit 0 "$PROGRAM" "? in 0000..9999 $pulls = 2027-11-30"
expect_answer '365 starts from 0000-01-01 to 9999-12-31 give Tue 2027-11-30'
expect_count 8000 'pulled back'

schedule=$(awk 'BEGIN { for (i = 0; i < 2000; i++) printf " end of fiscal year + 1 year or previous working day" }')
expect_exit 0 "$PROGRAM" --holidays "$holidays" --fiscal-year-end 6 "years from 2027-01-01 to ? in 0000..9999 $schedule = 2000"
expect_answer '365 starts from 0000-01-01 to 9999-12-31 give 2,000 whole years'
expect_line '  Wed 2027-06-30'

# The longest run of days off that fits: every day from 2000 to 2029.
closed=$(awk 'BEGIN {
  split("31 28 31 30 31 30 31 31 30 31 30 31", size)
  for (y = 2000; y < 2030; y++) for (m = 1; m <= 12; m++)
    for (d = 1; d <= size[m] + (m == 2 && y % 4 == 0); d++) printf "%d-%02d-%02d,", y, m, d
}')
expect_exit 0 "$PROGRAM" --holidays "$closed" '2000-01-01 or next working day'
expect_answer 'Tue 2030-01-01'
expect_text out 'moved 10,958 days later; skips 7,826 holidays: 2000-01-03, '

# Every year but the last has a holiday, on a weekend so that no row lists it. Each step crosses
# nearly all of them, and only those that go forward reach 9999.
weekends=$(awk 'BEGIN {
  for (y = 0; y < 9999; y++) {
    printf "%04d-01-%02d,", y, 1 + (7 - past % 7) % 7
    past += 365 + (y % 4 == 0 && (y % 100 != 0 || y % 400 == 0))
  }
}')
across=$(awk 'BEGIN { for (i = 0; i < 2000; i++) printf " + 2608874 working days - 1 year - 2608613 working days" }')
expect_exit 0 "$PROGRAM" --holidays "$weekends" "0000-01-03 $across"
expect_answer 'Mon 0000-01-03'
expect_count 2000 'no holidays given for 9999$'
expect_count 2000 'holiday'
