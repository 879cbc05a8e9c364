#!/bin/sh
# Tests the output and exit codes of the built program, $PROGRAM. It runs in an empty folder.
set -eu
. "$(dirname "$0")/expect.sh"

expect_exit 0 "$PROGRAM" '2027-01-31 + 1 month'
expect_text out 'pulled back from day 31'
expect_text out 'Answer: Sun 2027-02-28'

expect_exit 1 "$PROGRAM" '? in 2027 + 1 month = 2027-03-30'
expect_text out 'Answer: no start'

# Standard output is open only for reading, so the answer can't be written.
expect_exit 3 sh -c '"$PROGRAM" 2027-01-31 1< /dev/null'
expect_text err 'the output was lost'

expect_exit 2 "$PROGRAM" 2027-02-30
expect_text err 'no such date'

expect_exit 2 "$PROGRAM"

expect_exit 0 "$PROGRAM" --help
expect_text out usage

expect_exit 3 sh -c '"$PROGRAM" --help 1< /dev/null'
expect_text err 'the output was lost'

# A spreadsheet's "CSV UTF-8" begins with a byte-order mark, and ends its lines with CR LF.
printf '\357\273\2772027-03-26\r\n2027-03-29\r\n' > holidays.txt
expect_exit 0 "$PROGRAM" --holidays "$(cat holidays.txt)" '2027-03-25 + 1 working day'
expect_text out 'Answer: Tue 2027-03-30'

# If the file's name is mistyped, the shell passes an empty value.
expect_exit 2 "$PROGRAM" --holidays "$(cat holydays.txt 2> /dev/null)" '2027-03-24 + 3 working days'
expect_text err 'no dates were given'
