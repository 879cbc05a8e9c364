# datecalc

datecalc is a command that works out dates both forward and backward. It's for people in a records
office, who often know a due date and need the date that it was counted from. It adds years, months,
days and working days, jumps to cut-off dates, moves off days off, and measures between dates. It
shows each step, so that you can check the working.

## Finding a start from a due date
Build the program in this folder, with Stet:

    stet build -o datecalc

Say that a reply is due on April 30, 2027, one month after a request arrived. To find when it arrived,
write `?` for the unknown start, the range to search, the steps, and then `=` and the due date. Put the
expression in quotes, to keep the shell from its `?`.

    $ ./datecalc '? in 2027-01-01..2027-06-30 + 1 month = 2027-04-30'
    start        Tue 2027-03-30
      + 1 month  Fri 2027-04-30

    start        Wed 2027-03-31
      + 1 month  Fri 2027-04-30  pulled back from day 31: April 2027 has only 30 days

    Answer: 2 starts from 2027-01-01 to 2027-06-30 give Fri 2027-04-30
      Tue 2027-03-30
      Wed 2027-03-31

Two starts fit, because April has no 31st. Each has its own working, and the answer lists them all.
If none fits, the answer says so.

    $ ./datecalc '? in 2027 + 1 month = 2027-03-30'
    Answer: no start from 2027-01-01 to 2027-12-31 gives Tue 2027-03-30

If you know the start, write it in place of the `?` and its range, and leave off the result.

    $ ./datecalc '2027-01-31 + 1 month + 3 working days end of month'
    start               Sun 2027-01-31
      + 1 month         Sun 2027-02-28  pulled back from day 31: February 2027 has only 28 days
      + 3 working days  Wed 2027-03-03
      end of month      Wed 2027-03-31

    Answer: Wed 2027-03-31

## Expressions
Dates are written YYYY-MM-DD, from 0000-01-01 to 9999-12-31. Any steps may follow a starting date,
and they apply from left to right.

| Write | To |
|-|-|
| `+ 30 days`, `- 30 days` | move by calendar days |
| `+ 2 months`, `- 2 months` | keep the day of the month, or pull it back to the last day of a month that's too short |
| `+ 7 years`, `- 7 years` | move by twelve months for each year, in one jump, so February 29, 2028 + 4 years is February 29 |
| `+ 5 working days`, `- 5 working days` | count Monday to Friday, less holidays. The date that you count from isn't counted, and a step of 0 stays where it is |
| `or next working day`, `or previous working day` | leave a working day alone, and move any other date to the first working day after it, or before it |
| `end of month` | jump to the month's last day |
| `end of quarter` | jump to March 31, June 30, September 30 or December 31 |
| `end of year` | jump to December 31 |
| `end of fiscal year` | jump to the last day of the month that `--fiscal-year-end` gives |
| `end of fiscal quarter` | jump to the last day of that month, or of every third month from it |

An `end of` step goes to the end of the period that holds the date, so a date that's already there
stays.

**To measure between two dates,** write `days from A to B`, or the same with `working days`, `months`
or `years`. A and B may each have steps, and the answer is negative if B is earlier. A measure in
working days counts B and not A. One in months or years gives the whole months or years that can be
added to A without passing B, and a check under it shows the days left over.

**To find a start,** write `? in RANGE` in its place, and end with `= RESULT`. A range is `FIRST..LAST`,
and includes both. Each end may be a year, a month or a date, and one alone will do, as in `2027`,
`2027-03` or `2026..2027-03-15`.

In a measure, the `?` may stand for A or for B, and the result is a number. Any measure's answer can
follow `=` just as it was printed, as in `= 3 whole months` or `= -1,000 days`. The word `whole` is
only accepted in the result of a measure in months or years, before that measure's own unit.

## Options
**`--holidays`** gives the days off besides Saturday and Sunday. Leave it out if there are none.

    $ ./datecalc --holidays 2027-03-26,2027-03-29 'working days from ? in 2027 to 2027-03-31 = 3'
    from     Wed 2027-03-24
    to       Wed 2027-03-31
    measure  3 working days  skips 2 holidays: 2027-03-26, 2027-03-29

    Answer: 1 start from 2027-01-01 to 2027-12-31 gives 3 working days
      Wed 2027-03-24

Its dates may be separated by commas, spaces or lines, so for a file of them write
`--holidays "$(cat holidays.txt)"`. You may give it more than once. One that has no dates is refused,
which catches a mistyped name or an empty file.

**`--fiscal-year-end`** gives the fiscal year's last month, from 1 to 12, and may be given once.

    $ ./datecalc --fiscal-year-end 6 '2027-08-15 end of fiscal year + 7 years or next working day'
    start                  Sun 2027-08-15
      end of fiscal year   Fri 2028-06-30
      + 7 years            Sat 2035-06-30
      or next working day  Mon 2035-07-02  moved 2 days later

    Answer: Mon 2035-07-02

A fiscal year can only end on a month's last day, which for February is the 29th in a leap year. The
option affects only the two fiscal steps, and they're refused without it.

## Reading an answer
A row of the working may end with these remarks.

| Remark | What it means |
|-|-|
| `pulled back` | The month was too short for the day. |
| `moved` | An `or … working day` step moved off a day off. |
| `skips` | These weekday holidays were passed. For an `or … working day` step, they include the date that it moved from. |
| `not a working day` | A step of 0 working days stayed on a weekend or a holiday. |
| `no holidays given for 2028` | You gave holidays, but none in that year, and the row takes a day in it as a working day. That's a day that it counts, or the one that an `or … working day` step ends on. If there are several such years, it names the earliest. |

When more than ten starts fit, every one is still listed, but the workings between the first and the
last are left out. A line such as `... 9 workings left out` stands in their place. A working is kept in
if it has a pull-back that no earlier start's working has, so an answer may have several such lines.
Two pull-backs are the same when they're in the same row, from the same day to the same date. That
includes the rows of a measure's known date and of its check.

The exit code is 0 for an answer, 1 if no start fits, 2 for a mistake or a step that leaves the
calendar, and 3 if the output couldn't be written.

## Warnings
**Only your range is searched,** and nothing says when a start just outside it fits too:
`? in 2027 + 30 days or next working day = 2027-02-01` lists January 1 and 2, but not December 31, 2026.

**A cut-off date plus months or years isn't always a cut-off date:** with `--fiscal-year-end 2`,
`2026-03-15 end of fiscal year + 1 year` gives February 28, 2028 with no remark, though that fiscal year
ends on the 29th. Add `end of month` if you mean the 29th.

**Swapping a measure's dates can change its size,** and not just its sign.
`months from 2027-01-31 to 2027-02-28` is 1, because January 31 + 1 month is February 28. The other
way it's 0, because February 28 - 1 month is January 28, which passes January 31. That goes for years
and working days too. February 29, 2028 to February 28, 2029 is 1 year, but 0 the other way. Friday to
Saturday is 0 working days, but Saturday to Friday is -1.

**A holiday on a weekend isn't moved, so list the days that the office is really closed.** Christmas
and Boxing Day 2027 are a Saturday and a Sunday. With `--holidays 2027-12-25,2027-12-26`, Monday the
27th is still a working day. If you close on the 27th and 28th instead, list those.

**A year whose holidays are only partly listed isn't noticed.** One holiday in a year, even on a
weekend, is enough to stop the remark `no holidays given`.

**A working that's left out may hold an answer's only `no holidays given`,** since no remark but a new
pull-back keeps a working in. To see any start's working, run that start forward.

**A missing file of holidays can't be noticed if several are joined into one value,** so give each file
its own `--holidays`.

## What's proved, and what's tested
The proofs cover the work between reading what you typed and wording the answer. So these rules are
about the question and the holidays as they were read, and about which dates, counts and rows go into
the answer. They hold for every date, range, list of steps and list of holidays.

- **Steps** apply in written order, each does what the table of expressions says, and each has a row
  with the date that it reached. Every fiscal step uses the month that you gave.
- **Working days** are counted exactly: every weekday that isn't one of your holidays, and no other day.
- **The remarks** `pulled back` and `no holidays given` appear exactly when the table of
  remarks says. So does `moved` on an `or … working day` step, and `not a working day` on a step in
  working days. `skips` lists just the holidays passed, each once and earliest first.
- **Measuring** agrees with adding: if you add some amount and measure from where you started, you get
  it back. A measure in months or years is the most that fit.
- **A backward answer** lists every start in the range that fits and no other, each once and earliest
  first. It says "no start" exactly when none fits.
- **Shortening** shows just the workings described above, in order, each as its start gets it going
  forward. It counts the others where they would have stood, and hides no different pull-back.
- **A question that was understood is refused** exactly when the steps from a known date leave the
  calendar, and the refusal picks the right date, step and end of the calendar.
- **There's no answer** if a `--holidays` has no date, or if `--fiscal-year-end` is given twice, isn't a
  month's number, or is missing when a step needs it.
- **The exit code** is as given above, for an answer, for a refusal of the expression or of an option's
  value, and for output that's lost.
- **Working out the dates and counts** never crashes. That isn't proved of reading, shortening or
  wording, so the rules about what's printed assume that those finish.

Two jobs are only tested.

- **Reading** the command line, the expression and the holidays is tested with generated questions and
  files, which have to read back as they were written, and with mistakes, which have to be refused.
- **Wording** covers how steps, weekdays, counts, remarks, refusals, the help and the table are written
  out. Besides fixed examples, whole answers are compared with a slow model in src/model/, which goes a
  day or a month at a time and tries every start.
