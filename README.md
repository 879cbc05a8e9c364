# datecalc

A date calculator that works both ways. It adds months, days and working days and shows each step.
If you know the due date and not the date it was counted from, it lists every start that fits.

Build it with `stet build -o datecalc`. Put an expression in quotes, to keep the shell from its `?`.

    $ ./datecalc '2027-01-31 + 1 month + 3 working days end of month'
    start               Sun 2027-01-31
      + 1 month         Sun 2027-02-28  pulled back from day 31: February 2027 has only 28 days
      + 3 working days  Wed 2027-03-03
      end of month      Wed 2027-03-31

    Answer: Wed 2027-03-31

    $ ./datecalc '? in 2027-01-01..2027-06-30 + 1 month = 2027-04-30'
    start        Tue 2027-03-30
      + 1 month  Fri 2027-04-30

    start        Wed 2027-03-31
      + 1 month  Fri 2027-04-30  pulled back from day 31: April 2027 has only 30 days

    Answer: 2 starts from 2027-01-01 to 2027-06-30 give Fri 2027-04-30
      Tue 2027-03-30
      Wed 2027-03-31

    $ ./datecalc '? in 2027 + 1 month = 2027-03-30'
    Answer: no start from 2027-01-01 to 2027-12-31 gives Tue 2027-03-30

    $ ./datecalc --holidays 2027-03-26,2027-03-29 'working days from ? in 2027 to 2027-03-31 = 3'
    from     Wed 2027-03-24
    to       Wed 2027-03-31
    measure  3 working days  skips 2 holidays: 2027-03-26, 2027-03-29

    Answer: 1 start from 2027-01-01 to 2027-12-31 gives 3 working days
      Wed 2027-03-24

## Expressions
Dates are written YYYY-MM-DD, from 0000-01-01 to 9999-12-31. Any steps may follow a starting date,
and they apply from left to right.

| Write | To |
|-|-|
| `+ 30 days`, `- 30 days` | move by calendar days |
| `+ 2 months`, `- 2 months` | keep the day of the month, or pull it back to the last day of a month that's too short |
| `+ 5 working days`, `- 5 working days` | count Monday to Friday, less holidays. The date that you count from isn't counted |
| `end of month` | jump to the month's last day |
| `days from A to B` | measure, also in `working days` or `months`. A and B may each have steps. It's negative if B is earlier |
| `? in RANGE` … `= RESULT` | find a starting date, which may be A or B. The result is a date, or a number for a measure |

A range is `FIRST..LAST`, and includes both. Each end may be a year, a month or a date, and one alone
will do: `2027`, `2027-03`, `2026..2027-03-15`.

A measure in working days counts B and not A. One in months gives the whole months that can be added
to A without passing B, and the working shows the days left over.

`--holidays` takes dates separated by commas, spaces or lines, so for a file of them write
`--holidays "$(cat holidays.txt)"`.

The exit code is 0 for an answer, 1 if no start fits, 2 for a mistake or a step that leaves the
calendar, and 3 if the output couldn't be written.

## What's proved, and what's tested
These are proved for every date, range, list of steps and list of holidays:
- The backward search finds every date in the range that gives the result, and no other. It finds
  each once, earliest first.
- Steps apply in written order, and each does what the table above says.
- A step is marked as pulled back exactly when it moves by months into a month that lacks its day.
- Adding or measuring working days counts exactly the weekdays that aren't holidays. A step of one
  or more lands on such a day.
- Measuring from a date to where one step of days, working days or months landed gives that step's
  count. A measure in months is the most that fit between the two dates.

Reading the expression and the holidays, handing them to the search, and printing the working and
the answer are only tested. That includes the words "pulled back" and "no start", and the names of
skipped holidays. Generated questions are compared, line for line, with a model that goes one day at
a time and tries every start.
