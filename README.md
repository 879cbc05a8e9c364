# datecalc

A date calculator that works both ways. It adds years, months, days and working days, jumps to cut-off
dates, moves off days off, and shows each step. If you know the due date and not the date it was
counted from, it lists every start that fits.

Build it with `stet build -o datecalc`. Put an expression in quotes, to keep the shell from its `?`.

    $ ./datecalc '2027-01-31 + 1 month + 3 working days end of month'
    start               Sun 2027-01-31
      + 1 month         Sun 2027-02-28  pulled back from day 31: February 2027 has only 28 days
      + 3 working days  Wed 2027-03-03
      end of month      Wed 2027-03-31

    Answer: Wed 2027-03-31

    $ ./datecalc '? in 2027-01-01..2027-06-30 + 1 month = 2027-04-30'
    start        Tue 2027-03-30
      + 1 month  Fri 2027-04-30

    start        Wed 2027-03-31
      + 1 month  Fri 2027-04-30  pulled back from day 31: April 2027 has only 30 days

    Answer: 2 starts from 2027-01-01 to 2027-06-30 give Fri 2027-04-30
      Tue 2027-03-30
      Wed 2027-03-31

    $ ./datecalc '? in 2027 + 1 month = 2027-03-30'
    Answer: no start from 2027-01-01 to 2027-12-31 gives Tue 2027-03-30

    $ ./datecalc --holidays 2027-03-26,2027-03-29 'working days from ? in 2027 to 2027-03-31 = 3'
    from     Wed 2027-03-24
    to       Wed 2027-03-31
    measure  3 working days  skips 2 holidays: 2027-03-26, 2027-03-29

    Answer: 1 start from 2027-01-01 to 2027-12-31 gives 3 working days
      Wed 2027-03-24

    $ ./datecalc --fiscal-year-end 6 '2027-08-15 end of fiscal year + 7 years or next working day'
    start                  Sun 2027-08-15
      end of fiscal year   Fri 2028-06-30
      + 7 years            Sat 2035-06-30
      or next working day  Mon 2035-07-02  moved 2 days later

    Answer: Mon 2035-07-02

When more than ten starts in your range fit, the workings between the first and the last are left
out, and a line in their place says how many. A working is kept in if it has a pull-back that no
earlier start's working has, so an answer may have several such lines. Two pull-backs are the same
when they're in the same row, from the same day to the same date. That includes the rows of a
measure's known date and of its check. No other remark keeps a working in. Every start is still listed.

    $ ./datecalc '? in 2027-03-21..2027-04-30 end of month + 30 days = 2027-04-30'
    start           Sun 2027-03-21
      end of month  Wed 2027-03-31
      + 30 days     Fri 2027-04-30

    ... 9 workings left out

    start           Wed 2027-03-31
      end of month  Wed 2027-03-31
      + 30 days     Fri 2027-04-30

    Answer: 11 starts from 2027-03-21 to 2027-04-30 give Fri 2027-04-30
      Sun 2027-03-21
      Mon 2027-03-22
      Tue 2027-03-23
      Wed 2027-03-24
      Thu 2027-03-25
      Fri 2027-03-26
      Sat 2027-03-27
      Sun 2027-03-28
      Mon 2027-03-29
      Tue 2027-03-30
      Wed 2027-03-31

## Expressions
Dates are written YYYY-MM-DD, from 0000-01-01 to 9999-12-31. Any steps may follow a starting date,
and they apply from left to right.

| Write | To |
|-|-|
| `+ 30 days`, `- 30 days` | move by calendar days |
| `+ 2 months`, `- 2 months` | keep the day of the month, or pull it back to the last day of a month that's too short |
| `+ 7 years`, `- 7 years` | move by twelve months for each year, in one jump, so February 29, 2028 + 4 years is February 29 |
| `+ 5 working days`, `- 5 working days` | count Monday to Friday, less holidays. The date that you count from isn't counted. A step of 0 stays where it is, and on a weekend or a holiday says `not a working day` |
| `or next working day`, `or previous working day` | leave a working day alone, and move any other date to the first working day after it, or before it |
| `end of month` | jump to the month's last day |
| `end of quarter` | jump to March 31, June 30, September 30 or December 31 |
| `end of year` | jump to December 31 |
| `end of fiscal year` | jump to the last day of the month that `--fiscal-year-end` gives |
| `end of fiscal quarter` | jump to the last day of that month, or of every third month from it |
| `days from A to B` | measure, also in `working days`, `months` or `years`. A and B may each have steps. It's negative if B is earlier |
| `? in RANGE` … `= RESULT` | find a starting date, which may be A or B. The result is a date, or a number for a measure |

A range is `FIRST..LAST`, and includes both. Each end may be a year, a month or a date, and one alone
will do: `2027`, `2027-03`, `2026..2027-03-15`.

A measure in working days counts B and not A. One in months or years gives the whole months or years
that can be added to A without passing B, and the working shows the days left over. Any measure's
answer can follow `=` just as it was printed, as in `= 3 whole months` or `= -1,000 days`. The word
`whole` is only accepted in the result of a measure in months or years, before that measure's own unit.

**Swapping a measure's dates can change its size,** and not just its sign.
`months from 2027-01-31 to 2027-02-28` is 1, because January 31 + 1 month is February 28. The other
way it's 0, because February 28 - 1 month is January 28, which passes January 31. That goes for years
and working days too. February 29, 2028 to February 28, 2029 is 1 year, but 0 the other way. Friday to
Saturday is 0 working days, but Saturday to Friday is -1.

An `end of` step goes to the end of the period that holds the date, so a date that's already there
stays. `--fiscal-year-end` takes a month from 1 to 12, as in `--fiscal-year-end 6` for June, and may
be given once. A fiscal year can only end on a month's last day, which for February is the 29th in a
leap year. The option affects only the two fiscal steps, and they're refused without it.

`--holidays` takes dates separated by commas, spaces or lines, so for a file of them write
`--holidays "$(cat holidays.txt)"`. One that has no dates is refused, which catches a mistyped name
or an empty file. Leave the option out if there are no holidays. If several files are joined into one
value, a missing one can't be noticed, so give each file its own `--holidays`.

**A holiday on a weekend isn't moved, so list the days that the office is really closed.** Christmas
and Boxing Day 2027 are a Saturday and a Sunday. With `--holidays 2027-12-25,2027-12-26`, Monday the
27th is still a working day. If you close on the 27th and 28th instead, list those.

If you gave `--holidays`, a row says so when it takes a day as a working day in a year for which you
gave none. That means a day that a working-day step or measure counts, or the one that an
`or … working day` step ends on. If there are several such years, it names the earliest.

    $ ./datecalc --holidays 2027-12-24,2027-12-27 '2027-12-23 + 10 working days'
    start                Thu 2027-12-23
      + 10 working days  Mon 2028-01-10  skips 2 holidays: 2027-12-24, 2027-12-27; no holidays given for 2028

    Answer: Mon 2028-01-10

One holiday in a year is enough, even on a weekend, so **a year that's only partly listed isn't
noticed.**

The exit code is 0 for an answer, 1 if no start fits, 2 for a mistake or a step that leaves the
calendar, and 3 if the output couldn't be written.

## What's proved, and what's tested
The proofs cover the work between reading what you typed and wording the answer. Reading and wording
are only tested, as the last part says. So a rule below is about the question and the holidays as they
were read, and about which dates, counts and rows go into the answer, and not how they're spelled out.

These are proved for every kind of question, and for every date, range, list of steps and list of
holidays.

**Steps**
- Steps apply in written order, and each does what the table above says. The working has a row for
  the start and then one for each step, in order, with the date that it reached.
- A step's row says "pulled back" exactly when it moves by months or years into a month that lacks
  its day. That includes the check under a measure in months or years.
- An `end of` step gives the earliest end of that period on or after the date, and only leaves the
  calendar if there's none. Its row has no remark.
- An `or … working day` step always ends on a working day, never moves one, and never passes one. It
  only leaves the calendar if there's no working day in that direction. Its row says "moved" exactly
  when it moved.
- Every fiscal step uses the month from `--fiscal-year-end`.

**Working days and measures**
- No date from any `--holidays` counts as a working day.
- Adding or measuring working days counts exactly the weekdays that aren't holidays, even from or
  to a day off. A step of one or more lands on a working day.
- A step in working days says "not a working day" exactly when it ends on a day off.
- If you gave holidays, and a step or a measure takes a day as a working day in a year for which you
  gave none, its row's last remark names the earliest such year. No other row names one.
- The list of skipped holidays has exactly those on weekdays along the way, each once, earliest
  first. So a count of working days and its skipped holidays add up to the weekdays passed. For an
  `or … working day` step, the way includes the date that it moved from.
- If you add days, working days, months or years, and measure from where you started, you get the
  same number back. A measure in months or years is the most that fit between the two dates.

**Backward answers**
- A backward answer lists every date in the range that gives the result, and no other. It lists each
  once, earliest first. It says "no start" exactly when none fits.
- If ten starts or fewer fit, all their workings are shown. If more do, just the first, the last and
  those with a pull-back that no earlier working has are shown. They come earliest first, and each is
  the one that its start gets going forward.
- Every different pull-back, among all the starts that fit, appears in a working that's shown.
- Workings that are left out are counted where they would have stood. Those counts and the workings
  that are shown add up to the number of starts.

**Refusals and exit codes**
- There's no answer if a `--holidays` has no date in it.
- There's no answer if `--fiscal-year-end` is given twice, isn't a number from 1 to 12, or is missing
  when a step needs it.
- A question that was understood is refused exactly when the steps from a known date leave the
  calendar. The refusal picks the right date, the right step and the right end of the calendar. If
  both dates of a measure leave it, it picks the first.
- If the expression, the holidays or the fiscal year's end is refused, the command writes no answer
  and exits with 2. Otherwise it writes the answer, and exits with 0, or with 1 if no start fits.
- It exits with 3 instead exactly when the answer, or the help, couldn't be written.
- Working out the dates and counts never crashes. That isn't proved of reading, or of shortening and
  wording the answer, so the rules about what's printed assume that those finish.

**Only tested**
- **Reading** the command line, the expression and the holidays. That includes accepting all that's
  valid, missing no step or holiday, and refusing a mistake. Generated questions and files of holidays
  have to read back as they were written, and each month has to be accepted as the fiscal year's end.
  Tests also drop, add and replace each word of eight expressions, and try dates that don't exist.
  A bad entry in a generated list of holidays has to be quoted whole and alone, and the printed answer
  to a generated measure has to mean the same after `=`.
- **Wording**, which is how these are written out: each step, weekday and list of holidays; every
  count, including the number and sign of a measure's answer; what follows "pulled back" or "moved";
  the "left out" line; a backward answer's "Answer:" line; every refusal's message; the help; and the
  table's layout.

For the wording, whole answers are compared, line for line, with a model that goes a day or a month
at a time and tries every start. Its questions fall around a leap day, a century's end with and without
one, both ends of the calendar, and months drawn from all of it. Their steps count at most 14, so
longer counts are compared with one walk through all 10,000 years. It also counts working days over a
new year that begins on each day of the week, and over seven years with every choice of which have
holidays.
