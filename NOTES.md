# Notes

## Rules that must always hold
1. A backward answer lists under "Answer:" every date in my range that gives my result when run
   forward, once each, and no other, however many workings are left out. It says so if none does.
2. The workings that are shown come earliest first, and each is exactly the one that its start gets
   going forward. With those that are counted as left out, they add up to the number of starts.
3. Steps apply in the order that I wrote them, and each is shown.
4. Whenever a short month pulls a day back, the working says so, going forward or backward. Every
   different pull-back, among all the starts that fit, appears in a working that's shown.
5. Counting working days never counts, or lands on, a weekend or a holiday, and skips no other day.
   A step of 0 that stays on one says `not a working day`.
6. An `or … working day` step always ends on a working day, never moves one, and never passes one.
7. If I gave holidays, no row takes a day as a working day in a year for which I gave none, without
   saying so. No other row says so.
8. An `end of` step gives the earliest end of that period on or after the date.
9. A fiscal step only ever uses the month that I gave. If I gave none, there's no answer, wherever
   the step stands.
10. Measuring agrees with adding: if I add some days, working days, months or years, and measure from
    where I started, I get the same number back.
11. I can put any measure's answer after `=` just as it was printed, and it means the same amount.
12. A date that doesn't exist, an expression that isn't understood, or a `--holidays` that holds no
    date is refused, and never guessed at.
13. When a measure is refused for leaving the calendar, the date and the step that it names really do
    leave it.

## Other rules
Reading
- Words may be in either case, and a unit may be singular or plural whatever its count.
- A number may group its thousands with commas, as answers do. Any other comma in it is refused.
- A `-` step needs a space between it and a date, or its dash is read as part of the date.
- Only one date of a measure may be unknown.
- `--fiscal-year-end` is one or two digits, so `06` is June, but `006`, `+6` and `June` are refused.
  A bad value is refused even if no step uses it, and so is a second one, even if it's the same.
- No country's holidays are built in.
- Each `--holidays` is a list of its own. It may end with a comma, but not begin with one.
- Among the holidays, a byte-order mark counts as a space, since spreadsheets begin files with one.

The working
- A step of `- 0 days` is shown as `+ 0 days`, and likewise in the other units.
- An `end of` step has no remark, and ignores weekends and holidays.
- The row of an `or … working day` step that moved says how many calendar days, later or earlier.
  Any holidays that a row skips come next, and `no holidays given` comes last.
- A step or a measure of 0 working days counts no day, so it never says `no holidays given`.
- Each run of workings that's left out has its own line, even a run of one: `... 1 working left out`.

Refusals
- A mistake among the holidays quotes the first bad entry, from its start to the next comma, space or
  line, and a stray comma as `","`. A mistake in the expression quotes the rest of the expression.
- A start whose steps leave the years 0000 to 9999 has no result, even if later steps would come
  back. Going forward that's an error, and going backward it's a start that doesn't fit. If it's
  the known date of a backward measure, that's an error too.
- A measure that leaves the calendar names the "from" or the "to" date, and numbers the step among
  that date's own. If both leave, it names "from".
