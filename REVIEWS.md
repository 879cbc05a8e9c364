# Reviews
The owner has since decided all seven questions below. Items 3 and 5 need no change, and README.md has
the rules that came of the others.

## 2027-01-06, at 83d6e02
No bug was found.

### What was tried
- 20,000 random questions of all five kinds, compared byte for byte, with their exit codes, against a
  separate model that tries every start. They used every step and unit, unsorted and repeated
  holidays, every fiscal month, leap days and both ends of the calendar. Some had exactly ten or
  eleven starts, and the long answers had over 5,000 "left out" lines. All agreed.
- The given cases, and the examples in README.md.
- Odd text: unquoted words, negative and huge counts, stray commas, near-miss dates and ranges, bytes
  that aren't UTF-8, and the program's own output as its input. Each was read rightly or refused.
- Holiday files with a heading, cut off in a date, or joined with no line between. All were refused.
- Output that's closed, on a full disk, or cut short partway. Each exits with 3.
- 120,000 holidays, about as many starts, 96,000 steps, and 30,000 uses of `--holidays`. Each took
  under a second.

### For the owner to decide
Each of these follows README.md and NOTES.md, but could catch a user out.

1. **The ticket's own schedule can still print 2,197 lines.** A working with a pull-back is never
   left out, even if it's the same pull-back each time (the open question in NOTES.md). So
   `--fiscal-year-end 2 '? in 2027..2028 end of fiscal year + 7 years or previous working day = 2035-02-28'`
   shows all 366 workings. It doesn't take a February year end:
   `? in 2027 end of quarter + 1 month = 2027-04-30` shows all 90, and
   `years from 2028-02-29 to ? in 2027..2030 = 1` all 365. Should each different pull-back be shown
   just once?
2. **Nothing warns when a count runs past the holidays that were given.**
   `--holidays 2027-12-24,2027-12-27 '2027-12-23 + 10 working days'` gives Mon 2028-01-10, and takes
   2028 to have no holidays. Last year's file, or one cut off at the end of a line, gives a due date
   that may be too early. Should the answer say so when it counts in a year that has none listed?
3. **A cut-off date plus years or months isn't always a cut-off date.**
   `--fiscal-year-end 2 '2026-03-15 end of fiscal year + 1 year'` gives Mon 2028-02-28, with no remark,
   though that fiscal year ends on the 29th. Adding `end of month` gives the 29th. Is the 28th what
   your schedules mean?

## 2027-01-06, at a09bc23
No bug was found. This second review looked where the one above didn't.

### What was tried
- Every date from 0001-01-01 to 9999-12-31, a day at a time, with its weekday, against Python's
  calendar, and the leap day and the end of the year 0000 by hand. All agreed.
- Every pattern of digits and dashes up to 11 long, as a start, a range and a holiday, and days and
  months that don't exist. Only real dates, months and years were accepted.
- 327 characters, including every control character, Unicode space and dash, in eight places in the
  holidays and the expression. None was misread, and each refusal was one line with no control
  character in it.
- Options that were misspelled, joined by `=`, put after or inside the expression, put after `--`, or
  left without a value, and holidays whose quotes were forgotten. Each was read rightly or refused.
- Holiday files in UTF-16, with CR alone, and with quotes, names, times, comments, ranges or a
  spreadsheet's day numbers. Each was read rightly or refused.
- A 5 MB answer sent to a terminal, to a reader that waited 12 seconds, to a non-blocking pipe, and by
  eight runs at once to one file. It arrived whole, and also after a stop and resume, and with another
  time zone, locale or width. A run that's interrupted partway ends by its signal, not with 0.
- Many steps and many starts together. 365 starts of 96,000 steps took 2 seconds and 2.9 GB, though
  only two workings are shown. With 100 steps it's 26 MB, so no real question comes near that.
- The gaps that README.md and NOTES.md name. A missing file among several that are joined goes
  unnoticed, as the owner has already accepted. Those that could hurt are below.

### For the owner to decide
The three above still stand. These also follow the spec, README.md and NOTES.md.

4. **A holiday on a weekend is dropped without a word.** Christmas and Boxing Day 2027 are a Saturday
   and a Sunday. `--holidays 2027-12-25,2027-12-26 '2027-11-25 + 30 days or next working day'` gives
   Mon 2027-12-27, and names no holiday. An office that closes on the 27th and 28th instead has to list
   those, and then gets Wed 2027-12-29. Only NOTES.md says so. Should README.md and the help say to list
   the days that the office is really closed?
5. **Nothing says when the range cuts through the starts that fit.**
   `? in 2027 + 30 days or next working day = 2027-02-01` lists January 1 and 2, but 2026-12-31 fits
   too. Someone who guessed the year could take the list for all the starts there are. Should the
   answer say when the day just outside the range also fits?
6. **Swapping a measure's dates can change its size, as well as its sign.**
   `months from 2027-01-31 to 2027-02-28` is 1, but `months from 2027-02-28 to 2027-01-31` is 0.
   Likewise February 29, 2028 to February 28, 2029 is 1 year, but 0 the other way. That follows from
   measuring agreeing with adding, but NOTES.md shows it only for working days, and README.md not at
   all. Should README.md warn of it?
7. **`+ 0 working days` can give a due date on a day off.**
   `--holidays 2027-03-26 '2027-03-26 + 0 working days'` gives that holiday, with no remark. Adding
   `or next working day` gives Mon 2027-03-29. Should the row say that it isn't a working day?
