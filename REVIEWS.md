# Reviews

## 2027-01-06, at 83d6e02
No bug was found.

### What was tried
- 20,000 random questions of all five kinds, compared byte for byte, with their exit codes, against a
  separate model that tries every start. They used every step and unit, unsorted and repeated
  holidays, every fiscal month, leap days and both ends of the calendar. Some had exactly ten or
  eleven starts, and the long answers had over 5,000 "left out" lines. All agreed.
- The given cases, and the examples in README.md.
- Odd text: unquoted words, negative and huge counts, stray commas, near-miss dates and ranges, bytes
  that aren't UTF-8, and the program's own output as its input. Each was read rightly or refused.
- Holiday files with a heading, cut off in a date, or joined with no line between. All were refused.
- Output that's closed, on a full disk, or cut short partway. Each exits with 3.
- 120,000 holidays, about as many starts, 96,000 steps, and 30,000 uses of `--holidays`. Each took
  under a second.

### For the owner to decide
Each of these follows README.md and NOTES.md, but could catch a user out.

1. **The ticket's own schedule can still print 2,197 lines.** A working with a pull-back is never
   left out, even if it's the same pull-back each time (the open question in NOTES.md). So
   `--fiscal-year-end 2 '? in 2027..2028 end of fiscal year + 7 years or previous working day = 2035-02-28'`
   shows all 366 workings. It doesn't take a February year end:
   `? in 2027 end of quarter + 1 month = 2027-04-30` shows all 90, and
   `years from 2028-02-29 to ? in 2027..2030 = 1` all 365. Should each different pull-back be shown
   just once?
2. **Nothing warns when a count runs past the holidays that were given.**
   `--holidays 2027-12-24,2027-12-27 '2027-12-23 + 10 working days'` gives Mon 2028-01-10, and takes
   2028 to have no holidays. Last year's file, or one cut off at the end of a line, gives a due date
   that may be too early. Should the answer say so when it counts in a year that has none listed?
3. **A cut-off date plus years or months isn't always a cut-off date.**
   `--fiscal-year-end 2 '2026-03-15 end of fiscal year + 1 year'` gives Mon 2028-02-28, with no remark,
   though that fiscal year ends on the 29th. Adding `end of month` gives the 29th. Is the 28th what
   your schedules mean?
