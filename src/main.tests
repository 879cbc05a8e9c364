// These tests run the real main on a simulated machine.
import time { Date }
import server/scenarios { CommandResult, run_command, start_command }
import ./steps { Unit }
import ./workdays { Direction }

fn expect_run(arguments: Str, wanted: CommandResult) {
  scenarios.run(main, autostart: false, () => { expect run_command(arguments) == wanted })
}

fn expect_output(arguments: Str, lines: Str) {
  expect_run(arguments, CommandResult { stdout: "{lines}\n" })
}

// Expects `lines`, and under them a list of every date from `first` to `last`.
fn expect_listing(arguments: Str, lines: Str, first: Str, last: Str) {
  (some(from), some(to)) = (Date.parse(first), Date.parse(last)) else panic("both are dates")
  weekdays = ["Mon", "Tue", "Wed", "Thu", "Fri", "Sat", "Sun"]
  starts = from.through(to).map(start => "\n  {weekdays[start.weekday() - 1]} {start}")
  expect_output(arguments, lines + starts.join(""))
}

fn expect_refusal(arguments: Str, message: Str) {
  expect_run(arguments, CommandResult { exit_code: 2, stderr: "datecalc: {message}\n" })
}

test "each step is shown, and so is a day that's pulled back" with scenarios {
  expect_output(
    "'2027-01-31 + 1 month - 10 days + 1 month end of month'",
    """
      start           Sun 2027-01-31
        + 1 month     Sun 2027-02-28  pulled back from day 31: February 2027 has only 28 days
        - 10 days     Thu 2027-02-18
        + 1 month     Thu 2027-03-18
        end of month  Wed 2027-03-31

      Answer: Wed 2027-03-31
      """,
  )
}

test "an expression may be given as separate words" with scenarios {
  expect_output(
    "2027-03-01 -1 day - 2 days",
    """
      start       Mon 2027-03-01
        - 1 day   Sun 2027-02-28
        - 2 days  Fri 2027-02-26

      Answer: Fri 2027-02-26
      """,
  )
}

test "a mistake is refused" with scenarios {
  expect_refusal("2027-02-30 + 1 day", "there is no such date as 2027-02-30")
}

test "a step past the calendar is named" with scenarios {
  message = "step 2 (+ 1 day) goes past 9999-12-31, where the calendar stops"
  expect_refusal("9999-12-01 end of month + 1 day", message)
}

test "a step before the calendar is named" with scenarios {
  message = "step 1 (- 1 month) goes past 0000-01-01, where the calendar stops"
  expect_refusal("0000-01-31 - 1 month", message)
}

test "a measure names the date whose step left the calendar" with scenarios {
  (arguments, named) = each(
    (
      "days from 2027-01-01 + 1 day to 9999-12-31 + 1 day",
      `step 1 (+ 1 day) of the "to" date goes past 9999-12-31`,
    ),
    (
      "days from 9999-12-31 + 1 day to 2027-01-01 + 1 day",
      `step 1 (+ 1 day) of the "from" date goes past 9999-12-31`,
    ),
    (
      "days from 9999-12-30 + 1 day + 1 day to 0000-01-01 - 1 day",
      `step 2 (+ 1 day) of the "from" date goes past 9999-12-31`,
    ),
    (
      "days from 0000-01-15 end of month - 1 month to ? in 2027 = 5",
      `step 2 (- 1 month) of the "from" date goes past 0000-01-01`,
    ),
    (
      "days from ? in 9999-12 + 1 month to 0000-01-01 - 1 day = 5",
      `step 1 (- 1 day) of the "to" date goes past 0000-01-01`,
    ),
  )

  expect_refusal("'{arguments}'", "{named}, where the calendar stops")
}

test "working days skip the weekend" with scenarios {
  expect_output(
    "'2027-01-08 + 1 working day'",
    """
      start              Fri 2027-01-08
        + 1 working day  Mon 2027-01-11

      Answer: Mon 2027-01-11
      """,
  )
}

test "the holidays that working days skip are named" with scenarios {
  holidays = "--holidays 2027-03-29,2027-03-27 --holidays 2027-03-26"
  expect_output(
    "{holidays} '2027-03-25 + 1 working day + 1 day - 2 working days - 1 working day'",
    """
      start               Thu 2027-03-25
        + 1 working day   Tue 2027-03-30  skips 2 holidays: 2027-03-26, 2027-03-29
        + 1 day           Wed 2027-03-31
        - 2 working days  Thu 2027-03-25  skips 2 holidays: 2027-03-26, 2027-03-29
        - 1 working day   Wed 2027-03-24

      Answer: Wed 2027-03-24
      """,
  )
}

test "a holiday that doesn't exist is refused" with scenarios {
  expect_refusal(
    "--holidays 2027-04-31 2027-01-01",
    "--holidays: there is no such date as 2027-04-31",
  )
}

test "a mistake among the holidays quotes only the bad entry" with scenarios {
  holidays = "2027-01-01\r\n26/03/2027\r\n2027-03-29\r\n2027-05-03"
  expect_refusal(
    "--holidays '{holidays}' '2027-03-24 + 3 working days'",
    `--holidays: expected a date, written as YYYY-MM-DD, at "26/03/2027"`,
  )
}

test "a --holidays with no dates is refused, whatever else is given" with scenarios {
  arguments = each(
    "--holidays '' '2027-03-24 + 3 working days'",
    "--holidays 2027-03-26 --holidays '\u{feff} \r\n' '2027-03-24 + 3 working days'",
    "--holidays= --holidays 2027-03-26 '2027-03-24 + 3 days'",
  )

  expect_refusal(
    arguments,
    "--holidays: no dates were given; leave the option out if there are no holidays",
  )
}

test "a --holidays with only a comma is refused, even after one with dates" with scenarios {
  expect_refusal(
    "--holidays 2027-03-26 --holidays , '2027-03-24 + 3 working days'",
    `--holidays: expected a date, written as YYYY-MM-DD, at ","`,
  )
}

test "the holidays may all fall on weekends" with scenarios {
  expect_output(
    "--holidays 2027-03-27 '2027-03-24 + 3 working days'",
    """
      start               Wed 2027-03-24
        + 3 working days  Mon 2027-03-29

      Answer: Mon 2027-03-29
      """,
  )
}

test "a count that runs into a year with no holidays says so" with scenarios {
  expect_output(
    "--holidays 2027-12-24,2027-12-27 '2027-12-23 + 10 working days'",
    """
      start                Thu 2027-12-23
        + 10 working days  Mon 2028-01-10  skips 2 holidays: 2027-12-24, 2027-12-27; no holidays given for 2028

      Answer: Mon 2028-01-10
      """,
  )
}

test "a weekend holiday covers its year, and days that aren't counted need none" with scenarios {
  expect_output(
    "--holidays 2027-12-25 'working days from 2026-12-31 to 2028-01-02'",
    """
      from     Thu 2026-12-31
      to       Sun 2028-01-02
      measure  261 working days

      Answer: 261 working days
      """,
  )
}

test "each row names its own earliest year with no holidays, after its other remarks"
    with scenarios {
  expect_output(
    "--holidays 2027-03-26 --fiscal-year-end 6 'working days from 2027-08-15 end of fiscal year + 7 years or next working day to 2026-12-31 or previous working day'",
    """
      from                       Sun 2027-08-15
        end of fiscal year       Fri 2028-06-30
        + 7 years                Sat 2035-06-30
        or next working day      Mon 2035-07-02       moved 2 days later; no holidays given for 2035
      to                         Thu 2026-12-31
        or previous working day  Thu 2026-12-31       no holidays given for 2026
      measure                    -2,216 working days  skips 1 holiday: 2027-03-26; no holidays given for 2026

      Answer: -2,216 working days
      """,
  )
}

test "a step of 0 working days says when it stays on a day off" with scenarios {
  expect_output(
    "--holidays 2027-03-26 '2027-03-26 + 0 working days + 1 day + 0 working days or next working day + 0 working days'",
    """
      start                  Fri 2027-03-26
        + 0 working days     Fri 2027-03-26  not a working day
        + 1 day              Sat 2027-03-27
        + 0 working days     Sat 2027-03-27  not a working day
        or next working day  Mon 2027-03-29  moved 2 days later
        + 0 working days     Mon 2027-03-29

      Answer: Mon 2027-03-29
      """,
  )
}

test "a measure of 0 working days has no remark, even on a day off" with scenarios {
  expect_output(
    "--holidays 2027-03-26 'working days from 2027-03-26 to 2027-03-27'",
    """
      from     Fri 2027-03-26
      to       Sat 2027-03-27
      measure  0 working days

      Answer: 0 working days
      """,
  )
}

test "a measure shows the steps of both dates, and the holidays between them" with scenarios {
  expect_output(
    "--holidays 2027-01-01 'working days from 2026-12-01 end of month to 2027-01-08'",
    """
      from            Tue 2026-12-01
        end of month  Thu 2026-12-31
      to              Fri 2027-01-08
      measure         5 working days  skips 1 holiday: 2027-01-01

      Answer: 5 working days
      """,
  )
}

test "a measure in months shows a day that's pulled back, and the days left over" with scenarios {
  expect_output(
    "months from 2027-03-31 to 2027-02-20",
    """
      from         Wed 2027-03-31
      to           Sat 2027-02-20
      measure      -1 whole month
      check        Wed 2027-03-31
        - 1 month  Sun 2027-02-28  pulled back from day 31: February 2027 has only 28 days
        - 8 days   Sat 2027-02-20

      Answer: -1 whole month
      """,
  )
}

test "going backward, each start is listed with its working" with scenarios {
  expect_output(
    "'? in 2027 + 1 month + 1 day = 2027-05-01'",
    """
      start        Tue 2027-03-30
        + 1 month  Fri 2027-04-30
        + 1 day    Sat 2027-05-01

      start        Wed 2027-03-31
        + 1 month  Fri 2027-04-30  pulled back from day 31: April 2027 has only 30 days
        + 1 day    Sat 2027-05-01

      Answer: 2 starts from 2027-01-01 to 2027-12-31 give Sat 2027-05-01
        Tue 2027-03-30
        Wed 2027-03-31
      """,
  )
}

test "if no start fits, it says so and exits with 1" with scenarios {
  stdout = "Answer: no start from 2027-01-01 to 2027-12-31 gives Tue 2027-03-30\n"
  expect_run("'? in 2027 + 1 month = 2027-03-30'", CommandResult { exit_code: 1, stdout })
}

test "the first date of a measure can be unknown" with scenarios {
  expect_output(
    "'days from ? in 2027-03-31..2027-12 - 1 month to 2027-03-02 - 1 day = 1'",
    """
      from         Wed 2027-03-31
        - 1 month  Sun 2027-02-28  pulled back from day 31: February 2027 has only 28 days
      to           Tue 2027-03-02
        - 1 day    Mon 2027-03-01
      measure      1 day

      Answer: 1 start from 2027-03-31 to 2027-12-31 gives 1 day
        Wed 2027-03-31
      """,
  )
}

test "the second date of a measure can be unknown" with scenarios {
  expect_output(
    "'working days from 2027-01-11 to ? in 2027 = -1'",
    """
      from     Mon 2027-01-11
      to       Fri 2027-01-08
      measure  -1 working day

      Answer: 1 start from 2027-01-01 to 2027-12-31 gives -1 working day
        Fri 2027-01-08
      """,
  )
}

test "the result of a measure in months may say whole months" with scenarios {
  expect_output(
    "'months from ? in 2027-01-31..2027-02-05 to 2027-04-30 = 3 whole months'",
    """
      from          Sun 2027-01-31
      to            Fri 2027-04-30
      measure       3 whole months
      check         Sun 2027-01-31
        + 3 months  Fri 2027-04-30  pulled back from day 31: April 2027 has only 30 days

      Answer: 1 start from 2027-01-31 to 2027-02-05 gives 3 whole months
        Sun 2027-01-31
      """,
  )
}

test "a step may not say whole months" with scenarios {
  expect_refusal(
    "'2027-01-31 + 3 whole months'",
    `expected days, working days, months or years, at "whole months"`,
  )
}

test "a measure in years is checked like one in months" with scenarios {
  expect_output(
    "'years from 2028-02-29 to 2035-03-02'",
    """
      from         Tue 2028-02-29
      to           Fri 2035-03-02
      measure      7 whole years
      check        Tue 2028-02-29
        + 7 years  Wed 2035-02-28  pulled back from day 29: February 2035 has only 28 days
        + 2 days   Fri 2035-03-02

      Answer: 7 whole years
      """,
  )
}

test "a measure in years can be solved backward" with scenarios {
  expect_output(
    "'years from ? in 2028-02-28..2028-03-01 to 2029-02-28 = 1 whole year'",
    """
      from        Mon 2028-02-28
      to          Wed 2029-02-28
      measure     1 whole year
      check       Mon 2028-02-28
        + 1 year  Wed 2029-02-28

      from        Tue 2028-02-29
      to          Wed 2029-02-28
      measure     1 whole year
      check       Tue 2028-02-29
        + 1 year  Wed 2029-02-28  pulled back from day 29: February 2029 has only 28 days

      Answer: 2 starts from 2028-02-28 to 2028-03-01 give 1 whole year
        Mon 2028-02-28
        Tue 2028-02-29
      """,
  )
}

test "the largest count of years is refused from a date, and fits no start" with scenarios {
  (sign, edge) = each(("+", "9999-12-31"), ("-", "0000-01-01"))
  step = "{sign} 9,223,372,036,854,775,807 years"
  expect_refusal(
    "'2027-01-01 {step}'",
    "step 1 ({step}) goes past {edge}, where the calendar stops",
  )

  stdout = "Answer: no start from 0000-01-01 to 9999-12-31 gives Fri 2027-01-01\n"
  expect_run("'? in 0000..9999 {step} = 2027-01-01'", CommandResult { exit_code: 1, stdout })
}

test "a cut-off date has no remark, and may be a day off" with scenarios {
  expect_output(
    "--holidays 2028-03-31 '2028-02-29 end of quarter end of year'",
    """
      start             Tue 2028-02-29
        end of quarter  Fri 2028-03-31
        end of year     Sun 2028-12-31

      Answer: Sun 2028-12-31
      """,
  )
}

test "a fiscal step without --fiscal-year-end is refused, wherever it stands" with scenarios {
  arguments = each(
    "2027-08-15 end of fiscal year + 7 years",
    "9999-12-31 + 1 day end of fiscal quarter",
    "? in 9999 + 1 year end of fiscal year = 2027-12-31",
    "days from 2027-01-01 end of fiscal quarter to ? in 2027 = 5",
    "years from 2027-01-01 to ? in 2027 end of fiscal year = 5",
  )

  expect_refusal(
    "'{arguments}'",
    "a fiscal step needs the year's last month, as in --fiscal-year-end 6 for June",
  )
}

test "a bad or second --fiscal-year-end is refused, even if no step uses it" with scenarios {
  (options, mistake) = each(
    ("--fiscal-year-end 13", `: expected a month from 1 to 12, at "13"`),
    ("--fiscal-year-end -6", `: expected a month from 1 to 12, at "-6"`),
    ("--fiscal-year-end ''", `: expected a month from 1 to 12, at ""`),
    ("--fiscal-year-end=", `: expected a month from 1 to 12, at ""`),
    ("--fiscal-year-end", " needs a value after it: MONTH (see --help)"),
    ("--fiscal-year-end 6 --fiscal-year-end 6", " was given twice"),
    ("--fiscal-year-end= --fiscal-year-end=6", " was given twice"),
  )

  expect_refusal("2027-01-01 {options}", "--fiscal-year-end{mistake}")
}

test "--fiscal-year-end affects only the fiscal steps" with scenarios {
  expect_output(
    "--fiscal-year-end 02 '2027-01-15 end of quarter end of fiscal quarter end of year end of fiscal year'",
    """
      start                    Fri 2027-01-15
        end of quarter         Wed 2027-03-31
        end of fiscal quarter  Mon 2027-05-31
        end of year            Fri 2027-12-31
        end of fiscal year     Tue 2028-02-29

      Answer: Tue 2028-02-29
      """,
  )
}

test "a fiscal year that ends after the calendar is refused" with scenarios {
  expect_refusal(
    "--fiscal-year-end 6 'days from 2027-01-01 to 9999-07-01 end of fiscal year'",
    `step 1 (end of fiscal year) of the "to" date goes past 9999-12-31, where the calendar stops`,
  )
}

test "a move off a day off says how far, and names the holiday that it left" with scenarios {
  expect_output(
    "--holidays 2027-03-26,2027-03-29 '2027-02-24 + 30 days or next working day'",
    """
      start                  Wed 2027-02-24
        + 30 days            Fri 2027-03-26
        or next working day  Tue 2027-03-30  moved 4 days later; skips 2 holidays: 2027-03-26, 2027-03-29

      Answer: Tue 2027-03-30
      """,
  )
}

test "going backward from a Monday, the starts that met the weekend are listed too" with scenarios {
  expect_output(
    "'? in 2027-01-01..2027-12-31 + 30 days or next working day = 2027-05-03'",
    """
      start                  Thu 2027-04-01
        + 30 days            Sat 2027-05-01
        or next working day  Mon 2027-05-03  moved 2 days later

      start                  Fri 2027-04-02
        + 30 days            Sun 2027-05-02
        or next working day  Mon 2027-05-03  moved 1 day later

      start                  Sat 2027-04-03
        + 30 days            Mon 2027-05-03
        or next working day  Mon 2027-05-03

      Answer: 3 starts from 2027-01-01 to 2027-12-31 give Mon 2027-05-03
        Thu 2027-04-01
        Fri 2027-04-02
        Sat 2027-04-03
      """,
  )
}

test "cut-off dates and moves off a day off apply in written order" with scenarios {
  fiscal = "end of fiscal quarter or previous working day"
  expect_output(
    "--fiscal-year-end 4 '2027-05-15 {fiscal} end of quarter or next working day end of year'",
    """
      start                      Sat 2027-05-15
        end of fiscal quarter    Sat 2027-07-31
        or previous working day  Fri 2027-07-30  moved 1 day earlier
        end of quarter           Thu 2027-09-30
        or next working day      Thu 2027-09-30
        end of year              Fri 2027-12-31

      Answer: Fri 2027-12-31
      """,
  )
}

test "seven years from the end of the fiscal year can be solved backward" with scenarios {
  schedule = "end of fiscal year + 7 years or previous working day"
  expect_output(
    "--fiscal-year-end 6 '? in 2027-06-29..2027-07-02 {schedule} = 2035-06-29'",
    """
      start                      Thu 2027-07-01
        end of fiscal year       Fri 2028-06-30
        + 7 years                Sat 2035-06-30
        or previous working day  Fri 2035-06-29  moved 1 day earlier

      start                      Fri 2027-07-02
        end of fiscal year       Fri 2028-06-30
        + 7 years                Sat 2035-06-30
        or previous working day  Fri 2035-06-29  moved 1 day earlier

      Answer: 2 starts from 2027-06-29 to 2027-07-02 give Fri 2035-06-29
        Thu 2027-07-01
        Fri 2027-07-02
      """,
  )
}

test "a long answer shows its first and last workings, and lists every start" with scenarios {
  expect_listing(
    "'? in 2027-01-01..2027-12-31 end of month = 2027-01-31'",
    """
      start           Fri 2027-01-01
        end of month  Sun 2027-01-31

      ... 29 workings left out

      start           Sun 2027-01-31
        end of month  Sun 2027-01-31

      Answer: 31 starts from 2027-01-01 to 2027-12-31 give Sun 2027-01-31
      """,
    first: "2027-01-01",
    last: "2027-01-31",
  )
}

test "ten starts in range all have their workings, though more fit outside it" with scenarios {
  expect_listing(
    "'? in 2027-03-22..2027-04-30 end of month + 30 days = 2027-04-30'",
    """
      start           Mon 2027-03-22
        end of month  Wed 2027-03-31
        + 30 days     Fri 2027-04-30

      start           Tue 2027-03-23
        end of month  Wed 2027-03-31
        + 30 days     Fri 2027-04-30

      start           Wed 2027-03-24
        end of month  Wed 2027-03-31
        + 30 days     Fri 2027-04-30

      start           Thu 2027-03-25
        end of month  Wed 2027-03-31
        + 30 days     Fri 2027-04-30

      start           Fri 2027-03-26
        end of month  Wed 2027-03-31
        + 30 days     Fri 2027-04-30

      start           Sat 2027-03-27
        end of month  Wed 2027-03-31
        + 30 days     Fri 2027-04-30

      start           Sun 2027-03-28
        end of month  Wed 2027-03-31
        + 30 days     Fri 2027-04-30

      start           Mon 2027-03-29
        end of month  Wed 2027-03-31
        + 30 days     Fri 2027-04-30

      start           Tue 2027-03-30
        end of month  Wed 2027-03-31
        + 30 days     Fri 2027-04-30

      start           Wed 2027-03-31
        end of month  Wed 2027-03-31
        + 30 days     Fri 2027-04-30

      Answer: 10 starts from 2027-03-22 to 2027-04-30 give Fri 2027-04-30
      """,
    first: "2027-03-22",
    last: "2027-03-31",
  )
}

test "eleven starts are enough to shorten an answer" with scenarios {
  expect_listing(
    "'? in 2027-03-21..2027-04-30 end of month + 30 days = 2027-04-30'",
    """
      start           Sun 2027-03-21
        end of month  Wed 2027-03-31
        + 30 days     Fri 2027-04-30

      ... 9 workings left out

      start           Wed 2027-03-31
        end of month  Wed 2027-03-31
        + 30 days     Fri 2027-04-30

      Answer: 11 starts from 2027-03-21 to 2027-04-30 give Fri 2027-04-30
      """,
    first: "2027-03-21",
    last: "2027-03-31",
  )
}

test "a move off a day off doesn't keep a working in" with scenarios {
  expect_listing(
    "--fiscal-year-end 6 '? in 2027-01-01..2027-07-14 end of fiscal year + 7 years or previous working day = 2035-06-29'",
    """
      start                      Thu 2027-07-01
        end of fiscal year       Fri 2028-06-30
        + 7 years                Sat 2035-06-30
        or previous working day  Fri 2035-06-29  moved 1 day earlier

      ... 12 workings left out

      start                      Wed 2027-07-14
        end of fiscal year       Fri 2028-06-30
        + 7 years                Sat 2035-06-30
        or previous working day  Fri 2035-06-29  moved 1 day earlier

      Answer: 14 starts from 2027-01-01 to 2027-07-14 give Fri 2035-06-29
      """,
    first: "2027-07-01",
    last: "2027-07-14",
  )
}

test "a measure from an unknown date is shortened, though it skips holidays" with scenarios {
  expect_listing(
    "--holidays 2027-03-26,2027-03-29 'working days from ? in 2027-01-01..2027-12-31 end of month to 2027-03-31 = 21 working days'",
    """
      from            Mon 2027-02-01
        end of month  Sun 2027-02-28
      to              Wed 2027-03-31
      measure         21 working days  skips 2 holidays: 2027-03-26, 2027-03-29

      ... 26 workings left out

      from            Sun 2027-02-28
        end of month  Sun 2027-02-28
      to              Wed 2027-03-31
      measure         21 working days  skips 2 holidays: 2027-03-26, 2027-03-29

      Answer: 28 starts from 2027-01-01 to 2027-12-31 give 21 working days
      """,
    first: "2027-02-01",
    last: "2027-02-28",
  )
}

test "a measure to an unknown date is shortened" with scenarios {
  expect_listing(
    "'months from 2027-01-15 to ? in 2027-01-01..2027-12-31 = 3 whole months'",
    """
      from          Fri 2027-01-15
      to            Thu 2027-04-15
      measure       3 whole months
      check         Fri 2027-01-15
        + 3 months  Thu 2027-04-15

      ... 28 workings left out

      from          Fri 2027-01-15
      to            Fri 2027-05-14
      measure       3 whole months
      check         Fri 2027-01-15
        + 3 months  Thu 2027-04-15
        + 29 days   Fri 2027-05-14

      Answer: 30 starts from 2027-01-01 to 2027-12-31 give 3 whole months
      """,
    first: "2027-04-15",
    last: "2027-05-14",
  )
}

test "the only working with a day that's pulled back isn't left out" with scenarios {
  expect_listing(
    "'? in 2027-03-20..2027-04-02 + 1 month end of quarter = 2027-06-30'",
    """
      start             Sat 2027-03-20
        + 1 month       Tue 2027-04-20
        end of quarter  Wed 2027-06-30

      ... 10 workings left out

      start             Wed 2027-03-31
        + 1 month       Fri 2027-04-30  pulled back from day 31: April 2027 has only 30 days
        end of quarter  Wed 2027-06-30

      ... 1 working left out

      start             Fri 2027-04-02
        + 1 month       Sun 2027-05-02
        end of quarter  Wed 2027-06-30

      Answer: 14 starts from 2027-03-20 to 2027-04-02 give Wed 2027-06-30
      """,
    first: "2027-03-20",
    last: "2027-04-02",
  )
}

test "a pull-back that every start shares doesn't keep them all in" with scenarios {
  expect_listing(
    "'? in 2027-01-01..2027-12-31 end of quarter + 1 month = 2027-04-30'",
    """
      start             Fri 2027-01-01
        end of quarter  Wed 2027-03-31
        + 1 month       Fri 2027-04-30  pulled back from day 31: April 2027 has only 30 days

      ... 88 workings left out

      start             Wed 2027-03-31
        end of quarter  Wed 2027-03-31
        + 1 month       Fri 2027-04-30  pulled back from day 31: April 2027 has only 30 days

      Answer: 90 starts from 2027-01-01 to 2027-12-31 give Fri 2027-04-30
      """,
    first: "2027-01-01",
    last: "2027-03-31",
  )
}

test "a second pull-back is shown by the first start that has it" with scenarios {
  expect_listing(
    "'? in 2027-01-01..2027-12-31 end of month + 1 month end of quarter = 2027-06-30'",
    """
      start             Mon 2027-03-01
        end of month    Wed 2027-03-31
        + 1 month       Fri 2027-04-30  pulled back from day 31: April 2027 has only 30 days
        end of quarter  Wed 2027-06-30

      ... 60 workings left out

      start             Sat 2027-05-01
        end of month    Mon 2027-05-31
        + 1 month       Wed 2027-06-30  pulled back from day 31: June 2027 has only 30 days
        end of quarter  Wed 2027-06-30

      ... 29 workings left out

      start             Mon 2027-05-31
        end of month    Mon 2027-05-31
        + 1 month       Wed 2027-06-30  pulled back from day 31: June 2027 has only 30 days
        end of quarter  Wed 2027-06-30

      Answer: 92 starts from 2027-01-01 to 2027-12-31 give Wed 2027-06-30
      """,
    first: "2027-03-01",
    last: "2027-05-31",
  )
}

test "pull-backs from different days to the same date are each shown" with scenarios {
  expect_listing(
    "'? in 2027-01-01..2027-12-31 + 1 month end of month = 2027-02-28'",
    """
      start           Fri 2027-01-01
        + 1 month     Mon 2027-02-01
        end of month  Sun 2027-02-28

      ... 27 workings left out

      start           Fri 2027-01-29
        + 1 month     Sun 2027-02-28  pulled back from day 29: February 2027 has only 28 days
        end of month  Sun 2027-02-28

      start           Sat 2027-01-30
        + 1 month     Sun 2027-02-28  pulled back from day 30: February 2027 has only 28 days
        end of month  Sun 2027-02-28

      start           Sun 2027-01-31
        + 1 month     Sun 2027-02-28  pulled back from day 31: February 2027 has only 28 days
        end of month  Sun 2027-02-28

      Answer: 31 starts from 2027-01-01 to 2027-12-31 give Sun 2027-02-28
      """,
    first: "2027-01-01",
    last: "2027-01-31",
  )
}

test "a pull-back that every check repeats doesn't keep them all in" with scenarios {
  expect_listing(
    "'months from 2027-01-31 to ? in 2027-01-01..2027-12-31 = 1 whole month'",
    """
      from         Sun 2027-01-31
      to           Sun 2027-02-28
      measure      1 whole month
      check        Sun 2027-01-31
        + 1 month  Sun 2027-02-28  pulled back from day 31: February 2027 has only 28 days

      ... 29 workings left out

      from         Sun 2027-01-31
      to           Tue 2027-03-30
      measure      1 whole month
      check        Sun 2027-01-31
        + 1 month  Sun 2027-02-28  pulled back from day 31: February 2027 has only 28 days
        + 30 days  Tue 2027-03-30

      Answer: 31 starts from 2027-01-01 to 2027-12-31 give 1 whole month
      """,
    first: "2027-02-28",
    last: "2027-03-30",
  )
}

test "the help lists every step" with scenarios {
  cutoffs = ["month", "quarter", "year", "fiscal quarter", "fiscal year"]
  listed = Unit.all.map(unit => "+ N {unit.noun}s")
    + cutoffs.map(period => "end of {period}")
    + Direction.all.map(direction => "or {direction.name} working day")
  scenarios.run(main, autostart: false, () => {
    help = run_command("--help").stdout
    for step in listed { expect help.contains(step) }
  })
}

test "a weekend holiday isn't moved, and the help says so" with scenarios {
  expect_output(
    "--holidays 2027-12-25,2027-12-26 '2027-11-25 + 30 days or next working day'",
    """
      start                  Thu 2027-11-25
        + 30 days            Sat 2027-12-25
        or next working day  Mon 2027-12-27  moved 2 days later

      Answer: Mon 2027-12-27
      """,
  )

  scenarios.run(main, autostart: false, () => {
    help = run_command("--help").stdout
    expect help.contains("A holiday on a weekend isn't moved")
    expect help.contains("list the days that the office is really closed")
  })
}

test "the help says that only --holidays can be repeated" with scenarios {
  scenarios.run(main, autostart: false, () => {
    help = run_command("--help").stdout
    repeatable = help.lines().filter(line => line.contains("repeated"))
    expect repeatable.map(line => line.words().first()) == [some("--holidays")]
    expect help.contains("--fiscal-year-end MONTH")
  })
}

test "if the output can't be written, it exits with 3, whatever the answer was" with scenarios {
  arguments = each("2027-01-31 + 1 month", "'? in 2027 + 1 month = 2027-03-30'")
  scenarios.run(main, autostart: false, () => {
    process = start_command(arguments)
    process.close_output()
    expect process.wait_for_exit(1s) == 3
    expect process.stderr() == "datecalc: the output was lost: \"standard output\": it's closed\n"
  })
}

test "a mistake in the command line points to the help" with scenarios {
  expect_refusal("--holidays", "--holidays needs a value after it: DATES (see --help)")
}
