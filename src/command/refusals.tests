// What gets no answer: a mistake in the expression or an option, or a step off the calendar.
import server/scenarios { CommandResult }
import /src/main { expect_refusal, expect_run }

test "a mistake is refused" with scenarios {
  expect_refusal("2027-02-30 + 1 day", "there is no such date as 2027-02-30")
}

test "a step may not say whole months" with scenarios {
  expect_refusal(
    "'2027-01-31 + 3 whole months'",
    `expected days, working days, months or years, at "whole months"`,
  )
}

test "a mistake in the command line points to the help" with scenarios {
  expect_refusal("--holidays", "--holidays needs a value after it: DATES (see --help)")
}

test "a holiday that doesn't exist is refused" with scenarios {
  expect_refusal(
    "--holidays 2027-04-31 2027-01-01",
    "--holidays: there is no such date as 2027-04-31",
  )
}

test "a mistake among the holidays quotes only the bad entry" with scenarios {
  holidays = "2027-01-01\r\n26/03/2027\r\n2027-03-29\r\n2027-05-03"
  expect_refusal(
    "--holidays '{holidays}' '2027-03-24 + 3 working days'",
    `--holidays: expected a date, written as YYYY-MM-DD, at "26/03/2027"`,
  )
}

test "a --holidays with no dates is refused, whatever else is given" with scenarios {
  arguments = each(
    "--holidays '' '2027-03-24 + 3 working days'",
    "--holidays 2027-03-26 --holidays '\u{feff} \r\n' '2027-03-24 + 3 working days'",
    "--holidays= --holidays 2027-03-26 '2027-03-24 + 3 days'",
  )

  expect_refusal(
    arguments,
    "--holidays: no dates were given; leave the option out if there are no holidays",
  )
}

test "a --holidays with only a comma is refused, even after one with dates" with scenarios {
  expect_refusal(
    "--holidays 2027-03-26 --holidays , '2027-03-24 + 3 working days'",
    `--holidays: expected a date, written as YYYY-MM-DD, at ","`,
  )
}

test "a fiscal step without --fiscal-year-end is refused, wherever it stands" with scenarios {
  arguments = each(
    "2027-08-15 end of fiscal year + 7 years",
    "9999-12-31 + 1 day end of fiscal quarter",
    "? in 9999 + 1 year end of fiscal year = 2027-12-31",
    "days from 2027-01-01 end of fiscal quarter to ? in 2027 = 5",
    "years from 2027-01-01 to ? in 2027 end of fiscal year = 5",
  )

  expect_refusal(
    "'{arguments}'",
    "a fiscal step needs the year's last month, as in --fiscal-year-end 6 for June",
  )
}

test "a bad or second --fiscal-year-end is refused, even if no step uses it" with scenarios {
  (options, mistake) = each(
    ("--fiscal-year-end 13", `: expected a month from 1 to 12, at "13"`),
    ("--fiscal-year-end -6", `: expected a month from 1 to 12, at "-6"`),
    ("--fiscal-year-end ''", `: expected a month from 1 to 12, at ""`),
    ("--fiscal-year-end=", `: expected a month from 1 to 12, at ""`),
    ("--fiscal-year-end", " needs a value after it: MONTH (see --help)"),
    ("--fiscal-year-end 6 --fiscal-year-end 6", " was given twice"),
    ("--fiscal-year-end= --fiscal-year-end=6", " was given twice"),
  )

  expect_refusal("2027-01-01 {options}", "--fiscal-year-end{mistake}")
}

test "a step past the calendar is named" with scenarios {
  message = "step 2 (+ 1 day) goes past 9999-12-31, where the calendar stops"
  expect_refusal("9999-12-01 end of month + 1 day", message)
}

test "a step before the calendar is named" with scenarios {
  message = "step 1 (- 1 month) goes past 0000-01-01, where the calendar stops"
  expect_refusal("0000-01-31 - 1 month", message)
}

test "a measure names the date whose step left the calendar" with scenarios {
  (arguments, named) = each(
    (
      "days from 2027-01-01 + 1 day to 9999-12-31 + 1 day",
      `step 1 (+ 1 day) of the "to" date goes past 9999-12-31`,
    ),
    (
      "days from 9999-12-31 + 1 day to 2027-01-01 + 1 day",
      `step 1 (+ 1 day) of the "from" date goes past 9999-12-31`,
    ),
    (
      "days from 9999-12-30 + 1 day + 1 day to 0000-01-01 - 1 day",
      `step 2 (+ 1 day) of the "from" date goes past 9999-12-31`,
    ),
    (
      "days from 0000-01-15 end of month - 1 month to ? in 2027 = 5",
      `step 2 (- 1 month) of the "from" date goes past 0000-01-01`,
    ),
    (
      "days from ? in 9999-12 + 1 month to 0000-01-01 - 1 day = 5",
      `step 1 (- 1 day) of the "to" date goes past 0000-01-01`,
    ),
  )

  expect_refusal("'{arguments}'", "{named}, where the calendar stops")
}

test "a fiscal year that ends after the calendar is refused" with scenarios {
  expect_refusal(
    "--fiscal-year-end 6 'days from 2027-01-01 to 9999-07-01 end of fiscal year'",
    `step 1 (end of fiscal year) of the "to" date goes past 9999-12-31, where the calendar stops`,
  )
}

test "the largest count of years is refused from a date, and fits no start" with scenarios {
  (sign, edge) = each(("+", "9999-12-31"), ("-", "0000-01-01"))
  step = "{sign} 9,223,372,036,854,775,807 years"
  expect_refusal(
    "'2027-01-01 {step}'",
    "step 1 ({step}) goes past {edge}, where the calendar stops",
  )

  stdout = "Answer: no start from 0000-01-01 to 9999-12-31 gives Fri 2027-01-01\n"
  expect_run("'? in 0000..9999 {step} = 2027-01-01'", CommandResult { exit_code: 1, stdout })
}
