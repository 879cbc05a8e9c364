// Questions with an unknown date, whose answers are short enough to show every working.
import server/scenarios { CommandResult }
import /src/main { expect_output, expect_run }

test "going backward, each start is listed with its working" with scenarios {
  expect_output(
    "'? in 2027 + 1 month + 1 day = 2027-05-01'",
    """
      start        Tue 2027-03-30
        + 1 month  Fri 2027-04-30
        + 1 day    Sat 2027-05-01

      start        Wed 2027-03-31
        + 1 month  Fri 2027-04-30  pulled back from day 31: April 2027 has only 30 days
        + 1 day    Sat 2027-05-01

      Answer: 2 starts from 2027-01-01 to 2027-12-31 give Sat 2027-05-01
        Tue 2027-03-30
        Wed 2027-03-31
      """,
  )
}

test "if no start fits, it says so and exits with 1" with scenarios {
  stdout = "Answer: no start from 2027-01-01 to 2027-12-31 gives Tue 2027-03-30\n"
  expect_run("'? in 2027 + 1 month = 2027-03-30'", CommandResult { exit_code: 1, stdout })
}

test "going backward from a Monday, the starts that met the weekend are listed too" with scenarios {
  expect_output(
    "'? in 2027-01-01..2027-12-31 + 30 days or next working day = 2027-05-03'",
    """
      start                  Thu 2027-04-01
        + 30 days            Sat 2027-05-01
        or next working day  Mon 2027-05-03  moved 2 days later

      start                  Fri 2027-04-02
        + 30 days            Sun 2027-05-02
        or next working day  Mon 2027-05-03  moved 1 day later

      start                  Sat 2027-04-03
        + 30 days            Mon 2027-05-03
        or next working day  Mon 2027-05-03

      Answer: 3 starts from 2027-01-01 to 2027-12-31 give Mon 2027-05-03
        Thu 2027-04-01
        Fri 2027-04-02
        Sat 2027-04-03
      """,
  )
}

test "nothing says that a start just outside the range fits too" with scenarios {
  expect_output(
    "'? in 2027 + 30 days or next working day = 2027-02-01'",
    """
      start                  Fri 2027-01-01
        + 30 days            Sun 2027-01-31
        or next working day  Mon 2027-02-01  moved 1 day later

      start                  Sat 2027-01-02
        + 30 days            Mon 2027-02-01
        or next working day  Mon 2027-02-01

      Answer: 2 starts from 2027-01-01 to 2027-12-31 give Mon 2027-02-01
        Fri 2027-01-01
        Sat 2027-01-02
      """,
  )
}

test "seven years from the end of the fiscal year can be solved backward" with scenarios {
  schedule = "end of fiscal year + 7 years or previous working day"
  expect_output(
    "--fiscal-year-end 6 '? in 2027-06-29..2027-07-02 {schedule} = 2035-06-29'",
    """
      start                      Thu 2027-07-01
        end of fiscal year       Fri 2028-06-30
        + 7 years                Sat 2035-06-30
        or previous working day  Fri 2035-06-29  moved 1 day earlier

      start                      Fri 2027-07-02
        end of fiscal year       Fri 2028-06-30
        + 7 years                Sat 2035-06-30
        or previous working day  Fri 2035-06-29  moved 1 day earlier

      Answer: 2 starts from 2027-06-29 to 2027-07-02 give Fri 2035-06-29
        Thu 2027-07-01
        Fri 2027-07-02
      """,
  )
}

test "the first date of a measure can be unknown" with scenarios {
  expect_output(
    "'days from ? in 2027-03-31..2027-12 - 1 month to 2027-03-02 - 1 day = 1'",
    """
      from         Wed 2027-03-31
        - 1 month  Sun 2027-02-28  pulled back from day 31: February 2027 has only 28 days
      to           Tue 2027-03-02
        - 1 day    Mon 2027-03-01
      measure      1 day

      Answer: 1 start from 2027-03-31 to 2027-12-31 gives 1 day
        Wed 2027-03-31
      """,
  )
}

test "the second date of a measure can be unknown" with scenarios {
  expect_output(
    "'working days from 2027-01-11 to ? in 2027 = -1'",
    """
      from     Mon 2027-01-11
      to       Fri 2027-01-08
      measure  -1 working day

      Answer: 1 start from 2027-01-01 to 2027-12-31 gives -1 working day
        Fri 2027-01-08
      """,
  )
}

test "a measure's result may be negative, and group its thousands" with scenarios {
  expect_output(
    "'days from ? in 2027..2029-12 to 2027-01-01 = -1,000 days'",
    """
      from     Thu 2029-09-27
      to       Fri 2027-01-01
      measure  -1,000 days

      Answer: 1 start from 2027-01-01 to 2029-12-31 gives -1,000 days
        Thu 2029-09-27
      """,
  )
}

test "the result of a measure in months may say whole months" with scenarios {
  expect_output(
    "'months from ? in 2027-01-31..2027-02-05 to 2027-04-30 = 3 whole months'",
    """
      from          Sun 2027-01-31
      to            Fri 2027-04-30
      measure       3 whole months
      check         Sun 2027-01-31
        + 3 months  Fri 2027-04-30  pulled back from day 31: April 2027 has only 30 days

      Answer: 1 start from 2027-01-31 to 2027-02-05 gives 3 whole months
        Sun 2027-01-31
      """,
  )
}

test "a measure in years can be solved backward" with scenarios {
  expect_output(
    "'years from ? in 2028-02-28..2028-03-01 to 2029-02-28 = 1 whole year'",
    """
      from        Mon 2028-02-28
      to          Wed 2029-02-28
      measure     1 whole year
      check       Mon 2028-02-28
        + 1 year  Wed 2029-02-28

      from        Tue 2028-02-29
      to          Wed 2029-02-28
      measure     1 whole year
      check       Tue 2028-02-29
        + 1 year  Wed 2029-02-28  pulled back from day 29: February 2029 has only 28 days

      Answer: 2 starts from 2028-02-28 to 2028-03-01 give 1 whole year
        Mon 2028-02-28
        Tue 2028-02-29
      """,
  )
}
