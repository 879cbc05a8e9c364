// Measures from one known date to another.
import server/scenarios
import /src/main { expect_output }

test "a measure shows the steps of both dates, and the holidays between them" with scenarios {
  expect_output(
    "--holidays 2027-01-01 'working days from 2026-12-01 end of month to 2027-01-08'",
    """
      from            Tue 2026-12-01
        end of month  Thu 2026-12-31
      to              Fri 2027-01-08
      measure         5 working days  skips 1 holiday: 2027-01-01

      Answer: 5 working days
      """,
  )
}

test "a measure of 0 working days has no remark, even on a day off" with scenarios {
  expect_output(
    "--holidays 2027-03-26 'working days from 2027-03-26 to 2027-03-27'",
    """
      from     Fri 2027-03-26
      to       Sat 2027-03-27
      measure  0 working days

      Answer: 0 working days
      """,
  )
}

test "a measure in months shows a day that's pulled back, and the days left over" with scenarios {
  expect_output(
    "months from 2027-03-31 to 2027-02-20",
    """
      from         Wed 2027-03-31
      to           Sat 2027-02-20
      measure      -1 whole month
      check        Wed 2027-03-31
        - 1 month  Sun 2027-02-28  pulled back from day 31: February 2027 has only 28 days
        - 8 days   Sat 2027-02-20

      Answer: -1 whole month
      """,
  )
}

test "going back to a longer month's end can be less than a whole month" with scenarios {
  expect_output(
    "'months from 2027-02-28 to 2027-01-31'",
    """
      from          Sun 2027-02-28
      to            Sun 2027-01-31
      measure       0 whole months
      check         Sun 2027-02-28
        + 0 months  Sun 2027-02-28
        - 28 days   Sun 2027-01-31

      Answer: 0 whole months
      """,
  )
}

test "a measure in years is checked like one in months" with scenarios {
  expect_output(
    "'years from 2028-02-29 to 2035-03-02'",
    """
      from         Tue 2028-02-29
      to           Fri 2035-03-02
      measure      7 whole years
      check        Tue 2028-02-29
        + 7 years  Wed 2035-02-28  pulled back from day 29: February 2035 has only 28 days
        + 2 days   Fri 2035-03-02

      Answer: 7 whole years
      """,
  )
}
