// Working days, the holidays among them, and what a row says of either.
import server/scenarios
import /src/main { expect_output }

test "working days skip the weekend" with scenarios {
  expect_output(
    "'2027-01-08 + 1 working day'",
    """
      start              Fri 2027-01-08
        + 1 working day  Mon 2027-01-11

      Answer: Mon 2027-01-11
      """,
  )
}

test "the holidays that working days skip are named" with scenarios {
  holidays = "--holidays 2027-03-29,2027-03-27 --holidays 2027-03-26"
  expect_output(
    "{holidays} '2027-03-25 + 1 working day + 1 day - 2 working days - 1 working day'",
    """
      start               Thu 2027-03-25
        + 1 working day   Tue 2027-03-30  skips 2 holidays: 2027-03-26, 2027-03-29
        + 1 day           Wed 2027-03-31
        - 2 working days  Thu 2027-03-25  skips 2 holidays: 2027-03-26, 2027-03-29
        - 1 working day   Wed 2027-03-24

      Answer: Wed 2027-03-24
      """,
  )
}

test "the holidays may all fall on weekends" with scenarios {
  expect_output(
    "--holidays 2027-03-27 '2027-03-24 + 3 working days'",
    """
      start               Wed 2027-03-24
        + 3 working days  Mon 2027-03-29

      Answer: Mon 2027-03-29
      """,
  )
}

test "a step of 0 working days says when it stays on a day off" with scenarios {
  expect_output(
    "--holidays 2027-03-26 '2027-03-26 + 0 working days + 1 day + 0 working days or next working day + 0 working days'",
    """
      start                  Fri 2027-03-26
        + 0 working days     Fri 2027-03-26  not a working day
        + 1 day              Sat 2027-03-27
        + 0 working days     Sat 2027-03-27  not a working day
        or next working day  Mon 2027-03-29  moved 2 days later
        + 0 working days     Mon 2027-03-29

      Answer: Mon 2027-03-29
      """,
  )
}

test "a move off a day off says how far, and names the holiday that it left" with scenarios {
  expect_output(
    "--holidays 2027-03-26,2027-03-29 '2027-02-24 + 30 days or next working day'",
    """
      start                  Wed 2027-02-24
        + 30 days            Fri 2027-03-26
        or next working day  Tue 2027-03-30  moved 4 days later; skips 2 holidays: 2027-03-26, 2027-03-29

      Answer: Tue 2027-03-30
      """,
  )
}

test "a weekend holiday isn't moved" with scenarios {
  expect_output(
    "--holidays 2027-12-25,2027-12-26 '2027-11-25 + 30 days or next working day'",
    """
      start                  Thu 2027-11-25
        + 30 days            Sat 2027-12-25
        or next working day  Mon 2027-12-27  moved 2 days later

      Answer: Mon 2027-12-27
      """,
  )
}

test "a count that runs into a year with no holidays says so" with scenarios {
  expect_output(
    "--holidays 2027-12-24,2027-12-27 '2027-12-23 + 10 working days'",
    """
      start                Thu 2027-12-23
        + 10 working days  Mon 2028-01-10  skips 2 holidays: 2027-12-24, 2027-12-27; no holidays given for 2028

      Answer: Mon 2028-01-10
      """,
  )
}

test "a count back from a year with no holidays says so, but a count of 0 doesn't" with scenarios {
  expect_output(
    "--holidays 2027-12-24,2027-12-25,2027-12-27 '2028-01-04 + 0 working days - 7 working days'",
    """
      start               Tue 2028-01-04
        + 0 working days  Tue 2028-01-04
        - 7 working days  Wed 2027-12-22  skips 2 holidays: 2027-12-24, 2027-12-27; no holidays given for 2028

      Answer: Wed 2027-12-22
      """,
  )
}

test "a weekend holiday covers its year, and days that aren't counted need none" with scenarios {
  expect_output(
    "--holidays 2027-12-25 'working days from 2026-12-31 to 2028-01-02'",
    """
      from     Thu 2026-12-31
      to       Sun 2028-01-02
      measure  261 working days

      Answer: 261 working days
      """,
  )
}

test "each row names its own earliest year with no holidays, after its other remarks"
    with scenarios {
  expect_output(
    "--holidays 2027-03-26 --fiscal-year-end 6 'working days from 2027-08-15 end of fiscal year + 7 years or next working day to 2026-12-31 or previous working day'",
    """
      from                       Sun 2027-08-15
        end of fiscal year       Fri 2028-06-30
        + 7 years                Sat 2035-06-30
        or next working day      Mon 2035-07-02       moved 2 days later; no holidays given for 2035
      to                         Thu 2026-12-31
        or previous working day  Thu 2026-12-31       no holidays given for 2026
      measure                    -2,216 working days  skips 1 holiday: 2027-03-26; no holidays given for 2026

      Answer: -2,216 working days
      """,
  )
}
