// Steps that go forward from a known date, by days, months and years, and to the end of a period.
import server/scenarios
import /src/main { expect_output }

test "each step is shown, and so is a day that's pulled back" with scenarios {
  expect_output(
    "'2027-01-31 + 1 month - 10 days + 1 month end of month'",
    """
      start           Sun 2027-01-31
        + 1 month     Sun 2027-02-28  pulled back from day 31: February 2027 has only 28 days
        - 10 days     Thu 2027-02-18
        + 1 month     Thu 2027-03-18
        end of month  Wed 2027-03-31

      Answer: Wed 2027-03-31
      """,
  )
}

test "an expression may be given as separate words" with scenarios {
  expect_output(
    "2027-03-01 -1 day - 2 days",
    """
      start       Mon 2027-03-01
        - 1 day   Sun 2027-02-28
        - 2 days  Fri 2027-02-26

      Answer: Fri 2027-02-26
      """,
  )
}

test "steps are shown in one spelling, however they were written" with scenarios {
  expect_output(
    "'2027-01-31 + 1 Month + 1 MONTHS - 0 days'",
    """
      start        Sun 2027-01-31
        + 1 month  Sun 2027-02-28  pulled back from day 31: February 2027 has only 28 days
        + 1 month  Sun 2027-03-28
        + 0 days   Sun 2027-03-28

      Answer: Sun 2027-03-28
      """,
  )
}

test "a cut-off date has no remark, and may be a day off" with scenarios {
  expect_output(
    "--holidays 2028-03-31 '2028-02-29 end of quarter end of year'",
    """
      start             Tue 2028-02-29
        end of quarter  Fri 2028-03-31
        end of year     Sun 2028-12-31

      Answer: Sun 2028-12-31
      """,
  )
}

test "--fiscal-year-end affects only the fiscal steps" with scenarios {
  expect_output(
    "--fiscal-year-end 02 '2027-01-15 end of quarter end of fiscal quarter end of year end of fiscal year'",
    """
      start                    Fri 2027-01-15
        end of quarter         Wed 2027-03-31
        end of fiscal quarter  Mon 2027-05-31
        end of year            Fri 2027-12-31
        end of fiscal year     Tue 2028-02-29

      Answer: Tue 2028-02-29
      """,
  )
}

test "a year after the end of a fiscal year needn't be the end of one" with scenarios {
  expect_output(
    "--fiscal-year-end 2 '2026-03-15 end of fiscal year + 1 year'",
    """
      start                 Sun 2026-03-15
        end of fiscal year  Sun 2027-02-28
        + 1 year            Mon 2028-02-28

      Answer: Mon 2028-02-28
      """,
  )
}

test "cut-off dates and moves off a day off apply in written order" with scenarios {
  fiscal = "end of fiscal quarter or previous working day"
  expect_output(
    "--fiscal-year-end 4 '2027-05-15 {fiscal} end of quarter or next working day end of year'",
    """
      start                      Sat 2027-05-15
        end of fiscal quarter    Sat 2027-07-31
        or previous working day  Fri 2027-07-30  moved 1 day earlier
        end of quarter           Thu 2027-09-30
        or next working day      Thu 2027-09-30
        end of year              Fri 2027-12-31

      Answer: Fri 2027-12-31
      """,
  )
}
