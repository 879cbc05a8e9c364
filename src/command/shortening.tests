// Which workings a long backward answer shows, and which it leaves out.
import time { Date }
import server/scenarios
import /src/main { expect_output }

// Expects `lines`, and under them a list of every date from `first` to `last`.
fn expect_listing(arguments: Str, lines: Str, first: Str, last: Str) {
  (some(from), some(to)) = (Date.parse(first), Date.parse(last)) else panic("both are dates")
  weekdays = ["Mon", "Tue", "Wed", "Thu", "Fri", "Sat", "Sun"]
  starts = from.through(to).map(start => "\n  {weekdays[start.weekday() - 1]} {start}")
  expect_output(arguments, lines + starts.join(""))
}

test "a long answer shows its first and last workings, and lists every start" with scenarios {
  expect_listing(
    "'? in 2027-01-01..2027-12-31 end of month = 2027-01-31'",
    """
      start           Fri 2027-01-01
        end of month  Sun 2027-01-31

      ... 29 workings left out

      start           Sun 2027-01-31
        end of month  Sun 2027-01-31

      Answer: 31 starts from 2027-01-01 to 2027-12-31 give Sun 2027-01-31
      """,
    first: "2027-01-01",
    last: "2027-01-31",
  )
}

test "ten starts in range all have their workings, though more fit outside it" with scenarios {
  expect_listing(
    "'? in 2027-03-22..2027-04-30 end of month + 30 days = 2027-04-30'",
    """
      start           Mon 2027-03-22
        end of month  Wed 2027-03-31
        + 30 days     Fri 2027-04-30

      start           Tue 2027-03-23
        end of month  Wed 2027-03-31
        + 30 days     Fri 2027-04-30

      start           Wed 2027-03-24
        end of month  Wed 2027-03-31
        + 30 days     Fri 2027-04-30

      start           Thu 2027-03-25
        end of month  Wed 2027-03-31
        + 30 days     Fri 2027-04-30

      start           Fri 2027-03-26
        end of month  Wed 2027-03-31
        + 30 days     Fri 2027-04-30

      start           Sat 2027-03-27
        end of month  Wed 2027-03-31
        + 30 days     Fri 2027-04-30

      start           Sun 2027-03-28
        end of month  Wed 2027-03-31
        + 30 days     Fri 2027-04-30

      start           Mon 2027-03-29
        end of month  Wed 2027-03-31
        + 30 days     Fri 2027-04-30

      start           Tue 2027-03-30
        end of month  Wed 2027-03-31
        + 30 days     Fri 2027-04-30

      start           Wed 2027-03-31
        end of month  Wed 2027-03-31
        + 30 days     Fri 2027-04-30

      Answer: 10 starts from 2027-03-22 to 2027-04-30 give Fri 2027-04-30
      """,
    first: "2027-03-22",
    last: "2027-03-31",
  )
}

test "eleven starts are enough to shorten an answer" with scenarios {
  expect_listing(
    "'? in 2027-03-21..2027-04-30 end of month + 30 days = 2027-04-30'",
    """
      start           Sun 2027-03-21
        end of month  Wed 2027-03-31
        + 30 days     Fri 2027-04-30

      ... 9 workings left out

      start           Wed 2027-03-31
        end of month  Wed 2027-03-31
        + 30 days     Fri 2027-04-30

      Answer: 11 starts from 2027-03-21 to 2027-04-30 give Fri 2027-04-30
      """,
    first: "2027-03-21",
    last: "2027-03-31",
  )
}

test "a move off a day off doesn't keep a working in" with scenarios {
  expect_listing(
    "--fiscal-year-end 6 '? in 2027-01-01..2027-07-14 end of fiscal year + 7 years or previous working day = 2035-06-29'",
    """
      start                      Thu 2027-07-01
        end of fiscal year       Fri 2028-06-30
        + 7 years                Sat 2035-06-30
        or previous working day  Fri 2035-06-29  moved 1 day earlier

      ... 12 workings left out

      start                      Wed 2027-07-14
        end of fiscal year       Fri 2028-06-30
        + 7 years                Sat 2035-06-30
        or previous working day  Fri 2035-06-29  moved 1 day earlier

      Answer: 14 starts from 2027-01-01 to 2027-07-14 give Fri 2035-06-29
      """,
    first: "2027-07-01",
    last: "2027-07-14",
  )
}

test "a measure from an unknown date is shortened, though it skips holidays" with scenarios {
  expect_listing(
    "--holidays 2027-03-26,2027-03-29 'working days from ? in 2027-01-01..2027-12-31 end of month to 2027-03-31 = 21 working days'",
    """
      from            Mon 2027-02-01
        end of month  Sun 2027-02-28
      to              Wed 2027-03-31
      measure         21 working days  skips 2 holidays: 2027-03-26, 2027-03-29

      ... 26 workings left out

      from            Sun 2027-02-28
        end of month  Sun 2027-02-28
      to              Wed 2027-03-31
      measure         21 working days  skips 2 holidays: 2027-03-26, 2027-03-29

      Answer: 28 starts from 2027-01-01 to 2027-12-31 give 21 working days
      """,
    first: "2027-02-01",
    last: "2027-02-28",
  )
}

test "a measure to an unknown date is shortened" with scenarios {
  expect_listing(
    "'months from 2027-01-15 to ? in 2027-01-01..2027-12-31 = 3 whole months'",
    """
      from          Fri 2027-01-15
      to            Thu 2027-04-15
      measure       3 whole months
      check         Fri 2027-01-15
        + 3 months  Thu 2027-04-15

      ... 28 workings left out

      from          Fri 2027-01-15
      to            Fri 2027-05-14
      measure       3 whole months
      check         Fri 2027-01-15
        + 3 months  Thu 2027-04-15
        + 29 days   Fri 2027-05-14

      Answer: 30 starts from 2027-01-01 to 2027-12-31 give 3 whole months
      """,
    first: "2027-04-15",
    last: "2027-05-14",
  )
}

test "the only working with a day that's pulled back isn't left out" with scenarios {
  expect_listing(
    "'? in 2027-03-20..2027-04-02 + 1 month end of quarter = 2027-06-30'",
    """
      start             Sat 2027-03-20
        + 1 month       Tue 2027-04-20
        end of quarter  Wed 2027-06-30

      ... 10 workings left out

      start             Wed 2027-03-31
        + 1 month       Fri 2027-04-30  pulled back from day 31: April 2027 has only 30 days
        end of quarter  Wed 2027-06-30

      ... 1 working left out

      start             Fri 2027-04-02
        + 1 month       Sun 2027-05-02
        end of quarter  Wed 2027-06-30

      Answer: 14 starts from 2027-03-20 to 2027-04-02 give Wed 2027-06-30
      """,
    first: "2027-03-20",
    last: "2027-04-02",
  )
}

test "a pull-back that every start shares doesn't keep them all in" with scenarios {
  expect_listing(
    "'? in 2027-01-01..2027-12-31 end of quarter + 1 month = 2027-04-30'",
    """
      start             Fri 2027-01-01
        end of quarter  Wed 2027-03-31
        + 1 month       Fri 2027-04-30  pulled back from day 31: April 2027 has only 30 days

      ... 88 workings left out

      start             Wed 2027-03-31
        end of quarter  Wed 2027-03-31
        + 1 month       Fri 2027-04-30  pulled back from day 31: April 2027 has only 30 days

      Answer: 90 starts from 2027-01-01 to 2027-12-31 give Fri 2027-04-30
      """,
    first: "2027-01-01",
    last: "2027-03-31",
  )
}

test "a second pull-back is shown by the first start that has it" with scenarios {
  expect_listing(
    "'? in 2027-01-01..2027-12-31 end of month + 1 month end of quarter = 2027-06-30'",
    """
      start             Mon 2027-03-01
        end of month    Wed 2027-03-31
        + 1 month       Fri 2027-04-30  pulled back from day 31: April 2027 has only 30 days
        end of quarter  Wed 2027-06-30

      ... 60 workings left out

      start             Sat 2027-05-01
        end of month    Mon 2027-05-31
        + 1 month       Wed 2027-06-30  pulled back from day 31: June 2027 has only 30 days
        end of quarter  Wed 2027-06-30

      ... 29 workings left out

      start             Mon 2027-05-31
        end of month    Mon 2027-05-31
        + 1 month       Wed 2027-06-30  pulled back from day 31: June 2027 has only 30 days
        end of quarter  Wed 2027-06-30

      Answer: 92 starts from 2027-01-01 to 2027-12-31 give Wed 2027-06-30
      """,
    first: "2027-03-01",
    last: "2027-05-31",
  )
}

test "pull-backs from different days to the same date are each shown" with scenarios {
  expect_listing(
    "'? in 2027-01-01..2027-12-31 + 1 month end of month = 2027-02-28'",
    """
      start           Fri 2027-01-01
        + 1 month     Mon 2027-02-01
        end of month  Sun 2027-02-28

      ... 27 workings left out

      start           Fri 2027-01-29
        + 1 month     Sun 2027-02-28  pulled back from day 29: February 2027 has only 28 days
        end of month  Sun 2027-02-28

      start           Sat 2027-01-30
        + 1 month     Sun 2027-02-28  pulled back from day 30: February 2027 has only 28 days
        end of month  Sun 2027-02-28

      start           Sun 2027-01-31
        + 1 month     Sun 2027-02-28  pulled back from day 31: February 2027 has only 28 days
        end of month  Sun 2027-02-28

      Answer: 31 starts from 2027-01-01 to 2027-12-31 give Sun 2027-02-28
      """,
    first: "2027-01-01",
    last: "2027-01-31",
  )
}

test "a pull-back that every check repeats doesn't keep them all in" with scenarios {
  expect_listing(
    "'months from 2027-01-31 to ? in 2027-01-01..2027-12-31 = 1 whole month'",
    """
      from         Sun 2027-01-31
      to           Sun 2027-02-28
      measure      1 whole month
      check        Sun 2027-01-31
        + 1 month  Sun 2027-02-28  pulled back from day 31: February 2027 has only 28 days

      ... 29 workings left out

      from         Sun 2027-01-31
      to           Tue 2027-03-30
      measure      1 whole month
      check        Sun 2027-01-31
        + 1 month  Sun 2027-02-28  pulled back from day 31: February 2027 has only 28 days
        + 30 days  Tue 2027-03-30

      Answer: 31 starts from 2027-01-01 to 2027-12-31 give 1 whole month
      """,
    first: "2027-02-28",
    last: "2027-03-30",
  )
}
