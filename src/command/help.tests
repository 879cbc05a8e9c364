// What --help says.
import server/scenarios
import /src/main { help_text }
import /src/steps { Unit }
import /src/workdays { Direction }

test "the help lists every step" with scenarios {
  periods = ["month", "quarter", "year", "fiscal quarter", "fiscal year"]
  listed = Unit.all.map(unit => "+ N {unit.noun}s")
    + periods.map(period => "end of {period}")
    + Direction.all.map(direction => "or {direction.name} working day")
  help = help_text()
  for step in listed { expect help.contains(step) }
}

test "the help says that a weekend holiday isn't moved" with scenarios {
  help = help_text()
  expect help.contains("A holiday on a weekend isn't moved")
  expect help.contains("list the days that the office is really closed")
}

test "the help says that only --holidays can be repeated" with scenarios {
  help = help_text()
  repeatable = help.lines().filter(line => line.contains("repeated"))
  expect repeatable.map(line => line.words().first()) == [some("--holidays")]
  expect help.contains("--fiscal-year-end MONTH")
}
