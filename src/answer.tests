// Checks that an answer comes out the same, whichever way its question is asked. The tests that
// compare whole answers with the model's are in model/.
import ./model/model { Kind, Page, first_page, turn_text }
import ./options
import ./question
import ./wording

// What follows "Answer: " in the reply to `text`.
fn conclusion_of(text: Str, calendar: Calendar) -> Text {
  reply = wording.answer_text(answer(question.parse(text), calendar), calendar)
  (reply.cut_text("Answer: ").1 else panic("every reply has an answer")).trim()
}

test "any measure's answer can follow = as it was printed" (unit: Unit, start: Date, far: Date) {
  calendar = Calendar([])
  asking = "{unit.noun}s from"

  // Dates that are near each other give the counts 0, 1 and -1.
  near = [-366, -31, -1, 0, 1, 31, 366].filter_map(distance => start.plus_days(distance))
  for end in near + [far] {
    printed = conclusion_of("{asking} {start} to {end}", calendar)
    count = measure.between(start, end, unit, calendar)
    for (dates, found) in [("? in {start} to {end}", start), ("{start} to ? in {end}", end)] {
      reply = answer(question.parse("{asking} {dates} = {printed}"), calendar)
      expect reply.conclusion == :backward([found], found, found, :amount(count, unit))
    }
  }
}

// Expects `count` units to lead from one date to another, however that's asked.
fn expect_span(from: Page, count: Int, kind: Kind, to: Page, calendar: Calendar) {
  unit = kind.name.replace("_", " ")
  turn = turn_text(count, kind)
  expect conclusion_of("{from.iso()} {turn}", calendar) == to.with_weekday()
  expect conclusion_of("{unit} from {from.iso()} to {to.iso()}", calendar) == kind.amount(count)
  expect conclusion_of("? in 0000..9999 {turn} = {to.iso()}", calendar)
    .contains("\n  {from.with_weekday()}")
}

test "counts of every length match a walk through the whole calendar" {
  set_time_limit(120s)

  // The walk stops on the 28th of a month: before and after February in the first year of each
  // century, and at the end of its last. Every March 1 is a holiday.
  origin = first_page.moved(27)
  var page = origin, day_count = 0, working_count = 0, month_count = 0
  var holidays = "", stops = List<(Page, Int, Kind)>(), year_stops = List<Page>()
  while page.is_on_calendar() {
    if (page.year % 100, page.month, page.day) is (0, 2 | 3, 28) | (99, 12, 28) {
      stops.extend([(page, day_count, :days), (page, month_count, :months)])
      if page.month == 2 { year_stops.push(page) }
      if page.weekday < 5 { stops.push((page, working_count, :working_days)) }
    }

    page = page.moved(1)
    day_count += 1
    if page.day == 28 { month_count += 1 }
    if page.month == 3 and page.day == 1 {
      holidays.add("{page.iso()},")
    } else if page.weekday < 5 {
      working_count += 1
    }
  }

  calendar = Calendar(options.parse_dates(holidays))
  for (stop, count, kind) in stops {
    expect_span(origin, count, kind, stop, calendar)
    expect_span(stop, -count, kind, origin, calendar)
  }

  for stop in year_stops {
    expect_span(year_stops[0], stop.year, :years, stop, calendar)
    expect_span(stop, -stop.year, :years, year_stops[0], calendar)
  }
}
