// The command: reads an expression from its arguments, and prints the working and the answer.
import cli
import io
import system
import ./answer { OffCalendar }
import ./options
import ./question
import ./wording
import ./workdays { Calendar }

// Works out a date, or the starts that lead to one, and shows each step.
//
//   datecalc '2027-01-31 + 1 month - 10 working days end of month'
//   datecalc 'working days from 2027-01-04 to 2027-03-01'
//   datecalc '? in 2027-01-01..2027-06-30 + 1 month = 2027-02-28'
//   datecalc 'working days from ? in 2027 to 2027-03-01 = 10'
//   datecalc --fiscal-year-end 6 '2027-08-15 end of fiscal year + 7 years or next working day'
//
// Steps apply from left to right, and each + may be a -:
//
//   + N days, + N working days, + N months, + N years
//   end of month, end of quarter, end of year
//   end of fiscal quarter, end of fiscal year (these two need --fiscal-year-end)
//   or next working day, or previous working day
//
// A measure is in days, working days, months or years.
//
// A holiday on a weekend isn't moved, so list the days that the office is really closed.
data Options {
  words: Words,
  holidays: List<Text>,  // days off besides Saturday and Sunday, separated by commas or spaces
  fiscal_year_end: List<Text>,  // the fiscal year's last month, from 1 to 12
}

type Words = List<Text> where it.size > 0

Options is cli.Cli {
  words as "EXPRESSION",
  holidays as "--holidays DATES",
  fiscal_year_end as "--fiscal-year-end MONTH"
}

// --fiscal-year-end is only a list so that a second one is seen and refused. std/cli says of every
// list that it can be repeated, so that's taken off its line of the help.
fn help_line(line: Str) -> Text {
  is_year_end = line.trim().starts_with("--fiscal-year-end")
  "{if is_year_end { line.trim_suffix(" (can be repeated)") } else { line }}\n"
}

// All output goes through the one call that says whether it arrived.
claim never uses Console except [io.write_stdout]

fn refuse(message: Str) -> u8 { io.report(2, "datecalc: {system.unquoted_line(message)}") }

// Returns `exit_code` if the text arrived.
fn print(text: Str, exit_code: u8) -> u8 {
  io.write_stdout(text) catch e { return io.report(3, "datecalc: the output was lost: {e}") }
  exit_code
}

fn main() -> u8 {
  // Apart from the help, what's written is the answer to the question that was read, under the
  // holidays that were read.
  claim before io.write_stdout(written) {
    cli.parse<Options> failed _
      or (last question.parse returned parsed
        and last options.parse_holidays returned days_off
        and answer.answer(parsed, Calendar(days_off)) returns given
        and written == wording.answer_text(given, Calendar(days_off)).bytes)
  }

  // Nothing is worked out unless every --holidays held a date, and all of its dates are days off.
  claim before answer.answer(_, office) {
    last cli.parse<Options> returned given and every list in given.holidays {
      options.parse_dates(list) returns dates
        and not dates.is_empty()
        and every date in dates { not office.spec_is_working_day(date.day_number()) }
    }
  }

  // The question is only read with the month that --fiscal-year-end gave, if it was given at all.
  claim before question.parse(_, year_end) {
    last cli.parse<Options> returned given
      and options.parse_year_end(given.fiscal_year_end) returns month
      and year_end == month
  }

  // The whole command line is read, and a question that was understood is always worked out.
  claim after cli.parse<Options> returned given {
    options.parse_holidays(given.holidays) called
      and (options.parse_holidays failed _
        or options.parse_year_end failed _
        or question.parse(text: given.words.join(" ")) called)
  }

  claim cli.parse<Options> called
  claim after question.parse returned _ { answer.answer called }

  // Every answer is written, and the exit code says whether it arrived and whether a start fits.
  claim every answer.answer returned given {
    io.write_stdout.calls.size == 1
      and result == if io.write_stdout failed _ { 3 } else if given.is_found() { 0 } else { 1 }
  }

  claim (result == 3) == (io.write_stdout failed _)

  claim if options.parse_holidays failed _
      or options.parse_year_end failed _
      or question.parse failed _
      or answer.answer failed _ {
    result == 2 and io.write_stdout never called
  }

  arguments = Env.args().map(argument => argument.text())
  typed = cli.parse<Options>("datecalc", arguments) catch e {
    if e.reason is not :help { return io.report(2, "datecalc: {e} (see --help)") }
    return print(e.help.map(line => help_line("{line.unquoted()}")).join(""), 0)
  }

  holidays = options.parse_holidays(typed.holidays) catch e {
    return refuse("--holidays: {e.message}")
  }

  year_end = options.parse_year_end(typed.fiscal_year_end) catch e { return refuse(e.message) }
  asked = question.parse(typed.words.join(" "), year_end) catch e { return refuse(e.message) }
  calendar = Calendar(holidays)
  reply = answer.answer(asked, calendar) catch e { return refuse(wording.refusal_text(e)) }
  print(wording.answer_text(reply, calendar), if reply.is_found() { 0 } else { 1 })
}
