// roomcheck MEETINGS BOOKINGS... --from DATE --to DATE
//
// As with diff, the exit code is 0 if the calendars agree, 1 if they don't, and 2 for trouble.
import cli
import io
import system
import time { Date }
import ./comparison
import ./expansions { Period }
import ./office { Export, Office }
import ./report

type Files = List<cli.File> where it.size > 0

// Compares meetings with room bookings, and reports the mismatches as recurring patterns.
data Options {
  meetings: cli.File,  // the meeting calendar, as an iCalendar (.ics) export
  bookings: Files,     // the room bookings, in one export or several
  from: Date,          // the period's first day, such as 2027-01-01
  to: Date,            // the period's last day
  zone: Text?,         // the office's time zone, as the exports name it (default: the commonest)
  strict: Bool,        // don't pair by equal times alone, without a shared UID, title or room
  list: Bool,          // print a line for each mismatched occurrence, in place of patterns
} where from <= to, "--from is after --to"

Options is cli.Cli {
  meetings as "MEETINGS",
  bookings as "BOOKINGS",
  from as "--from DATE",
  to as "--to DATE",
  zone as "--zone NAME"
}

data Trouble { message: Text }

fn read_export(file: cli.File) -> Export {
  bytes = io.read(file.path()) catch e { fail Trouble { message: "{e}" } }
  Export { name: file.text(), bytes }
}

fn read_office(options: Options) -> Office {
  meetings = read_export(options.meetings)
  bookings = options.bookings.map(file => read_export(file))
  office.read(meetings, bookings, options.zone) catch refusal {
    message = match refusal {
      :invalid(export, invalid) => "{export}, line {invalid.line}: {invalid.reason}"
      :unknown_zone(name) => "no export has a table for the time zone \"{name}\""
    }

    fail Trouble { message }
  }
}

// Returns whether the calendars agree.
fn run(options: Options) -> Bool {
  // All that's printed is the report of the comparison that the options ask for.
  claim if succeeds {
    any read_office(_) returned exports {
      asked = Period { first: options.from.day_number(), last: options.to.day_number() }
      found = comparison.compare(exports, asked, allows_time_alone: not options.strict)
      result == found.mismatches.is_empty()
        and io.printed()
          == if options.list {
            report.as_list(found, exports.zone).bytes
          } else {
            report.as_patterns(found, asked, exports.zone).bytes
          }
    }
  }

  // If an export is refused, nothing is printed.
  claim before io.with_stdout(_) { read_office returned _ }

  both = read_office(options)
  period = Period { first: options.from.day_number(), last: options.to.day_number() }
  outcome = comparison.compare(both, period, allows_time_alone: not options.strict)
  text = if options.list {
    report.as_list(outcome, both.zone)
  } else {
    report.as_patterns(outcome, period, both.zone)
  }

  io.with_stdout(add => add(text)) catch e {
    fail Trouble { message: "the report is incomplete: {e}" }
  }

  outcome.mismatches.is_empty()
}

fn main() -> u8 {
  claim if cli.read<Options> returned _ { run.calls.size == 1 }
  claim cli.read<Options> called
  claim before run(given) {
    any cli.read<Options>(_, _, _, _, _) returned read { read == given }
  }

  claim if run returned true { result == 0 }
  claim if run returned false { result == 1 }
  claim if run failed _ { result == 2 }

  options = cli.read<Options>("roomcheck") catch e { return cli.report(e) }
  is_agreed = run(options) catch trouble {
    return io.report(2, "roomcheck: {system.unquoted_line(trouble.message)}")
  }

  if is_agreed { 0 } else { 1 }
}
