// roomcheck MEETINGS BOOKINGS... --from DATE --to DATE
//
// As with diff, the exit code is 0 if the calendars agree, 1 if they don't, and 2 for trouble.
import cli
import io
import system
import time { Date }
import unicode
import ./comparison
import ./expansions { Period }
import ./ics { Invalid }
import ./office { Export, Office }
import ./report
import ./rooms { Room }

type Files = List<cli.File> where it.size > 0
type Titles = List<Text> where not it.any(title => unicode.trim(title).is_empty()), "can't be blank"

// Compares meetings with room bookings, and reports the mismatches as recurring patterns.
data Options {
  meetings: cli.File,  // the meeting calendar, as an iCalendar (.ics) export
  bookings: Files,     // the room bookings, in one export or several
  from: Date,          // the period's first day, such as 2027-01-01
  to: Date,            // the period's last day
  zone: Text?,         // the office's time zone, as the exports name it (default: the commonest)
  rooms: cli.File?,    // offer free rooms from this list, which has lines such as "8 Oak"
  skip: Titles,        // skip the meetings with this whole title, which want no room
  strict: Bool,        // don't pair by equal times alone, without a shared UID, title or room
  list: Bool,          // print a line for each mismatched occurrence, in place of patterns
} where from <= to, "--from is after --to"

Options is cli.Cli {
  meetings as "MEETINGS",
  bookings as "BOOKINGS",
  from as "--from DATE",
  to as "--to DATE",
  zone as "--zone NAME",
  rooms as "--rooms FILE",
  skip as "--skip TITLE"
}

data Trouble { message: Text }

fn read_export(file: cli.File) -> Export {
  bytes = io.read(file.path()) catch e { fail Trouble { message: "{e}" } }
  Export { name: file.text(), bytes }
}

fn at_line(file: Str, invalid: Invalid) -> Text { "{file}, line {invalid.line}: {invalid.reason}" }

fn read_office(options: Options) -> Office {
  meetings = read_export(options.meetings)
  bookings = options.bookings.map(file => read_export(file))
  office.read(meetings, bookings, options.zone) catch refusal {
    message = match refusal {
      :invalid(export, invalid) => at_line(export, invalid)
      :unknown_zone(name) => "no export has a table for the time zone \"{name}\""
    }

    fail Trouble { message }
  }
}

// There are none without --rooms.
fn read_rooms(options: Options, both: Office) -> List<Room> {
  file = read_export(options.rooms else return [])
  rooms.read(file.bytes, both) catch invalid {
    fail Trouble { message: at_line(file.name, invalid) }
  }
}

// Returns whether the calendars agree.
fn run(options: Options) -> Bool {
  // All that's printed is the report of the comparison that the options ask for.
  claim if succeeds {
    any read_office(_) returned exports {
      any read_rooms(_, _) returned given {
        asked = Period { first: options.from.day_number(), last: options.to.day_number() }
        found = comparison.compare(
          exports,
          asked,
          allows_time_alone: not options.strict,
          listed: given,
          skip: options.skip,
        )
        result == found.mismatches.is_empty()
          and io.printed()
            == if options.list {
              report.as_list(found, exports.zone).bytes
            } else {
              report.as_patterns(found, asked, exports.zone).bytes
            }
      }
    }
  }

  // The meetings are never compared with their own file, wherever it is among the bookings.
  claim if options.bookings.any(file => file.text() == options.meetings.text()) {
    fails and io.with_stdout never called
  }

  // If an export or the list of rooms is refused, nothing is printed.
  claim before io.with_stdout(_) { read_office returned _ and read_rooms returned _ }

  // Each meeting would be paired with itself, and its real booking released as a double.
  name = options.meetings.text()
  if options.bookings.any(file => file.text() == name) {
    fail Trouble { message: "\"{name}\" is given as both the meetings and the bookings" }
  }

  both = read_office(options)
  listed = read_rooms(options, both)
  period = Period { first: options.from.day_number(), last: options.to.day_number() }
  outcome = comparison.compare(
    both,
    period,
    allows_time_alone: not options.strict,
    listed: listed,
    skip: options.skip,
  )
  text = if options.list {
    report.as_list(outcome, both.zone)
  } else {
    report.as_patterns(outcome, period, both.zone)
  }

  io.with_stdout(add => add(text)) catch e {
    fail Trouble { message: "the report is incomplete: {e}" }
  }

  outcome.mismatches.is_empty()
}

fn main() -> u8 {
  claim if cli.read<Options> returned _ { run.calls.size == 1 }
  claim cli.read<Options> called
  claim before run(given) {
    any cli.read<Options>(_, _, _, _, _) returned read { read == given }
  }

  claim if run returned true { result == 0 }
  claim if run returned false { result == 1 }
  claim if run failed _ { result == 2 }

  options = cli.read<Options>("roomcheck") catch e { return cli.report(e) }
  is_agreed = run(options) catch trouble {
    return io.report(2, "roomcheck: {system.unquoted_line(trouble.message)}")
  }

  if is_agreed { 0 } else { 1 }
}
