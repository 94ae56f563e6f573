// The files in examples/, and what README.md shows of them.
import server/scenarios { CommandResult, run_command, write_file }
import ./command { with_tool }
import ./comparison
import ./expansions { Period }
import ./offices { office_of }
import ./report
import ./samples { day }

const example_meetings: [u8] = embed "../examples/meetings.ics"
const example_bookings: [u8] = embed "../examples/bookings.ics"
const example_rooms: [u8] = embed "../examples/rooms.txt"
const readme: [u8] = embed "../README.md"

// Runs the README's own command line, with these options added.
fn run_example(options: Str) -> CommandResult {
  write_file("examples/meetings.ics", example_meetings)
  write_file("examples/bookings.ics", example_bookings)
  write_file("examples/rooms.txt", example_rooms)
  line = "examples/meetings.ics examples/bookings.ics --from 2027-01-01 --to 2027-06-30"
  expect readme.contains("tmp/main {line}\n")
  run_command("{line} {options}")
}

test "the README shows the example's report" with scenarios {
  with_tool(() => {
    result = run_example("")
    expect result.exit_code == 1 and readme.contains("```\n{result.stdout}```")
  })
}

test "the README shows the example's rooms and offers" with scenarios {
  with_tool(() => {
    result = run_example("--rooms examples/rooms.txt")
    expect result.stdout.cut_text("\nEXTEND").1 is some(rest)
      and readme.contains("```\nEXTEND{rest}```")
    expect readme.contains(concat(["```\n", example_rooms, "```"]))
  })
}

test "the README shows the example's summary with a meeting skipped" with scenarios {
  with_tool(() => {
    result = run_example("--skip 'New starters'")
    (summary, _) = result.stdout.cut_text("\n\n")
    expect readme.contains("```\n{summary}\n```") and not result.stdout.contains("BOOK")
  })
}

test "a damaged export is refused or compared, and never crashes" (position: u16, new_byte: u8) {
  var bytes = copy example_meetings
  at = Int(position) * 37 % bytes.size

  // A digit that becomes another usually leaves the file valid, and so reaches further in.
  bytes[at] = if bytes[at].is_digit() { '0' + new_byte % 10 } else { new_byte }
  both = office_of(bytes, [example_bookings.utf8_lossy()]) catch _ { return }
  period = Period { first: day("20270101"), last: day("20270630") }
  result = comparison.compare(both, period, allows_time_alone: true)
  expect report.as_list(result, both.zone).lines().size == result.mismatches.size
  expect report.as_patterns(result, period, both.zone).contains("159 bookings")
}
