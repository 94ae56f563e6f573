// Runs the real command on a simulated machine, for the tests of several modules.
import server/scenarios { CommandResult, run_command, write_file }
import ./main

// The command can only be run inside this.
pub fn with_tool(scene: fn()) { scenarios.run(main.main, autostart: false, scene) }

// Runs the command on these exports. They're saved as m.ics, b0.ics, b1.ics and so on, and any list
// of rooms as rooms.txt.
pub fn roomcheck(
  meetings: Str,
  bookings: [Text],
  options: Str = "",
  rooms: Str? = none,
  from: Str = "2027-03-01",
  to: Str = "2027-03-31",
) -> CommandResult {
  write_file("m.ics", meetings)
  var line = "m.ics"
  for at, export in bookings {
    write_file("b{at}.ics", export)
    line += " b{at}.ics"
  }

  if rooms is some(listed) {
    write_file("rooms.txt", listed)
    line += " --rooms rooms.txt"
  }

  run_command("{line} --from {from} --to {to} {options}")
}

// A run that found mismatches, and printed these lines.
pub fn found(lines: [Str]) -> CommandResult {
  CommandResult { exit_code: 1, stdout: "{lines.join("\n")}\n" }
}

// A run that was refused with this message.
pub fn trouble(message: Str) -> CommandResult {
  CommandResult { exit_code: 2, stderr: "roomcheck: {message}\n" }
}

pub const march_heading = "From 1 March 2027 to 31 March 2027, in the time zone UTC."

pub const april_30 = "2027-04-30"
