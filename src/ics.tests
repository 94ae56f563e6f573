fn only_property(lines: [u8]) -> Property {
  parse(concat(["BEGIN:VCALENDAR\r\n", lines, "\r\nEND:VCALENDAR\r\n"]))[0].properties[0]
}

test "quotes protect a parameter's colons and semicolons" {
  property = only_property(`dtstart;tzid="(UTC+01:00) Bern; Rome";X=1:20270105T100000`)
  expect property.name == "DTSTART"
  expect property.parameters.get("TZID") == "(UTC+01:00) Bern; Rome"
  expect property.value == "20270105T100000"
}

test "a line may be folded anywhere, even inside a character" {
  line = "SUMMARY:Café für alle".bytes
  at = each(1..line.size)
  expect only_property(concat([line[..at], "\r\n ", line[at..]])).text() == "Café für alle"
}

expect only_property(`SUMMARY:a\, b\; c\\n\nd`).text() == "a, b; c\\n\nd"

test "blocks nest, and a file may hold several calendars" {
  calendar = "BEGIN:VCALENDAR\nBEGIN:VEVENT\nBEGIN:VALARM\nEND:VALARM\nEND:VEVENT\nEND:VCALENDAR\n"
  calendars = parse("\u{feff}{calendar}\n{calendar}")
  expect calendars.size == 2
  expect calendars[1].children[0].children == [Component { line: 10, name: "VALARM" }]
}

test "a file that's cut short anywhere is refused" {
  file = "BEGIN:VCALENDAR\nBEGIN:VEVENT\nUID:a\nEND:VEVENT\nEND:VCALENDAR"
  expect parse(file[..each(0..file.size)]) fails Invalid { .. }
}

expect parse("Subject,Start\n") fails Invalid { line: 1, .. }
expect parse("BEGIN:VCALENDAR\nBEGIN:VEVENT\nEND:VCALENDAR") fails Invalid { line: 3, .. }
expect parse("BEGIN:VCALENDAR\n".repeat(101)) fails Invalid { line: 101, .. }

test "an event is refused anywhere but directly in its calendar, where it would be missed" {
  outer = each("VCALENDAR", "VEVENT", "VTIMEZONE", "X-FOLDER")
  file = "BEGIN:VCALENDAR\nBEGIN:{outer}\nBEGIN:VEVENT\nEND:VEVENT\nEND:{outer}\nEND:VCALENDAR"
  expect parse(file) fails Invalid { line: 3, .. }
}

test "a damaged name is refused, and isn't skipped as an unknown one" {
  name = each("RRULE ", "RRULE\u{a0}", "\u{feff}RRULE", "RRULE=", "")
  expect only_property("{name}:FREQ=DAILY") fails Invalid { line: 2, .. }
}

expect only_property("x-Vendor_2.id;FLAG:1").name == "X-VENDOR_2.ID"

test "a line that the program needs is never taken for the text before it" {
  name = each(read_names.map(it => copy it) + ["BEGIN", "END"])
  needed = "{each(name, name.lower_ascii())}{each(":", ";X=1:")}A"
  note = each("DESCRIPTION:Agenda", "X-NOTE:", "COMMENT:a\rb", "COMMENT:a\r", "X-NOTE;X=\"a")
  expect only_property("{note}\r{needed}") fails Invalid { line: 2, .. }
}

test "any other carriage return stays text" {
  after =
    each("", "First item: budget", "Status : open", "End", "Ending:", " UID:a", "COMMENT:a", "é")
  expect only_property("DESCRIPTION:Agenda\r{after}.").value == "Agenda\r{after}."
}

test "a carriage return that hides a property is refused at its own line, wherever that's folded" {
  line = "DESCRIPTION:Agenda\rRRULE:FREQ=DAILY"
  at = each(1..line.size)
  expected = if line[..at].has('\r') { 2 } else { 3 }
  expect only_property("{line[..at]}\r\n {line[at..]}") fails Invalid { line: expected, .. }
}
