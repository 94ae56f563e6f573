// The syntax of an iCalendar file (RFC 5545, section 3.1): folded lines that hold properties, in
// nested BEGIN and END blocks. Other modules say what the properties mean.

// Why an export is refused.
pub data Invalid { line: Int, reason: Text }

// The names of properties, parameters and components are kept in upper case.
pub data Property { line: Int, name: Text, parameters: Map<Text, Text>, value: Text }

pub data Component {
  line: Int,
  name: Text,
  properties: List<Property> = [],
  children: List<Component> = [],
}

// The standard nests three deep. This only keeps a damaged file from exhausting the stack.
const max_depth = 100

// The name of each property that the program reads.
const read_names: [Str; 18] = [
  "ATTENDEE", "DTEND", "DTSTART", "DURATION", "EXDATE", "EXRULE", "LOCATION", "RDATE",
  "RECURRENCE-ID", "RRULE", "SEQUENCE", "STATUS", "SUMMARY", "TZID", "TZOFFSETFROM", "TZOFFSETTO",
  "UID", "X-WR-CALNAME",
]

pub fn is_read(name: Str) -> Bool { read_names.has(name) }

// The standard has no _ or . in a name, but some programs use them in names of their own.
fn is_name(text: Str) -> Bool {
  not text.is_empty()
    and text.bytes.all(byte => byte.is_letter() or byte.is_digit() or byte is '-' | '_' | '.')
}

pub fn Property.invalid(self, reason: Str) -> Invalid {
  Invalid { line: @line, reason: "{@name} {reason}" }
}

// The value of a property that holds text, without its escapes.
pub fn Property.text(self) -> Text {
  var text = "", is_escaped = false
  for char in @value.chars {
    if char == '\\' and not is_escaped {
      is_escaped = true
      continue
    }

    text.push_char(if is_escaped and char is 'n' | 'N' { '\n' } else { char })
    is_escaped = false
  }

  text
}

pub fn Component.every_property(self, name: Str) -> List<Property> {
  proved require is_read(name)

  @properties.filter(property => property.name == name)
}

// Refuses a repeated property, since there's no telling which one was meant.
pub fn Component.optional(self, name: Str) -> Property? {
  proved require is_read(name)

  var found = @every_property(name)
  if found.size > 1 { fail found[1].invalid("appears twice") }
  found.pop()
}

pub fn Component.required(self, name: Str) -> Property {
  proved require is_read(name)

  @optional(name) else fail Invalid { line: @line, reason: "{@name} has no {name}" }
}

data Line { number: Int, bytes: List<u8> }

// A carriage return inside a line. It's on the file's line `number`, and at `at` in the unfolded
// one at `index`.
data Return { number: Int, index: Size, at: Size }

const name_ends = ascii_set(":;\r")

// If it was meant to end the line, then what follows mustn't be lost as text.
fn refuse_if_it_hides(it: Return, line: Line) {
  rest = line.bytes[it.at + 1..]
  end = rest.find_in(name_ends) else return
  name = rest[..end].utf8_lossy().upper_ascii()
  if rest[end] == '\r' or not (name is "BEGIN" | "END" or is_read(name)) { return }
  folded = if it.number == line.number { "" } else { ", in what starts at line {line.number}" }
  fail Invalid {
    line: it.number,
    reason: "{name} comes after a carriage return with no line feed{folded}",
  }
}

// This works on bytes, since some programs fold a line in the middle of a character.
fn unfold(file: [u8]) -> List<Line> {
  var lines = List<Line>(), returns = List<Return>(), number = 0
  for raw in (file.strip_prefix("\u{feff}") else file).split('\n') {
    number += 1
    bytes = raw.strip_suffix("\r") else raw
    if bytes.is_empty() { continue }
    if bytes[0] is ' ' | '\t' and edit lines.last() is some(last) {
      last.bytes.extend(bytes[1..])
    } else {
      lines.push(Line { number, bytes: copy bytes })
    }

    if not bytes.has('\r') { continue }
    index = lines.size - 1
    start = lines[index].bytes.size - bytes.size
    for at, byte in bytes {
      if byte == '\r' { returns.push(Return { number, index, at: start + at }) }
    }
  }

  // What follows one may be folded too.
  for it in returns { refuse_if_it_hides(it, lines[it.index]) }
  lines
}

// Reads NAME;PARAMETER=VALUE:VALUE, where quotes protect a parameter's colons and semicolons.
fn parse_property(line: Line) -> Property {
  text = line.bytes.utf8() else fail Invalid { line: line.number, reason: "this isn't UTF-8" }
  var fields = List<Str>(), start = 0, is_quoted = false
  for at, byte in text.bytes {
    if byte == '"' { is_quoted = not is_quoted }
    if is_quoted or byte is not (';' | ':') { continue }
    fields.push(text[start..at])
    start = at + 1
    if not is_name(fields[0]) { break }
    if byte == ':' {
      return Property {
        line: line.number,
        name: fields[0].upper_ascii(),
        parameters: Map.of(fields[1..], parse_parameter),
        value: text[start..].trim(),
      }
    }
  }

  fail Invalid { line: line.number, reason: "expected an iCalendar line, such as NAME:VALUE" }
}

fn parse_parameter(field: Str) -> (Text, Text) {
  (name, value) = field.cut('=')
  (name.upper_ascii(), (value else "").replace("\"", ""))
}

// Returns the file's VCALENDAR blocks. A file that was cut short is refused.
pub fn parse(file: [u8]) -> List<Component> {
  var calendars = List<Component>(), open = List<Component>()
  for line in unfold(file) {
    property = parse_property(line)
    is_begin = property.name == "BEGIN"
    if open.is_empty() and not (is_begin and property.value.upper_ascii() == "VCALENDAR") {
      fail Invalid { line: line.number, reason: "expected BEGIN:VCALENDAR" }
    }

    if is_begin {
      if open.size == max_depth { fail property.invalid("is nested too deeply") }
      name = property.value.upper_ascii()
      if name == "VEVENT" and open.size > 1 {
        outer = open[open.size - 1]
        fail property.invalid("puts an event inside the {outer.name} at line {outer.line}")
      }

      open.push(Component { line: line.number, name })
    } else if property.name == "END" {
      closed = open.remove(open.size - 1)
      if closed.name != property.value.upper_ascii() {
        fail Invalid { line: line.number, reason: "expected END:{closed.name}" }
      }

      if edit open.last() is some(parent) {
        parent.children.push(closed)
      } else {
        calendars.push(closed)
      }
    } else {
      open[open.size - 1].properties.push(property)
    }
  }

  if open.last() is some(unclosed) {
    fail Invalid { line: unclosed.line, reason: "the file ends before END:{unclosed.name}" }
  }

  if calendars.is_empty() { fail Invalid { line: 1, reason: "the file is empty" } }
  calendars
}
