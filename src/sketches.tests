// Occurrences that are short to write, or to generate. Their times are whole hours of one day.
import ./labels { Label }
import ./samples
import ./series { Occurrence }
import ./spans { Span }

pub fn hours(start: Int, end: Int) -> Span { Span { start: start * 3600, end: end * 3600 } }

pub fn held(start: Int, end: Int, title: Str = "", place: Str = "", uid: Str = "") -> Occurrence {
  Occurrence { span: hours(start, end), label: Frozen.of(Label(uid, title, place)) }
}

pub fn office_rooms() -> Set<Text> { Set.of(["oak", "elm"]) }

pub type Hour = Int where 0 <= it <= 4
pub type Hours = Int where 1 <= it <= 3

// With so few names, generated sketches often share one.
pub table Name | text: Str | room: Str {
  missing      | ""        | ""
  first        | "a"       | "Oak"
  second       | "b"       | "Elm"
}

pub data Sketch { start: Hour, length: Hours, title: Name, place: Name, uid: Name }

pub fn drawn(sketches: [Sketch]) -> List<Occurrence> {
  sketches
    .sorted_by(it => it.start)
    .map(it => held(it.start, it.start + it.length, it.title.text, it.place.room, it.uid.text))
}

pub type Sketches = List<Sketch> where it.size <= 8

// The lines that put an event at these times on 9 March 2027.
pub fn Sketch.times(self) -> Text { samples.from("09T0{@start}00", "{@length}H") }

// Each is in its own calendar, since they may share a UID.
pub fn export_of(all: [Sketch]) -> Text {
  events = all.map(it => {
    "SUMMARY:{it.title.text} | LOCATION:{it.place.room} | UID:{it.uid.text} | {it.times()}"
  })

  samples.unnamed([]) + samples.one_by_one(events)
}
