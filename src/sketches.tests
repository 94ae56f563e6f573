// Occurrences that are short to write, or to generate. Their times are whole hours of one day.
import ./labels { Label }
import ./series { Occurrence }
import ./spans { Span }

pub fn hours(start: Int, end: Int) -> Span { Span { start: start * 3600, end: end * 3600 } }

pub fn held(start: Int, end: Int, title: Str = "", place: Str = "", uid: Str = "") -> Occurrence {
  Occurrence { span: hours(start, end), label: Frozen.of(Label(uid, title, place)) }
}

pub fn office_rooms() -> Set<Text> { Set.of(["oak", "elm"]) }

pub type Hour = Int where 0 <= it <= 4
pub type Hours = Int where 1 <= it <= 3

// With so few names, generated sketches often share one.
pub table Name | text: Str | room: Str {
  missing      | ""        | ""
  first        | "a"       | "Oak"
  second       | "b"       | "Elm"
}

pub data Sketch { start: Hour, length: Hours, title: Name, place: Name, uid: Name }

pub fn drawn(sketches: [Sketch]) -> List<Occurrence> {
  sketches
    .sorted_by(it => it.start)
    .map(it => held(it.start, it.start + it.length, it.title.text, it.place.room, it.uid.text))
}
