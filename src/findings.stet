// Gathers the mismatches that differ only in their day.
import printf
import ./comparison { Mismatch }
import ./days { Day }
import ./labels { Label }
import ./offers { Offer }
import ./schedules { Schedule }
import ./spans { Span }
import ./wording
import ./zones { Zone }

pub table Action | heading: Str {
  release        | "RELEASE: bookings that no meeting uses"
  extend         | "EXTEND: bookings that fall short of their meetings"
  book           | "BOOK: meetings that have no room"
  shorten        | "SHORTEN: bookings to keep, which are longer than their meetings"
  check          | "CHECK: bookings to keep, whose meetings name another room"
}

// All that's said about a mismatch, apart from its day.
pub data Subject { action: Action, text: Text }

pub data Entry { subject: Subject, day: Day }

pub data Finding { subject: Subject, count: Size, schedule: Schedule }

// How often this subject comes up on this day, when the findings are expanded.
pub spec fn times_in(all: [Finding], subject: Subject, day: Day) -> Int {
  all.sum(it => if it.subject == subject { it.schedule.times(day) } else { 0 })
}

// Anyone who sends an invitation can choose its words, so they mustn't reach a terminal as they
// are.
pub fn printable(text: Str) -> Text { printf.replace_control_chars(text.replace("\n", " ")) }

fn named(label: Label) -> Text {
  title = if label.title.is_empty() { "Untitled" } else { "\"{printable(label.title)}\"" }
  if label.place.text.is_empty() { title } else { "{title} ({printable(label.place.text)})" }
}

// A meeting isn't told to extend a booking unless that booking's rooms are free, or nobody looked.
fn may_extend(mismatch: Mismatch) -> Bool { mismatch.offer?.is_own else true }

pub fn action_for(mismatch: Mismatch) -> Action {
  claim (result == :release) == (mismatch.problem is :unused)
  claim (result == :shorten) == (mismatch.problem is :spare(_))
  claim (result == :check) == (mismatch.problem is :elsewhere(_))
  claim (result == :book)
    == (mismatch.problem is :crowded(_, _) | :short(_, none)
      or (mismatch.problem is :no_room and mismatch.related is none)
      or (mismatch.problem is :no_room | :short(_, _)
        and mismatch.offer is some(offer)
        and not offer.is_own))

  match mismatch.problem {
    :unused => :release
    :spare(_) => :shorten
    :elsewhere(_) => :check
    :no_room => if mismatch.related is not none and may_extend(mismatch) { :extend } else { :book }
    :short(_, some(_)) => if may_extend(mismatch) { :extend } else { :book }
    :short(_, none) | :crowded(_, _) => :book
  }
}

fn parts_of(spans: [Span], zone: Zone, day: Day) -> Text {
  wording.list(spans.map(span => wording.times(zone, span, day)))
}

fn offer_text(offer: Offer) -> Text {
  if offer.rooms.is_empty() { return "; no room is free" }
  names = wording.list(offer.names.map(name => printable(name)))
  "; take {names}{if offer.awaits_release { " once released" } else { "" }}"
}

pub fn entry_for(mismatch: Mismatch, zone: Zone) -> Entry {
  claim result.subject.action == action_for(mismatch)
  claim 0 <= zone.wall_of(mismatch.occurrence.span.start) - result.day * 86_400 < 86_400

  (span, label) = (mismatch.occurrence.span, mismatch.occurrence.label)
  day = Day(days.day_of(zone.wall_of(span.start)))
  detail = match mismatch.problem {
    :unused => if mismatch.related is some(twin) {
      ": a double, so keep {named(twin.label)}"
    } else {
      ""
    }
    :no_room => if mismatch.related is some(lapsed) and may_extend(mismatch) {
      ": extend {named(lapsed.label)}, which has run out"
    } else {
      ""
    }
    :spare(spans) => ": unused {parts_of(spans, zone, day)}"
    :elsewhere(meeting) => ": the meeting is {named(meeting)}"
    :short(spans, some(booking)) if may_extend(mismatch) =>
      ": extend {named(booking.label)} to cover {parts_of(spans, zone, day)}"
    :short(spans, _) => ": no room for {parts_of(spans, zone, day)}"
    :crowded(spans, booking) =>
      ": no room for {parts_of(spans, zone, day)}, and another meeting uses {named(booking)}"
  }

  var text = "{named(label)}, {wording.times(zone, span, day)}{detail}"
  if mismatch.offer is some(offer) { text += offer_text(offer) }
  Entry { subject: Subject { action: action_for(mismatch), text }, day }
}

// If the findings have different subjects, at most one of them counts toward a subject's times.
proof fn one_finding_counts(all: [Finding], subject: Subject, day: Day) {
  require every a in 0..all.size {
    every b in 0..a { all[a].subject != all[b].subject }
  }

  claim if not all.any(it => it.subject == subject) { times_in(all, subject, day) == 0 }
  claim every it in all {
    if it.subject == subject { times_in(all, subject, day) == it.schedule.times(day) }
  }

  if all.size > 0 { one_finding_counts(all[..all.size - 1], subject, day) }
}

// The findings come in the order of their first entries.
pub fn gather(entries: [Entry]) -> List<Finding> {
  // Each entry's subject has one finding, which expands to exactly that subject's days.
  claim every entry in entries { result.any(finding => finding.subject == entry.subject) }
  claim every a in 0..result.size {
    every b in 0..a { result[a].subject != result[b].subject }
  }

  claim every finding in result {
    every day: Day {
      finding.schedule.times(day)
        == entries.count(it => it.subject == finding.subject and it.day == day)
    }
  }

  claim every finding in result {
    finding.count == entries.count(it => it.subject == finding.subject) and finding.count > 0
  }

  claim every subject: Subject {
    every day: Day {
      times_in(result, subject, day) == entries.count(it => it.subject == subject and it.day == day)
    }
  } by {
    one_finding_counts(result, subject, day)
  }

  var by_subject = Map<Subject, List<Day>>()
  for at, entry in entries {
    invariant every it in entries[..at] { by_subject.has(it.subject) }
    invariant every subject, all in by_subject {
      every day: Day {
        all.count_of(day) == entries[..at].count(it => it.subject == subject and it.day == day)
      }
    }

    invariant every subject, all in by_subject {
      all.size == entries[..at].count(it => it.subject == subject) and all.size > 0
    }

    by_subject.get_or_insert(entry.subject, []).push(entry.day)
  }

  by_subject.entry_list().map(it => Finding {
    subject: it.key,
    count: it.value.size,
    schedule: schedules.condense(it.value),
  })
}
