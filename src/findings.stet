// Gathers the mismatches that differ only in their day.
import printf
import ./days { Day }
import ./labels { Label }
import ./mismatches { Mismatch, Offer }
import ./schedules { Schedule }
import ./spans { Span }
import ./wording
import ./zones { Zone }

pub table Action | heading: Str {
  release        | "RELEASE: bookings that no meeting uses"
  extend         | "EXTEND: bookings that fall short of their meetings"
  book           | "BOOK: meetings that have no room"
  shorten        | "SHORTEN: bookings to keep, which are longer than their meetings"
  check          | "CHECK: bookings to keep, whose meetings name another room"
}

// All that's said about a mismatch, apart from its day.
pub data Subject { action: Action, text: Text }

pub data Entry { subject: Subject, day: Day }

pub data Finding { subject: Subject, count: Size, schedule: Schedule }

// How often this subject comes up on this day, when the findings are expanded.
pub spec fn times_in(all: [Finding], subject: Subject, day: Day) -> Int {
  all.sum(it => if it.subject == subject { it.schedule.times(day) } else { 0 })
}

// Anyone who sends an invitation can choose its words, so they mustn't reach a terminal as they
// are.
pub fn printable(text: Str) -> Text { printf.replace_control_chars(text.replace("\n", " ")) }

fn named(label: Label) -> Text {
  title = if label.title.is_empty() { "Untitled" } else { "\"{printable(label.title)}\"" }
  if label.place.text.is_empty() { title } else { "{title} ({printable(label.place.text)})" }
}

pub fn action_for(mismatch: Mismatch) -> Action {
  claim (result == :release) == (mismatch.problem is :unused)
  claim (result == :shorten) == (mismatch.problem is :spare(_))
  claim (result == :check) == (mismatch.problem is :elsewhere(_))
  claim (result == :book)
    == (mismatch.problem is :crowded(_, _) | :short(_, none)
      or (mismatch.problem is :no_room and mismatch.hint is not some(:lapsed(_)))
      or (mismatch.problem is :no_room | :short(_, _)
        and mismatch.offer is some(offer)
        and not offer.is_own))

  match mismatch.problem {
    :unused => :release
    :spare(_) => :shorten
    :elsewhere(_) => :check
    :no_room | :short(_, _) | :crowded(_, _) => if mismatch.booking_to_extend() is none {
      :book
    } else {
      :extend
    }
  }
}

fn times_of(spans: [Span], zone: Zone, day: Day) -> Text {
  wording.list(spans.map(span => wording.times(zone, span, day)))
}

fn offer_text(offer: Offer) -> Text {
  if offer.rooms.is_empty() { return "; no room is free" }
  names = wording.list(offer.names.map(name => printable(name)))
  "; take {names}{if offer.awaits_release { " once released" } else { "" }}"
}

// What's said after the occurrence's name and times.
fn detail_of(mismatch: Mismatch, zone: Zone, day: Day) -> Text {
  to_extend = mismatch.booking_to_extend()
  match mismatch.problem {
    :unused if mismatch.hint is some(:twin(twin)) => ": a double, so keep {named(twin.label)}"
    :no_room if to_extend is some(booking) => ": extend {named(booking.label)}, which has run out"
    :unused | :no_room => ""
    :spare(spans) => ": unused {times_of(spans, zone, day)}"
    :elsewhere(meeting) => ": the meeting is {named(meeting)}"
    :short(spans, _) if to_extend is some(booking) =>
      ": extend {named(booking.label)} to cover {times_of(spans, zone, day)}"
    :short(spans, _) => ": no room for {times_of(spans, zone, day)}"
    :crowded(spans, booking) =>
      ": no room for {times_of(spans, zone, day)}, and another meeting uses {named(booking)}"
  }
}

pub fn entry_for(mismatch: Mismatch, zone: Zone) -> Entry {
  claim result.subject.action == action_for(mismatch)
  claim 0 <= zone.wall_of(mismatch.occurrence.span.start) - result.day * 86_400 < 86_400

  (span, label) = (mismatch.occurrence.span, mismatch.occurrence.label)
  day = Day(days.day_of(zone.wall_of(span.start)))
  var text = "{named(label)}, {wording.times(zone, span, day)}{detail_of(mismatch, zone, day)}"
  if mismatch.offer is some(offer) { text += offer_text(offer) }
  Entry { subject: Subject { action: action_for(mismatch), text }, day }
}

// If the findings have different subjects, at most one of them counts toward a subject's times.
proof fn one_finding_counts(all: [Finding], subject: Subject, day: Day) {
  require every a in 0..all.size {
    every b in 0..a { all[a].subject != all[b].subject }
  }

  claim if not all.any(it => it.subject == subject) { times_in(all, subject, day) == 0 }
  claim every it in all {
    if it.subject == subject { times_in(all, subject, day) == it.schedule.times(day) }
  }

  if all.size > 0 { one_finding_counts(all[..all.size - 1], subject, day) }
}

// The findings come in the order of their first entries.
pub fn gather(entries: [Entry]) -> List<Finding> {
  // Each entry's subject has one finding, which expands to exactly that subject's days.
  claim every entry in entries { result.any(finding => finding.subject == entry.subject) }
  claim every a in 0..result.size {
    every b in 0..a { result[a].subject != result[b].subject }
  }

  claim every finding in result {
    every day: Day {
      finding.schedule.times(day)
        == entries.count(it => it.subject == finding.subject and it.day == day)
    }
  }

  claim every finding in result {
    finding.count == entries.count(it => it.subject == finding.subject) and finding.count > 0
  }

  claim every subject: Subject {
    every day: Day {
      times_in(result, subject, day) == entries.count(it => it.subject == subject and it.day == day)
    }
  } by {
    one_finding_counts(result, subject, day)
  }

  var by_subject = Map<Subject, List<Day>>()
  for at, entry in entries {
    invariant every it in entries[..at] { by_subject.has(it.subject) }
    invariant every subject, all in by_subject {
      every day: Day {
        all.count_of(day) == entries[..at].count(it => it.subject == subject and it.day == day)
      }
    }

    invariant every subject, all in by_subject {
      all.size == entries[..at].count(it => it.subject == subject) and all.size > 0
    }

    by_subject.get_or_insert(entry.subject, []).push(entry.day)
  }

  by_subject.entry_list().map(it => Finding {
    subject: it.key,
    count: it.value.size,
    schedule: schedules.condense(it.value),
  })
}
