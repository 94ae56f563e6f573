// What the command prints.
import time { Date }
import ./comparison { Comparison }
import ./days { Day }
import ./expansions { Period }
import ./findings { Action, Entry, Finding, Subject, times_in }
import ./wording
import ./zones { Zone }

pub fn entries_of(outcome: Comparison, zone: Zone) -> List<Entry> {
  claim result.size == outcome.mismatches.size
  claim every at, mismatch in outcome.mismatches {
    result[at] == findings.entry_for(mismatch, zone)
  }

  outcome.mismatches.map(mismatch => findings.entry_for(mismatch, zone))
}

// The findings under one heading.
pub data Section { action: Action, findings: List<Finding> }

// The sections that have any findings, each with its largest first.
pub fn sections_of(entries: [Entry]) -> List<Section> {
  // Expanding all that's under the headings gives each entry as often as it's there, and no other.
  claim every subject: Subject {
    every day: Day {
      result.sum(section => times_in(section.findings, subject, day))
        == entries.count(it => it.subject == subject and it.day == day)
    }
  }

  claim every section in result {
    section.findings.all(it => it.subject.action == section.action)
  }

  claim result.is_empty() == entries.is_empty()

  all = findings.gather(entries).sorted_by(finding => -finding.count)
  var sections = List<Section>()
  for at, action in Action.all {
    invariant sections.is_empty() == all.all(it => Int(it.subject.action) >= at)
    invariant every subject: Subject {
      every day: Day {
        sections.sum(section => times_in(section.findings, subject, day))
          == if Int(subject.action) < at { times_in(all, subject, day) } else { 0 }
      }
    }

    own = all.filter(finding => finding.subject.action == action)
    if not own.is_empty() { sections.push(Section { action, findings: own }) }
  }

  sections
}

fn finding_text(finding: Finding, period: Period) -> Text {
  var text = "  {finding.subject.text}\n"
  schedule = finding.schedule
  for pattern in schedule.patterns { text += "      {wording.pattern(pattern, period.last)}\n" }
  if not schedule.others.is_empty() { text += "      on {wording.dates(schedule.others)}\n" }
  text
}

fn counted(count: Int, noun: Str) -> Text { count.with_noun(noun, "{noun}s") }

fn summary(outcome: Comparison, period: Period, zone: Zone) -> Text {
  var text = "From {wording.date(period.first)} to {wording.date(period.last)}, "
  text += "in the time zone {findings.printable(zone.name)}.\n"
  text += "Compared {counted(outcome.meeting_count, "meeting")} "
  text += "with {counted(outcome.booking_count, "booking")}.\n"
  if outcome.paired_by_time_alone > 0 {
    text += "Paired {counted(outcome.paired_by_time_alone, "meeting")} by equal times alone, "
    text += "which --strict doesn't do.\n"
  }

  if outcome.left_out > 0 {
    text += "Left out {counted(outcome.left_out, "event")} of no length.\n"
  }

  if outcome.skipped_count > 0 {
    text += "Skipped {counted(outcome.skipped_count, "meeting")} by title.\n"
  }

  text
}

fn section_text(section: Section, period: Period) -> Text {
  total = section.findings.sum(finding => Int(finding.count))
  var text = "\n{section.action.heading} ({total.with_commas()})\n"
  for finding in section.findings { text += finding_text(finding, period) }
  text
}

pub fn as_patterns(outcome: Comparison, period: Period, zone: Zone) -> Text {
  // After its summary, the report has each section once, and nothing else.
  claim if sections_of(entries_of(outcome, zone)) returns sections {
    result.bytes
      == summary(outcome, period, zone).bytes
        + if outcome.mismatches.is_empty() {
          "\nThe calendars agree.\n".bytes
        } else {
          sections.flat_map(it => section_text(it, period).bytes)
        }
  }

  var text = summary(outcome, period, zone)
  sections = sections_of(entries_of(outcome, zone))
  if sections.is_empty() { text += "\nThe calendars agree.\n" }
  for section in sections { text += section_text(section, period) }
  text
}

fn entry_text(entry: Entry) -> Text {
  "{Date.from_day_number(entry.day)} {entry.subject.action.name} {entry.subject.text}\n"
}

fn by_date(entries: [Entry]) -> List<Entry> {
  claim is_permutation(result, entries) and result.is_sorted_by(entry => entry.day)

  entries.sorted_by(entry => entry.day)
}

// A line for each mismatched occurrence, by date.
pub fn as_list(outcome: Comparison, zone: Zone) -> Text {
  claim result.bytes == by_date(entries_of(outcome, zone)).flat_map(it => entry_text(it).bytes)

  var text = ""
  for entry in by_date(entries_of(outcome, zone)) { text += entry_text(entry) }
  text
}
