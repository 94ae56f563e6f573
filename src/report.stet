// What the command prints.
import time { Date }
import ./comparison { Comparison }
import ./expansions { Period }
import ./findings { Action, Entry, Finding }
import ./wording
import ./zones { Zone }

fn entries_of(result: Comparison, zone: Zone) -> List<Entry> {
  result.mismatches.map(mismatch => findings.entry_for(mismatch, zone))
}

fn finding_text(finding: Finding, period: Period) -> Text {
  var text = "  {finding.subject.text}\n"
  schedule = finding.schedule
  for pattern in schedule.patterns { text += "      {wording.pattern(pattern, period.last)}\n" }
  if not schedule.others.is_empty() { text += "      on {wording.dates(schedule.others)}\n" }
  text
}

fn counted(count: Int, noun: Str) -> Text { count.with_noun(noun, "{noun}s") }

fn summary(result: Comparison, period: Period, zone: Zone) -> Text {
  var text = "From {wording.date(period.first)} to {wording.date(period.last)}, "
  text += "in the time zone {findings.printable(zone.name)}.\n"
  text += "Compared {counted(result.meeting_count, "meeting")} "
  text += "with {counted(result.booking_count, "booking")}.\n"
  if result.paired_by_time_alone > 0 {
    text += "Paired {counted(result.paired_by_time_alone, "meeting")} by equal times alone, "
    text += "which --strict doesn't do.\n"
  }

  if result.left_out > 0 {
    text += "Left out {counted(result.left_out, "event")} of no length.\n"
  }

  text
}

// The findings under their actions, with the largest first.
pub fn as_patterns(result: Comparison, period: Period, zone: Zone) -> Text {
  var text = summary(result, period, zone)
  all = findings.gather(entries_of(result, zone)).sorted_by(finding => -finding.count)
  if all.is_empty() { text += "\nThe calendars agree.\n" }
  for action in Action.all {
    section = all.filter(finding => finding.subject.action == action)
    if section.is_empty() { continue }
    text += "\n{action.heading} ({section.sum(finding => Int(finding.count)).with_commas()})\n"
    for finding in section { text += finding_text(finding, period) }
  }

  text
}

// A line for each mismatched occurrence, by date.
pub fn as_list(result: Comparison, zone: Zone) -> Text {
  var text = ""
  for Entry { subject, day } in entries_of(result, zone).sorted_by(entry => entry.day) {
    text += "{Date.from_day_number(day)} {subject.action.name} {subject.text}\n"
  }

  text
}
