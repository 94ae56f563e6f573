# Notes

## Open questions
- **Which format are the exports in?** The spec names none. The program reads iCalendar (.ics), whose VTIMEZONE blocks are the offset tables.
- **Are equal times enough to pair a meeting with a booking?** The spec says that series with the same times agree, so they are, unless the meeting names another room. But an abandoned booking can then hide behind an unrelated meeting that has no room. So the report counts such pairs, and `--strict` doesn't make them.
- **Is a mere overlap enough?** No. With no UID, room or title in common, a booking from 09:45 to 11:00 isn't paired with a meeting from 10:00 to 11:00. One is listed to release, and the other to book.
- **Does every meeting need a room?** The spec doesn't exempt any, so online and all-day events are reported too.

## Rules that must always hold
1. The dates in the findings are exactly the mismatched occurrences. None is added, lost or told twice.
2. I'm never told to release a booking, or any part of one, that a paired meeting uses.
3. Series that produce the same times agree, however they're written or split, and in whichever time zone, unless their rooms, titles or UIDs say that they belong to others.
4. Every booking that no meeting uses, and every meeting without a room, is reported. A booking serves one meeting at a time.
5. An export that can't be understood is refused, with its line. It's never half read, since a lost meeting would make its booking look unused.

## Other rules
Reading:
- These are refused: hourly and finer rules, BYWEEKNO, EXRULE, RSCALE, free/busy exports, text that isn't UTF-8, a property whose name has a space or another stray character, an event that isn't directly inside an outermost VCALENDAR, an unknown block that has a DTSTART and no X- name, and a time zone with no table in its calendar, other than UTC.
- All-day events and times with no zone are in the office's zone. If no booking has a zone, the office's is the one that most meetings use, or else UTC.
- A time that a clock change skips or repeats takes the offset from before the change. The report marks the second pass through a repeated hour.
- An all-day series whose UNTIL is at 00:00:00 or 23:59:59 UTC ends on that date. Any other time in UTC is read on the office's clock.
- A series' start is always an occurrence, even if its rule wouldn't make it.
- A changed occurrence keeps the series' title, place, start and length unless it gives its own. It stands even if the series is cancelled, or has no such occurrence. A rule or a list of dates of its own is ignored.
- A change whose own VCALENDAR lacks its series applies to that series in the export's other calendars of the same name, unless they change that occurrence themselves.
- Of events with the same UID and RECURRENCE-ID in one calendar, the highest SEQUENCE counts. A tie between two that differ is refused.
- Occurrences with the same UID, place and times count once. Cancelled events don't count, and those of no length are left out, with a line in the report.
- A booking's room is its LOCATION, or else its calendar's name (X-WR-CALNAME).
- These parts of a place are ignored: Microsoft Teams Meeting, Skype Meeting, Zoom Meeting, Webex Meeting and Google Meet.

Pairing:
- A shared UID pairs first, then a shared room and title, then either of those. For each, equal times come first, then a booking that covers the meeting, and then one that only overlaps it.
- Between equal claims, the earlier occurrence wins, then the shorter, and then one that names a room.
- Names are compared without regard to case. A place may list rooms, with commas or semicolons. A place that the bookings never mention isn't taken for a room, and nor is the name of a calendar whose bookings are all elsewhere.
- A meeting uses one room at a time, unless it names more or shares their UID. It isn't reported while it has any room, even if it names others too.
- A second booking of a room is kept if it adds any part of the meeting's place, as "Oak, Elm" or "Oak, Floor 2" may add to "Oak".
- An occurrence is reported if any of it is in the period, under the day that it starts.
- The calendars are expanded 31 days beyond each end of the period. An unused booking that runs past that is listed to shorten, and not to release.

Advice:
- A meeting with no room is listed under EXTEND if an earlier one with its title, place, time of day and length had a room, no later one has, and that booking isn't still on at the meeting's time. Only the expanded time is searched.
- Advice to extend or book doesn't check that the room is free.
- An unused booking with the same room and times as one in use is called a double, and the report names the one to keep.
- A booking under CHECK isn't also listed under SHORTEN.
- Occurrences form one finding only if their names and their times on the office's clock are the same. A pattern needs at least three dates.
