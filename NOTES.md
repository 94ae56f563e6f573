# Notes

## Open questions
- **Should a booking of two rooms count once if two simultaneous meetings each have one of its UIDs?** It doesn't, if both have exactly its times. By rule 3 those agree, and as one booking it would leave one of them without a room.
- **Does a cancelled or declined booking show that its place is a room which two lists can share?** It doesn't, since cancelled events don't count. So if plain "Oak" is only ever in those, "Oak; catering" doesn't match "Oak; bring laptop".

## Rules that must always hold
1. The dates in the findings are exactly the mismatched occurrences. None is added, lost or told twice.
2. I'm never told to release a booking, or any part of one, that a paired meeting uses.
3. Series that produce the same times agree, however they're written or split, and in whichever time zone, unless their rooms, titles or UIDs say that they belong to others.
4. Every booking that no meeting uses, and every meeting without a room, is reported. A booking serves one meeting at a time.
5. An export that can't be understood is refused, with its line. It's never half read, since a lost meeting would make its booking look unused.
6. A booking that its room declined never gives a meeting a room, and is never listed to release.

## Other rules
Reading:
- Exports are iCalendar (.ics), whose VTIMEZONE blocks are the offset tables.
- These are refused: hourly and finer rules, BYWEEKNO, EXRULE, RSCALE, free/busy exports, text that isn't UTF-8, a property whose name has a space or another stray character, an event that isn't directly inside an outermost VCALENDAR, an unknown block that has a DTSTART and no X- name, and a time zone with no table in its calendar, other than UTC.
- A carriage return inside a line is refused, with its line, if it's directly followed by BEGIN, END or the name of a property that the program reads, in any case, and then a colon or semicolon. That goes for the line once it's unfolded, in any block. Any other stays text.
- All-day events and times with no zone are in the office's zone. If no booking has a zone, the office's is the one that most meetings use, or else UTC.
- The office's clock makes the changes of every table with its zone's name, even if they contradict each other.
- A time that a clock change skips or repeats takes the offset from before the change. The report marks the second pass through a repeated hour.
- An all-day series whose UNTIL is at 00:00:00 or 23:59:59 UTC ends on that date. Any other time in UTC is read on the office's clock.
- A series' start is always an occurrence, even if its rule wouldn't make it.
- A changed occurrence keeps the series' title, place, start, length and attendees unless it gives its own. It stands even if the series is cancelled, or has no such occurrence. So does an event's older version in another VCALENDAR.
- If a changed occurrence stands, and has an RRULE or RDATE that its series doesn't also have, or the export lacks the series, the export is refused with that property's line. A mere copy is ignored, in whatever order its parts are written, and so are some of the series' own dates. If the change's VCALENDAR lacks the series, a copy from any other in the export will do. RANGE=THISANDFUTURE is refused with any RRULE.
- A change whose own VCALENDAR lacks its series applies to that series in the export's other calendars of the same name, unless they change that occurrence themselves.
- Of events with the same UID and RECURRENCE-ID in one calendar, the highest SEQUENCE counts. A tie between two that differ is refused. Their attendees may differ, so long as both are declined or neither is.
- A booking that its room declined counts as cancelled. The room is the attendee with a CUTYPE of ROOM or RESOURCE whose CN is the calendar's name or, failing that, the booking's whole place. A CN is compared as a place is. If the room is listed twice, one DECLINED is enough. Nobody else's answer matters, and nor does any in the meetings' export.
- Occurrences with the same UID, place and times count once. Cancelled events don't count, and those of no length are left out, with a line in the report.
- An export of bookings needn't be one room's. A booking's room is its LOCATION, or else its calendar's name (X-WR-CALNAME).
- Bookings with the same title, place and times count once if they're in differently named calendars and the place lists each of those names, in any order. A meeting with any of their UIDs keeps that booking. Two in one calendar, or in calendars of one name, are still a double.
- These parts of a place are ignored: Microsoft Teams Meeting, Skype Meeting, Zoom Meeting, Webex Meeting and Google Meet.

Pairing:
- Every meeting needs a room, even if it's online or all day.
- Rooms are guessed from the bookings' places. So a meeting in "Elm" can be paired with Oak by equal times, if Elm is only ever booked as "Elm, Floor 2".
- Equal times alone pair, unless the meeting names another room or `--strict` is given, and the report counts such pairs. A mere overlap doesn't pair, and any overlap with a shared title beats equal times alone.
- A shared UID pairs first, then a shared room and title, then either of those. For each, equal times come first, then a booking that covers the meeting, and then one that only overlaps it.
- Between equal claims, the earlier occurrence wins, then the shorter, and then one that names a room.
- Names are compared without regard to case. A place may list rooms, with commas or semicolons, in any order, and a listed room's own name may have up to eight such parts. A place that the bookings never mention isn't taken for a room, and nor is the name of a calendar whose bookings are all elsewhere.
- Two places also share a room when both list one that's the whole place of some booking, at any date: its LOCATION, or else its calendar's name.
- A meeting uses one room at a time, unless it names more or shares their UID. It isn't reported while it has any room, even if it names others too. An overflow room that shares only its title is released.
- A second booking of a room is kept if it adds any part of the meeting's place, as "Oak, Elm" or "Oak, Floor 2" may add to "Oak".
- An occurrence is reported if any of it is in the period, under the day that it starts.
- The calendars are expanded 31 days beyond each end of the period. An unused booking that runs past that is listed to shorten, and not to release. A meeting whose booking ran out before that is listed to book.

Advice:
- A meeting with no room is listed under EXTEND if an earlier one with its title, place, time of day and length had a room, no later one has, and that booking isn't still on at the meeting's time. Only the expanded time is searched.
- Advice to extend or book doesn't check that the room is free.
- An unused booking with the same room and times as one in use is called a double, and the report names the one to keep.
- A booking under CHECK isn't also listed under SHORTEN.
- Occurrences form one finding only if their names and their times on the office's clock are the same. A pattern needs at least three dates.
