# Notes

## Open questions
- **Should a meeting that moves from one booking to an overlapping one keep the overlap?** It does, since rule 2 outranks rule 12. Say that a meeting at "London" is 10:00-12:00, and is paired with "Oak, London" until 11:30 and then with "Elm, London", which starts at 10:30. It's given one at a time, but Elm isn't shortened by 10:30-11:30.

## Rules that must always hold
The known bugs among README.md's limits break some of these.

1. The dates in the findings are exactly the mismatched occurrences. None is added, lost or told twice.
2. I'm never told to release a booking, or any part of one, that a paired meeting uses.
3. Series that produce the same times agree, however they're written or split, and in whichever time zone, unless their rooms, titles or UIDs say that they belong to others, or a skipped meeting has nothing but its times in common with the booking.
4. Every booking that no meeting uses, and every meeting without a room that isn't skipped, is reported. A booking serves one meeting at a time.
5. An export that can't be understood is refused, with its line. It's never half read, since a lost meeting would make its booking look unused.
6. A booking that its room declined never gives a meeting a room, and is never listed to release.
7. If I follow all the advice, no offer shares a second of a room with another offer, or with a booking that I keep.
8. I'm told that no room is free only if, after all the offers, no listed room with enough seats is free for that time.
9. `--rooms` changes no pairing. The same occurrences are reported as without it, and RELEASE, SHORTEN and CHECK are unchanged.
10. I'm never told to book or extend a room for a skipped meeting, and it's never offered one.
11. Another copy of an invitation, under any title, never takes away a title that could pair it.
12. A meeting never keeps two bookings at once only because both list the same part of its place.
13. I can extend a booking as I'm told by adding just the time that's listed.

## Other rules
Reading:
- Exports are iCalendar (.ics), whose VTIMEZONE blocks are the offset tables.
- The meetings' file name is refused among the bookings, before any file is read, if it's spelled exactly the same.
- These are refused: hourly and finer rules, BYWEEKNO, EXRULE, RSCALE, free/busy exports, text that isn't UTF-8, a property whose name has a space or another stray character, an event that isn't directly inside an outermost VCALENDAR, an unknown block that has a DTSTART and no X- name, and a time zone with no table in its calendar, other than UTC.
- A carriage return inside a line is refused, with its line, if it's directly followed by BEGIN, END or the name of a property that the program reads, in any case, and then a colon or semicolon. That goes for the line once it's unfolded, in any block. Any other stays text.
- All-day events and times with no zone are in the office's zone. If no booking has a zone, the office's is the one that most meetings use, or else UTC.
- The office's clock makes the changes of every table with its zone's name, even if they contradict each other.
- A time that a clock change skips or repeats takes the offset from before the change. The report marks the second pass through a repeated hour.
- An all-day series whose UNTIL is at 00:00:00 or 23:59:59 UTC ends on that date. Any other time in UTC is read on the office's clock.
- A series' start is always an occurrence, even if its rule wouldn't make it.
- A changed occurrence keeps the series' title, place, start, length and attendees unless it gives its own. It stands even if the series is cancelled, or has no such occurrence. So does an event's older version in another VCALENDAR.
- If a changed occurrence stands, and has an RRULE or RDATE that its series doesn't also have, or the export lacks the series, the export is refused with that property's line. A mere copy is ignored, in whatever order its parts are written, and so are some of the series' own dates. If the change's VCALENDAR lacks the series, a copy from any other in the export will do. RANGE=THISANDFUTURE is refused with any RRULE.
- A change whose own VCALENDAR lacks its series applies to that series in the export's other calendars of the same name, unless they change that occurrence themselves.
- Of events with the same UID and RECURRENCE-ID in one calendar, the highest SEQUENCE counts. A tie between two that differ is refused. Their attendees may differ, so long as both are declined or neither is.
- A booking that its room declined counts as cancelled. The room is the attendee with a CUTYPE of ROOM or RESOURCE whose CN is the calendar's name or, failing that, the booking's whole place. A CN has to have the same parts in the same order for that. If the room is listed twice, one DECLINED is enough.
- If no attendee is the booking's room, it counts as cancelled if its place has parts, and each is a part of the CN of a room or resource that declined, and of none that didn't. A booking with no place of its own has its calendar's name for this. Nobody else's answer cancels anything, and nor does any in the meetings' export.
- Occurrences with the same UID, place and times are copies, and count once. The place's parts have to be in the same order for that. The report shows the one that comes first by its place as written and then by its title, but any copy's title pairs them.
- Cancelled events don't count, and those of no length are left out, with a line in the report.
- An export of bookings needn't be one room's. A booking's room is its LOCATION, or else its calendar's name (X-WR-CALNAME).
- Bookings with the same title, place and times count once if they're in differently named calendars and the place lists each of those names, in any order. A meeting with any of their UIDs or their copies' titles keeps that booking. Two in one calendar, or in calendars of one name, are still a double. They also stay apart if each has its own meeting, with its UID and exactly its times.
- These parts of a place are ignored: Microsoft Teams Meeting, Skype Meeting, Zoom Meeting, Webex Meeting, Google Meet, Zoom and Teams.

Pairing:
- Every meeting that isn't skipped needs a room, even if it's online or all day.
- Rooms are guessed from the bookings' places. So a meeting in "Elm" can be paired with Oak by equal times, if Elm is only ever booked as "Elm, Floor 2".
- Equal times alone pair, unless the meeting names another room, it's skipped or `--strict` is given, and the report counts such pairs. A mere overlap doesn't pair, and any overlap with a shared title beats equal times alone.
- A shared UID pairs first, then a shared room and title, then a room with equal times, then a title, then a room with other times, then a title whose meeting names another room, and last equal times alone. Within each, equal times come first, then a booking that covers the meeting, and then one that only overlaps it.
- Between equal claims, the earlier occurrence wins, then the shorter, and then one that names a room.
- Names are compared without regard to case. A place may list rooms, with commas or semicolons, in any order, and a listed room's own name may have up to eight such parts. A place that the bookings never mention isn't taken for a room, and nor is the name of a calendar whose bookings are all elsewhere.
- Two places also share a room when both list one that's the whole place of some booking, at any date: its LOCATION, or else its calendar's name. A cancelled or declined booking doesn't count for this.
- A meeting uses one room at a time, unless it names more or shares their UID. It isn't reported while it has any room, even if it names others too. An overflow room that shares only its title is released.
- A second booking of a room, with the meeting's title, is kept if it adds any part of the meeting's place, as "Oak, Elm" or "Oak, Floor 2" may add to "Oak".
- A booking that shares only a place with a meeting, and no UID or title, isn't given to it while it has another, unless it adds a part of the meeting's place that none of its bookings has then. So a meeting in "Oak; Elm" keeps Oak and Elm, but not a third booking of them both.
- An occurrence is reported if any of it is in the period, under the day that it starts.
- The calendars are expanded 31 days beyond each end of the period. An unused booking that runs past that is listed to shorten, and not to release. A meeting whose booking ran out before that is listed to book.

Advice:
- A meeting with no room is listed under EXTEND if an earlier one with its title, place, time of day and length had a room, no later one has, and that booking isn't still on at the meeting's time. Only the expanded time is searched, and only the titles that the report shows.
- A booking that's named to cover missing time adjoins every stretch of it, and is the first such one to have been paired. If none does, the meeting is under BOOK, with "no room for" and those times.
- Without `--rooms`, advice to extend or book doesn't check that the room is free.
- An unused booking with the same room and times as one in use is called a double, and the report names the one to keep.
- A booking under CHECK isn't also listed under SHORTEN.
- Occurrences form one finding only if their names and their times on the office's clock are the same. A pattern needs at least three dates.

Skipping, with `--skip`:
- An occurrence of a meeting is skipped if its own whole title matches one that's given, as titles match in pairing. Bookings are never skipped.
- An invitation is skipped only if all its copies have skipped titles, so that `--skip Busy` can't hide a real meeting. Otherwise it's reported by a title that isn't skipped, and paired by any.
- A skipped meeting keeps a booking that has its UID, room or title, so that room isn't offered for that time. The booking may still be under SHORTEN or CHECK, and another meeting with no better claim to it may still be under BOOK.
- A title that matches nothing is fine. A blank one is refused, so an untitled meeting can't be skipped.
- The "Compared" line leaves out skipped meetings. If it would have counted any, the summary's last line counts them. One of no length is only counted as left out.

Offers, with `--rooms`:
- The file is UTF-8, and has a line for each room: its seats in digits, a space or a tab, and its name. Blank lines are skipped. Names match as two places do in pairing.
- A file with no rooms is refused. So is a line with no name or no whole number of seats above 0, a room that matches an earlier one, and a room that matches no place or calendar name in the bookings, at any date. A cancelled or declined booking is enough for that.
- A booking's rooms are all that match its place, and all that match the name of any calendar that has it. If bookings with no UID have the same title, place and times, each is taken to be in all their calendars, since the report can't say which one to release.
- A booking holds its rooms, except for time that this report lists to release or shorten. So an unused booking outside the period still holds them. An offer holds its rooms too, and no room is free beyond the 31 days.
- An occurrence under BOOK or EXTEND needs all the time that it lacks, without changing rooms. If it has a room for part of its time, that's just the parts that the report lists, which stop at the 31 days. With no booking at all, it's the whole meeting.
- Its size is its number of ATTENDEE lines, less rooms, resources and those who declined. Where copies or tied versions differ, the largest counts. Of meetings with no UID and the same title, place and times, the largest are taken to be the ones that lack a room.
- The findings are served as they'd be without the option: the one with the largest meeting first, then the one with the earliest start, then by text, in code point order. A finding's occurrences go by start, then largest first.
- The first round offers each occurrence its own rooms, whatever their seats, if it has any and all are free. Under EXTEND they're the named booking's, and under BOOK those that match the meeting's place. But it has none under BOOK if its whole place is a part, or a run of parts, of several listed rooms' names.
- The second round chooses the room that's free and big enough for the most of a finding's remaining occurrences, then the one with fewer seats, then the earlier line. That's offered to each that it can still serve, and so on until no room helps.
- An offer says "once released" if it uses any time that's listed to release or shorten in its rooms.
- An occurrence that the first round doesn't serve goes under BOOK, and loses its advice to extend.
