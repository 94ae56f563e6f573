# Notes

## Rules that must always hold
The known bugs in README.md break some of these. "I" is the office manager.

1. The dates in the findings are exactly the mismatched occurrences. None is added, lost or told twice.
2. I'm never told to release a booking, or any part of one, that a paired meeting uses.
3. Series that produce the same times agree, however they're written or split, and in whichever time zone, unless their rooms, titles or UIDs say that they belong to others, or a skipped meeting has nothing but its times in common with the booking.
4. Every booking that no meeting uses, and every meeting without a room that isn't skipped, is reported. A booking serves one meeting at a time.
5. An export that can't be understood is refused, with its line. It's never half read, since a lost meeting would make its booking look unused.
6. A booking that its room declined never gives a meeting a room, and is never listed to release.
7. If I follow all the advice, no offer shares a second of a room with another offer, or with a booking that I keep.
8. I'm told that no room is free only if, after all the offers, no listed room with enough seats is free for that time.
9. `--rooms` changes no pairing. The same occurrences are reported as without it, and RELEASE, SHORTEN and CHECK are unchanged.
10. I'm never told to book or extend a room for a skipped meeting, and it's never offered one.
11. Another copy of an invitation, under any title, never takes away a title that could pair it.
12. A meeting is never given two bookings for the same second only because both list the same part of its place. If it moves from one booking to an overlapping one, it's paired with both, and so keeps the overlap: neither is shortened while the meeting is on.
13. I can extend a booking as I'm told by adding just the time that's listed.

## Other rules
These are the ones that neither SPEC.md nor README.md gives.

### Refusing an export
- These are refused: hourly and finer rules, BYWEEKNO, EXRULE, RSCALE, free/busy exports, text that isn't UTF-8, a property whose name has a space or another stray character, an event that isn't directly inside an outermost VCALENDAR, an unknown block that has a DTSTART and no X- name, and a time zone with no VTIMEZONE in its calendar, other than UTC.
- A carriage return inside an unfolded line, in any block, is refused if it's directly followed by BEGIN, END or the name of a property that the program reads, in any case, and then a colon or semicolon. Any other stays text.
- A changed occurrence that stands is refused at any RRULE or RDATE that its series doesn't also have, or if it has one and the export lacks the series. A mere copy is ignored, in whatever order its parts are written, and so are some of the series' own dates. If the change's VCALENDAR lacks the series, a copy from any other in the export will do. RANGE=THISANDFUTURE is refused with any RRULE.

### Times
- All-day events and times with no zone are in the office's zone. If no booking has a zone, the office's is the one that most meetings use, or else UTC.
- A time that a clock change skips or repeats takes the offset from before the change. The report marks the second pass through a repeated hour.
- An all-day series whose UNTIL is at 00:00:00 or 23:59:59 UTC ends on that date. Any other time in UTC is read on the office's clock.
- A series' start is always an occurrence, even if its rule wouldn't make it.
- Cancelled events don't count. Those of no length are left out, with a line in the report.

### Versions and changes
- Of events with the same UID and RECURRENCE-ID in one calendar, the highest SEQUENCE counts. A tie between two that differ is refused. Their attendees may differ, so long as both are declined or neither is.
- A changed occurrence keeps the series' title, place, start, length and attendees unless it gives its own. It stands even if the series has no such occurrence.
- A change whose own VCALENDAR lacks its series applies to that series in the export's other calendars of the same name, unless they change that occurrence themselves.

### Places
- A place's parts are the names between its commas, semicolons and line breaks, in any case. These parts are ignored: Microsoft Teams Meeting, Skype Meeting, Zoom Meeting, Webex Meeting, Google Meet, Zoom and Teams.
- A booking's place is its LOCATION, or if that has no parts, its calendar's name (X-WR-CALNAME).
- A place lists itself, and each run of up to eight of its parts in a row. Two places share a room if one lists the other, if they have the same parts in any order, or if both list the whole place of some booking, at any date, that isn't cancelled or declined.
- The office's rooms are the places that the bookings mention, and their calendars' names, apart from a calendar whose bookings are all elsewhere. A meeting names another room only if it lists one of them. So a meeting in "Elm" can be paired with Oak by equal times, if Elm is only ever booked as "Elm, Floor 2".

### Declines
- Only an attendee of a booking with a CUTYPE of ROOM or RESOURCE can decline it. The one that answers is the one whose CN is the calendar's name or, failing that, the booking's whole place, with the same parts in the same order. If it's listed twice, one DECLINED is enough. If there's no such attendee, the booking is declined if its place has parts, and each is a part of the CN of one that declined, and of none that didn't.

### Copies
- Occurrences with the same UID, times and place, with its parts in the same order, are copies. The report shows the one that comes first by its place as written and then by its title. An invitation is skipped only if all its copies are, so that `--skip Busy` can't hide a real meeting, and otherwise it's shown by the first that isn't.
- A booking of several rooms that counts once may list them in any order, and a meeting with any of its UIDs or titles keeps it. Two in calendars of one name are still a double. They also stay apart if each has its own meeting, with its UID and exactly its times.

### Pairing
- A shared UID pairs first, then a shared room and title, then a room with equal times, then a title, then a room with other times, then a title whose meeting names another room, and last equal times alone. Within each, equal times come first, then a booking that covers the meeting, and then one that only overlaps it. The report counts the pairs by equal times alone.
- Between equal claims, the earlier occurrence wins, then the shorter, and then one that names a room. Each meeting gets one room before any gets a second.
- A meeting that has a room for some time is given a second booking for that time only in these cases:
  - The booking has its UID.
  - The booking has its title and shares a room with it, and no single booking that it has can stand in for this one. One can if the two share a room, and it has every part of the meeting's place that this one has. So a meeting in "Oak, Floor 2" keeps a booking of that beside one of "Oak".
  - The booking shares a room with it, and adds a part of its place that none of its bookings has then. So a meeting in "Oak; Elm" keeps Oak and Elm, but not a third booking of them both.

### Advice
- An occurrence is reported if any of it is in the period, under the day that it starts.
- A booking has run out if an earlier meeting with the same title, place, time of day and length had it, no later one has a room, and it isn't still on at the meeting's time. Only the titles that the report shows are compared.
- Of the bookings that adjoin all of a meeting's missing time, the first to have been paired is the one to extend.
- An unused booking with the same room and times as one in use is called a double, and the report names the one to keep.
- A booking under CHECK isn't also listed under SHORTEN.
- Occurrences form one finding only if their names and their times on the office's clock are the same. A pattern needs at least three dates.

### Skipping
- A booking that a skipped meeting keeps isn't offered for that time. It may still be under SHORTEN or CHECK, and another meeting with no better claim to it may still be under BOOK.
- The "Compared" line leaves out skipped meetings. If it would have counted any, the summary's last line counts them. One of no length is only counted as left out.

### Offers
- The list of rooms is UTF-8. A line has the seats, in digits and above 0, then a space or a tab, and then the name. Blank lines are skipped. A name matches a place if the two share a room, and a cancelled or declined booking, at any date, is enough for the room to be accepted.
- A booking's rooms are all that match its place, and all that match the name of any calendar that has it. If bookings with no UID have the same title, place and times, each is taken to be in all their calendars, since the report can't say which one to release.
- A booking holds its rooms, except for time that this report lists to release or shorten. So an unused booking outside the period still holds them. An offer holds its rooms too.
- An occurrence needs all the time that it lacks, without changing rooms. If it has a room for part of its time, that's just the parts that the report lists, which stop at the 31 days. With no booking at all, it's the whole meeting.
- Where copies or tied versions differ in size, the largest counts. Of meetings with no UID and the same title, place and times, the largest are taken to be the ones that lack a room.
- The findings are served as they'd be without `--rooms`: the one with the largest meeting first, then the one with the earliest start, then by text, in code point order. A finding's occurrences go by start, then largest first.
- The first round offers each occurrence its own rooms, if all of them are free. Under BOOK it has none if several listed rooms' names list its whole place. One that this round doesn't serve loses its advice to extend.
- The second round chooses the room that's free and big enough for the most of a finding's remaining occurrences, then the one with fewer seats, then the earlier line. That's offered to each that it can still serve, and so on until no room helps.
