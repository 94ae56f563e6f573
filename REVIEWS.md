# Reviews

## 7 January 2027, at 82aa4fd

I read the code and claims, and ran the built program on:

- About 60 small offices, with copies, declined rooms, odd titles to skip, damaged exports and the years 1 and 9999. An export that was cut short at any byte, other than its last line break, was refused.
- 1,479 random series in two time zones, against dateutil's expansion of them. All agreed.
- 6,000 random offices with copies and bookings of several rooms. Nothing panicked, shuffling the exports changed no finding, `--rooms` changed nothing under RELEASE, SHORTEN or CHECK, and no skipped title came under BOOK or EXTEND.
- Large offices, of up to 835,200 meetings and as many bookings. That one, with 400 rooms and all paired by equal times alone, took 22 s and 6 GB.

Below, the period is March 2027, times are in UTC, and an event is on 2 March and has a UID of its own unless another is given.

### Bugs, worst first

**1. A second copy of an invitation, under another title, gets the meeting's booking released.**

- Input: the meetings' export has two VCALENDARs, Alice's and Bob's. Each has UID `s`, 10:00-11:00, with no place. Alice's is titled "Sales", and Bob's "Busy". Oak's calendar has "Sales", 09:45-11:00.
- Right: keep the booking, and shorten it by 09:45-10:00, as the program says without Bob's copy. README.md pairs a meeting with a booking that overlaps it and has its title, and called it proved that such a booking is left in place.
- Got: `RELEASE "Sales" (Oak), 09:45-11:00` and `BOOK "Busy", 10:00-11:00`, with no warning.
- The same happens if Bob's copy is "FW: Sales" or has no title, but not if it's "Weekly". With `--strict` it happens at equal times too. `--skip Busy` cures this input, but releases the booking if that's titled "Busy".
- Copies of a booking do it too. With just Alice's meeting, add a second export of Oak in which the booking has the same UID and the title "Alice Smith". It's released, and "Sales" is under BOOK.

**2. Copies that list the same rooms in another order count twice.**

- Input: two VCALENDARs of meetings have UID `s`, "Sales", 10:00-11:00. One's place is `Oak; Elm`, and the other's `Elm; Oak`. Oak's and Elm's calendars each have that event, at `Oak; Elm`. Ash's is empty, and `--rooms` lists all three.
- Right: one meeting, and the calendars agree. NOTES.md counts occurrences with the same UID, place and times once, and lets a place list its rooms in any order.
- Got: `Compared 2 meetings with 1 booking`, and `BOOK "Sales" (Oak; Elm), 10:00-11:00; take Ash`.
- For bookings, take one such meeting, and two exports with no calendar name that each have UID `b`, "Sales", 10:00-11:00, in those two orders. The program says `RELEASE "Sales" (Oak; Elm)`, and doesn't call it a double. That's the very event that the meeting uses.

**3. A booking doesn't go to the meeting that NOTES.md says it does.** NOTES.md ranks a shared room and a shared title alike, and then puts equal times first, covering second and a mere overlap last. The owner may prefer the program's order, but then NOTES.md is wrong.

- Input: "Board" in Oak, 10:00-11:00, and "Sales" with no place, 09:30-10:30. Oak's calendar has "Sales", 10:00-12:00.
- Right: the booking covers "Board" and only overlaps "Sales", so "Board" has it for the whole hour.
- Got: `BOOK "Board" (Oak), 10:00-11:00: no room for 10:00-10:30, and another meeting uses "Sales" (Oak)`.
- An overlap can beat equal times too. With "Sales" in Elm, 10:00-11:00, "Board" in Oak, 10:30-11:30, an empty calendar for Elm, and Oak booked as "Sales", 10:00-11:00, "Board" gets 10:30-11:00.

**4. An event that has lost its BEGIN and END lines is dropped without a word.**

- Input: the meetings' export is the lines `BEGIN:VCALENDAR`, `UID:s`, `SUMMARY:Sales`, `DTSTART:20270302T100000Z`, `DURATION:PT1H` and `END:VCALENDAR`. Oak's calendar has "Sales", 09:45-11:00.
- Right: refuse it, with its line. Rule 5 says that an export is never half read.
- Got: `Compared 0 meetings`, and the booking is released. So it is if a whole event's lines are indented after `VERSION:2.0`, though the standard does read that as one folded line.

**5. Time zone tables that differ only in their stamp take minutes.** I made this input up, and have no real export to show how common it is.

- Input: 10,000 meetings, each in its own VCALENDAR with the usual two-rule table for Europe/London. Each table has a different LAST-MODIFIED. The bookings are the same events in one calendar, and the period is 2027.
- Right: about the 0.2 s and 75 MB that it takes when the stamps are equal.
- Got: the right report, after 126 s and 3.8 GB.

### For the owner to decide

README.md or NOTES.md allows each of these. I tried each, and it could hurt.

A meeting has no room, and isn't reported:

- **Declined by every room.** A booking at `Oak; Elm`, in a calendar named "Rooms", is declined by both. So is one at `Oak; Zoom`, by Oak, in an unnamed calendar. In each case the calendars agree, since no CN is the whole place.
- **Declined by the meeting's room.** Oak declined a booking at `Oak; Elm` and Elm accepted, in their own calendars. A meeting in Oak still has that booking, and the calendars agree.
- **A shared floor.** One booking of plain "Floor 2", in 2020, makes a meeting in "Oak, Floor 2" agree with an abandoned booking of "Elm, Floor 2".
- **A second room.** A meeting in `Oak; Elm` agrees though only Oak is booked.

A booking that's in use is given up:

- **"Zoom" becomes a room.** "Sales" at "Zoom", 10:00-11:00, takes an abandoned booking in Oak's calendar whose place is "Zoom". Its own, "Sales" in Elm, 09:55-11:00, is released.
- **A mere overlap.** Oak is booked as "Alice", 09:55-11:00, for "Sales", 10:00-11:00, which names no room. It's released.
- **An overflow room.** "All hands" names Oak, and is booked in Oak and Elm. Elm is released.
- **Equal claims.** Two "Interview" meetings with no place are at 10:00-11:00 and 10:30-12:00. That title is booked in Oak, 09:45-11:15, and Elm, 09:30-12:15. Only Oak for the first and Elm for the second avoids changing rooms, but Oak is to be shortened by 09:45-10:30.
- **No room name.** Two unnamed calendars each have "Sales", 10:00-11:00, with no place. One is to be released, and nothing says which, or that the other is in use.
- **A meeting with no end** is left out, and its booking is released. `--list` lacks the line that warns of it.

A room is asked for or offered wrongly:

- **A skipped meeting beats a real one** (the first open question). "Lunch" and "Sales" both name Oak at 10:00-11:00, when it's booked as "Alice". With `--skip lunch`, "Sales" is under BOOK, and no room is free.
- **So does a meeting's own skipped copy.** "Sales" has a link as its place, its copy "Busy" has no place, and Oak's booking has their UID. With `--skip Busy`, "Sales" is told to take Elm.
- **A skipped invitation comes back under another title** (the second open question). With copies "Lunch" and "Busy", `--skip lunch` gives `BOOK "Busy"; take Oak`. A lunch also comes back as Untitled if a move that doesn't restate the title is both beside its series and alone in another VCALENDAR of that name.
- **A booking with no place or calendar name holds nothing,** so its room is offered to another meeting.
- **A cancelled series** still has its moved occurrence under BOOK. A cancellation with a higher SEQUENCE, in a VCALENDAR of its own, cancels nothing.

## 7 January 2027, a second review, at f6549a7

The code hasn't changed since the review above, so its bugs stand, and the numbers here go on from them. I read the code and claims for what it left alone, and ran the built program on:

- About 50 small offices, with places that name a site, meetings that change rooms, the choice of the office's zone, rooms' names in declines, and changes that lack their series or their start.
- 5,000 pairs of exports with random extreme numbers, lost or repeated lines and stray characters, of which 3,752 were refused. Nothing panicked or took over 5 s.
- 600 plain daily, weekly and monthly series. Each came out as one pattern with no exceptions.
- Large offices of other shapes. 260,000 all-day events beside 208,000 meetings took 7 s. A series with 100 attendees and 50 changes, in 100 copies with a VCALENDAR for each event, took 3 s but 2 GB. 209,000 unused bookings on irregular days over five years took 73 s, against 2 s with `--list`.

The period, the times and the UIDs are as above.

### Bugs, worst first

**6. One meeting at "Zoom" or "London" takes every room whose place includes that word.** No booking has the word as its whole place, so README.md's warning about plain "Floor 2" doesn't cover this.

- Input: the meetings are "Call" at `Zoom` and "Sales" with no place. Oak's calendar has "Sales" at `Oak; Zoom`, and Elm's has "Old project" at `Elm; Zoom`. All are 10:00-11:00.
- Right: "Call" has one room at most, since NOTES.md says that a meeting uses one at a time unless it names more or shares their UID. So "Sales" has a room. With `--skip call`, "Old project" should be released, as it is when "Call" isn't in the export.
- Got: `BOOK "Sales", 10:00-11:00`, and nothing to release. It's the same with `--strict` or `--skip call`.
- It can hide everything. Take one meeting at `London`, and abandoned bookings at `Oak, London`, `Elm, London` and `Ash, London`, all 10:00-11:00. The calendars agree, against rule 4. A skipped all-day "In the office" at `London` hides abandoned bookings at both 10:00 and 14:00.
- Offers do it too. List those three rooms, with empty calendars of their names, and have "Visit" at `London` and "Sales" with no place. "Visit" gets `take Oak, London, Elm, London and Ash, London`, and "Sales" gets `no room is free`.

**7. A meeting with two bookings is told to extend the wrong one, through someone else's time.**

- Input: "Workshop" is 09:00-12:00 and "Board" is 10:00-11:00, with no places. "Workshop" is booked in Oak's calendar for 09:00-10:00, and in Elm's for 10:00-11:00. `--rooms` lists both.
- Right: extend the booking in Elm, which ends at 11:00, or make a new one. The one in Oak can't reach 11:00 without taking 10:00-11:00, and rule 7 says that all the advice can be followed with no clash.
- Got: `extend "Workshop" (Oak) to cover 11:00-12:00; take Oak`, and also `BOOK "Board", 10:00-11:00; take Oak`. "Workshop" gets the same advice if "Board" has already booked Oak for that hour.
- Without `--rooms`, take "Workshop" in Oak, with Oak booked as "Setup", 09:00-10:00, and "Talks", 10:00-11:00. It says to extend "Setup" to cover 11:00-12:00, across the meeting's own next booking.

**8. Cancelled bookings, and the order of events, choose the office's zone.** It matters for all-day events and times with no zone. The report's first line does name the zone, but `--list` doesn't.

- Input: "Sales" in Oak is weekly at 10:00-11:00, with no zone. Its booking is the same, in Europe/London. The bookings also have two cancelled events from 2019, in America/New_York. Both zones have tables.
- Right: London, and the calendars agree, as they do without those two. README.md takes the zone that most bookings use, and NOTES.md says that cancelled events don't count.
- Got: New York. All five bookings are released, and all five meetings are under BOOK.
- With just one of the two, the calendars agree if it comes after "Sales" in the file, and all five are released if it comes before. README.md says that the order of an export's events doesn't matter. A tie between bookings that stand goes by their order too.

**9. A declined booking counts if the room's name is written another way in its CN.**

- Input: "Sales" in `Oak, Floor 2`, 10:00-11:00. A calendar of that name has the same event, with `ATTENDEE;CUTYPE=ROOM;PARTSTAT=DECLINED;CN="Floor 2, Oak":mailto:o@x`.
- Right: "Sales" is under BOOK, by rule 6. NOTES.md says that a CN is compared as a place is, and those two match as places.
- Got: the calendars agree. Without the meeting, the declined booking is listed to release.
- They also agree for a room called `The "Oak"` with `CN=The ^'Oak^'`, which is how RFC 6868 writes quotes there, and for `Oak, Floor 2` with `CN=Oak\, Floor 2`, which isn't standard.

**10. A change to "this and later" occurrences counts once if the export lacks its series.**

- Input: the only meeting is "Sales" in Oak, 10:00-11:00, with `RECURRENCE-ID;RANGE=THISANDFUTURE:20270302T090000Z`. Oak has "Sales" weekly at 10:00-11:00 from that day.
- Right: refuse it, by rule 5, since it says that there are later meetings and nothing says when. A change that has an RRULE and no series is refused for that reason.
- Got: `Compared 1 meeting`, and `RELEASE "Sales" (Oak)`, `every Tuesday since 9 March 2027`, with no warning.

**11. Many meetings with one title and time lose their short pattern.** The dates are still right.

- Input: 30 meetings titled "Busy", every weekday at 09:00-10:00 from 4 January 2027, and no bookings. The period is 2027.
- Right: `every weekday since 4 January 2027`, as for seven such meetings. SPEC.md asks for short patterns.
- Got: 30 lines of `every day since 4 January 2027, except 9 January, 10 January, …`, each of which lists every weekend of the year, 35 KB in all. With eight meetings, some are already split into Fridays and Mondays to Thursdays.

**12. A change that gives only its end can get the wrong end.** The input is odd, but NOTES.md lets a change keep its series' start.

- Input: a weekly meeting at 10:00-11:00, and a change with its UID that has just `RECURRENCE-ID;VALUE=DATE:20270309` and `DTEND:20270309T120000Z`.
- Right: 10:00-12:00 on 9 March, or else a refusal.
- Got: `10:00-22:00`.

### For the owner to decide

README.md or NOTES.md allows each of these, or is silent. I tried each, and it could hurt.

A booking that's in use is given up:

- **The meetings' export is among the bookings,** as with `meetings.ics *.ics`. Each meeting pairs with itself, so none lacks a room, and a real booking with another UID gets `RELEASE "Alice" (Oak) …: a double, so keep "Sales" (Oak)`. Nothing warns of it.
- **Occurrences written as events with one UID** and no RECURRENCE-ID. If one has a higher SEQUENCE, the others are dropped without a word, and their bookings are released.
- **A cancelled booking makes a room.** One at "Zoom" in 2019 stops a meeting at "Zoom" from pairing by equal times, and its booking in Oak is released.
- **A no-break space** in one of two titles keeps them from matching, though they look the same in the report.

A mismatch isn't reported:

- **A decline that names the room more fully,** as `CN="Oak, Floor 2"` in the calendar "Oak", or that has no CUTYPE. The meeting keeps the booking, and the calendars agree.
- **A meeting that's off still holds its booking,** if its VCALENDAR has `METHOD:CANCEL` and it has no STATUS, or if its UNTIL is before its start.

The advice misleads:

- **Someone else's series "has run out".** Weekly "Sales" in Oak, 10:00-11:00, has no booking. Oak's weekly "Board" is at 11:00, but on 2 March it starts at 10:55. For every later week, "Sales" is told to `extend "Board" (Oak), which has run out`, though that series goes on.
- **Two rooms are called a double.** Oak's and Elm's calendars each have a booking at `Head office` at one time. One is released as a double of the other, and the report names neither room.
- **Copies whose places differ by a link,** as `Oak` and `Oak; https://x.example/1`, count twice. The meeting has Oak, and is told to take Elm as well.
- **A group is one seat, and the organizer is none** unless listed as an attendee. So a meeting with an organizer, a mailing list and one more person is offered a booth for two.
