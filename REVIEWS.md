# Reviews

## 7 January 2027, at 82aa4fd

I read the code and claims, and ran the built program on:

- About 60 small offices, with copies, declined rooms, odd titles to skip, damaged exports and the years 1 and 9999. An export that was cut short at any byte, other than its last line break, was refused.
- 1,479 random series in two time zones, against dateutil's expansion of them. All agreed.
- 6,000 random offices with copies and bookings of several rooms. Nothing panicked, shuffling the exports changed no finding, `--rooms` changed nothing under RELEASE, SHORTEN or CHECK, and no skipped title came under BOOK or EXTEND.
- Large offices, of up to 835,200 meetings and as many bookings. That one, with 400 rooms and all paired by equal times alone, took 22 s and 6 GB.

Below, the period is March 2027, times are in UTC, and an event is on 2 March and has a UID of its own unless another is given.

### Bugs, worst first

**1. A second copy of an invitation, under another title, gets the meeting's booking released.**

- Input: the meetings' export has two VCALENDARs, Alice's and Bob's. Each has UID `s`, 10:00-11:00, with no place. Alice's is titled "Sales", and Bob's "Busy". Oak's calendar has "Sales", 09:45-11:00.
- Right: keep the booking, and shorten it by 09:45-10:00, as the program says without Bob's copy. README.md pairs a meeting with a booking that overlaps it and has its title, and called it proved that such a booking is left in place.
- Got: `RELEASE "Sales" (Oak), 09:45-11:00` and `BOOK "Busy", 10:00-11:00`, with no warning.
- The same happens if Bob's copy is "FW: Sales" or has no title, but not if it's "Weekly". With `--strict` it happens at equal times too. `--skip Busy` cures this input, but releases the booking if that's titled "Busy".
- Copies of a booking do it too. With just Alice's meeting, add a second export of Oak in which the booking has the same UID and the title "Alice Smith". It's released, and "Sales" is under BOOK.

**2. Copies that list the same rooms in another order count twice.**

- Input: two VCALENDARs of meetings have UID `s`, "Sales", 10:00-11:00. One's place is `Oak; Elm`, and the other's `Elm; Oak`. Oak's and Elm's calendars each have that event, at `Oak; Elm`. Ash's is empty, and `--rooms` lists all three.
- Right: one meeting, and the calendars agree. NOTES.md counts occurrences with the same UID, place and times once, and lets a place list its rooms in any order.
- Got: `Compared 2 meetings with 1 booking`, and `BOOK "Sales" (Oak; Elm), 10:00-11:00; take Ash`.
- For bookings, take one such meeting, and two exports with no calendar name that each have UID `b`, "Sales", 10:00-11:00, in those two orders. The program says `RELEASE "Sales" (Oak; Elm)`, and doesn't call it a double. That's the very event that the meeting uses.

**3. A booking doesn't go to the meeting that NOTES.md says it does.** NOTES.md ranks a shared room and a shared title alike, and then puts equal times first, covering second and a mere overlap last. The owner may prefer the program's order, but then NOTES.md is wrong.

- Input: "Board" in Oak, 10:00-11:00, and "Sales" with no place, 09:30-10:30. Oak's calendar has "Sales", 10:00-12:00.
- Right: the booking covers "Board" and only overlaps "Sales", so "Board" has it for the whole hour.
- Got: `BOOK "Board" (Oak), 10:00-11:00: no room for 10:00-10:30, and another meeting uses "Sales" (Oak)`.
- An overlap can beat equal times too. With "Sales" in Elm, 10:00-11:00, "Board" in Oak, 10:30-11:30, an empty calendar for Elm, and Oak booked as "Sales", 10:00-11:00, "Board" gets 10:30-11:00.

**4. An event that has lost its BEGIN and END lines is dropped without a word.**

- Input: the meetings' export is the lines `BEGIN:VCALENDAR`, `UID:s`, `SUMMARY:Sales`, `DTSTART:20270302T100000Z`, `DURATION:PT1H` and `END:VCALENDAR`. Oak's calendar has "Sales", 09:45-11:00.
- Right: refuse it, with its line. Rule 5 says that an export is never half read.
- Got: `Compared 0 meetings`, and the booking is released. So it is if a whole event's lines are indented after `VERSION:2.0`, though the standard does read that as one folded line.

**5. Time zone tables that differ only in their stamp take minutes.** I made this input up, and have no real export to show how common it is.

- Input: 10,000 meetings, each in its own VCALENDAR with the usual two-rule table for Europe/London. Each table has a different LAST-MODIFIED. The bookings are the same events in one calendar, and the period is 2027.
- Right: about the 0.2 s and 75 MB that it takes when the stamps are equal.
- Got: the right report, after 126 s and 3.8 GB.

### For the owner to decide

README.md or NOTES.md allows each of these. I tried each, and it could hurt.

A meeting has no room, and isn't reported:

- **Declined by every room.** A booking at `Oak; Elm`, in a calendar named "Rooms", is declined by both. So is one at `Oak; Zoom`, by Oak, in an unnamed calendar. In each case the calendars agree, since no CN is the whole place.
- **Declined by the meeting's room.** Oak declined a booking at `Oak; Elm` and Elm accepted, in their own calendars. A meeting in Oak still has that booking, and the calendars agree.
- **A shared floor.** One booking of plain "Floor 2", in 2020, makes a meeting in "Oak, Floor 2" agree with an abandoned booking of "Elm, Floor 2".
- **A second room.** A meeting in `Oak; Elm` agrees though only Oak is booked.

A booking that's in use is given up:

- **"Zoom" becomes a room.** "Sales" at "Zoom", 10:00-11:00, takes an abandoned booking in Oak's calendar whose place is "Zoom". Its own, "Sales" in Elm, 09:55-11:00, is released.
- **A mere overlap.** Oak is booked as "Alice", 09:55-11:00, for "Sales", 10:00-11:00, which names no room. It's released.
- **An overflow room.** "All hands" names Oak, and is booked in Oak and Elm. Elm is released.
- **Equal claims.** Two "Interview" meetings with no place are at 10:00-11:00 and 10:30-12:00. That title is booked in Oak, 09:45-11:15, and Elm, 09:30-12:15. Only Oak for the first and Elm for the second avoids changing rooms, but Oak is to be shortened by 09:45-10:30.
- **No room name.** Two unnamed calendars each have "Sales", 10:00-11:00, with no place. One is to be released, and nothing says which, or that the other is in use.
- **A meeting with no end** is left out, and its booking is released. `--list` lacks the line that warns of it.

A room is asked for or offered wrongly:

- **A skipped meeting beats a real one** (the first open question). "Lunch" and "Sales" both name Oak at 10:00-11:00, when it's booked as "Alice". With `--skip lunch`, "Sales" is under BOOK, and no room is free.
- **So does a meeting's own skipped copy.** "Sales" has a link as its place, its copy "Busy" has no place, and Oak's booking has their UID. With `--skip Busy`, "Sales" is told to take Elm.
- **A skipped invitation comes back under another title** (the second open question). With copies "Lunch" and "Busy", `--skip lunch` gives `BOOK "Busy"; take Oak`. A lunch also comes back as Untitled if a move that doesn't restate the title is both beside its series and alone in another VCALENDAR of that name.
- **A booking with no place or calendar name holds nothing,** so its room is offered to another meeting.
- **A cancelled series** still has its moved occurrence under BOOK. A cancellation with a higher SEQUENCE, in a VCALENDAR of its own, cancels nothing.
