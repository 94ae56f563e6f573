# roomcheck

roomcheck helps an office manager to find rooms that are held for meetings that have ended, and meetings that have no room. It compares a meeting calendar with the room bookings, occurrence by occurrence, and describes the mismatches as short recurring patterns. It reads iCalendar (.ics) exports, with their repeating series, exceptions and time zone tables, and changes nothing.

## Running it

Build it, and try the example:

    stet build
    tmp/main examples/meetings.ics examples/bookings.ics --from 2027-01-01 --to 2027-06-30

```
From 1 January 2027 to 30 June 2027, in the time zone Europe/London.
Compared 168 meetings with 159 bookings.

RELEASE: bookings that no meeting uses (8)
  "Design review" (Oak), 10:00-11:00
      every second Tuesday since 9 March 2027, except 4 May 2027

EXTEND: bookings that fall short of their meetings (13)
  "Sales pipeline", 14:00-15:00: extend "Sales pipeline" (Elm), which has run out
      every Thursday since 8 April 2027
  "Board" (Oak), 15:00-18:00: extend "Board" (Oak) to cover 17:00-18:00
      on 25 March 2027

BOOK: meetings that have no room (5)
  "New starters", 11:00-12:00
      the 1st Monday of every month since 1 February 2027
```

The stand-up isn't mentioned, since its two booking series add up to the same times.

Give one export of meetings, and then one or more of bookings. Make sure that they cover the whole period. The meetings' file is refused among the bookings, as in `meetings.ics *.ics`, before any file is read, but only if its name is spelled the same. A booking that its room declined counts as cancelled, within the limits below.

| Option | Meaning |
|-|-|
| `--from DATE`, `--to DATE` | Compare this period, with both days included. |
| `--zone NAME` | Use this time zone for the office, as the exports name it. By default it's the one that most events in the bookings' exports use, even cancelled ones. |
| `--rooms FILE` | Offer a free room from this list to each meeting that lacks one. |
| `--skip TITLE` | Skip the meetings with this title, which want no room. Give it once for each title. |
| `--strict` | Don't pair by equal times alone. |
| `--list` | Print a line for each mismatched occurrence, in place of patterns. |

The exit code is 0 if the calendars agree, 1 if they don't, and 2 for trouble.

## Reading the report

A meeting is paired with a booking that overlaps it and has the same room, title or UID, which is the identifier that a calendar gives an event. Rooms and titles match in any case. Failing that, it's paired with one at exactly the same times, unless it names another room or is skipped. Copies of an invitation, as in two people's calendars, count once, and any copy's title can pair them. What's left over comes under five headings, each with its number of occurrences:

- **RELEASE:** no meeting is paired with the booking.
- **EXTEND:** the booking's series ran out before the meeting's, or it covers only part of the meeting and adjoins all that's missing.
- **BOOK:** the meeting has no room, or lacks one for times that none of its bookings can be extended to cover, or another meeting has its booking for part of the time.
- **SHORTEN:** part of the booking is unused. Keep the rest.
- **CHECK:** the booking seems to be the meeting's, but the meeting names another room.

Advice is only for the dates shown, and "since" means up to the end of the period. "Every second Tuesday" is fortnightly, and "the 2nd Tuesday of every month" is monthly. Weeks start on Monday, and a "weekday" is Monday to Friday.

## Skipping meetings that want no room

Name lunch, leave and online calls by their titles, as in `--skip lunch --skip "Annual leave"`. The whole title has to match, in any case, so that doesn't skip "Lunch and learn". A changed occurrence goes by its own title. A title that matches nothing is fine, but a blank one is refused.

Add `--skip "New starters"` to the example, and BOOK is gone. Its report then begins like this:

```
From 1 January 2027 to 30 June 2027, in the time zone Europe/London.
Compared 163 meetings with 159 bookings.
Skipped 5 meetings by title.
```

A skipped meeting is never under BOOK or EXTEND, and gets no offer. A booking that merely has its times goes to another meeting, or is released. One that has its UID, room or title is paired with it as usual, so a lunch that did book a room keeps it. Bookings are never skipped, and an unused one called "Lunch" is still released.

## Finding free rooms

Without `--rooms`, advice to book or extend doesn't check that any room is free. To be told what to take, list the rooms in a file, each with its seats and then its name:

```
12 Oak
6 Elm
```

Add `--rooms examples/rooms.txt` to the example, and its report ends like this:

```
EXTEND: bookings that fall short of their meetings (13)
  "Sales pipeline", 14:00-15:00: extend "Sales pipeline" (Elm), which has run out; take Elm
      every Thursday since 8 April 2027
  "Board" (Oak), 15:00-18:00: extend "Board" (Oak) to cover 17:00-18:00; take Oak
      on 25 March 2027

BOOK: meetings that have no room (5)
  "New starters", 11:00-12:00; take Elm
      the 1st Monday of every month since 1 February 2027
```

An offer is for all the time that the meeting lacks. "Take Oak once released" means that it uses time under RELEASE or SHORTEN, so do that first. If no listed room will do, the text ends with "no room is free".

Meetings are first offered their own rooms, whatever their seats: those of the booking to extend, or else those that the meeting names. A place such as "London" names none if it's a part of several listed rooms' names. The rest go under BOOK, and are offered a room with a seat for each attendee, less rooms, resources and those who declined. The largest meetings choose first, and a series is kept in one room where it can be. NOTES.md has the exact rules.

The file is refused if it has no rooms, if a line lacks its seats or its name, if two rooms match, or if a room matches no place or calendar name in the bookings. For a room that has never been booked, export its empty calendar.

## Limits, and what to do about them

- **Only iCalendar is read,** and an export that can't be understood is refused with its line, apart from the bugs below. If a changed occurrence has repeats of its own, make them a new series. If a lone carriage return hides a property, make it a line break. An export needn't be one room's.
- **Offers know only the bookings that you exported.** A room looks free wherever its bookings are missing, so export each listed room's whole calendar, afresh.
- **A booking with no place or calendar name holds nothing,** and nor does one whose place and calendar match no listed room. Its room may be offered to another meeting, so name the room in the booking, or name its calendar after the room.
- **Rooms are guessed from the bookings.** "Oak; catering" matches "Oak; bring laptop" only if something is booked in plain "Oak", at any date, so book each room once under its name alone. Don't book plain "Floor 2", or "Oak, Floor 2" will match "Elm, Floor 2".
- **A meeting at "London" may still keep one London booking** at a time, such as an abandoned one of "Oak, London", and any that have its UID or title. Name its room, or give it no place. Plain "Zoom" and "Teams" are ignored in a place.
- **A booking in several rooms' calendars, under different UIDs, counts once** only if its title, place and times are the same in each, and the place lists each calendar's name. So name each calendar after its room, and write "Oak, Elm" in both. Two in one calendar are a double: release the extra one from that calendar alone.
- **A decline has to cover the booking's whole place,** unless it's from the room that the calendar is named after. In a calendar named "Rooms", "Oak; Elm" is cancelled when both rooms decline, but "Oak; catering" still stands when only Oak declines. Keep notes out of the place.
- **Equal times alone pair,** so an abandoned booking can hide behind a meeting with no room. Use `--strict` to see it.
- **A mere overlap doesn't pair, and any overlap with a shared title beats equal times alone.** Name the room in the meeting, and give it and its booking a title of their own.
- **Every meeting needs a room,** even if it's online or all day. Use `--skip` for those that don't. If copies of an invitation have different titles, skip each of them.
- **One room is enough.** A missing second room isn't reported, and an overflow room that shares only the title is released. To keep it, name both rooms in the meeting.
- **A cancelled series' changed occurrence stands,** and so does an older version in another VCALENDAR. Cancel the occurrence too, and don't paste old exports in with new ones.
- **Only 31 days around the period are looked at.** A longer unused hold is under SHORTEN, and a meeting whose booking ran out earlier is under BOOK. No room is free beyond them. Choose a longer period.
- **The tables for the office's zone are combined,** even if they contradict each other. If times are an hour out, export all the calendars afresh.

## Known bugs

- **Copies of an invitation may count twice if they list their rooms in different orders,** as "Oak; Elm" and "Elm; Oak" do. A meeting that has a room is then told to book, or its booking is released. Write the place the same way in each.
- **An event that has lost its BEGIN and END lines is dropped without a word,** so a meeting that's damaged in that way has its booking released. Check the counts in the report.
- **Thousands of time zone tables that differ only in their LAST-MODIFIED lines take minutes and gigabytes.** That can happen if each event has a VCALENDAR of its own, so export each calendar as one.
- **Cancelled bookings help to choose the office's time zone,** and in a tie, so does the order of the events. The wrong zone moves all-day events and times with no zone. Give `--zone`.
- **A decline is missed if the attendee's name has an escape in it,** as `CN=Oak\, Floor 2` and `CN=The ^'Oak^'` do, so the booking still counts.
- **A change to "this and later" occurrences counts only once if the export lacks its series,** and the later bookings are released with no warning. Export the series too.
- **Eight or more meetings with one title and time may lose their short pattern,** so that "every weekday" becomes "every day" with each weekend as an exception. The dates are still right.
- **A changed occurrence can get the wrong end** if its RECURRENCE-ID is a date, and it has a DTEND but no DTSTART. Give it a DTSTART.

## What's proved, and what's tested

### What you can count on

These are proved for all inputs, in any run that finishes.

- **You keep the bookings that are in use.** No part of a booking is listed to release or shorten while a meeting that's paired with it is on.
- **Nothing that's unpaired goes unreported.** Each booking in the period that no meeting is paired with is reported. So is each meeting that's paired with no booking, unless it's skipped.
- **Pairs are made only as "Reading the report" says.** A booking serves one meeting at a time, and a possible pair is passed over only for others whose evidence is at least as strong. Any copy's title can pair an invitation.
- **The dates are exact.** Expanding the patterns gives just the mismatched occurrences, with none added, lost or repeated.
- **You can extend a booking as you're told.** If it's named to cover some missing time, adding just that time leaves no hole.
- **Offers don't clash** with each other, or with a booking that you keep. You're told that no room is free only if no listed room with enough seats is free for all the time that's needed.
- **A skipped meeting** is never under BOOK or EXTEND, and gets no offer.
- **Calendars that expand to the same occurrences, in the same order, agree** without `--strict`. The proof leaves out offices in which a booking's place lists two calendars' names, or only some copies of an invitation are skipped.

The proofs begin once the series have been expanded, and end before the findings are put into words. They take as given which UIDs, titles and rooms match, and for offers, each meeting's size and that each booking is handed over with the right rooms and advice. They say nothing of time that's more than 31 days outside the period. `stet prove --list-claims` lists all the claims, including finer ones.

### What's only tested

The known bugs above are in these parts.

- Reading the exports and the list of rooms is only tested. That includes refusing damaged files, time zones, declines and expanding series, so it's only tested that differently written series expand to the same times.
- So is all that the proofs take as given, and which bookings of several rooms count as one.
- So are the choices among fair answers: who wins between equal claims, whether a booking has run out, which booking is named to extend or to keep, who chooses a room first and which free room is offered.
- So are the words and counts that are printed, and that a plain series gets a short pattern.

That the lists are sorted when they're compared, and that no index or sum is out of range, is checked on every run.

## Working on it

`stet test --scripts` runs the tests, and `stet prove` the proofs. NOTES.md has the finer rules. A run goes through these modules in src/:

1. office.stet reads the exports into calendars. It chooses among versions (versions.stet), gives stray changes back to their series (strays.stet) and cancels declined bookings (declines.stet).
2. expansions.stet expands the series. It counts an invitation's copies once (copies.stet), and a booking of several rooms too (joints.stet).
3. pairing.stet pairs the meetings with the bookings, by their labels and places, and problems.stet says what's wrong with each. comparison.stet makes mismatches of those, and offers.stet adds the free rooms.
4. findings.stet gathers the mismatches into patterns, and report.stet prints them.

Most tests are beside their modules. They write events with samples.tests, read them with offices.tests, and run the whole command with command.tests.

The scripts in test/ run the built program, and need only Python and a shell. The three read_back scripts make random offices, and expand the printed English to compare it with their true mismatches and offers. test/large.py tries offices of some 200,000 bookings, each of which takes a few seconds and up to 500 MB.
