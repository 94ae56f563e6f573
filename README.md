# roomcheck

Compares a meeting calendar with room bookings, occurrence by occurrence, and describes the mismatches as short recurring patterns. It reads iCalendar (.ics) exports, with their repeating series, exceptions and time zone tables, and changes nothing.

Build it with `stet build`, which writes tmp/main, and try the example:

    tmp/main examples/meetings.ics examples/bookings.ics --from 2027-01-01 --to 2027-06-30

```
From 1 January 2027 to 30 June 2027, in the time zone Europe/London.
Compared 168 meetings with 159 bookings.

RELEASE: bookings that no meeting uses (8)
  "Design review" (Oak), 10:00-11:00
      every second Tuesday since 9 March 2027, except 4 May 2027

EXTEND: bookings that fall short of their meetings (13)
  "Sales pipeline", 14:00-15:00: extend "Sales pipeline" (Elm), which has run out
      every Thursday since 8 April 2027
  "Board" (Oak), 15:00-18:00: extend "Board" (Oak) to cover 17:00-18:00
      on 25 March 2027

BOOK: meetings that have no room (5)
  "New starters", 11:00-12:00
      the 1st Monday of every month since 1 February 2027
```

The stand-up isn't mentioned, since its two booking series add up to the same times.

Give one export of meetings, and then one or more of bookings. Make sure that they cover the whole period. The meetings' file is refused among the bookings, as in `meetings.ics *.ics`, but only if its name is spelled the same. A booking that its room declined counts as cancelled, within the limits below.

| Option | Meaning |
|-|-|
| `--from DATE`, `--to DATE` | The period, with both days included. |
| `--zone NAME` | The office's time zone, as the exports name it. By default it's the one that most events in the bookings' exports use, even cancelled ones. |
| `--rooms FILE` | Offer a free room from this list to each meeting that lacks one. |
| `--skip TITLE` | Skip the meetings with this title, which want no room. Give it once for each title. |
| `--strict` | Don't pair by equal times alone. |
| `--list` | Print a line for each mismatched occurrence, in place of patterns. |

The exit code is 0 if the calendars agree, 1 if they don't, and 2 for trouble.

## Reading the report

A meeting is paired with a booking that overlaps it and has the same UID, room or title. Failing that, it's paired with one at exactly the same times, unless it names another room or is skipped. Copies of an invitation count once, and any copy's title can pair them. What's left over comes under five headings, each with its number of occurrences:

- **RELEASE:** no meeting is paired with the booking.
- **EXTEND:** the booking's series ran out before the meeting's, or it covers only part of the meeting and adjoins all that's missing.
- **BOOK:** the meeting has no room, or lacks one for times that none of its bookings can be extended to cover, or another meeting has its booking for part of the time.
- **SHORTEN:** part of the booking is unused. Keep the rest.
- **CHECK:** the booking seems to be the meeting's, but the meeting names another room.

Advice is only for the dates shown, and "since" means up to the end of the period. "Every second Tuesday" is fortnightly, and "the 2nd Tuesday of every month" is monthly. Weeks start on Monday, and a "weekday" is Monday to Friday.

## Skipping meetings that want no room

Name lunch, leave and online calls by their titles, as in `--skip lunch --skip "Annual leave"`. The whole title has to match, in any case, so that doesn't skip "Lunch and learn". A changed occurrence goes by its own title. A title that matches nothing is fine, but a blank one is refused.

Add `--skip "New starters"` to the example, and BOOK is gone. Its report then begins like this:

```
From 1 January 2027 to 30 June 2027, in the time zone Europe/London.
Compared 163 meetings with 159 bookings.
Skipped 5 meetings by title.
```

A skipped meeting is never under BOOK or EXTEND, and gets no offer. A booking that merely has its times goes to another meeting, or is released. One that has its UID, room or title is paired with it as usual, so a lunch that did book a room keeps it. Bookings are never skipped, and an unused one called "Lunch" is still released.

## Finding free rooms

Without `--rooms`, advice to book or extend doesn't check that any room is free. To be told what to take, list the rooms in a file, each with its seats and then its name:

```
12 Oak
6 Elm
```

Add `--rooms examples/rooms.txt` to the example, and its report ends like this:

```
EXTEND: bookings that fall short of their meetings (13)
  "Sales pipeline", 14:00-15:00: extend "Sales pipeline" (Elm), which has run out; take Elm
      every Thursday since 8 April 2027
  "Board" (Oak), 15:00-18:00: extend "Board" (Oak) to cover 17:00-18:00; take Oak
      on 25 March 2027

BOOK: meetings that have no room (5)
  "New starters", 11:00-12:00; take Elm
      the 1st Monday of every month since 1 February 2027
```

An offer is for all the time that the meeting lacks. "Take Oak once released" means that it uses time under RELEASE or SHORTEN, so do that first. If no listed room will do, the text ends with "no room is free".

Meetings are first offered their own rooms, whatever their seats: those of the booking to extend, or else those that the meeting names. A place such as "London" names none if it's a part of several listed rooms' names. The rest go under BOOK, and are offered a room with a seat for each attendee, less rooms, resources and those who declined. The largest meetings choose first, and a series is kept in one room where it can be. NOTES.md has the exact rules.

The file is refused if it has no rooms, if a line lacks its seats or its name, if two rooms match, or if a room matches no place or calendar name in the bookings. For a room that has never been booked, export its empty calendar.

## Limits, and what to do about them

- **Only iCalendar is read,** and an export that can't be understood is refused with its line, apart from the bugs below. If a changed occurrence has repeats of its own, make them a new series. If a lone carriage return hides a property, make it a line break. An export needn't be one room's.
- **Offers know only the bookings that you exported.** A room looks free wherever its bookings are missing, so export each listed room's whole calendar, afresh.
- **A booking with no place or calendar name holds nothing,** and nor does one whose place and calendar match no listed room. Its room may be offered to another meeting, so name the room in the booking, or name its calendar after the room.
- **Rooms are guessed from the bookings.** "Oak; catering" matches "Oak; bring laptop" only if something is booked in plain "Oak", at any date, so book each room once under its name alone. Don't book plain "Floor 2", or "Oak, Floor 2" will match "Elm, Floor 2".
- **A meeting at "London" may still keep one London booking** at a time, such as an abandoned one of "Oak, London", and any that have its UID or title. Name its room, or give it no place. Plain "Zoom" and "Teams" are ignored in a place.
- **A booking in several rooms' calendars, under different UIDs, counts once** only if its title, place and times are the same in each, and the place lists each calendar's name. So name each calendar after its room, and write "Oak, Elm" in both. Two in one calendar are a double: release the extra one from that calendar alone.
- **A decline has to cover the booking's whole place,** unless it's from the room that the calendar is named after. In a calendar named "Rooms", "Oak; Elm" is cancelled when both rooms decline, but "Oak; catering" still stands when only Oak declines. Keep notes out of the place.
- **Equal times alone pair,** so an abandoned booking can hide behind a meeting with no room. Use `--strict` to see it.
- **A mere overlap doesn't pair, and any overlap with a shared title beats equal times alone.** Name the room in the meeting, and give it and its booking a title of their own.
- **Every meeting needs a room,** even if it's online or all day. Use `--skip` for those that don't. If copies of an invitation have different titles, skip each of them.
- **One room is enough.** A missing second room isn't reported, and an overflow room that shares only the title is released. To keep it, name both rooms in the meeting.
- **A cancelled series' changed occurrence stands,** and so does an older version in another VCALENDAR. Cancel the occurrence too, and don't paste old exports in with new ones.
- **Only 31 days around the period are looked at.** A longer unused hold is under SHORTEN, and a meeting whose booking ran out earlier is under BOOK. No room is free beyond them. Choose a longer period.
- **The tables for the office's zone are combined,** even if they contradict each other. If times are an hour out, export all the calendars afresh.

## Known bugs

- **Copies of an invitation may count twice if they list their rooms in different orders,** as "Oak; Elm" and "Elm; Oak" do. A meeting that has a room is then told to book, or its booking is released. Write the place the same way in each.
- **An event that has lost its BEGIN and END lines is dropped without a word,** so a meeting that's damaged in that way has its booking released. Check the counts in the report.
- **Thousands of time zone tables that differ only in their LAST-MODIFIED lines take minutes and gigabytes.** That can happen if each event has a VCALENDAR of its own, so export each calendar as one.
- **Cancelled bookings help to choose the office's time zone,** and in a tie, so does the order of the events. The wrong zone moves all-day events and times with no zone. Give `--zone`.
- **A decline is missed if the attendee's name has an escape in it,** as `CN=Oak\, Floor 2` and `CN=The ^'Oak^'` do, so the booking still counts.
- **A change to "this and later" occurrences counts only once if the export lacks its series,** and the later bookings are released with no warning. Export the series too.
- **Eight or more meetings with one title and time may lose their short pattern,** so that "every weekday" becomes "every day" with each weekend as an exception. The dates are still right.
- **A changed occurrence can get the wrong end** if its RECURRENCE-ID is a date, and it has a DTEND but no DTSTART. Give it a DTSTART.

## What's proved, and what's tested

The proofs start from the occurrences that the series expand to, and end at the findings that are put into words. They hold for all inputs, in any run that finishes. They take as given whether two UIDs, titles or rooms match, and they say nothing of time that's more than 31 days outside the period.

Copies of an invitation are occurrences with the same UID, times and place, with its parts in the same order. It's proved that the one that stands for them, whether it's a meeting or a booking, keeps the title of each for pairing.

Proved of the pairs:

- A meeting and a booking are paired only as "Reading the report" says. No second of a booking is given to two meetings, or to a meeting that isn't on.
- A booking that shares no UID or title with a meeting is never given to it for a second in which it has a room already, unless it lists a part of the meeting's place that none of its bookings for that second has.
- No possible pair is passed over, unless others with evidence at least as strong have the booking or give the meeting its rooms. A UID is strongest, then a room and title together, then one of those, and then equal times alone. Unless the times are equal, a title beats a room. If the meeting names another room, its title counts for less than a room.
- So if a meeting and a booking could be paired, and every rival has weaker evidence, the booking isn't released and the meeting isn't said to have no room. If their times are equal too, and the meeting doesn't name another room, nothing is said of either.
- Without `--strict`, calendars agree if they expand to the same occurrences in the same order. This leaves out those in which a booking's place lists two calendars' names, or only some copies of an invitation are skipped.
- Calendars also agree if, once they're sorted, each meeting has the same times as the booking in its position, and could be paired with it. No name may point elsewhere: a meeting mustn't name another room, and if it shares a UID, room or title with another's booking at that time, each of the two has to share that kind of name with its own partner too.

Proved of the advice:

- No second of a booking is released or shortened while a meeting that's paired with it is on.
- If a booking has a meeting's UID, room or title, then for each second that they share, the advice leaves it or another such booking in place. For a UID it's that very booking, and for a room, each of its rooms that the meeting names stays booked. Another meeting may have first claim on it.
- A booking is released exactly when no meeting is paired with it and it lies within 31 days of the period. A meeting is reported as having no booking at all, under BOOK or EXTEND, exactly when none is paired with it and it isn't skipped.
- A booking is under CHECK exactly when a paired meeting names another room, and the meeting that's named is such a one.
- Any other booking is under SHORTEN for exactly its time with no paired meeting. Any other meeting that isn't skipped is said to be short of exactly its time with no room, and any booking that's named is one of its own.
- A booking that's named to cover missing time adjoins every stretch of it, so adding just that time leaves no hole. If none of the meeting's bookings does, it's under BOOK.
- A meeting isn't told to extend a booking over time that its bookings already have. Nor is a booking said to have run out while one with its title and its whole place overlaps the meeting. A booking of "Oak; tea" doesn't count as "Oak" for this.

Proved of the offers, taking as given which rooms each booking has and each meeting's size:

- No offer shares a second of a room with another offer, or with a booking's time that isn't listed to release or shorten. Nor does one go beyond the 31 days.
- A meeting is told that no room is free only if each listed room with enough seats is kept, offered or beyond the 31 days for some of the time that it lacks.
- Unless it's offered its own rooms, a meeting is offered at most one room, which has enough seats, and it's under BOOK.
- An offer is marked "once released" exactly when it uses time that's listed to release or shorten in its rooms.
- With `--rooms`, the same occurrences have the same mismatches. Each under BOOK or EXTEND gets an answer, and no other does.

Proved of skipping:

- A meeting with a title to skip is never under BOOK or EXTEND, and gets no offer.
- Any other meeting in the period that no booking could be paired with is reported.
- Copies of an invitation are skipped only if each has a title to skip. Otherwise the meeting is shown by a title that isn't skipped, and may still be under BOOK or EXTEND.

Proved of the report:

- Each occurrence that takes any time is compared once, except that copies of an invitation count as one, and so may bookings whose place lists two calendars' names. Each of those is still compared, as part of a booking with its times, its rooms, its UID and its titles, though that may show another title.
- Every mismatch that reaches into the period is reported, and no other, under the day on which it starts. The exception is a skipped meeting's lack of a room.
- Expanding the patterns and dates under the headings gives exactly those mismatches, with none added, lost or repeated. `--list` has each of them once.
- Once the exports and any list of rooms have been read, the command prints that report, for those and for the period, the `--skip` and the `--strict` that were asked for. It exits with 0 if there's no mismatch and with 1 if there is, or with 2 if reading or printing failed.
- If the meetings' file name is among the bookings, spelled the same, it prints no report and exits with 2.

Only tested, and subject to the known bugs above:

- Reading the exports, refusing damaged ones, leaving out declined bookings, time zones and expanding series. So it's only tested that differently written series expand to the same times.
- Which names match, refusing a blank title to skip, which places are rooms, and which bookings of several rooms count as one.
- Who wins between equal claims, and so that simultaneous occurrences agree in the cases that the proofs leave out. Also that the order of an export's events doesn't matter once the office's zone is chosen, and that skipping a meeting changes no pair that shares a name, unless its copies have different titles.
- Whether a meeting with no room is under BOOK or EXTEND, and which booking is named as having run out, as the one to extend of several that adjoin, or as the one of a double to keep.
- Reading the list of rooms, meetings' sizes, which rooms a booking has or a meeting owns, and that each booking is handed to the offers with its rooms and its advice. Also who chooses first, and which of the free rooms is offered.
- That the printed names, times, dates and patterns say what the findings do, that the counts are right, and that a plain series gets a short pattern.

It's checked on every run, and not proved, that the lists are sorted by start when they're paired, and that no index or sum is out of range.

Three scripts make random offices, and expand the printed English to compare it with their true mismatches. test/read_back.py tries series that are written in many ways. test/read_back_rooms.py tries all five headings and `--list`, with `--strict`, `--skip` or neither, for teams that don't compete for a room. test/read_back_offers.py works out the offers for teams that do, and follows the printed advice to look for clashes. They need only Python, and where dateutil is installed, it checks their own expansion of the rules. test/large.py compares 124,000 meetings with 208,000 bookings, which takes about 2 seconds and 500 MB. It also offers 100 rooms to 210,000 meetings, which takes about 6 seconds, and skips 104,000 lunches among as many other meetings, which takes about 3. Three copies each of 208,000 meetings take about 2 seconds, and 20,800 meetings at a site of 100 rooms about 1.
