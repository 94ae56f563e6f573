# roomcheck

Compares a meeting calendar with room bookings, occurrence by occurrence, and describes the mismatches as short recurring patterns. It reads iCalendar (.ics) exports, with their repeating series, exceptions and time zone tables, and changes nothing.

Build it with `stet build`, which writes tmp/main, and try the example:

    tmp/main examples/meetings.ics examples/bookings.ics --from 2027-01-01 --to 2027-06-30

```
From 1 January 2027 to 30 June 2027, in the time zone Europe/London.
Compared 168 meetings with 159 bookings.

RELEASE: bookings that no meeting uses (8)
  "Design review" (Oak), 10:00-11:00
      every second Tuesday since 9 March 2027, except 4 May 2027

EXTEND: bookings that fall short of their meetings (13)
  "Sales pipeline", 14:00-15:00: extend "Sales pipeline" (Elm), which has run out
      every Thursday since 8 April 2027
  "Board" (Oak), 15:00-18:00: extend "Board" (Oak) to cover 17:00-18:00
      on 25 March 2027

BOOK: meetings that have no room (5)
  "New starters", 11:00-12:00
      the 1st Monday of every month since 1 February 2027
```

The stand-up isn't mentioned, since its two booking series add up to the same times.

Give one export of meetings, and then one or more of bookings. Make sure that they cover the whole period.

| Option | Meaning |
|-|-|
| `--from DATE`, `--to DATE` | The period, with both days included. |
| `--zone NAME` | The office's time zone, as the exports name it. By default it's the one that most bookings use. |
| `--strict` | Don't pair by equal times alone. |
| `--list` | Print a line for each mismatched occurrence, in place of patterns. |

The exit code is 0 if the calendars agree, 1 if they don't, and 2 for trouble.

## Reading the report

A meeting is paired with a booking that overlaps it and has the same UID, room or title. Failing that, it's paired with one at exactly the same times, unless it names another room. What's left over comes under five headings, each with its number of occurrences:

- **RELEASE:** no meeting is paired with the booking.
- **EXTEND:** the booking's series ran out before the meeting's, or it covers only part of the meeting.
- **BOOK:** the meeting has no room.
- **SHORTEN:** part of the booking is unused. Keep the rest.
- **CHECK:** the booking seems to be the meeting's, but the meeting names another room.

Advice is only for the dates shown, and "since" means up to the end of the period. "Every second Tuesday" is fortnightly, and "the 2nd Tuesday of every month" is monthly. Weeks start on Monday, and a "weekday" is Monday to Friday.

## What's proved, and what's tested

Proved, for all inputs:

- Expanding the patterns and dates of the findings gives exactly the mismatches that were gathered into them, with none added, lost or repeated.
- No second of a booking is marked for release or shortening while a meeting that's paired with it is on.
- A booking is marked for release exactly when no meeting is paired with it and it lies within 31 days of the period. A meeting is marked as having no room exactly when no booking is paired with it.
- If a booking isn't marked at all, paired meetings fill it. If a meeting isn't, it has a room throughout. Both hold up to 31 days beyond the period.
- No second of a booking is given to two meetings, or to a meeting that isn't on.

Only tested:

- Reading the exports, time zones and expanding series, and so that differently written series agree.
- That the right meetings are paired, and that the marks which fall in the period are the ones reported.
- That the printed words mean what the patterns do, and that the patterns are short.

For the first and the last of those, test/read_back.py makes random offices, works out their mismatches with Python's dateutil, and expands the report's English to compare. test/large.py compares 124,000 meetings with 208,000 bookings, which takes about 2 seconds and 500 MB.
