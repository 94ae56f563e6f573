#!/usr/bin/env python3
"""Runs the built program on a large office, and over the longest period that dates allow."""
import os
import subprocess
from datetime import date, timedelta

from exports import calendar, save

ROOMS, HOURS, MONDAY = 100, range(9, 17), date(2027, 1, 4)


def event(room, day, hour, *more):
    return [f"SUMMARY:Team {room} at {hour}", f"LOCATION:Room {room}",
            f"DTSTART:{day:%Y%m%d}T{hour:02}0000Z", "DURATION:PT1H", *more]


def report(first, last, *options):
    command = [os.environ["PROGRAM"], "meetings.ics", "bookings.ics", "--from", first, "--to", last]
    run = subprocess.run(command + list(options), capture_output=True, text=True)
    assert run.returncode == 1 and run.stderr == "", run
    return run.stdout


# Every room is booked all day for a year, one booking at a time. The meetings are series, and those
# in the odd rooms end after 10 weeks.
weekdays = [MONDAY + timedelta(n) for n in range(364) if n % 7 < 5]
rule = "RRULE:FREQ=WEEKLY;BYDAY=MO,TU,WE,TH,FR"
save("meetings.ics", calendar(
    event(room, MONDAY, hour, rule + ";COUNT=50" * (room % 2))
    for room in range(ROOMS) for hour in HOURS))
save("bookings.ics", calendar(
    event(room, day, hour, f"UID:{room}-{day}-{hour}")
    for room in range(ROOMS) for day in weekdays for hour in HOURS))
text = report("2027-01-01", "2027-12-31")
assert "Compared 124,000 meetings with 208,000 bookings." in text, text[:500]
assert "no meeting uses (84,000)" in text, text[:500]
assert text.count("every weekday since 15 March 2027\n") == 400 and len(text.splitlines()) == 804

# Each meeting has two rooms, and is in both their calendars under different UIDs.
save("meetings.ics", calendar(
    event(f"{room}, Room {room + 1}", MONDAY, hour, rule)
    for room in range(0, ROOMS, 2) for hour in HOURS))
diaries = []
for room in range(ROOMS):
    both = f"{room // 2 * 2}, Room {room // 2 * 2 + 1}"
    status = "DECLINED" if room < 3 else "ACCEPTED"
    answer = f"ATTENDEE;CUTYPE=ROOM;CN=Room {room};PARTSTAT={status}:mailto:room@example.com"
    events = [event(both, MONDAY, hour, rule, answer, f"UID:{room}-{hour}") for hour in HOURS]
    diaries.append(calendar(events, f"Room {room}"))
save("bookings.ics", *diaries)
text = report("2027-01-01", "2027-12-31")
assert "Compared 104,000 meetings with 101,920 bookings." in text, text[:500]
assert "have no room (2,080)" in text and "RELEASE" not in text, text[:500]

# The meetings that both their rooms declined are offered those rooms, which nothing holds.
with open("rooms.txt", "w") as file:
    file.writelines(f"{4 + room % 9} Room {room}\n" for room in range(ROOMS))
text = report("2027-01-01", "2027-12-31", "--rooms", "rooms.txt")
assert "have no room (2,080)" in text and text.count("; take Room 0 and Room 1\n") == 8, text[:500]

# Every booking is for a meeting that has ended. One meeting too many wants a room at each hour, and
# they all look alike, so each room is chosen in turn.
save("meetings.ics", calendar(
    [f"UID:{n}-{hour}", f"DTSTART:{MONDAY:%Y%m%d}T{hour:02}0000Z", "DURATION:PT1H", rule]
    for n in range(ROOMS + 1) for hour in HOURS))
save("bookings.ics", calendar(event(room, MONDAY, hour, rule) for room in range(ROOMS) for hour in HOURS))
text = report("2027-01-01", "2027-12-31", "--rooms", "rooms.txt", "--strict", "--list")
assert text.count(" once released\n") == 208_000 and text.count("; no room is free\n") == 2_080

# Each room's booking hides behind a lunch, and as many other meetings want a room then. Only the
# last of 1,000 titles to skip matches anything.
save("meetings.ics", calendar(
    [f"UID:{title}-{n}-{hour}", f"SUMMARY:{title}", f"DTSTART:{MONDAY:%Y%m%d}T{hour:02}0000Z",
     f"DURATION:PT{minutes}M", rule]
    for title, minutes in [("Lunch", 60), ("Sales", 30)] for n in range(ROOMS) for hour in HOURS[:4]))
skips = [word for title in [*range(999), "lunch"] for word in ["--skip", str(title)]]
text = report("2027-01-01", "2027-12-31", "--rooms", "rooms.txt", *skips)
assert "Compared 104,000 meetings with 208,000 bookings.\nSkipped 104,000 meetings by title.\n" in text, text[:500]
assert "no meeting uses (208,000)" in text and "have no room (104,000)" in text, text[:500]
assert "Lunch" not in text and "no room is free" not in text

# Each meeting has three copies, and only the last title pairs it with its longer booking.
copies = []
for title in ["Busy", "FW: Team {} at {}", "Team {} at {}"]:
    events = [[f"UID:{n}-{hour}", f"SUMMARY:{title.format(n, hour)}", "DURATION:PT45M",
               f"DTSTART:{MONDAY:%Y%m%d}T{hour:02}0000Z", rule] for n in range(ROOMS) for hour in HOURS]
    copies.append(calendar(events, "Somebody"))
save("meetings.ics", *copies)
text = report("2027-01-01", "2027-12-31")
assert "Compared 208,000 meetings with 208,000 bookings." in text, text[:500]
assert "longer than their meetings (208,000)" in text and "RELEASE" not in text, text[:500]

# Ten meetings at a time name only the site that all the rooms are at.
save("meetings.ics", calendar(
    [f"UID:{n}-{hour}", "LOCATION:London", f"DTSTART:{MONDAY:%Y%m%d}T{hour:02}0000Z",
     "DURATION:PT1H", rule] for n in range(10) for hour in HOURS))
save("bookings.ics", calendar(event(f"{room}, London", MONDAY, hour, rule) for room in range(ROOMS) for hour in HOURS))
text = report("2027-01-01", "2027-12-31")
assert "no meeting uses (187,200)" in text and "BOOK" not in text, text[:500]

# A series with no end, over every date there is.
save("meetings.ics", calendar([]))
save("bookings.ics", calendar([event(1, MONDAY, 9, "RRULE:FREQ=WEEKLY")]))
assert report("0000-01-01", "9999-12-31").endswith("every Monday since 4 January 2027\n")

# A hold with no end doesn't make the program expand the meetings to the year 9999.
save("meetings.ics", calendar(event(room, MONDAY, 9, "RRULE:FREQ=DAILY") for room in range(ROOMS)))
save("bookings.ics", calendar([["LOCATION:Store", "DTSTART:00010101", "DTEND:99991231"]]))
assert "SHORTEN" in report("2027-01-01", "2027-12-31")
