#!/usr/bin/env python3
"""Reads the report's English back into occurrences, and compares them with the true mismatches.

The offices are random. What their series mean is worked out in plain.py, and what the report means
is worked out here, so neither shares any code with the program.
"""
import calendar
import os
import random
import re
import subprocess
from datetime import date, datetime, timedelta, timezone

from plain import CODES, TABLES, ZONES, check_zones, expand, save

OFFICE = ZONES["Europe/London"]
FIRST, LAST = date(2027, 1, 1), date(2028, 6, 30)


def random_rule(rng):
    days = ",".join(rng.sample(CODES, rng.randint(1, 3)))
    nth = rng.choice([1, 2, 3, 4, -1, -2])
    return rng.choice([
        "FREQ=DAILY", "FREQ=WEEKLY", "FREQ=MONTHLY", "FREQ=YEARLY",
        "FREQ=DAILY;BYDAY=MO,TU,WE,TH,FR",
        f"FREQ=WEEKLY;BYDAY={days};WKST={rng.choice(CODES)}",
        f"FREQ=MONTHLY;BYDAY={nth}{rng.choice(CODES)}",
        f"FREQ=MONTHLY;BYMONTHDAY={rng.choice([1, 15, 31, -1, -9])}",
        f"FREQ=MONTHLY;BYDAY=MO,TU,WE,TH,FR;BYSETPOS={nth}",
        f"FREQ=YEARLY;BYMONTH=2,5,11;BYDAY={nth}{rng.choice(CODES)}",
        f"FREQ=YEARLY;BYDAY={nth * 9}{rng.choice(CODES)}",
        "FREQ=YEARLY;BYYEARDAY=60,200,-1",
    ]) + f";INTERVAL={rng.choice([1, 1, 1, 2, 2, 3, 5])}"


def in_utc(moment):
    return moment.astimezone(timezone.utc)


def written(rng, name, starts):
    """A property that lists these moments, in a zone of its own."""
    zone = rng.choice([None, starts[0].tzinfo])
    if zone is None:
        return f"{name}:" + ",".join(f"{in_utc(start):%Y%m%dT%H%M%SZ}" for start in starts)
    return f"{name};TZID={zone.key}:" + ",".join(f"{start:%Y%m%dT%H%M%S}" for start in starts)


def write_part(rng, title, rule, starts):
    """Writes a part of a series, split and with exceptions. Returns its events and its starts."""
    starts = starts[:rng.choice([len(starts), rng.randint(0, len(starts))])]
    events, kept = [], set()
    cuts = sorted({0, rng.randint(0, len(starts)), len(starts)})
    for low, high in zip(cuts, cuts[1:]):
        piece = starts[low:high]
        uid = f"UID:{rng.getrandbits(64)}"
        event = [uid, f"SUMMARY:{title}", f"DTSTART;TZID={piece[0].tzinfo.key}:{piece[0]:%Y%m%dT%H%M%S}"]
        event.append(rng.choice([
            f"RRULE:{rule};COUNT={len(piece)}",
            f"RRULE:{rule};UNTIL={in_utc(piece[-1]):%Y%m%dT%H%M%SZ}",
            written(rng, "RDATE", piece),
        ]))
        changed = rng.sample(piece, min(len(piece), rng.choice([0, 0, 1, 3])))
        for start in changed:
            if rng.random() < 0.5:
                event.append(written(rng, "EXDATE", [start]))
            else:
                moved = start + timedelta(hours=2)
                events.append([uid, written(rng, "RECURRENCE-ID", [start]), written(rng, "DTSTART", [moved])])
                kept.add(in_utc(moved))
        kept |= {in_utc(start) for start in piece if start not in changed}
        events.append(event)
    return events, kept


def make_office(rng):
    """Saves two exports, and returns their mismatches."""
    meetings, bookings, mismatches = [], [], []
    for number in range(40):
        title, rule = f"T{number}", random_rule(rng)
        zone = ZONES[rng.choice(list(TABLES))]
        first = datetime(2026, 1, 1, rng.randint(5, 20), tzinfo=zone) + timedelta(rng.randrange(600))
        starts = expand(rule, first, 2028)
        meeting_events, met = write_part(rng, title, rule, starts)
        booking_events, booked = write_part(rng, title, rule, starts)
        meetings += meeting_events
        bookings += booking_events
        for start in met ^ booked:
            local = start.astimezone(OFFICE)
            if FIRST <= local.date() <= LAST:
                time = f"{local:%H:%M}" + (" (after the clocks go back)" if local.fold else "")
                mismatches.append((title, start in booked, local.date(), time))
    for path, events in [("meetings.ics", meetings), ("bookings.ics", bookings)]:
        rng.shuffle(events)
        save(path, [event + ["DURATION:PT45M"] for event in events])
    return mismatches


def read_dates(text):
    dates, year = [], None
    for item in reversed(re.split(", | and ", text)):
        day, month, *rest = item.split()
        year = int(rest[0]) if rest else year
        dates.append(date(year, list(calendar.month_name).index(month), int(day)))
    return dates


def read_number(word):
    words = {None: 1, "second": 2, "third": 3, "last": -1}
    return words[word] if word in words else int(word[:-2])


def is_one_of(names, day):
    return calendar.day_name[day.weekday()] in names or names == "day" or (
        names == "weekday" and day.weekday() < 5)


def fits(cadence, first, day):
    nth = r"(?:(second|third|\d+\w\w) )?"
    if found := re.fullmatch(f"the (\\S+) (\\S+) of every {nth}month", cadence):
        size = calendar.monthrange(day.year, day.month)[1]
        same = [n for n in range(1, size + 1) if is_one_of(found[2], day.replace(day=n))]
        number = read_number(found[1])
        months = (day.year - first.year) * 12 + day.month - first.month
        return months % read_number(found[3]) == 0 and day.day in (
            same[-1:] if number == -1 else same[number - 1:number])
    if found := re.fullmatch(f"every {nth}day", cadence):
        return (day - first).days % read_number(found[1]) == 0
    found = (re.fullmatch(f"every (?P<names>.+) of every {nth}week", cadence)
             or re.fullmatch(f"every {nth}(?P<names>.+)", cadence))
    step = read_number(found[2] if cadence.endswith("week") else found[1])
    return ((day - first).days + first.weekday()) // 7 % step == 0 and is_one_of(found["names"], day)


def read_pattern(line):
    if line.startswith("on "):
        return read_dates(line[3:])
    cadence, since, start, end, skipped = re.fullmatch(
        r"(.+?) (?:since (.+?)|from (.+?) to (.+?))(?:, except (.+))?", line).groups()
    first, last = read_dates(since or start)[0], LAST if since else read_dates(end)[0]
    days = [first + timedelta(n) for n in range((last - first).days + 1)]
    days = [day for day in days if fits(cadence, first, day)]
    for day in read_dates(skipped) if skipped else []:
        days.remove(day)
    return days


def read_report(text):
    told = []
    for line in text.splitlines():
        if found := re.match(r"([A-Z]+): ", line):
            is_booking = {"RELEASE": True, "EXTEND": False, "BOOK": False}[found[1]]
        elif found := re.match(r'  "(\w+)", (\d\d:\d\d( \(after the clocks go back\))?)-\d\d:45', line):
            title, time = found[1], found[2]
        elif line.startswith(" "):
            told += [(title, is_booking, day, time) for day in read_pattern(line.strip())]
    return told


check_zones()
for seed in range(int(os.environ.get("OFFICES", 20))):
    expected = make_office(random.Random(seed))
    run = subprocess.run(
        [os.environ["PROGRAM"], "meetings.ics", "bookings.ics", "--from", str(FIRST), "--to", str(LAST),
         "--zone", OFFICE.key, "--strict"], capture_output=True, text=True)
    assert run.returncode == 1 and run.stderr == "", (seed, run)
    told = read_report(run.stdout)
    assert sorted(told) == sorted(expected), (seed, sorted(set(told) ^ set(expected))[:10])
    assert len(run.stdout.splitlines()) < len(expected), (seed, "the report isn't condensed")
