#!/usr/bin/env python3
"""Reads the report's English back into occurrences, and compares them with the true mismatches.

The offices are random. What their series mean is worked out in plain.py, and what the report means
in reading.py, so neither shares any code with the program.
"""
import os
import random
from datetime import datetime, timedelta

from exports import calendar, save
from plain import TABLES, ZONES, check_zones, expand, random_rule
from reading import FIRST, LAST, OFFICE, differences, in_utc, read_report, report, stamp


def written(rng, name, starts):
    """A property that lists these moments, in a zone of its own."""
    zone = rng.choice([None, starts[0].tzinfo])
    if zone is None:
        return f"{name}:" + ",".join(f"{in_utc(start):%Y%m%dT%H%M%SZ}" for start in starts)
    return f"{name};TZID={zone.key}:" + ",".join(f"{start:%Y%m%dT%H%M%S}" for start in starts)


def write_part(rng, title, rule, starts):
    """Writes a part of a series, split and with exceptions. Returns its events and its starts."""
    starts = starts[:rng.choice([len(starts), rng.randint(0, len(starts))])]
    events, kept = [], set()
    cuts = sorted({0, rng.randint(0, len(starts)), len(starts)})
    for low, high in zip(cuts, cuts[1:]):
        piece = starts[low:high]
        uid = f"UID:{rng.getrandbits(64)}"
        event = [uid, f"SUMMARY:{title}", f"DTSTART;TZID={piece[0].tzinfo.key}:{piece[0]:%Y%m%dT%H%M%S}"]
        event.append(rng.choice([
            f"RRULE:{rule};COUNT={len(piece)}",
            f"RRULE:{rule};UNTIL={in_utc(piece[-1]):%Y%m%dT%H%M%SZ}",
            written(rng, "RDATE", piece),
        ]))
        changed = rng.sample(piece, min(len(piece), rng.choice([0, 0, 1, 3])))
        for start in changed:
            if rng.random() < 0.5:
                event.append(written(rng, "EXDATE", [start]))
            else:
                moved = start + timedelta(hours=2)
                events.append([uid, written(rng, "RECURRENCE-ID", [start]), written(rng, "DTSTART", [moved])])
                kept.add(in_utc(moved))
        kept |= {in_utc(start) for start in piece if start not in changed}
        events.append(event)
    return events, kept


def make_office(rng):
    """Saves two exports, and returns their mismatches."""
    meetings, bookings, mismatches = [], [], []
    for number in range(40):
        title, rule = f"T{number}", random_rule(rng)
        zone = ZONES[rng.choice(list(TABLES))]
        first = datetime(2026, 1, 1, rng.randint(5, 20), tzinfo=zone) + timedelta(rng.randrange(600))
        starts = expand(rule, first, 2028)
        meeting_events, met = write_part(rng, title, rule, starts)
        booking_events, booked = write_part(rng, title, rule, starts)
        meetings += meeting_events
        bookings += booking_events
        for start in met ^ booked:
            if FIRST <= start.astimezone(OFFICE).date() <= LAST:
                words = f'"{title}", {stamp(start, start + timedelta(minutes=45))}'
                mismatches.append(("booking" if start in booked else "meeting", words))
    for path, events in [("meetings.ics", meetings), ("bookings.ics", bookings)]:
        rng.shuffle(events)
        save(path, calendar((event + ["DURATION:PT45M"] for event in events), tables=TABLES))
    return mismatches


check_zones()
for seed in range(int(os.environ.get("OFFICES", 20))):
    expected = make_office(random.Random(seed))
    text = report("--strict")

    # read_back_rooms.py checks which meetings are told to extend a booking, and which to make one.
    sides = {"RELEASE": "booking", "EXTEND": "meeting", "BOOK": "meeting"}
    told = [(sides[action], words.partition(": extend ")[0]) for action, words in read_report(text)]
    assert not differences(told, expected), (seed, differences(told, expected)[:10])
    assert len(text.splitlines()) < len(expected), (seed, "the report isn't condensed")
