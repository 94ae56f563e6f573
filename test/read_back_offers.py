#!/usr/bin/env python3
"""Checks the offers for random, crowded offices, in the report and in --list.

It starts from what's listed without --rooms, and works out the offers from the rules in NOTES.md.
Apart from that, it follows the printed advice, and looks for harm. A slot is a room and a half hour.
"""
import os
import random
import re
from collections import Counter, defaultdict, namedtuple
from datetime import datetime, timedelta

from exports import calendar, save
from plain import TABLES
from reading import differences, read_list, read_report, report

Booking = namedtuple("Booking", "title times rooms")
Lack = namedtuple("Lack", "action text finding start size times own")

ROOMS = ["Oak", "Elm", "Ash", "Fir", "Yew"]
HALF_HOUR = timedelta(minutes=30)


def half_hours(start, end):
    return {start + n * HALF_HOUR for n in range((end - start) // HALF_HOUR)}


def stamped(text):
    """The half hours of each range of times in the text."""
    return [half_hours(*map(datetime.fromisoformat, ends)) for ends in re.findall("<(.+?)/(.+?)>", text)]


def slots(rooms, times):
    return {(room, time) for room in rooms for time in times}


def event(uid, title, place, start, length, *more):
    return [f"UID:{uid}", f"SUMMARY:{title}", f"LOCATION:{', '.join(place)}",
            f"DTSTART:{start:%Y%m%dT%H%M%SZ}", f"DURATION:PT{30 * length}M", *more]


def make_office(rng):
    """Saves the files. The meetings begin just before the period, when London is on UTC."""
    seats = {room: rng.choice([2, 4, 4, 8]) for room in rng.sample(ROOMS, 4)}
    meetings, bookings, meeting_events, diaries = {}, [], [], {name: [] for name in ROOMS + [""]}
    for team in range(16):
        place = rng.sample(ROOMS, rng.choice([0, 1, 1, 2]))
        booked = rng.choice([place, place, [f"Upstairs {team}"], rng.sample(ROOMS, 1)]) or [f"Hall {team}"]
        names = rng.sample(list(diaries), rng.choice([1, 1, 2]))
        first = datetime(2026, 12, 29, 21) + rng.randrange(8) * HALF_HOUR
        length, size = rng.randint(1, 4), rng.randrange(7)
        shift, booked_length = rng.choice([(0, length), (0, length), (1, 1), (-1, 4), (0, 2)])
        met_days, booked_days = rng.choice([5, 12, 12]), rng.choice([0, 0, 4, 8, 12])
        for day in range(12):
            start, uid = first + timedelta(day), f"{team}-{day}"
            if day < met_days and rng.random() < 0.9:
                coming = size + (rng.random() < 0.2) * 3
                people = [f"ATTENDEE:mailto:{n}@example.com" for n in range(coming)]
                meeting_events.append(event(uid, f"Team {team}", place, start, length, *people,
                                            "ATTENDEE;PARTSTAT=DECLINED:mailto:away@example.com"))
                meetings[f"Team {team}", start] = coming, place
            if day < booked_days and rng.random() < 0.9:
                start += shift * HALF_HOUR
                times = half_hours(start, start + booked_length * HALF_HOUR)
                bookings.append(Booking(f"Host {team}", times, set(booked + names) & set(seats)))
                for name in names:
                    diaries[name].append(event(uid, f"Host {team}", booked, start, booked_length))

    save("meetings.ics", calendar(meeting_events, tables=TABLES))
    save("bookings.ics", *(calendar(events, name) for name, events in diaries.items()))
    with open("rooms.txt", "w") as file:
        file.writelines(f"{count} {room}\n" for room, count in seats.items())
    return seats, meetings, bookings


def title_in(text):
    return text.split('"')[1]


def lacked(text):
    whole, *parts = stamped(text)
    return set().union(*parts) or whole


def follow(told, bookings):
    """The slots that are kept, and those that are given up, when the advice has been followed."""
    unwanted = {(title_in(text), time) for action, text in told if action in ("RELEASE", "SHORTEN")
                for time in lacked(text)}
    kept, freed = set(), set()
    for it in bookings:
        for time in it.times:
            (freed if (it.title, time) in unwanted else kept).update(slots(it.rooms, [time]))
    return kept, freed


def expected_with_offers(listing, seats, meetings, bookings):
    told = read_list(listing)
    taken, freed = follow(told, bookings)
    rooms_of = {it.title: it.rooms for it in bookings}
    expected, findings = [], defaultdict(list)
    for line, (action, text) in zip(listing.splitlines(), told):
        if action not in ("BOOK", "EXTEND"):
            expected.append((action, text))
            continue
        start, finding = min(stamped(text)[0]), line.split(" ", 2)[2]
        size, place = meetings[title_in(text), start]
        own = rooms_of[text.split('"')[3]] if action == "EXTEND" else place
        findings[finding].append(
            Lack(action, text, finding, start, size, frozenset(lacked(text)), tuple(it for it in seats if it in own)))

    def offer(lack, rooms, action, text):
        wanted = slots(rooms, lack.times)
        taken.update(wanted)
        names = " and ".join(filter(None, [", ".join(rooms[:-1]), *rooms[-1:]]))
        ending = f"take {names}{' once released' * bool(wanted & freed)}" if rooms else "no room is free"
        expected.append((action, f"{text}; {ending}"))
        served.add(lack)

    def offer_other(lack, rooms):
        text = re.sub(": extend .* to cover", ": no room for", lack.text)
        offer(lack, rooms, "BOOK", re.sub(": extend .* run out", "", text))

    def suits(room, lack):
        return lack not in served and seats[room] >= lack.size and not slots([room], lack.times) & taken

    served = set()
    turns = sorted((sorted(all, key=lambda it: (it.start, -it.size)) for all in findings.values()),
                   key=lambda all: (-max(it.size for it in all), all[0].start, all[0].finding))
    for lack in (lack for finding in turns for lack in finding):
        if lack.own and not slots(lack.own, lack.times) & taken:
            offer(lack, lack.own, lack.action, lack.text)
    for finding in turns:
        while any(suits(room, lack) for room in seats for lack in finding):
            best = min(seats, key=lambda room: (-sum(suits(room, it) for it in finding), seats[room]))
            for lack in finding:
                if suits(best, lack):
                    offer_other(lack, [best])
        for lack in finding:
            if lack not in served:
                offer_other(lack, [])
    return expected


def check_for_harm(told, seats, meetings, bookings):
    taken, _ = follow(told, bookings)
    for _, text in told:
        wanted = slots([room for room in ROOMS if room in text.partition("; take")[2]], lacked(text))
        assert not wanted & taken, text
        taken |= wanted
    for _, text in told:
        if text.endswith("no room is free"):
            size, _ = meetings[title_in(text), min(stamped(text)[0])]
            assert all(seats[room] < size or slots([room], lacked(text)) & taken for room in seats), text


seen = Counter()
for seed in range(int(os.environ.get("OFFICES", 60))):
    print("office", seed)
    office = make_office(random.Random(seed))
    options = ["--strict"] * (seed % 2)
    expected = expected_with_offers(report("--list", *options), *office)
    options += ["--rooms", "rooms.txt"]
    for told in [read_report(report(*options)), read_list(report("--list", *options))]:
        check_for_harm(told, *office)
        assert not differences(told, expected), differences(told, expected)[:10]
    seen.update(f"{action} {text}" for action, text in expected)

# The offices have to go on reaching each kind of offer.
for kind in ["run out; take", "to cover .*; take", "no room for [^,]*; take", "another meeting.*; take",
             "take .*, .* and", "once released", "no room is free", "SHORTEN", "CHECK"]:
    assert sum(count for text, count in seen.items() if re.search(kind, text)) >= 10, kind
