#!/usr/bin/env python3
"""Reads every kind of advice back from the report and from --list, with --strict, --skip or neither.

Each team of a random office has its own names, and meets at its own minute of the half hour. So no
team competes with another, and its mismatches follow from its own times, with no search for pairs.
"""
import os
import random
from collections import Counter, namedtuple
from datetime import datetime, time, timedelta

from exports import calendar, save
from plain import TABLES, ZONES, expand, random_rule
from reading import FIRST, LAST, OFFICE, differences, in_utc, read_list, read_report, report, stamp

Span = namedtuple("Span", "start end")
Label = namedtuple("Label", "title place uid", defaults=["", ""])
Team = namedtuple("Team", "meeting booking shares_name is_elsewhere")

HALF_HOUR = timedelta(minutes=30)
PERIOD = Span(*(in_utc(datetime.combine(day, time(), OFFICE)) for day in [FIRST, LAST + timedelta(1)]))
KNOWN = Span(PERIOD.start - timedelta(31), PERIOD.end + timedelta(31))

# The half hours of a meeting and of its booking, or the other way round.
SHAPES = [
    ([(0, 2)], [(0, 2)]), ([(0, 1)], [(0, 1)]), ([(0, 3)], [(0, 2)]), ([(0, 6)], [(1, 5)]),
    ([(0, 2)], [(1, 3)]), ([(0, 2)], [(2, 4)]), ([(0, 4)], [(0, 1), (1, 4)]), ([(0, 5)], [(0, 1), (2, 4)]),
    ([(0, 4)], [(1, 2), (2, 3)]),
]


def random_team(rng, n):
    title, room = f"Team {n}", f"Room {n}"
    return rng.choice([
        Team(Label(title, room), Label(title, room), True, False),
        Team(Label(title), Label(title.upper(), room), True, False),
        Team(Label(title, f"Video call; {room.lower()}"), Label(f"Host {n}", room), True, False),
        Team(Label(title, uid=f"u{n}"), Label(f"Host {n}", room, f"u{n}"), True, False),
        Team(Label(title, "Annex"), Label(title, room), True, True),
        Team(Label(title, "Video call"), Label(f"Host {n}", room), False, False),
        Team(Label(""), Label(""), False, False),
        Team(Label(title, "Annex"), Label(f"Host {n}", room), False, True),
    ])


def random_spans(rng, starts, shape):
    """The shape at each start, though the series may start late, end early or have holes."""
    low, high = rng.choice([0, 0, rng.randint(0, len(starts))]), rng.randint(0, 2 * len(starts))
    return [Span(start + a * HALF_HOUR, start + b * HALF_HOUR)
            for start in starts[low:high] if rng.random() < 0.97 for a, b in shape]


def events_for(label, spans):
    if not spans:
        return []
    periods = ",".join(f"{start:%Y%m%dT%H%M%SZ}/{end:%Y%m%dT%H%M%SZ}" for start, end in spans)
    return [[f"SUMMARY:{label.title}", f"LOCATION:{label.place}", f"UID:{label.uid}",
             f"DTSTART:{spans[0].start:%Y%m%dT%H%M%SZ}", f"RDATE;VALUE=PERIOD:{periods}"]]


def overlap(a, b):
    return a.start < b.end and b.start < a.end


def named(label):
    return (f'"{label.title}"' if label.title else "Untitled") + (f" ({label.place})" if label.place else "")


def gaps(span, others):
    """The stretches of the span that are in none of the others."""
    parts, at = [], span.start
    while at < span.end:
        if not any(other.start <= at < other.end for other in others):
            start = parts.pop().start if parts and parts[-1].end == at else at
            parts.append(Span(start, at + HALF_HOUR))
        at += HALF_HOUR
    return parts


def uncovered(span, others):
    return " and ".join(stamp(*part) for part in gaps(span, others))


def advice_for(team, meetings, bookings, is_doubled, is_strict, is_skipped):
    """What should be said of a team, and how many of its meetings are paired by time alone."""
    def partners(span, others):
        if team.shares_name:
            return [other for other in others if overlap(span, other)]
        return [span] if span in others and not (is_strict or is_skipped or team.is_elsewhere) else []

    def slot(span):
        return span.start.astimezone(OFFICE).time(), span.end - span.start

    def say(action, label, span, detail=""):
        if overlap(span, PERIOD) and not (is_skipped and action in ("BOOK", "EXTEND")):
            advice.append((action, f"{named(label)}, {stamp(*span)}{detail}"))

    advice, (meeting, booking, _, _) = [], team
    rooms = {span: partners(span, bookings) for span in meetings if overlap(span, KNOWN)}
    last_housed = {slot(span): span for span in sorted(rooms) if rooms[span]}
    for span, own in rooms.items():
        if own and not any(all(gap.end == it.start or gap.start == it.end for gap in gaps(span, own)) for it in own):
            say("BOOK", meeting, span, f": no room for {uncovered(span, own)}")
        elif own and uncovered(span, own):
            say("EXTEND", meeting, span, f": extend {named(booking)} to cover {uncovered(span, own)}")
        elif not own and meeting.title and last_housed.get(slot(span), span) < span:
            say("EXTEND", meeting, span, f": extend {named(booking)}, which has run out")
        elif not own:
            say("BOOK", meeting, span)
    for span in bookings:
        users = partners(span, meetings)
        if not users:
            say("RELEASE", booking, span)
        elif team.is_elsewhere:
            say("CHECK", booking, span, f": the meeting is {named(meeting)}")
        elif uncovered(span, users):
            say("SHORTEN", booking, span, f": unused {uncovered(span, users)}")
        if is_doubled:
            say("RELEASE", booking, span, f": a double, so keep {named(booking)}" * bool(users and booking.place))
    return advice, 0 if team.shares_name else sum(bool(rooms[it]) for it in rooms if overlap(it, PERIOD))


def make_office(rng):
    """Saves two exports, and returns each team with its meetings, its bookings and whether they're doubled."""
    teams, meeting_events = [], []
    booking_events = [["LOCATION:Annex", "DTSTART:20200101"]]  # This makes the annex a room.
    for n in range(30):
        team, zone = random_team(rng, n), rng.choice(list(ZONES.values()))
        first = datetime(2026, 10, 1, rng.randrange(24), n, tzinfo=zone) + timedelta(rng.randrange(300))
        starts = [in_utc(start) for start in expand(random_rule(rng), first, 2028)]
        meetings, bookings = (random_spans(rng, starts, shape) for shape in rng.sample(rng.choice(SHAPES), 2))
        is_doubled = not team.booking.uid and rng.random() < 0.15
        teams.append((team, meetings, bookings, is_doubled))
        meeting_events += events_for(team.meeting, meetings)
        booking_events += events_for(team.booking, bookings) * (1 + is_doubled)
    for path, events in [("meetings.ics", meeting_events), ("bookings.ics", booking_events)]:
        rng.shuffle(events)
        save(path, calendar(events, tables=TABLES))
    return teams


def check(teams, options):
    """Returns the advice, once the program has given the same."""
    def is_skipped(team):
        return team.meeting.title.upper() in options

    answers = [advice_for(*it, "--strict" in options, is_skipped(it[0])) for it in teams]
    expected = [it for advice, _ in answers for it in advice]
    text = report(*options)
    for told in [read_report(text), read_list(report("--list", *options))]:
        assert not differences(told, expected), differences(told, expected)[:10]

    in_period = [team for team, spans, _, _ in teams for span in spans if overlap(span, PERIOD)]
    skipped = sum(map(is_skipped, in_period))
    met = len(in_period) - skipped
    booked = sum(overlap(span, PERIOD) * (1 + is_doubled) for _, _, spans, is_doubled in teams for span in spans)
    by_time = sum(count for _, count in answers)
    assert f"Compared {met:,} meetings with {booked:,} bookings.\n" in text, text[:300]
    assert (f"Paired {by_time:,} meeting" in text) if by_time else ("Paired" not in text), text[:300]
    assert (f"Skipped {skipped:,} meetings by title.\n\n" in text) if skipped else ("Skipped" not in text), text[:300]
    return expected + [("", "by time alone")] * by_time


seen = Counter()
for seed in range(int(os.environ.get("OFFICES", 8))):
    print("office", seed)
    teams = make_office(random.Random(seed))
    seen.update(f"{action} {words}" for options in [[], ["--strict"]] for action, words in check(teams, options))
    check(teams, [word for n in range(1, 30, 2) for word in ["--skip", f"TEAM {n}"]])

# The offices have to go on reaching each kind of advice.
for kind in ["RELEASE", "a double", "BOOK", "has run out", "to cover", "no room for", "SHORTEN", "CHECK", "> and <",
             "by time alone"]:
    assert sum(count for words, count in seen.items() if kind in words) >= 20, kind
