"""Runs the built program, and reads its English back into occurrences as README.md explains it."""
import calendar
import os
import re
import subprocess
from collections import Counter
from datetime import date, datetime, time, timedelta, timezone

from plain import ZONES

OFFICE = ZONES["Europe/London"]
FIRST, LAST = date(2027, 1, 1), date(2028, 6, 30)


def report(*options):
    run = subprocess.run(
        [os.environ["PROGRAM"], "meetings.ics", "bookings.ics", "--from", str(FIRST), "--to", str(LAST),
         "--zone", OFFICE.key, *options], capture_output=True, text=True)
    assert run.returncode == 1 and run.stderr == "", run
    return run.stdout


def in_utc(moment):
    return moment.astimezone(timezone.utc)


def read_dates(text):
    dates, year = [], None
    for item in reversed(re.split(", | and ", text)):
        day, month, *rest = item.split()
        year = int(rest[0]) if rest else year
        dates.append(date(year, list(calendar.month_name).index(month), int(day)))
    return dates


def read_number(word):
    words = {None: 1, "second": 2, "third": 3, "last": -1}
    return words[word] if word in words else int(word[:-2])


def is_one_of(names, day):
    return calendar.day_name[day.weekday()] in names or names == "day" or (
        names == "weekday" and day.weekday() < 5)


def fits(cadence, first, day):
    nth = r"(?:(second|third|\d+\w\w) )?"
    if found := re.fullmatch(f"the (\\S+) (\\S+) of every {nth}month", cadence):
        size = calendar.monthrange(day.year, day.month)[1]
        same = [n for n in range(1, size + 1) if is_one_of(found[2], day.replace(day=n))]
        number = read_number(found[1])
        months = (day.year - first.year) * 12 + day.month - first.month
        return months % read_number(found[3]) == 0 and day.day in (
            same[-1:] if number == -1 else same[number - 1:number])
    if found := re.fullmatch(f"every {nth}day", cadence):
        return (day - first).days % read_number(found[1]) == 0
    found = (re.fullmatch(f"every (?P<names>.+) of every {nth}week", cadence)
             or re.fullmatch(f"every {nth}(?P<names>.+)", cadence))
    step = read_number(found[2] if cadence.endswith("week") else found[1])
    return ((day - first).days + first.weekday()) // 7 % step == 0 and is_one_of(found["names"], day)


def read_pattern(line):
    if line.startswith("on "):
        return read_dates(line[3:])
    cadence, since, start, end, skipped = re.fullmatch(
        r"(.+?) (?:since (.+?)|from (.+?) to (.+?))(?:, except (.+))?", line).groups()
    first, last = read_dates(since or start)[0], LAST if since else read_dates(end)[0]
    days = [first + timedelta(n) for n in range((last - first).days + 1)]
    days = [day for day in days if fits(cadence, first, day)]
    for day in read_dates(skipped) if skipped else []:
        days.remove(day)
    return days


def stamp(start, end):
    return f"<{in_utc(start):%Y-%m-%d %H:%M}/{in_utc(end):%Y-%m-%d %H:%M}>"


def with_stamps(subject, day):
    """What's said of a mismatch, with each range of times on that day's clock turned into UTC."""
    def moment(hour, minute, days, is_repeat):
        wall = datetime.combine(day, time()) + timedelta(int(days or 0), hours=int(hour), minutes=int(minute))
        return wall.replace(tzinfo=OFFICE, fold=int(bool(is_repeat)))

    clock = r"(\d\d):(\d\d)(?: \(([+-]\d+) days?\))?( \(after the clocks go back\))?"
    return re.sub(f"{clock}-{clock}", lambda found: stamp(
        moment(*found.groups()[:4]), moment(*found.groups()[4:])), subject)


def read_report(text):
    """Each mismatch's heading and words. The numbers in the headings have to add up."""
    told = []
    for section in text.split("\n\n")[1:]:
        heading, *lines = section.splitlines()
        action, count = re.fullmatch(r"([A-Z]+): .* \(([\d,]+)\)", heading).groups()
        before = len(told)
        for line in lines:
            if line.startswith("      "):
                told += [(action, with_stamps(subject, day)) for day in read_pattern(line.strip())]
            else:
                subject = line.strip()
        assert len(told) - before == int(count.replace(",", "")), heading
    return told


def read_list(text):
    lines = (line.split(" ", 2) for line in text.splitlines())
    return [(action.upper(), with_stamps(subject, date.fromisoformat(day))) for day, action, subject in lines]


def differences(told, expected):
    told, expected = Counter(told), Counter(expected)
    return [("added", it) for it in told - expected] + [("lost", it) for it in expected - told]
