"""Time zones and repeat rules, worked out slowly and plainly.

This needs nothing but Python. Where dateutil or the system's time zone data is there, it checks
these answers too, since they could share a misreading with the program.
"""
import calendar
from datetime import date, datetime, timedelta, timezone, tzinfo
from functools import lru_cache

try:
    from dateutil.rrule import rrulestr
except ImportError:
    rrulestr = None

CODES = ["MO", "TU", "WE", "TH", "FR", "SA", "SU"]

# Each change's month, Sunday, hour, and offsets before and after.
TABLES = {
    "Europe/London": [(3, -1, 1, "+0000", "+0100"), (10, -1, 2, "+0100", "+0000")],
    "America/New_York": [(3, 2, 2, "-0500", "-0400"), (11, 1, 2, "-0400", "-0500")],
    "Australia/Sydney": [(10, 1, 2, "+1000", "+1100"), (4, 1, 3, "+1100", "+1000")],
}


class Zone(tzinfo):
    def __init__(self, key):
        self.key = key

    @lru_cache(None)
    def changes(self, year):
        """Each change's time in UTC and its offsets before and after, in order."""
        changes = []
        for month, sunday, hour, *offsets in TABLES[self.key]:
            before, after = (timedelta(hours=int(offset) // 100) for offset in offsets)
            sundays = [day for day in days_of(year, month) if day.weekday() == 6]
            day = sundays[sunday - 1 if sunday > 0 else sunday]
            changes.append((datetime(year, month, day.day, hour) - before, before, after))
        return sorted(changes)

    def fromutc(self, moment):
        utc = moment.replace(tzinfo=None)
        offset, fold = self.changes(utc.year)[0][1], False
        for at, before, after in self.changes(utc.year):
            if utc >= at:
                offset, fold = after, utc < at + before - after
        return (moment + offset).replace(fold=int(fold))

    def utcoffset(self, moment):
        offset = self.changes(moment.year)[0][1]
        for at, before, after in self.changes(moment.year):
            if moment.replace(tzinfo=None) >= at + (min if moment.fold else max)(before, after):
                offset = after
        return offset

    def dst(self, moment):
        return None


ZONES = {key: Zone(key) for key in TABLES}


def check_zones():
    try:
        from zoneinfo import ZoneInfo
        theirs = {key: ZoneInfo(key) for key in ZONES}
    except (ImportError, KeyError):
        return
    for key, ours in ZONES.items():
        for hour in range(3 * 366 * 24):
            moment = datetime(2026, 1, 1, 0, 30, tzinfo=timezone.utc) + timedelta(hours=hour)
            a, b = moment.astimezone(ours), moment.astimezone(theirs[key])
            assert (a.isoformat(), a.fold) == (b.isoformat(), b.fold), (key, moment)


@lru_cache(None)
def days_of(year, month):
    return [date(year, month, n + 1) for n in range(calendar.monthrange(year, month)[1])]


def random_rule(rng):
    days = ",".join(rng.sample(CODES, rng.randint(1, 3)))
    nth = rng.choice([1, 2, 3, 4, -1, -2])
    return rng.choice([
        "FREQ=DAILY", "FREQ=WEEKLY", "FREQ=MONTHLY", "FREQ=YEARLY",
        "FREQ=DAILY;BYDAY=MO,TU,WE,TH,FR",
        f"FREQ=WEEKLY;BYDAY={days};WKST={rng.choice(CODES)}",
        f"FREQ=MONTHLY;BYDAY={nth}{rng.choice(CODES)}",
        f"FREQ=MONTHLY;BYMONTHDAY={rng.choice([1, 15, 31, -1, -9])}",
        f"FREQ=MONTHLY;BYDAY=MO,TU,WE,TH,FR;BYSETPOS={nth}",
        f"FREQ=YEARLY;BYMONTH=2,5,11;BYDAY={nth}{rng.choice(CODES)}",
        f"FREQ=YEARLY;BYDAY={nth * 9}{rng.choice(CODES)}",
        "FREQ=YEARLY;BYYEARDAY=60,200,-1",
    ]) + f";INTERVAL={rng.choice([1, 1, 1, 2, 2, 3, 5])}"


def expand(rule, first, last_year):
    """The times that a rule makes from `first` on. It asks of each day whether the rule has it."""
    parts = dict(part.split("=") for part in rule.split(";"))
    frequency = parts["FREQ"]
    if not {"BYDAY", "BYMONTHDAY", "BYYEARDAY"} & parts.keys():
        parts.update({"DAILY": {}, "WEEKLY": {"BYDAY": CODES[first.weekday()]},
                      "MONTHLY": {"BYMONTHDAY": first.day},
                      "YEARLY": {"BYMONTHDAY": first.day, "BYMONTH": first.month}}[frequency])

    def cycle(day):
        week = (day.toordinal() - 1 - CODES.index(parts.get("WKST", "MO"))) // 7
        return {"DAILY": day.toordinal(), "WEEKLY": week, "MONTHLY": day.year * 12 + day.month,
                "YEARLY": day.year}[frequency]

    def allows(name, *values):
        return name not in parts or any(str(it) in str(parts[name]).split(",") for it in values)

    def fits(day):
        in_month = (day.day, day.day - calendar.monthrange(day.year, day.month)[1] - 1)
        in_year = (day.timetuple().tm_yday, (day - date(day.year + 1, 1, 1)).days)
        up, down = in_year if frequency == "YEARLY" and "BYMONTH" not in parts else in_month
        code = CODES[day.weekday()]
        return (allows("BYDAY", code, f"{(up + 6) // 7}{code}", f"{down // 7}{code}")
                and allows("BYMONTHDAY", *in_month) and allows("BYYEARDAY", *in_year)
                and allows("BYMONTH", day.month))

    cycles = {}
    for year in range(first.year, last_year + 1):
        for day in (day for month in range(1, 13) for day in days_of(year, month)):
            if (cycle(day) - cycle(first)) % int(parts.get("INTERVAL", 1)) == 0 and fits(day):
                cycles.setdefault(cycle(day), []).append(day)
    starts = [datetime.combine(day, first.timetz()) for days in cycles.values()
              for at, day in enumerate(days)
              if day >= first.date() and allows("BYSETPOS", at + 1, at - len(days))]
    if rrulestr:
        theirs = rrulestr(f"{rule};UNTIL={last_year}1231T235959", dtstart=first.replace(tzinfo=None))
        assert [start.replace(tzinfo=None) for start in starts] == list(theirs), (rule, first)
    return starts
