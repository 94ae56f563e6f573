"""Writes the scripts' exports. An event is a list of its lines.

From a shell, `python3 exports.py FILE EVENT...` saves one calendar, with spaces between the lines
of each event.
"""
import sys


def time_zone(name, changes):
    yield from ["BEGIN:VTIMEZONE", f"TZID:{name}"]
    for month, sunday, hour, before, after in changes:
        kind = "DAYLIGHT" if int(after) > int(before) else "STANDARD"
        yield from [f"BEGIN:{kind}", f"DTSTART:2010{month:02}01T{hour:02}0000",
                    f"RRULE:FREQ=YEARLY;BYMONTH={month};BYDAY={sunday}SU",
                    f"TZOFFSETFROM:{before}", f"TZOFFSETTO:{after}", f"END:{kind}"]
    yield "END:VTIMEZONE"


def calendar(events, name=None, tables=None):
    """The text of a VCALENDAR. `tables` has its time zones, as plain.TABLES does."""
    lines = ["BEGIN:VCALENDAR"]
    if name is not None:
        lines.append(f"X-WR-CALNAME:{name}")
    for zone, changes in (tables or {}).items():
        lines += time_zone(zone, changes)
    for event in events:
        lines += ["BEGIN:VEVENT", *event, "END:VEVENT"]
    return "\r\n".join(lines + ["END:VCALENDAR", ""])


def save(path, *calendars):
    with open(path, "w", newline="") as file:
        file.writelines(calendars)


if __name__ == "__main__":
    save(sys.argv[1], calendar(event.split() for event in sys.argv[2:]))
