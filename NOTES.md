# Notes

## Open questions
- **Which format are the exports in?** The spec names none. The program reads iCalendar (.ics), whose VTIMEZONE blocks are the offset tables.
- **Are equal times enough to pair a meeting with a booking?** The spec says that series with the same times agree, so they are, unless the meeting names another room. But an abandoned booking can then hide behind an unrelated meeting that has no room. So the report counts such pairs, and `--strict` doesn't make them.
- **Does every meeting need a room?** The spec doesn't exempt any, so online and all-day events are reported too.

## Rules that must always hold
1. The dates in the findings are exactly the mismatched occurrences. None is added, lost or told twice.
2. I'm never told to release a booking, or any part of one, that a paired meeting uses.
3. Series that produce the same times agree, however they're written or split, and in whichever time zone.
4. Every booking that no meeting uses, and every meeting without a room, is reported. A booking serves one meeting at a time.
5. An export that can't be understood is refused, with its line. It's never half read, since a lost meeting would make its booking look unused.
