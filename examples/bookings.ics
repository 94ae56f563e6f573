BEGIN:VCALENDAR
VERSION:2.0
PRODID:-//roomcheck//example//EN
BEGIN:VTIMEZONE
TZID:Europe/London
BEGIN:DAYLIGHT
DTSTART:19810329T010000
RRULE:FREQ=YEARLY;BYMONTH=3;BYDAY=-1SU
TZOFFSETFROM:+0000
TZOFFSETTO:+0100
END:DAYLIGHT
BEGIN:STANDARD
DTSTART:19961027T020000
RRULE:FREQ=YEARLY;BYMONTH=10;BYDAY=-1SU
TZOFFSETFROM:+0100
TZOFFSETTO:+0000
END:STANDARD
END:VTIMEZONE
BEGIN:VEVENT
UID:b1
SUMMARY:Design review
LOCATION:Oak
DTSTART;TZID=Europe/London:20270112T100000
DURATION:PT1H
RRULE:FREQ=WEEKLY;INTERVAL=2
EXDATE;TZID=Europe/London:20270504T100000
END:VEVENT
BEGIN:VEVENT
UID:b2
SUMMARY:Priya Shah
LOCATION:Elm
DTSTART;TZID=Europe/London:20270104T091500
DURATION:PT15M
RRULE:FREQ=DAILY;BYDAY=MO,TU,WE,TH,FR;COUNT=50
END:VEVENT
BEGIN:VEVENT
UID:b3
SUMMARY:Tom Reed
LOCATION:Elm
DTSTART;TZID=Europe/London:20270315T091500
DURATION:PT15M
RRULE:FREQ=WEEKLY;BYDAY=MO,TU,WE,TH,FR
END:VEVENT
BEGIN:VEVENT
UID:b4
SUMMARY:Sales pipeline
LOCATION:Elm
DTSTART;TZID=Europe/London:20270107T140000
DURATION:PT1H
RRULE:FREQ=DAILY;INTERVAL=7;COUNT=13
END:VEVENT
BEGIN:VEVENT
UID:b5
SUMMARY:Board
LOCATION:Oak
DTSTART;TZID=Europe/London:20270129T150000
DURATION:PT2H
RRULE:FREQ=MONTHLY;BYDAY=FR;BYSETPOS=-1
EXDATE;TZID=Europe/London:20270326T150000
RDATE:20270325T150000Z
END:VEVENT
END:VCALENDAR
