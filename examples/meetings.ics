BEGIN:VCALENDAR
VERSION:2.0
PRODID:-//roomcheck//example//EN
BEGIN:VTIMEZONE
TZID:Europe/London
BEGIN:DAYLIGHT
DTSTART:19810329T010000
RRULE:FREQ=YEARLY;BYMONTH=3;BYDAY=-1SU
TZOFFSETFROM:+0000
TZOFFSETTO:+0100
END:DAYLIGHT
BEGIN:STANDARD
DTSTART:19961027T020000
RRULE:FREQ=YEARLY;BYMONTH=10;BYDAY=-1SU
TZOFFSETFROM:+0100
TZOFFSETTO:+0000
END:STANDARD
END:VTIMEZONE
BEGIN:VEVENT
UID:review
SUMMARY:Design review
LOCATION:Oak
DTSTART;TZID=Europe/London:20270112T100000
DURATION:PT1H
RRULE:FREQ=WEEKLY;INTERVAL=2;UNTIL=20270301T000000Z
END:VEVENT
BEGIN:VEVENT
UID:standup
SUMMARY:Stand-up
LOCATION:Elm
DTSTART;TZID=Europe/London:20270104T091500
DURATION:PT15M
RRULE:FREQ=WEEKLY;BYDAY=MO,TU,WE,TH,FR
END:VEVENT
BEGIN:VEVENT
UID:sales
SUMMARY:Sales pipeline
DTSTART;TZID=Europe/London:20270107T140000
DURATION:PT1H
RRULE:FREQ=WEEKLY
END:VEVENT
BEGIN:VEVENT
UID:board
SUMMARY:Board
LOCATION:Oak
DTSTART;TZID=Europe/London:20270129T150000
DURATION:PT2H
RRULE:FREQ=MONTHLY;BYDAY=-1FR
END:VEVENT
BEGIN:VEVENT
UID:board
SUMMARY:Board
LOCATION:Oak
DTSTART;TZID=Europe/London:20270325T150000
DURATION:PT3H
RECURRENCE-ID;TZID=Europe/London:20270326T150000
END:VEVENT
BEGIN:VEVENT
UID:welcome
SUMMARY:New starters
DTSTART;TZID=Europe/London:20270201T110000
DURATION:PT1H
RRULE:FREQ=MONTHLY;BYDAY=1MO
END:VEVENT
END:VCALENDAR
