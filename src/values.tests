expect parse_stamp("19700102", "Paris") == Stamp { wall: 86_400, anchor: :date }
expect parse_stamp("19700101T010203") == Stamp { wall: 3723, anchor: :floating }
expect parse_stamp("19691231T235959Z", "Paris") == Stamp { wall: -1, anchor: :utc }
expect parse_stamp("19700101T000000", "Paris") == Stamp { wall: 0, anchor: :zoned("Paris") }

test "an impossible date or time is refused" {
  text = each("", "20270229", "00000101", "20270101T240000", "20270101 100000", "20270101T100000é")
  expect parse_stamp(text) is none
}

expect parse_length("P2W") == Length { days: 14 }
expect parse_length("+P1DT2H30M5S") == Length { days: 1, seconds: 9005 }
expect parse_length("PT90M") == Length { seconds: 5400 }

test "a malformed, negative or endless duration is refused" {
  text = each("P", "PT", "P1DT", "P1M", "PT1M1H", "-PT1H", "PT1", "P9223372036854775807W")
  expect parse_length(text) is none
}

expect parse_offset("+0545") == 20_700
expect parse_offset("-000130") == -90
expect parse_offset(each("0100", "+2400", "+01:00", "+0160")) is none
