fn seconds(text: Str) -> Int? { ClockTime.read(text)?.seconds_since_midnight() }

expect seconds("00:05") == 300 and seconds("23:59:59") == 86_399
expect seconds("24:00") == 86_400 and seconds("24:05:01.000") == 86_701
expect seconds("47:59:59") == 172_799
expect seconds(each("48:00", "99:00", "24:60", "24:00:60", "024:00", "7:00", "+7:00", "24")) is none

expect clock_text(59) == "00:00:59" and clock_text(24 * 3600 + 61) == "24:01:01"

test "a time reads back as it's written" (written: ClockTime) {
  expect ClockTime.read("{written}") == written
}
