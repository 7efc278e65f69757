// Times as a timetable writes them. Hours from 24 mean the next day, so that a boat can leave after
// midnight and still follow the evening's last ones.
import time

type Hour = Int where 0 <= it < 48

pub data ClockTime {
  hour: Hour,
  minute: time.MinuteOrSecond,
  second: time.MinuteOrSecond,
  ms: time.Millisecond,
}

pub ClockTime is Shown {
  fn text(self) -> Text {
    "{@hour.zero_pad(2)}:{@minute.zero_pad(2)}:{@second.zero_pad(2)}.{@ms.zero_pad(3)}"
  }
}

pub ClockTime is FromText {
  misfit = "must be a time of day, such as 09:30"

  // Apart from its hour, it's written like any time of day.
  fn read(text: Str) -> ClockTime? {
    (digits, rest) = text.cut(':')
    if digits.size != 2 { return none }
    hour = try Hour.of(try digits.parse_digits(10))
    time.TimeOfDay { minute, second, ms, .. } = try time.TimeOfDay.parse("00:{try rest}")
    ClockTime { hour, minute, second, ms }
  }
}

// From the start of the first day.
pub fn ClockTime.seconds_since_midnight(self) -> Int { 3600 * @hour + 60 * @minute + @second }

// A second from the start of the first day, as HH:MM:SS. The hours go on past 24.
pub fn clock_text(second: Int) -> Text {
  "{(second / 3600).zero_pad(2)}:{(second / 60 % 60).zero_pad(2)}:{(second % 60).zero_pad(2)}"
}
