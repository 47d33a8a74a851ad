// Times as a timetable writes them.

// A time in minutes after the midnight that begins the service day. It runs on past 24:00, so 25:10
// is ten past one the next morning, and it's negative on the evening before.
pub data Time { minutes: Int }

// The last time that a timetable can write with two digits for the hour.
pub const last_minute = 99 * 60 + 59

// A time in a timetable, or a length of time that fits in one.
pub type Minutes = Int where 0 <= it <= last_minute

pub Time is Shown {
  fn text(self) -> Text {
    sign = if @minutes < 0 { "-" } else { "" }
    "{sign}{(@minutes / 60).abs().zero_pad(2)}:{(@minutes % 60).abs().zero_pad(2)}"
  }
}

pub Time is FromText {
  misfit = "must be a time such as 05:30 or 25:10"

  fn read(text: Str) -> Time? {
    sign = if text.starts_with("-") { -1 } else { 1 }
    (hour_digits, some(minute_digits)) = text.trim_prefix("-").cut(':') else return none
    hours = try hour_digits.parse_digits(10)
    minutes = try minute_digits.parse_digits(10)
    if minute_digits.size != 2 or minutes >= 60 { return none }
    Time { minutes: try Int.of((i128(hours) * 60 + i128(minutes)) * sign) }
  }
}

// Writes a length of time, such as 7h36.
pub fn length_text(minutes: Int) -> Text {
  require minutes >= 0

  "{minutes / 60}h{(minutes % 60).zero_pad(2)}"
}

expect "{Time { minutes: 305 }}" == "05:05"
expect "{Time { minutes: 1510 }}" == "25:10"
expect "{Time { minutes: -5 }}" == "-00:05"
expect Time.read("5:05") == Time { minutes: 305 }
expect length_text(456) == "7h36"

test "a time reads back from its text" (time: Time) { expect Time.read("{time}") == time }

test "other text isn't a time" {
  expect Time.read(each("", "5", "5:5", "05:60", ":30", "05:30:00", "+5:30", "--5:30")) is none
}
