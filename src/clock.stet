// Times of day and lengths of time, to the minute.
import time

pub const minutes_per_quarter = 15
pub const minutes_per_day = 24 * 60
pub const quarters_per_day = minutes_per_day / minutes_per_quarter

// A night is given by times of day, so nothing in it takes longer than a day.
pub type Minutes = Int where 0 <= it <= minutes_per_day

// In minutes.
pub type QuarterHours = Int
  where minutes_per_quarter <= it <= minutes_per_day,
    it % minutes_per_quarter == 0, "must be whole quarter hours: 15, 30, 45 and so on"

// A time on the 24-hour clock, with no date.
pub type Time { pub readonly since_midnight: Int } where 0 <= since_midnight < minutes_per_day

pub Time is Shown {
  fn text(self) -> Text {
    "{(@since_midnight / 60).zero_pad(2)}:{(@since_midnight % 60).zero_pad(2)}"
  }
}

pub Time is FromText {
  misfit = "must be a time on the 24-hour clock, such as 23:15"

  // Spreadsheets often write 01:15 as 1:15 or 01:15:00.
  fn read(text: Str) -> Time? {
    parsed = try time.TimeOfDay.parse(if text.find(':') == 1 { "0{text}" } else { "{text}" })
    if parsed.second != 0 or parsed.ms != 0 { return none }
    Time { since_midnight: Int(parsed.hour) * 60 + Int(parsed.minute) }
  }
}

pub fn Time.plus_quarters(self, quarters: Int) -> Time {
  Time {
    since_midnight: (@since_midnight + quarters * minutes_per_quarter).floor_mod(minutes_per_day),
  }
}

pub data Times { list: List<Time> } where not list.is_empty()

pub Times is Shown {
  fn text(self) -> Text { @list.map(time => "{time}").join(",") }
}

pub Times is FromText {
  misfit = "must be times on the 24-hour clock with commas between them, such as 01:00,03:30"

  fn read(text: Str) -> Times? {
    var list = List<Time>()
    for part in text.split(',') { list.push(try Time.read(part.trim())) }
    Times { list }
  }
}

// A length of time, such as 45m, 2h or 3h15.
pub fn duration(minutes: Int) -> Text {
  if minutes < 60 { return "{minutes}m" }
  if minutes % 60 == 0 { return "{minutes / 60}h" }
  "{minutes / 60}h{(minutes % 60).zero_pad(2)}"
}
