fn shown(text: Str) -> Text? { Time.read(text).map(time => "{time}") }

test shown {
  "00:00"      => "00:00"
  "23:59"      => "23:59"
  "1:15"       => "01:15"
  "01:15:00"   => "01:15"
  "01:15:30"   => none
  "01:15:00.5" => none
  "24:00"      => none
  "1:5"        => none
  "1am"        => none
}

test "a time reads back as itself" (time: Time) { expect Time.read("{time}") == time }

test duration {
  0   => "0m"
  45  => "45m"
  60  => "1h"
  65  => "1h05"
  195 => "3h15"
}
