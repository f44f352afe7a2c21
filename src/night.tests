import ./helpers { at, night_csv, repeated }

fn problem(text: Str) -> Text {
  _ = parse(text) catch e { return e.message }
  "none"
}

test "a night runs past midnight" {
  night = parse("time,urgent,routine\n23:45,0.1,25%\n00:00,0,1/3\n")
  expect night.start == at("23:45") and night.end() == at("00:15")
  expect night.quarters.map(quarter => quarter.urgent.figure().show(:exact)) == ["1/10", "0"]
  expect night.quarters.map(quarter => quarter.routine.figure().show(:exact)) == ["1/4", "1/3"]
}

test "a spreadsheet's export is read, with its columns in any order" {
  night = parse("\u{feff}routine, note, time, urgent\r\n1, quiet, 1:00, 0\r\n1,,1:15,0\r\n\r\n")
  expect night == parse("time,urgent,routine\n01:00,0,1\n01:15,0,1")
}

test "only the night's own quarter hours have offsets" {
  night = parse(night_csv(repeated(8, "0,0")))
  expect night.offset_of(at("23:00")) == 0
  expect night.offset_of(at("00:15")) == 5
  expect night.offset_of(at("01:00")) == 8
  expect night.offset_of(at(each("22:45", "23:10", "01:15"))) is none
}

test "a night is from half an hour to a day long" {
  size = each(0, 1, 97)
  expect problem(night_csv(repeated(size, "0,0")))
    == "a night has from 2 to 96 quarter hours, and this has {size}"
  expect parse(night_csv(repeated(96, "0,0"))).end() == at("23:00")
}

test "a missing, repeated or misplaced quarter hour is refused" {
  second = each("23:30", "23:00", "22:45", "23:20")
  expect problem("time,urgent,routine\n23:00,0,0\n{second},0,0\n")
    == "expected a row for 23:15, but found {second}"
}

test "a wrong time is refused in any row, and never taken for the right one" {
  right = at("23:00").plus_quarters(each(1..96))
  wrong = right.plus_quarters(each(-1, 1, 48))
  expect problem(night_csv(repeated(96, "0,0")).replace("{right}", "{wrong}"))
    == "expected a row for {right}, but found {wrong}"
}

test "a bad or blank chance is refused, and never taken as zero" {
  expect problem(night_csv(["0,0", "0,{each("5", "", "often")}"]))
    == "the routine chance at 23:15 must be from 0 to 1, written like 0.05, 5% or 1/20"
}

test "a missing column is refused" {
  expect problem("time,urgent\n23:00,0\n23:15,0\n").contains("routine")
}

test "cells that could be taken for the wrong column are refused" {
  expect problem(night_csv(["0,1,0,2", "0,1,0,2"])).contains("number of cells")  // Decimal commas.
  expect problem("time,urgent,routine,urgent\n23:00,0,0,1\n23:15,0,0,1\n").contains("same name")
}

test "a damaged file is read or refused" (position: u16, new_byte: u8?) {
  var bytes = copy night_csv(["0.1,25%", "1/3,0", "1,.5"]).bytes
  index = Int(position) % bytes.size
  if new_byte is some(byte) { bytes[index] = byte } else { bytes.truncate(index) }
  expect not problem(bytes.utf8_lossy()).is_empty()
}
