// The scheduler's forecast of a night's calls, and how it's read from CSV.
import csv
import ./chance { Chance }
import ./clock { Time, quarters_per_day }

// The chance of each kind of call in one quarter hour.
pub data Forecast { urgent: Chance, routine: Chance }

// Other modules name a time of the night by its offset: the number of quarter hours since `start`.
// It takes two quarter hours to have a handover between them.
pub data Night { start: Time, quarters: List<Forecast> }
  where 2 <= quarters.size <= quarters_per_day

// Whether the clock shows this time at this offset.
pub spec fn Night.is_at(self, offset: Int, time: Time) -> Bool {
  time.since_midnight == (@start.since_midnight + offset * 15).floor_mod(24 * 60)
}

pub fn Night.time_at(self, offset: Int) -> Time {
  claim @is_at(offset, result)

  @start.plus_quarters(offset)
}

pub fn Night.end(self) -> Time { @time_at(@quarters.size) }

// Returns none unless one of the night's quarter hours starts at that time, or the night ends then.
pub fn Night.offset_of(self, time: Time) -> Size? {
  claim if result is some(found) { found <= @quarters.size and @is_at(found, time) }
  claim if result is none {
    every offset in 0..=@quarters.size { not @is_at(offset, time) }
  }

  // No two quarter hours start at the same time, and a whole day's end is taken as its start.
  claim every offset in 0..@quarters.size {
    if @is_at(offset, time) { result == offset }
  }

  for offset in 0..=@quarters.size {
    if @time_at(offset) == time { return offset }
  }

  none
}

pub data InvalidNight { message: Text }

data Row { time: Time, urgent: Text, routine: Text }
Row is csv.Csv

// Reads a header, and then a row for each quarter hour, in order.
pub fn parse(text: Str) -> Night {
  rows = csv.decode<Row>(text, ',', csv.RecordOptions { trim_cells: true }) catch e {
    fail InvalidNight { message: "{e}" }
  }

  if not (2 <= rows.size <= quarters_per_day) {
    fail InvalidNight {
      message: "a night has from 2 to {quarters_per_day} quarter hours, and this has {rows.size}",
    }
  }

  start = rows[0].time
  var quarters = List<Forecast>()
  for offset, row in rows {
    expected = start.plus_quarters(offset)
    if row.time != expected {
      fail InvalidNight { message: "expected a row for {expected}, but found {row.time}" }
    }

    quarters.push(Forecast {
      urgent: parse_chance(row.urgent, "urgent", row.time),
      routine: parse_chance(row.routine, "routine", row.time),
    })
  }

  Night { start, quarters }
}

fn parse_chance(cell: Str, column: Str, time: Time) -> Chance {
  chance.parse(cell) else fail InvalidNight {
    message: "the {column} chance at {time} must be from 0 to 1, written like 0.05, 5% or 1/20",
  }
}
