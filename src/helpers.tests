// Builds the values that several modules' tests need.
import ./clock { Time }
import ./night
import ./shift { Handling, Shift }
import ./switchboard { Plan }

pub fn at(text: Str) -> Time { Time.read(text) else panic("{text} is a time") }

// A night's file, from the urgent and routine chances for each quarter hour, as in "0,1/2".
pub fn night_csv(chances: [Text], start: Str = "23:00") -> Text {
  var text = "time,urgent,routine\n"
  for offset, both in chances { text.add("{at(start).plus_quarters(offset)},{both}\n") }
  text
}

pub fn repeated(count: Size, chances: Text) -> List<Text> { List.filled(count, chances) }

// One physician all night, who loses just the quarter hour of each call.
pub fn simple_shift(chances: [Text]) -> Shift {
  Shift {
    night: night.parse(night_csv(chances)),
    plan: Plan.without_rounds(chances.size, 0),
    handling: Handling { urgent: 5, routine: 5, settle: 5, briefing: 0 },
    duty: :all_night,
  }
}
