import ./helpers { night_csv, repeated }
import ./night

const quick = Handling { urgent: 20, routine: 5, settle: 10, briefing: 0 }

// The longest rest in quarter hours. `calls` has a letter for each quarter hour: u for an urgent
// call, r for a routine one, b for both and a dot for neither.
fn longest_rest(
  calls: Str,
  rounds: List<Size>? = none,
  duty: Duty = :all_night,
  handling: Handling = quick,
) -> Int {
  plan = match rounds {
    some(offsets) => Plan.with_rounds(calls.size, offsets, 1440)
    none => Plan.without_rounds(calls.size, 0)
  }

  shift = Shift { night: night.parse(night_csv(repeated(calls.size, "0,0"))), plan, handling, duty }
  var state = State {}
  for offset, letter in calls.bytes {
    came = Calls { urgent: letter is 'u' | 'b', routine: letter is 'r' | 'b' }
    state = shift.step(offset, state, came)
  }

  state.longest
}

test "six calls bunched together leave more sleep than four spread across the night" {
  expect longest_rest("rrrrrr..........................") == 26
  expect longest_rest("......r.....r......r.....r......") == 6
}

test "a call costs its handling time and the time to fall asleep" {
  expect longest_rest("........") == 8
  expect longest_rest("r.......") == 7
  expect longest_rest("u.......") == 6
  expect longest_rest("b.......") == 5
  expect longest_rest("r.......", handling: Handling { ..quick, settle: 11 }) == 6
}

test "work queues up, and falling asleep only starts when it's all done" {
  expect longest_rest("uuuu........") == 6
  expect longest_rest("ur......", handling: Handling { ..quick, settle: 40 }) == 3
}

test "a round wakes the physician only if a call is held for it" {
  expect longest_rest("........", rounds: [4]) == 8
  expect longest_rest("....r...", rounds: [4]) == 8
  expect longest_rest("...r....", rounds: [4]) == 4
  expect longest_rest("rr..........", rounds: [2]) == 8
}

test "an urgent call doesn't wait for a round" { expect longest_rest("...u....", rounds: [7]) == 3 }

test "each physician sleeps through the other's calls" {
  expect longest_rest("r...uuuu", duty: :until(4)) == 7
  expect longest_rest("r...uuuu", duty: :from(4)) == 4
}

test "the first physician finishes their own work after the handover" {
  expect longest_rest("uuuu........", duty: :until(4)) == 6
}

test "a held call goes to whoever is on duty at its round" {
  expect longest_rest("r.......", rounds: [4], duty: :until(4)) == 8
  expect longest_rest("r.......", rounds: [4], duty: :from(4)) == 4
}

test "a handover that takes time wakes both physicians" {
  briefing = Handling { ..quick, briefing: 10 }
  expect longest_rest("........", duty: each(Duty.until(2), Duty.from(2)), handling: briefing) == 4
}
