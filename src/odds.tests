import ./helpers { night_csv, repeated, simple_shift }
import ./model { Physician, Quarter, Sketch, Ward }
import ./night
import ./shift { Duty, Handling }
import ./switchboard { Plan }

test "the longest rest is like the longest run of heads in four tosses" {
  rests = longest_rests(simple_shift(repeated(4, "1/2,0")))
  expect rests.map(rest => rest.exactly.figure().show(:exact))
    == ["1/16", "7/16", "5/16", "1/8", "1/16"]
  expect rests.map(rest => rest.at_least.figure().show(:exact))
    == ["1", "15/16", "1/2", "3/16", "1/16"]
}

test "four hours in a four-hour night take sixteen quiet quarter hours" {
  expect chance_of_rest(simple_shift(repeated(16, "1/2,1/3")), 16).figure().show(:exact)
    == "1/{3.pow(16)}"
}

test "a goal that's longer than the night is never met" {
  expect chance_of_rest(simple_shift(repeated(4, "0,0")), 5).figure().show(:exact) == "0"
}

test "the chances total exactly one, far beyond what an Int holds" {
  rests = longest_rests(simple_shift(repeated(32, "0.0371,1/7")))
  var total = Nat.zero()
  for rest in rests { total = total.add(rest.exactly.ways) }
  expect rests.all(rest => rest.exactly.out_of == total) and total.bit_length() > 500
}

fn shift_of(ward: Ward, duty: Duty) -> Shift {
  size = ward.quarters.size
  var rounds = List<Size>()
  for offset, quarter in ward.quarters {
    if quarter.has_round { rounds.push(offset) }
  }

  Shift {
    night: night.parse(night_csv(ward.quarters.map(each => "{each.urgent}/3,{each.routine}/3"))),
    plan: if ward.holds_calls {
      Plan.with_rounds(size, rounds, 1440)
    } else {
      Plan.without_rounds(size, 0)
    },
    handling: Handling {
      urgent: ward.urgent_minutes,
      routine: ward.routine_minutes,
      settle: ward.settle_minutes,
      briefing: ward.briefing_minutes,
    },
    duty,
  }
}

fn expect_same_odds(ward: Ward, physician: Physician, duty: Duty) {
  expected = ward.odds(physician)
  shift = shift_of(ward, duty)
  rests = longest_rests(shift)
  expect rests.size == expected.ways_by_quarters.size
  for quarters, rest in rests {
    expect rest.exactly.figure().show(:exact) == expected.chance_of_exactly(quarters)
    expect rest.at_least.figure().show(:exact) == expected.chance_of_at_least(quarters)
    expect chance_of_rest(shift, quarters + 1).figure().show(:exact)
      == expected.chance_of_at_least(quarters + 1)
  }
}

fn expect_same_odds_for_all(ward: Ward, handover: Size) {
  expect_same_odds(ward, :alone, :all_night)
  expect_same_odds(ward, :first(handover), :until(handover))
  expect_same_odds(ward, :second(handover), :from(handover))
}

test "the odds match a list of every possible night" (sketch: Sketch, position: u8) {
  expect_same_odds_for_all(sketch.ward(), 1 + Int(position) % (sketch.size - 1))
}

test "the odds match that list when any quarter hour may have both calls" {
  ward = Ward {
    quarters: List.filled_by(6, offset => Quarter {
      urgent: 1,
      routine: 2,
      has_round: offset == 3,
    }),
    holds_calls: each(false, true),
    urgent_minutes: 17,
    routine_minutes: 4,
    settle_minutes: 8,
    briefing_minutes: 3,
  }

  expect_same_odds_for_all(ward, each(2, 3, 4))
}
