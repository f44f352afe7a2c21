import ./helpers { night_csv, repeated }
import ./night

data Cost { hold: Hold, left: Figure }

// What rounds at these offsets cost the callers, on a night with these routine chances.
fn cost_of(routine_chances: [Text], rounds: [Size]) -> Cost {
  forecast = night.parse(night_csv(routine_chances.map(routine => "1/2,{routine}")))
  plan = Plan.with_rounds(routine_chances.size, rounds, 1440)
  Cost { hold: under(plan, forecast), left: calls_left(plan, forecast) }
}

test "each quarter hour counts by its routine chance, whatever the denominators" {
  // The waits are 30, 15, 30 and 15 minutes.
  hold = cost_of(["1/3", "1/7", "0", "0.5"], [2]).hold
  expect hold.figure().show(:exact) == "825/41 min" and hold.figure().show(:rounded) == "20.1 min"
}

test "a call that comes in at a round waits for the next one, or the night's end" {
  expect cost_of(["0", "1", "0", "0"], [1, 3]).hold.figure().show(:exact) == "30 min"
  expect cost_of(["0", "1", "0", "0"], [1]).hold.figure().show(:exact) == "45 min"
  expect cost_of(["1"] + repeated(95, "0"), []).hold.figure().show(:rounded) == "1440.0 min"
}

test "the average is zero where no routine call is possible" {
  hold = cost_of(["0", "0", "0"], [1]).hold
  expect hold.figure().show(:exact) == "0 min" and hold.figure().show(:rounded) == "0.0 min"
}

test "halves round up, and anything less rounds down" {
  expect cost_of(["1/12", "11/12"], []).hold.figure().show(:exact) == "65/4 min"
  expect cost_of(["1/12", "11/12"], []).hold.figure().show(:rounded) == "16.3 min"
  expect cost_of(["0.08333333333333333333333", "11/12"], []).hold.figure().show(:rounded)
    == "16.2 min"
}

test "an average is held to a maximum exactly, and not as it's printed" {
  expect cost_of(["1/3", "2/3"], []).hold.is_at_most(20)
  expect not cost_of(["0.33333333333333333333334", "2/3"], []).hold.is_at_most(20)
  expect cost_of(["0", "0"], []).hold.is_at_most(0)
}

test "the calls left are those from the last round on, even with a round at the night's end" {
  expect cost_of(["1/3", "1/7", "0", "0.5"], [1]).left.show(:exact) == "9/14"
  expect cost_of(["1/3", "1/7", "0", "0.5"], [1, 4]).left.show(:exact) == "9/14"
  expect cost_of(["1", "1", "0"], [2]).left.show(:exact) == "0"
  expect cost_of(repeated(96, "1"), []).left.show(:rounded) == "96.0"
}

test "half a tenth of a call rounds up, and anything less rounds down" {
  expect cost_of(["0", "0.05"], []).left.show(:rounded) == "0.1"
  expect cost_of(["0", "0.04999999999999999999999"], []).left.show(:rounded) == "0.0"
}
