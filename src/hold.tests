import ./helpers { night_csv, repeated }
import ./night

fn hold_of(routine_chances: [Text], rounds: [Size]) -> Hold {
  forecast = night.parse(night_csv(routine_chances.map(routine => "1/2,{routine}")))
  under(Plan.with_rounds(routine_chances.size, rounds, 1440), forecast)
}

test "each quarter hour counts by its routine chance, whatever the denominators" {
  // The waits are 30, 15, 30 and 15 minutes.
  hold = hold_of(["1/3", "1/7", "0", "0.5"], [2])
  expect hold.fraction() == "825/41 min" and hold.decimal() == "20.1 min"
}

test "a call that comes in at a round waits for the next one, or the night's end" {
  expect hold_of(["0", "1", "0", "0"], [1, 3]).fraction() == "30 min"
  expect hold_of(["0", "1", "0", "0"], [1]).fraction() == "45 min"
  expect hold_of(["1"] + repeated(95, "0"), []).decimal() == "1440.0 min"
}

test "the average is zero where no routine call is possible" {
  hold = hold_of(["0", "0", "0"], [1])
  expect hold.fraction() == "0 min" and hold.decimal() == "0.0 min"
}

test "halves round up, and anything less rounds down" {
  expect hold_of(["1/12", "11/12"], []).fraction() == "65/4 min"
  expect hold_of(["1/12", "11/12"], []).decimal() == "16.3 min"
  expect hold_of(["0.08333333333333333333333", "11/12"], []).decimal() == "16.2 min"
}

test "an average is held to a maximum exactly, and not as it's printed" {
  expect hold_of(["1/3", "2/3"], []).is_at_most(20)
  expect not hold_of(["0.33333333333333333333334", "2/3"], []).is_at_most(20)
  expect hold_of(["0", "0"], []).is_at_most(0)
}

fn left_by(routine_chances: [Text], rounds: [Size]) -> CallsLeft {
  forecast = night.parse(night_csv(routine_chances.map(routine => "1/2,{routine}")))
  calls_left(Plan.with_rounds(routine_chances.size, rounds, 1440), forecast)
}

test "the calls left are those from the last round on, even with a round at the night's end" {
  expect left_by(["1/3", "1/7", "0", "0.5"], [1]).fraction() == "9/14"
  expect left_by(["1/3", "1/7", "0", "0.5"], [1, 4]).fraction() == "9/14"
  expect left_by(["1", "1", "0"], [2]).fraction() == "0"
  expect left_by(repeated(96, "1"), []).decimal() == "96.0"
}

test "half a tenth of a call rounds up, and anything less rounds down" {
  expect left_by(["0", "0.05"], []).decimal() == "0.1"
  expect left_by(["0", "0.04999999999999999999999"], []).decimal() == "0.0"
}
