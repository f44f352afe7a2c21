import ./model

fn read(text: Str) -> Chance { parse(text) else panic("{text} is a chance") }

test "a decimal, a percentage and a fraction are read exactly" {
  expect read(each("0.125", ".125", "0.12500", "12.5%", "1/8", "3/24")).figure().show(:exact)
    == "1/8"
  expect read(each("0", "0.0", "0%", "0/7")).figure().show(:exact) == "0"
  expect read(each("1", "1.000", "100%", "7/7")).figure().show(:exact) == "1"
  expect read("0.33333333333333333333").figure().show(:exact)
    == "33333333333333333333/100000000000000000000"
}

type Millionths = Int where 0 <= it <= 1_000_000

test "any chance is read exactly, in each way of writing it" (millionths: Millionths, zeros: u8) {
  padding = "0".repeat(zeros)
  for text in [
    "{millionths / 1_000_000}.{(millionths % 1_000_000).zero_pad(6)}{padding}",
    "{millionths / 10_000}.{(millionths % 10_000).zero_pad(4)}{padding}%",
    "{millionths}{padding}/1000000{padding}",
  ] {
    expect read(text).figure().show(:exact) == model.fraction(millionths, 1_000_000)
  }
}

test "what isn't from 0 to 1 is refused" {
  expect parse(each("1.0001", "5", "101%", "3/2", "-0.1", "1/0", "0/0")) is none
}

test "what isn't a number is refused" {
  expect parse(each("", ".", "%", "/", "1/", "0.1.2", "0,1", "1/2%", "1/2/3", "1e-3", "é")) is none
}

test "any text is read or refused" (text: Text) { _ = parse(text) }

test "a percentage is rounded to the nearest hundredth" {
  expect read("1/3").figure().show(:rounded) == "33.33%"
  expect read("2/3").figure().show(:rounded) == "66.67%"
  expect read("0.005%").figure().show(:rounded) == "0.01%"
  expect read("5.05%").figure().show(:rounded) == "5.05%"
}

test "rounding never makes something look certain or impossible" {
  expect read("0").figure().show(:rounded) == "0.00%"
  expect read("0.004%").figure().show(:rounded) == "<0.01%"
  expect read("99.995%").figure().show(:rounded) == ">99.99%"
  expect read("1").figure().show(:rounded) == "100.00%"
}

// A real night's chances are out of a number with hundreds of digits, and aren't reduced.
test "a chance is shown the same, however large its terms" (for_it: u16, against: u16, power: u8) {
  (ways, out_of) = (Int(for_it), Int(for_it) + Int(against) + 1)
  scale = Nat.from_u64(1_000_003).pow(power)
  large = Chance {
    ways: Nat.from_u64(u64(ways)).mul(scale),
    out_of: Nat.from_u64(u64(out_of)).mul(scale),
  }

  expect large.figure().show(:exact) == model.fraction(ways, out_of)
  expect large.figure().show(:rounded) == model.percentage(ways, out_of)
}

test "a chance nearly reaches another that's less than 1/10,000 above it" {
  expect read(each("1", "1/2", "0.49990000000000000000001")).nearly_reaches(read("1/2"))
  expect not read(each("0", "0.4999")).nearly_reaches(read("1/2"))
}
