import big { Nat }
import ./chance
import ./fraction { quotient }
import ./helpers { repeated, simple_shift }

// Like a night's chances, these are all out of the same number.
fn over_common_denominator(text: Str) -> Chance {
  given = chance.parse(text) else panic("{text} is a chance")
  out_of = Nat.from_u64(30).pow(20)
  Chance { ways: given.ways.mul(quotient(out_of, given.out_of)), out_of }
}

fn split(first: Str, second: Str) -> Split {
  Split {
    handover: 1,
    first: over_common_denominator(first),
    second: over_common_denominator(second),
  }
}

test "the worse-off physician decides, and not the total or the gap" {
  expect find_fairest([split("1", "40%"), split("10%", "10%"), split("45%", "60%")]) == 2
}

test "a difference too small to print still decides" {
  expect find_fairest([split("1", "0.33333333333333333333"), split("1/3", "1/3")]) == 1
}

test "a tie goes to what's best for the other physician, and then to the first" {
  expect find_fairest([split("1/2", "1/2"), split("3/4", "1/2"), split("1/2", "3/4")]) == 1
}

test "an even night is split in the middle" {
  result = compare(simple_shift(repeated(4, "1/2,0")), [1, 2, 3], 3)
  expect result.alone.figure().show(:exact) == "3/16"
  expect result.splits.map(
    each => "{each.first.figure().show(:exact)} {each.second.figure().show(:exact)}"
  ) == ["1 1/4", "1/2 1/2", "1/4 1"]
  expect result.fairest.handover == 2
}

test "the physician with the busy hours gets fewer of them" {
  shift = simple_shift(repeated(4, "1/2,0") + repeated(4, "1%,0"))
  expect compare(shift, [1, 2, 3, 4, 5, 6, 7], 6).fairest.handover == 3
}

test "when all handovers are as good, or as bad, the one nearest the middle is chosen" {
  shift = simple_shift(repeated(8, each("0,0", "1,1")))
  expect compare(shift, [1, 2, 3, 4, 5, 6, 7], 8).fairest.handover == 4
  expect compare(shift, [7, 5, 3, 1], 8).fairest.handover == 3
  expect compare(shift, [7], 8).fairest.handover == 7
}
