// Compares the times at which one physician might hand over to another.
import parallel
import ./chance { Chance }
import ./odds
import ./shift { Shift }

// Each physician's chance of the goal, if they hand over at this offset.
pub data Split { handover: Size, first: Chance, second: Chance }

pub fn Split.worse_off(self) -> Chance {
  if @first.compare(@second) <= 0 { @first } else { @second }
}

fn Split.better_off(self) -> Chance {
  if @first.compare(@second) <= 0 { @second } else { @first }
}

fn Split.is_fairer_than(self, other: Split) -> Bool {
  order = @worse_off().compare(other.worse_off())
  order > 0 or (order == 0 and @better_off().compare(other.better_off()) > 0)
}

// Returns the position of the split that's best for the worse-off physician. A tie goes to the one
// that's best for the other physician, and then to the first in the list.
pub fn find_fairest(splits: [Split]) -> Size {
  require not splits.is_empty()

  var best = 0
  for position, split in splits {
    if split.is_fairer_than(splits[best]) { best = position }
  }

  best
}

// The odds under one plan for routine calls: for a physician alone, and for each handover.
pub data Comparison { alone: Chance, splits: List<Split>, fairest: Split }

// Tries each way to split a shift that would otherwise be one physician's.
pub fn compare(whole: Shift, handovers: [Size], goal: Size) -> Comparison {
  require whole.duty == :all_night and not handovers.is_empty()

  splits = parallel.map(handovers, handover => Split {
    handover,
    first: odds.chance_of_rest(whole.with_duty(:until(handover)), goal),
    second: odds.chance_of_rest(whole.with_duty(:from(handover)), goal),
  })

  // Where the odds tie, the hours on duty should be as even as they can be.
  size = whole.night.quarters.size
  evenest_first = splits.sorted_by(split => ((2 * split.handover - size).abs(), split.handover))
  fairest = evenest_first[find_fairest(evenest_first)]
  Comparison { alone: odds.chance_of_rest(whole, goal), splits, fairest }
}
