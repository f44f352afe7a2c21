// Compares the times at which one physician might hand over to another.
import parallel
import ./chance { Chance }
import ./definition { is_exact }
import ./fairness { Fairness }
import ./odds
import ./shift { Shift }

// Each physician's chance of the goal, if they hand over at this offset.
pub data Split { handover: Size, first: Chance, second: Chance } where first.out_of == second.out_of

pub spec fn Split.is_exact_for(self, whole: Shift, goal: Int) -> Bool {
  is_exact(@first, Shift { ..whole, duty: :until(@handover) }, goal)
    and is_exact(@second, Shift { ..whole, duty: :from(@handover) }, goal)
}

pub spec fn Split.fewer_ways(self) -> Int { min(@first.ways.value(), @second.ways.value()) }
pub spec fn Split.more_ways(self) -> Int { max(@first.ways.value(), @second.ways.value()) }

// The chances if a shift that would otherwise be one physician's is split at this offset.
pub fn split_at(whole: Shift, handover: Size, goal: Size) -> Split {
  claim result.handover == handover and result.is_exact_for(whole, goal)

  Split {
    handover,
    first: odds.chance_of_rest(whole.with_duty(:until(handover)), goal),
    second: odds.chance_of_rest(whole.with_duty(:from(handover)), goal),
  }
}

fn Split.is_first_worse_off(self) -> Bool { @first.ways.compare(@second.ways) <= 0 }

pub fn Split.worse_off(self) -> Chance {
  claim (result == @first or result == @second) and result.ways.value() == @fewer_ways()

  if @is_first_worse_off() { @first } else { @second }
}

pub fn Split.better_off(self) -> Chance {
  claim (result == @first or result == @second) and result.ways.value() == @more_ways()

  if @is_first_worse_off() { @second } else { @first }
}

pub fn Split.fairness(self) -> Fairness {
  Fairness { worse_off: @worse_off().ways, better_off: @better_off().ways }
}

// Returns the position of the fairest of one night's splits. A tie goes to the first in the list.
fn find_fairest(splits: [Split]) -> Size {
  require not splits.is_empty()
  claim result < splits.size
    and every split in splits { split.fewer_ways() <= splits[result].fewer_ways() }

  var best = 0
  for position, split in splits {
    if split.fairness().compare(splits[best].fairness()) > 0 { best = position }
  }

  best
}

// The odds under one plan for routine calls: for a physician alone, and for each handover.
pub data Comparison { alone: Chance, splits: List<Split>, fairest: Split }

pub spec fn Comparison.is_right_for(self, whole: Shift, handovers: [Size], goal: Int) -> Bool {
  // Every time that was asked for is compared, by each physician's true chance.
  compares_all = @splits.size == handovers.size and every position, split in @splits {
    split.handover == handovers[position] and split.is_exact_for(whole, goal)
  }

  // The chosen one is among them, and none is better for the worse-off physician.
  chooses_best = @splits.has(@fairest)
    and every split in @splits { split.fewer_ways() <= @fairest.fewer_ways() }

  is_exact(@alone, whole, goal) and compares_all and chooses_best
}

// Tries each way to split a shift that would otherwise be one physician's.
pub fn compare(whole: Shift, handovers: [Size], goal: Size) -> Comparison {
  require whole.duty == :all_night and not handovers.is_empty()
  claim result.is_right_for(whole, handovers, goal)

  splits = parallel.map(handovers, handover => split_at(whole, handover, goal))

  // Where the odds tie, the hours on duty should be as even as they can be.
  size = whole.night.quarters.size
  evenest_first = splits.sorted_by(split => ((2 * split.handover - size).abs(), split.handover))
  fairest = evenest_first[find_fairest(evenest_first)]
  Comparison { alone: odds.chance_of_rest(whole, goal), splits, fairest }
}
