// Compares the times at which one physician might hand over to another.
import parallel
import ./chance { Chance }
import ./definition { is_exact }
import ./odds
import ./shift { Shift }

// Each physician's chance of the goal, if they hand over at this offset.
pub data Split { handover: Size, first: Chance, second: Chance }

pub spec fn Split.is_exact_for(self, whole: Shift, goal: Int) -> Bool {
  is_exact(@first, Shift { ..whole, duty: :until(@handover) }, goal)
    and is_exact(@second, Shift { ..whole, duty: :from(@handover) }, goal)
}

// Whether all four chances are out of the same number, as they are for any one night.
pub spec fn Split.counts_like(self, other: Split) -> Bool {
  @first.out_of.value()
    == @second.out_of.value()
    == other.first.out_of.value()
    == other.second.out_of.value()
}

pub spec fn Split.fewer_ways(self) -> Int { min(@first.ways.value(), @second.ways.value()) }
pub spec fn Split.more_ways(self) -> Int { max(@first.ways.value(), @second.ways.value()) }

pub fn Split.worse_off(self) -> Chance {
  claim result == @first or result == @second
  claim result.is_at_most(@first) and result.is_at_most(@second)
  claim if @counts_like(self) { result.ways.value() == @fewer_ways() }

  if @first.compare(@second) <= 0 { @first } else { @second }
}

pub fn Split.better_off(self) -> Chance {
  claim result == @first or result == @second
  claim if @counts_like(self) { result.ways.value() == @more_ways() }

  if @first.compare(@second) <= 0 { @second } else { @first }
}

pub fn Split.is_fairer_than(self, other: Split) -> Bool {
  claim if result { @is_as_fair_as(other) } else { other.is_as_fair_as(self) }
  claim if @counts_like(other) {
    result
      == (@fewer_ways() > other.fewer_ways()
        or (@fewer_ways() == other.fewer_ways() and @more_ways() > other.more_ways()))
  }

  order = @worse_off().compare(other.worse_off())
  order > 0 or (order == 0 and @better_off().compare(other.better_off()) > 0)
}

// Whether someone in the other split has a chance that's no better than either of this split's.
pub spec fn Split.is_as_fair_as(self, other: Split) -> Bool {
  (other.first.is_at_most(@first) and other.first.is_at_most(@second))
    or (other.second.is_at_most(@first) and other.second.is_at_most(@second))
}

proof fn fairness_is_transitive(best: Split, middle: Split, worst: Split) {
  require best.is_as_fair_as(middle) and middle.is_as_fair_as(worst)
  claim best.is_as_fair_as(worst)
}

// Returns the position of the split that's best for the worse-off physician. A tie goes to the one
// that's best for the other physician, and then to the first in the list.
pub fn find_fairest(splits: [Split]) -> Size {
  require not splits.is_empty()
  claim result < splits.size and every split in splits { splits[result].is_as_fair_as(split) }

  var best = 0
  for position, split in splits {
    // A new best is as fair as the old one, and so as fair as all that came before it.
    invariant every earlier in splits[..position] { splits[best].is_as_fair_as(earlier) }

    if split.is_fairer_than(splits[best]) {
      prove every earlier in splits[..position] { split.is_as_fair_as(earlier) } by {
        fairness_is_transitive(split, splits[best], earlier)
      }

      best = position
    }
  }

  best
}

// The odds under one plan for routine calls: for a physician alone, and for each handover.
pub data Comparison { alone: Chance, splits: List<Split>, fairest: Split }

pub spec fn Comparison.is_right_for(self, whole: Shift, handovers: [Size], goal: Int) -> Bool {
  // Every time that was asked for is compared, by each physician's true chance.
  compares_all = @splits.size == handovers.size and every position, split in @splits {
    split.handover == handovers[position] and split.is_exact_for(whole, goal)
  }

  // The chosen one is among them, and none is better for the worse-off physician.
  chooses_best = @splits.has(@fairest) and every split in @splits { @fairest.is_as_fair_as(split) }

  is_exact(@alone, whole, goal) and compares_all and chooses_best
}

// Tries each way to split a shift that would otherwise be one physician's.
pub fn compare(whole: Shift, handovers: [Size], goal: Size) -> Comparison {
  require whole.duty == :all_night and not handovers.is_empty()
  claim result.is_right_for(whole, handovers, goal)

  splits = parallel.map(handovers, handover => Split {
    handover,
    first: odds.chance_of_rest(whole.with_duty(:until(handover)), goal),
    second: odds.chance_of_rest(whole.with_duty(:from(handover)), goal),
  })

  // Where the odds tie, the hours on duty should be as even as they can be.
  size = whole.night.quarters.size
  evenest_first = splits.sorted_by(split => ((2 * split.handover - size).abs(), split.handover))
  fairest = evenest_first[find_fairest(evenest_first)]
  Comparison { alone: odds.chance_of_rest(whole, goal), splits, fairest }
}
