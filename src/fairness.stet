// Decides which of two choices is fairer. A plan's handovers, the report's rows and a search's
// plans are all ranked by this.
import big { Nat }
import ./hold { Hold }
import ./standing { Standing }

// The ways that each physician can meet the goal. All of a night's chances are out of the same
// number, so there's no need to divide, but two nights can't be compared.
pub data Fairness { worse_off: Nat, better_off: Nat }

// Returns -1, 0 or 1, as this is less fair than the other, as fair or fairer.
pub fn Fairness.compare(self, other: Fairness) -> Int {
  order = @worse_off.compare(other.worse_off)
  if order != 0 { order } else { @better_off.compare(other.better_off) }
}

pub spec fn Fairness.standing(self, hold: Hold) -> Standing {
  Standing {
    worse_off: @worse_off.value(),
    better_off: @better_off.value(),
    minutes_held: hold.minutes.value(),
  }
}

// Returns -1, 0 or 1, as one plan ranks below another, level with it or above it. Of two that are
// as fair, the one with the shorter hold ranks higher.
pub fn compare_plans(one: Fairness, ones_hold: Hold, other: Fairness, others_hold: Hold) -> Int {
  claim (result > 0) == one.standing(ones_hold).outranks(other.standing(others_hold))
  claim (result == 0) == (one.standing(ones_hold) == other.standing(others_hold))

  order = one.compare(other)
  if order != 0 { order } else { others_hold.compare(ones_hold) }
}
