// Why the fairest of each plan's fairest handovers is the fairest of all.
part of advice

spec fn Row.standing(self) -> Standing {
  Standing {
    worse_off: @split.fewer_ways(),
    better_off: @split.more_ways(),
    out_of: @split.first.out_of.value(),
    minutes_held: @hold.minutes.value(),
  }
}

spec fn are_comparable(rows: [Row]) -> Bool {
  every one in rows {
    every other in rows { one.split.counts_like(other.split) }
  }
}

proof fn rows_have_their_standings(question: Question, comparisons: [Comparison], rows: [Row]) {
  require compares_every_plan(question, comparisons) and rows.size == comparisons.size
  require every position, row in rows {
    row.split == comparisons[position].fairest
      and row.hold.is_exact_for(question.night, question.plans[position].plan)
  }

  claim are_comparable(rows)
  claim rows.map(row => row.standing()) == standings(question, comparisons)

  prove every position, row in rows {
    row.split.is_exact_for(question.shift(question.plans[position].plan), question.goal)
  }
}

proof fn fairest_of_the_fairest(question: Question, comparisons: [Comparison], best: Size) {
  require compares_every_plan(question, comparisons) and best < comparisons.size
  require ranks_first(standings(question, comparisons), best)
  claim is_fairest(question, question.plans[best], comparisons[best].fairest)

  whole = question.shift(question.plans[best].plan)
  chosen = comparisons[best].fairest
  prove chosen.is_exact_for(whole, question.goal)
  prove every position, other in question.plans {
    every time in question.handovers {
      ways_for_worse_off(question.shift(other.plan), time, question.goal)
        <= ways_for_worse_off(whole, chosen.handover, question.goal)
    }
  } by {
    rival = question.shift(other.plan)
    fairest_has_most_ways(comparisons[position], rival, question.handovers, question.goal)
    prove standings(question, comparisons)[position].worse_off
      <= standings(question, comparisons)[best].worse_off
  }
}

proof fn fairest_has_most_ways(comparison: Comparison, whole: Shift, handovers: [Size], goal: Int) {
  require comparison.is_right_for(whole, handovers, goal)
  claim every position, time in handovers {
    ways_for_worse_off(whole, time, goal)
      <= ways_for_worse_off(whole, comparison.fairest.handover, goal)
  } by {
    fairness_in_ways(comparison.fairest, comparison.splits[position])
  }
}

// All of a night's chances are out of the same number, so the greater one has more ways.
proof fn fairness_in_ways(fairer: Split, other: Split) {
  require fairer.is_as_fair_as(other) and fairer.counts_like(other)
  claim other.fewer_ways() <= fairer.fewer_ways()
}
