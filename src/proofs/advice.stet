// Why the fairest of each plan's fairest handovers is the fairest of all.
part of advice

proof fn fairest_of_the_fairest(question: Question, comparisons: [Comparison], best: Size) {
  require compares_every_plan(question, comparisons) and best < comparisons.size
  require every other in comparisons { comparisons[best].fairest.is_as_fair_as(other.fairest) }
  claim is_fairest(question, question.plans[best], comparisons[best].fairest)

  whole = question.shift(question.plans[best].plan)
  chosen = comparisons[best].fairest
  prove chosen.is_exact_for(whole, question.goal)
  prove every position, other in question.plans {
    every time in question.handovers {
      ways_for_worse_off(question.shift(other.plan), time, question.goal)
        <= ways_for_worse_off(whole, chosen.handover, question.goal)
    }
  } by {
    beats_every_handover(
      chosen,
      whole,
      comparisons[position],
      question.shift(other.plan),
      question.handovers,
      question.goal,
    )
  }
}

proof fn beats_every_handover(
  chosen: Split,
  whole: Shift,
  rival: Comparison,
  other: Shift,
  handovers: [Size],
  goal: Int,
) {
  require whole.night == other.night and chosen.is_exact_for(whole, goal)
  require rival.is_right_for(other, handovers, goal) and chosen.is_as_fair_as(rival.fairest)
  claim every position, time in handovers {
    ways_for_worse_off(other, time, goal) <= ways_for_worse_off(whole, chosen.handover, goal)
  } by {
    fairer_has_more_ways(chosen, whole, rival.fairest, other, goal)
    fairer_has_more_ways(rival.fairest, other, rival.splits[position], other, goal)
  }
}

// All of a night's chances are out of the same number, so the greater one has more ways.
proof fn fairer_has_more_ways(fairer: Split, whole: Shift, split: Split, other: Shift, goal: Int) {
  require whole.night == other.night and fairer.is_as_fair_as(split)
  require fairer.is_exact_for(whole, goal) and split.is_exact_for(other, goal)
  claim ways_for_worse_off(other, split.handover, goal)
    <= ways_for_worse_off(whole, fairer.handover, goal)

  fairness_in_ways(fairer, split)
}

proof fn fairness_in_ways(fairer: Split, other: Split) {
  require fairer.is_as_fair_as(other)
  require fairer.first.out_of.value()
    == fairer.second.out_of.value()
    == other.first.out_of.value()
    == other.second.out_of.value()
  claim min(other.first.ways.value(), other.second.ways.value())
    <= min(fairer.first.ways.value(), fairer.second.ways.value())
}
