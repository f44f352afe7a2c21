// Why the fairest of each plan's fairest handovers is the fairest of all.
part of advice

spec fn Row.out_of(self) -> Int { @comparison.fairest.first.out_of.value() }

spec fn are_comparable(rows: [Row]) -> Bool {
  every one in rows {
    every other in rows { one.out_of() == other.out_of() }
  }
}

proof fn exact_rows_are_comparable(question: Question, rows: [Row]) {
  require are_exact_rows(rows, question)
  claim are_comparable(rows)

  prove every position, row in rows {
    row.comparison.fairest.is_exact_for(
      question.shift(question.plans[position].plan),
      question.goal,
    )
  }
}

proof fn fairest_of_the_fairest(question: Question, rows: [Row], best: Size) {
  require are_exact_rows(rows, question) and ranks_first(rows, best)
  claim is_fairest(question, question.plans[best], rows[best].comparison.fairest)

  whole = question.shift(question.plans[best].plan)
  chosen = rows[best].comparison.fairest
  prove chosen.is_exact_for(whole, question.goal)
  prove every position, other in question.plans {
    every time in question.handovers {
      ways_for_worse_off(question.shift(other.plan), time, question.goal)
        <= ways_for_worse_off(whole, chosen.handover, question.goal)
    }
  } by {
    rival = question.shift(other.plan)
    fairest_has_most_ways(rows[position].comparison, rival, question.handovers, question.goal)
  }
}

proof fn fairest_has_most_ways(comparison: Comparison, whole: Shift, handovers: [Size], goal: Int) {
  require comparison.is_right_for(whole, handovers, goal)
  claim every time in handovers {
    ways_for_worse_off(whole, time, goal)
      <= ways_for_worse_off(whole, comparison.fairest.handover, goal)
  }
}
