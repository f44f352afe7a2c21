// Chooses the plan and the handover time that the scheduler is told to use.
part proofs/advice

import ./definition { ways_for_worse_off, ways_in_all }
import ./handover { Comparison, Split }
import ./options { NamedPlan, Question }
import ./shift { Shift }

// A comparison for each of the question's plans, and the position of the fairest.
pub data Advice { comparisons: List<Comparison>, best: Size }

pub spec fn compares_every_plan(question: Question, comparisons: [Comparison]) -> Bool {
  comparisons.size == question.plans.size and every position, named in question.plans {
    comparisons[position].is_right_for(
      question.shift(named.plan),
      question.handovers,
      question.goal,
    )
  }
}

// Whether this is one of the choices, with its true chances, and no other plan or handover time
// leaves the worse-off physician more ways to rest. This counts nights by the definition, so it
// doesn't depend on how the program compares chances.
pub spec fn is_fairest(question: Question, chosen: NamedPlan, split: Split) -> Bool {
  if not (question.plans.has(chosen) and question.handovers.has(split.handover)) { return false }

  whole = question.shift(chosen.plan)
  split.is_exact_for(whole, question.goal) and every other in question.plans {
    every time in question.handovers {
      ways_for_worse_off(question.shift(other.plan), time, question.goal)
        <= ways_for_worse_off(whole, split.handover, question.goal)
    }
  }
}

pub fn advise(question: Question) -> Advice {
  claim compares_every_plan(question, result.comparisons) and result.best < question.plans.size
  claim is_fairest(question, question.plans[result.best], result.comparisons[result.best].fairest)

  comparisons = question.plans.map(named => {
    handover.compare(question.shift(named.plan), question.handovers, question.goal)
  })

  best = handover.find_fairest(comparisons.map(comparison => comparison.fairest))
  proof fairest_of_the_fairest(question, comparisons, best)
  Advice { comparisons, best }
}
