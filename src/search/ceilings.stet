// Works out the best that any plan could do with each handover.
part of search

// How fair this handover would be with urgent calls alone, which no plan can improve on.
data Ceiling { handover: Size, fairness: Fairness }

fn find_ceilings(question: Question) -> List<Ceiling> {
  claim every ceiling in result {
    question.handovers.has(ceiling.handover) and ceiling.bounds_every_plan(question)
  }

  claim every handover in question.handovers {
    any ceiling in result { ceiling.handover == handover }
  }

  undisturbed = Plan.holding_all_night(question.night.quarters.size)
  ceilings = parallel.map(question.handovers, handover => Ceiling {
    handover,
    fairness: fairness_with(question, undisturbed, :handover(handover)),
  })

  prove every ceiling in ceilings { ceiling.bounds_every_plan(question) } by {
    holding_all_night_is_best(question, undisturbed, ceiling.handover)
  }

  ceilings
}
