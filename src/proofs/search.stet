// Why the best of the entrants' scores is the winner's, even though some are never worked out.
part of search

// Whether the search allows these rounds, and the plan and the hold are the ones that they give.
spec fn Entrant.has_true_plan_and_hold(self, question: Question, search: Search) -> Bool {
  is_searched(search, @rounds, @plan) and @hold.is_exact_for(question.night, @plan)
}

// Whether these are just the plans that could win.
spec fn are_entrants(entrants: [Entrant], question: Question, search: Search) -> Bool {
  are_eligible = every entrant in entrants {
    entrant.has_true_plan_and_hold(question, search)
      and could_win(question, search, entrant.rounds, entrant.plan)
  }

  search.rules.quarters == question.night.quarters.size
    and are_eligible
    and every rounds: List<Size>, plan: Plan {
      if could_win(question, search, rounds, plan) {
        any entrant in entrants { entrant.rounds == rounds and entrant.plan == plan }
      }
    }
}

proof fn listed_are_entrants(
  all_rounds: [List<Size>],
  searched: [Entrant],
  entrants: [Entrant],
  question: Question,
  search: Search,
) {
  require search.rules.quarters == question.night.quarters.size
  require every rounds: List<Size> {
    if search.rules.allow(rounds) { all_rounds.has(rounds) }
  }

  require searched.size == all_rounds.size and every position, entrant in searched {
    entrant.rounds == all_rounds[position] and entrant.has_true_plan_and_hold(question, search)
  }

  require every entrant in entrants { searched.has(entrant) }
  require every entrant in searched {
    entrants.has(entrant)
      == (search.max_average is not some(longest)
        or entrant.hold.minutes.value() <= longest * entrant.hold.calls.value())
  }

  claim are_entrants(entrants, question, search)

  prove every rounds: List<Size>, plan: Plan {
    if could_win(question, search, rounds, plan) {
      any entrant in entrants { entrant.rounds == rounds and entrant.plan == plan }
    }
  }
}

spec fn Score.merit(self) -> Merit {
  Merit { standing: @fairness.standing(@entrant.hold), rounds: @entrant.rounds }
}

// Whether this is the true score of a plan that could win.
spec fn Score.is_merit_of_possible_winner(
  self,
  question: Question,
  search: Search,
  staffing: Staffing,
) -> Bool {
  could_win(question, search, @entrant.rounds, @entrant.plan)
    and @merit() == merit(question, @entrant.rounds, @entrant.plan, staffing)
}

spec fn suit_night(entrants: [Entrant], question: Question) -> Bool {
  every entrant in entrants { entrant.plan.routings.size == question.night.quarters.size }
}

spec fn Entrant.merit_with(self, question: Question, staffing: Staffing) -> Merit {
  (worse_off, better_off) = ways_for_each(question, @plan, staffing)
  Merit {
    standing: Standing { worse_off, better_off, minutes_held: @hold.minutes.value() },
    rounds: @rounds,
  }
}

// Whether this is what one of these entrants scores with this staffing.
spec fn Score.is_scored_with(
  self,
  question: Question,
  entrants: [Entrant],
  staffing: Staffing,
) -> Bool {
  entrants.has(@entrant) and @merit() == @entrant.merit_with(question, staffing)
}

// Whether this is what one of these entrants scores with one of the question's handovers.
spec fn Score.is_scored_with_some_handover(self, question: Question, entrants: [Entrant]) -> Bool {
  any fairest in question.handovers { @is_scored_with(question, entrants, :handover(fairest)) }
}

// Whether none of these entrants outranks this score, with this staffing.
spec fn Score.is_unbeaten_among(
  self,
  question: Question,
  entrants: [Entrant],
  staffing: Staffing,
) -> Bool {
  every entrant in entrants {
    not entrant.merit_with(question, staffing).outranks(@merit())
  }
}

spec fn Score.is_unbeaten_in_batch(
  self,
  question: Question,
  entrants: [Entrant],
  batch: Batch,
) -> Bool {
  batch.until <= entrants.size
    and @is_unbeaten_among(
      question,
      entrants[batch.from..batch.until],
      :handover(batch.ceiling.handover),
    )
}

// Whether each of the first `count` entrants is in a batch with this handover.
spec fn cover(batches: [Batch], handover: Size, count: Int) -> Bool {
  every position in 0..count {
    any batch in batches {
      batch.ceiling.handover == handover and batch.from <= position < batch.until
    }
  }
}

proof fn better_score_is_unbeaten_too(
  better: Score,
  score: Score,
  question: Question,
  entrants: [Entrant],
  batch: Batch,
) {
  require score.is_unbeaten_in_batch(question, entrants, batch)
    and not score.merit().outranks(better.merit())
  claim better.is_unbeaten_in_batch(question, entrants, batch)
}

proof fn batches_cover(
  best: Score,
  question: Question,
  entrants: [Entrant],
  batches: [Batch],
  handover: Size,
) {
  require cover(batches, handover, entrants.size)
  require every batch in batches { best.is_unbeaten_in_batch(question, entrants, batch) }
  claim best.is_unbeaten_among(question, entrants, :handover(handover))
}

proof fn best_of_all_is_unbeaten(
  best: Score,
  entrants: [Entrant],
  question: Question,
  search: Search,
  staffing: Staffing,
) {
  require are_entrants(entrants, question, search)
    and best.is_unbeaten_among(question, entrants, staffing)
  claim is_unbeaten(best.merit(), question, search, staffing)
}

proof fn best_alone_wins(best: Score, entrants: [Entrant], question: Question, search: Search) {
  require are_entrants(entrants, question, search)
    and best.is_scored_with(question, entrants, :alone)
  require best.is_unbeaten_among(question, entrants, :alone)
  claim best.is_merit_of_possible_winner(question, search, :alone)
  claim is_unbeaten(best.merit(), question, search, :alone)
  claim keeps_quiet(best.entrant.plan.routings, search.rules.quiet)

  best_of_all_is_unbeaten(best, entrants, question, search, :alone)
}

proof fn best_for_two_wins(best: Score, entrants: [Entrant], question: Question, search: Search) {
  require are_entrants(entrants, question, search)
    and best.is_scored_with_some_handover(question, entrants)
  require every other in question.handovers {
    best.is_unbeaten_among(question, entrants, :handover(other))
  }

  claim any fairest in question.handovers {
    best.is_merit_of_possible_winner(question, search, :handover(fairest))
  }

  claim keeps_quiet(best.entrant.plan.routings, search.rules.quiet)
  claim every other in question.handovers {
    is_unbeaten(best.merit(), question, search, :handover(other))
  } by {
    best_of_all_is_unbeaten(best, entrants, question, search, :handover(other))
  }
}
