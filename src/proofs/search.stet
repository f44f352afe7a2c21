// Why the best of the entrants' scores is the winner's, even though some handovers are skipped.
part of search

spec fn Entrant.is_right_for(self, question: Question, search: Search) -> Bool {
  is_searched(search, @rounds, @plan) and @hold.is_exact_for(question.night, @plan)
}

// Whether these are just the plans that could win.
spec fn are_entrants(entrants: [Entrant], question: Question, search: Search) -> Bool {
  are_eligible = every entrant in entrants {
    entrant.is_right_for(question, search)
      and could_win(question, search, entrant.rounds, entrant.plan)
  }

  search.rules.quarters == question.night.quarters.size
    and are_eligible
    and every rounds: List<Size>, plan: Plan {
      if could_win(question, search, rounds, plan) {
        any entrant in entrants { entrant.rounds == rounds and entrant.plan == plan }
      }
    }
}

spec fn Rest.ways(self) -> (Int, Int) { (@worse_off.value(), @better_off.value()) }

spec fn Score.merit(self) -> Merit {
  Merit {
    worse_off: @rest.worse_off.value(),
    better_off: @rest.better_off.value(),
    minutes_held: @entrant.hold.minutes.value(),
    rounds: @entrant.rounds,
  }
}

// Whether this is the true score of a plan that could win.
spec fn Score.is_right_for(self, question: Question, search: Search, staffing: Staffing) -> Bool {
  could_win(question, search, @entrant.rounds, @entrant.plan)
    and @merit() == merit(question, @entrant.rounds, @entrant.plan, staffing)
}

// Whether it's that with one of the question's handovers.
spec fn Score.is_achieved(self, question: Question, search: Search) -> Bool {
  any fairest in question.handovers { @is_right_for(question, search, :handover(fairest)) }
}

proof fn best_of_all_is_unbeaten(
  best: Merit,
  entrants: [Entrant],
  question: Question,
  search: Search,
  staffing: Staffing,
) {
  require are_entrants(entrants, question, search)
  require every entrant in entrants {
    not merit(question, entrant.rounds, entrant.plan, staffing).outranks(best)
  }

  claim is_unbeaten(best, question, search, staffing)
}

proof fn better_is_unbeaten(one: Merit, other: Merit, question: Question) {
  claim every search: Search, staffing: Staffing {
    if is_unbeaten(other, question, search, staffing) and not other.outranks(one) {
      is_unbeaten(one, question, search, staffing)
    }
  }
}

// Whether no plan leaves either physician more ways to rest than this, with this handover.
spec fn Ceiling.holds_for(self, question: Question) -> Bool {
  every plan: Plan {
    if plan.routings.size == question.night.quarters.size {
      ways_for_each(question, plan, :handover(@handover)).0 <= @rest.worse_off.value()
        and ways_for_each(question, plan, :handover(@handover)).1 <= @rest.better_off.value()
    }
  }
}

proof fn holding_all_night_is_best(question: Question, undisturbed: Plan, handover: Size) {
  require undisturbed.routings.size == question.night.quarters.size
  require every routing in undisturbed.routings { routing == :hold }
  claim every plan: Plan {
    if plan.routings.size == question.night.quarters.size {
      ways_for_each(question, plan, :handover(handover)).0
          <= ways_for_each(question, undisturbed, :handover(handover)).0
        and ways_for_each(question, plan, :handover(handover)).1
          <= ways_for_each(question, undisturbed, :handover(handover)).1
    }
  } by {
    first = Shift { ..question.shift(plan), duty: :until(handover) }
    second = Shift { ..question.shift(plan), duty: :from(handover) }
    routine_calls_never_help(first, undisturbed, 0, bedtime(), bedtime(), question.goal)
    routine_calls_never_help(second, undisturbed, 0, bedtime(), bedtime(), question.goal)
  }
}

spec fn is_as_rested(rested: Progress, tired: Progress) -> Bool {
  0 <= rested.awake_for <= tired.awake_for
    and 0 <= tired.current <= rested.current
    and tired.longest <= rested.longest
    and tired.held >= 0
}

proof fn routine_calls_never_help(
  shift: Shift,
  undisturbed: Plan,
  offset: Int,
  rested: Progress,
  tired: Progress,
  goal: Int,
) {
  require undisturbed.routings.size == shift.night.quarters.size and is_as_rested(rested, tired)
  require every routing in undisturbed.routings { routing == :hold }
  claim ways_to_rest(shift, offset, tired, goal)
    <= ways_to_rest(Shift { ..shift, plan: undisturbed }, offset, rested, goal)
  decreases shift.night.quarters.size - offset

  quiet = Shift { ..shift, plan: undisturbed }
  if shift.night.quarters.get(offset) is some(forecast) {
    prove every calls: Calls {
      weight(forecast, calls)
          * ways_to_rest(shift, offset + 1, after_quarter(shift, offset, tired, calls), goal)
        <= weight(forecast, calls)
          * ways_to_rest(quiet, offset + 1, after_quarter(quiet, offset, rested, calls), goal)
    } by {
      routine_calls_never_help(
        shift,
        undisturbed,
        offset + 1,
        after_quarter(quiet, offset, rested, calls),
        after_quarter(shift, offset, tired, calls),
        goal,
      )
    }
  }
}
