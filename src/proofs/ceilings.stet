// Why no plan can do better than a handover's ceiling.
part of search

// Whether no plan leaves either physician more ways to rest than this, with this handover.
spec fn Ceiling.bounds_every_plan(self, question: Question) -> Bool {
  every plan: Plan {
    if plan.routings.size == question.night.quarters.size {
      ways_for_each(question, plan, :handover(@handover)).0 <= @fairness.worse_off.value()
        and ways_for_each(question, plan, :handover(@handover)).1 <= @fairness.better_off.value()
    }
  }
}

proof fn holding_all_night_is_best(question: Question, undisturbed: Plan, handover: Size) {
  require undisturbed.routings.size == question.night.quarters.size
  require every routing in undisturbed.routings { routing == :hold }
  claim every plan: Plan {
    if plan.routings.size == question.night.quarters.size {
      ways_for_each(question, plan, :handover(handover)).0
          <= ways_for_each(question, undisturbed, :handover(handover)).0
        and ways_for_each(question, plan, :handover(handover)).1
          <= ways_for_each(question, undisturbed, :handover(handover)).1
    }
  } by {
    first = Shift { ..question.shift(plan), duty: :until(handover) }
    second = Shift { ..question.shift(plan), duty: :from(handover) }
    routine_calls_never_help(first, undisturbed, 0, bedtime(), bedtime(), question.goal)
    routine_calls_never_help(second, undisturbed, 0, bedtime(), bedtime(), question.goal)
  }
}

spec fn is_as_rested(rested: Progress, tired: Progress) -> Bool {
  0 <= rested.awake_for <= tired.awake_for
    and 0 <= tired.current <= rested.current
    and tired.longest <= rested.longest
    and tired.held >= 0
}

proof fn routine_calls_never_help(
  shift: Shift,
  undisturbed: Plan,
  offset: Int,
  rested: Progress,
  tired: Progress,
  goal: Int,
) {
  require undisturbed.routings.size == shift.night.quarters.size and is_as_rested(rested, tired)
  require every routing in undisturbed.routings { routing == :hold }
  claim ways_to_rest(shift, offset, tired, goal)
    <= ways_to_rest(Shift { ..shift, plan: undisturbed }, offset, rested, goal)
  decreases shift.night.quarters.size - offset

  without_routine = Shift { ..shift, plan: undisturbed }
  if shift.night.quarters.get(offset) is some(forecast) {
    prove every calls: Calls {
      weight(forecast, calls)
          * ways_to_rest(shift, offset + 1, after_quarter(shift, offset, tired, calls), goal)
        <= weight(forecast, calls) * ways_to_rest(
          without_routine,
          offset + 1,
          after_quarter(without_routine, offset, rested, calls),
          goal,
        )
    } by {
      routine_calls_never_help(
        shift,
        undisturbed,
        offset + 1,
        after_quarter(without_routine, offset, rested, calls),
        after_quarter(shift, offset, tired, calls),
        goal,
      )
    }
  }
}
