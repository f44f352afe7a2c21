// Defines which plan should win a search. Only claims use this. It calls none of the search's code.
import ./asked
import ./definition {
  bedtime, calls_in_all, minutes_held, ways_for_better_off, ways_for_worse_off, ways_to_rest,
}
import ./question { NamedPlan, Question, Search }
import ./search { Staffing }
import ./standing { Standing }
import ./switchboard { Plan }

// Whether this is the plan with these rounds, and it keeps the limit, the count, --keep and
// --max-average.
pub spec fn could_win(question: Question, search: Search, rounds: [Size], plan: Plan) -> Bool {
  is_searched(search, rounds, plan)
    and if search.max_average is some(longest) {
      minutes_held(question.night, plan) <= longest * calls_in_all(question.night)
    }
}

pub spec fn is_searched(search: Search, rounds: [Size], plan: Plan) -> Bool {
  search.rules.allow(rounds)
    and plan.routings == search.rules.routings(rounds)
    and plan.limit == search.rules.limit
}

// A search judges a plan as the report does, and settles any tie by its rounds.
pub spec data Merit { standing: Standing, rounds: List<Size> }

pub spec fn Merit.outranks(self, other: Merit) -> Bool {
  if @standing != other.standing { return @standing.outranks(other.standing) }
  if @rounds.size != other.rounds.size { return @rounds.size < other.rounds.size }
  @rounds < other.rounds
}

// The ways to meet the goal, for the worse-off physician and for the other.
pub spec fn ways_for_each(question: Question, plan: Plan, staffing: Staffing) -> (Int, Int) {
  whole = question.shift(plan)
  match staffing {
    :alone => {
      alone = ways_to_rest(whole, 0, bedtime(), question.goal)
      (alone, alone)
    }
    :handover(offset) => (
      ways_for_worse_off(whole, offset, question.goal),
      ways_for_better_off(whole, offset, question.goal),
    )
  }
}

pub spec fn merit(question: Question, rounds: [Size], plan: Plan, staffing: Staffing) -> Merit {
  (worse_off, better_off) = ways_for_each(question, plan, staffing)
  Merit {
    standing: Standing { worse_off, better_off, minutes_held: minutes_held(question.night, plan) },
    rounds,
  }
}

// Whether no plan that could win outranks this merit, with this staffing.
pub spec fn is_unbeaten(
  best: Merit,
  question: Question,
  search: Search,
  staffing: Staffing,
) -> Bool {
  every rounds: List<Size>, plan: Plan {
    if could_win(question, search, rounds, plan) {
      not merit(question, rounds, plan, staffing).outranks(best)
    }
  }
}

// Whether the name gives these rounds' times in order, and the plan is what --rounds makes of it.
pub spec fn is_named_for(winner: NamedPlan, question: Question, rounds: [Size]) -> Bool {
  :rounds_at(times) = winner.name else return false
  winner.plan.routings == asked.routings(winner.name, question.night, question.quiet)
    and times.list.size == rounds.size
    and every position, time in times.list { question.night.is_at(rounds[position], time) }
}

pub spec fn wins_for_one(winner: NamedPlan, question: Question, search: Search) -> Bool {
  any rounds: List<Size> {
    is_named_for(winner, question, rounds)
      and could_win(question, search, rounds, winner.plan)
      and is_unbeaten(merit(question, rounds, winner.plan, :alone), question, search, :alone)
  }
}

// The winner has a handover with which it's unbeaten by any plan with any handover.
pub spec fn wins_for_two(winner: NamedPlan, question: Question, search: Search) -> Bool {
  any rounds: List<Size>, fairest: Size {
    is_named_for(winner, question, rounds)
      and could_win(question, search, rounds, winner.plan)
      and question.handovers.has(fairest)
      and every other in question.handovers {
        is_unbeaten(
          merit(question, rounds, winner.plan, :handover(fairest)),
          question,
          search,
          :handover(other),
        )
      }
  }
}
