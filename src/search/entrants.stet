// Builds the plans that a search compares, and decides between two of them.
part of search

// A plan that's being searched.
data Entrant { rounds: List<Size>, plan: Plan, hold: Hold }

fn enter(rules: Rules, weights: [Nat], rounds: [Size]) -> Entrant {
  claim result.rounds == rounds and result.plan.limit == rules.limit
  claim result.plan.routings == rules.routings(rounds)
  claim every night: Night {
    if hold.are_weights_of(weights, night) { result.hold.is_exact_for(night, result.plan) }
  }

  plan = Plan.with_rounds(rules.quarters, rounds, rules.limit) catch _ {
    panic("every plan that's listed keeps the limit")
  }

  Entrant { rounds, plan, hold: hold.average(weights, plan) }
}

fn able_to_win(searched: [Entrant], max_average: Minutes?) -> List<Entrant> {
  longest = max_average else return searched
  entrants = searched.filter(entrant => entrant.hold.is_at_most(longest))
  if entrants.is_empty() { fail refusal_for_max_average(searched.size, longest) }

  entrants
}

// The one that would beat all the others, if they were all as fair, comes first.
fn in_tie_order(take entrants: List<Entrant>) -> List<Entrant> {
  claim every entrant in result { (old entrants).has(entrant) }
  claim every entrant in old entrants { result.has(entrant) }

  level = Fairness { worse_off: Nat.zero(), better_off: Nat.zero() }
  entrants.sort_with((one, other) => one.beats(level, other, level))
  entrants
}

// Whether this would beat the other, if each were as fair as is given.
fn Entrant.beats(self, fairness: Fairness, other: Entrant, others_fairness: Fairness) -> Bool {
  order = compare_plans(fairness, @hold, others_fairness, other.hold)
  if order != 0 { return order > 0 }

  (mine, theirs) = (@rounds, other.rounds)
  if mine.size != theirs.size { mine.size < theirs.size } else { mine < theirs }
}

fn Entrant.named(self, question: Question) -> NamedPlan {
  claim result.plan == @plan
  claim every search: Search {
    if is_searched(search, @rounds, @plan)
        and search.rules.quarters == question.night.quarters.size {
      is_named_for(result, question, @rounds)
    }
  }

  times = Times { list: @rounds.map(offset => question.night.time_at(offset)) }
  NamedPlan { name: :rounds_at(times), plan: @plan }
}
