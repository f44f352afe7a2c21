// Finds the best round times for two physicians, and for one, among all that the search allows.
// It makes an entrant of each plan, and then looks for the best score. For two physicians, it
// scores them in batches, and skips any that would lose even at a handover's ceiling.
part search/refusals, search/entrants, search/scores, search/ceilings, search/batches
part proofs/search, proofs/ceilings

import big { Nat }
import parallel
import ./candidates { Obstacle, Rules }
import ./clock { Minutes, Times, minutes_per_quarter }
import ./definition { Progress, after_quarter, bedtime, ways_to_rest, weight }
import ./fairness { Fairness, compare_plans }
import ./handover { split_at }
import ./hold { Hold }
import ./night { Night }
import ./odds
import ./options { InvalidOption }
import ./question { NamedPlan, Question, Search }
import ./ranking { Merit, could_win, is_named_for, is_searched, is_unbeaten, merit, ways_for_each }
import ./shift { Shift }
import ./standing { Standing }
import ./switchboard { Calls, Plan, keeps_quiet }

const most_plans = 20_000

pub data Findings { searched: Size, for_two: NamedPlan, for_one: NamedPlan }

pub fn run(question: Question, search: Search) -> Findings {
  require search.rules.quarters == question.night.quarters.size

  // Every plan that's searched keeps the quiet hours, even one that can't win.
  claim before able_to_win(entered, _) {
    every entrant in entered { keeps_quiet(entrant.plan.routings, search.rules.quiet) }
  }

  claim if succeeds { ranking.wins_for_two(result.for_two, question, search) }
  claim if succeeds { ranking.wins_for_one(result.for_one, question, search) }
  claim if succeeds {
    keeps_quiet(result.for_two.plan.routings, search.rules.quiet)
      and keeps_quiet(result.for_one.plan.routings, search.rules.quiet)
  }

  claim if succeeds {
    result.searched == candidates.list(search.rules, most_plans).size
  }

  all_rounds = candidates.list(search.rules, most_plans) catch obstacle {
    fail refusal_for(obstacle, search.rules)
  }

  weights = hold.weights(question.night)
  searched = parallel.map(all_rounds, rounds => enter(search.rules, weights, rounds))
  prove every entrant in searched { entrant.has_true_plan_and_hold(question, search) }
  entrants = in_tie_order(able_to_win(searched, search.max_average))
  proof listed_are_entrants(all_rounds, searched, entrants, question, search)

  (for_two, for_one) = (best_for_two(question, entrants), best_with(question, entrants, :alone))
  proof best_for_two_wins(for_two, entrants, question, search)
  proof best_alone_wins(for_one, entrants, question, search)
  Findings {
    searched: searched.size,
    for_two: for_two.entrant.named(question),
    for_one: for_one.entrant.named(question),
  }
}

// The question, with a row for each winner that doesn't have one yet.
pub fn Findings.added_to(self, question: Question) -> Question {
  claim result == Question { ..question, plans: result.plans }
  claim question.plans.is_prefix_of(result.plans)
  claim every named in result.plans[question.plans.size..] {
    named == @for_two or named == @for_one
  }

  claim result.plans.any(named => named.name == @for_two.name)
  claim result.plans.any(named => named.name == @for_one.name)

  var plans = copy question.plans
  for winner in [@for_two, @for_one] {
    if not plans.any(named => named.name == winner.name) { plans.push(winner) }
  }

  Question { ..question, plans }
}
