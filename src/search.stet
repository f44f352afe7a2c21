// Finds the best round times for two physicians, and for one, among all that the search allows.
part proofs/search

import big { Nat }
import parallel
import ./candidates { Obstacle, Rules }
import ./clock { Minutes, minutes_per_quarter }
import ./definition { Progress, after_quarter, bedtime, ways_to_rest, weight }
import ./hold { Hold }
import ./night { Night }
import ./odds
import ./options { InvalidOption, NamedPlan, Question, Search, Times }
import ./ranking { Merit, could_win, is_named_for, is_searched, is_unbeaten, merit, ways_for_each }
import ./shift { Shift }
import ./switchboard { Calls, Plan, keeps_quiet }

const most_plans = 20_000

pub data Findings { searched: Size, for_two: NamedPlan, for_one: NamedPlan }

pub fn run(question: Question, search: Search) -> Findings {
  require search.rules.quarters == question.night.quarters.size

  // Every plan that's searched keeps the quiet hours, even one that can't win.
  claim before able_to_win(entered, _) {
    every entrant in entered { keeps_quiet(entrant.plan.routings, search.rules.quiet) }
  }

  claim if succeeds { ranking.wins_for_two(result.for_two, question, search) }
  claim if succeeds { ranking.wins_for_one(result.for_one, question, search) }
  claim if succeeds {
    keeps_quiet(result.for_two.plan.routings, search.rules.quiet)
      and keeps_quiet(result.for_one.plan.routings, search.rules.quiet)
  }

  claim if succeeds {
    result.searched == candidates.list(search.rules, most_plans).size
  }

  all_rounds = candidates.list(search.rules, most_plans) catch obstacle {
    fail InvalidOption { message: explain(obstacle, search.rules) }
  }

  weights = hold.weights(question.night)
  searched = parallel.map(all_rounds, rounds => enter(search.rules, weights, rounds))
  prove every entrant in searched { entrant.is_right_for(question, search) }
  entrants = able_to_win(searched, search.max_average)
  prove are_entrants(entrants, question, search)
  Findings {
    searched: searched.size,
    for_two: best_for_two(question, entrants).entrant.named(question),
    for_one: best_with(question, entrants, :alone).entrant.named(question),
  }
}

fn explain(obstacle: Obstacle, rules: Rules) -> Text {
  match obstacle {
    :limit_too_short => "no plan keeps --limit {rules.limit}, since any round may hold a call for"
      + " {minutes_per_quarter} minutes"
    :quiet_all_night => "no plan fits --quiet, since it leaves no time in the night for a round"
    :needs_rounds(needed) => "no plan fits --search {rules.most_rounds}, since it takes {needed}"
      + " rounds to keep --limit {rules.limit}"
      + (if rules.keep.is_empty() { "" } else { " and include the times in --keep" })
      + if rules.quiet is none { "" } else { ", with none inside --quiet" }
    :too_many_plans => "too many plans to search, over {most_plans.with_commas()}: try a smaller"
      + " --search or a shorter --limit, or fix some rounds with --keep"
  }
}

// The question, with a row for each winner that doesn't have one yet.
pub fn Findings.added_to(self, question: Question) -> Question {
  claim result == Question { ..question, plans: result.plans }
  claim question.plans.is_prefix_of(result.plans)
  claim every named in result.plans[question.plans.size..] {
    named == @for_two or named == @for_one
  }

  claim result.plans.any(named => named.name == @for_two.name)
  claim result.plans.any(named => named.name == @for_one.name)

  var plans = copy question.plans
  for winner in [@for_two, @for_one] {
    if not plans.any(named => named.name == winner.name) { plans.push(winner) }
  }

  Question { ..question, plans }
}

// A plan that's being searched.
data Entrant { rounds: List<Size>, plan: Plan, hold: Hold }

fn enter(rules: Rules, weights: [Nat], rounds: [Size]) -> Entrant {
  claim result.rounds == rounds and result.plan.limit == rules.limit
  claim result.plan.routings == rules.routings(rounds)
  claim every night: Night {
    if hold.are_weights_of(weights, night) { result.hold.is_exact_for(night, result.plan) }
  }

  plan = Plan.with_rounds(rules.quarters, rounds, rules.limit) catch _ {
    panic("every plan that's listed keeps the limit")
  }

  Entrant { rounds, plan, hold: hold.average(weights, plan) }
}

fn able_to_win(searched: [Entrant], max_average: Minutes?) -> List<Entrant> {
  longest = max_average else return searched
  entrants = searched.filter(entrant => entrant.hold.is_at_most(longest))
  if entrants.is_empty() {
    fail InvalidOption {
      message: "no plan of the {searched.size} searched keeps --max-average {longest}",
    }
  }

  entrants
}

fn Entrant.named(self, question: Question) -> NamedPlan {
  claim result.plan == @plan
  claim every search: Search {
    if is_searched(search, @rounds, @plan)
        and search.rules.quarters == question.night.quarters.size {
      is_named_for(result, question, @rounds)
    }
  }

  times = Times { list: @rounds.map(offset => question.night.time_at(offset)) }
  NamedPlan { name: :rounds_at(times), plan: @plan }
}

// One physician takes the whole night, or two hand over at this offset.
pub type Staffing = alone | handover(Size)

// The ways that each physician can meet the goal. All of a night's chances are out of the same
// number, so there's no need to divide. A physician who is alone is both of these.
data Rest { worse_off: Nat, better_off: Nat }

fn rest_with(question: Question, plan: Plan, staffing: Staffing) -> Rest {
  claim result.ways() == ways_for_each(question, plan, staffing)

  (whole, goal) = (question.shift(plan), question.goal)
  :handover(offset) = staffing else {
    alone = odds.chance_of_rest(whole, goal).ways
    return Rest { worse_off: alone, better_off: alone }
  }

  first = odds.chance_of_rest(whole.with_duty(:until(offset)), goal).ways
  second = odds.chance_of_rest(whole.with_duty(:from(offset)), goal).ways
  if first.compare(second) <= 0 {
    Rest { worse_off: first, better_off: second }
  } else {
    Rest { worse_off: second, better_off: first }
  }
}

// Returns -1, 0 or 1, as this is worse than the other, as good or better.
fn Rest.compare(self, other: Rest) -> Int {
  order = @worse_off.compare(other.worse_off)
  if order != 0 { order } else { @better_off.compare(other.better_off) }
}

data Score { entrant: Entrant, rest: Rest }

fn Score.beats(self, other: Score) -> Bool {
  claim result == @merit().outranks(other.merit())

  by_rest = @rest.compare(other.rest)
  if by_rest != 0 { return by_rest > 0 }

  by_hold = @entrant.hold.minutes.compare(other.entrant.hold.minutes)
  if by_hold != 0 { return by_hold < 0 }

  (mine, theirs) = (@entrant.rounds, other.entrant.rounds)
  if mine.size != theirs.size { mine.size < theirs.size } else { mine < theirs }
}

fn best_with(question: Question, entrants: [Entrant], staffing: Staffing) -> Score {
  require not entrants.is_empty()
  claim every search: Search {
    if are_entrants(entrants, question, search) {
      result.is_right_for(question, search, staffing)
        and is_unbeaten(result.merit(), question, search, staffing)
    }
  }

  rests = parallel.map(entrants, entrant => rest_with(question, entrant.plan, staffing))
  scores = List.filled_by(entrants.size, at => Score { entrant: entrants[at], rest: rests[at] })

  var best = 0
  for position, score in scores {
    invariant every earlier in scores[..position] {
      not earlier.merit().outranks(scores[best].merit())
    }

    if score.beats(scores[best]) { best = position }
  }

  prove every search: Search {
    if are_entrants(entrants, question, search) {
      is_unbeaten(scores[best].merit(), question, search, staffing)
    }
  } by {
    prove every position, entrant in entrants {
      scores[position].merit() == merit(question, entrant.rounds, entrant.plan, staffing)
    }

    best_of_all_is_unbeaten(scores[best].merit(), entrants, question, search, staffing)
  }

  scores[best]
}

// The rest that urgent calls alone would leave with this handover, which no plan can improve on.
data Ceiling { handover: Size, rest: Rest }

// The most promising comes first.
fn find_ceilings(question: Question) -> List<Ceiling> {
  claim every ceiling in result {
    question.handovers.has(ceiling.handover) and ceiling.holds_for(question)
  }

  claim every handover in question.handovers {
    any ceiling in result { ceiling.handover == handover }
  }

  undisturbed = Plan.holding_all_night(question.night.quarters.size)
  var ceilings = parallel.map(question.handovers, handover => Ceiling {
    handover,
    rest: rest_with(question, undisturbed, :handover(handover)),
  })

  prove every ceiling in ceilings { ceiling.holds_for(question) } by {
    holding_all_night_is_best(question, undisturbed, ceiling.handover)
  }

  ceilings.sort_with((one, other) => one.rest.compare(other.rest) > 0)
  ceilings
}

// A plan's best score is at its fairest handover, so the best score of all is the winner's. Most
// handovers have a ceiling below that score, and then there's no need to try the plans with them.
fn best_for_two(question: Question, entrants: [Entrant]) -> Score {
  claim every search: Search {
    if are_entrants(entrants, question, search) {
      result.is_achieved(question, search) and every other in question.handovers {
        is_unbeaten(result.merit(), question, search, :handover(other))
      }
    }
  }

  ceilings = find_ceilings(question)
  var best = best_with(question, entrants, :handover(ceilings[0].handover))
  for position in 1..ceilings.size {
    invariant every search: Search {
      if are_entrants(entrants, question, search) {
        best.is_achieved(question, search) and every tried in ceilings[..position] {
          is_unbeaten(best.merit(), question, search, :handover(tried.handover))
        }
      }
    }

    // A ceiling that only ties may still hide a plan with a shorter hold.
    if ceilings[position].rest.compare(best.rest) < 0 { continue }

    rival = best_with(question, entrants, :handover(ceilings[position].handover))
    proof better_is_unbeaten(rival.merit(), best.merit(), question)
    proof better_is_unbeaten(best.merit(), rival.merit(), question)
    if rival.beats(best) { best = rival }
  }

  best
}
