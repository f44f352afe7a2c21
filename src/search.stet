// Finds the best round times for two physicians, and for one, among all that the search allows.
part proofs/search

import big { Nat }
import parallel
import ./candidates { Obstacle, Rules }
import ./clock { Minutes, Times, minutes_per_quarter }
import ./definition { Progress, after_quarter, bedtime, ways_to_rest, weight }
import ./fairness { Fairness, compare_plans }
import ./handover { split_at }
import ./hold { Hold }
import ./night { Night }
import ./odds
import ./options { InvalidOption }
import ./question { NamedPlan, Question, Search }
import ./ranking { Merit, could_win, is_named_for, is_searched, is_unbeaten, merit, ways_for_each }
import ./shift { Shift }
import ./standing { Standing }
import ./switchboard { Calls, Plan, keeps_quiet }

const most_plans = 20_000

pub data Findings { searched: Size, for_two: NamedPlan, for_one: NamedPlan }

pub fn run(question: Question, search: Search) -> Findings {
  require search.rules.quarters == question.night.quarters.size

  // Every plan that's searched keeps the quiet hours, even one that can't win.
  claim before able_to_win(entered, _) {
    every entrant in entered { keeps_quiet(entrant.plan.routings, search.rules.quiet) }
  }

  claim if succeeds { ranking.wins_for_two(result.for_two, question, search) }
  claim if succeeds { ranking.wins_for_one(result.for_one, question, search) }
  claim if succeeds {
    keeps_quiet(result.for_two.plan.routings, search.rules.quiet)
      and keeps_quiet(result.for_one.plan.routings, search.rules.quiet)
  }

  claim if succeeds {
    result.searched == candidates.list(search.rules, most_plans).size
  }

  all_rounds = candidates.list(search.rules, most_plans) catch obstacle {
    fail InvalidOption { message: explain(obstacle, search.rules) }
  }

  weights = hold.weights(question.night)
  searched = parallel.map(all_rounds, rounds => enter(search.rules, weights, rounds))
  prove every entrant in searched { entrant.is_right_for(question, search) }
  entrants = in_tie_order(able_to_win(searched, search.max_average))
  proof listed_are_entrants(all_rounds, searched, entrants, question, search)

  (for_two, for_one) = (best_for_two(question, entrants), best_with(question, entrants, :alone))
  proof best_for_two_wins(for_two, entrants, question, search)
  proof best_alone_wins(for_one, entrants, question, search)
  Findings {
    searched: searched.size,
    for_two: for_two.entrant.named(question),
    for_one: for_one.entrant.named(question),
  }
}

fn explain(obstacle: Obstacle, rules: Rules) -> Text {
  match obstacle {
    :limit_too_short => "no plan keeps --limit {rules.limit}, since any round may hold a call for"
      + " {minutes_per_quarter} minutes"
    :quiet_all_night => "no plan fits --quiet, since it leaves no time in the night for a round"
    :needs_rounds(needed) => "no plan fits --search {rules.most_rounds}, since it takes {needed}"
      + " rounds to keep --limit {rules.limit}"
      + (if rules.keep.is_empty() { "" } else { " and include the times in --keep" })
      + if rules.quiet is none { "" } else { ", with none inside --quiet" }
    :too_many_plans => "too many plans to search, over {most_plans.with_commas()}: try a smaller"
      + " --search or a shorter --limit, or fix some rounds with --keep"
  }
}

// The question, with a row for each winner that doesn't have one yet.
pub fn Findings.added_to(self, question: Question) -> Question {
  claim result == Question { ..question, plans: result.plans }
  claim question.plans.is_prefix_of(result.plans)
  claim every named in result.plans[question.plans.size..] {
    named == @for_two or named == @for_one
  }

  claim result.plans.any(named => named.name == @for_two.name)
  claim result.plans.any(named => named.name == @for_one.name)

  var plans = copy question.plans
  for winner in [@for_two, @for_one] {
    if not plans.any(named => named.name == winner.name) { plans.push(winner) }
  }

  Question { ..question, plans }
}

// A plan that's being searched.
data Entrant { rounds: List<Size>, plan: Plan, hold: Hold }

fn enter(rules: Rules, weights: [Nat], rounds: [Size]) -> Entrant {
  claim result.rounds == rounds and result.plan.limit == rules.limit
  claim result.plan.routings == rules.routings(rounds)
  claim every night: Night {
    if hold.are_weights_of(weights, night) { result.hold.is_exact_for(night, result.plan) }
  }

  plan = Plan.with_rounds(rules.quarters, rounds, rules.limit) catch _ {
    panic("every plan that's listed keeps the limit")
  }

  Entrant { rounds, plan, hold: hold.average(weights, plan) }
}

fn able_to_win(searched: [Entrant], max_average: Minutes?) -> List<Entrant> {
  longest = max_average else return searched
  entrants = searched.filter(entrant => entrant.hold.is_at_most(longest))
  if entrants.is_empty() {
    fail InvalidOption {
      message: "no plan of the {searched.size} searched keeps --max-average {longest}",
    }
  }

  entrants
}

fn in_tie_order(take entrants: List<Entrant>) -> List<Entrant> {
  claim every entrant in result { (old entrants).has(entrant) }
  claim every entrant in old entrants { result.has(entrant) }

  level = Fairness { worse_off: Nat.zero(), better_off: Nat.zero() }
  entrants.sort_with((one, other) => one.beats(level, other, level))
  entrants
}

// Whether this would beat the other, if each were as fair as is given.
fn Entrant.beats(self, fairness: Fairness, other: Entrant, others_fairness: Fairness) -> Bool {
  order = compare_plans(fairness, @hold, others_fairness, other.hold)
  if order != 0 { return order > 0 }

  (mine, theirs) = (@rounds, other.rounds)
  if mine.size != theirs.size { mine.size < theirs.size } else { mine < theirs }
}

fn Entrant.named(self, question: Question) -> NamedPlan {
  claim result.plan == @plan
  claim every search: Search {
    if is_searched(search, @rounds, @plan)
        and search.rules.quarters == question.night.quarters.size {
      is_named_for(result, question, @rounds)
    }
  }

  times = Times { list: @rounds.map(offset => question.night.time_at(offset)) }
  NamedPlan { name: :rounds_at(times), plan: @plan }
}

// One physician takes the whole night, or two hand over at this offset.
pub type Staffing = alone | handover(Size)

// A physician who is alone counts as both the worse-off one and the other.
fn fairness_with(question: Question, plan: Plan, staffing: Staffing) -> Fairness {
  claim (result.worse_off.value(), result.better_off.value())
    == ways_for_each(question, plan, staffing)

  whole = question.shift(plan)
  match staffing {
    :handover(offset) => split_at(whole, offset, question.goal).fairness()
    :alone => {
      ways = odds.chance_of_rest(whole, question.goal).ways
      Fairness { worse_off: ways, better_off: ways }
    }
  }
}

data Score { entrant: Entrant, fairness: Fairness }

// Whether this entrant would win, if it were this fair.
fn Score.loses_to(self, entrant: Entrant, fairness: Fairness) -> Bool {
  claim result == Score { entrant, fairness }.merit().outranks(@merit())

  entrant.beats(fairness, @entrant, @fairness)
}

fn best_with(question: Question, entrants: [Entrant], staffing: Staffing) -> Score {
  require not entrants.is_empty()
  claim result.is_earned(question, entrants, staffing)
  claim result.holds_off(question, entrants, staffing)

  results = parallel.map(entrants, entrant => fairness_with(question, entrant.plan, staffing))
  scores =
    List.filled_by(entrants.size, at => Score { entrant: entrants[at], fairness: results[at] })

  var best = 0
  for position, score in scores {
    invariant every earlier in scores[..position] {
      not earlier.merit().outranks(scores[best].merit())
    }

    if scores[best].loses_to(score.entrant, score.fairness) { best = position }
  }

  prove every position, entrant in entrants {
    scores[position].merit() == entrant.merit_with(question, staffing)
  }

  scores[best]
}

// How fair this handover would be with urgent calls alone, which no plan can improve on.
data Ceiling { handover: Size, fairness: Fairness }

fn find_ceilings(question: Question) -> List<Ceiling> {
  claim every ceiling in result {
    question.handovers.has(ceiling.handover) and ceiling.holds_for(question)
  }

  claim every handover in question.handovers {
    any ceiling in result { ceiling.handover == handover }
  }

  undisturbed = Plan.holding_all_night(question.night.quarters.size)
  ceilings = parallel.map(question.handovers, handover => Ceiling {
    handover,
    fairness: fairness_with(question, undisturbed, :handover(handover)),
  })

  prove every ceiling in ceilings { ceiling.holds_for(question) } by {
    holding_all_night_is_best(question, undisturbed, ceiling.handover)
  }

  ceilings
}

// Some of the entrants, by their positions, to be scored side by side with one handover.
data Batch { ceiling: Ceiling, from: Size, until: Size } where from < until

const first_batch_size = 16

// The highest ceiling comes first, and where ceilings tie, the first entrants do. Batches double in
// size, so that an early winner is found soon, and a long search seldom leaves a core waiting.
fn batches_by_promise(ceilings: [Ceiling], entrant_count: Size) -> List<Batch> {
  claim every batch in result { ceilings.has(batch.ceiling) and batch.until <= entrant_count }
  claim every ceiling in ceilings { cover(result, ceiling.handover, entrant_count) }

  var batches = List<Batch>(), from = 0
  while from < entrant_count {
    // Each entrant so far is in a batch with every handover.
    invariant every ceiling in ceilings { cover(batches, ceiling.handover, from) }

    until = min(2 * from + first_batch_size, entrant_count)
    batches.append(ceilings.map(ceiling => Batch { ceiling, from, until }))
    from = until
  }

  batches.sort_with((one, other) => one.ceiling.fairness.compare(other.ceiling.fairness) > 0)
  batches
}

// A plan's best score is at its fairest handover, so the best score of all is the winner's. A plan
// needn't be scored with a handover if it would lose even at that handover's ceiling. That spares
// the most work when the entrants are in the order in which they'd win a tie.
fn best_for_two(question: Question, entrants: [Entrant]) -> Score {
  proved require suit_night(entrants, question)
  claim result.is_achieved(question, entrants)
  claim every other in question.handovers { result.holds_off(question, entrants, :handover(other)) }

  batches = batches_by_promise(find_ceilings(question), entrants.size)
  first = batches[0]
  var best =
    best_with(question, entrants[first.from..first.until], :handover(first.ceiling.handover))
  for position in 1..batches.size {
    invariant every done in batches[..position] { best.holds_off_batch(question, entrants, done) }

    spec before = best
    best = best.after_batch(question, entrants, batches[position])
    prove every done in batches[..position] { best.holds_off_batch(question, entrants, done) } by {
      better_holds_off(best, before, question, entrants, done)
    }
  }

  prove every other in question.handovers {
    best.holds_off(question, entrants, :handover(other))
  } by {
    batches_cover(best, question, entrants, batches, other)
  }

  best
}

fn Score.after_batch(take self, question: Question, entrants: [Entrant], batch: Batch) -> Score {
  proved require suit_night(entrants, question) and @is_achieved(question, entrants)
  proved require batch.until <= entrants.size
    and batch.ceiling.holds_for(question)
    and question.handovers.has(batch.ceiling.handover)
  claim result.is_achieved(question, entrants) and not @merit().outranks(result.merit())
  claim result.holds_off_batch(question, entrants, batch)

  Batch { ceiling, from, until } = batch
  hopeful = entrants[from..until].filter(entrant => @loses_to(entrant, ceiling.fairness))
  if hopeful.is_empty() { return self }

  rival = best_with(question, hopeful, :handover(ceiling.handover))
  if @loses_to(rival.entrant, rival.fairness) { rival } else { self }
}
