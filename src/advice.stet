// Chooses the plan and the handover time that the scheduler is told to use.
part proofs/advice

import ./definition { ways_for_worse_off }
import ./handover { Comparison, Split }
import ./hold { Hold }
import ./question { Question }
import ./shift { Shift }
import ./standing {
  Standing, compares_every_plan, hold_buys_something, is_fairest, is_the_alternative, ranks_first,
  standings,
}

// A comparison for each of the question's plans, the position of the fairest, and that of any
// that's nearly as fair with a shorter hold.
pub data Advice { comparisons: List<Comparison>, best: Size, alternative: Size? }

pub fn advise(question: Question) -> Advice {
  claim compares_every_plan(question, result.comparisons) and result.best < question.plans.size
  claim is_fairest(question, question.plans[result.best], result.comparisons[result.best].fairest)
  claim ranks_first(standings(question, result.comparisons), result.best)
  claim is_the_alternative(standings(question, result.comparisons), result.best, result.alternative)

  // No caller is kept waiting for nothing.
  claim hold_buys_something(standings(question, result.comparisons), result.best)

  comparisons = question.plans.map(named => {
    handover.compare(question.shift(named.plan), question.handovers, question.goal)
  })

  rows = List.filled_by(comparisons.size, position => Row {
    split: comparisons[position].fairest,
    hold: hold.under(question.plans[position].plan, question.night),
  })

  proof rows_have_their_standings(question, comparisons, rows)
  best = find_best(rows)
  proof fairest_of_the_fairest(question, comparisons, best)
  Advice { comparisons, best, alternative: find_alternative(rows, best) }
}

// A plan's chances at its fairest handover, and how long it holds calls.
data Row { split: Split, hold: Hold }

fn Row.beats(self, other: Row) -> Bool {
  claim if @split.counts_like(other.split) { result == @standing().outranks(other.standing()) }

  if @split.is_fairer_than(other.split) { return true }
  not other.split.is_fairer_than(@split) and @hold.is_shorter_than(other.hold)
}

fn find_best(rows: [Row]) -> Size {
  require not rows.is_empty()
  proved require are_comparable(rows)
  claim ranks_first(rows.map(row => row.standing()), result)

  var best = 0
  for position, row in rows {
    if row.beats(rows[best]) { best = position }
  }

  best
}

fn Row.could_replace(self, chosen: Row) -> Bool {
  claim if @split.counts_like(chosen.split) {
    result == @standing().could_replace(chosen.standing())
  }

  @hold.is_shorter_than(chosen.hold)
    and @split.worse_off().nearly_reaches(chosen.split.worse_off())
    and @split.better_off().nearly_reaches(chosen.split.better_off())
}

fn find_alternative(rows: [Row], best: Size) -> Size? {
  proved require best < rows.size and are_comparable(rows)
  claim is_the_alternative(rows.map(row => row.standing()), best, result)

  var found: Size? = none
  for position, row in rows {
    invariant if found is some(named) {
      named < position and rows[named].standing().could_replace(rows[best].standing())
    }

    invariant every at, earlier in rows[..position] {
      if earlier.standing().could_replace(rows[best].standing()) {
        found is some(named)
          and (rows[named].hold.minutes.value(), named) <= (earlier.hold.minutes.value(), at)
      }
    }

    is_shortest = found is not some(earlier) or row.hold.is_shorter_than(rows[earlier].hold)
    if is_shortest and row.could_replace(rows[best]) { found = position }
  }

  found
}
