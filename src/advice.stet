// Chooses the plan and the handover time that the scheduler is told to use.
part proofs/advice

import ./definition { ways_for_worse_off }
import ./fairness { compare_plans }
import ./figure { Figure }
import ./handover { Comparison }
import ./hold { Hold }
import ./question { Question }
import ./shift { Shift }
import ./standing {
  are_exact_rows, hold_buys_something, is_fairest, is_the_alternative, ranks_first, standing_of,
}
import ./switchboard { Plan }

// One plan's figures in the report's first table.
pub data Row { comparison: Comparison, hold: Hold, calls_left: Figure }

// A row for each of the question's plans, the position of the fairest, and that of any that's
// nearly as fair with a shorter hold.
pub data Advice { rows: List<Row>, best: Size, alternative: Size? }

pub fn advise(question: Question) -> Advice {
  claim are_exact_rows(result.rows, question) and ranks_first(result.rows, result.best)
  claim is_fairest(
    question,
    question.plans[result.best],
    result.rows[result.best].comparison.fairest,
  )
  claim is_the_alternative(result.rows, result.best, result.alternative)

  // No caller is kept waiting for nothing.
  claim hold_buys_something(result.rows, result.best)

  rows = question.plans.map(named => row_for(question, named.plan))
  proof exact_rows_are_comparable(question, rows)
  best = find_best(rows)
  proof fairest_of_the_fairest(question, rows, best)
  Advice { rows, best, alternative: find_alternative(rows, best) }
}

fn row_for(question: Question, plan: Plan) -> Row {
  claim standing.is_exact_row(result, question, plan)

  Row {
    comparison: handover.compare(question.shift(plan), question.handovers, question.goal),
    hold: hold.under(plan, question.night),
    calls_left: hold.calls_left(plan, question.night),
  }
}

fn Row.beats(self, other: Row) -> Bool {
  claim result == standing_of(self).outranks(standing_of(other))

  (mine, theirs) = (@comparison.fairest.fairness(), other.comparison.fairest.fairness())
  compare_plans(mine, @hold, theirs, other.hold) > 0
}

fn find_best(rows: [Row]) -> Size {
  require not rows.is_empty()
  claim ranks_first(rows, result)

  var best = 0
  for position, row in rows {
    if row.beats(rows[best]) { best = position }
  }

  best
}

fn Row.could_replace(self, chosen: Row) -> Bool {
  claim if @out_of() == chosen.out_of() { result == standing.could_replace(self, chosen) }

  (offered, wanted) = (@comparison.fairest, chosen.comparison.fairest)
  @hold.is_shorter_than(chosen.hold)
    and offered.worse_off().nearly_reaches(wanted.worse_off())
    and offered.better_off().nearly_reaches(wanted.better_off())
}

fn find_alternative(rows: [Row], best: Size) -> Size? {
  proved require best < rows.size and are_comparable(rows)
  claim is_the_alternative(rows, best, result)

  var found: Size? = none
  for position, row in rows {
    invariant if found is some(named) {
      named < position and standing.could_replace(rows[named], rows[best])
    }

    invariant every at, earlier in rows[..position] {
      if standing.could_replace(earlier, rows[best]) {
        found is some(named)
          and (rows[named].hold.minutes.value(), named) <= (earlier.hold.minutes.value(), at)
      }
    }

    is_shortest = found is not some(earlier) or row.hold.is_shorter_than(rows[earlier].hold)
    if is_shortest and row.could_replace(rows[best]) { found = position }
  }

  found
}
