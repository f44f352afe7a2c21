// Chooses the plan and the handover time that the scheduler is told to use.
part proofs/advice

import ./definition { minutes_held, ways_for_worse_off, ways_in_all }
import ./handover { Comparison, Split }
import ./hold { Hold }
import ./question { NamedPlan, Question }
import ./shift { Shift }

// A comparison for each of the question's plans, the position of the fairest, and that of any
// that's nearly as fair with a shorter hold.
pub data Advice { comparisons: List<Comparison>, best: Size, alternative: Size? }

pub spec fn compares_every_plan(question: Question, comparisons: [Comparison]) -> Bool {
  comparisons.size == question.plans.size and every position, named in question.plans {
    comparisons[position].is_right_for(
      question.shift(named.plan),
      question.handovers,
      question.goal,
    )
  }
}

// Whether this is one of the choices, with its true chances, and no other plan or handover time
// leaves the worse-off physician more ways to rest. This counts nights by the definition, so it
// doesn't depend on how the program compares chances.
pub spec fn is_fairest(question: Question, chosen: NamedPlan, split: Split) -> Bool {
  if not (question.plans.has(chosen) and question.handovers.has(split.handover)) { return false }

  whole = question.shift(chosen.plan)
  split.is_exact_for(whole, question.goal) and every other in question.plans {
    every time in question.handovers {
      ways_for_worse_off(question.shift(other.plan), time, question.goal)
        <= ways_for_worse_off(whole, split.handover, question.goal)
    }
  }
}

// What a row of the report is judged by, at its own fairest handover. All of a night's chances are
// out of the same number, so these only count their ways.
pub spec data Standing { worse_off: Int, better_off: Int, out_of: Int, minutes_held: Int }

pub spec fn standings(question: Question, comparisons: [Comparison]) -> [Standing] {
  range_list(0, min(question.plans.size, comparisons.size)).map(row => Standing {
    worse_off: comparisons[row].fairest.fewer_ways(),
    better_off: comparisons[row].fairest.more_ways(),
    out_of: comparisons[row].fairest.first.out_of.value(),
    minutes_held: minutes_held(question.night, question.plans[row].plan),
  })
}

spec fn Standing.outranks(self, other: Standing) -> Bool {
  if @worse_off != other.worse_off { return @worse_off > other.worse_off }
  if @better_off != other.better_off { return @better_off > other.better_off }
  @minutes_held < other.minutes_held
}

// Whether no row outranks this one, and it outranks all that come before it.
pub spec fn ranks_first(rows: [Standing], best: Size) -> Bool {
  best < rows.size and every position, row in rows {
    if position < best { rows[best].outranks(row) } else { not row.outranks(rows[best]) }
  }
}

// Whether every row that holds calls for less than this one is worse for one of the physicians.
pub spec fn hold_buys_something(rows: [Standing], best: Size) -> Bool {
  best < rows.size and every row in rows {
    if row.minutes_held < rows[best].minutes_held {
      row.worse_off < rows[best].worse_off or row.better_off < rows[best].better_off
    }
  }
}

spec fn Standing.could_replace(self, chosen: Standing) -> Bool {
  @minutes_held < chosen.minutes_held
    and (chosen.worse_off - @worse_off) * 10_000 < @out_of
    and (chosen.better_off - @better_off) * 10_000 < @out_of
}

// Whether this is the row with the shortest hold, and then the first, of those that could replace
// the best. It's none just if no row could.
pub spec fn is_the_alternative(rows: [Standing], best: Size, alternative: Size?) -> Bool {
  chosen = rows.get(best) else return false
  named = alternative else return every row in rows { not row.could_replace(chosen) }
  named < rows.size and rows[named].could_replace(chosen) and every position, row in rows {
    if row.could_replace(chosen) {
      rows[named].minutes_held < row.minutes_held
        or (rows[named].minutes_held == row.minutes_held and named <= position)
    }
  }
}

pub fn advise(question: Question) -> Advice {
  claim compares_every_plan(question, result.comparisons) and result.best < question.plans.size
  claim is_fairest(question, question.plans[result.best], result.comparisons[result.best].fairest)
  claim ranks_first(standings(question, result.comparisons), result.best)
  claim is_the_alternative(standings(question, result.comparisons), result.best, result.alternative)

  // No caller is kept waiting for nothing.
  claim hold_buys_something(standings(question, result.comparisons), result.best)

  comparisons = question.plans.map(named => {
    handover.compare(question.shift(named.plan), question.handovers, question.goal)
  })

  rows = List.filled_by(comparisons.size, position => Row {
    split: comparisons[position].fairest,
    hold: hold.under(question.plans[position].plan, question.night),
  })

  proof rows_have_their_standings(question, comparisons, rows)
  best = find_best(rows)
  proof fairest_of_the_fairest(question, comparisons, best)
  Advice { comparisons, best, alternative: find_alternative(rows, best) }
}

// A plan's chances at its fairest handover, and how long it holds calls.
data Row { split: Split, hold: Hold }

fn Row.beats(self, other: Row) -> Bool {
  claim if @split.counts_like(other.split) { result == @standing().outranks(other.standing()) }

  if @split.is_fairer_than(other.split) { return true }
  not other.split.is_fairer_than(@split) and @hold.is_shorter_than(other.hold)
}

fn find_best(rows: [Row]) -> Size {
  require not rows.is_empty()
  proved require are_comparable(rows)
  claim ranks_first(rows.map(row => row.standing()), result)

  var best = 0
  for position, row in rows {
    if row.beats(rows[best]) { best = position }
  }

  best
}

fn Row.could_replace(self, chosen: Row) -> Bool {
  claim if @split.counts_like(chosen.split) {
    result == @standing().could_replace(chosen.standing())
  }

  @hold.is_shorter_than(chosen.hold)
    and @split.worse_off().nearly_reaches(chosen.split.worse_off())
    and @split.better_off().nearly_reaches(chosen.split.better_off())
}

fn find_alternative(rows: [Row], best: Size) -> Size? {
  proved require best < rows.size and are_comparable(rows)
  claim is_the_alternative(rows.map(row => row.standing()), best, result)

  var found: Size? = none
  for position, row in rows {
    invariant if found is some(named) {
      named < position and rows[named].standing().could_replace(rows[best].standing())
    }

    invariant every at, earlier in rows[..position] {
      if earlier.standing().could_replace(rows[best].standing()) {
        found is some(named)
          and (rows[named].hold.minutes.value(), named) <= (earlier.hold.minutes.value(), at)
      }
    }

    is_shortest = found is not some(earlier) or row.hold.is_shorter_than(rows[earlier].hold)
    if is_shortest and row.could_replace(rows[best]) { found = position }
  }

  found
}
