// Chooses the plan and the handover time that the scheduler is told to use.
part proofs/advice

import ./definition { minutes_held, ways_for_worse_off, ways_in_all }
import ./handover { Comparison, Split }
import ./hold { Hold }
import ./options { NamedPlan, Question }
import ./shift { Shift }

// A comparison for each of the question's plans, and the position of the fairest.
pub data Advice { comparisons: List<Comparison>, best: Size }

pub spec fn compares_every_plan(question: Question, comparisons: [Comparison]) -> Bool {
  comparisons.size == question.plans.size and every position, named in question.plans {
    comparisons[position].is_right_for(
      question.shift(named.plan),
      question.handovers,
      question.goal,
    )
  }
}

// Whether this is one of the choices, with its true chances, and no other plan or handover time
// leaves the worse-off physician more ways to rest. This counts nights by the definition, so it
// doesn't depend on how the program compares chances.
pub spec fn is_fairest(question: Question, chosen: NamedPlan, split: Split) -> Bool {
  if not (question.plans.has(chosen) and question.handovers.has(split.handover)) { return false }

  whole = question.shift(chosen.plan)
  split.is_exact_for(whole, question.goal) and every other in question.plans {
    every time in question.handovers {
      ways_for_worse_off(question.shift(other.plan), time, question.goal)
        <= ways_for_worse_off(whole, split.handover, question.goal)
    }
  }
}

// What a row of the report is judged by, at its own fairest handover. All of a night's chances are
// out of the same number, so these only count their ways.
pub spec data Standing { worse_off: Int, better_off: Int, minutes_held: Int }

pub spec fn standings(question: Question, comparisons: [Comparison]) -> [Standing] {
  range_list(0, min(question.plans.size, comparisons.size)).map(row => Standing {
    worse_off: comparisons[row].fairest.fewer_ways(),
    better_off: comparisons[row].fairest.more_ways(),
    minutes_held: minutes_held(question.night, question.plans[row].plan),
  })
}

spec fn Standing.outranks(self, other: Standing) -> Bool {
  if @worse_off != other.worse_off { return @worse_off > other.worse_off }
  if @better_off != other.better_off { return @better_off > other.better_off }
  @minutes_held < other.minutes_held
}

// Whether no row outranks this one, and it outranks all that come before it.
pub spec fn ranks_first(rows: [Standing], best: Size) -> Bool {
  best < rows.size and every position, row in rows {
    if position < best { rows[best].outranks(row) } else { not row.outranks(rows[best]) }
  }
}

// Whether every row that holds calls for less than this one is worse for one of the physicians.
pub spec fn hold_buys_something(rows: [Standing], best: Size) -> Bool {
  best < rows.size and every row in rows {
    if row.minutes_held < rows[best].minutes_held {
      row.worse_off < rows[best].worse_off or row.better_off < rows[best].better_off
    }
  }
}

pub fn advise(question: Question) -> Advice {
  claim compares_every_plan(question, result.comparisons) and result.best < question.plans.size
  claim is_fairest(question, question.plans[result.best], result.comparisons[result.best].fairest)
  claim ranks_first(standings(question, result.comparisons), result.best)

  // No caller is kept waiting for nothing.
  claim hold_buys_something(standings(question, result.comparisons), result.best)

  comparisons = question.plans.map(named => {
    handover.compare(question.shift(named.plan), question.handovers, question.goal)
  })

  rows = List.filled_by(comparisons.size, position => Row {
    split: comparisons[position].fairest,
    hold: hold.under(question.plans[position].plan, question.night),
  })

  proof rows_have_their_standings(question, comparisons, rows)
  best = find_best(rows)
  proof fairest_of_the_fairest(question, comparisons, best)
  Advice { comparisons, best }
}

// A plan's chances at its fairest handover, and how long it holds calls.
data Row { split: Split, hold: Hold }

fn Row.beats(self, other: Row) -> Bool {
  claim if @split.counts_like(other.split) { result == @standing().outranks(other.standing()) }

  if @split.is_fairer_than(other.split) { return true }
  not other.split.is_fairer_than(@split) and @hold.is_shorter_than(other.hold)
}

fn find_best(rows: [Row]) -> Size {
  require not rows.is_empty()
  proved require are_comparable(rows)
  claim ranks_first(rows.map(row => row.standing()), result)

  var best = 0
  for position, row in rows {
    if row.beats(rows[best]) { best = position }
  }

  best
}
