// Defines which rows of the report should be advised. Only claims use this.
import ./definition { minutes_held, ways_for_worse_off }
import ./handover { Comparison, Split }
import ./question { NamedPlan, Question }

pub spec fn compares_every_plan(question: Question, comparisons: [Comparison]) -> Bool {
  comparisons.size == question.plans.size and every position, named in question.plans {
    comparisons[position].is_right_for(
      question.shift(named.plan),
      question.handovers,
      question.goal,
    )
  }
}

// Whether this is one of the choices, with its true chances, and no other plan or handover time
// leaves the worse-off physician more ways to rest. This counts nights by the definition, so it
// doesn't depend on how the program compares chances.
pub spec fn is_fairest(question: Question, chosen: NamedPlan, split: Split) -> Bool {
  if not (question.plans.has(chosen) and question.handovers.has(split.handover)) { return false }

  whole = question.shift(chosen.plan)
  split.is_exact_for(whole, question.goal) and every other in question.plans {
    every time in question.handovers {
      ways_for_worse_off(question.shift(other.plan), time, question.goal)
        <= ways_for_worse_off(whole, split.handover, question.goal)
    }
  }
}

// What a row of the report is judged by, at its own fairest handover. All of a night's chances are
// out of the same number, so these only count their ways.
pub spec data Standing { worse_off: Int, better_off: Int, out_of: Int, minutes_held: Int }

pub spec fn standings(question: Question, comparisons: [Comparison]) -> [Standing] {
  range_list(0, min(question.plans.size, comparisons.size)).map(row => Standing {
    worse_off: comparisons[row].fairest.fewer_ways(),
    better_off: comparisons[row].fairest.more_ways(),
    out_of: comparisons[row].fairest.first.out_of.value(),
    minutes_held: minutes_held(question.night, question.plans[row].plan),
  })
}

pub spec fn Standing.outranks(self, other: Standing) -> Bool {
  if @worse_off != other.worse_off { return @worse_off > other.worse_off }
  if @better_off != other.better_off { return @better_off > other.better_off }
  @minutes_held < other.minutes_held
}

// Whether no row outranks this one, and it outranks all that come before it.
pub spec fn ranks_first(rows: [Standing], best: Size) -> Bool {
  best < rows.size and every position, row in rows {
    if position < best { rows[best].outranks(row) } else { not row.outranks(rows[best]) }
  }
}

// Whether every row that holds calls for less than this one is worse for one of the physicians.
pub spec fn hold_buys_something(rows: [Standing], best: Size) -> Bool {
  best < rows.size and every row in rows {
    if row.minutes_held < rows[best].minutes_held {
      row.worse_off < rows[best].worse_off or row.better_off < rows[best].better_off
    }
  }
}

pub spec fn Standing.could_replace(self, chosen: Standing) -> Bool {
  @minutes_held < chosen.minutes_held
    and (chosen.worse_off - @worse_off) * 10_000 < @out_of
    and (chosen.better_off - @better_off) * 10_000 < @out_of
}

// Whether this is the row with the shortest hold, and then the first, of those that could replace
// the best. It's none just if no row could.
pub spec fn is_the_alternative(rows: [Standing], best: Size, alternative: Size?) -> Bool {
  chosen = rows.get(best) else return false
  named = alternative else return every row in rows { not row.could_replace(chosen) }
  named < rows.size and rows[named].could_replace(chosen) and every position, row in rows {
    if row.could_replace(chosen) {
      rows[named].minutes_held < row.minutes_held
        or (rows[named].minutes_held == row.minutes_held and named <= position)
    }
  }
}
