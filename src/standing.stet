// Defines how plans rank, and which rows of the report should be advised. Only claims use this.
import ./advice { Row }
import ./definition { calls_left_at_end, routine_cases, ways_for_worse_off }
import ./handover { Split }
import ./question { NamedPlan, Question }
import ./switchboard { Plan }

// What a plan is judged by. All of a night's chances are out of the same number, so these only
// count their ways.
pub spec data Standing { worse_off: Int, better_off: Int, minutes_held: Int }

pub spec fn Standing.outranks(self, other: Standing) -> Bool {
  if @worse_off != other.worse_off { return @worse_off > other.worse_off }
  if @better_off != other.better_off { return @better_off > other.better_off }
  @minutes_held < other.minutes_held
}

pub spec fn is_exact_row(row: Row, question: Question, plan: Plan) -> Bool {
  row.comparison.is_right_for(question.shift(plan), question.handovers, question.goal)
    and row.hold.is_exact_for(question.night, plan)
    and row.calls_left.value.numerator.value() == calls_left_at_end(question.night, plan)
    and row.calls_left.value.denominator.value() == routine_cases(question.night.quarters)
}

pub spec fn are_exact_rows(rows: [Row], question: Question) -> Bool {
  rows.size == question.plans.size and every position, named in question.plans {
    is_exact_row(rows[position], question, named.plan)
  }
}

// Whether this is one of the choices, with its true chances, and no other plan or handover time
// leaves the worse-off physician more ways to rest. This counts nights by the definition, so it
// doesn't depend on how the program compares chances.
pub spec fn is_fairest(question: Question, chosen: NamedPlan, split: Split) -> Bool {
  if not (question.plans.has(chosen) and question.handovers.has(split.handover)) { return false }

  whole = question.shift(chosen.plan)
  split.is_exact_for(whole, question.goal) and every other in question.plans {
    every time in question.handovers {
      ways_for_worse_off(question.shift(other.plan), time, question.goal)
        <= ways_for_worse_off(whole, split.handover, question.goal)
    }
  }
}

// A row is judged at its own fairest handover.
pub spec fn standing_of(row: Row) -> Standing {
  Standing {
    worse_off: row.comparison.fairest.fewer_ways(),
    better_off: row.comparison.fairest.more_ways(),
    minutes_held: row.hold.minutes.value(),
  }
}

// Whether no row outranks this one, and it outranks all that come before it.
pub spec fn ranks_first(rows: [Row], best: Size) -> Bool {
  best < rows.size and every position, row in rows {
    if position < best {
      standing_of(rows[best]).outranks(standing_of(row))
    } else {
      not standing_of(row).outranks(standing_of(rows[best]))
    }
  }
}

// Whether every row that holds calls for less than this one is worse for one of the physicians.
pub spec fn hold_buys_something(rows: [Row], best: Size) -> Bool {
  best < rows.size and every row in rows {
    if standing_of(row).minutes_held < standing_of(rows[best]).minutes_held {
      standing_of(row).worse_off < standing_of(rows[best]).worse_off
        or standing_of(row).better_off < standing_of(rows[best]).better_off
    }
  }
}

pub spec fn could_replace(row: Row, chosen: Row) -> Bool {
  (offered, wanted) = (standing_of(row), standing_of(chosen))
  out_of = row.comparison.fairest.first.out_of.value()
  offered.minutes_held < wanted.minutes_held
    and (wanted.worse_off - offered.worse_off) * 10_000 < out_of
    and (wanted.better_off - offered.better_off) * 10_000 < out_of
}

// Whether this is the row with the shortest hold, and then the first, of those that could replace
// the best. It's none just if no row could.
pub spec fn is_the_alternative(rows: [Row], best: Size, alternative: Size?) -> Bool {
  chosen = rows.get(best) else return false
  named = alternative else return every row in rows { not could_replace(row, chosen) }
  named < rows.size and could_replace(rows[named], chosen) and every position, row in rows {
    if could_replace(row, chosen) {
      (rows[named].hold.minutes.value(), named) <= (row.hold.minutes.value(), position)
    }
  }
}
