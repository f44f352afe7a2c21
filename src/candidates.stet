// Lists the plans that a search has to try. Here a plan is the offsets of its rounds, in order.
part proofs/candidates

import ./clock { Minutes, minutes_per_quarter, quarters_per_day }
import ./quiet { QuietHours, fits_limit, is_inside }
import ./switchboard { Routing, keeps_limit, longest_wait, next_release }

// No round is searched at the night's start, so a whole day has room for all but one.
pub type RoundCount = Int where 1 <= it <= quarters_per_day - 1

// What every plan has to meet, in a night of this many quarter hours.
pub data Rules {
  quarters: Size,
  limit: Minutes,
  most_rounds: RoundCount,
  keep: List<Size>,
  quiet: QuietHours? = none,
}
  where 2 <= quarters <= quarters_per_day,
    every offset in keep { 0 < offset < quarters and not is_inside(offset, quiet) },
    fits_limit(quiet, limit) and not is_inside(quarters, quiet)

pub spec fn Rules.allow(self, rounds: [Size]) -> Bool {
  is_in_order = every at, round in rounds {
    0 < round < @quarters and every later in at + 1..rounds.size { round < rounds[later] }
  }

  is_in_order
    and 1 <= rounds.size <= @most_rounds
    and keeps_limit(@routings(rounds), @limit)
    and rounds.all(round => not is_inside(round, @quiet))
    and every kept in @keep { rounds.has(kept) }
}

pub spec fn Rules.routings(self, rounds: [Size]) -> [Routing] {
  range_list(0, @quarters)
    .map(offset => if rounds.has(offset) { Routing.round } else { Routing.hold })
}

// Why there's no list of plans.
pub type Obstacle = limit_too_short | quiet_all_night | needs_rounds(Size) | too_many_plans

// Returns every plan that meets the rules, unless there are none, or more than `most_plans`.
pub fn list(rules: Rules, most_plans: Size) -> List<List<Size>> {
  // Every plan that the rules allow is listed once, and no other is.
  claim if succeeds {
    every plan: List<Size> {
      result.count_of(plan) == if rules.allow(plan) { 1 } else { 0 }
    }
  }

  claim if fails and not fails Obstacle.too_many_plans {
    every plan: List<Size> { not rules.allow(plan) }
  }

  prove every plan: List<Size> {
    rules.allow(plan) == rules.completes(plan, [])
      and if rules.allow(plan) { rules.limit >= 15 and rules.fewest_after(0) <= plan.size }
  } by {
    allowed_is_complete(rules, plan)
  }

  if rules.limit < minutes_per_quarter { fail Obstacle.limit_too_short }
  if rules.quiet == QuietHours { from: 0, until: rules.quarters } { fail Obstacle.quiet_all_night }

  outlooks = List.filled_by(rules.quarters, offset => Outlook {
    deadline: rules.deadline(offset),
    rounds_needed: rules.rounds_needed(offset),
  })

  needed = outlooks[0].rounds_needed
  if needed > rules.most_rounds { fail Obstacle.needs_rounds(needed) }
  rules.plans_starting_with([], outlooks, most_plans)
}

// What the rules demand after an offset. It's worked out once, since many plans share it.
data Outlook { deadline: Size, rounds_needed: Size }

// The latest that the next round can come after this offset, or else the night's end.
fn Rules.deadline(self, offset: Size) -> Size {
  claim result == @due(offset)

  var deadline = min(offset + @limit / minutes_per_quarter, @quarters)
  for kept in @keep {
    if offset < kept < deadline { deadline = kept }
  }

  if @quiet is some(hours) and is_inside(deadline, hours) { hours.from } else { deadline }
}

// The fewest rounds that can follow this offset, which is with each as late as it can be.
fn Rules.rounds_needed(self, offset: Size) -> Size {
  require @limit >= minutes_per_quarter and offset < @quarters
  claim result == @fewest_after(offset)

  next = @deadline(offset)
  if next == @quarters { 0 } else { 1 + @rounds_needed(next) }
}

// This only adds a round that leads to a plan, so it takes time in proportion to the plans that it
// finds, and it stops as soon as it has found more than there's room for.
fn Rules.plans_starting_with(
  self,
  rounds: [Size],
  outlooks: [Outlook],
  room: Size,
) -> List<List<Size>> {
  proved require @foresee(outlooks) and rounds.size <= @most_rounds
  claim succeeds or fails Obstacle.too_many_plans
  claim if succeeds {
    every plan: List<Size> {
      result.count_of(plan) == if @completes(plan, rounds) { 1 } else { 0 }
    }
  }

  latest = rounds.last() else 0
  deadline = outlooks[latest].deadline
  var plans = List<List<Size>>()
  if deadline == @quarters and not rounds.is_empty() {
    if room == 0 { fail Obstacle.too_many_plans }
    plans.push(rounds)
  }

  for next in latest + 1..min(deadline + 1, @quarters) {
    invariant every plan: List<Size> {
      plans.count_of(plan)
        == if @completes(plan, rounds) and (plan.get(rounds.size) else 0) < next { 1 } else { 0 }
    }

    if is_inside(next, @quiet) { continue }

    prove every plan: List<Size> {
      @completes(plan, rounds + [next])
          == (@completes(plan, rounds) and plan.get(rounds.size) == next)
        and if @completes(plan, rounds + [next]) {
          rounds.size + 1 + @fewest_after(next) <= @most_rounds
        }
    } by {
      next_round(self, plan, rounds, next)
    }

    if rounds.size + 1 + outlooks[next].rounds_needed <= @most_rounds {
      plans.append(@plans_starting_with(rounds + [next], outlooks, room - plans.size))
    }
  }

  plans
}
