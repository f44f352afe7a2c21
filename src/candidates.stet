// Lists the plans that a search has to try. Here a plan is the offsets of its rounds, in order.
import ./clock { Minutes, minutes_per_quarter, quarters_per_day }

// No round is searched at the night's start, so a whole day has room for all but one.
pub type RoundCount = Int where 1 <= it <= quarters_per_day - 1

// What every plan has to meet, in a night of this many quarter hours.
pub data Rules { quarters: Size, limit: Minutes, most_rounds: RoundCount, keep: List<Size> }
  where 2 <= quarters <= quarters_per_day and every offset in keep { 0 < offset < quarters }

// Why there's no list of plans.
pub type Obstacle = limit_too_short | needs_rounds(Size) | too_many_plans

// Returns every plan that meets the rules, unless there are none, or more than `most_plans`.
pub fn list(rules: Rules, most_plans: Size) -> List<List<Size>> {
  if rules.limit < minutes_per_quarter { fail Obstacle.limit_too_short }

  outlooks = List.filled_by(rules.quarters, offset => Outlook {
    deadline: rules.deadline(offset),
    rounds_needed: rules.rounds_needed(offset),
  })

  needed = outlooks[0].rounds_needed
  if needed > rules.most_rounds { fail Obstacle.needs_rounds(needed) }
  rules.plans_starting_with([], outlooks, most_plans)
}

// What the rules demand after an offset. It's worked out once, since many plans share it.
data Outlook { deadline: Size, rounds_needed: Size }

// The latest that the next round can come after this offset, or else the night's end.
fn Rules.deadline(self, offset: Size) -> Size {
  var deadline = min(offset + @limit / minutes_per_quarter, @quarters)
  for kept in @keep {
    if offset < kept < deadline { deadline = kept }
  }

  deadline
}

// The fewest rounds that can follow this offset, which is with each as late as it can be.
fn Rules.rounds_needed(self, offset: Size) -> Size {
  require @limit >= minutes_per_quarter

  next = @deadline(offset)
  if next == @quarters { 0 } else { 1 + @rounds_needed(next) }
}

// This only adds a round that leads to a plan, so it takes time in proportion to the plans that it
// finds, and it stops as soon as it has found more than there's room for.
fn Rules.plans_starting_with(
  self,
  rounds: [Size],
  outlooks: [Outlook],
  room: Size,
) -> List<List<Size>> {
  latest = rounds.last() else 0
  deadline = outlooks[latest].deadline
  var plans = List<List<Size>>()
  if deadline == @quarters and not rounds.is_empty() {
    if room == 0 { fail Obstacle.too_many_plans }
    plans.push(rounds)
  }

  for next in latest + 1..min(deadline + 1, @quarters) {
    if rounds.size + 1 + outlooks[next].rounds_needed <= @most_rounds {
      plans.append(@plans_starting_with(rounds + [next], outlooks, room - plans.size))
    }
  }

  plans
}
