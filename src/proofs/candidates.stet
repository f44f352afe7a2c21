// Why putting each round no later than its deadline gives just the plans that the rules allow.
part of candidates

spec fn Rules.due(self, offset: Int) -> Int {
  latest = first_kept(@keep, offset, min(offset + @limit / 15, @quarters))
  if @quiet is some(hours) and hours.from < latest < hours.until { hours.from } else { latest }
}

// The first of these that's after `offset` and before `otherwise`.
spec fn first_kept(keep: [Size], offset: Int, otherwise: Int) -> Int {
  claim result == otherwise or (offset < result < otherwise and keep.has(result))
  claim every kept in keep { not (offset < kept < result) }

  last = keep.last() else return otherwise
  earlier = first_kept(keep[..keep.size - 1], offset, otherwise)
  if offset < last < earlier { last } else { earlier }
}

spec fn Rules.fewest_after(self, offset: Int) -> Int {
  claim result >= 0
  decreases @quarters - offset

  next = @due(offset)
  if offset < next < @quarters { 1 + @fewest_after(next) } else { 0 }
}

spec fn Rules.foresee(self, outlooks: [Outlook]) -> Bool {
  outlooks.size == @quarters and every offset, outlook in outlooks {
    outlook.deadline == @due(offset) and outlook.rounds_needed == @fewest_after(offset)
  }
}

// The offset of the round before this position, or else the night's start.
spec fn previous(plan: [Size], position: Int) -> Int { plan.get(position - 1) else 0 }

// Whether the rounds from this position on, and then the night's end, each come by their deadline.
spec fn Rules.on_time(self, plan: [Size], position: Int) -> Bool {
  decreases plan.size - position

  latest = previous(plan, position)
  next = plan.get(position) else return @due(latest) == @quarters
  latest < next <= @due(latest)
    and next < @quarters
    and not is_inside(next, @quiet)
    and @on_time(plan, position + 1)
}

spec fn Rules.completes(self, plan: [Size], rounds: [Size]) -> Bool {
  rounds.is_prefix_of(plan) and @on_time(plan, rounds.size) and 1 <= plan.size <= @most_rounds
}

// Putting a round sooner than its deadline never saves a later one.
proof fn no_fewer_will_do(rules: Rules, plan: [Size], position: Int, offset: Int) {
  require 0 <= position <= plan.size and rules.on_time(plan, position)
  require previous(plan, position) <= offset
  claim rules.fewest_after(offset) <= plan.size - position
  decreases plan.size - position

  if offset < rules.due(offset) < rules.quarters {
    no_fewer_will_do(rules, plan, position + 1, rules.due(offset))
  }
}

// The plans that go on from these rounds to `next` are those that start with both.
proof fn next_round(rules: Rules, plan: [Size], rounds: [Size], next: Size) {
  require previous(rounds, rounds.size) < next <= rules.due(previous(rounds, rounds.size))
  require next < rules.quarters and not is_inside(next, rules.quiet)
  claim rules.completes(plan, rounds + [next])
    == (rules.completes(plan, rounds) and plan.get(rounds.size) == next)
  claim if rules.completes(plan, rounds + [next]) {
    rounds.size + 1 + rules.fewest_after(next) <= rules.most_rounds
  }

  if rules.completes(plan, rounds + [next]) { no_fewer_will_do(rules, plan, rounds.size + 1, next) }
}

proof fn allowed_is_on_time(rules: Rules, plan: [Size], position: Int) {
  require rules.allow(plan) and 0 <= position <= plan.size
  claim rules.on_time(plan, position)
  decreases plan.size - position

  latest = previous(plan, position)
  routings = rules.routings(plan)
  prove longest_wait(routings, latest) <= rules.limit
  if position < plan.size { allowed_is_on_time(rules, plan, position + 1) }
}

proof fn on_time_is_allowed(rules: Rules, plan: [Size]) {
  require rules.completes(plan, [])
  claim rules.allow(plan)

  on_time_is_in_order(rules, plan, 0)
  prove every offset in 0..rules.quarters {
    longest_wait(rules.routings(plan), offset) <= rules.limit
  } by {
    on_time_covers(rules, plan, 0, offset)
  }

  prove every kept in rules.keep { plan.has(kept) } by { on_time_covers(rules, plan, 0, kept - 1) }
}

proof fn on_time_is_in_order(rules: Rules, plan: [Size], position: Int) {
  require 0 <= position <= plan.size and rules.on_time(plan, position)
  claim every at in position..plan.size { previous(plan, position) < plan[at] < rules.quarters }
  claim every at in position..plan.size {
    every later in at + 1..plan.size { plan[at] < plan[later] }
  }

  decreases plan.size - position

  if position < plan.size { on_time_is_in_order(rules, plan, position + 1) }
}

proof fn on_time_covers(rules: Rules, plan: [Size], position: Int, offset: Int) {
  require 0 <= position <= plan.size and rules.on_time(plan, position)
  require previous(plan, position) <= offset < rules.quarters
  claim longest_wait(rules.routings(plan), offset) <= rules.limit
  claim if rules.keep.has(offset + 1) { plan.has(offset + 1) }
  decreases plan.size - position

  next = plan.get(position) else rules.quarters
  if next <= offset {
    on_time_covers(rules, plan, position + 1, offset)
  } else {
    switchboard.release_is_no_later(rules.routings(plan), offset + 1, next)
  }
}

proof fn allowed_is_complete(rules: Rules, plan: [Size]) {
  claim rules.allow(plan) == rules.completes(plan, [])
  claim if rules.allow(plan) { rules.limit >= 15 and rules.fewest_after(0) <= plan.size }

  if rules.allow(plan) {
    allowed_is_on_time(rules, plan, 0)
    no_fewer_will_do(rules, plan, 0, 0)
  }

  if rules.completes(plan, []) { on_time_is_allowed(rules, plan) }
}
