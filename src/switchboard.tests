const both = Calls { urgent: true, routine: true }

test dispatch {
  0, both, :put_through                              => Dispatch { urgent: 1, routine: 1, held: 0 }
  2, both, :hold                                     => Dispatch { urgent: 1, routine: 0, held: 3 }
  2, both, :round                                    => Dispatch { urgent: 1, routine: 2, held: 1 }
  2, Calls { urgent: false, routine: false }, :round => Dispatch { urgent: 0, routine: 2, held: 0 }
}

test "rounds may be exactly the limit apart, in any order, and repeated" {
  expect Plan.with_rounds(6, [4, 2, 4, 6], 30).routings
    == [:hold, :hold, :round, :hold, :round, :hold]
}

test "a wait beyond the limit is refused, wherever in the night it is" {
  expect Plan.with_rounds(6, [3, 4], 44) fails LongWait { from: 0, until: 3 }
  expect Plan.with_rounds(6, [1, 4], 44) fails LongWait { from: 1, until: 4 }
  expect Plan.with_rounds(6, [2, 3], 44) fails LongWait { from: 3, until: 6 }
  expect Plan.with_rounds(6, [], 89) fails LongWait { from: 0, until: 6 }
}

type ShortLimit = Int where 0 <= it <= 130

// Follows each call of the busiest night through the switchboard, oldest first.
fn longest_wait_seen(routings: [Routing]) -> Int {
  var waiting = List<Int>(), longest = 0
  for offset, routing in routings {
    sent = dispatch(waiting.size, both, routing)
    waiting.push(offset)
    for _ in 0..sent.routine { longest = max(longest, offset - waiting.remove(0)) }
  }

  for arrival in waiting { longest = max(longest, routings.size - arrival) }
  longest * 15
}

test "rounds are accepted just when no call waits too long" (
  is_round: [Bool; 8],
  limit: ShortLimit,
) {
  var rounds = List<Size>()
  for offset in 0..8 {
    if is_round[offset] { rounds.push(offset) }
  }

  wait = longest_wait_seen(Plan.with_rounds(8, rounds, 120).routings)
  if wait <= limit {
    expect Plan.with_rounds(8, rounds, limit) succeeds
  } else {
    expect Plan.with_rounds(8, rounds, limit) fails LongWait { .. }
  }
}

test "nothing waits without rounds or quiet hours" {
  expect longest_wait_seen(Plan.without_rounds(8, 0).routings) == 0
}

test "quiet hours hold calls from their start until their end, which may be the night's" {
  expect Plan.without_rounds(4, 30, QuietHours { from: 1, until: 3 }).routings
    == [:put_through, :hold, :hold, :put_through]

  (from, until) = (each(0..4), each(4..9))
  plan = Plan.without_rounds(8, 120, QuietHours { from, until })
  expect longest_wait_seen(plan.routings) == (until - from) * 15
}
