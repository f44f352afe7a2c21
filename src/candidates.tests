import random

fn whole_day(limit: Minutes, most_rounds: RoundCount, keep: [Size] = []) -> Rules {
  Rules { quarters: 96, limit, most_rounds, keep }
}

test "a plan has at least one round, and none at the night's start or end" {
  expect list(Rules { quarters: 3, limit: 1440, most_rounds: 95, keep: [] }, 9)
    == [[1], [1, 2], [2]]
}

test "kept rounds are in every plan, and one that's given twice counts once" {
  expect list(Rules { quarters: 6, limit: 45, most_rounds: 2, keep: [2, 2] }, 9)
    == [[2, 3], [2, 4], [2, 5]]
}

test "rules that nothing meets are refused, with the reason" {
  expect list(whole_day(each(0, 14), 95), 9) fails :limit_too_short
  expect list(whole_day(29, 94), 9) fails :needs_rounds(95)
  expect list(whole_day(1440, 2, [90, 3, 40]), 9) fails :needs_rounds(3)
  expect list(whole_day(120, 11, [95]), 9) fails :needs_rounds(12)
}

test "a whole day's few plans are found among its countless dead ends" {
  expect list(whole_day(15, 95), 1) == [List.filled_by(95, index => index + 1)]
  expect list(whole_day(30, 47), 1) == [List.filled_by(47, index => 2 * index + 2)]
  expect list(whole_day(1440, 50, List.filled_by(50, index => index + 46)), 1).size == 1
  expect list(whole_day(each(30, 1440), 95), 20_000) fails :too_many_plans
}

test "a round may be at either end of the quiet hours, but not inside them" {
  quiet = QuietHours { from: 1, until: 4 }
  expect list(Rules { quarters: 6, limit: 60, most_rounds: 2, keep: [], quiet }, 9)
    == [[1, 4], [1, 5], [4], [4, 5]]
}

test "quiet hours can call for more rounds, or leave no time for any" {
  expect list(
    Rules { ..whole_day(720, 1), quiet: QuietHours { from: 47, until: 49 } },
    9,
  ) fails :needs_rounds(2)
  expect list(
    Rules { ..whole_day(1440, 95), quiet: QuietHours { from: 0, until: 96 } },
    9,
  ) fails :quiet_all_night
  expect list(Rules { ..whole_day(1440, 95), quiet: QuietHours { from: 0, until: 95 } }, 1)
    == [[95]]
}

test "rounds that would leave the next one due in the quiet hours are no dead end" {
  rules = Rules { ..whole_day(30, 48), quiet: QuietHours { from: 93, until: 95 } }
  expect list(rules, 47).size == 47
}

// Tries every set of rounds.
fn plain_list(rules: Rules) -> List<List<Size>> {
  var sets: List<List<Size>> = [[]]
  for offset in 1..rules.quarters {
    if rules.quiet is some(hours) and hours.from < offset < hours.until { continue }
    sets = sets + sets.map(rounds => rounds + [offset])
  }

  sets
    .filter(rounds => {
      var since = 0
      for until in rounds + [rules.quarters] {
        if (until - since) * 15 > rules.limit { return false }
        since = until
      }

      1 <= rounds.size <= rules.most_rounds and rules.keep.all(kept => rounds.has(kept))
    })
    .sorted()
}

fn draw_rules(edit rng: random.Rng) -> Rules {
  quarters = 2 + rng.below(11)
  Rules {
    quarters,
    limit: 15 + rng.below(15 * quarters),
    most_rounds: 1 + rng.below(quarters),
    keep: List.filled_by(rng.below(4), _ => 1 + rng.below(quarters - 1)),
  }
}

fn expect_plain_list(rules: Rules) {
  expected = plain_list(rules)
  if expected.is_empty() {
    match plain_list(Rules { ..rules, most_rounds: 95 }).map(rounds => rounds.size).min() {
      some(fewest) => expect list(rules, 9999) fails :needs_rounds(needed) and needed == fewest
      none => expect list(rules, 9999) fails :quiet_all_night
    }
  } else {
    expect list(rules, expected.size) == expected
    expect list(rules, expected.size - 1) fails :too_many_plans
  }
}

test "the plans are those found by trying every set, if there's room for all" (seed: u64) {
  var rng = random.new(seed)
  expect_plain_list(draw_rules(edit rng))
}

test "so are the plans with quiet hours" (seed: u64) {
  var rng = random.new(seed)
  rules = draw_rules(edit rng)
  from = rng.below(rules.quarters)
  until = from + 1 + rng.below(min(rules.limit / 15, rules.quarters - from))
  keep = rules.keep.filter(kept => not (from < kept < until))
  expect_plain_list(Rules { ..rules, keep, quiet: QuietHours { from, until } })
}
