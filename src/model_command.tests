// A model of the whole command, from its options to its report, by the rules in README.md and
// NOTES.md. Like the model of a night that it builds on, it calls none of the program's code.
import random { Rng }
import ./model { Odds, Quarter, Ward, fraction, one_decimal, percentage }

// `start` is in minutes since midnight, and `limit` in minutes. Other times and lengths are in
// quarter hours. The lists have an item for each time that their option is given.
pub data Request {
  start: Int,
  ward: Ward,
  goal: Int,
  limit: Int,
  every: List<Int> = [],
  rounds: List<List<Int>> = [],
  handovers: List<List<Int>> = [],
  search: Int? = none,
  keep: List<List<Int>> = [],
  max_average: Int? = none,
  is_exact: Bool = true,
}

fn Request.size(self) -> Int { @ward.quarters.size }

fn Request.time(self, offset: Int) -> Text {
  minutes = @start + offset * 15
  "{(minutes / 60 % 24).zero_pad(2)}:{(minutes % 60).zero_pad(2)}"
}

fn Request.times(self, offsets: [Int]) -> Text { offsets.map(offset => @time(offset)).join(",") }

fn Request.is_inside(self, offset: Int) -> Bool {
  @ward.quiet is some((from, to)) and from < offset < to
}

fn length(minutes: Int) -> Text {
  match (minutes / 60, minutes % 60) {
    (0, _) => "{minutes}m"
    (hours, 0) => "{hours}h"
    (hours, rest) => "{hours}h{rest.zero_pad(2)}"
  }
}

pub fn Request.forecast(self) -> Text {
  var text = "time,urgent,routine\n"
  for offset, quarter in @ward.quarters {
    text.add("{@time(offset)},{quarter.urgent}/3,{quarter.routine}/3\n")
  }

  text
}

pub fn Request.arguments(self) -> Text {
  var text = "- --goal {@goal * 15} --limit {@limit} --briefing {@ward.briefing_minutes}"
    + " --urgent {@ward.urgent_minutes} --routine {@ward.routine_minutes}"
    + " --settle {@ward.settle_minutes}"
  for offsets in @rounds { text.add(" --rounds {@times(offsets)}") }
  for interval in @every { text.add(" --every {interval * 15}") }
  for offsets in @handovers { text.add(" --handovers {@times(offsets)}") }
  if @ward.quiet is some((from, to)) { text.add(" --quiet {@time(from)}-{@time(to)}") }
  if @search is some(count) { text.add(" --search {count}") }
  for offsets in @keep { text.add(" --keep {@times(offsets)}") }
  if @max_average is some(minutes) { text.add(" --max-average {minutes}") }
  if @is_exact { text.add(" --exact") }
  text
}

data Plan { name: Text, ward: Ward }

fn Request.plan(self, name: Str, has_round: fn(Int) -> Bool) -> Plan {
  var ward = Ward { ..@ward, holds_calls: true }
  for offset in 0..@size() { ward.quarters[offset].has_round = has_round(offset) }
  Plan { name, ward }
}

fn Request.plan_at(self, offsets: [Int]) -> Plan {
  @plan("in rounds at {@times(offsets)}", offset => offsets.has(offset))
}

fn Request.plan_every(self, interval: Int) -> Plan {
  var offsets = List<Int>()
  for due in 0..@size() by interval {
    var offset = due
    while @is_inside(offset) { offset += 1 }
    offsets.push(offset)
  }

  @plan("in rounds every {length(interval * 15)}", offset => offsets.has(offset))
}

// The plans that are compared whatever a search finds.
fn Request.plans(self) -> List<Plan> {
  var intervals = copy @every
  has_default = @every.is_empty() and @rounds.is_empty() and @search is none and @ward.quiet is none
  if has_default and @limit >= 15 { intervals.push(@limit / 15) }

  var plans: List<Plan> = [
    Plan { name: "as they come", ward: Ward { ..@ward, holds_calls: false } },
  ]
  for interval in intervals { plans.push(@plan_every(interval)) }

  plans + @rounds.map(offsets => @plan_at(offsets))
}

// Tries every set of rounds, and keeps those that the search covers.
fn Request.searched(self, count: Int) -> List<List<Int>> {
  var sets: List<List<Int>> = [[]]
  for offset in 1..@size() {
    sets = sets + sets.filter(offsets => offsets.size < count).map(offsets => offsets + [offset])
  }

  sets.filter(offsets => {
    ward = @plan_at(offsets).ward
    waits = List.filled_by(@size(), offset => ward.wait_minutes(offset))
    has_kept = @keep.all(kept => kept.all(offset => offsets.has(offset)))
    is_quiet = not offsets.any(offset => @is_inside(offset))
    not offsets.is_empty() and waits.all(wait => wait <= @limit) and has_kept and is_quiet
  })
}

fn Request.could_win(self, count: Int) -> List<List<Int>> {
  @searched(count).filter(offsets => {
    (minutes, out_of) = @plan_at(offsets).hold()
    @max_average is not some(longest) or minutes <= longest * out_of
  })
}

// `merit` gives the ways that matter most, and then those that matter next. All of one night's
// holds are divided by the same number, so this only compares their minutes.
fn Request.winner(self, count: Int, merit: fn(Plan) -> (Int, Int)) -> Plan {
  best = @could_win(count).min_by(offsets => {
    plan = @plan_at(offsets)
    (most, next) = merit(plan)
    (-most, -next, plan.hold().0, offsets.size, copy offsets)
  })

  @plan_at(best else panic("a search with no winner is refused"))
}

// For two physicians, and then for one.
fn Request.winners(self) -> List<Plan> {
  count = @search else return []
  for_two = @winner(count, plan => {
    fairest = @fairest(@choices([plan]))
    (first, second) = (fairest.first.at_least(@goal), fairest.second.at_least(@goal))
    (min(first, second), max(first, second))
  })

  [for_two, @winner(count, plan => (plan.ward.odds(:alone).at_least(@goal), 0))]
}

pub fn Request.has_no_plan(self) -> Bool { @search is some(count) and @could_win(count).is_empty() }

// The complaint about the first plan under which a call could wait too long, or be put through
// inside the quiet hours.
pub fn Request.refusal(self) -> Text? {
  if @ward.quiet is some((from, to)) and (to - from) * 15 > @limit {
    return "no plan keeps --limit {@limit}, since --quiet {@time(from)}-{@time(to)} may hold a call"
      + " for {(to - from) * 15} minutes"
  }

  cause = if @ward.quiet is none { "" } else { "with --quiet, " }
  for plan in @plans() {
    given = @rounds.first_where(offsets => @plan_at(offsets) == plan)
    if given is some(offsets) and @round_inside("--rounds", offsets) is some(message) {
      return message
    }

    for offset in 0..@size() {
      wait = plan.ward.wait_minutes(offset)
      if wait > @limit {
        stretch = "from {@time(offset)} to {@time(offset + wait / 15)}"
        return "{cause}routine calls {plan.name} could wait {stretch}, but the limit is {length(@limit)}"
      }
    }
  }

  @round_inside("--keep", @keep.flat_map(offsets => offsets))
}

fn Request.round_inside(self, option: Str, offsets: [Int]) -> Text? {
  inside = try offsets.first_where(offset => @is_inside(offset))
  "{option}: {@time(inside)} is inside the hours given by --quiet"
}

// One handover under one plan, which is given by its position. `held` is the plan's minutes of
// hold.
data Choice { plan: Int, held: Int, handover: Int, first: Odds, second: Odds }

fn Request.choices(self, plans: [Plan]) -> List<Choice> {
  var choices = List<Choice>()
  for position, plan in plans {
    for handover in 1..@size() {
      if @handovers.is_empty() or @handovers.any(offsets => offsets.has(handover)) {
        choices.push(Choice {
          plan: position,
          held: plan.hold().0,
          handover,
          first: plan.ward.odds(:first(handover)),
          second: plan.ward.odds(:second(handover)),
        })
      }
    }
  }

  choices
}

// All of one night's odds are out of the same number, so this only compares their ways.
fn Request.fairest(self, choices: [Choice]) -> Choice {
  choices.min_by(choice => {
    (first, second) = (choice.first.at_least(@goal), choice.second.at_least(@goal))
    unevenness = (@size() - 2 * choice.handover).abs()
    (
      -min(first, second),
      -max(first, second),
      choice.held,
      choice.plan,
      unevenness,
      choice.handover,
    )
  }) else panic("every night has a handover")
}

// Of the other plans' fairest choices, the one that's nearly as fair with the shortest hold.
fn Request.nearly_as_fair(self, choices: [Choice], best: Choice) -> Choice? {
  wanted = [best.first.at_least(@goal), best.second.at_least(@goal)].sorted()
  rows = choices.chunks_by(choice => choice.plan).map(row => @fairest(row))
  close = rows.filter(row => {
    given = [row.first.at_least(@goal), row.second.at_least(@goal)].sorted()
    largest_loss = max(wanted[0] - given[0], wanted[1] - given[1])
    row.held < best.held and not (largest_loss * 10_000 >= best.first.out_of)
  })

  close.min_by(row => (row.held, row.plan))
}

fn Request.show(self, odds: Odds, ways: Int) -> Text {
  if @is_exact { fraction(ways, odds.out_of) } else { percentage(ways, odds.out_of) }
}

fn Request.chance_of_goal(self, odds: Odds) -> Text { @show(odds, odds.at_least(@goal)) }

// The average hold is the first of these numbers divided by the second.
fn Plan.hold(self) -> (Int, Int) {
  var minutes = 0, thirds = 0
  for offset, quarter in @ward.quarters {
    minutes += quarter.routine * @ward.wait_minutes(offset)
    thirds += quarter.routine
  }

  if thirds == 0 { (0, 1) } else { (minutes, thirds) }
}

fn Request.show_average(self, average: (Int, Int)) -> Text {
  (total, out_of) = average
  if @is_exact { fraction(total, out_of) } else { one_decimal(total, out_of) }
}

fn Request.row(self, choice: Choice) -> List<Text> {
  [@time(choice.handover), @chance_of_goal(choice.first), @chance_of_goal(choice.second)]
}

// The cells on each line of the report. A sentence is one cell, and a blank line has none.
pub fn Request.report(self) -> List<List<Text>> {
  winners = @winners()
  var plans = @plans()
  for winner in winners {
    if plans.all(plan => plan.name != winner.name) { plans.push(winner) }
  }

  choices = @choices(plans)
  best = @fairest(choices)
  (goal, time, name) = (length(@goal * 15), @time(best.handover), plans[best.plan].name)
  ending = match @ward.quiet {
    some((from, to)) => ", with quiet hours from {@time(from)} to {@time(to)}"
    none => ""
  }

  var lines: List<List<Text>> = [
    ["Chance of {goal} of unbroken sleep between {@time(0)} and {@time(@size())}{ending}"],
    [],
    [
      "Routine calls", "No handover", "Fairest handover", "First physician", "Second physician",
      "Average hold", "Calls left at end",
    ],
  ]
  for position, plan in plans {
    fairest = @fairest(choices.filter(choice => choice.plan == position))
    alone = @chance_of_goal(plan.ward.odds(:alone))
    (hold, left) = (@show_average(plan.hold()), @show_average(plan.ward.calls_left()))
    lines.push([plan.name, alone] + @row(fairest) + ["{hold} min", left])
  }

  if @search is some(count) {
    lines.append([
      [],
      ["Plans searched: {@searched(count).size}"],
      ["Best found for two physicians: {winners[0].name}"],
      ["Best found for one physician: {winners[1].name}"],
    ])
  }

  worse_off = @show(best.first, min(best.first.at_least(@goal), best.second.at_least(@goal)))
  lines.append([
    [],
    ["Fairest: hand over at {time}, with routine calls {name}."],
    ["The worse-off physician's chance is {worse_off}."],
  ])
  if @nearly_as_fair(choices, best) is some(other) {
    advice = "hand over at {@time(other.handover)}, with routine calls {plans[other.plan].name}"
    lines.push(["Nearly as fair, with a shorter hold: {advice}."])
  }

  lines.append([
    [],
    ["Chance of {goal} by handover time, with routine calls {name}"],
    [],
    ["Handover", "First physician", "Second physician"],
  ])
  for choice in choices.filter(choice => choice.plan == best.plan) {
    var row = @row(choice)
    if choice == best { row.push("<- fairest") }
    lines.push(row)
  }

  lines.append([
    [],
    ["Chance of each longest rest, in whole quarter hours, with the handover at {time}"],
    [],
    ["Longest rest", "First physician", "or longer", "Second physician", "or longer"],
  ])
  for rest in 0..=@size() {
    if best.first.ways_by_quarters[rest] + best.second.ways_by_quarters[rest] == 0 { continue }
    var row: List<Text> = [length(rest * 15)]
    for odds in [best.first, best.second] {
      row.append([@show(odds, odds.ways_by_quarters[rest]), @show(odds, odds.at_least(rest))])
    }

    lines.push(row)
  }

  lines
}

fn between(edit rng: Rng, low: Int, high: Int) -> Int { low + rng.below(high - low + 1) }

// Any number of calls may be certain, but few are in doubt, since each doubles the nights to list.
fn draw_ward(edit rng: Rng, most_quarters: Int, most_in_doubt: Int) -> Ward {
  size = between(edit rng, 2, most_quarters)
  (urgent_tenths, routine_tenths) = ([0, 0, 0, 2][rng.below(4)], [0, 0, 3, 10][rng.below(4)])
  var quarters = List.filled_by(size, _ => Quarter {
    urgent: if rng.below(10) < urgent_tenths { 3 } else { 0 },
    routine: if rng.below(10) < routine_tenths { 3 } else { 0 },
    has_round: false,
  })

  for _ in 0..between(edit rng, 0, most_in_doubt) {
    edit quarter = quarters[rng.below(size)]
    thirds = between(edit rng, 1, 2)
    if rng.below(3) == 0 { quarter.urgent = thirds } else { quarter.routine = thirds }
  }

  is_slow = rng.below(2) == 0
  Ward {
    quarters,
    holds_calls: false,
    urgent_minutes: between(edit rng, 1, if is_slow { 50 } else { 15 }),
    routine_minutes: between(edit rng, 1, if is_slow { 50 } else { 5 }),
    settle_minutes: between(edit rng, 0, if is_slow { 35 } else { 10 }),
    briefing_minutes: if rng.below(2) == 0 { 0 } else { between(edit rng, 1, 35) },
  }
}

// An option that's given up to twice. Its offsets are in no order, and may repeat.
fn draw_offsets(edit rng: Rng, low: Int, high: Int) -> List<List<Int>> {
  List.filled_by(max(between(edit rng, -1, 2), 0), _ => {
    List.filled_by(between(edit rng, 1, 5), _ => between(edit rng, low, high))
  })
}

pub fn draw(edit rng: Rng, most_quarters: Int = 18, most_in_doubt: Int = 8) -> Request {
  ward = draw_ward(edit rng, most_quarters, most_in_doubt)
  size = ward.quarters.size
  request = Request {
    start: if rng.below(2) == 0 { rng.below(1440) } else { 1440 - 15 * between(edit rng, 1, size) },
    ward,
    goal: between(edit rng, 1, size + 1),
    limit: rng.below(15 * size + 30),
    every: List.filled_by(max(between(edit rng, -1, 2), 0), _ => between(edit rng, 1, size + 1)),
    rounds: draw_offsets(edit rng, 0, size),
    handovers: draw_offsets(edit rng, 1, size - 1),
    is_exact: rng.below(3) > 0,
  }

  if request.every.is_empty() and request.rounds.is_empty() { return request }
  with_tight_limit(edit rng, request)
}

// The limit is mostly at the longest wait, or a minute from it.
fn with_tight_limit(edit rng: Rng, request: Request) -> Request {
  size = request.size()
  waits = request.plans().flat_map(plan => List.filled_by(size, at => plan.ward.wait_minutes(at)))
  longest = waits.max() else panic("a night has quarter hours")
  Request {
    ..request,
    limit: [longest - 1, longest, longest, longest, longest + 1, 1440][rng.below(6)],
  }
}

// The night is shorter, since the model plays it out for every plan that's searched.
pub fn draw_search(edit rng: Rng) -> Request {
  request = draw(edit rng, most_quarters: 9, most_in_doubt: 5)
  Request {
    ..request,
    search: [1, 2, 2, 3, 3, 95][rng.below(6)],
    keep: draw_offsets(edit rng, 1, request.size() - 1).map(kept => copy kept.first_items(2)),
    max_average: if rng.below(2) == 0 { none } else { 5 * between(edit rng, 0, 12) },
  }
}

// Rounds inside the quiet hours are mostly moved out, so that the request isn't just refused.
pub fn with_quiet_hours(edit rng: Rng, request: Request) -> Request {
  from = rng.below(request.size())
  to = between(edit rng, from + 1, request.size())
  var quiet = Request { ..request, ward: Ward { ..request.ward, quiet: (from, to) } }
  if rng.below(5) > 0 {
    quiet.rounds =
      request.rounds.map(given => given.map(at => if from < at < to { to } else { at }))
    quiet.keep = request.keep.filter(given => given.all(at => not (from < at < to)))
  }

  with_tight_limit(edit rng, quiet)
}
