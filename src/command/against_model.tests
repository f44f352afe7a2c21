// Compares each line that the command prints with the model's, which plays out every night.
import random
import server/scenarios { run_command }
import ../model { Quarter, Thirds, Ward }
import ../model_command { Request }
import ./harness { cells, refusal, with_tool }

fn expect_same_as_model(request: Request) {
  arguments = request.arguments()
  result = run_command(arguments, input: request.forecast())

  // The arguments are on both sides so that a failure shows them.
  if request.refusal() is some(message) {
    expect (arguments, result) == (arguments, refusal(2, message))
  } else if request.has_no_plan() {
    expect (arguments, result.exit_code, result.stdout) == (arguments, 2, "")
    expect result.stderr.starts_with("unbroken: no plan ")
  } else {
    expect (arguments, result.exit_code, result.stderr) == (arguments, 0, "")
    expect (arguments, result.stdout.lines().map(line => cells(line)))
      == (arguments, request.report())
  }
}

fn ward_of(size: Size, chances_at: fn(Int) -> (Thirds, Thirds)) -> Ward {
  Ward {
    quarters: List.filled_by(size, offset => {
      (urgent, routine) = chances_at(offset)
      Quarter { urgent, routine, has_round: false }
    }),
    holds_calls: false,
    urgent_minutes: 11,
    routine_minutes: 4,
    settle_minutes: 3,
    briefing_minutes: 0,
  }
}

test "a random night's report matches the model's" (seed: u64) with scenarios {
  set_time_limit(120s)
  var rng = random.new(seed)
  with_tool(() => {
    for _ in 0..4 { expect_same_as_model(model_command.draw(edit rng)) }
  })
}

test "the report matches the model's when a call, settling or the briefing takes hours" (seed: u64)
    with scenarios {
  set_time_limit(120s)
  var rng = random.new(seed)
  request = model_command.draw(edit rng)
  minutes = 1 + rng.below([240, 1440][rng.below(2)])
  with_tool(() => {
    for ward in [
      Ward { ..request.ward, urgent_minutes: minutes },
      Ward { ..request.ward, routine_minutes: minutes },
      Ward { ..request.ward, settle_minutes: minutes },
      Ward { ..request.ward, briefing_minutes: minutes },
    ] {
      expect_same_as_model(Request { ..request, ward })
    }
  })
}

test "the report matches the model's when every call is in doubt" with scenarios {
  set_time_limit(120s)
  ward = ward_of(6, _ => (1, 2))
  request = Request { start: 5, ward, goal: 3, limit: 45, every: [2], rounds: [[3]] }
  with_tool(() => expect_same_as_model(Request { ..request, is_exact: each(false, true) }))
}

test "the report matches the model's for a whole day, which ends when it starts" with scenarios {
  set_time_limit(120s)
  ward = ward_of(
    96,
    offset => (if offset % 30 == 7 { 1 } else { 0 }, if offset % 9 == 4 { 3 } else { 0 }),
  )
  request = Request { start: 7 * 60, ward, goal: 50, limit: 1425, every: [95], rounds: [[40, 96]] }
  with_tool(() => expect_same_as_model(request))
}

// As they come, a call in every quarter hour leaves no rest at all, and any rounds prevent that.
// Its chance is drawn to fall on either side of 1/10,000.
test "the row that's nearly as fair matches the model's" (seed: u64) with scenarios {
  set_time_limit(120s)
  var rng = random.new(seed)
  size = 9 + rng.below(3)
  ward = ward_of(size, _ => (0, [1, 1, 1, 1, 1, 2][rng.below(6)]))
  request = Request {
    start: 0,
    ward: Ward { ..ward, briefing_minutes: 1 },
    goal: 1,
    limit: 180,
    every: List.filled_by(2, _ => 1 + rng.below(4)),
    handovers: [[size - 1]],
  }

  with_tool(() => expect_same_as_model(request))
}

test "a random search matches the model's, which tries every set of rounds" (seed: u64)
    with scenarios {
  set_time_limit(120s)
  var rng = random.new(seed)
  with_tool(() => {
    for _ in 0..4 { expect_same_as_model(model_command.draw_search(edit rng)) }
  })
}

test "random reports and searches with quiet hours match the model's" (seed: u64) with scenarios {
  set_time_limit(120s)
  var rng = random.new(seed)
  with_tool(() => {
    for _ in 0..2 {
      for request in [model_command.draw(edit rng), model_command.draw_search(edit rng)] {
        expect_same_as_model(model_command.with_quiet_hours(edit rng, request))
      }
    }
  })
}

test "a whole day's quiet hours may begin at its start, and last until its end" with scenarios {
  set_time_limit(120s)
  day = ward_of(
    96,
    offset => (if offset == 50 { 1 } else { 0 }, if offset % 19 == 0 { 3 } else { 0 }),
  )
  request = Request {
    start: 7 * 60,
    ward: Ward { ..day, quiet: each((0, 96), (0, 30), (70, 96)) },
    goal: 50,
    limit: 1440,
    every: [12],
    rounds: [[96]],
    handovers: [[20, 48, 80]],
  }

  with_tool(() => expect_same_as_model(request))
}
