// A slow model for tests, which calls none of the program's code. It lists every night that could
// happen, and plays each one out minute by minute.

// A chance, in thirds.
pub type Thirds = Int where 0 <= it <= 3
pub type CallTime = Int where 1 <= it <= 50
pub type Pause = Int where 0 <= it <= 35

pub data Quarter { urgent: Thirds, routine: Thirds, has_round: Bool }

pub data Ward {
  quarters: List<Quarter>,
  holds_calls: Bool,
  quiet: (Int, Int)? = none,  // FROM and TO, in quarter hours from the start of the night
  urgent_minutes: Int,
  routine_minutes: Int,
  settle_minutes: Int,
  briefing_minutes: Int,
}

// A call may come in only these few quarter hours, so that even a long night can be listed.
pub data Sketch {
  size: NightSize,
  busy: [(u8, Thirds, Thirds); 4],
  rounds: List<u8>,
  holds_calls: Bool,
  urgent_minutes: CallTime,
  routine_minutes: CallTime,
  settle_minutes: Pause,
  briefing_minutes: Pause,
}

pub type NightSize = Int where 2 <= it <= 14

pub fn Sketch.ward(self) -> Ward {
  var quarters = List.filled(@size, Quarter { urgent: 0, routine: 0, has_round: false })
  for (position, urgent, routine) in @busy {
    quarters[Int(position) % @size] = Quarter { urgent, routine, has_round: false }
  }

  for position in @rounds.first_items(4) { quarters[Int(position) % @size].has_round = true }
  Ward {
    quarters,
    holds_calls: @holds_calls,
    urgent_minutes: @urgent_minutes,
    routine_minutes: @routine_minutes,
    settle_minutes: @settle_minutes,
    briefing_minutes: @briefing_minutes,
  }
}

// A handover is given in quarter hours from the start of the night.
pub type Physician = alone | first(Int) | second(Int)

pub data Odds { ways_by_quarters: List<Int>, out_of: Int }

pub fn Odds.at_least(self, quarters: Int) -> Int { @ways_by_quarters[quarters..].sum() }

pub fn Odds.chance_of_at_least(self, quarters: Int) -> Text {
  fraction(@at_least(quarters), @out_of)
}

pub fn Odds.chance_of_exactly(self, quarters: Int) -> Text {
  fraction(@ways_by_quarters[quarters], @out_of)
}

pub fn fraction(count: Int, out_of: Int) -> Text {
  common = count.gcd(out_of)
  if common == out_of { "{count / common}" } else { "{count / common}/{out_of / common}" }
}

pub fn percentage(ways: Int, out_of: Int) -> Text {
  hundredths = (ways * 20_000 + out_of) / (2 * out_of)
  if hundredths == 0 and ways > 0 { return "<0.01%" }
  if hundredths == 10_000 and ways < out_of { return ">99.99%" }
  "{hundredths / 100}.{(hundredths % 100).zero_pad(2)}%"
}

pub fn one_decimal(count: Int, out_of: Int) -> Text {
  tenths = (20 * count + out_of) / (2 * out_of)
  "{tenths / 10}.{tenths % 10}"
}

data Call { minute: Int, is_urgent: Bool }
data History { calls: List<Call>, ways: Int }

pub fn Ward.odds(self, physician: Physician) -> Odds {
  var ways_by_quarters = List.filled(@quarters.size + 1, 0)
  for history in @histories() {
    ways_by_quarters[@longest_sleep_minutes(history.calls, physician) / 15] += history.ways
  }

  Odds { out_of: ways_by_quarters.sum(), ways_by_quarters }
}

fn Ward.histories(self) -> List<History> {
  var histories: List<History> = [History { calls: [], ways: 1 }]
  for index, quarter in @quarters {
    for (thirds, is_urgent) in [(quarter.urgent, true), (quarter.routine, false)] {
      if thirds == 0 { continue }
      var longer = List<History>()
      for history in histories {
        calls = history.calls + [Call { minute: index * 15, is_urgent }]
        if thirds == 3 {
          longer.push(History { ..history, calls })
        } else {
          longer.push(History { calls, ways: history.ways * thirds })
          longer.push(History { ..history, ways: history.ways * (3 - thirds) })
        }
      }

      histories = longer
    }
  }

  histories
}

fn Ward.put_through_at(self, call: Call) -> Int {
  if call.is_urgent { return call.minute }
  if not @holds_calls {
    (from, to) = @quiet else return call.minute
    return if from * 15 <= call.minute < to * 15 { to * 15 } else { call.minute }
  }

  for index, quarter in @quarters {
    if quarter.has_round and index * 15 > call.minute { return index * 15 }
  }

  @quarters.size * 15
}

// The minutes that a routine call would wait, if it came in this quarter hour.
pub fn Ward.wait_minutes(self, offset: Int) -> Int {
  @put_through_at(Call { minute: offset * 15, is_urgent: false }) - offset * 15
}

// The routine calls to expect at the night's end are the first of these divided by the second.
pub fn Ward.calls_left(self) -> (Int, Int) {
  var calls = 0, out_of = 0
  for history in @histories() {
    calls += history.ways
      * history.calls.count(call => @put_through_at(call) == @quarters.size * 15)
    out_of += history.ways
  }

  (calls, out_of)
}

fn Ward.longest_sleep_minutes(self, calls: [Call], physician: Physician) -> Int {
  end = @quarters.size * 15
  var new_work = List.filled(end + 1, 0)
  if physician is :first(handover) | :second(handover) {
    new_work[handover * 15] += @briefing_minutes
  }

  for call in calls {
    minute = @put_through_at(call)
    is_theirs = match physician {
      :alone => true
      :first(handover) => minute < handover * 15
      :second(handover) => minute >= handover * 15
    }

    if is_theirs {
      new_work[minute] += if call.is_urgent { @urgent_minutes } else { @routine_minutes }
    }
  }

  var backlog = 0, lying_awake = 0, asleep = 0, longest = 0
  for minute in 0..end {
    backlog += new_work[minute]
    if backlog > 0 {
      backlog -= 1
      lying_awake = @settle_minutes
      asleep = 0
    } else if lying_awake > 0 {
      lying_awake -= 1
    } else {
      asleep += 1
      longest = max(longest, asleep)
    }
  }

  longest
}
