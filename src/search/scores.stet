// Scores entrants for one physician, or for two with a given handover.
part of search

// One physician takes the whole night, or two hand over at this offset.
pub type Staffing = alone | handover(Size)

// A physician who is alone counts as both the worse-off one and the other.
fn fairness_with(question: Question, plan: Plan, staffing: Staffing) -> Fairness {
  claim (result.worse_off.value(), result.better_off.value())
    == ways_for_each(question, plan, staffing)

  whole = question.shift(plan)
  match staffing {
    :handover(offset) => split_at(whole, offset, question.goal).fairness()
    :alone => {
      ways = odds.chance_of_rest(whole, question.goal).ways
      Fairness { worse_off: ways, better_off: ways }
    }
  }
}

data Score { entrant: Entrant, fairness: Fairness }

// Whether this entrant would win, if it were this fair.
fn Score.loses_to(self, entrant: Entrant, fairness: Fairness) -> Bool {
  claim result == Score { entrant, fairness }.merit().outranks(@merit())

  entrant.beats(fairness, @entrant, @fairness)
}

fn best_with(question: Question, entrants: [Entrant], staffing: Staffing) -> Score {
  require not entrants.is_empty()
  claim result.is_scored_with(question, entrants, staffing)
  claim result.is_unbeaten_among(question, entrants, staffing)

  results = parallel.map(entrants, entrant => fairness_with(question, entrant.plan, staffing))
  scores =
    List.filled_by(entrants.size, at => Score { entrant: entrants[at], fairness: results[at] })

  var best = 0
  for position, score in scores {
    invariant every earlier in scores[..position] {
      not earlier.merit().outranks(scores[best].merit())
    }

    if scores[best].loses_to(score.entrant, score.fairness) { best = position }
  }

  prove every position, entrant in entrants {
    scores[position].merit() == entrant.merit_with(question, staffing)
  }

  scores[best]
}
