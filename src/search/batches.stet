// Finds the winner for two physicians, without scoring every entrant with every handover.
part of search

// Some of the entrants, by their positions, to be scored side by side with one handover.
data Batch { ceiling: Ceiling, from: Size, until: Size } where from < until

const first_batch_size = 16

// The highest ceiling comes first, and where ceilings tie, the first entrants do. Batches double in
// size, so that an early winner is found soon, and a long search seldom leaves a core waiting.
fn batches_by_promise(ceilings: [Ceiling], entrant_count: Size) -> List<Batch> {
  claim every batch in result { ceilings.has(batch.ceiling) and batch.until <= entrant_count }
  claim every ceiling in ceilings { cover(result, ceiling.handover, entrant_count) }

  var batches = List<Batch>(), from = 0
  while from < entrant_count {
    // Each entrant so far is in a batch with every handover.
    invariant every ceiling in ceilings { cover(batches, ceiling.handover, from) }

    until = min(2 * from + first_batch_size, entrant_count)
    batches.append(ceilings.map(ceiling => Batch { ceiling, from, until }))
    from = until
  }

  batches.sort_with((one, other) => one.ceiling.fairness.compare(other.ceiling.fairness) > 0)
  batches
}

// A plan's best score is at its fairest handover, so the best score of all is the winner's. A plan
// needn't be scored with a handover if it would lose even at that handover's ceiling. That spares
// the most work when the entrants are in the order in which they'd win a tie.
fn best_for_two(question: Question, entrants: [Entrant]) -> Score {
  proved require suit_night(entrants, question)
  claim result.is_scored_with_some_handover(question, entrants)
  claim every other in question.handovers {
    result.is_unbeaten_among(question, entrants, :handover(other))
  }

  batches = batches_by_promise(find_ceilings(question), entrants.size)

  // Until there's a best score, there's nothing to lose to, so the first batch is scored in full.
  first = batches[0]
  var best =
    best_with(question, entrants[first.from..first.until], :handover(first.ceiling.handover))
  for position in 1..batches.size {
    invariant every done in batches[..position] {
      best.is_unbeaten_in_batch(question, entrants, done)
    }

    spec before = best
    best = best.after_batch(question, entrants, batches[position])
    prove every done in batches[..position] {
      best.is_unbeaten_in_batch(question, entrants, done)
    } by {
      better_score_is_unbeaten_too(best, before, question, entrants, done)
    }
  }

  prove every other in question.handovers {
    best.is_unbeaten_among(question, entrants, :handover(other))
  } by {
    batches_cover(best, question, entrants, batches, other)
  }

  best
}

fn Score.after_batch(take self, question: Question, entrants: [Entrant], batch: Batch) -> Score {
  proved require suit_night(entrants, question)
    and @is_scored_with_some_handover(question, entrants)
  proved require batch.until <= entrants.size
    and batch.ceiling.bounds_every_plan(question)
    and question.handovers.has(batch.ceiling.handover)
  claim result.is_scored_with_some_handover(question, entrants)
    and not @merit().outranks(result.merit())
  claim result.is_unbeaten_in_batch(question, entrants, batch)

  Batch { ceiling, from, until } = batch
  hopeful = entrants[from..until].filter(entrant => @loses_to(entrant, ceiling.fairness))
  if hopeful.is_empty() { return self }

  rival = best_with(question, hopeful, :handover(ceiling.handover))
  if @loses_to(rival.entrant, rival.fairness) { rival } else { self }
}
