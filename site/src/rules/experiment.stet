// Finds the shortest experiment that tells some of the suspects apart. Nothing here is given the
// hidden oven, so nothing here can give it away.
import ./blueprint { Blueprint }
import ./notes { Note, batch_size, explains, explains_all, observe, state_after, suspects_among }
import ./oven { Move, Outcome, Oven, replay }
import ./rulebook { State, in_two_parts }

part proofs/experiment
part proofs/forecast

// Something that the last step could do, and how many suspects would do it.
pub data Answer { outcome: Outcome, count: Int }

// The suspects all answer alike until the last move. The forecast has their answers to that one.
pub data Experiment { starts_batch: Bool = false, moves: List<Move>, forecast: List<Answer> }

pub type Step = press(Move) | new_batch

pub fn Experiment.steps(self) -> List<Step> {
  presses = @moves.map(move => Step.press(move))
  if @starts_batch { [Step.new_batch] + presses } else { presses }
}

// How each suspect would stand after these attempts, starting from empty.
spec fn standing_after(suspects: [Blueprint], made: [Move]) -> [State] {
  suspects.map(blueprint => State { blueprint, batch_size }.after_all(made))
}

// By the rulebook, an oven that starts like this answers the last of these moves in this way.
spec fn ends_in(start: State, moves: [Move], outcome: Outcome) -> Bool {
  moves.size > 0 and start.after_all(moves[..moves.size - 1]).shows(moves[moves.size - 1], outcome)
}

spec fn end_alike(starts: [State], moves: [Move]) -> Bool {
  every outcome: Outcome {
    (every start in starts { ends_in(start, moves, outcome) })
      or every start in starts { not ends_in(start, moves, outcome) }
  }
}

// No fewer moves than this tell any of the ovens from another.
spec fn takes_at_least(starts: [State], count: Int) -> Bool {
  every moves: List<Move> { moves.size >= count or end_alike(starts, moves) }
}

// Every oven's answer is listed with its exact count, and no answer is given by all or by none.
spec fn foretells(forecast: [Answer], starts: [State], moves: [Move]) -> Bool {
  (every start in starts {
    any answer in forecast { ends_in(start, moves, answer.outcome) }
  })
    and every answer in forecast {
      answer.count == starts.count(start => ends_in(start, moves, answer.outcome))
        and 0 < answer.count < starts.size
    }
}

// Fewer steps come first, and then a more even split.
fn Experiment.is_better_than(self, other: Experiment) -> Bool {
  steps = Int(@starts_batch) + @moves.size
  other_steps = Int(other.starts_batch) + other.moves.size
  steps < other_steps or (steps == other_steps and @forecast[0].count < other.forecast[0].count)
}

// A tie goes to the first.
fn better(take first: Experiment?, take second: Experiment?) -> Experiment? {
  earlier = first else return second
  if second is some(later) and later.is_better_than(earlier) { later } else { earlier }
}

// Counts each outcome, and puts the commonest first.
fn tally(outcomes: [Outcome]) -> List<Answer> {
  claim every outcome in outcomes {
    any answer in result { answer.outcome == outcome }
  }

  claim every answer in result {
    outcomes.has(answer.outcome)
      and answer.count == outcomes.count(other => other == answer.outcome)
  }

  claim every later in 1..result.size { result[later - 1].count >= result[later].count }

  var answers = List<Answer>()
  for outcome in outcomes {
    if answers.any(answer => answer.outcome == outcome) { continue }
    answers.push(Answer { outcome, count: outcomes.count(other => other == outcome) })
  }

  answers.sorted_by(answer => (-answer.count, place_among_equals(answer.outcome)))
}

// Loaves that come out go alphabetically, and an attempt that isn't a move goes last.
fn place_among_equals(outcome: Outcome) -> Int {
  if outcome is :pulled(mark, _) { mark } else if outcome.is_move() { 0 } else { batch_size }
}

fn play_each(edit ovens: List<Oven>, move: Move) -> List<Outcome> {
  spec starts = states(old ovens)
  claim states(ovens) == each_after(starts, move)
  claim are_answers(result, starts, move)

  var outcomes = List<Outcome>()
  for edit oven in ovens { outcomes.push(oven.play(move)) }
  outcomes
}

// The best experiment on these ovens that has at most `limit` moves.
fn best_within(ovens: [Oven], limit: Int) -> Experiment? {
  spec starts = states(ovens)
  claim if result is some(found) { is_sound(found, starts, limit) }
  claim takes_at_least(starts, result?.moves.size else limit + 1)

  if limit <= 0 { return none }
  var best: Experiment? = none
  for tried, move in Move.all {
    invariant if best is some(found) { is_sound(found, starts, limit) }
    invariant every earlier in Move.all[..tried] {
      is_exhausted(starts, earlier, longest_rival(best, limit))
    }

    var after = ovens.list()
    outcomes = play_each(edit after, move)
    if outcomes.any(outcome => outcome != outcomes[0]) {
      forecast = tally(outcomes)
      proof tally_foretells(forecast, outcomes, starts, move)
      best = better(best, Experiment { moves: [move], forecast })
    } else if outcomes[0].is_move() and best_within(after, limit - 1) is some(rest) {
      // An attempt that isn't a move disturbs nothing, so it's only ever of use as the last step.
      proof all_end_the_same(starts, move, rest.moves)
      best = better(best, Experiment { ..rest, moves: [move] + rest.moves })
    }
  }

  proof nothing_shorter(starts, longest_rival(best, limit))
  best
}

// `made` has the attempts of the batch that's under way. Returns none if there's nothing to find
// out. The search ends because no two ovens behave alike, which inspection.tests checks.
pub fn best_experiment(suspects: [Blueprint], made: [Move]) -> Experiment? {
  spec as_they_stand = standing_after(suspects, made)
  spec as_new = standing_after(suspects, [])
  claim (result is none) == every a in suspects {
    every b in suspects { a == b }
  }

  // The forecast is exact, and whichever answer comes, some suspect is ruled out.
  claim if result is some(found) {
    foretells(found.forecast, if found.starts_batch { as_new } else { as_they_stand }, found.moves)
  }

  // No fewer steps would do, with or without a new batch. So the earlier steps are answered alike.
  claim if result is some(found) {
    steps = Int(found.starts_batch) + found.moves.size
    takes_at_least(as_they_stand, steps) and takes_at_least(as_new, steps - 1)
  }

  if suspects.all(suspect => suspect == suspects[0]) { return none }
  standing = suspects.map(suspect => replay(suspect, batch_size, made))
  emptied = suspects.map(suspect => Oven(suspect, batch_size))
  var limit = 1
  loop {
    invariant takes_at_least(as_they_stand, limit) and takes_at_least(as_new, limit - 1)

    afresh =
      best_within(emptied, limit - 1).map(found => Experiment { ..found, starts_batch: true })
    if better(best_within(standing, limit), afresh) is some(best) { return best }
    limit += 1
  }
}

// Whichever suspect is behind the wall, taking the steps lowers the notebook's count, to just what
// was forecast for its answer. `written` has the notes on the batch that's under way.
pub fn forecast_comes_true(
  candidates: [Blueprint],
  truth: Blueprint,
  finished: [List<Note>],
  written: List<Note>,
) -> ProofOnly<Bool> {
  claim result

  suspects = suspects_among(candidates, finished + [written])
  if not suspects.has(truth) { return proof_only(true) }
  found = best_experiment(suspects, written.map(note => note.move)) else return proof_only(true)
  kept = if found.starts_batch { written[..0] } else { written[..] }
  after = observe(truth, kept.map(note => note.move) + found.moves[..])
  batches = if found.starts_batch { finished + [written, after] } else { finished + [after] }
  real = Answer {
    outcome: after[after.size - 1].outcome,
    count: suspects_among(candidates, batches).size,
  }

  prove every suspect in suspects { explains(suspect, kept) }
  proof notes_only_grow(truth, kept, found.moves, after)
  proof only_suspects_are_left(candidates, finished + [written], after, batches)
  proof last_note_decides(suspects, truth, kept, found.moves, after)
  prove real.count == suspects.count(suspect => explains(suspect, after))
  prove foretells(
    found.forecast,
    standing_after(suspects, kept.map(note => note.move)),
    found.moves,
  )
  proof fitting_are_counted(suspects, kept, found.moves, after, real.outcome)
  prove ends_in(state_after(truth, kept), found.moves, real.outcome)
  proof real_answer_is_listed(found.forecast, suspects, truth, kept, found.moves, real)
  proof_only(real.count < suspects.size and found.forecast.has(real))
}
