// Finds the shortest experiment that tells some of the suspects apart. Nothing here is given the
// hidden oven, so nothing here can give it away.
import ./blueprint { Blueprint }
import ./notes { batch_size }
import ./oven { Move, Outcome, Oven, replay }

// Something that the last step could do, and how many suspects would do it.
pub data Answer { outcome: Outcome, count: Int }

// The suspects all answer alike until the last move. The forecast has their answers to that one.
pub data Experiment { starts_batch: Bool = false, moves: List<Move>, forecast: List<Answer> }

pub type Step = press(Move) | new_batch

pub fn Experiment.steps(self) -> List<Step> {
  presses = @moves.map(move => Step.press(move))
  if @starts_batch { [Step.new_batch] + presses } else { presses }
}

// Fewer steps come first, and then a more even split.
fn Experiment.is_better_than(self, other: Experiment) -> Bool {
  steps = Int(@starts_batch) + @moves.size
  other_steps = Int(other.starts_batch) + other.moves.size
  steps < other_steps or (steps == other_steps and @forecast[0].count < other.forecast[0].count)
}

// A tie goes to the first.
fn better(take first: Experiment?, take second: Experiment?) -> Experiment? {
  earlier = first else return second
  if second is some(later) and later.is_better_than(earlier) { later } else { earlier }
}

// Counts each outcome, and puts the commonest first.
fn tally(outcomes: [Outcome]) -> List<Answer> {
  var answers = List<Answer>()
  for outcome in outcomes {
    if answers.any(answer => answer.outcome == outcome) { continue }
    answers.push(Answer { outcome, count: outcomes.count(other => other == outcome) })
  }

  answers.sorted_by(answer => (-answer.count, place_among_equals(answer.outcome)))
}

// Loaves that come out go alphabetically, and an attempt that isn't a move goes last.
fn place_among_equals(outcome: Outcome) -> Int {
  if outcome is :pulled(mark, _) { mark } else if outcome.is_move() { 0 } else { batch_size }
}

// The best experiment on these ovens that has at most `limit` moves.
fn best_within(ovens: [Oven], limit: Int) -> Experiment? {
  if limit <= 0 { return none }
  var best: Experiment? = none
  for move in Move.all {
    var after = ovens.list(), outcomes = List<Outcome>()
    for edit oven in after { outcomes.push(oven.play(move)) }
    if outcomes.any(outcome => outcome != outcomes[0]) {
      best = better(best, Experiment { moves: [move], forecast: tally(outcomes) })
    } else if outcomes[0].is_move() and best_within(after, limit - 1) is some(rest) {
      // An attempt that isn't a move disturbs nothing, so it's only ever of use as the last step.
      best = better(best, Experiment { ..rest, moves: [move] + rest.moves })
    }
  }

  best
}

// `made` has the attempts of the batch that's under way. Returns none if there's nothing to find
// out. The search ends because no two ovens behave alike, which inspection.tests checks.
pub fn best_experiment(suspects: [Blueprint], made: [Move]) -> Experiment? {
  if suspects.all(suspect => suspect == suspects[0]) { return none }
  standing = suspects.map(suspect => replay(suspect, batch_size, made))
  emptied = suspects.map(suspect => Oven(suspect, batch_size))
  var limit = 1
  loop {
    afresh =
      best_within(emptied, limit - 1).map(found => Experiment { ..found, starts_batch: true })
    if better(best_within(standing, limit), afresh) is some(best) { return best }
    limit += 1
  }
}
