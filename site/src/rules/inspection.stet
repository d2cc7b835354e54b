// The baker's check of a model. A wrong one is answered with a batch that shows it to be wrong.
import ./blueprint { Blueprint }
import ./notes { batch_size, first_disagreement, observe }
import ./oven { Move, Outcome, spell }
import ./rulebook { State }

// The first two batches give short answers to plain mistakes. The other three came from a random
// search, and between them tell any two ovens apart, which a test checks for every pair.
const trials: List<List<Move>> = [
  spell("LLLLL RRRRR P V P V P V P"),
  spell("RR VV P LL V P V PP V P"),
  spell("VLLLRRLLVRLLRRLVRLRRVVVPVVPPPPLVPPVV"),
  spell("LLRVLRLRPVLLRVVRLLRRPPVPVVPVPPVVLPPP"),
  spell("VPLLVRPLVVRRVRLVLRLPPPPPVRLPPVPVLPVR"),
]

// By the rulebook, the true oven does something in this batch that the model wouldn't.
pub spec fn shows_up(truth: Blueprint, model: Blueprint, moves: [Move]) -> Bool {
  any index, move in moves {
    real = State { blueprint: truth, batch_size }.after_all(moves[..index])
    modeled = State { blueprint: model, batch_size }.after_all(moves[..index])
    any outcome: Outcome {
      real.shows(move, outcome) and not modeled.shows(move, outcome)
    }
  }
}

fn tells_apart(truth: Blueprint, model: Blueprint, moves: [Move]) -> Bool {
  claim if result { shows_up(truth, model, moves) }

  first_disagreement(model, observe(truth, moves)) is not none
}

// Returns a short batch on which the two ovens differ, or none if they're the same oven.
pub fn counterexample(truth: Blueprint, model: Blueprint) -> List<Move>? {
  claim if result is some(moves) { shows_up(truth, model, moves) }

  trials.filter_map(trial => shorten(truth, model, trial)).min_by(moves => moves.size)
}

// Drops moves for as long as the rest still tell the ovens apart. Returns none if they never did.
fn shorten(truth: Blueprint, model: Blueprint, trial: [Move]) -> List<Move>? {
  claim if result is some(moves) { shows_up(truth, model, moves) }

  disagreement = try first_disagreement(model, observe(truth, trial))
  var moves = trial[..disagreement.index + 1].list()
  while cuts(moves).first_where(cut => tells_apart(truth, model, cut)) is some(shorter) {
    invariant shows_up(truth, model, moves)

    moves = shorter
  }

  moves
}

// The ways to leave out one move, or two in a row. Two pulls of the lever often cancel out.
fn cuts(moves: [Move]) -> List<List<Move>> {
  var found = List<List<Move>>()
  for width in [2, 1] {
    for start in 0..=moves.size - width { found.push(moves[..start] + moves[start + width..]) }
  }

  found
}
