// The baker's check of a model. A wrong one is answered with a batch that shows it to be wrong.
import ./blueprint { Blueprint }
import ./notes { first_disagreement, observe }
import ./oven { Move, spell }

// The first two batches give short answers to plain mistakes. The other three came from a random
// search, and between them tell any two ovens apart, which a test checks for every pair.
const trials: List<List<Move>> = [
  spell("LLLLL RRRRR P V P V P V P"),
  spell("RR VV P LL V P V PP V P"),
  spell("VLLLRRLLVRLLRRLVRLRRVVVPVVPPPPLVPPVV"),
  spell("LLRVLRLRPVLLRVVRLLRRPPVPVVPVPPVVLPPP"),
  spell("VPLLVRPLVVRRVRLVLRLPPPPPVRLPPVPVLPVR"),
]

fn tells_apart(truth: Blueprint, model: Blueprint, moves: [Move]) -> Bool {
  observe(truth, moves) != observe(model, moves)
}

// Returns a short batch on which the two ovens differ, or none if they're the same oven.
pub fn counterexample(truth: Blueprint, model: Blueprint) -> List<Move>? {
  trials.filter_map(trial => shorten(truth, model, trial)).min_by(moves => moves.size)
}

// Drops moves for as long as the rest still tell the ovens apart. Returns none if they never did.
fn shorten(truth: Blueprint, model: Blueprint, trial: [Move]) -> List<Move>? {
  disagreement = try first_disagreement(model, observe(truth, trial))
  var moves = trial[..disagreement.index + 1].list()
  while cuts(moves).first_where(cut => tells_apart(truth, model, cut)) is some(shorter) {
    moves = shorter
  }

  moves
}

// The ways to leave out one move, or two in a row. Two pulls of the lever often cancel out.
fn cuts(moves: [Move]) -> List<List<Move>> {
  var found = List<List<Move>>()
  for width in [2, 1] {
    for start in 0..=moves.size - width { found.push(moves[..start] + moves[start + width..]) }
  }

  found
}
