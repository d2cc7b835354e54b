// Why the search counts each answer rightly, and never misses a shorter experiment, though it
// passes over attempts that aren't moves.
part of experiment

spec fn states(ovens: [Oven]) -> [State] { ovens.map(oven => oven.state()) }

spec fn each_after(starts: [State], move: Move) -> [State] {
  starts.map(start => start.after(move))
}

spec fn are_answers(outcomes: [Outcome], starts: [State], move: Move) -> Bool {
  outcomes.size == starts.size and every index in 0..starts.size {
    outcomes[index].is_move() == starts[index].allows(move) and every outcome: Outcome {
      starts[index].shows(move, outcome) == (outcome == outcomes[index])
    }
  }
}

spec fn is_sound(found: Experiment, starts: [State], limit: Int) -> Bool {
  not found.starts_batch
    and 1 <= found.moves.size <= limit
    and foretells(found.forecast, starts, found.moves)
}

// The most moves that an experiment could have, and be shorter than the best so far.
spec fn longest_rival(best: Experiment?, limit: Int) -> Int {
  if best is some(found) { found.moves.size - 1 } else { limit }
}

// There's no need to look further at what begins with this move and has up to `longest` in all.
spec fn is_exhausted(starts: [State], move: Move, longest: Int) -> Bool {
  longest <= 0
    or (end_alike(starts, [move])
      and (each_after(starts, move) == starts or takes_at_least(each_after(starts, move), longest)))
}

proof fn ends_the_same(start: State, move: Move, rest: [Move]) {
  require rest.size > 0
  claim every outcome: Outcome {
    ends_in(start, [move] + rest, outcome) == ends_in(start.after(move), rest, outcome)
  }

  in_two_parts(start, [move], rest[..rest.size - 1])
}

proof fn all_end_the_same(starts: [State], move: Move, rest: [Move]) {
  require rest.size > 0
  claim end_alike(starts, [move] + rest) == end_alike(each_after(starts, move), rest)
  claim every forecast: List<Answer> {
    if foretells(forecast, each_after(starts, move), rest) {
      foretells(forecast, starts, [move] + rest)
    }
  }

  prove every start in starts {
    every outcome: Outcome {
      ends_in(start, [move] + rest, outcome) == ends_in(start.after(move), rest, outcome)
    }
  } by {
    ends_the_same(start, move, rest)
  }
}

proof fn nothing_shorter(starts: [State], longest: Int) {
  require every move: Move { is_exhausted(starts, move, longest) }
  claim takes_at_least(starts, longest + 1)

  prove every moves: List<Move> {
    if moves.size <= longest { end_alike(starts, moves) }
  } by {
    falls_short(starts, moves, longest)
  }
}

// By induction on the moves, since a first one that disturbs nothing can be left off.
proof fn falls_short(starts: [State], moves: [Move], longest: Int) {
  require moves.size <= longest
  require every move: Move { is_exhausted(starts, move, longest) }
  claim end_alike(starts, moves)

  if moves.size > 1 {
    falls_short(starts, moves[1..], longest)
    all_end_the_same(starts, moves[0], moves[1..])
  }
}

proof fn tally_foretells(forecast: [Answer], outcomes: [Outcome], starts: [State], move: Move) {
  require are_answers(outcomes, starts, move)
  require any outcome in outcomes { outcome != outcomes[0] }
  require every outcome in outcomes {
    any answer in forecast { answer.outcome == outcome }
  }

  require every answer in forecast {
    outcomes.has(answer.outcome)
      and answer.count == outcomes.count(other => other == answer.outcome)
  }

  claim foretells(forecast, starts, [move])

  prove every answer in forecast {
    outcomes.count(other => other == answer.outcome)
      == starts.count(start => ends_in(start, [move], answer.outcome))
  } by {
    counts_agree(outcomes, starts, move, answer.outcome)
  }
}

proof fn counts_agree(outcomes: [Outcome], starts: [State], move: Move, outcome: Outcome) {
  require are_answers(outcomes, starts, move)
  claim outcomes.count(other => other == outcome)
    == starts.count(start => ends_in(start, [move], outcome))

  if starts.size > 0 {
    counts_agree(outcomes[..starts.size - 1], starts[..starts.size - 1], move, outcome)
  }
}
