// The lemmas for `forecast_comes_true`: why taking an experiment's steps leaves just as many
// suspects as were forecast for the real answer.
part of experiment

// The suspects answer alike until the last move, so only its note can rule one out.
proof fn last_note_decides(
  suspects: [Blueprint],
  truth: Blueprint,
  kept: [Note],
  moves: [Move],
  after: [Note],
) {
  spec made = kept.map(note => note.move)
  spec starts = standing_after(suspects, made)

  require suspects.has(truth), moves.size > 0, takes_at_least(starts, moves.size)
  require every suspect in suspects { explains(suspect, kept) }
  require after.map(note => note.move) == made + moves, explains(truth, after)

  claim every suspect in suspects {
    explains(suspect, after)
      == ends_in(state_after(suspect, kept), moves, after[after.size - 1].outcome)
  }

  prove every suspect in suspects {
    explains(suspect, after)
      == ends_in(state_after(suspect, kept), moves, after[after.size - 1].outcome)
  } by {
    prove every index in 0..after.size - 1 {
      state_after(suspect, after[..index]).shows(after[index].move, after[index].outcome)
    } by {
      if index < kept.size {
        old_note_stays(truth, kept, moves, after, index)
      } else {
        new_note_is_an_end(truth, kept, moves, after, index)
        new_note_is_an_end(suspect, kept, moves, after, index)
      }
    }

    new_note_is_an_end(suspect, kept, moves, after, after.size - 1)
  }
}

proof fn old_note_stays(truth: Blueprint, kept: [Note], moves: [Move], after: [Note], index: Int) {
  require after.map(note => note.move) == kept.map(note => note.move) + moves
  require explains(truth, kept), explains(truth, after), 0 <= index < kept.size
  claim after[..index].map(note => note.move) == kept[..index].map(note => note.move)
  claim after[index] == kept[index]
}

proof fn new_note_is_an_end(
  suspect: Blueprint,
  kept: [Note],
  moves: [Move],
  after: [Note],
  index: Int,
) {
  require after.map(note => note.move) == kept.map(note => note.move) + moves
  require kept.size <= index < after.size
  claim state_after(suspect, after[..index]).shows(after[index].move, after[index].outcome)
    == ends_in(state_after(suspect, kept), moves[..index - kept.size + 1], after[index].outcome)

  in_two_parts(
    State { blueprint: suspect, batch_size },
    kept.map(note => note.move),
    moves[..index - kept.size],
  )
}

proof fn fitting_are_counted(
  suspects: [Blueprint],
  kept: [Note],
  moves: [Move],
  after: [Note],
  outcome: Outcome,
) {
  require every suspect in suspects {
    explains(suspect, after) == ends_in(state_after(suspect, kept), moves, outcome)
  }

  claim suspects.count(suspect => explains(suspect, after))
    == standing_after(suspects, kept.map(note => note.move))
      .count(start => ends_in(start, moves, outcome))

  if suspects.size > 0 {
    fitting_are_counted(suspects[..suspects.size - 1], kept, moves, after, outcome)
  }
}

proof fn notes_only_grow(truth: Blueprint, kept: [Note], moves: [Move], after: [Note]) {
  require after.map(note => note.move) == kept.map(note => note.move) + moves
  require explains(truth, kept), explains(truth, after)
  claim every other: Blueprint {
    if explains(other, after) { explains(other, kept) }
  }
}

proof fn only_suspects_are_left(
  candidates: [Blueprint],
  before: [List<Note>],
  added: [Note],
  batches: [List<Note>],
) {
  require every other: Blueprint {
    explains_all(other, batches) == (explains_all(other, before) and explains(other, added))
  }

  claim candidates.filter(other => explains_all(other, batches)).size
    == candidates
      .filter(other => explains_all(other, before))
      .count(other => explains(other, added))
}

proof fn real_answer_is_listed(
  forecast: [Answer],
  suspects: [Blueprint],
  truth: Blueprint,
  kept: [Note],
  moves: [Move],
  real: Answer,
) {
  spec starts = standing_after(suspects, kept.map(note => note.move))

  require foretells(forecast, starts, moves), suspects.has(truth)
  require ends_in(state_after(truth, kept), moves, real.outcome)
  require real.count == starts.count(start => ends_in(start, moves, real.outcome))

  claim forecast.has(real) and real.count < suspects.size

  prove starts.has(state_after(truth, kept))
}
