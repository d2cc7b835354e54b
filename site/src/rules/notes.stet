// What the player has seen the hidden oven do, and whether a model of it would do the same.
import ./blueprint { Blueprint }
import ./compartment { Mark }
import ./oven { Move, Outcome, Oven }
import ./rulebook { State }

// There's a loaf for each letter of the alphabet.
pub const batch_size = 26

pub data Note { move: Move, outcome: Outcome }

// How an oven would stand after the moves in these notes, starting from empty.
pub spec fn state_after(blueprint: Blueprint, notes: [Note]) -> State {
  State { blueprint, batch_size }.after_all(notes.map(note => note.move))
}

// By the rulebook, this oven would have left just these notes.
pub spec fn explains(blueprint: Blueprint, notes: [Note]) -> Bool {
  every index, note in notes {
    state_after(blueprint, notes[..index]).shows(note.move, note.outcome)
  }
}

pub spec fn explains_all(blueprint: Blueprint, batches: [List<Note>]) -> Bool {
  every notes in batches { explains(blueprint, notes) }
}

// The notes on one batch, which starts with an empty oven.
pub fn observe(blueprint: Blueprint, moves: [Move]) -> List<Note> {
  claim result.map(note => note.move) == moves and explains(blueprint, result)

  var oven = Oven(blueprint, batch_size), notes = List<Note>()
  for index, move in moves {
    invariant notes.map(note => note.move) == moves[..index] and explains(blueprint, notes)
    invariant oven.state() == state_after(blueprint, notes)

    notes.push(Note { move, outcome: oven.play(move) })
  }

  notes
}

// `index` is the position of a note in its batch, and `predicted` is what the model did there.
pub data Disagreement { index: Int, predicted: Outcome }

// Only the first disagreement means anything, since the two ovens hold different loaves after it.
pub fn first_disagreement(model: Blueprint, notes: [Note]) -> Disagreement? {
  claim (result is none) == explains(model, notes)
  claim if result is some(Disagreement { index, predicted }) {
    0 <= index < notes.size
      and explains(model, notes[..index])
      and state_after(model, notes[..index]).shows(notes[index].move, predicted)
      and predicted != notes[index].outcome
  }

  var oven = Oven(model, batch_size)
  for index, note in notes {
    invariant oven.state() == state_after(model, notes[..index]) and explains(model, notes[..index])

    predicted = oven.play(note.move)
    if predicted != note.outcome { return Disagreement { index, predicted } }
  }

  none
}

pub fn fits(model: Blueprint, batches: [List<Note>]) -> Bool {
  claim result == explains_all(model, batches)

  batches.all(notes => first_disagreement(model, notes) is none)
}

// The suspects are those of the candidates that could have left these notes.
pub fn suspects_among(candidates: [Blueprint], batches: [List<Note>]) -> List<Blueprint> {
  claim result == candidates.filter(candidate => explains_all(candidate, batches))

  candidates.filter(candidate => fits(candidate, batches))
}

// Counts from 1, and passes over the attempts that weren't moves, which have no number.
pub fn move_number(notes: [Note], index: Int) -> Int? {
  if notes[index].outcome.is_move() {
    notes[..index + 1].count(note => note.outcome.is_move())
  } else {
    none
  }
}

// The loaves that have gone in and not come out.
pub fn left_inside(notes: [Note]) -> List<Mark> {
  var inside = List<Mark>()
  for note in notes {
    if note.outcome is :loaded(mark) { inside.push(mark) }
    if note.outcome is :pulled(mark, _) { inside.retain(other => other != mark) }
  }

  inside
}
