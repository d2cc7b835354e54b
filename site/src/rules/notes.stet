// What the player has seen the hidden oven do, and whether a model of it would do the same.
import ./blueprint { Blueprint }
import ./compartment { Mark }
import ./oven { Move, Outcome, Oven }

// There's a loaf for each letter of the alphabet.
pub const batch_size = 26

pub data Note { move: Move, outcome: Outcome }

// The notes on one batch, which starts with an empty oven.
pub fn observe(blueprint: Blueprint, moves: [Move]) -> List<Note> {
  var oven = Oven(blueprint, batch_size)
  moves.map(move => Note { move, outcome: oven.play(move) })
}

// `index` is the position of a note in its batch, and `predicted` is what the model did there.
pub data Disagreement { index: Int, predicted: Outcome }

// Only the first disagreement means anything, since the two ovens hold different loaves after it.
pub fn first_disagreement(model: Blueprint, notes: [Note]) -> Disagreement? {
  var oven = Oven(model, batch_size)
  for index, note in notes {
    predicted = oven.play(note.move)
    if predicted != note.outcome { return Disagreement { index, predicted } }
  }

  none
}

pub fn fits(model: Blueprint, batches: [List<Note>]) -> Bool {
  batches.all(notes => first_disagreement(model, notes) is none)
}

// Counts from 1, and passes over the attempts that weren't moves, which have no number.
pub fn move_number(notes: [Note], index: Int) -> Int? {
  if notes[index].outcome.is_move() {
    notes[..index + 1].count(note => note.outcome.is_move())
  } else {
    none
  }
}

// The loaves that have gone in and not come out.
pub fn left_inside(notes: [Note]) -> List<Mark> {
  var inside = List<Mark>()
  for note in notes {
    if note.outcome is :loaded(mark) { inside.push(mark) }
    if note.outcome is :pulled(mark, _) { inside.retain(other => other != mark) }
  }

  inside
}
