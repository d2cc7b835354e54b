import ./blueprint { chute, rack }
import ./oven { replay, spell }

const hidden = Blueprint(:flap, rack(2), chute(3))

test "a model is faulted at the first note that it gets wrong" {
  notes = observe(hidden, spell("LLL PP"))
  expect first_disagreement(Blueprint(:flap, rack(3), chute(3)), notes)
    == Disagreement { index: 2, predicted: :loaded(2) }
  expect first_disagreement(Blueprint(:flap, chute(2), chute(3)), notes)
    == Disagreement { index: 3, predicted: :pulled(0, 2) }
}

test "a wrong model fits until some batch shows it up" {
  model = Blueprint(:flap, rack(2), rack(3))
  left_only = observe(hidden, spell("LL PP"))
  expect fits(model, []) and fits(model, [left_only])
  expect not fits(model, [left_only, observe(hidden, spell("RR VP"))])
}

test "a model fits just when it would have left the same notes" (
  truth: Blueprint,
  model: Blueprint,
  moves: List<Move>,
) {
  notes = observe(truth, moves)
  expect fits(truth, [notes])
  expect fits(model, [notes]) == (observe(model, moves) == notes)
}

test "the loaves that are listed as raked out are just those that the oven holds" (
  blueprint: Blueprint,
  moves: List<Move>,
) {
  oven = replay(blueprint, batch_size, moves)
  held = oven.left.loaves + oven.middle.loaves + oven.right.loaves
  expect left_inside(observe(blueprint, moves)) == held.sorted()
}

test "a loaf's brownness is the difference between its two numbers in the notebook" (
  blueprint: Blueprint,
  moves: List<Move>,
) {
  notes = observe(blueprint, moves)
  for index, note in notes {
    :pulled(mark, brownness) = note.outcome else continue
    went_in = notes.find_where(earlier => earlier.outcome == :loaded(mark)) else panic("it went in")
    expect move_number(notes, went_in).map(number => number + brownness)
      == move_number(notes, index)
    expect move_number(notes, index) is not none
  }
}
