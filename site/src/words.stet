// What the page calls things.
import ./rules/compartment { Mark }
import ./rules/oven { Move, Outcome }

pub fn letter(mark: Mark) -> Text { "{Char(u8(Int('A') + mark))}" }

pub table move_name(move: Move) -> Str {
  :load_left  => "Load left"
  :load_right => "Load right"
  :lever      => "Work lever"
  :pull       => "Pull a loaf"
}

fn side(move: Move) -> Str {
  if move == :load_left { "left" } else { "right" }
}

pub fn report(move: Move, outcome: Outcome) -> Text {
  match outcome {
    :loaded(mark) => "Loaf {letter(mark)} goes in at the {side(move)} door."
    :swung => "The lever swings over."
    :pulled(mark, brownness) => "Out comes loaf {letter(mark)}, with brownness {brownness}."
    :refused(mark) => "The {side(move)} door refuses loaf {letter(mark)}. It's full in there."
    :jammed => "The lever jams. Something in there is full."
    :nothing_came => "Nothing comes out."
    :no_dough => "There's no dough left to load."
  }
}
