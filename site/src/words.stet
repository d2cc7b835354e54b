// What the page calls things.
import ./rules/compartment { Mark }
import ./rules/oven { Move, Outcome }

pub fn letter(mark: Mark) -> Text { "{Char(u8(Int('A') + mark))}" }

pub table move_name(move: Move) -> Str {
  :load_left  => "Load left"
  :load_right => "Load right"
  :lever      => "Work lever"
  :pull       => "Pull a loaf"
}

fn side(move: Move) -> Str {
  if move == :load_left { "left" } else { "right" }
}

pub fn report(move: Move, outcome: Outcome) -> Text {
  match outcome {
    :loaded(mark) => "Loaf {letter(mark)} goes in at the {side(move)} door."
    :swung => "The lever swings over."
    :pulled(mark, brownness) => "Out comes loaf {letter(mark)}, with brownness {brownness}."
    :refused(mark) => "The {side(move)} door refuses loaf {letter(mark)}. It's full in there."
    :jammed => "The lever jams. Something in there is full."
    :nothing_came => "Nothing comes out."
    :no_dough => "There's no dough left to load."
  }
}

// The notebook's shorter version, which follows a picture of the loaf if there is one.
pub fn jotting(move: Move, outcome: Outcome) -> Text {
  match outcome {
    :loaded(_) => "in, {side(move)}"
    :swung => "lever"
    :pulled(_, brownness) => "out, brown {brownness}"
    :refused(_) => "refused, {side(move)}"
    :jammed => "lever jammed"
    :nothing_came => "nothing came out"
    :no_dough => "no dough left"
  }
}
