// What the page calls things.
import ./rules/blueprint { Bay, Kind, Mechanism, Part }
import ./rules/compartment { Mark }
import ./rules/draft { Draft }
import ./rules/experiment { Step }
import ./rules/notes { Note }
import ./rules/oven { Move, Outcome, Oven }
import ./rules/pieces { Piece }

pub fn letter(mark: Mark) -> Text { "{Char(u8(Int('A') + mark))}" }

pub table move_name(move: Move) -> Str {
  :load_left  => "Load left"
  :load_right => "Load right"
  :lever      => "Work lever"
  :pull       => "Pull a loaf"
}

pub fn step_name(step: Step) -> Text {
  if step is :press(move) { move_name(move) } else { "New batch" }
}

fn side(move: Move) -> Str {
  if move == :load_left { "left" } else { "right" }
}

pub fn report(move: Move, outcome: Outcome) -> Text {
  match outcome {
    :loaded(mark) => "Loaf {letter(mark)} goes in at the {side(move)} door."
    :swung => "The lever swings over."
    :pulled(mark, brownness) => "Out comes loaf {letter(mark)}, with brownness {brownness}."
    :refused(mark) => "The {side(move)} door refuses loaf {letter(mark)}. It's full in there."
    :jammed => "The lever jams. Something in there is full."
    :nothing_came => "Nothing comes out."
    :no_dough => "There's no dough left to load."
  }
}

// The notebook's shorter version, which follows a picture of the loaf if there is one.
pub fn jotting(move: Move, outcome: Outcome) -> Text {
  match outcome {
    :loaded(_) => "in, {side(move)}"
    :swung => "lever"
    :pulled(_, brownness) => "out, brown {brownness}"
    :refused(_) => "refused, {side(move)}"
    :jammed => "lever jammed"
    :nothing_came => "nothing came out"
    :no_dough => "no dough left"
  }
}

// What a forecast says that a step could do.
pub fn answer(outcome: Outcome) -> Text {
  match outcome {
    :loaded(mark) => "{letter(mark)} goes in"
    :swung => "the lever swings"
    :pulled(mark, brownness) => "{letter(mark)} comes out, brownness {brownness}"
    :refused(mark) => "{letter(mark)} is refused"
    :jammed => "the lever jams"
    :nothing_came => "nothing comes out"
    :no_dough => "there's no dough left"
  }
}

pub table bay_name(bay: Bay) -> Str {
  :left   => "Left"
  :middle => "Middle"
  :right  => "Right"
}

pub table kind_name(kind: Kind) -> Str {
  :rack      => "Rack"
  :chute     => "Chute"
  :turntable => "Turntable"
}

pub table explain_kind(kind: Kind) -> Str {
  :rack      => "A dead end. It returns its newest loaf."
  :chute     => "A slide. It returns its oldest loaf."
  :turntable => "Loaves join at the back and leave from the front. After every move, the front one goes round to the back."
}

pub table mechanism_name(mechanism: Mechanism) -> Str {
  :flap           => "Flap"
  :left_paddle    => "Left paddle"
  :right_paddle   => "Right paddle"
  :left_trapdoor  => "Left trapdoor"
  :right_trapdoor => "Right trapdoor"
  :rocker         => "Rocker"
}

pub table explain_mechanism(mechanism: Mechanism) -> Str {
  :flap           => "The exit starts open to the left. The lever swings it from one side to the other."
  :left_paddle    => "The lever pushes a loaf from the left to the right. The exit takes from the right."
  :right_paddle   => "The lever pushes a loaf from the right to the left. The exit takes from the left."
  :left_trapdoor  => "The lever drops a loaf from the left to the middle. The exit empties the middle, then the right."
  :right_trapdoor => "The lever drops a loaf from the right to the middle. The exit empties the middle, then the left."
  :rocker         => "The lever drops a loaf to the middle from each side in turn, left first. The exit takes from the middle."
}

pub fn piece_name(piece: Piece) -> Text { piece.name.replace("_", " ") }

pub fn part_name(part: Part) -> Text { "a {part.kind.name} that holds {part.capacity}" }

// The inside of an oven, for someone who can't see its picture.
pub fn describe(draft: Draft, running: Oven?) -> Text {
  var text = "{mechanism_name(draft.mechanism)}."
  for bay in Bay.all {
    if not draft.mechanism.has_bay(bay) { continue }
    text.add(" {bay_name(bay)}: {draft.part(bay).map(part => part_name(part)) else "no part yet"}")
    if running is some(working) and working.compartment(bay).next() is some(next) {
      loaves = working.compartment(bay).loaves
      held = loaves.map(mark => "{letter(mark)} at brownness {working.brownness[mark]}")
      text.add(", with {held.join(", ")}, and {letter(next)} next")
    }

    text.add(".")
  }

  oven = running else return text
  text.add(" The exit is open to the {oven.outlet().name}.")
  if draft.mechanism == :rocker and oven.shunt() is some(way) {
    text.add(" The next swing takes from the {way.from.name}.")
  }

  text
}

// The point in a batch that follows these notes.
pub fn moment(earlier: [Note]) -> Text {
  count = earlier.count(note => note.outcome.is_move())
  if count == 0 { "at the start" } else { "after move {count}" }
}

// How to say that an oven did something, and that one would do it.
data Deed { did: Text, would: Text }

fn deed(outcome: Outcome) -> Deed {
  match outcome {
    :loaded(mark) => Deed { did: "took {letter(mark)}", would: "take it" }
    :swung => Deed { did: "let the lever swing", would: "let it swing" }
    :pulled(mark, _) => Deed { did: "gave {letter(mark)}", would: "give {letter(mark)}" }
    :refused(mark) => Deed { did: "refused {letter(mark)}", would: "refuse it" }
    :jammed => Deed { did: "jammed", would: "jam" }
    :nothing_came => Deed { did: "gave nothing", would: "give nothing" }
    :no_dough => Deed { did: "had no dough", would: "have none" }
  }
}

pub fn contrast(seen: Outcome, predicted: Outcome) -> Text {
  "the oven {deed(seen).did}. Your model would {deed(predicted).would}."
}
