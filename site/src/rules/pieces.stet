// What the notes have yet to settle about the hidden oven.
import ./blueprint { Blueprint }

// These are in the order that the notebook lists them.
pub type Piece = lever | left_kind | left_size | right_kind | right_size | middle_kind | middle_size

// Tells one choice for the piece from another. Returns none if the oven has no such piece.
fn choice(blueprint: Blueprint, piece: Piece) -> Int? {
  match piece {
    :lever => Int(blueprint.mechanism)
    :left_kind => Int(blueprint.left.kind)
    :left_size => blueprint.left.capacity
    :right_kind => Int(blueprint.right.kind)
    :right_size => blueprint.right.capacity
    :middle_kind => Int(try blueprint.middle?.kind)
    :middle_size => try blueprint.middle?.capacity
  }
}

fn is_open(piece: Piece, suspects: [Blueprint]) -> Bool {
  choices = suspects.filter_map(suspect => choice(suspect, piece))
  choices.any(other => other != choices[0])
}

// The pieces on which the suspects differ.
pub fn open_pieces(suspects: [Blueprint]) -> List<Piece> {
  Piece.all.filter(piece => is_open(piece, suspects))
}
