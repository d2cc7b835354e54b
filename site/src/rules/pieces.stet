// What the notes have yet to settle about the hidden oven.
import ./blueprint { Blueprint }

// These are in the order that the notebook lists them.
pub type Piece = lever | left_kind | left_size | right_kind | right_size | middle_kind | middle_size

spec fn differ(a: Blueprint, b: Blueprint, piece: Piece) -> Bool {
  has_middles = a.middle is not none and b.middle is not none
  match piece {
    :lever => a.mechanism != b.mechanism
    :left_kind => a.left.kind != b.left.kind
    :left_size => a.left.capacity != b.left.capacity
    :right_kind => a.right.kind != b.right.kind
    :right_size => a.right.capacity != b.right.capacity
    :middle_kind => has_middles and a.middle?.kind != b.middle?.kind
    :middle_size => has_middles and a.middle?.capacity != b.middle?.capacity
  }
}

// Tells one choice for the piece from another. Returns none if the oven has no such piece.
fn choice(blueprint: Blueprint, piece: Piece) -> Int? {
  match piece {
    :lever => Int(blueprint.mechanism)
    :left_kind => Int(blueprint.left.kind)
    :left_size => blueprint.left.capacity
    :right_kind => Int(blueprint.right.kind)
    :right_size => blueprint.right.capacity
    :middle_kind => Int(try blueprint.middle?.kind)
    :middle_size => try blueprint.middle?.capacity
  }
}

fn is_open(piece: Piece, suspects: [Blueprint]) -> Bool {
  claim result == any a in suspects {
    any b in suspects { differ(a, b, piece) }
  }

  choices = suspects.filter_map(suspect => choice(suspect, piece))
  choices.any(other => other != choices[0])
}

// The pieces on which the suspects differ.
pub fn open_pieces(suspects: [Blueprint]) -> List<Piece> {
  claim every piece: Piece {
    result.has(piece) == any a in suspects {
      any b in suspects { differ(a, b, piece) }
    }
  }

  // The list is never empty while there's something to find out.
  claim if result.is_empty() {
    every a in suspects {
      every b in suspects { a == b }
    }
  }

  Piece.all.filter(piece => is_open(piece, suspects))
}
