import ./blueprint { chute, rack }

const flap = Blueprint(:flap, rack(2), rack(2))
const rocker = Blueprint(:rocker, rack(2), rack(2), middle: rack(2))

test "each piece is open when it's all that two suspects differ on" {
  for (other, piece) in [
    (Blueprint { ..rocker, mechanism: :left_trapdoor }, Piece.lever),
    (Blueprint { ..rocker, left: chute(2) }, Piece.left_kind),
    (Blueprint { ..rocker, left: rack(3) }, Piece.left_size),
    (Blueprint { ..rocker, right: chute(2) }, Piece.right_kind),
    (Blueprint { ..rocker, right: rack(3) }, Piece.right_size),
    (Blueprint { ..rocker, middle: chute(2) }, Piece.middle_kind),
    (Blueprint { ..rocker, middle: rack(3) }, Piece.middle_size),
  ] {
    expect open_pieces([rocker, other]) == [piece]
  }
}

test "middles are compared only among the suspects that have one" {
  expect open_pieces([flap, rocker]) == [:lever]
  expect open_pieces([flap, rocker, Blueprint { ..rocker, middle: rack(4) }])
    == [:lever, :middle_size]
}

test "nothing is open with one suspect" (suspect: Blueprint) {
  expect open_pieces([suspect]).is_empty()
}
