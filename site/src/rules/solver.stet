// Finds the fewest moves that fill an order, for its par and for hints.
import ./compartment { Mark }
import ./order { Wish, is_filled, is_on_track }
import ./oven { Move, Oven }

// All about an oven that matters to the rest of an order. Brownness only counts for fussy loaves,
// so there are only so many of these, and the search always ends.
data Position { bays: List<List<Mark>>, is_swung: Bool, loaded: Int, brownness: List<Int> }

fn position(oven: Oven, wishes: [Wish]) -> Position {
  Position {
    bays: [oven.left.loaves, oven.middle.loaves, oven.right.loaves],
    is_swung: oven.is_swung,
    loaded: oven.loaded(),
    brownness: wishes
      .filter(wish => wish.brownness is not none)
      .map(wish => oven.brownness.get(wish.mark) else 0),
  }
}

fn is_hopeless(oven: Oven, wishes: [Wish]) -> Bool {
  is_overdone = wishes.any(wish => {
    wish.brownness is some(wanted) and (oven.brownness.get(wish.mark) else 0) > wanted
  })

  is_overdone or not is_on_track(oven, wishes)
}

// Searches breadth first. Returns none if the order can no longer be filled from here.
pub fn shortest_way(start: Oven, wishes: [Wish]) -> List<Move>? {
  var seen = Set.of([position(start, wishes)])
  var waiting = Deque<(Oven, List<Move>)>()
  waiting.push_back((start, []))
  while waiting.pop_front() is some((oven, moves)) {
    if is_filled(oven, wishes) { return moves }
    for move in Move.all {
      var next = copy oven
      if not next.play(move).is_move() or is_hopeless(next, wishes) { continue }
      if seen.add(position(next, wishes)) { waiting.push_back((next, moves + [move])) }
    }
  }

  none
}
