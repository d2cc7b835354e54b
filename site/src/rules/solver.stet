// Finds the fewest moves that fill an order, for its par and for hints.
import ./compartment { Mark }
import ./order { Wish, fills, follows, is_filled, is_on_track, is_out_of_reach, needs_at_least }
import ./oven { Move, Oven }
import ./rulebook { State }

part proofs/solver

// All about an oven that matters to the rest of an order. Brownness only counts for fussy loaves,
// so there are only so many of these, and the search always ends.
data Position { bays: List<List<Mark>>, is_swung: Bool, loaded: Int, brownness: List<Int> }

fn position(oven: Oven, wishes: [Wish]) -> Position {
  claim describes(result, oven.state(), wishes)

  Position {
    bays: [oven.left.loaves, oven.middle.loaves, oven.right.loaves],
    is_swung: oven.is_swung,
    loaded: oven.loaded(),
    brownness: wishes
      .filter(wish => wish.brownness is not none)
      .map(wish => oven.brownness.get(wish.mark) else 0),
  }
}

fn is_hopeless(oven: Oven, wishes: [Wish]) -> Bool {
  claim result == is_ruined(oven.state(), wishes)
  claim result or follows(oven.state(), wishes)

  is_overdone = wishes.any(wish => {
    wish.brownness is some(wanted) and (oven.brownness.get(wish.mark) else 0) > wanted
  })

  is_overdone or not is_on_track(oven, wishes)
}

// Searches breadth first. Returns none if the order can no longer be filled from here.
pub fn shortest_way(start: Oven, wishes: [Wish]) -> List<Move>? {
  spec from = start.state()
  claim match result {
    some(way) => fills(from.after_all(way), wishes) and needs_at_least(from, wishes, way.size)
    none => is_out_of_reach(from, wishes)
  }

  if is_hopeless(start, wishes) {
    proof nothing_fills([], from, wishes)
    return none
  }

  var seen = Set.of([position(start, wishes)])
  var waiting = Deque<(Oven, List<Move>)>()
  waiting.push_back((start, []))

  // The proof lists every oven that has waited. The first `done` of them have been explored.
  spec var found: List<Visit> = [Visit { state: from, depth: 0 }], done = 0
  while waiting.pop_front() is some((oven, moves)) {
    invariant is_searching(seen, found, done, from, wishes)
    invariant is_queue(waiting.items(), found[done..], from)

    if is_filled(oven, wishes) {
      proof nothing_shorter(found, from, moves.size, wishes)
      return moves
    }

    for tried, move in Move.all {
      invariant is_searching(seen, found, done, from, wishes)
      invariant found.get(done) == Visit { state: oven.state(), depth: moves.size }
      invariant is_queue(waiting.items(), found[done + 1..], from)
      invariant every earlier in Move.all[..tried] {
        is_covered(found, oven.state().after(earlier), moves.size + 1, wishes)
      }

      var next = copy oven
      if not next.play(move).is_move() or is_hopeless(next, wishes) { continue }
      reached = position(next, wishes)
      spec visit = Visit { state: next.state(), depth: moves.size + 1 }
      proof if seen.has(reached) { seen_is_covered(seen, found, reached, visit, from, wishes) }
      if seen.add(reached) {
        waiting.push_back((next, moves + [move]))
        proof cover_stays(found, visit, wishes)
        spec found = found + [visit]
      }
    }

    spec done += 1
  }

  proof nothing_fills(found, from, wishes)
  none
}
