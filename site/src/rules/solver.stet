// Finds the fewest moves that fill an order, for its par and for hints.
import ./compartment { Mark }
import ./order { Wish, fills, follows, is_filled, is_on_track, is_out_of_reach, needs_at_least }
import ./oven { Move, Oven }
import ./rulebook { State, in_two_parts }

part proofs/solver

// All about an oven that matters to the rest of an order. Brownness only counts for fussy loaves,
// so there are only so many of these, and the search always ends.
data Position { bays: List<List<Mark>>, is_swung: Bool, loaded: Int, brownness: List<Int> }

fn position(oven: Oven, wishes: [Wish]) -> Position {
  claim describes(result, oven.state(), wishes)

  Position {
    bays: [oven.left.loaves, oven.middle.loaves, oven.right.loaves],
    is_swung: oven.is_swung,
    loaded: oven.loaded(),
    brownness: wishes
      .filter(wish => wish.brownness is not none)
      .map(wish => oven.brownness.get(wish.mark) else 0),
  }
}

fn is_hopeless(oven: Oven, wishes: [Wish]) -> Bool {
  claim result == is_ruined(oven.state(), wishes)
  claim result or follows(oven.state(), wishes)

  is_overdone = wishes.any(wish => {
    wish.brownness is some(wanted) and (oven.brownness.get(wish.mark) else 0) > wanted
  })

  is_overdone or not is_on_track(oven, wishes)
}

// Returns none if the order can no longer be filled from here.
pub fn shortest_way(start: Oven, wishes: [Wish]) -> List<Move>? {
  spec from = start.state()
  claim match result {
    some(way) => fills(from.after_all(way), wishes) and needs_at_least(from, wishes, way.size)
    none => is_out_of_reach(from, wishes)
  }

  var seen = Set<Position>()
  search(start, wishes, edit seen)
}

// How many moves have to be taken back, and a shortest way to fill the order from there.
pub data Recovery { undone: Int, way: List<Move> }

// Takes back as few of the moves as it must.
pub fn nearest_way(start: Oven, moves: [Move], wishes: [Wish]) -> Recovery? {
  spec from = start.state()
  claim if result is some(Recovery { undone, way }) {
    there = from.after_all(moves[..moves.size - undone])
    0 <= undone <= moves.size
      and fills(there.after_all(way), wishes)
      and needs_at_least(there, wishes, way.size)
  }

  claim every fewer in 0..(result?.undone else moves.size + 1) {
    is_out_of_reach(from.after_all(moves[..moves.size - fewer]), wishes)
  }

  var oven = copy start, ovens: List<Oven> = [start]
  for at, move in moves {
    invariant oven.state() == from.after_all(moves[..at])
    invariant ovens.size == at + 1
    invariant every count in 0..=at { ovens[count].state() == from.after_all(moves[..count]) }
    invariant every each in ovens + [oven] {
      each.blueprint == start.blueprint and each.batch_size == start.batch_size
    }

    oven.play(move)
    ovens.push(oven)
  }

  // The searches share their dead ends, so hundreds of them take little longer than one.
  var seen = Set<Position>()
  for undone in 0..=moves.size {
    invariant every known in seen { is_dead_end(known, from, wishes) }

    way = search(ovens[moves.size - undone], wishes, edit seen) else continue
    return Recovery { undone, way }
  }

  none
}

// Searches breadth first, and skips the positions in `seen`, which have to be dead ends. If it
// finds no way, those that it has added are dead ends too.
fn search(start: Oven, wishes: [Wish], edit seen: Set<Position>) -> List<Move>? {
  spec from = start.state()

  proved require every known in seen { is_dead_end(known, from, wishes) }

  claim match result {
    some(way) => fills(from.after_all(way), wishes) and needs_at_least(from, wishes, way.size)
    none => is_out_of_reach(from, wishes)
      and every known in seen { is_dead_end(known, from, wishes) }
  }

  proof if is_ruined(from, wishes) { ruin_is_final(from, wishes) }
  if is_hopeless(start, wishes) or not seen.add(position(start, wishes)) { return none }
  var waiting = Deque<(Oven, List<Move>)>()
  waiting.push_back((start, []))

  // The proof lists every oven that has waited. The first `done` of them have been explored.
  spec var found: List<Visit> = [Visit { state: from, depth: 0 }], done = 0
  while waiting.pop_front() is some((oven, moves)) {
    invariant is_searching(seen, found, done, from, wishes)
    invariant is_queue(waiting.items(), found[done..], from)

    if is_filled(oven, wishes) {
      proof nothing_shorter(found, from, moves.size, wishes)
      return moves
    }

    for tried, move in Move.all {
      invariant is_searching(seen, found, done, from, wishes)
      invariant found.get(done) == Visit { state: oven.state(), depth: moves.size }
      invariant is_queue(waiting.items(), found[done + 1..], from)
      invariant every earlier in Move.all[..tried] {
        is_covered(found, oven.state().after(earlier), moves.size + 1, wishes)
      }

      var next = copy oven
      proof if is_ruined(oven.state().after(move), wishes) {
        ruin_is_final(oven.state().after(move), wishes)
      }

      if not next.play(move).is_move() or is_hopeless(next, wishes) { continue }
      reached = position(next, wishes)
      spec visit = Visit { state: next.state(), depth: moves.size + 1 }
      proof if seen.has(reached) { seen_is_covered(seen, found, reached, visit, from, wishes) }
      if seen.add(reached) {
        waiting.push_back((next, moves + [move]))
        proof cover_stays(found, visit, wishes)
        spec found = found + [visit]
      }
    }

    spec done += 1
  }

  proof nothing_fills(found, from, 0, wishes)
  proof all_are_dead_ends(seen, found, from, wishes)
  none
}
