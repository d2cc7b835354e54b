// Why the solver's shortcuts never make it miss a shorter way. It drops an oven that's hopeless,
// one in a position that it has already reached in as few moves, and one in a known dead end.
part of solver

// A loaf is overdone, or one has come out that wasn't wanted. No later move can mend either.
spec fn is_ruined(state: State, wishes: [Wish]) -> Bool {
  state.out.size > wishes.size
    or any place in 0..wishes.size { is_lost(state, wishes[place], place) }
}

spec fn is_lost(state: State, wish: Wish, place: Int) -> Bool {
  require place >= 0

  is_out = place < state.out.size
  if is_out and state.out[place] != wish.mark { return true }
  wanted = wish.brownness else return false
  match state.brownness.get(wish.mark) {
    some(brownness) => brownness > wanted or (is_out and brownness != wanted)
    none => wanted < 0
  }
}

// The two differ at most in the brownness of loaves that the customer isn't fussy about.
spec fn are_alike(a: State, b: State, wishes: [Wish]) -> Bool {
  a == State { ..b, brownness: a.brownness }
    and a.brownness.size == b.brownness.size
    and every wish in wishes {
      wish.brownness is none or a.brownness.get(wish.mark) == b.brownness.get(wish.mark)
    }
}

spec fn describes(known: Position, state: State, wishes: [Wish]) -> Bool {
  fussy = wishes.filter(wish => wish.brownness is not none)
  known.bays == [state.left, state.middle, state.right]
    and known.is_swung == state.is_swung
    and known.loaded == state.brownness.size
    and known.brownness == fussy.map(wish => state.brownness.get(wish.mark) else 0)
}

// No oven in this position can fill the order.
spec fn is_dead_end(known: Position, start: State, wishes: [Wish]) -> Bool {
  every state: State {
    if describes(known, state, wishes) and is_kept(state, start, wishes) {
      is_out_of_reach(state, wishes)
    }
  }
}

// An oven that the search has reached, and how many moves that took.
spec data Visit { state: State, depth: Int }

// The search needn't look at this oven, if it's reached in `depth` moves or more.
spec fn is_covered(found: [Visit], state: State, depth: Int, wishes: [Wish]) -> Bool {
  is_out_of_reach(state, wishes) or any visit in found {
    visit.depth <= depth and are_alike(visit.state, state, wishes)
  }
}

spec fn is_explored(found: [Visit], visit: Visit, wishes: [Wish]) -> Bool {
  not fills(visit.state, wishes) and every move: Move {
    is_covered(found, visit.state.after(move), visit.depth + 1, wishes)
  }
}

proof fn ruin_lasts(state: State, move: Move, wishes: [Wish]) {
  require is_ruined(state, wishes)
  claim not fills(state, wishes)
  claim is_ruined(state.after(move), wishes)
}

proof fn ruin_outlasts(state: State, moves: [Move], wishes: [Wish]) {
  require is_ruined(state, wishes)
  claim is_ruined(state.after_all(moves), wishes)

  if moves.last() is some(move) {
    ruin_outlasts(state, moves[..moves.size - 1], wishes)
    ruin_lasts(state.after_all(moves[..moves.size - 1]), move, wishes)
  }
}

proof fn ruin_is_final(state: State, wishes: [Wish]) {
  require is_ruined(state, wishes)
  claim is_out_of_reach(state, wishes)

  prove every moves: List<Move> { not fills(state.after_all(moves), wishes) } by {
    ruin_outlasts(state, moves, wishes)
  }
}

proof fn likeness_lasts(a: State, b: State, move: Move, wishes: [Wish]) {
  require are_alike(a, b, wishes)
  claim are_alike(a.after(move), b.after(move), wishes)
}

proof fn likeness_outlasts(a: State, b: State, moves: [Move], wishes: [Wish]) {
  require are_alike(a, b, wishes)
  claim are_alike(a.after_all(moves), b.after_all(moves), wishes)

  if moves.last() is some(move) {
    earlier = moves[..moves.size - 1]
    likeness_outlasts(a, b, earlier, wishes)
    likeness_lasts(a.after_all(earlier), b.after_all(earlier), move, wishes)
  }
}

// What the search knows of every oven that it keeps.
spec fn is_kept(state: State, start: State, wishes: [Wish]) -> Bool {
  follows(state, wishes)
    and state.blueprint == start.blueprint
    and state.batch_size == start.batch_size
    and state.left.size + state.middle.size + state.right.size + state.out.size
      == state.brownness.size
}

// The ovens that are waiting are these visits, each with the moves that lead to it.
spec fn is_queue(waiting: [(Oven, List<Move>)], visits: [Visit], start: State) -> Bool {
  waiting.size == visits.size and every i in 0..visits.size {
    visits[i].state == waiting[i].0.state()
      and visits[i].depth == waiting[i].1.size
      and visits[i].state == start.after_all(waiting[i].1)
  }
}

// The visits begin at the start, and each position that has been seen belongs to one of them,
// unless it's a dead end.
spec fn is_record(seen: Set<Position>, found: [Visit], start: State, wishes: [Wish]) -> Bool {
  found.size > 0
    and found[0] == Visit { state: start, depth: 0 }
    and (every visit in found { is_kept(visit.state, start, wishes) })
    and every known in seen {
      is_dead_end(known, start, wishes)
        or any visit in found { describes(known, visit.state, wishes) }
    }
}

// The visits are in order of depth, and none is over one move deeper than the next to be explored.
spec fn is_searching(
  seen: Set<Position>,
  found: [Visit],
  done: Int,
  start: State,
  wishes: [Wish],
) -> Bool {
  0 <= done <= found.size
    and is_record(seen, found, start, wishes)
    and (every later in 0..found.size {
      every earlier in 0..later { found[earlier].depth <= found[later].depth }
    })
    and (done == found.size or found[found.size - 1].depth <= found[done].depth + 1)
    and every i in 0..done { is_explored(found, found[i], wishes) }
}

proof fn one_position_is_alike(known: Position, a: State, b: State, start: State, wishes: [Wish]) {
  require describes(known, a, wishes), describes(known, b, wishes)
  require is_kept(a, start, wishes), is_kept(b, start, wishes)
  claim are_alike(a, b, wishes)
}

proof fn seen_is_covered(
  seen: Set<Position>,
  found: [Visit],
  known: Position,
  visit: Visit,
  start: State,
  wishes: [Wish],
) {
  require is_record(seen, found, start, wishes), seen.has(known)
  require describes(known, visit.state, wishes), is_kept(visit.state, start, wishes)
  require every other in found { other.depth <= visit.depth }
  claim is_covered(found, visit.state, visit.depth, wishes)

  if found.first_where(other => describes(known, other.state, wishes)) is some(other) {
    one_position_is_alike(known, other.state, visit.state, start, wishes)
  }
}

// Adding a visit leaves covered all that was.
proof fn cover_stays(found: [Visit], added: Visit, wishes: [Wish]) {
  claim is_covered(found + [added], added.state, added.depth, wishes)
  claim every state: State, depth: Int {
    if is_covered(found, state, depth, wishes) { is_covered(found + [added], state, depth, wishes) }
  }

  claim every visit in found {
    if is_explored(found, visit, wishes) { is_explored(found + [added], visit, wishes) }
  }
}

// Once every visit that's less deep has been explored, no shorter sequence fills the order.
proof fn nothing_shorter(found: [Visit], start: State, depth: Int, wishes: [Wish]) {
  require is_covered(found, start, 0, wishes)
  require every visit in found { visit.depth >= depth or is_explored(found, visit, wishes) }
  claim needs_at_least(start, wishes, depth)

  prove every moves: List<Move> {
    if moves.size < depth { not fills(start.after_all(moves), wishes) }
  } by {
    falls_short(found, start, 0, moves, wishes)
  }
}

proof fn nothing_fills(found: [Visit], start: State, depth: Int, wishes: [Wish]) {
  require is_covered(found, start, depth, wishes)
  require every visit in found { is_explored(found, visit, wishes) }
  claim is_out_of_reach(start, wishes)

  prove every moves: List<Move> { not fills(start.after_all(moves), wishes) } by {
    falls_short(found, start, depth, moves, wishes)
  }
}

// Once every visit has been explored, each position that has been seen is a dead end.
proof fn all_are_dead_ends(seen: Set<Position>, found: [Visit], start: State, wishes: [Wish]) {
  require is_record(seen, found, start, wishes)
  require every visit in found { is_explored(found, visit, wishes) }
  claim every known in seen { is_dead_end(known, start, wishes) }

  prove every known in seen { is_dead_end(known, start, wishes) } by {
    if found.first_where(visit => describes(known, visit.state, wishes)) is some(visit) {
      prove every state: State {
        if describes(known, state, wishes) and is_kept(state, start, wishes) {
          is_out_of_reach(state, wishes)
        }
      } by {
        one_position_is_alike(known, visit.state, state, start, wishes)
        nothing_fills(found, state, visit.depth, wishes)
      }
    }
  }
}

// By induction on the moves: each oven along the way is covered, so none of them fills the order.
proof fn falls_short(found: [Visit], start: State, depth: Int, moves: [Move], wishes: [Wish]) {
  require moves.size <= Size.max_items()
  require is_covered(found, start, depth, wishes)
  require every visit in found {
    visit.depth > depth + moves.size or is_explored(found, visit, wishes)
  }

  claim not fills(start.after_all(moves), wishes)

  // Unless the order is out of reach already, an oven that's like this one has been explored.
  if found.first_where(visit => visit.depth <= depth and are_alike(visit.state, start, wishes))
      is some(visit) {
    likeness_outlasts(visit.state, start, moves, wishes)
    if moves.first() is some(move) {
      in_two_parts(visit.state, [move], moves[1..])
      falls_short(found, visit.state.after(move), visit.depth + 1, moves[1..], wishes)
    }
  }
}
