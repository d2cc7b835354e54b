// The second half of a puzzle, in which the player fills an order with the oven's wall down.
import ./order { Order, fills, follows, is_filled, is_on_track, is_out_of_reach, needs_at_least }
import ./oven { Move }
import ./rulebook { State, moves_stay_allowed }
import ./solver { Recovery }

pub data Delivery {
  // This includes those that the oven turned down, which aren't counted as moves.
  attempts: List<Move> = [],
  had_hint: Bool = false,
  was_just_undone: Bool = false,
}

// The oven as the delivery has left it.
pub spec fn Delivery.state(self, order: Order) -> State { order.start().after_all(@attempts) }

// The attempts that count as moves.
pub spec fn Delivery.counted(self, order: Order) -> [Move] { order.start().allowed(@attempts) }

pub spec fn Delivery.is_under_way(self, order: Order) -> Bool {
  follows(@state(order), order.wishes) and not fills(@state(order), order.wishes)
}

pub type Status = under_way | spoiled | delivered

pub fn Delivery.status(self, order: Order) -> Status {
  claim (result == :delivered) == fills(@state(order), order.wishes)
  claim (result == :spoiled) == not follows(@state(order), order.wishes)

  oven = order.after(@attempts)
  if is_filled(oven, order.wishes) { return :delivered }
  if is_on_track(oven, order.wishes) { :under_way } else { :spoiled }
}

pub fn Delivery.moves(self, order: Order) -> List<Move> {
  claim result == @counted(order)

  var oven = order.after([]), made = List<Move>()
  for at, move in @attempts {
    invariant oven.state() == order.start().after_all(@attempts[..at])

    // Each attempt so far has been kept just if it was a move.
    invariant made == order.start().allowed(@attempts[..at])

    if oven.play(move).is_move() { made.push(move) }
  }

  made
}

// Once a tray is delivered or spoiled, there's nothing more to do with it but go back.
pub fn Delivery.play(edit self, order: Order, move: Move) {
  spec before = old self
  claim if before.is_under_way(order) {
    @attempts == before.attempts + [move]
  } else {
    self == before
  }

  claim @had_hint == before.had_hint

  if @status(order) != :under_way { return }
  @attempts.push(move)
  @was_just_undone = false
}

pub fn Delivery.undo(edit self, order: Order) {
  spec before = old self
  spec made = before.counted(order)

  // It takes back just the last move, along with any attempts that weren't moves.
  claim @counted(order) == made[..max(made.size - 1, 0)]
  claim if made.last() is some(move) {
    @state(order).after(move) == before.state(order)
  } else {
    @state(order) == before.state(order)
  }

  claim @was_just_undone == (made.size > 0)

  // A hint can't be undone.
  claim @had_hint == before.had_hint

  proof moves_stay_allowed(order.start(), @attempts, max(made.size - 1, 0))
  @attempts = @moves(order)
  @was_just_undone = @attempts.pop() is not none
}

pub type Hint = next(Move) | go_back(moves: Int)

// Returns none if the order has been filled.
pub fn Delivery.hint(self, order: Order) -> Hint? {
  spec now = @state(order)
  spec made = @counted(order)
  claim (result is none) == fills(now, order.wishes)

  // The next move is the first of a shortest way.
  claim if result is some(:next(move)) {
    any way: List<Move> {
      way.first() == move
        and fills(now.after_all(way), order.wishes)
        and needs_at_least(now, order.wishes, way.size)
    }
  }

  // The player is sent back as far as is needed, and no further.
  claim if result is some(:go_back(count)) {
    0 < count <= made.size
      and not is_out_of_reach(order.start().after_all(made[..made.size - count]), order.wishes)
      and every fewer in 0..count {
        is_out_of_reach(order.start().after_all(made[..made.size - fewer]), order.wishes)
      }
  }

  prove now.after_all([]) == now  // So the shortest way from a filled order has no first move.
  Recovery { undone, way } = solver.nearest_way(order.after([]), @moves(order), order.wishes)
    else panic("an order can always be filled from the start")
  if undone == 0 { :next(try way.first()) } else { :go_back(undone) }
}

// Undoing a move leaves the oven, and the count of moves, just as they were before it was made.
pub fn undo_reverses_a_move(start: Delivery, order: Order, move: Move) -> ProofOnly<Bool> {
  claim result

  var delivery = copy start
  delivery.play(order, move)
  if delivery.moves(order).size == start.moves(order).size { return proof_only(true) }
  delivery.undo(order)
  proof_only(
    delivery.state(order) == start.state(order) and delivery.counted(order) == start.counted(order)
  )
}
