// The second half of a puzzle, in which the player fills an order with the oven's wall down.
import ./order { Order, is_filled, is_on_track }
import ./oven { Move }
import ./solver

pub data Delivery {
  // This includes those that the oven turned down, which aren't counted as moves.
  attempts: List<Move> = [],
  had_hint: Bool = false,
  was_just_undone: Bool = false,
}

pub type Status = under_way | spoiled | delivered

pub fn Delivery.status(self, order: Order) -> Status {
  oven = order.after(@attempts)
  if is_filled(oven, order.wishes) { return :delivered }
  if is_on_track(oven, order.wishes) { :under_way } else { :spoiled }
}

pub fn Delivery.moves(self, order: Order) -> List<Move> {
  var oven = order.after([])
  @attempts.filter(move => oven.play(move).is_move())
}

// Once a tray is delivered or spoiled, there's nothing more to do with it but go back.
pub fn Delivery.play(edit self, order: Order, move: Move) {
  if @status(order) != :under_way { return }
  @attempts.push(move)
  @was_just_undone = false
}

pub fn Delivery.undo(edit self, order: Order) {
  @attempts = @moves(order)
  @was_just_undone = @attempts.pop() is not none
}

pub type Hint = next(Move) | go_back(moves: Int)

// Returns none if the order has been filled.
pub fn Delivery.hint(self, order: Order) -> Hint? {
  moves = @moves(order)
  for undone in 0..=moves.size {
    way = solver.shortest_way(order.after(moves[..moves.size - undone]), order.wishes) else continue
    return if undone == 0 { :next(try way.first()) } else { :go_back(undone) }
  }

  panic("an order can always be filled from the start")
}
