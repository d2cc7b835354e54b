// All that the player has done with one oven, and the stars that it has earned.
import ./delivery { Delivery }
import ./order { Order }
import ./oven { Move }
import ./study { Study }

pub data Progress {
  study: Study = Study {},
  delivery: Delivery = Delivery {},
  // These outlast the delivery that earned them.
  has_delivered: Bool = false,
  has_made_par: Bool = false,
}

// A move is an experiment until the oven has been matched, and part of the delivery afterward.
pub fn Progress.play(edit self, order: Order, move: Move) {
  if not @study.is_matched { return @study.current.moves.push(move) }

  @delivery.play(order, move)
  if @delivery.status(order) == :delivered {
    @has_delivered = true
    if not @delivery.had_hint and @delivery.moves(order).size <= order.par() {
      @has_made_par = true
    }
  }
}

pub type Star = unaided | delivered | par

pub fn Progress.has(self, star: Star) -> Bool {
  match star {
    :unaided => @study.is_matched and not @study.had_help
    :delivered => @has_delivered
    :par => @has_made_par
  }
}
