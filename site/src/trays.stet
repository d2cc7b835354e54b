// The tray that's in play. The first is part of the saved progress, and earns the stars. The
// backwards one is only a delivery, which lasts for this visit.
import ./address
import ./game
import ./rules/delivery { Delivery }
import ./rules/order { Order }
import ./rules/oven { Move }
import ./rules/progress { Progress }
import ./rules/puzzles
import ./save
import ./visit { for_this_visit }

pub type Tray = first | backwards

live first_order = puzzles.order_for(address.number)
pub live backwards_order = @first_order.backwards()

// Any change to the oven's saved progress ends the tray, so it remembers how that stood.
data BackwardsTray { order: Order, delivery: Delivery, begun_at: Progress }

live backwards =
  for_this_visit<BackwardsTray>(address.number, tray => tray.begun_at == game.progress)

pub fn begin_backwards() {
  wanted = @backwards_order else return
  @backwards.keep(BackwardsTray { order: wanted, delivery: Delivery {}, begun_at: game.progress })
}

pub fn end_backwards() { @backwards.end() }

pub live in_play: Tray = if @backwards.value is none { :first } else { :backwards }
pub live order = @backwards.value?.order else @first_order
pub live delivery = @backwards.value?.delivery else game.progress.delivery
pub live status = @delivery.status(@order)

// On the first tray, the progress takes the move. It awards any star, and until the oven is matched
// it writes the move in the notes instead.
pub fn play(move: Move) {
  wanted = @order
  match @in_play {
    :first => save.change(address.number, progress => progress.play(wanted, move))
    :backwards => change_backwards(delivery => delivery.play(wanted, move))
  }
}

fn change_delivery(make_change: pure fn(edit Delivery)) {
  match @in_play {
    :first => save.change(address.number, progress => make_change(edit progress.delivery))
    :backwards => change_backwards(make_change)
  }
}

fn change_backwards(make_change: pure fn(edit Delivery)) {
  var tray = copy @backwards.value else panic("the backwards tray is in play")
  make_change(edit tray.delivery)
  @backwards.keep(tray)
}

pub fn undo() {
  wanted = @order
  change_delivery(it => it.undo(wanted))
}

pub fn start_over() { change_delivery(it => it = Delivery {}) }

pub fn record_hint() { change_delivery(it => it.had_hint = true) }
