// All that the player has done with one oven, and the stars that it has earned.
import ./delivery { Delivery }
import ./order { Order, fills }
import ./oven { Move }
import ./study { Batch, Study }

pub data Progress {
  study: Study = Study {},
  delivery: Delivery = Delivery {},
  // These outlast the delivery that earned them.
  has_delivered: Bool = false,
  has_made_par: Bool = false,
}

pub spec fn Progress.is_delivered(self, order: Order) -> Bool {
  @study.is_matched and fills(@delivery.state(order), order.wishes)
}

pub spec fn Progress.is_delivered_in_par(self, order: Order) -> Bool {
  @is_delivered(order) and not @delivery.had_hint and @delivery.counted(order).size <= order.par()
}

// A move is an experiment until the oven has been matched, and part of the delivery afterward.
pub fn Progress.play(edit self, order: Order, move: Move) {
  spec before = old self

  // A star is earned just when its deed is done.
  claim @has(:delivered) == (before.has(:delivered) or @is_delivered(order))
  claim @has(:par) == (before.has(:par) or @is_delivered_in_par(order))

  // An experiment only adds to the notes, and a delivery leaves them alone.
  claim if before.study.is_matched {
    made = if before.delivery.is_under_way(order) { [move] } else { [] }
    @delivery.attempts == before.delivery.attempts + made
      and @delivery.had_hint == before.delivery.had_hint
      and @study == before.study
  } else {
    current = Batch { ..before.study.current, moves: @study.current.moves }
    @study.current.moves == before.study.current.moves + [move]
      and self == Progress { ..before, study: Study { ..before.study, current } }
  }

  if not @study.is_matched { return @study.current.moves.push(move) }

  @delivery.play(order, move)
  if @delivery.status(order) == :delivered {
    @has_delivered = true
    if not @delivery.had_hint and @delivery.moves(order).size <= order.par() {
      @has_made_par = true
    }
  }
}

pub type Star = unaided | delivered | par

pub fn Progress.has(self, star: Star) -> Bool {
  claim if star == :unaided { result == (@study.is_matched and not @study.had_help) }

  match star {
    :unaided => @study.is_matched and not @study.had_help
    :delivered => @has_delivered
    :par => @has_made_par
  }
}

// The page makes every change through here, so these are proved of each one that it passes.
pub fn Progress.change<R: Owned>(edit self, make_change: pure fn(edit Progress) -> R) -> R {
  spec before = old self

  // A star is never taken back.
  claim every star: Star {
    if before.has(star) { @has(star) }
  }

  // No note is ever lost, and the wall never goes back up.
  claim @study.keeps_notes_of(before.study)
  claim if before.study.is_matched { @study.is_matched }

  // Help is never forgotten, and a hint only goes with all of its delivery's moves.
  claim if before.study.had_help { @study.had_help }
  claim if before.delivery.had_hint { @delivery.had_hint or @delivery.attempts.is_empty() }

  // Nobody delivers through the wall, or makes par on a hint.
  claim if @has(:delivered) and not before.has(:delivered) { before.study.is_matched }
  claim if @has(:par) and not before.has(:par) { @has(:delivered) and not before.delivery.had_hint }

  make_change(edit self)
}
