// The real oven at work: how it stands, and what its four controls, New batch and Run it do.
import ./address
import ./game
import ./picture/flights { Scene }
import ./rules/experiment { Step }
import ./rules/notes { batch_size }
import ./rules/oven { Move, Oven }
import ./save
import ./sound
import ./suggesting
import ./trays

pub live scene = {
  attempts = trays.delivery.attempts
  if not game.is_matched {
    Scene(Oven(game.puzzle.blueprint, batch_size), game.study.current.moves)
  } else if trays.delivery.was_just_undone {
    // The oven stands still, or the move before would seem to be made again.
    Scene { oven: trays.order.after(attempts), beat: attempts.size }
  } else {
    Scene(trays.order.after([]), attempts)
  }
}

// A click, a key and "Run it" all come through here, so they leave the same notes.
fn take_step(step: Step) {
  suggesting.tick_off(step)
  match step {
    :press(move) => trays.play(move)
    :new_batch => save.change(address.number, it => it.study.start_batch())
  }
}

pub fn play(move: Move) {
  if trays.status != :under_way { return }
  take_step(:press(move))
  if @scene.latest is some(latest) { sound.accompany(latest.outcome) }
  if trays.status == :delivered { sound.shop_bell() }
}

pub fn start_batch() { take_step(:new_batch) }

pub fn run_suggestion() {
  // The steps mustn't be run on notes that another tab has changed, even if this one hasn't heard.
  save.read_again()
  while suggesting.shown?.next() is some(step) { take_step(step) }
  if suggesting.shown is not none and @scene.latest is some(latest) {
    sound.accompany(latest.outcome)
  }
}
