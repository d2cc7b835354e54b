// The oven that's being played, and the player's progress with it.
import ./address
import ./picture/flights { Scene }
import ./rules/blueprint { Bay, Capacity, Kind, Mechanism }
import ./rules/delivery { Delivery }
import ./rules/draft { Correction }
import ./rules/experiment { Step }
import ./rules/notes { batch_size, suspects_among }
import ./rules/order { Order }
import ./rules/oven { Move, Oven }
import ./rules/progress { Progress }
import ./rules/puzzles
import ./rules/study { Verdict }
import ./save
import ./sound
import ./suggesting
import ./visit { for_this_visit }

pub live puzzle = puzzles.puzzle(address.number)
live first_order = puzzles.order_for(address.number)
pub live backwards_order = @first_order.backwards()

pub live progress = save.progress_of(address.number)
pub live study = @progress.study
pub live is_matched = @study.is_matched

pub live batch_notes = @study.notes(@puzzle.blueprint)

// The candidates are all the ovens that the kit can build, and the suspects are those that fit.
pub live candidates = @puzzle.kit.blueprints()
pub live suspects = suspects_among(@candidates, @batch_notes)

// The backwards tray is played on a scratch copy of an oven's progress, which is never saved.
data BackwardsTray { order: Order, original: Progress, scratch: Progress }

live begun = for_this_visit<BackwardsTray>(address.number, tray => tray.original == @progress)
live backwards = @begun.value
pub live is_backwards = @backwards is not none

pub fn begin_backwards() {
  wanted = @backwards_order else return
  scratch = Progress { ..@progress, delivery: Delivery {} }
  @begun.keep(BackwardsTray { order: wanted, original: @progress, scratch })
}

pub fn end_backwards() { @begun.end() }

// The order that's on the ticket, and its delivery.
pub live order = @backwards?.order else @first_order
pub live delivery = @backwards?.scratch.delivery else @progress.delivery
pub live status = @delivery.status(@order)

pub live scene = {
  attempts = @delivery.attempts
  if not @is_matched {
    Scene(Oven(@puzzle.blueprint, batch_size), @study.current.moves)
  } else if @delivery.was_just_undone {
    // The oven stands still, or the move before would seem to be made again.
    Scene { oven: @order.after(attempts), beat: attempts.size }
  } else {
    Scene(@order.after([]), attempts)
  }
}

fn change<R: Owned>(make_change: pure fn(edit Progress) -> R) -> R {
  var tray = copy @backwards else return save.change(address.number, make_change)
  answer = make_change(edit tray.scratch)
  @begun.keep(tray)
  answer
}

// A click, a key and "Run it" all come through here, so they leave the same notes.
fn take_step(step: Step) {
  wanted = @order
  suggesting.tick_off(step)
  match step {
    :press(move) => change(it => it.play(wanted, move))
    :new_batch => change(it => it.study.start_batch())
  }
}

pub fn play(move: Move) {
  if @status != :under_way { return }
  take_step(:press(move))
  if @scene.latest is some(step) { sound.accompany(step.outcome) }
  if @status == :delivered { sound.shop_bell() }
}

pub fn start_batch() { take_step(:new_batch) }

pub fn run_suggestion() {
  // The steps mustn't be run on notes that another tab has changed, even if this one hasn't heard.
  save.read_again()
  while suggesting.shown?.next() is some(step) { take_step(step) }
  if suggesting.shown is not none and @scene.latest is some(last) { sound.accompany(last.outcome) }
}

pub fn choose_mechanism(mechanism: Mechanism) { change(it => it.study.draft.mechanism = mechanism) }

pub fn choose_kind(bay: Bay, kind: Kind) { change(it => it.study.draft.choice(bay).kind = kind) }

pub fn choose_capacity(bay: Bay, capacity: Capacity) {
  change(it => it.study.draft.choice(bay).capacity = capacity)
}

pub fn submit_model() -> Verdict {
  truth = @puzzle.blueprint
  change(it => it.study.submit(truth))
}

pub fn ask_for_part() -> Correction? {
  truth = @puzzle.blueprint
  change(it => it.study.ask_for_part(truth))
}

pub fn undo() {
  wanted = @order
  change(it => it.delivery.undo(wanted))
}

pub fn restart_delivery() { change(it => it.delivery = Delivery {}) }

pub fn record_hint() { change(it => it.delivery.had_hint = true) }
