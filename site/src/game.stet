// The oven that's being played, and the player's progress with it.
import browser
import ./address
import ./picture/flights { Scene }
import ./rules/blueprint { Bay, Capacity, Kind, Mechanism }
import ./rules/delivery { Delivery }
import ./rules/draft { Correction }
import ./rules/experiment { Step, best_experiment }
import ./rules/notes { batch_size, suspects_among }
import ./rules/order { Order }
import ./rules/oven { Move, Oven }
import ./rules/progress { Progress }
import ./rules/puzzles { OvenNumber }
import ./rules/study { Verdict }
import ./rules/suggestion { Suggestion }
import ./save
import ./sound

pub live puzzle = puzzles.puzzle(address.number)
live first_order = puzzles.order_for(address.number)
pub live backwards_order = @first_order.backwards()

pub live progress = save.progress_of(address.number)
pub live study = @progress.study
pub live is_matched = @study.is_matched

pub live batch_notes = @study.notes(@puzzle.blueprint)

// The candidates are all the ovens that the kit can build, and the suspects are those that fit.
pub live candidates = @puzzle.kit.blueprints()
pub live suspects = suspects_among(@candidates, @batch_notes)

// The latest suggestion, and the oven that it was asked for.
var asked: (OvenNumber, Suggestion)? = none

pub live suggestion: Suggestion? = match @asked {
  some((asked_at, given)) if asked_at == address.number and given.stands_in(@study) => given
  else => none
}

// Once it's down it stays down, even if the player or the notes come back to where they were.
task forget_suggestion {
  run while @asked is not none and @suggestion is none

  @asked = none
}

pub fn suggest() {
  found = best_experiment(@suspects, @study.current.moves) else return
  @asked = (address.number, Suggestion(found, @study))
}

// The backwards tray is played on a scratch copy of an oven's progress, which is never saved.
data BackwardsTray { number: OvenNumber, order: Order, original: Progress, scratch: Progress }

var begun: BackwardsTray? = none

live backwards: BackwardsTray? = match @begun {
  some(tray) if tray.number == address.number and tray.original == @progress => tray
  else => none
}

pub live is_backwards = @backwards is not none

// Once it's over it stays over, even if the player or the progress come back to where they were.
task forget_backwards {
  run while @begun is not none and not @is_backwards

  end_backwards()
}

pub fn begin_backwards() {
  wanted = @backwards_order else return
  scratch = Progress { ..@progress, delivery: Delivery {} }
  @begun = BackwardsTray { number: address.number, order: wanted, original: @progress, scratch }
}

pub fn end_backwards() { @begun = none }

// A browser may keep the page alive behind its Back button, so leaving has to end what a reload
// would. Looking at another tab isn't leaving.
task forget_on_leaving {
  loop {
    _ = await window.next_pagehide()
    @asked = none
    end_backwards()
  }
}

// The order that's on the ticket, and its delivery.
pub live order = @backwards?.order else @first_order
pub live delivery = @backwards?.scratch.delivery else @progress.delivery
pub live status = @delivery.status(@order)

pub live scene = {
  attempts = @delivery.attempts
  if not @is_matched {
    Scene(Oven(@puzzle.blueprint, batch_size), @study.current.moves)
  } else if @delivery.was_just_undone {
    // The oven stands still, or the move before would seem to be made again.
    Scene { oven: @order.after(attempts), beat: attempts.size }
  } else {
    Scene(@order.after([]), attempts)
  }
}

fn change<R: Owned>(make_change: pure fn(edit Progress) -> R) -> R {
  if @is_backwards and edit @begun is some(tray) { return make_change(edit tray.scratch) }
  save.change(address.number, make_change)
}

// A click, a key and "Run it" all come through here, so they leave the same notes.
fn take_step(step: Step) {
  (wanted, followed) = (@order, @suggestion?.after(step))
  match step {
    :press(move) => change(it => it.play(wanted, move))
    :new_batch => change(it => it.study.start_batch())
  }

  @asked = followed.map(ticked => (address.number, ticked))
}

pub fn play(move: Move) {
  if @status != :under_way { return }
  take_step(:press(move))
  if @scene.latest is some(step) { sound.accompany(step.outcome) }
  if @status == :delivered { sound.shop_bell() }
}

pub fn start_batch() { take_step(:new_batch) }

pub fn run_suggestion() {
  // The steps mustn't be run on notes that another tab has changed, even if this one hasn't heard.
  save.read_again()
  while @suggestion?.next() is some(step) { take_step(step) }
  if @suggestion is not none and @scene.latest is some(last) { sound.accompany(last.outcome) }
}

pub fn choose_mechanism(mechanism: Mechanism) { change(it => it.study.draft.mechanism = mechanism) }

pub fn choose_kind(bay: Bay, kind: Kind) { change(it => it.study.draft.choice(bay).kind = kind) }

pub fn choose_capacity(bay: Bay, capacity: Capacity) {
  change(it => it.study.draft.choice(bay).capacity = capacity)
}

pub fn submit_model() -> Verdict {
  truth = @puzzle.blueprint
  change(it => it.study.submit(truth))
}

pub fn ask_for_part() -> Correction? {
  truth = @puzzle.blueprint
  change(it => it.study.ask_for_part(truth))
}

pub fn undo() {
  wanted = @order
  change(it => it.delivery.undo(wanted))
}

pub fn restart_delivery() { change(it => it.delivery = Delivery {}) }

pub fn record_hint() { change(it => it.delivery.had_hint = true) }
