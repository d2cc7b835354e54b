// The oven that's being played, and the player's progress with it, which is saved in the browser.
import json { Json }
import storage
import ./picture/flights { Scene }
import ./rules/blueprint { Bay, Capacity, Kind, Mechanism }
import ./rules/delivery { Delivery, Hint }
import ./rules/draft { Correction }
import ./rules/notes { batch_size, fits }
import ./rules/oven { Move, Oven }
import ./rules/progress { Progress }
import ./rules/puzzles { OvenNumber }
import ./rules/study { Verdict }

data Saved { ovens: Map<Int, Progress> = Map() }
Saved is Json

live store = storage.slot("bakery", Saved {})

pub const number: OvenNumber = 1
pub live puzzle = puzzles.puzzle(number)
pub live order = puzzles.order_for(number)

pub live progress = @store.value.ovens.get(number) else Progress {}
pub live study = @progress.study
pub live is_matched = @study.is_matched

pub live batch_notes = @study.notes(@puzzle.blueprint)

// The suspects are all the ovens that the kit can build.
pub live suspects = @puzzle.kit.blueprints()
pub live suspect_count = @suspects.count(suspect => fits(suspect, @batch_notes))

pub live status = @progress.delivery.status(@order)

pub live scene = if @is_matched {
  Scene(@order.after([]), @progress.delivery.attempts)
} else {
  Scene(Oven(@puzzle.blueprint, batch_size), @study.current.moves)
}

fn change<R: Owned>(make_change: pure fn(edit Progress) -> R) -> R {
  @store.change(it => make_change(edit it.ovens.get_or_insert(number, Progress {})))
}

pub fn play(move: Move) {
  wanted = @order
  change(it => it.play(wanted, move))
}

pub fn start_batch() { change(it => it.study.start_batch()) }

pub fn choose_mechanism(mechanism: Mechanism) { change(it => it.study.draft.mechanism = mechanism) }

pub fn choose_kind(bay: Bay, kind: Kind) { change(it => it.study.draft.choice(bay).kind = kind) }

pub fn choose_capacity(bay: Bay, capacity: Capacity) {
  change(it => it.study.draft.choice(bay).capacity = capacity)
}

pub fn submit_model() -> Verdict {
  truth = @puzzle.blueprint
  change(it => it.study.submit(truth))
}

pub fn ask_for_part() -> Correction? {
  truth = @puzzle.blueprint
  change(it => it.study.ask_for_part(truth))
}

pub fn undo() {
  wanted = @order
  change(it => it.delivery.undo(wanted))
}

pub fn restart_delivery() { change(it => it.delivery = Delivery {}) }

pub fn take_hint() -> Hint? {
  change(it => it.delivery.had_hint = true)
  @progress.delivery.hint(@order)
}
