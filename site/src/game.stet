// The oven that's being played, the player's study of it, and the model that they build.
import ./address
import ./rules/blueprint { Bay, Capacity, Kind, Mechanism }
import ./rules/draft { Correction }
import ./rules/notes { suspects_among }
import ./rules/puzzles
import ./rules/study { Verdict }
import ./save

pub live puzzle = puzzles.puzzle(address.number)
pub live progress = save.progress_of(address.number)
pub live study = @progress.study
pub live is_matched = @study.is_matched

pub live batch_notes = @study.notes(@puzzle.blueprint)

// The candidates are all the ovens that the kit can build, and the suspects are those that fit.
pub live candidates = @puzzle.kit.blueprints()
pub live suspects = suspects_among(@candidates, @batch_notes)

pub fn choose_mechanism(mechanism: Mechanism) {
  save.change(address.number, it => it.study.draft.mechanism = mechanism)
}

pub fn choose_kind(bay: Bay, kind: Kind) {
  save.change(address.number, it => it.study.draft.choice(bay).kind = kind)
}

pub fn choose_capacity(bay: Bay, capacity: Capacity) {
  save.change(address.number, it => it.study.draft.choice(bay).capacity = capacity)
}

pub fn submit_model() -> Verdict {
  truth = @puzzle.blueprint
  save.change(address.number, it => it.study.submit(truth))
}

pub fn ask_for_part() -> Correction? {
  truth = @puzzle.blueprint
  save.change(address.number, it => it.study.ask_for_part(truth))
}
