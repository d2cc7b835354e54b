// An experiment that the player has asked for, which stands for as long as its steps are followed.
import ./experiment { Experiment, Step }
import ./study { Batch, Study }

pub type Suggestion {
  pub readonly experiment: Experiment,
  // How many of its steps have been ticked off.
  pub readonly taken: Int = 0,
  // The notebook's batches, as those steps should have left them.
  batches: List<Batch>,
}

pub fn Suggestion.new(experiment: Experiment, study: Study) -> Suggestion {
  Suggestion { experiment, batches: study.batches() }
}

pub fn Suggestion.stands_in(self, study: Study) -> Bool {
  not study.is_matched and study.batches() == @batches
}

// Returns none once the last step has been taken.
pub fn Suggestion.next(self) -> Step? { @experiment.steps().get(@taken) }

// Ticks off a step that's about to be taken in this study, or returns none if it isn't the next.
pub fn Suggestion.after(self, step: Step, take study: Study) -> Suggestion? {
  if @next() != step { return none }
  match step {
    :press(move) => study.current.moves.push(move)
    :new_batch => study.start_batch()
  }

  Suggestion { ..self, taken: @taken + 1, batches: study.batches() }
}
