// The first half of a puzzle, in which the player works out what's behind the wall.
import ./blueprint { Blueprint }
import ./draft { Correction, Draft }
import ./inspection
import ./notes { Note, explains_all, fits, observe, suspects_among }
import ./oven { Move }

// Only the moves are kept. What came of them is always worked out again from the oven's rules.
pub data Batch { moves: List<Move> = [], is_bakers: Bool = false }

pub data Study {
  finished: List<Batch> = [],
  current: Batch = Batch {},
  draft: Draft = Draft {},
  is_matched: Bool = false,
  had_help: Bool = false,
}

pub fn Study.batches(self) -> List<Batch> { @finished + [@current] }

// Each of the earlier batches is still in its place, and begins with the moves that it had.
pub spec fn Study.keeps_notes_of(self, earlier: Study) -> Bool {
  batches = @finished + [@current]
  earlier.finished.size <= @finished.size
    and every index, batch in earlier.finished + [earlier.current] {
      batches[index].moves.starts_with(batch.moves)
    }
}

pub fn Study.notes(self, truth: Blueprint) -> List<List<Note>> {
  // Every attempt of every batch is written down, with what the hidden oven did.
  claim result.size == @finished.size + 1
  claim every index, batch in @finished + [@current] {
    result[index].map(note => note.move) == batch.moves
  }

  claim explains_all(truth, result)

  @batches().map(batch => observe(truth, batch.moves))
}

// Whatever the player tries, the notes never rule out the oven that's really there.
pub fn truth_is_counted(
  study: Study,
  truth: Blueprint,
  candidates: [Blueprint],
) -> ProofOnly<Bool> {
  claim result

  suspects = suspects_among(candidates, study.notes(truth))
  proof_only(not candidates.has(truth) or suspects.has(truth))
}

// Rakes out the oven, so that the next move finds it as it was at first.
pub fn Study.start_batch(edit self) {
  spec before = old self
  spec kept = if before.current.moves.is_empty() {
    before.finished
  } else {
    before.finished + [before.current]
  }

  claim @finished == kept and self == Study { ..before, finished: @finished, current: Batch {} }

  ended = replace(edit @current, Batch {})
  if not ended.moves.is_empty() { @finished.push(ended) }
}

pub type Verdict = not_ready | matched | shown_up

// The baker only looks at a whole model that fits the notes, so a slip of the hand costs nothing.
pub fn Study.submit(edit self, truth: Blueprint) -> Verdict {
  claim (result == :matched) == (old @draft.blueprint() == truth)
  claim @is_matched == (old @is_matched or result == :matched)

  // Only a guess that's shown up counts against the player, and never once the wall is down.
  claim @had_help == (old @had_help or result == :shown_up)
  claim if result == :not_ready { self == old self }
  claim if old @is_matched { self == old self }

  // A wrong model is shown up just when it fits the notes, so no real guess is free.
  claim (result == :shown_up)
    == (not old @is_matched
      and old @draft.blueprint() is some(guess)
      and guess != truth
      and explains_all(guess, (old self).notes(truth)))

  // The baker's batch rules the guess out, and takes nothing from the player.
  claim if result == :shown_up and @draft.blueprint() is some(guess) {
    inspection.shows_up(truth, guess, @current.moves)
  }

  claim @keeps_notes_of(old self) and @draft == old @draft

  model = @draft.blueprint() else return :not_ready
  if model == truth {
    @is_matched = true
    return :matched
  }

  if @is_matched or not fits(model, @notes(truth)) { return :not_ready }
  moves = inspection.counterexample(truth, model) else panic("the trials tell all ovens apart")
  @start_batch()
  @current = Batch { moves, is_bakers: true }
  @had_help = true
  :shown_up
}

// The oven may have been matched in another tab, while this one was asking.
pub fn Study.ask_for_part(edit self, truth: Blueprint) -> Correction? {
  claim if old @is_matched { result is none and self == old self } else { @had_help }
  claim self == Study { ..old self, draft: @draft, had_help: @had_help }

  // The baker never misleads, and only finds nothing to change in a model that's right.
  claim if not old @is_matched { (result is none) == (old @draft.blueprint() == truth) }
  claim if result is some(:mechanism(said)) { said == truth.mechanism and said == @draft.mechanism }
  claim if result is some(:part(bay, said)) { truth.part(bay) == said and @draft.part(bay) == said }

  if @is_matched { return none }
  @had_help = true
  @draft.correct(truth)
}
