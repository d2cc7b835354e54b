// The player's model, run through the moves in the notebook.
import ./address
import ./game
import ./picture/flights { Scene }
import ./rules/notes { Disagreement, batch_size, first_disagreement }
import ./rules/oven { Oven }

// The point in a batch after `count` of its notes.
pub data Bookmark { batch: Int, count: Int }

pub live model = game.study.draft.blueprint()

// For each batch, where the model first goes wrong. This is empty until the model is whole.
live disagreements: List<Disagreement?> = match @model {
  some(whole) => game.batch_notes.map(written => first_disagreement(whole, written))
  none => []
}

pub fn disagreement_in(batch: Int) -> Disagreement? { @disagreements.get(batch) else none }

// How many of a batch's notes the model gets right before it goes wrong.
pub fn agreed_count(batch: Int) -> Int {
  if @model is none { return 0 }
  disagreement_in(batch)?.index else (game.batch_notes.get(batch)?.size else 0)
}

pub live faulty_batch = @disagreements.find_where(found => found is not none)

// The line that the player has picked out in the notebook.
pub var picked: Bookmark? = none

pub fn pick(bookmark: Bookmark) {
  @picked = if @picked == bookmark { none } else { bookmark }
}

task forget_pick {
  restart on address.number, game.batch_notes

  @picked = none
}

// The model shows the line that's picked, or else the latest one, but never goes past a mistake.
pub live shown: Bookmark = {
  batch = @picked?.batch else (@faulty_batch else (game.batch_notes.size - 1))
  Bookmark { batch, count: min(agreed_count(batch), @picked?.count else Int.max_value()) }
}

pub live scene: Scene? = {
  written = game.batch_notes.get(@shown.batch) else []
  moves = written[..@shown.count].map(note => note.move)
  @model.map(whole => Scene(Oven(whole, batch_size), moves))
}
