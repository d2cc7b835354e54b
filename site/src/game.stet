// The oven that's being played, and the player's progress with it, which is saved in the browser.
import json { Json }
import storage
import ./picture/flights { Scene }
import ./rules/notes { batch_size }
import ./rules/oven { Move, Oven }
import ./rules/progress { Progress }
import ./rules/puzzles { OvenNumber }

data Saved { ovens: Map<Int, Progress> = Map() }
Saved is Json

live store = storage.slot("bakery", Saved {})

pub const number: OvenNumber = 1
pub live puzzle = puzzles.puzzle(number)

live saved = @store.value.ovens.get(number) else Progress {}
pub live study = @saved.study

pub live scene = Scene(Oven(@puzzle.blueprint, batch_size), @study.current.moves)

pub fn play(move: Move) {
  @store.change(it => it.ovens.get_or_insert(number, Progress {}).study.current.moves.push(move))
}
