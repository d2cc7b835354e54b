// The player's progress with every oven, which is kept in the browser and shared by its tabs.
import json { Json }
import storage
import ./rules/progress { Progress }
import ./rules/puzzles { OvenNumber }

data Saved { ovens: Map<OvenNumber, Progress> = Map() }
Saved is Json

spec fn Saved.is_same_except_at(self, earlier: Saved, number: OvenNumber) -> Bool {
  every other: OvenNumber {
    other == number or @ovens.get(other) == earlier.ovens.get(other)
  }
}

fn Saved.change<R: Owned>(
  edit self,
  number: OvenNumber,
  make_change: pure fn(edit Progress) -> R,
) -> R {
  // Whatever is done at one oven, the others keep their notes and stars.
  claim @is_same_except_at(old self, number)

  @ovens.get_or_insert(number, Progress {}).change(make_change)
}

fn Saved.brick_up(edit self, number: OvenNumber) {
  claim not @ovens.has(number) and @is_same_except_at(old self, number)

  @ovens.retain((tried, _) => tried != number)
}

live store = storage.slot("bakery", Saved {})
pub live is_unreadable = @store.is_unreadable
pub live tried_numbers = @store.value.ovens.keys()

pub fn progress_of(number: OvenNumber) -> Progress {
  @store.value.ovens.get(number) else Progress {}
}

// Catches up with any change that another tab has made, and this one hasn't heard of.
pub fn read_again() { @store.read_again() }

pub fn change<R: Owned>(number: OvenNumber, make_change: pure fn(edit Progress) -> R) -> R {
  @store.change(it => it.change(number, make_change))
}

// Wipes this oven's notes, model and stars.
pub fn brick_up(number: OvenNumber) { @store.change(it => it.brick_up(number)) }
