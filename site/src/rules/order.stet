// A customer's order. There's no way to make one that its oven can't fill.
import ./blueprint { Blueprint }
import ./compartment { Mark }
import ./oven { Move, Oven, replay }

// One loaf of an order. A fussy customer asks for an exact brownness too.
pub data Wish { mark: Mark, brownness: Int? = none }

pub fn Wish.is_met_by(self, mark: Mark, brownness: Int) -> Bool {
  claim result == (mark == @mark and (@brownness is none or @brownness == brownness))

  mark == @mark and (@brownness else brownness) == brownness
}

// Whether the loaves that have come out so far are the first ones that were asked for.
pub fn is_on_track(oven: Oven, wishes: [Wish]) -> Bool {
  oven.out.size <= wishes.size
    and every place, mark in oven.out { wishes[place].is_met_by(mark, oven.brownness[mark]) }
}

pub fn is_filled(oven: Oven, wishes: [Wish]) -> Bool {
  oven.out.size == wishes.size and is_on_track(oven, wishes)
}

pub type Order {
  pub readonly blueprint: Blueprint,
  pub readonly wishes: List<Wish>,
  pub readonly recipe: List<Move>,
}
  // Every order comes with a sequence of moves that fills it, starting from an empty oven.
  claim is_filled(replay(@blueprint, @wishes.size, @recipe), @wishes)

// The order that a recipe fills, in which the `fussy` loaves have to be just as brown as it makes
// them. Returns none unless the recipe brings out the whole tray.
pub fn Order.from_recipe(
  blueprint: Blueprint,
  tray_size: Int,
  recipe: [Move],
  fussy: [Mark],
) -> Order? {
  claim (result is none) == (replay(blueprint, tray_size, recipe).out.size != tray_size)

  oven = replay(blueprint, tray_size, recipe)
  if oven.out.size != tray_size { return none }
  wishes = oven.out.map(mark => Wish {
    mark,
    brownness: if fussy.has(mark) { oven.brownness[mark] } else { none },
  })

  Order { blueprint, wishes, recipe }
}

// Takes another recipe, if that fills the order in fewer moves.
pub fn Order.improve(edit self, recipe: [Move]) {
  claim @wishes == old @wishes and @blueprint == old @blueprint

  if recipe.size < @recipe.size and is_filled(@after(recipe), @wishes) { @recipe = recipe }
}

// The number of moves in the best recipe that's known.
pub fn Order.par(self) -> Int { @recipe.size }

// The oven after these moves, with dough for just this order's tray.
pub fn Order.after(self, moves: [Move]) -> Oven { replay(@blueprint, @wishes.size, moves) }
