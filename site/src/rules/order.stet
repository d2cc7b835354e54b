// A customer's order. There's no way to make one that its oven can't fill.
import ./blueprint { Blueprint }
import ./compartment { Mark }
import ./oven { Move, Oven, replay }
import ./rulebook { State }
import ./solver

// One loaf of an order. A fussy customer asks for an exact brownness too.
pub data Wish { mark: Mark, brownness: Int? = none }

pub fn Wish.is_met_by(self, mark: Mark, brownness: Int) -> Bool {
  claim result == (mark == @mark and (@brownness is none or @brownness == brownness))

  mark == @mark and (@brownness else brownness) == brownness
}

// The loaves that have come out so far are the first ones that were asked for, each as brown as
// its wish says.
pub spec fn follows(state: State, wishes: [Wish]) -> Bool {
  state.out.size <= wishes.size and every place, mark in state.out {
    wanted = wishes[place].brownness
    mark == wishes[place].mark and (wanted is none or state.brownness.get(mark) == wanted)
  }
}

pub spec fn fills(state: State, wishes: [Wish]) -> Bool {
  state.out.size == wishes.size and follows(state, wishes)
}

// No sequence of moves fills the order from here.
pub spec fn is_out_of_reach(state: State, wishes: [Wish]) -> Bool {
  every moves: List<Move> { not fills(state.after_all(moves), wishes) }
}

// No sequence of fewer than `count` moves fills the order from here.
pub spec fn needs_at_least(state: State, wishes: [Wish], count: Int) -> Bool {
  every moves: List<Move> {
    moves.size >= count or not fills(state.after_all(moves), wishes)
  }
}

pub fn is_on_track(oven: Oven, wishes: [Wish]) -> Bool {
  claim result == follows(oven.state(), wishes)

  oven.out.size <= wishes.size
    and every place, mark in oven.out { wishes[place].is_met_by(mark, oven.brownness[mark]) }
}

pub fn is_filled(oven: Oven, wishes: [Wish]) -> Bool {
  claim result == fills(oven.state(), wishes)

  oven.out.size == wishes.size and is_on_track(oven, wishes)
}

pub type Order {
  pub readonly blueprint: Blueprint,
  pub readonly wishes: List<Wish>,
  pub readonly recipe: List<Move>,
}
  // Every order comes with a sequence of moves that fills it, starting from an empty oven.
  claim fills(State { blueprint: @blueprint, batch_size: @wishes.size }.after_all(@recipe), @wishes)

// The empty oven that a delivery starts from.
pub spec fn Order.start(self) -> State { State { blueprint: @blueprint, batch_size: @wishes.size } }

// The order that a recipe fills, in which the `fussy` loaves have to be just as brown as it makes
// them. Returns none unless the recipe brings out the whole tray.
pub fn Order.from_recipe(
  blueprint: Blueprint,
  tray_size: Int,
  recipe: [Move],
  fussy: [Mark],
) -> Order? {
  spec end = State { blueprint, batch_size: tray_size }.after_all(recipe)
  claim (result is none) == (end.out.size != tray_size)
  claim if result is some(order) {
    order.blueprint == blueprint
      and order.recipe == recipe
      and order.wishes.size == tray_size
      and every wish in order.wishes { (wish.brownness is not none) == fussy.has(wish.mark) }
  }

  oven = replay(blueprint, tray_size, recipe)
  if oven.out.size != tray_size { return none }
  wishes = oven.out.map(mark => Wish {
    mark,
    brownness: if fussy.has(mark) { oven.brownness[mark] } else { none },
  })

  Order { blueprint, wishes, recipe }
}

// Takes another recipe, if that fills the order in fewer moves.
pub fn Order.improve(edit self, recipe: [Move]) {
  claim @wishes == old @wishes and @blueprint == old @blueprint
  claim @recipe
    == if recipe.size < old @recipe.size and fills(@start().after_all(recipe), @wishes) {
      recipe
    } else {
      old @recipe
    }

  if recipe.size < @recipe.size and is_filled(@after(recipe), @wishes) { @recipe = recipe }
}

// The same loaves in the opposite order, each of any shade. Returns none if the oven can't do that.
pub fn Order.backwards(self) -> Order? {
  spec last = @wishes.size - 1
  spec opposite = range_list(0, last + 1).map(place => Wish { mark: @wishes[last - place].mark })
  claim match result {
    some(order) =>
      order.blueprint == @blueprint and order.wishes == opposite and order.has_least_par()
    none => is_out_of_reach(@start(), opposite)
  }

  wishes = @wishes.reversed().map(wish => Wish { mark: wish.mark })
  recipe = try solver.shortest_way(@after([]), wishes)
  Order { blueprint: @blueprint, wishes, recipe }
}

// The number of moves in the recipe. For every order that's played, that's the fewest possible:
// `puzzles.order_for` and `backwards` both claim `has_least_par`.
pub fn Order.par(self) -> Int { @recipe.size }

// The recipe fills the order in par, and no sequence of moves does so in fewer.
pub spec fn Order.has_least_par(self) -> Bool {
  @par() == @recipe.size and needs_at_least(@start(), @wishes, @par())
}

// The oven after these moves, with dough for just this order's tray.
pub fn Order.after(self, moves: [Move]) -> Oven {
  claim result.state() == @start().after_all(moves)

  replay(@blueprint, @wishes.size, moves)
}
