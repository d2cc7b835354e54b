import ./blueprint { Blueprint, chute, rack }
import ./order { Order }
import ./oven { replay, spell }

// Tries every sequence of up to `budget` moves, with none of the solver's shortcuts.
fn can_fill(oven: Oven, wishes: [Wish], budget: Int) -> Bool {
  if is_filled(oven, wishes) { return true }
  budget > 0 and Move.all.any(move => {
    var next = copy oven
    next.play(move).is_move() and can_fill(next, wishes, budget - 1)
  })
}

test "the solver's way works, and no shorter one does" (
  blueprint: Blueprint,
  opening: [Move; 6],
  is_fussy: Bool,
) {
  recipe = opening.list() + spell("LRL VPVPVPVP L VPVP")
  order = Order.from_recipe(blueprint, 3, recipe, if is_fussy { [1] } else { [] })
    else panic("the recipe empties the oven")
  way = shortest_way(order.after([]), order.wishes) else panic("the recipe is one way")
  expect is_filled(order.after(way), order.wishes)
  expect not can_fill(order.after([]), order.wishes, way.size - 1)
}

test "the solver goes on from the middle of a delivery, or says that it can't" {
  blueprint = Blueprint(:flap, rack(3), chute(3))
  wishes = [Wish { mark: 1 }, Wish { mark: 0, brownness: 3 }]
  expect shortest_way(replay(blueprint, 2, spell("L")), wishes) == spell("LPP")
  expect shortest_way(replay(blueprint, 2, spell("LLPP")), wishes) == spell("")

  // Loaf 0 is ahead in the chute, then it's overdone, and then it has come out too early.
  expect shortest_way(replay(blueprint, 2, spell(each("R", "LVV", "LP"))), wishes) is none
}
