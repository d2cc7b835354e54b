import ./blueprint { chute, rack }
import ./oven { spell }

const two_bays = Blueprint(:flap, rack(3), chute(2))

// Loaf 1 has to come out first, after exactly three moves inside, and then loaf 0.
fn fussy_order() -> Order {
  Order.from_recipe(two_bays, 2, spell("LL VV P VV P"), [1]) else panic("the recipe works")
}

expect fussy_order().wishes == [Wish { mark: 1, brownness: 3 }, Wish { mark: 0 }]
expect Order.from_recipe(two_bays, 2, spell("LLP"), []) is none

test "an order is filled only by the right loaves, in order and as brown as it says" {
  order = fussy_order()
  expect is_filled(order.after(spell("LL VV PP")), order.wishes)
  expect not is_filled(order.after(spell("LL VV P")), order.wishes)
  expect is_on_track(order.after(spell("LL VV P")), order.wishes)
  expect not is_on_track(order.after(spell("LL P")), order.wishes)
  expect not is_on_track(order.after(spell("L R V V P")), order.wishes)
}

test "a recipe is replaced only by a shorter one that works" {
  var order = fussy_order()
  order.improve(spell("LL PP"))
  order.improve(spell("LL VV P VVVV P"))
  expect order.recipe == spell("LL VV P VV P")
  order.improve(spell("LL VV PP"))
  expect order.recipe == spell("LL VV PP")
}

test "backwards, an order has the same loaves in any shade, and a par of its own" {
  order = fussy_order().backwards() else panic("each loaf can go straight through")
  expect order.wishes == [Wish { mark: 0 }, Wish { mark: 1 }] and order.par() == 4
}

// Two of the three loaves would have to share a chute, where the older comes out first.
test "two chutes can't bring three loaves out backwards" {
  order = Order.from_recipe(Blueprint(:flap, chute(4), chute(4)), 3, spell("LP LP LP"), [])
    else panic("the recipe works")
  expect order.backwards() is none
}
