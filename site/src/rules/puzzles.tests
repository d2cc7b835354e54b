import ./order { is_filled }

fn expect_playable(number: OvenNumber) {
  chosen = puzzle(number)
  order = order_for(number)
  expect chosen.kit.blueprints().has(chosen.blueprint)
  expect order.blueprint == chosen.blueprint
  expect order.wishes.map(wish => wish.mark).sorted() == List.filled_by(chosen.tray_size, i => i)
  expect order.wishes.count(wish => wish.brownness is not none) == chosen.fussy_count
  expect is_filled(order.after(order.recipe), order.wishes)

  // No order can be filled by just sending each loaf straight through.
  expect order.wishes.map(wish => wish.mark) != List.filled_by(chosen.tray_size, i => i)
}

test "each lesson can be built from its kit, and has an order for its whole tray" {
  expect_playable(each(1..=10))
}

test "so can any other oven" (number: OvenNumber) { expect_playable(number) }
