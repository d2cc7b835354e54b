import ./order { is_filled }

fn expect_playable(number: OvenNumber) {
  chosen = puzzle(number)
  order = order_for(number)
  expect chosen.kit.blueprints().has(chosen.blueprint)
  expect order.blueprint == chosen.blueprint
  expect order.wishes.map(wish => wish.mark).sorted() == List.filled_by(chosen.tray_size, i => i)
  expect order.wishes.count(wish => wish.brownness is not none) == chosen.fussy_count
  expect is_filled(order.after(order.recipe), order.wishes)

  // No order can be filled by just sending each loaf straight through.
  expect order.wishes.map(wish => wish.mark) != List.filled_by(chosen.tray_size, i => i)
}

test "each lesson can be built from its kit, and has an order for its whole tray" {
  expect_playable(each(1..=10))
}

test "so can any other oven" (number: OvenNumber) { expect_playable(number) }

// Each size is the kit's parts to the power of the bays, added up over its mechanisms. So ovens
// that are all different, and all within the kit, are all that it can build.
test "a lesson's suspects are all the ovens that its kit can build, once each" {
  sizes = [16, 48, 108, 81, 243, 540, 1701, 2430, 2430, 2430]
  for index, lesson in lessons {
    kit = lesson.kit
    suspects = kit.blueprints()
    expect suspects.size == sizes[index] and Set.of(suspects).size == sizes[index]
    for suspect in suspects {
      parts = [suspect.left, suspect.right, suspect.middle else suspect.left]
      expect kit.mechanisms.has(suspect.mechanism)
      expect parts.all(part => kit.kinds.has(part.kind) and kit.capacities.has(part.capacity))
    }
  }
}
