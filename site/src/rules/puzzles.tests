import codec
import sha256
import ./blueprint { Bay }
import ./order { is_filled }

fn expect_playable(number: OvenNumber) {
  chosen = puzzle(number)
  order = order_for(number)
  expect chosen.kit.blueprints().has(chosen.blueprint)
  expect order.blueprint == chosen.blueprint
  expect order.wishes.map(wish => wish.mark).sorted() == List.filled_by(chosen.tray_size, i => i)
  expect order.wishes.count(wish => wish.brownness is not none) == chosen.fussy_count
  expect is_filled(order.after(order.recipe), order.wishes)

  // No order can be filled by just sending each loaf straight through.
  expect order.wishes.map(wish => wish.mark) != List.filled_by(chosen.tray_size, i => i)
}

test "each lesson can be built from its kit, and has an order for its whole tray" {
  expect_playable(each(1..=10))
}

test "so can any other oven" (number: OvenNumber) { expect_playable(number) }

// Each size is the kit's parts to the power of the bays, added up over its mechanisms. So ovens
// that are all different, and all within the kit, are all that it can build.
test "a lesson's candidates are all the ovens that its kit can build, once each" {
  sizes = [16, 48, 108, 81, 243, 540, 1701, 2430, 2430, 2430]
  for index, lesson in lessons {
    kit = lesson.kit
    candidates = kit.blueprints()
    expect candidates.size == sizes[index] and Set.of(candidates).size == sizes[index]
    for candidate in candidates {
      parts = [candidate.left, candidate.right, candidate.middle else candidate.left]
      expect kit.mechanisms.has(candidate.mechanism)
      expect parts.all(part => kit.kinds.has(part.kind) and kit.capacities.has(part.capacity))
    }
  }
}

// A link is only a number, and a save is only moves. So if one of the tests below fails, people's
// links and saved games would now lead to another puzzle: mend the code, and not the test.

// The mechanism, the parts from left to right, the order with any brownness, and par.
fn summary(number: OvenNumber) -> Text {
  (blueprint, order) = (puzzle(number).blueprint, order_for(number))
  parts = Bay.all.filter_map(bay => blueprint.part(bay))
  names = parts.map(part => "{part.kind.name} {part.capacity}")
  wishes = order.wishes.map(wish => {
    letter = "ABCDEF"[wish.mark..wish.mark + 1]
    if wish.brownness is some(brownness) { "{letter}{brownness}" } else { "{letter}" }
  })

  "{blueprint.mechanism.name}, {names.join(", ")}: {wishes.join(" ")} in {order.par()}"
}

test summary {
  1           => "flap, rack 3, chute 2: B D A C in 9"
  2           => "left_paddle, chute 2, rack 3: D B C A in 9"
  3           => "right_paddle, rack 2, rack 4: D B E A C in 12"
  4           => "flap, chute 2, turntable 3: A C E B D in 11"
  5           => "left_paddle, turntable 3, chute 3: A4 C E B D in 12"
  6           => "left_trapdoor, chute 3, rack 3, chute 2: B D A E C in 12"
  7           => "right_paddle, turntable 4, turntable 2: A D5 E5 B C in 13"
  8           => "rocker, rack 3, rack 2, chute 4: B6 F C E D A in 18"
  9           => "right_trapdoor, rack 2, turntable 4, chute 3: E3 B D9 F C A in 16"
  10          => "rocker, turntable 3, turntable 3, rack 4: C7 D7 F6 A E B in 19"
  11          => "right_paddle, chute 4, chute 3: B D5 A E C in 12"
  12          => "rocker, chute 2, turntable 4, rack 4: D7 B F7 C E A in 18"
  13          => "rocker, rack 4, chute 2, chute 3: B F C E D A in 19"
  24          => "rocker, chute 2, turntable 4, chute 3: C5 A E9 B F D in 18"
  4711        => "left_trapdoor, turntable 2, turntable 2, rack 3: A2 C E B D6 in 12"
  99_010      => "left_trapdoor, rack 2, chute 2, rack 2: B3 D2 A E C in 13"
  123_456_789 => "rocker, chute 4, rack 2, chute 3: D B9 E C A in 16"
  999_999_999 => "right_trapdoor, chute 3, rack 3, chute 3: A7 D5 B C E in 14"
}

// This notices a change that moves only a few puzzles, such as another way to break a tie.
test "two hundred more numbers give the puzzles that they always have" {
  set_time_limit(120s)
  summaries = List.filled_by(200, index => summary(OvenNumber(14 + 495 * index)))
  expect codec.hex(sha256.sha256(summaries.join("\n")))
    == "8d411207644d8a3a2ec1bfcc93cc7deb6d524de299e92bad7cd9c95ed53e8cb5"
}

fn backwards_summary(number: OvenNumber) -> Text {
  order = order_for(number).backwards() else return "impossible"
  letters = order.wishes.map(wish => "ABCDEF"[wish.mark..wish.mark + 1])
  "{letters.join(" ")} in {order.par()}"
}

test backwards_summary {
  1  => "C A D B in 9"
  2  => "A C B D in 8"
  7  => "C B E D A in 11"
  11 => "impossible"
  24 => "D F B E A C in 20"
}

test "every lesson's tray can be baked backwards" {
  expect order_for(each(1..=10)).backwards() is not none
}
