import ./oven { spell }
import ./puzzles { OvenNumber, order_for }

// The first oven has a rack of three on the left and a chute of two on the right. Its order is for
// loaves 1, 3, 0 and 2.
fn first_order() -> Order { order_for(1) }

fn after(letters: Str) -> Delivery {
  order = first_order()
  var delivery = Delivery {}
  for move in spell(letters) { delivery.play(order, move) }
  delivery
}

expect after("LLRP").status(first_order()) == :under_way
expect after("LLRP LPP VP").status(first_order()) == :delivered
expect after("LP").status(first_order()) == :spoiled
expect after("LP LLV") == after("LP")

test "undo takes back the last real move, and whatever was refused" {
  var delivery = after("P RRR R")
  expect delivery.moves(first_order()) == spell("RR")
  delivery.undo(first_order())
  expect delivery.attempts == spell("R")
}

// With loaf 1 behind loaf 0 in the chute, it can't come out first.
expect after("RR L").hint(first_order()) == :go_back(2)
expect after("LLRP LPP VP").hint(first_order()) is none

test "a hint counts back over hundreds of idle swings" {
  (number, count) = each((9, 501), (85148, 499))
  delivery = Delivery { attempts: spell("R" + "V".repeat(500)) }
  expect delivery.hint(order_for(OvenNumber(number))) == :go_back(count)
}

test "following the hints fills any order, from any mess" (number: OvenNumber, mess: List<Move>) {
  order = order_for(number)
  var delivery = Delivery {}
  for move in mess { delivery.play(order, move) }
  while delivery.hint(order) is some(hint) {
    match hint {
      :next(move) => delivery.play(order, move)
      :go_back(count) => for _ in 0..count { delivery.undo(order) }
    }
  }

  expect delivery.status(order) == :delivered
}
