import ./blueprint { chute, rack, turntable }

fn order_out(blueprint: Blueprint, letters: Str) -> List<Mark> {
  replay(blueprint, 26, spell(letters)).out
}

test "the flap opens the exit to the left bay first, and the lever swings it" {
  blueprint = Blueprint(:flap, rack(3), chute(3))
  expect order_out(blueprint, "LLRR PPP") == [1, 0]
  expect order_out(blueprint, "LLRR P V PP V P") == [1, 2, 3, 0]
}

test "a paddle pushes one loaf across to the bay that has the exit" {
  expect order_out(Blueprint(:left_paddle, rack(3), chute(3)), "LLR P V PP") == [2, 1]
  expect order_out(Blueprint(:right_paddle, rack(3), chute(3)), "LRR VV PPP") == [2, 1, 0]
}

test "loaves that drop through a trapdoor leave before those in the other bay" {
  expect order_out(Blueprint(:left_trapdoor, chute(3), chute(3), rack(3)), "RLL VV PPP")
    == [2, 1, 0]
  expect order_out(Blueprint(:right_trapdoor, rack(3), chute(3), chute(3)), "LLR P V PP")
    == [1, 2, 0]
}

test "the rocker drops a loaf from each side in turn, even if one side is empty" {
  blueprint = Blueprint(:rocker, rack(3), chute(3), chute(4))
  expect order_out(blueprint, "LLRR P VVVV PPPP") == [1, 2, 0, 3]
  expect order_out(blueprint, "R VP").is_empty()
  expect order_out(blueprint, "R VVP") == [0]
}

test "a turntable turns after every move, wherever that was made" {
  blueprint = Blueprint(:flap, turntable(4), rack(2))
  expect order_out(blueprint, "LL P") == [1]
  expect order_out(blueprint, "LL R P") == [0]
  expect replay(blueprint, 26, spell("LLLL")).left.loaves == [2, 1, 3, 0]
}

test "refusals, jams and empty pulls take no time" {
  var oven = replay(Blueprint(:left_paddle, turntable(2), rack(2)), 5, spell("RRLL"))
  expect oven.play(:load_left) == :refused(4)
  expect oven.play(:lever) == :jammed
  expect oven.play(:pull) == :pulled(1, 3)
  expect oven.play(:pull) == :pulled(0, 5)
  expect oven.play(:pull) == :nothing_came
  expect oven.play(:load_right) == :loaded(4)
  expect oven.play(:load_right) == :no_dough
  expect oven.brownness == [5, 3, 4, 3, 0]
}

test "brownness is the time between going in and coming out" (
  blueprint: Blueprint,
  moves: List<Move>,
) {
  var oven = Oven(blueprint, 26), clock = 0, went_in = Map<Mark, Int>()
  for move in moves {
    outcome = oven.play(move)
    if outcome.is_move() { clock += 1 }
    if outcome is :loaded(mark) { went_in[mark] = clock }
    if outcome is :pulled(mark, brownness) { expect went_in.get(mark) == clock - brownness }
  }
}

test "every loaf can be brought out again" (blueprint: Blueprint, moves: List<Move>) {
  oven = replay(blueprint, 26, moves + spell("VP".repeat(24)))
  expect oven.out.sorted() == List.filled_by(oven.loaded(), mark => mark)
}
