import ./puzzles { order_for }

test "one move over par is too many" {
  // The third oven has a paddle, so a lever that's worked while it's empty only wastes a move.
  order = order_for(3)
  wasted = each(0, 1)
  var progress = Progress { study: Study { is_matched: true } }
  for move in List.filled(wasted, Move.lever) + order.recipe { progress.play(order, move) }
  expect progress.has(:delivered)
  expect progress.has(:par) == (wasted == 0)
}
