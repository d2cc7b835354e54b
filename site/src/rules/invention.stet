// Makes up orders, by baking trays at random and asking for the one that came out most shuffled.
import random
import ./blueprint { Blueprint }
import ./order { Order }
import ./oven { Move, Oven }
import ./solver

const trays_tried = 40

pub fn invent_order(seed: Int, blueprint: Blueprint, tray_size: Int, fussy_count: Size) -> Order {
  claim result.blueprint == blueprint and result.wishes.size == tray_size
  claim result.has_least_par()

  var rng = random.new(seed)
  marks = List.filled_by(tray_size, mark => mark)
  orders = List.filled_by(trays_tried, _ => {
    recipe = bake_at_random(edit rng, Oven(blueprint, tray_size))
    Order.from_recipe(blueprint, tray_size, recipe, rng.sample(marks, fussy_count))
      else panic("a random bake goes on until the tray is out")
  })

  var best = orders.max_by(order => interest(order)) else panic("some trays were tried")
  best.improve(solver.shortest_way(best.after([]), best.wishes) else panic("its recipe is one way"))
  best
}

// This ends because every loaf can be brought out of every oven.
fn bake_at_random(edit rng: random.Rng, take oven: Oven) -> List<Move> {
  // Loading is likelier than pulling, so that loaves meet inside and can change places.
  choices = [Move.load_left, :load_left, :load_right, :load_right, :lever, :lever, :pull]
  var recipe = List<Move>()
  while oven.out.size < oven.batch_size {
    move = choices[rng.below(choices.size)]
    if oven.play(move).is_move() { recipe.push(move) }
  }

  recipe
}

// An order is dull if it asks for neighbors in turn, or has a loaf wait a long time.
fn interest(order: Order) -> Int {
  wishes = order.wishes
  var score = 0
  for place, wish in wishes {
    if place > 0 and (wish.mark - wishes[place - 1].mark).abs() > 1 { score += 3 }
    score += wishes[..place].count(earlier => earlier.mark > wish.mark)
    if wish.brownness is some(brownness) { score -= (brownness - 5).abs() }
  }

  score
}
