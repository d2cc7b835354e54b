// The ovens. The first ten teach the game, and every later number is an oven made from that seed.
import random
import ./blueprint { Blueprint, Mechanism, chute, rack, turntable }
import ./invention { invent_order }
import ./kit { Kit, full_kit }
import ./order { Order }

// Nine digits are plenty for a number that people pass on in a link.
pub type OvenNumber = Int where 1 <= it <= 999_999_999

pub data Puzzle {
  name: Text,
  story: Text,
  customer: Text,
  kit: Kit,
  blueprint: Blueprint,
  tray_size: Int,
  fussy_count: Size = 0,
}

const first_kit = Kit { kinds: [:rack, :chute], capacities: [2, 3], mechanisms: [:flap] }
const paddle_kit = Kit { ..first_kit, mechanisms: [:flap, :left_paddle, :right_paddle] }
const turntable_kit = Kit { ..full_kit, mechanisms: [:flap] }
const two_bay_kit = Kit { ..full_kit, mechanisms: paddle_kit.mechanisms }
const trapdoor_kit = Kit { ..full_kit, mechanisms: Mechanism.all.filter(each => each != :rocker) }

pub const lessons: List<Puzzle> = [
  Puzzle {
    name: "The Apprentice",
    story: "A rack or a chute hides behind each door. Push loaves in, see which comes back first, and set your model to match.",
    customer: "The milkman",
    kit: first_kit,
    blueprint: Blueprint(:flap, rack(3), chute(2)),
    tray_size: 4,
  },
  Puzzle {
    name: "The Long Arm",
    story: "From now on, the lever may work a paddle that shoves a loaf from one side to the other.",
    customer: "Widow Perrin",
    kit: paddle_kit,
    blueprint: Blueprint(:left_paddle, chute(2), rack(3)),
    tray_size: 4,
  },
  Puzzle {
    name: "Old Contrary",
    story: "Parts now hold as many as four loaves. Fill one until it refuses, and you know its size.",
    customer: "The schoolmaster",
    kit: Kit { ..paddle_kit, capacities: full_kit.capacities },
    blueprint: Blueprint(:right_paddle, rack(2), rack(4)),
    tray_size: 5,
  },
  Puzzle {
    name: "The Carousel",
    story: "Something in there is rumbling. A turntable turns after every move, wherever you make it.",
    customer: "The fairground organist",
    kit: turntable_kit,
    blueprint: Blueprint(:flap, chute(2), turntable(3)),
    tray_size: 5,
  },
  Puzzle {
    name: "The Slow Burner",
    story: "Word has got round, and customers have begun to say just how brown they like a loaf.",
    customer: "Doctor Aubry",
    kit: two_bay_kit,
    blueprint: Blueprint(:left_paddle, turntable(3), chute(3)),
    tray_size: 5,
    fussy_count: 1,
  },
  Puzzle {
    name: "The Priest Hole",
    story: "This wall is thicker. The lever may open a trapdoor to a third part, which has no door.",
    customer: "The abbey kitchen",
    kit: Kit { ..trapdoor_kit, kinds: first_kit.kinds },
    blueprint: Blueprint(:left_trapdoor, chute(3), chute(2), middle: rack(3)),
    tray_size: 5,
  },
  Puzzle {
    name: "The Waltz",
    story: "Two loaves on a turntable can pass for a rack, and three for a chute. Take your time.",
    customer: "The dancing mistress",
    kit: trapdoor_kit,
    blueprint: Blueprint(:right_paddle, turntable(4), turntable(2)),
    tray_size: 5,
    fussy_count: 2,
  },
  Puzzle {
    name: "The Seesaw",
    story: "The last mechanism is the rocker, which drops a loaf from each side in turn.",
    customer: "The lock keeper",
    kit: full_kit,
    blueprint: Blueprint(:rocker, rack(3), chute(4), middle: rack(2)),
    tray_size: 6,
    fussy_count: 1,
  },
  Puzzle {
    name: "The Smuggler",
    story: "Nobody alive has seen inside this one, and the last owner had his reasons.",
    customer: "A stranger at the back door",
    kit: full_kit,
    blueprint: Blueprint(:right_trapdoor, rack(2), chute(3), middle: turntable(4)),
    tray_size: 6,
    fussy_count: 2,
  },
  Puzzle {
    name: "The Grandmother",
    story: "The oldest oven in town. The bakery was built around her, and she explains nothing.",
    customer: "The mayor's daughter",
    kit: full_kit,
    blueprint: Blueprint(:rocker, turntable(3), rack(4), middle: turntable(3)),
    tray_size: 6,
    fussy_count: 3,
  },
]

pub fn name_of(number: OvenNumber) -> Text {
  lessons.get(number - 1)?.name else "Oven No. {number}"
}

pub fn puzzle(number: OvenNumber) -> Puzzle {
  if lessons.get(number - 1) is some(lesson) { return lesson }

  // Links and saves rely on these draws, so keep to the calls that `random` promises not to change.
  var rng = random.new(number)
  blueprints = full_kit.blueprints()
  Puzzle {
    name: name_of(number),
    story: "A stranger's oven, which could have anything behind its wall. Its link is yours to share.",
    customer: lessons[rng.below(lessons.size)].customer,
    kit: full_kit,
    blueprint: blueprints[rng.below(blueprints.size)],
    tray_size: 5 + rng.below(2),
    fussy_count: rng.below(3),
  }
}

pub fn order_for(number: OvenNumber) -> Order {
  // The order is for the oven that's behind this number's wall.
  claim result.blueprint == puzzle(number).blueprint
  claim result.wishes.size == puzzle(number).tray_size
  claim result.has_least_par()

  Puzzle { blueprint, tray_size, fussy_count, .. } = puzzle(number)
  invent_order(number, blueprint, tray_size, fussy_count)
}
