// The choices that an oven is built from. The first ovens have few, and later ones have them all.
import ./blueprint { Blueprint, Capacity, Kind, Mechanism, Part }

pub data Kit { kinds: List<Kind>, capacities: List<Capacity>, mechanisms: List<Mechanism> }

pub const full_kit = Kit { kinds: Kind.all, capacities: [2, 3, 4], mechanisms: Mechanism.all }

fn Kit.parts(self) -> List<Part> {
  @kinds.flat_map(kind => @capacities.map(capacity => Part { kind, capacity }))
}

// Every oven that can be built from the kit.
pub fn Kit.blueprints(self) -> List<Blueprint> {
  parts = @parts()
  var found = List<Blueprint>()
  for mechanism in @mechanisms {
    middles: List<Part?> = if mechanism.has_middle { parts.map(part => some(part)) } else { [none] }
    for left in parts {
      for right in parts {
        for middle in middles { found.push(Blueprint { mechanism, left, right, middle }) }
      }
    }
  }

  found
}

// There are nine parts. Three mechanisms take two of them, and three take three.
expect full_kit.blueprints().size == 3 * 9 * 9 + 3 * 9 * 9 * 9

test "the full kit builds every blueprint once" (blueprint: Blueprint) {
  expect full_kit.blueprints().count(other => other == blueprint) == 1
}
