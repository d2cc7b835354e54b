import ../rules/blueprint { Blueprint, chute, rack, turntable }
import ../rules/oven { spell }

fn flights_after(blueprint: Blueprint, moves: [Move], sight: Sight) -> List<Flight> {
  Scene(Oven(blueprint, 26), moves).flights(sight)
}

test "ovens that have behaved alike look alike from outside" {
  moves = spell(each("L", "LL", "LLR", "LLRV", "LLRVVV", "RVP"))
  one = flights_after(Blueprint(:flap, rack(2), chute(3)), moves, :walled)
  other = flights_after(Blueprint(:left_paddle, turntable(4), rack(4)), moves, :walled)
  expect one.map(flight => (flight.mark, flight.route))
    == other.map(flight => (flight.mark, flight.route))
}

test "an open oven shows each loaf of a tray once, and no two in one spot" (
  blueprint: Blueprint,
  moves: List<Move>,
) {
  flights = Scene(Oven(blueprint, 6), moves).flights(:open)
  expect flights.map(flight => flight.mark) == [0, 1, 2, 3, 4, 5]
  expect flights.all(flight => flight.fade == :steady)
  expect Set.of(flights.map(flight => flight.route[3].translation())).size == 6
}

test "the board keeps the latest eleven loaves" {
  flights = flights_after(Blueprint(:flap, rack(2), rack(2)), spell("LP".repeat(13) + "V"), :walled)
  cooling = flights.filter(flight => flight.place is :cooling(_))
  expect cooling.map(flight => flight.mark) == [2, 3, 4, 5, 6, 7, 8, 9, 10, 11, 12]
}
