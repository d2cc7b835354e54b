// Fills a compartment with loaves 0, 1 and 2, turns it, and empties it.
fn order_after(kind: Kind, turns: Int) -> List<Mark> {
  var compartment = Compartment(Part { kind, capacity: 3 })
  for mark in 0..3 { compartment.receive(mark) }
  for _ in 0..turns { compartment.turn() }
  var released = List<Mark>()
  while compartment.next() is not none { released.push(compartment.release()) }
  released
}

expect order_after(:rack, each(0..3)) == [2, 1, 0]
expect order_after(:chute, each(0..3)) == [0, 1, 2]
expect order_after(:turntable, 1) == [1, 2, 0]
expect order_after(:turntable, 2) == [2, 0, 1]
expect order_after(:turntable, 3) == [0, 1, 2]

expect Compartment(none).is_full()
