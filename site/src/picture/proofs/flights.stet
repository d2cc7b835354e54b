// The loaves' routes say nothing about what's behind the wall.
part of flights

// If two walled ovens answer a move alike, each loaf is as brown in both, and takes the same route.
pub proof fn wall_hides_routes(one: Scene, other: Scene, mark: Mark) {
  require are_same_outside(one.oven, other.oven)
  require match (one.latest, other.latest) {
    (some(a), some(b)) => a.move == b.move
      and a.outcome == b.outcome
      and are_same_outside(a.before, b.before)
      and a.leads_to(one.oven)
      and b.leads_to(other.oven)
    (a, b) => a is none and b is none
  }

  claim match (one.flight(:walled, mark), other.flight(:walled, mark)) {
    (some(a), some(b)) =>
      identical(a, Flight { ..b, place: a.place }) and look_alike(a.place, b.place)
    (a, b) => a is none and b is none
  }

  (to, other_to) = (place_of(one.oven, mark), place_of(other.oven, mark))
  prove look_alike(to, other_to)
  if one.latest is some(a) and other.latest is some(b) {
    (from, other_from) = (place_of(a.before, mark), place_of(b.before, mark))
    prove look_alike(from, other_from)
    if from is :waiting(_)
        and to is :inside(bay, position)
        and other_to is :inside(other_bay, other_position) {
      enters_by_the_door(a, one.oven, mark, bay, position)
      enters_by_the_door(b, other.oven, mark, other_bay, other_position)
    }

    if from is :cooling(_) { prove to is :cooling(_) }
  }
}

spec fn are_same_outside(one: Oven, other: Oven) -> Bool {
  one.out == other.out and one.brownness == other.brownness
}

// The picture shows that a loaf is inside, but not where.
spec fn look_alike(one: Place, other: Place) -> Bool {
  one == other or (one is :inside(_, _) and other is :inside(_, _))
}

proof fn enters_by_the_door(attempt: Attempt, oven: Oven, mark: Mark, bay: Bay, position: Int) {
  require attempt.leads_to(oven), mark >= attempt.before.loaded()
  require oven.compartment(bay).loaves.get(position) == mark
  claim door(attempt.move) == bay

  prove oven.compartment(bay).loaves.count_of(mark) > 0 and mark < oven.loaded()
}
