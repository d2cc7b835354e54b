// Where each loaf is drawn, and the route by which the latest move brought it there.
import ../rules/blueprint { Bay }
import ../rules/compartment { Mark }
import ../rules/oven { Move, Outcome, Oven, door }
import ./floor_plan { Point }

part proofs/flights

// One press of a control, whether or not it counted as a move, and the oven that it was tried on.
pub data Attempt { move: Move, outcome: Outcome, before: Oven }

pub spec fn Attempt.leads_to(self, oven: Oven) -> Bool {
  @before.state().shows(@move, @outcome) and oven.state() == @before.state().after(@move)
}

// An oven, and how it came to be as it is. `beat` changes with each attempt, even a repeated one.
pub data Scene { oven: Oven, latest: Attempt? = none, beat: Int = 0 }

pub fn Scene.new(take oven: Oven, attempts: [Move]) -> Scene {
  claim result.oven.state() == (old oven).state().after_all(attempts)
  claim result.latest?.move == attempts.last()
  claim if result.latest is some(attempt) {
    attempt.leads_to(result.oven)
      and attempt.before.state() == (old oven).state().after_all(attempts[..attempts.size - 1])
  }

  move = attempts.last() else return Scene { oven }
  for index, earlier in attempts[..attempts.size - 1] {
    invariant oven.state() == (old oven).state().after_all(attempts[..index])

    oven.play(earlier)
  }

  before = copy oven
  outcome = oven.play(move)
  Scene { oven, latest: Attempt { move, outcome, before }, beat: attempts.size }
}

// The real oven shows its outside, and its inside once the wall is down. A model is all inside.
pub table Sight | shows_outside: Bool | shows_inside: Bool {
  walled        | true                | false
  open          | true                | true
  model         | false               | true
}

pub type Place = waiting(position: Int) | inside(bay: Bay, position: Int) | cooling(position: Int)

fn place_of(oven: Oven, mark: Mark) -> Place {
  claim (result is :inside(_, _)) == (0 <= mark < oven.loaded() and not oven.out.has(mark))
  claim if result is :inside(bay, position) { oven.compartment(bay).loaves.get(position) == mark }
  claim if result is :cooling(position) {
    oven.out.find(mark) == position + max(oven.out.size - floor_plan.cooling_places, 0)
  }

  claim if result is :waiting(position) {
    not oven.out.has(mark) and position == mark - oven.loaded()
  }

  for bay in Bay.all {
    if oven.compartment(bay).loaves.find(mark) is some(position) { return :inside(bay, position) }
  }

  // When the board is full, its oldest loaves slide off the end.
  gone = max(oven.out.size - floor_plan.cooling_places, 0)
  if oven.out.find(mark) is some(position) { return :cooling(position - gone) }
  :waiting(mark - oven.loaded())
}

fn Sight.shows(self, place: Place) -> Bool {
  match place {
    :waiting(position) => @shows_outside and position < floor_plan.waiting_places
    :inside(_, _) => @shows_inside
    :cooling(position) => @shows_outside and position >= 0
  }
}

fn slot_point(oven: Oven, bay: Bay, position: F64) -> Point {
  compartment = oven.compartment(bay)
  offset = floor_plan.slot(compartment.kind, compartment.capacity, position)
  floor_plan.bay_center(bay).shifted(offset.x, offset.y)
}

fn point_of(oven: Oven, place: Place) -> Point {
  match place {
    :waiting(position) => floor_plan.waiting_place(position)
    :inside(bay, position) => slot_point(oven, bay, F64(position))
    :cooling(position) => floor_plan.cooling_place(position)
  }
}

// A route is a start, two points on the way and an end. Behind the wall it goes no further than
// the door or the exit, so that the picture gives nothing away.
fn route(sight: Sight, oven: Oven, from: Place, to: Place) -> [Point; 4] {
  (start, end) = (point_of(oven, from), point_of(oven, to))
  match (from, to) {
    (:waiting(_), :inside(bay, _)) => {
      way_in = floor_plan.door_center(bay)
      [start, way_in, way_in, if sight.shows_inside { end } else { way_in }]
    }
    (:inside(_, _), :cooling(_)) if not sight.shows_inside => {
      [floor_plan.exit, floor_plan.exit, floor_plan.exit.shifted(0.0, 30.0), end]
    }
    (:inside(_, _), :cooling(_)) => {
      below = Point(start.x, floor_plan.junction.y)
      [start, below, floor_plan.exit, if sight.shows_outside { end } else { floor_plan.exit }]
    }
    (:inside(bay, was), :inside(same, now))
        if bay == same and was != now and oven.compartment(bay).kind == :turntable => {
      // A turntable only turns one way.
      distance = F64((was - now).floor_mod(oven.compartment(bay).capacity))
      [
        start,
        slot_point(oven, bay, F64(was) - distance / 3.0),
        slot_point(oven, bay, F64(was) - distance * 2.0 / 3.0),
        end,
      ]
    }
    else => [start, start.toward(end, 1.0 / 3.0), start.toward(end, 2.0 / 3.0), end]
  }
}

pub type Fade = steady | appears | vanishes

pub data Flight { key mark: Mark, brownness: Int, place: Place, route: [Point; 4], fade: Fade }

fn Scene.flight(self, sight: Sight, mark: Mark) -> Flight? {
  to = place_of(@oven, mark)
  from = if @latest is some(attempt) { place_of(attempt.before, mark) } else { to }
  fade: Fade = match (sight.shows(from), sight.shows(to)) {
    (true, true) => :steady
    (false, true) => :appears
    (true, false) => :vanishes
    (false, false) => return none
  }

  var points = route(sight, @oven, from, to)
  if @latest is some(attempt)
      and attempt.outcome == :refused(mark)
      and door(attempt.move) is some(bay) {
    bump = points[0].toward(floor_plan.door_center(bay), 0.7)
    (points[1], points[2]) = (bump, bump)
  }

  Flight { mark, brownness: @oven.brownness.get(mark) else 0, place: to, route: points, fade }
}

pub fn Scene.flights(self, sight: Sight) -> List<Flight> {
  List.filled_by(@oven.batch_size, mark => mark).filter_map(mark => @flight(sight, mark))
}
