// The player's model while it's being assembled, when some bays may still be bare.
import ./blueprint { Bay, Blueprint, Capacity, Kind, Mechanism, Part }

pub data Choice { kind: Kind? = none, capacity: Capacity = 2 }

pub spec fn Choice.is_of(self, part: Part) -> Bool {
  @kind == part.kind and @capacity == part.capacity
}

fn Choice.from_part(part: Part?) -> Choice {
  chosen = part else return Choice {}
  Choice { kind: chosen.kind, capacity: chosen.capacity }
}

// The middle choice is kept even when the mechanism has no middle bay, in case it comes back.
pub data Draft {
  mechanism: Mechanism = :flap,
  left: Choice = Choice {},
  middle: Choice = Choice {},
  right: Choice = Choice {},
}

pub fn Draft.from_blueprint(blueprint: Blueprint) -> Draft {
  claim result.blueprint() == blueprint

  Draft {
    mechanism: blueprint.mechanism,
    left: Choice.from_part(blueprint.left),
    middle: Choice.from_part(blueprint.middle),
    right: Choice.from_part(blueprint.right),
  }
}

pub fn Draft.choice(self, bay: Bay) -> edit Choice {
  match bay {
    :left => @left
    :middle => @middle
    :right => @right
  }
}

pub fn Draft.part(self, bay: Bay) -> Part? {
  if not @mechanism.has_bay(bay) { return none }
  Part { kind: try @choice(bay).kind, capacity: @choice(bay).capacity }
}

// Returns none until every bay has a part.
pub fn Draft.blueprint(self) -> Blueprint? {
  claim every model: Blueprint {
    (result == model)
      == (@mechanism == model.mechanism
        and @left.is_of(model.left)
        and @right.is_of(model.right)
        and if model.middle is some(part) { @middle.is_of(part) })
  }

  middle = @part(:middle)
  if @mechanism.has_middle and middle is none { return none }
  Blueprint(@mechanism, try @part(:left), try @part(:right), middle: middle)
}

pub type Correction = mechanism(Mechanism) | part(bay: Bay, part: Part)

// Puts right the first thing that's wrong or missing. Returns none if nothing is.
pub fn Draft.correct(edit self, truth: Blueprint) -> Correction? {
  claim (result is none) == (old @blueprint() == truth)

  // What's said is true, and is the only change to the draft.
  spec before = old self
  claim match result {
    some(:mechanism(mechanism)) => mechanism == truth.mechanism
      and mechanism != before.mechanism
      and self == Draft { ..before, mechanism }
    some(:part(bay, part)) => truth.part(bay) == part
      and @part(bay) == part
      and before.part(bay) != part
      and @mechanism == before.mechanism
      and every other: Bay { other == bay or @choice(other) == before.choice(other) }
    none => self == before
  }

  if @mechanism != truth.mechanism {
    @mechanism = truth.mechanism
    return :mechanism(truth.mechanism)
  }

  bay = try [Bay.left, :right, :middle].first_where(bay => @part(bay) != truth.part(bay))
  part = truth.part(bay) else panic("the same mechanism has the same bays")
  edit choice = @choice(bay)
  choice = Choice.from_part(part)
  :part(bay, part)
}

test "four corrections turn any draft into the true oven" (start: Draft, truth: Blueprint) {
  var draft = start
  for _ in 0..4 { _ = draft.correct(truth) }
  expect draft.blueprint() == truth
}
