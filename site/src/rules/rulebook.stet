// What a move does, written out from the rules in README.md. None of this is built: the oven is
// proved to follow it. It calls none of the oven's helpers or tables, so a slip in one of those
// can't change both.
import ./blueprint { Bay, Blueprint, Kind, Part }
import ./compartment { Mark }
import ./oven { Move, Outcome }

// All that there is to know about an oven. Each bay lists its loaves from front to back.
pub spec data State {
  blueprint: Blueprint,
  batch_size: Int,
  left: List<Mark> = [],
  middle: List<Mark> = [],
  right: List<Mark> = [],
  is_swung: Bool = false,
  out: List<Mark> = [],
  brownness: List<Int> = [],
}

// An attempt that isn't a move changes nothing. A move browns the loaves that it finds inside,
// carries at most one loaf, and then turns each turntable once.
pub spec fn State.after(self, move: Move) -> State {
  if @allows(move) { @browned().carried(move).turned() } else { self }
}

pub spec fn State.after_all(self, moves: [Move]) -> State {
  last = moves.last() else return self
  @after_all(moves[..moves.size - 1]).after(last)
}

// The attempts that turn out to be moves, when they're made one after another.
pub spec fn State.allowed(self, attempts: [Move]) -> [Move] {
  claim @after_all(result) == @after_all(attempts)

  last = attempts.last() else return []
  earlier = attempts[..attempts.size - 1]
  @allowed(earlier) + if @after_all(earlier).allows(last) { [last] } else { [] }
}

pub spec fn State.allows(self, move: Move) -> Bool {
  has_dough = @brownness.size < @batch_size
  match move {
    :load_left => has_dough and @has_room(:left)
    :load_right => has_dough and @has_room(:right)
    :lever => if @lever_way() is some((from, to)) {
      @loaves(from).size == 0 or @has_room(to)
    } else {
      true
    }
    :pull => @loaves(@exit_bay()).size > 0
  }
}

// Whether this is what someone in front of the wall sees of the attempt.
pub spec fn State.shows(self, move: Move, outcome: Outcome) -> Bool {
  is_load = move is :load_left | :load_right
  fresh = @brownness.size
  match outcome {
    :loaded(mark) => is_load and @allows(move) and mark == fresh
    :refused(mark) => is_load and not @allows(move) and mark == fresh and fresh < @batch_size
    :no_dough => is_load and fresh >= @batch_size
    :swung => move == :lever and @allows(move)
    :jammed => move == :lever and not @allows(move)
    :pulled(mark, brownness) =>
      move == :pull and @leaving(@exit_bay()) == [mark] and @brownness.get(mark) == brownness - 1
    :nothing_came => move == :pull and not @allows(move)
  }
}

// The bay that the lever takes a loaf from, and the one that it puts it in.
spec fn State.lever_way(self) -> (Bay, Bay)? {
  match @blueprint.mechanism {
    :flap => none
    :left_paddle => (:left, :right)
    :right_paddle => (:right, :left)
    :left_trapdoor => (:left, :middle)
    :right_trapdoor => (:right, :middle)
    :rocker => if @is_swung { (:right, :middle) } else { (:left, :middle) }
  }
}

spec fn State.exit_bay(self) -> Bay {
  match @blueprint.mechanism {
    :flap => if @is_swung { :right } else { :left }
    :left_paddle => :right
    :right_paddle => :left
    :left_trapdoor => if @middle.size > 0 { :middle } else { :right }
    :right_trapdoor => if @middle.size > 0 { :middle } else { :left }
    :rocker => :middle
  }
}

pub spec fn State.browned(self) -> State {
  brownness = range_list(0, @brownness.size).map(mark => @brownness[mark] + Int(not @out.has(mark)))
  State { ..self, brownness }
}

// A loaf always joins the back of a bay, and the rest keep their order.
pub spec fn State.carried(self, move: Move) -> State {
  fresh = @brownness.size
  match move {
    :load_left => State { ..self, left: @left + [fresh], brownness: @brownness + [0] }
    :load_right => State { ..self, right: @right + [fresh], brownness: @brownness + [0] }
    :lever => {
      swung = State { ..self, is_swung: not @is_swung }
      (from, to) = @lever_way() else return swung
      swung.holding(from, @staying(from)).holding(to, @loaves(to) + @leaving(from))
    }
    :pull => {
      bay = @exit_bay()
      State { ..self, out: @out + @leaving(bay) }.holding(bay, @staying(bay))
    }
  }
}

pub spec fn State.turned(self) -> State {
  State { ..self, left: @turning(:left), middle: @turning(:middle), right: @turning(:right) }
}

// A rack gives up its newest loaf, and the others the one at the front. An empty bay gives none.
spec fn State.leaving(self, bay: Bay) -> [Mark] {
  loaves = @loaves(bay)
  if loaves.size == 0 { return [] }
  if @has_kind(bay, :rack) { [loaves[loaves.size - 1]] } else { [loaves[0]] }
}

spec fn State.staying(self, bay: Bay) -> [Mark] {
  loaves = @loaves(bay)
  if loaves.size == 0 { return [] }
  if @has_kind(bay, :rack) { loaves[..loaves.size - 1] } else { loaves[1..] }
}

// A turntable's front loaf goes round to the back, and the other parts stand still.
spec fn State.turning(self, bay: Bay) -> [Mark] {
  loaves = @loaves(bay)
  if @has_kind(bay, :turntable) and loaves.size > 0 { loaves[1..] + [loaves[0]] } else { loaves }
}

spec fn State.part(self, bay: Bay) -> Part? {
  match bay {
    :left => @blueprint.left
    :middle => @blueprint.middle
    :right => @blueprint.right
  }
}

spec fn State.has_kind(self, bay: Bay, kind: Kind) -> Bool { @part(bay)?.kind == kind }

spec fn State.has_room(self, bay: Bay) -> Bool { @loaves(bay).size < (@part(bay)?.capacity else 0) }

spec fn State.loaves(self, bay: Bay) -> [Mark] {
  match bay {
    :left => @left
    :middle => @middle
    :right => @right
  }
}

spec fn State.holding(self, bay: Bay, loaves: [Mark]) -> State {
  match bay {
    :left => State { ..self, left: loaves }
    :middle => State { ..self, middle: loaves }
    :right => State { ..self, right: loaves }
  }
}

// Moves have the same effect whether they're made all at once, or some first and then the rest.
pub proof fn in_two_parts(start: State, first: [Move], second: [Move]) {
  claim start.after_all(first + second) == start.after_all(first).after_all(second)
}

// Of attempts that were all moves, the first few are all moves too.
pub proof fn moves_stay_allowed(start: State, attempts: [Move], count: Int) {
  spec moves = start.allowed(attempts)

  require 0 <= count <= moves.size

  claim start.allowed(moves[..count]) == moves[..count]
}
