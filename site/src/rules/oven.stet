// An oven at work. The hidden oven, the player's model and the solver all run on these rules.
import ./blueprint { Bay, Blueprint, Shunt, outlet, shunt }
import ./compartment { Compartment, Mark }
import ./rulebook { State }

pub type Move = load_left | load_right | lever | pull

// The bay behind the door that a move loads, if it loads one.
pub table door(move: Move) -> Bay? {
  :load_left      => :left
  :load_right     => :right
  :lever or :pull => none
}

// All that someone in front of the wall can see of a move.
pub type Outcome =
  | loaded(mark: Mark)
  | swung
  | pulled(mark: Mark, brownness: Int)
  | refused(mark: Mark)
  | jammed
  | nothing_came
  | no_dough

// An attempt that achieves nothing isn't counted as a move, and takes no time.
pub fn Outcome.is_move(self) -> Bool { self is :loaded(_) | :swung | :pulled(_, _) }

pub type Oven {
  pub readonly blueprint: Blueprint,
  // How many loaves there's dough for, including those that have been loaded.
  pub readonly batch_size: Int,
  pub readonly left: Compartment,
  pub readonly middle: Compartment,
  pub readonly right: Compartment,
  pub readonly is_swung: Bool = false,
  // The loaves that have come out, from first to last.
  pub readonly out: List<Mark> = [],
  // This has an entry for each loaf that has been loaded, at the index of its mark.
  pub readonly brownness: List<Int> = [],
}
  // The compartments are those of the blueprint.
  claim every bay: Bay {
    part = @blueprint.part(bay)
    built = if bay == :left { @left } else if bay == :right { @right } else { @middle }
    built.capacity == (part?.capacity else 0) and (part is none or built.kind == part?.kind)
  }
  // Each loaf that has been loaded is in exactly one place, and no other loaf is anywhere.
  claim every mark: Mark {
    @left.loaves.count_of(mark)
        + @middle.loaves.count_of(mark)
        + @right.loaves.count_of(mark)
        + @out.count_of(mark)
      == Int(0 <= mark < @brownness.size)
  }
  claim @left.loaves.size + @middle.loaves.size + @right.loaves.size + @out.size == @brownness.size

// The oven in the rulebook's terms.
pub spec fn Oven.state(self) -> State {
  State {
    blueprint: @blueprint,
    batch_size: @batch_size,
    left: @left.loaves,
    middle: @middle.loaves,
    right: @right.loaves,
    is_swung: @is_swung,
    out: @out,
    brownness: @brownness,
  }
}

pub fn Oven.new(blueprint: Blueprint, batch_size: Int) -> Oven {
  claim result.loaded() == 0 and result.blueprint == blueprint
  claim result.state() == State { blueprint, batch_size }

  Oven {
    blueprint,
    batch_size,
    left: Compartment(blueprint.left),
    middle: Compartment(blueprint.middle),
    right: Compartment(blueprint.right),
  }
}

// How many loaves have been loaded, which is also the mark of the next one.
pub fn Oven.loaded(self) -> Int { @brownness.size }

pub fn Oven.compartment(self, bay: Bay) -> read Compartment {
  match bay {
    :left => @left
    :middle => @middle
    :right => @right
  }
}

pub fn Oven.shunt(self) -> Shunt? { shunt(@blueprint.mechanism, @is_swung) }

pub fn Oven.outlet(self) -> Bay {
  outlet(@blueprint.mechanism, @is_swung, @middle.loaves.is_empty())
}

// This is the only way for other files to change an oven.
pub fn Oven.play(edit self, move: Move) -> ignorable Outcome {
  spec before = old self
  claim @blueprint == before.blueprint and @batch_size == before.batch_size

  // Every loaf ends up just where the rulebook puts it, and the player sees just what it says.
  claim @state() == before.state().after(move)
  claim result.is_move() == before.state().allows(move)
  claim every outcome: Outcome { before.state().shows(move, outcome) == (outcome == result) }

  // A door refuses a loaf, and the lever jams, exactly when the loaf is bound for a full
  // compartment. Whatever isn't a move disturbs nothing.
  claim if door(move) is some(bay) and before.loaded() < before.batch_size {
    mark = before.loaded()
    result == if before.compartment(bay).is_full() { :refused(mark) } else { :loaded(mark) }
  }

  claim if move == :lever {
    is_blocked = before.shunt() is some(way)
      and before.compartment(way.from).loaves.size > 0
      and before.compartment(way.to).is_full()
    result == if is_blocked { :jammed } else { :swung }
  }

  claim if not result.is_move() { identical(self, before) }

  // A pull brings out the next loaf in the bay that the exit is open to, and reports its brownness.
  claim if move == :pull {
    match before.compartment(before.outlet()).next() {
      some(mark) => result == :pulled(mark, @brownness[mark])
      none => result == :nothing_came
    }
  }

  claim @out == if result is :pulled(mark, _) { before.out + [mark] } else { before.out }

  // A loaf goes in with no brownness, gains one for each move that begins with it inside, and
  // changes at no other time.
  claim @loaded() == before.loaded() + Int(result is :loaded(_))
  claim if result is :loaded(mark) { @brownness[mark] == 0 }
  claim every mark in 0..before.loaded() {
    @brownness[mark] == before.brownness[mark] + Int(result.is_move() and not before.out.has(mark))
  }

  if @obstacle(move) is some(outcome) { return outcome }
  @bake()
  outcome = match move {
    :load_left => @load(:left)
    :load_right => @load(:right)
    :lever => @work_lever()
    :pull => @pull()
  }

  @turn()
  outcome
}

// Says why the move can't be made, or returns none if it can.
fn Oven.obstacle(self, move: Move) -> Outcome? {
  claim (result is none) == @state().allows(move)

  if door(move) is some(bay) {
    if @loaded() >= @batch_size { return :no_dough }
    if @compartment(bay).is_full() { return :refused(@loaded()) }
  } else if move == :pull {
    if @compartment(@outlet()).loaves.is_empty() { return :nothing_came }
  } else if @shunt() is some(way) {
    has_loaf = not @compartment(way.from).loaves.is_empty()
    if has_loaf and @compartment(way.to).is_full() { return :jammed }
  }

  none
}

fn Oven.bake(edit self) {
  claim @state() == (old self).state().browned()

  for mark in 0..@loaded() {
    invariant every other in 0..@loaded() {
      @brownness[other] == (old @brownness)[other] + Int(other < mark and not @out.has(other))
    }

    is_inside = @left.loaves.has(mark) or @middle.loaves.has(mark) or @right.loaves.has(mark)
    if is_inside { @brownness[mark] += 1 }
  }
}

fn Oven.load(edit self, bay: Bay) -> Outcome {
  mark = @loaded()
  edit compartment = if bay == :left { @left } else { @right }
  compartment.receive(mark)
  @brownness.push(0)
  :loaded(mark)
}

fn Oven.work_lever(edit self) -> Outcome {
  claim @state() == (old self).state().carried(:lever)

  if @shunt() is some(way) and not @compartment(way.from).loaves.is_empty() {
    mark = if way.from == :left { @left.release() } else { @right.release() }
    match way.to {
      :left => @left.receive(mark)
      :middle => @middle.receive(mark)
      :right => @right.receive(mark)
    }
  }

  @is_swung = not @is_swung
  :swung
}

fn Oven.pull(edit self) -> Outcome {
  claim @state() == (old self).state().carried(:pull)

  mark = match @outlet() {
    :left => @left.release()
    :middle => @middle.release()
    :right => @right.release()
  }

  @out.push(mark)
  :pulled(mark, @brownness[mark])
}

fn Oven.turn(edit self) {
  claim @state() == (old self).state().turned()

  @left.turn()
  @middle.turn()
  @right.turn()
}

// The oven as it stands after these moves, starting from empty.
pub fn replay(blueprint: Blueprint, batch_size: Int, moves: [Move]) -> Oven {
  claim result.state() == State { blueprint, batch_size }.after_all(moves)

  var oven = Oven(blueprint, batch_size)
  for move in moves { oven.play(move) }
  oven
}

// No loaf is ever stuck. While any is inside, two swings of the lever at most let one be pulled.
pub proof fn no_loaf_is_stuck(oven: Oven) {
  spec now = oven.state()

  require now.left.size + now.middle.size + now.right.size > 0

  claim now.allows(:pull)
    or now.after(:lever).allows(:pull)
    or now.after(:lever).after(:lever).allows(:pull)
}

// Reads moves that are written as letters: L and R for the doors, V for the lever and P for a pull.
pub fn spell(letters: Str) -> List<Move> {
  letters.bytes.filter(letter => letter != ' ').map(letter => match letter {
    'L' => Move.load_left
    'R' => Move.load_right
    'V' => Move.lever
    'P' => Move.pull
    else => panic("no move has this letter")
  })
}
