import ./blueprint { chute, rack }
import ./notes { observe, suspects_among }
import ./oven { spell }
import ./puzzles { OvenNumber, lessons, puzzle }

fn suggested(number: OvenNumber, letters: Str) -> Experiment? {
  (hidden, made) = (puzzle(number), spell(letters))
  best_experiment(suspects_among(hidden.kit.blueprints(), [observe(hidden.blueprint, made)]), made)
}

fn trying(letters: Str, answers: [(Outcome, Int)], starts_batch: Bool = false) -> Experiment {
  forecast = answers.map(((outcome, count)) => Answer { outcome, count })
  Experiment { starts_batch, moves: spell(letters), forecast }
}

test "the first oven is settled in four experiments" {
  expect suggested(1, "") == trying("LLL", [(:loaded(2), 8), (:refused(2), 8)])
  expect suggested(1, "LLL") == trying("P", [(:pulled(0, 3), 4), (:pulled(2, 1), 4)])
  expect suggested(1, "LLL P") == trying("RRR", [(:loaded(5), 2), (:refused(5), 2)])
  expect suggested(1, "LLL P RRR") == trying("VP", [(:pulled(3, 3), 1), (:pulled(4, 2), 1)])
  expect suggested(1, "LLL P RRR VP") is none
}

test "of the shortest experiments, the one with the most even split is chosen" {
  expect suggested(each(8, 9, 10), "")
    == trying("LP", [(:nothing_came, 1539), (:pulled(0, 1), 891)])
  expect suggested(10, "V") == trying("RP", [(:nothing_came, 1539), (:pulled(0, 1), 891)])
  expect suggested(10, "LR")
    == trying("P", [(:pulled(0, 2), 891), (:pulled(1, 1), 810), (:nothing_came, 729)])
}

test "a refusal and a jam are answers too" {
  expect suggested(10, "LLRVPVPLRRVVPP") == trying("LL", [(:loaded(7), 36), (:refused(7), 18)])
  expect suggested(6, "LPLLLVPRRPRRVVP") == trying("LLVV", [(:swung, 2), (:jammed, 1)])
}

test "a new batch is suggested when the dough has run out" {
  expect suggested(1, "LP".repeat(26))
    == trying("LLL", [(:loaded(2), 8), (:refused(2), 8)], starts_batch: true)
}

test "a new batch loses a tie, and is only started when the dough that's left won't do" {
  // New batch, L L P would take four steps too.
  kinds = [Blueprint(:flap, rack(2), rack(2)), Blueprint(:flap, chute(2), rack(2))]
  expect best_experiment(kinds, spell("V"))?.steps() == spell("LLVP").map(move => Step.press(move))

  // It takes three loaves to overfill the smaller middle.
  sizes = [
    Blueprint(:left_trapdoor, rack(2), rack(2), middle: rack(2)),
    Blueprint(:left_trapdoor, rack(2), rack(2), middle: rack(3)),
  ]
  expect best_experiment(sizes, spell("RP".repeat(24)))?.starts_batch == true
  expect best_experiment(sizes, spell("RP".repeat(23)))?.starts_batch == false
}

test "a new batch wins a tie on steps if it splits the suspects more evenly" {
  // Going on with L L V V V takes five steps too, but splits them 4 and 2.
  letters = "RRRRPPVPRVLPRRRPPRPPLPPVVPLPLVPVLRPLLVPRVVRVPRVPRRPVLLRRPLVPVRPVPPRVLVLVVLPP"
  expect suggested(6, letters)
    == trying("LLLL", [(:loaded(3), 3), (:refused(3), 3)], starts_batch: true)
}

// The rest is a slow model, written from the rules in README.md. It tries every list of steps, a
// length at a time, and runs each suspect from the start of the batch.

fn answers_to(steps: [Step], suspect: Blueprint, made: [Move]) -> List<Outcome> {
  presses = steps.filter_map(step => if step is :press(move) { some(move) } else { none })
  earlier = if steps[0] == :new_batch { List<Move>() } else { made.list() }
  observe(suspect, earlier + presses)[earlier.size..].map(note => note.outcome)
}

// Returns the steps and each suspect's last answer, or none if it takes more than `longest` steps.
fn slowly(suspects: [Blueprint], made: [Move], longest: Int) -> (List<Step>, List<Outcome>)? {
  presses = [Step.press(:load_left), :press(:load_right), :press(:lever), :press(:pull)]
  var lists = (presses[..] + [Step.new_batch]).map(step => [step].list())
  for _ in 0..longest {
    var best: (List<Step>, List<Outcome>)? = none, fewest = suspects.size
    for steps in lists {
      if steps == [Step.new_batch] { continue }
      records = suspects.map(suspect => answers_to(steps, suspect, made))
      lasts = records.map(record => record[record.size - 1])
      commonest = Set.of(lasts).keys().map(last => lasts.count(other => other == last)).max() else 0
      if commonest < fewest { (best, fewest) = (some((copy steps, lasts)), commonest) }
    }

    if best is not none { return best }
    lists = lists.flat_map(steps => presses.map(press => steps + [press]))
  }

  none
}

// Without `wasted` loaves, the dough would seldom run short, and a new batch would seldom help.
test "the search agrees with trying every list of steps" (
  lesson: u8,
  wasted: u8,
  earlier: List<Move>,
  later: List<Move>,
) {
  set_time_limit(120s)
  hidden = lessons[Int(lesson) % lessons.size]
  made = spell("LRVPP".repeat(Int(wasted) % 15)) + later
  batches = [observe(hidden.blueprint, earlier), observe(hidden.blueprint, made)]
  suspects = suspects_among(hidden.kit.blueprints(), batches)
  found = best_experiment(suspects, made) else {
    expect suspects == [hidden.blueprint]
    return
  }

  (steps, lasts) = slowly(suspects, made, 5) else {
    expect found.steps().size > 5
    return
  }

  expect found.steps() == steps
  expect found.forecast.sum(answer => answer.count) == suspects.size
  for place, answer in found.forecast {
    expect answer.count == lasts.count(last => last == answer.outcome) and answer.count > 0
    expect place == 0 or found.forecast[place - 1].count >= answer.count
  }
}
