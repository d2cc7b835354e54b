import ./blueprint { chute, rack }
import ./kit { full_kit }

test "no two of the 2,430 ovens go through the trials in the same way" {
  blueprints = full_kit.blueprints()
  records = Set.of(blueprints.map(blueprint => trials.map(trial => observe(blueprint, trial))))
  expect records.size == blueprints.size
}

test "a wrong model is shown up by the last move of its counterexample" (
  truth: Blueprint,
  model: Blueprint,
) {
  match counterexample(truth, model) {
    some(moves) => expect first_disagreement(model, observe(truth, moves))?.index == moves.size - 1
    none => expect model == truth
  }
}

test "the true oven has no counterexample" (truth: Blueprint) {
  expect counterexample(truth, truth) is none
}

test "a counterexample has no needless moves" {
  truth = Blueprint(:flap, rack(3), chute(2))
  expect counterexample(truth, Blueprint(:flap, chute(3), chute(2))) == spell("LLP")
  expect counterexample(truth, Blueprint(:flap, rack(3), chute(4))) == spell("RRR")
}
