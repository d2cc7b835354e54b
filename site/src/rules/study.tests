import ./blueprint { chute, rack }
import ./draft { Choice }
import ./oven { spell }

const truth = Blueprint(:flap, rack(2), chute(2))
const two_racks = Draft { left: Choice { kind: :rack }, right: Choice { kind: :rack } }

test "a wrong model is shown up once, by a new batch that stays in the notes" {
  var study = Study { current: Batch { moves: spell("LLP") }, draft: two_racks }
  expect study.submit(truth) == :shown_up
  expect study.batches().map(batch => batch.moves) == [spell("LLP"), spell("RRVP")]
  expect study.had_help and not study.is_matched
  expect study.submit(truth) == :not_ready
  expect study.batches().size == 2
}

test "an unfinished model, or one that the notes rule out, costs nothing" {
  start = Study { current: Batch { moves: spell("RRVP") }, draft: each(Draft {}, two_racks) }
  var study = copy start
  expect study.submit(truth) == :not_ready
  expect study == start
}

test "an empty batch isn't kept" {
  var study = Study {}
  study.start_batch()
  expect study.batches().size == 1
}
