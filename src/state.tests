// These tests break each rule in `State.rules` on purpose. The routes never do, so nothing else
// would notice if a rule were weakened or removed.
import ./samples { sample_terms }

// Returns whether the rules let `user_id` make this edit while round "r" has the given status.
fn is_allowed(status: Status, user_id: Str, make_edit: fn(edit State)) -> Bool {
  var before = State {}
  before.rounds.put("r", Round { terms: sample_terms(), status })
  before.parts.put(("r", "R1"), Part { number: "R1", family: "resistors", reel_size: none })
  var after = copy before, tx = saved_state.fake_tx(user_id, Moment.epoch())
  make_edit(edit after)
  saved_state.run_rules(before, after, edit tx)
  tx.broken_rule is none
}

test "a round's terms never change" {
  status = each(Status.all)
  expect is_allowed(status, "", _ => {})
  expect not is_allowed(status, "", state => state.rounds.remove("r"))
  expect not is_allowed(status, "", state => {
    _ = state.rounds.update("r", round => { round.terms.thresholds.max_share_percent = 99 })
  })
}

test "a part number never changes its meaning" {
  other = Part { number: "C1", family: "capacitors", reel_size: none }
  expect is_allowed(:open, "", state => state.parts.put(("r", "C1"), other))
  expect not is_allowed(:open, "", state => state.parts.put(("r", "R1"), other))
}
