// These tests break each rule in `State.rules` on purpose. The routes never do, so nothing else
// would notice if a rule were weakened or removed.
import ./samples { sample_terms }
import ./terms { Year }

// A round besides "r", in which a company already has purchases.
data Other { id: Str, year: Year, status: Status, company: Str }

// Returns whether the rules let `user_id` make this edit while round "r" has the given status.
fn is_allowed(
  status: Status,
  user_id: Str,
  make_edit: fn(edit State),
  now: Moment = Moment.epoch(),
  others: [Other] = [],
) -> Bool {
  var before = State {}
  before.rounds.put("r", Round { terms: sample_terms(), status })
  before.parts.put(("r", "R1"), Part { number: "R1", family: "resistors", reel_size: none })
  before.alias_endings.put(("r", "R1", "R1TR"), ())
  before.references.put(("r", "R1"), 1)
  for name in ["ann", "bo"] { before.companies.put(name, Company { name }) }
  contribute(edit before, "ann", "ann")
  if status == :published { before.publications.put("r", Publication { benchmarks: [] }) }
  for other in others {
    terms = Terms { ..sample_terms(), year: other.year }
    before.rounds.put(other.id, Round { terms, status: other.status })
    contribute(edit before, other.company, other.company, other.id)
  }

  var after = copy before, tx = saved_state.fake_tx(user_id, now)
  make_edit(edit after)
  saved_state.run_rules(before, after, edit tx)
  tx.broken_rule is none
}

fn contribute(edit state: State, company: Str, owner: Str, round_id: Str = "r") {
  state.contributions.put((company, round_id), Private(owner, Contribution()))
}

test "a round's terms never change" {
  status = each(Status.all)
  expect is_allowed(status, "", _ => {})
  expect not is_allowed(status, "", state => state.rounds.remove("r"))
  expect not is_allowed(status, "", state => {
    _ = state.rounds.update("r", round => { round.terms.thresholds.max_share_percent = 99 })
  })
}

test "a part number never changes its meaning" {
  other = Part { number: "C1", family: "capacitors", reel_size: none }
  expect is_allowed(:open, "", state => state.parts.put(("r", "C1"), other))
  expect not is_allowed(:open, "", state => state.parts.put(("r", "R1"), other))
  expect is_allowed(:open, "", state => state.alias_endings.put(("r", "R1", "R1ND"), ()))
  expect not is_allowed(:open, "", state => state.alias_endings.remove(("r", "R1", "R1TR")))
}

test "references are added, changed or removed only while the round is open" {
  (status, deadline) = (each(Status.all), sample_terms().closes_at)
  (now, part, is_removal) = (each(deadline - 1ms, deadline), each("R1", "C1"), each(true, false))
  is_changed = is_allowed(status, "", now: now, state => {
    if is_removal {
      state.references.remove(("r", "R1"))
    } else {
      state.references.put(("r", part), 2)
    }
  })

  expect is_changed == (status == :open and now < deadline)
}

test "a member can change only its own purchases" {
  expect is_allowed(:open, "ann", state => state.contributions.remove(("ann", "r")))
  expect not is_allowed(:open, "bo", state => state.contributions.remove(("ann", "r")))
  expect not is_allowed(:open, "ann", state => contribute(edit state, "bo", "bo"))
  expect not is_allowed(:open, "bo", state => contribute(edit state, "bo", "ann"))
}

test "purchases come only from a company, while the round is open" {
  status = each(Status.all)
  expect is_allowed(status, "bo", state => contribute(edit state, "bo", "bo")) == (status == :open)
  expect not is_allowed(status, "cy", state => contribute(edit state, "cy", "cy"))
}

test "purchases stop at the deadline, even if the round hasn't been closed yet" {
  deadline = sample_terms().closes_at
  expect is_allowed(:open, "bo", state => contribute(edit state, "bo", "bo"), now: deadline - 1ms)
  expect not is_allowed(:open, "bo", state => contribute(edit state, "bo", "bo"), now: deadline)
}

test "after closing, purchases go only with their company" {
  status = each(Status.closing, Status.published)
  expect not is_allowed(status, "ann", state => state.contributions.remove(("ann", "r")))
  expect is_allowed(status, "ann", state => {
    state.companies.remove("ann")
    state.contributions.remove(("ann", "r"))
  })
}

test "purchases go to only one round for a year, whatever the other's status" {
  other = Other {
    id: each("q", "s"),
    year: each(2025, 2026),
    status: each(Status.all),
    company: each("bo", "bob"),
  }

  expect is_allowed(:open, "bo", state => contribute(edit state, "bo", "bo"), others: [other])
    == (other.year != 2026 or other.company != "bo")
}

test "purchases that are already in several rounds for a year block nobody, and can be withdrawn" {
  others = ["q", "s"].map(id => Other { id, year: 2026, status: :open, company: "ann" })
  expect is_allowed(:open, "bo", state => contribute(edit state, "bo", "bo"), others: others)
  expect is_allowed(:open, "ann", state => state.contributions.remove(("ann", "r")), others: others)
}

test "a removed member's purchases are deleted, and nobody else's are" {
  var state = State {}, tx = saved_state.fake_tx("ann", Moment.epoch())
  for name in ["ann", "anna"] { contribute(edit state, name, name) }
  state.remove_member(edit tx, "ann")
  expect state.contributions.all().keys() == [("anna", "r")]
}

test "a round never opens again" {
  (earlier, later) = (each(Status.all), each(Status.all))
  is_moved = is_allowed(earlier, "", state => state.rounds.put("r", Round {
    terms: sample_terms(),
    status: later,
  }))

  expect is_moved == (Int(later) - Int(earlier) is 0 | 1)
}

test "benchmarks are published once, at closing" {
  publication = Publication { benchmarks: [] }
  expect is_allowed(:closing, "", state => state.publications.put("r", publication))
  expect not is_allowed(:open, "", state => state.publications.put("r", publication))
  expect not is_allowed(:published, "", state => state.publications.remove("r"))
}
