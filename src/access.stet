// Who may see what. Handlers look inside private rows only through these functions.
import error
import server/http
import server/private_rows { Reader }
import ./benchmark { Benchmark }
import ./contribution { Contribution }
import ./orders { Order }
import ./parts
import ./state { State }

// A signed-in company. The field is private, so that a handler can't read a row by itself.
pub check Viewer { reader: Reader }

// The operator has an account, but isn't a company.
pub fn check_company(state: State, id: Str) {
  if not state.companies.has(id) {
    fail error.forbidden("only a member company can do that", code: "not_a_company")
  }
}

pub fn viewer_for(state: State, caller: http.SignedIn<Text>) -> Viewer {
  claim succeeds == state.companies.has(caller.id)
  claim if succeeds { result.reader.owner == caller.id }

  check_company(state, caller.id)
  Viewer { reader: private_rows.read_as(caller.id) }
}

// Returns none if the viewer has uploaded nothing to this round.
pub fn Viewer.contribution(self, state: State, round_id: Str) -> Contribution? {
  claim if result is not none {
    state.contributions.row((@reader.owner, round_id))?.owner == @reader.owner
  }

  claim (result?.orders else []) == state.uploaded(@reader.owner, round_id)

  stored = try state.contributions.get((@reader.owner, round_id))
  stored.read(@reader)
}

// They're empty if the caller has uploaded nothing to this round.
pub fn own_purchases(state: State, caller: http.SignedIn<Text>, round_id: Str) -> Contribution {
  viewer_for(state, caller).contribution(state, round_id) else Contribution()
}

// All that one member may know of a round.
pub data Results { own_orders: List<Order>, benchmarks: List<Benchmark> }

pub fn Viewer.results(self, state: State, round_id: Str) -> Results {
  spec uploaded = state.uploaded(@reader.owner, round_id)
  claim succeeds == (state.rounds.has(round_id) and state.publication(round_id) is not none)
  claim if succeeds { result.own_orders == uploaded }
  claim if succeeds {
    every shown in result.benchmarks { is_contributor(uploaded, shown.scope.family) }
  }

  // They're this round's, unchanged, and none that the viewer may see is missing.
  claim if succeeds {
    state.publication(round_id) is some(published)
      and identical(result.benchmarks, opened_by(uploaded, published.benchmarks))
  }

  _ = state.round(round_id)
  publication = state.publication(round_id)
    else fail error.conflict("the round's benchmarks aren't published yet", code: "not_published")
  own = @contribution(state, round_id) else Contribution()
  benchmarks = visible_to(own.orders, publication.benchmarks)
  Results { own_orders: own.orders, benchmarks }
}

// Buying a part contributes to its own family, and to each broader one.
spec fn is_contributor(own_orders: [Order], family: Str) -> Bool {
  any order in own_orders { parts.is_within(order.family, family) }
}

// The benchmarks that a member with these orders may see.
pub spec fn opened_by(own_orders: [Order], benchmarks: [Benchmark]) -> [Benchmark] {
  benchmarks.filter(it => is_contributor(own_orders, it.scope.family))
}

fn visible_to(own_orders: [Order], benchmarks: [Benchmark]) -> List<Benchmark> {
  claim every shown in result { is_contributor(own_orders, shown.scope.family) }
  claim identical(result, opened_by(own_orders, benchmarks))

  // Deep families can have millions of broader ones, so only those with a benchmark are kept.
  published = Set.of(benchmarks.map(it => Text(it.scope.family)))
  own_families = Set.of(own_orders.map(order => order.family)).keys()
  var opened = Set<Text>()
  for done, own in own_families {
    invariant every family: Text {
      opened.has(family)
        == (published.has(family) and own_families[..done].any(it => parts.is_within(it, family)))
    }

    opened.extend(parts.lineage(own).filter(it => published.has(it)))
  }

  // Without this step, the proof takes a long search.
  prove every family: Text {
    own_families.any(it => parts.is_within(it, family)) == is_contributor(own_orders, family)
  }

  benchmarks.filter(it => opened.has(it.scope.family))
}
