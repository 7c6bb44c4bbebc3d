import sim
import ./drawn { Bought, Cents }
import ./parts { Family }
import ./samples { order_of }

fn benchmarks_of(bought: [[Bought; 5]]) -> List<Benchmark> {
  var market = Market()
  for own in bought {
    market.add_company(
      own.map(
        it => order_of(Family(it.part.family), it.part.number, it.pieces, F64(it.cents) / 100.0)
      )
    )
  }

  all_for(market, Thresholds { min_companies: 5, max_share_percent: 90 })
}

test "one price can move one curve, in a family that its part is under, and nothing else" (
  bought: [[Bought; 5]; 8],
  other_price: Cents,
) {
  var changed = bought
  (company, index) = (Sim.below(8), Sim.below(5))
  changed[company][index].cents = other_price
  part = bought[company][index].part
  (before, after) = (benchmarks_of(bought), benchmarks_of(changed))
  expect after.map(it => (it.scope, it.companies)) == before.map(it => (it.scope, it.companies))

  moved = after.filter(it => not before.has(it))
  expect moved.size <= 1
  for it in moved {
    expect part.family.starts_with(it.scope.family)
    expect it.scope.part is none or it.scope.part == part.number
  }
}
