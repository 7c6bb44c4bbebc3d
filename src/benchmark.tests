import sim
import ./drawn { Bought, Cents, Listed }
import ./parts { Family, Reference }
import ./pools { References }
import ./report
import ./samples { families, five_and_half, market_of, order_of }

const five_and_most = Thresholds { min_companies: 5, max_share_percent: 90 }

fn benchmarks_of(bought: [[Bought; 5]], references: References) -> List<Benchmark> {
  uploads = bought.map(own => own[..].map(it => {
    order_of(Family(it.part.family), it.part.number, it.pieces, F64(it.cents) / 100.0)
  }))

  all_for(market_of(uploads, references), five_and_most)
}

test "one price can move one curve, in a family that its part is under, and nothing else" (
  bought: [[Bought; 5]; 8],
  other_price: Cents,
  listed: [Reference?; 5],
) {
  references = Map.of_pairs(Listed.all.filter_map(it => (Text(it.number), try listed[Int(it)])))
  var changed = bought
  (company, index) = (Sim.below(8), Sim.below(5))
  changed[company][index].cents = other_price
  part = bought[company][index].part
  (before, after) = (benchmarks_of(bought, references), benchmarks_of(changed, references))
  expect after.map(it => (it.scope, it.companies)) == before.map(it => (it.scope, it.companies))

  moved = after.filter(it => not before.has(it))
  expect moved.size <= 1
  for it in moved {
    expect part.family.starts_with(it.scope.family)
    expect it.scope.part is none or it.scope.part == part.number
  }
}

// Six companies each buy two parts, in four orders, so every part is thinly reported. The few sizes
// and ratios make ties likely, such as a price that's exactly twice another. Part 0's reference and
// prices are multiplied by `factor`.
fn drawn_market(sizes: [Int], ratios: [Int], factor: Int) -> (List<List<Order>>, References) {
  millionths = List.filled_by(
    6,
    part => [70, 3, 1000, 999, 11, 250][part] * if part == 0 { factor } else { 1 },
  )
  uploads = List.filled_by(6, company => List.filled_by(4, index => {
    (part, at) = ((company + index / 2) % 6, company * 4 + index)
    order = order_of(if part < 3 { "a/b" } else { "a/c" }, "P{part}", sizes[at], 1.0)
    Order { ..order, cost: i128(sizes[at]) * millionths[part] * ratios[at] * 1_000_000 }
  }))

  (uploads, Map.of_pairs(List.filled_by(6, part => ("P{part}", Reference.units(millionths[part])))))
}

type Factor = Int where 2 <= it <= 1_000_000_000

test "like for like, making a part dearer changes no curve and no premium" (factor: Factor) {
  sizes = List.filled_by(24, _ => sim.one_of([1000, 1000, 700, 2000, 3000]))
  ratios = List.filled_by(24, _ => sim.one_of([80, 80, 160, 40, 81, 800]))
  outcomes = [1, Int(factor)].map(times => {
    (uploads, references) = drawn_market(sizes, ratios, times)
    benchmarks = all_for(market_of(uploads, references), five_and_most)
    expect benchmarks.map(it => it.scope) == [Scope { family: "a", part: none, basis: :reference }]
    rows = uploads.flat_map(own => {
      report
        .compare(own, benchmarks, part => references.get(part)).parts
        .sorted_by(it => it.part[..])
    })

    (benchmarks, rows.map(it => (it.benchmark?.premium_percent, it.benchmark?.position)))
  })

  expect outcomes[0] == outcomes[1]
}

test "no benchmark of any kind depends on the order in which companies joined" (_seed: sim.Seed) {
  uploads = List.filled_by(6, _ => List.filled_by(8, _ => {
    part = Sim.below(1 + Sim.below(20))
    (pieces, price) = (sim.one_of([10, 2500, 5000, 5000]), sim.one_of([0.8, 1.0, 1.2, 3.5]))
    order_of(families[part % 4], "P{part}", pieces, price)
  }))

  var shuffled = List<List<Order>>()
  for own in uploads { shuffled.insert(Sim.below(shuffled.size + 1), own) }
  var references = References()
  for part in 0..20 by 3 { references["P{part}"] = 3 }
  outcomes =
    [uploads, shuffled].map(joined => all_for(market_of(joined, references), five_and_half))
  expect outcomes[0] == outcomes[1]
}

test "a report compares each part with the benchmark that its orders went into" (_seed: sim.Seed) {
  // An order's cost tells which part it's for.
  uploads = List.filled_by(8, _ => List.filled_by(5, _ => {
    part = Sim.below(1 + Sim.below(20))
    Order { ..order_of(families[part % 4], "P{part}", 1 + Sim.below(9), 1.0), cost: 1 + part }
  }))

  var references = References()
  for part in 0..20 {
    if Sim.below(2) == 1 { references["P{part}"] = 3 }
  }

  market = market_of(uploads, references)
  (published, benchmarks) =
    (market.publishable_pools(five_and_half), all_for(market, five_and_half))
  for own in uploads {
    for row in report.compare(own, benchmarks, part => references.get(part)).parts {
      went_into = published.filter(pool => pool.purchases.any(it => "P{it.cost - 1}" == row.part))
      expect went_into.size <= 1 and row.benchmark?.scope == went_into.first()?.scope
    }
  }
}
