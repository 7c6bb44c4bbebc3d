// Compares one member's orders with the benchmarks that it may see. It's given nothing else, so a
// report can't reveal more than those do.
import ./benchmark { Benchmark }
import ./curve
import ./orders { Money, Order }
import ./pools { Scope }

pub type Position = low | typical | high

// `price` is what the curve gives for orders of the sizes that the member placed.
pub data Comparison {
  scope: Scope,
  price: F64,
  is_size_adjusted: Bool,
  premium_percent: F64,
  position: Position,
  savings: Money,
}

// `benchmark` is none if not even the part's broadest family could be published.
pub data PartReport { part: Text, pieces: Int, spend: Money, price: F64, benchmark: Comparison? }

// The savings are totaled apart, because a family's benchmark compares different parts, and so is
// only a lead to follow up.
pub data Totals { spend: Money, part_savings: Money, family_savings: Money }

// The parts with the biggest savings come first.
pub data Report { totals: Totals, parts: List<PartReport> }

pub fn compare(own_orders: [Order], benchmarks: [Benchmark]) -> Report {
  by_scope = Map.of(benchmarks, it => (it.scope, it))
  var parts =
    own_orders.group_by(order => order.part).map((_, its_orders) => report_on(its_orders, by_scope))
  parts.sort_by(it => (-it.savings().units, it.part[..]))

  var totals = Totals {
    spend: orders.to_money(own_orders.sum(order => order.cost)),
    part_savings: 0,
    family_savings: 0,
  }

  for part in parts {
    comparison = part.benchmark else continue
    if comparison.scope.part is none {
      totals.family_savings += comparison.savings
    } else {
      totals.part_savings += comparison.savings
    }
  }

  Report { totals, parts }
}

fn PartReport.savings(self) -> Money { @benchmark?.savings else 0 }

// `its_orders` are all for one part.
fn report_on(its_orders: [Order], by_scope: Map<Scope, Benchmark>) -> PartReport {
  Order { part, family, .. } = its_orders[0]
  (pieces, cost) = (its_orders.sum(order => order.pieces), its_orders.sum(order => order.cost))
  (spend, price) = (orders.to_money(cost), orders.price_per_piece(cost, pieces))
  comparison = narrowest(Scope { family, part }, by_scope).map(found => {
    fair_spend = its_orders.sum(order => F64(order.pieces) * found.curve.price_at(order.pieces))
    fair_price = fair_spend / F64(pieces)
    Comparison {
      scope: found.scope,
      price: curve.round_price(fair_price),
      is_size_adjusted: found.curve.is_size_adjusted,
      premium_percent: curve.round_to((price / fair_price - 1.0) * 100.0, 1),
      position: position_of(price / fair_price, found.curve.spread_percent),
      savings: savings_of(spend, fair_spend),
    }
  })

  PartReport { part, pieces, spend, price: curve.round_price(price), benchmark: comparison }
}

// Returns the benchmark that this scope's orders were pooled into.
fn narrowest(take scope: Scope, by_scope: Map<Scope, Benchmark>) -> Benchmark? {
  while not by_scope.has(scope) { scope = try scope.broader() }
  by_scope[scope]
}

fn position_of(ratio: F64, spread_percent: F64) -> Position {
  // The spread is rounded to a whole percent, so 0 doesn't mean that all prices were equal.
  band = 1.0 + max(spread_percent, 1.0) / 100.0
  if ratio > band { :high } else if ratio < 1.0 / band { :low } else { :typical }
}

fn savings_of(spend: Money, fair_spend: F64) -> Money {
  claim if spend >= 0 { 0 <= result <= spend }

  fair_cents = (fair_spend * 100.0).round()
  if fair_cents >= F64(spend.units) { return 0 }
  spend - Money.units(fair_cents.to_int(0, spend.units) else panic("a curve's prices are positive"))
}
