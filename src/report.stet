// Compares one member's orders with the benchmarks that it may see. It's given nothing else but the
// references, which are public, so a report can't reveal more than those do.
import ./benchmark { Benchmark }
import ./curve
import ./orders { Money, Order }
import ./parts { Reference, price_of }
import ./pools { Scope }
import ./rounding

pub type Position = low | typical | high

// `price` is what the curve gives for orders of the sizes that the member placed.
pub data Comparison {
  scope: Scope,
  price: F64,
  is_size_adjusted: Bool,
  premium_percent: F64,
  position: Position,
  savings: Money,
}

// `benchmark` is none if not even the part's broadest family could be published.
pub data PartReport {
  part: Text,
  pieces: Int,
  spend: Money,
  price: F64,
  reference_price: F64?,
  benchmark: Comparison?,
}

// The savings are totaled apart, because a like-for-like benchmark is only as good as the
// references, and a family's ordinary one compares different parts, so is only a lead to follow up.
pub data Totals {
  spend: Money,
  part_savings: Money,
  reference_savings: Money,
  family_savings: Money,
}

// The parts with their own or a like-for-like benchmark come first, and then the others. In each
// group, those with the biggest savings come first.
pub data Report { totals: Totals, parts: List<PartReport> }

// `reference_of` looks up a part's number.
pub fn compare(
  own_orders: [Order],
  benchmarks: [Benchmark],
  reference_of: fn(Str) -> Reference?,
) -> Report {
  by_scope = Map.of(benchmarks, it => (it.scope, it))
  var parts = own_orders
    .group_by(order => order.part)
    .map((part, its_orders) => { report_on(its_orders, reference_of(part), by_scope) })

  parts.sort_by(it => (not it.is_compared_fairly(), -it.savings().units, it.part[..]))

  var totals = Totals {
    spend: orders.to_money(own_orders.sum(order => order.cost)),
    part_savings: 0,
    reference_savings: 0,
    family_savings: 0,
  }

  for part in parts {
    comparison = part.benchmark else continue
    match comparison.scope.kind() {
      :own => totals.part_savings += comparison.savings
      :like_for_like => totals.reference_savings += comparison.savings
      :raw_price => totals.family_savings += comparison.savings
    }
  }

  Report { totals, parts }
}

fn PartReport.savings(self) -> Money { @benchmark?.savings else 0 }

fn PartReport.is_compared_fairly(self) -> Bool {
  @benchmark is some(it) and it.scope.kind() is :own | :like_for_like
}

// `its_orders` are all for one part.
fn report_on(
  its_orders: [Order],
  reference: Reference?,
  by_scope: Map<Scope, Benchmark>,
) -> PartReport {
  Order { part, family, .. } = its_orders[0]
  (pieces, cost) = (its_orders.sum(order => order.pieces), its_orders.sum(order => order.cost))
  (spend, price) = (orders.to_money(cost), orders.price_per_piece(cost, pieces))
  comparison = pooled_into(Scope { family, part }, reference, by_scope).map(found => {
    // `paid` and `fair` are in the curve's unit, which like for like is the part's reference.
    (paid, unit) = if found.scope.kind() == :like_for_like and reference is some(listed) {
      (orders.ratio_per_piece(cost, pieces, listed), price_of(listed))
    } else {
      (price, 1.0)
    }

    fair_total = its_orders.sum(order => F64(order.pieces) * found.curve.price_at(order.pieces))
    fair = fair_total / F64(pieces)
    Comparison {
      scope: found.scope,
      price: rounding.round_price(fair * unit),
      is_size_adjusted: found.curve.is_size_adjusted,
      premium_percent: rounding.round_to((paid / fair - 1.0) * 100.0, 1),
      position: position_of(paid / fair, found.curve.spread_percent),
      savings: savings_of(spend, fair_total * unit),
    }
  })

  PartReport {
    part,
    pieces,
    spend,
    price: rounding.round_price(price),
    reference_price: reference.map(it => price_of(it)),
    benchmark: comparison,
  }
}

// Returns the benchmark that a part's orders were pooled into. Even the broadest like-for-like one
// gets them before its own family's ordinary one does.
fn pooled_into(own: Scope, reference: Reference?, by_scope: Map<Scope, Benchmark>) -> Benchmark? {
  if reference is none or by_scope.has(own) { return narrowest(own, by_scope) }
  narrowest(own.own_family(:reference), by_scope) else narrowest(own, by_scope)
}

// Returns the first benchmark that this scope's orders reach as they move up.
fn narrowest(take scope: Scope, by_scope: Map<Scope, Benchmark>) -> Benchmark? {
  while not by_scope.has(scope) { scope = try scope.broader() }
  by_scope[scope]
}

fn position_of(ratio: F64, spread_percent: F64) -> Position {
  // The spread is rounded to a whole percent, so 0 doesn't mean that all prices were equal.
  band = 1.0 + max(spread_percent, 1.0) / 100.0
  if ratio > band { :high } else if ratio < 1.0 / band { :low } else { :typical }
}

fn savings_of(spend: Money, fair_spend: F64) -> Money {
  claim if spend >= 0 { 0 <= result <= spend }

  fair_cents = (fair_spend * 100.0).round()
  if fair_cents >= F64(spend.units) { return 0 }
  spend - Money.units(fair_cents.to_int(0, spend.units) else panic("a curve's prices are positive"))
}
