import ./curve { Curve }
import ./parts { Family }
import ./samples { order_of }

// A piece costs 1.00 in an order of 1,000, and 0.50 in one of 4,000.
fn benchmark_for(family: Family, part: Text?) -> Benchmark {
  Benchmark {
    scope: Scope { family, part },
    companies: 5,
    curve: Curve {
      price_at_1000: 1.0,
      exponent: -0.5,
      spread_percent: 10.0,
      is_size_adjusted: true,
    },
  }
}

test "each order is compared at its own size" {
  own = [order_of("a", "X", 1000, 1.0), order_of("a", "X", 4000, 1.0)]
  expect compare(own, [benchmark_for("a", "X")]).parts[0].benchmark == Comparison {
    scope: Scope { family: "a", part: "X" },
    price: 0.6,
    is_size_adjusted: true,
    premium_percent: 66.7,
    position: :high,
    savings: 2000,
  }
}

test "a price is low, typical or high by the benchmark's spread" {
  (price, position, savings) = each(
    (0.8, Position.low, 0),
    (0.95, Position.typical, 0),
    (1.05, Position.typical, 5000),
    (1.2, Position.high, 20_000),
  )
  found = compare([order_of("a", "X", 1000, price)], [benchmark_for("a", "X")]).parts[0].benchmark
  expect found?.position == position and found?.savings == Money.units(savings)
}

test "parts are ranked by savings, each against its narrowest benchmark" {
  own = [
    order_of("z", "ALONE", 1000, 9.0),
    order_of("a/b", "X", 1000, 1.5),
    order_of("a/b", "THIN", 1000, 1.1),
    order_of("a/c/d", "THINNER", 1000, 3.0),
  ]

  report =
    compare(own, [benchmark_for("a", none), benchmark_for("a/b", none), benchmark_for("a/b", "X")])
  expect report.parts.map(it => it.part) == ["THINNER", "X", "THIN", "ALONE"]
  expect report.parts.filter_map(it => it.benchmark).map(it => it.scope.family)
    == ["a", "a/b", "a/b"]
  expect report.totals == Totals { spend: 14_600, part_savings: 500, family_savings: 2100 }
}
