import ./curve { Curve }
import ./parts { Family }
import ./pools { Basis }
import ./samples { order_of }

// A piece costs 1.00 in an order of 1,000, and 0.50 in one of 4,000.
fn benchmark_for(family: Family, part: Text?, basis: Basis? = none) -> Benchmark {
  Benchmark {
    scope: Scope { family, part, basis },
    companies: 5,
    curve: Curve {
      price_at_1000: 1.0,
      exponent: -0.5,
      spread_percent: 10.0,
      is_size_adjusted: true,
    },
  }
}

test "each order is compared at its own size" {
  own = [order_of("a", "X", 1000, 1.0), order_of("a", "X", 4000, 1.0)]
  expect compare(own, [benchmark_for("a", "X")], _ => none).parts[0].benchmark == Comparison {
    scope: Scope { family: "a", part: "X" },
    price: 0.6,
    is_size_adjusted: true,
    premium_percent: 66.7,
    position: :high,
    savings: 2000,
  }
}

test "a price is low, typical or high by the benchmark's spread" {
  (price, position, savings) = each(
    (0.8, Position.low, 0),
    (0.95, Position.typical, 0),
    (1.05, Position.typical, 5000),
    (1.2, Position.high, 20_000),
  )
  found = compare(
    [order_of("a", "X", 1000, price)],
    [benchmark_for("a", "X")],
    _ => none,
  ).parts[0].benchmark
  expect found?.position == position and found?.savings == Money.units(savings)
}

test "parts with their own benchmark come first, and the rest follow by savings, each against its narrowest" {
  own = [
    order_of("z", "ALONE", 1000, 9.0),
    order_of("a/b", "X", 1000, 1.5),
    order_of("a/b", "THIN", 1000, 1.1),
    order_of("a/c/d", "THINNER", 1000, 3.0),
  ]

  report = compare(
    own,
    [benchmark_for("a", none), benchmark_for("a/b", none), benchmark_for("a/b", "X")],
    _ => none,
  )
  expect report.parts.map(it => it.part) == ["X", "THINNER", "THIN", "ALONE"]
  expect report.parts.filter_map(it => it.benchmark).map(it => it.scope.family)
    == ["a/b", "a", "a/b"]
  expect report.totals
    == Totals { spend: 14_600, part_savings: 500, reference_savings: 0, family_savings: 2100 }
}

test "like for like, the fair price is the curve's ratio at each order's size, times the reference" {
  own = [order_of("a", "X", 1000, 20.0), order_of("a", "X", 4000, 20.0)]
  row = compare(own, [benchmark_for("a", none, :reference)], _ => 20).parts[0]
  expect row.reference_price == 20.0
    and row.benchmark == Comparison {
      scope: Scope { family: "a", part: none, basis: :reference },
      price: 12.0,
      is_size_adjusted: true,
      premium_percent: 66.7,
      position: :high,
      savings: 40_000,
    }
}

test "a part takes its own benchmark, then a like-for-like one, and then an ordinary one" {
  own = [
    order_of("a/b", "OWN", 1000, 1.1),
    order_of("a/b", "LIKE", 1000, 2.2),
    order_of("a/b", "FAIR", 1000, 2.0),
    order_of("a/b", "UNLISTED", 1000, 5.0),
    order_of("c", "RAW", 1000, 9.0),
    order_of("z", "ALONE", 1000, 9.0),
  ]

  benchmarks = [
    benchmark_for("a", none, :reference),
    benchmark_for("a/b", none),
    benchmark_for("a/b", "OWN"),
    benchmark_for("c", none),
  ]

  report = compare(own, benchmarks, part => if part == "UNLISTED" { none } else { 2 })
  expect report.parts.map(it => it.part) == ["LIKE", "OWN", "FAIR", "RAW", "UNLISTED", "ALONE"]
  expect report.parts.filter_map(it => it.benchmark).map(it => it.scope)
    == [0, 2, 0, 3, 1].map(at => benchmarks[at].scope)[..]
  expect report.parts.map(it => it.reference_price) == [2.0, 2.0, 2.0, 2.0, none, 2.0]
  expect report.totals
    == Totals { spend: 28_300, part_savings: 100, reference_savings: 200, family_savings: 12_000 }
}
