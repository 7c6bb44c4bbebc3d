import random
import ./parts { Reference }
import ./samples { cost_at_price }

fn bought(company: Int, pieces: Pieces, price: F64) -> Purchase {
  Purchase { company, pieces, cost: cost_at_price(pieces, price) }
}

fn price_paid(purchase: Purchase) -> F64 { F64(purchase.cost) / 1e14 / F64(purchase.pieces) }

fn fair_price(pieces: Pieces) -> F64 { 2.0 * (F64(pieces) / 1000.0).pow(-0.17) }

// Each order is a different company's.
fn one_order_each(purchases: [(Pieces, F64)]) -> List<Purchase> {
  List.filled_by(purchases.size, i => bought(i, purchases[i].0, purchases[i].1))
}

fn at_fair_prices(sizes: [Pieces]) -> List<Purchase> {
  one_order_each(sizes.map(pieces => (pieces, fair_price(pieces))))
}

const fair_market = at_fair_prices([100, 500, 2500, 12_500, 62_500])

// Every price is within 10% of 1.00, whatever the size.
const flat_market =
  one_order_each([(2000, 1.05), (3000, 0.9), (4000, 1.1), (5000, 0.95), (6000, 1.0)])

// It's nearly flat, but its four larger orders happen to lie on a steep curve.
const tilted_market =
  one_order_each([(1000, 1.0), (4000, 1.1), (5000, 1.0), (5000, 0.95), (8000, 0.8)])

// Without the limit, its curve would be far over every price at the smallest size.
const overshooting_market =
  one_order_each([(500, 1.0), (2000, 1.1), (2500, 1.0), (3000, 0.9), (4000, 0.8)])

// The price halves from 1,000 pieces to 4,000, so no price is over twice another.
const halving_market = one_order_each([
  (1000, 2.0),
  (1000, 2.0),
  (1600, 1.581139),
  (4000, 1.0),
  (4000, 1.0),
  (4000, 1.0),
])

fn is_within(percent: F64, found: F64, expected: F64) -> Bool {
  (found / expected - 1.0).abs() * 100.0 <= percent
}

expect fit(fair_market)
  == Curve { price_at_1000: 2.0, exponent: -0.17, spread_percent: 0.0, is_size_adjusted: true }

test "one company's wild prices barely move the curve, at any size and in any number" {
  (pieces, factor) = (each(1, 100, 3000, 1_000_000), each(0.001, 0.1, 10.0, 1000.0))
  wild = List.filled(each(1, 200), bought(9, pieces, fair_price(pieces) * factor))
  curve = fit(fair_market + wild)
  for size in [100, 2500, 62_500] {
    expect is_within(1.0, curve.price_at(size), fair_price(size))
  }
}

test "a company at the edge of the sizes can't tilt the curve to its own price" {
  others = List.filled_by(4, company => bought(company, 1000 * (company + 2), 1.0))
  (pieces, price) = each((1000, 2.5), (100, 10.0), (1, 100.0), (1_000_000, 0.1))
  curve = fit(others + [bought(9, pieces, price)])
  expect curve.exponent == 0.0 and is_within(1.0, curve.price_at_1000, 1.0)
}

// Whether one more company's orders leave the curve where it was, at each size that the market
// bought.
fn stays_within(percent: F64, market: List<Purchase>, added: List<Purchase>) -> Bool {
  (before, after) = (fit(market), fit(market + added))
  market.all(it => is_within(percent, after.price_at(it.pieces), before.price_at(it.pieces)))
}

test "a wild small order doesn't prevail, though the larger orders happen to point at it" {
  curve = fit(tilted_market)
  expect is_within(1.0, curve.price_at_1000, 1.05)
  expect tilted_market.all(it => 0.75 <= curve.price_at(it.pieces) <= 1.25)
  expect stays_within(10.0, tilted_market, [bought(9, 100, 10.0)])
}

test "wild orders far smaller or larger than the rest leave the curve where it was" {
  expect stays_within(10.0, flat_market, [bought(9, 10, 10.0)])
  expect stays_within(10.0, flat_market, [
    bought(9, 10, 10.0),
    bought(9, 20, 8.0),
    bought(9, 50, 6.0),
  ])
  expect stays_within(10.0, flat_market, [bought(9, 100_000, 0.2)])
}

// This isn't so of every market. In `tilted_market`, such a pair of orders can double the curve.
test "a flat market's curve withstands a wild order whose buyer also has an ordinary one" {
  (pieces, price) = each((10, 10.0), (100, 3.0), (100, 10.0), (100_000, 0.2))
  ordinary = bought(9, each(10, 100, 300, 1000, 5000, 100_000), 1.0)
  expect stays_within(10.0, flat_market, [bought(9, pieces, price), ordinary])
}

test "a wild price isn't blamed on the company with the smallest order" {
  market = at_fair_prices([10, 4000, 5000, 6000, 9000])
  (pieces, factor) = (each(100, 1000, 5000), each(0.1, 3.0, 10.0, 1000.0))
  expect stays_within(10.0, market, [bought(9, pieces, fair_price(pieces) * factor)])
}

test "a premium for small orders is believed if two companies pay it, but not if one does" {
  expect fit(flat_market + [bought(8, 10, 10.0)]).price_at(10) < 1.5
  expect is_within(
    10.0,
    fit(flat_market + [bought(8, 10, 10.0), bought(9, 20, 8.0)]).price_at(10),
    10.0,
  )
}

test "a steep curve is found, though all but two of its orders are of one size" {
  sizes = [10, 100, 5000, 5000, 5000]
  market = List.filled_by(5, i => bought(i, sizes[i], (F64(sizes[i]) / 1000.0).pow(-0.5)))
  expect fit(market).exponent == -0.5
}

test "a fair price isn't far over anything that was paid" {
  (market, most) =
    each((overshooting_market, 1.375), (tilted_market + [bought(5, 2500, 1.5)], 1.875))
  curve = fit(market)
  for it in market { expect 0.64 <= curve.price_at(it.pieces) <= most }
}

test "a wild price doesn't free the other companies' curve from the limit" {
  expect stays_within(1.0, overshooting_market, [bought(9, each(1000, 3000), each(0.1, 10.0))])
}

test "a real discount stays, even beside one piece at a wild price" {
  market =
    one_order_each([(100, 4.0), (400, 2.0), (1600, 1.0), (2500, 0.8), (6400, 0.5), (10_000, 0.4)])
  curve = fit(market + List.filled(each(0, 1), bought(6, 1, 0.01)))
  expect curve.price_at_1000 == 1.265 and curve.exponent == -0.5
}

test "a real discount stays, even if a large buyer gets one piece at its usual price" {
  curve = fit(halving_market + List.filled(each(0, 1), bought(5, 1, 1.0)))
  expect curve.price_at_1000 == 2.0 and curve.exponent == -0.5
}

test "the limit flattens a real discount, if a company's largest order is one piece" {
  curve = fit(halving_market + [bought(6, 1, 1.0)])
  expect curve.price_at_1000 == 1.248 and curve.exponent == -0.089 and curve.spread_percent == 24.0
}

test "all 120 orders of joining give five companies one curve" {
  cases: List<List<(Pieces, F64)>> = [
    [(100, 1.0), (2500, 1.1), (5000, 1.2), (5000, 1.2), (10_000, 0.8)],
    [(5000, 2.0), (1000, 3.5), (500, 0.9), (2500, 1.5), (2500, 1.5)],
  ]

  for purchases in cases {
    for ordering in 0..120 {
      var joined = List<(Pieces, F64)>(), choices = ordering
      for earlier, purchase in purchases {
        joined.insert(choices % (earlier + 1), purchase)
        choices /= earlier + 1
      }

      expect fit(one_order_each(joined)) == fit(one_order_each(purchases))
    }
  }

  // A steep curve suits the first market just as well, but nobody paid over 1.20.
  curve = fit(one_order_each(cases[0]))
  expect curve.price_at_1000 == 1.083 and curve.exponent == 0.0
}

// Returns a size from `least` to `most`. Each doubling is as likely as any other.
fn draw_size(edit rng: random.Rng, least: Pieces, most: Pieces) -> Pieces {
  size = F64(least) * (F64(most) / F64(least)).pow(rng.float())
  size.round().to_int(least, most) else panic("it's between them")
}

// Markets whose prices are about `noise` away from a curve that gives 1.00 at 1,000 pieces. The
// first `sample_buyers` companies also buy a few pieces, at `sample_markup` times that curve.
data MarketKind {
  companies: Int = 5,
  orders_each: Int = 1,
  sizes: (Pieces, Pieces) = (1000, 10_000),
  exponent: F64 = -0.15,
  noise: F64 = 0.1,
  sample_buyers: Int = 0,
  sample_markup: F64 = 1.0,
}

fn MarketKind.true_price(self, pieces: Pieces) -> F64 { (F64(pieces) / 1000.0).pow(@exponent) }

fn MarketKind.draw(self, edit rng: random.Rng) -> List<Purchase> {
  usual = @companies * @orders_each
  List.filled_by(usual + @sample_buyers, i => {
    pieces = if i < usual {
      draw_size(edit rng, @sizes.0, @sizes.1)
    } else {
      draw_size(edit rng, 5, 25)
    }

    markup = if i < usual { 1.0 } else { @sample_markup }
    bought(i % @companies, pieces, markup * @true_price(pieces) * (@noise * rng.normal()).exp())
  })
}

const markets_drawn = 1000

test "a wild price of any size moves the curve by a quarter in under one market in twenty" {
  set_time_limit(120s)
  kind = each(
    MarketKind {},
    MarketKind { companies: 4 },
    MarketKind { companies: 8 },
    MarketKind { orders_each: 3 },
    MarketKind { sizes: (100, 100_000), exponent: -0.5 },
    MarketKind { sizes: (80_000, 120_000), sample_buyers: 5 },
  )

  (least, most) = each((1, 10), (10, 100), (100, 1000), (1000, 10_000), (10_000, 1_000_000))
  factors = each([3.0, 5.0, 10.0], [0.33, 0.2, 0.1])
  var rng = random.new(1), moved = 0
  for index in 0..markets_drawn {
    market = kind.draw(edit rng)
    pieces = draw_size(edit rng, least, most)
    wild = bought(99, pieces, kind.true_price(pieces) * factors[index % 3])
    if not stays_within(25.0, market, [wild]) { moved += 1 }
  }

  expect moved * 20 < markets_drawn
}

// How far the fitted curves are from the true one on average, at the sizes that were bought, apart
// from samples.
fn MarketKind.miss_percent(self) -> F64 {
  var rng = random.new(1), misses = List<F64>()
  for _ in 0..markets_drawn {
    market = @draw(edit rng)
    curve = fit(market)
    usual = market[..@companies * @orders_each]
    misses.extend(usual.map(it => (curve.price_at(it.pieces) / @true_price(it.pieces)).ln().abs()))
  }

  100.0 * misses.sum() / F64(misses.size)
}

test "with no wild price, the true curve is found, even if it's steep or the prices are scattered" {
  expect MarketKind {}.miss_percent() < 6.0
  expect MarketKind { companies: 8, orders_each: 3 }.miss_percent() < 2.8
  expect MarketKind { sizes: (10, 100_000) }.miss_percent() < 5.7
  expect MarketKind { sizes: (10, 100_000), exponent: -0.5 }.miss_percent() < 5.9
  expect MarketKind { sizes: (10, 100_000), companies: 8, noise: 0.5 }.miss_percent() < 22.7
}

test "however unequal a company's orders are, the curve is near the truth at every size bought" {
  set_time_limit(120s)
  (companies, sample_buyers) = each((5, 3), (5, 5), (12, 6))
  (sizes, orders_each) =
    each(((8000, 12_000), 1), ((80_000, 120_000), 1), ((5000, 5000), 1), ((10, 100_000), 3))
  kind = MarketKind { companies, orders_each, sizes, exponent: each(-0.15, -0.4), sample_buyers }
  var rng = random.new(1), missed = 0
  for _ in 0..markets_drawn {
    market = kind.draw(edit rng)
    curve = fit(market)
    ratios = market.map(it => curve.price_at(it.pieces) / kind.true_price(it.pieces))
    if ratios.any(ratio => max(ratio, 1.0 / ratio) > 1.5) { missed += 1 }
  }

  expect missed * 20 < markets_drawn
}

test "a markup on samples doesn't spoil the curve for the orders where the money is" {
  set_time_limit(120s)
  sizes = each((8000, 12_000), (5000, 50_000), (5000, 500_000))
  kind = MarketKind { sizes, sample_buyers: 5, sample_markup: each(3.0, 10.0) }
  expect kind.miss_percent() < 7.0
}

// Five to eight companies place one to three orders each. The sizes are round and the prices are
// few, as in real files, so ties are common.
fn round_market(edit rng: random.Rng, prices: [F64]) -> List<Purchase> {
  sizes = [1, 100, 500, 1000, 2000, 2500, 4000, 5000, 5000, 10_000, 1_000_000]
  (companies, most_orders) = (5 + rng.below(4), 1 + rng.below(3))
  var market = List<Purchase>()
  for company in 0..companies {
    for _ in 0..=rng.below(most_orders) {
      market.push(bought(company, sizes[rng.below(sizes.size)], prices[rng.below(prices.size)]))
    }
  }

  market
}

// The curve's prices at each company's largest order, as shares of the lowest and the highest price
// that was paid. Returns the least of the first, and the greatest of the second.
fn reach_of(curve: Curve, market: [Purchase]) -> (F64, F64) {
  paid = market.map(it => price_paid(it)).sorted_by(it => it)
  fair = market
    .filter(it => market.all(other => other.company != it.company or other.pieces <= it.pieces))
    .map(it => curve.price_at(it.pieces))
    .sorted_by(it => it)
  (fair[0] / paid[0], fair[fair.size - 1] / paid[paid.size - 1])
}

test "where no price is over twice another, every curve keeps to the limit" {
  set_time_limit(120s)
  prices = each([0.8, 1.0, 1.1, 1.2], [0.07, 0.07, 0.11, 0.14], [33.3, 33.3, 66.6, 66.6])
  var rng = random.new(1)
  for _ in 0..5 * markets_drawn {
    market = round_market(edit rng, prices)

    // These parts' prices are far apart, but their ratios are the market's prices.
    unlike = market.map(it => {
      reference = Reference.units(1_000_000 * (1 + rng.below(50)))
      Purchase { ..it, cost: it.cost * reference.to_int(:down), reference }
    })

    for curve in [fit(market), fit(unlike, :reference)] {
      (least, most) = reach_of(curve, market)
      expect least >= 0.8 * 0.9995 and most <= 1.25 * 1.0005  // A curve has four digits.
    }
  }
}

test "a curve that's brought within the limit gives away no price" {
  for cents in 108..=112 {
    var market = copy overshooting_market
    market[1] = bought(1, 2000, F64(cents) / 100.0)
    curve = fit(market)

    // A curve that stopped at the limit would be a known multiple of the highest or lowest price.
    (least, most) = reach_of(curve, market)
    expect least > 0.801 and most < 1.249
    for it in market {
      expect not is_within(0.1, curve.price_at(it.pieces), price_paid(it))
    }
  }
}

const price_lists: List<List<F64>> = [[1.0, 3.0], [0.8, 1.0, 1.1, 1.2], [0.9, 1.0, 1.5, 2.0, 3.5]]

test "a company that repeats all of its orders equally often changes no curve" {
  set_time_limit(120s)
  prices = each(price_lists)
  var rng = random.new(1)
  for _ in 0..5 * markets_drawn {
    market = round_market(edit rng, prices)
    (company, repeats) = (rng.below(5), 1 + rng.below(12))
    again = market.filter(it => it.company == company).flat_map(it => List.filled(repeats, it))
    expect fit(market + again) == fit(market)
  }
}

test "a curve is the same whatever its companies are called, and whichever order comes first" {
  set_time_limit(120s)
  prices = each(price_lists)
  var rng = random.new(1), names = List.filled_by(8, company => company)
  for _ in 0..5 * markets_drawn {
    market = round_market(edit rng, prices)
    rng.shuffle(edit names)
    var shuffled = market.map(it => Purchase { ..it, company: names[it.company] })
    rng.shuffle(edit shuffled)
    expect fit(shuffled) == fit(market)
  }
}

test "two camps of as many companies meet halfway, however each company's weight is shared out" {
  var rng = random.new(1)
  for _ in 0..markets_drawn {
    var market = List<Purchase>()
    for company in 0..2 * (3 + rng.below(3)) {
      for _ in 0..=rng.below(4) {
        market.push(bought(company, 1000 + rng.below(999), [1.0, 3.0][company % 2]))
      }
    }

    expect fit(market).price_at_1000 == 1.732
  }
}

test "a noisy market's curve is found, though a quarter of its buyers pay five times too much" {
  var rng = random.new(u64(each(0..20))), purchases = List<Purchase>()
  for company in 0..20 {
    for _ in 0..4 {
      pieces = 10.pow(1 + company % 5) * (1 + rng.below(9))
      factor = (0.9 + 0.2 * rng.float()) * if company % 4 == 0 { 5.0 } else { 1.0 }
      purchases.push(bought(company, pieces, fair_price(pieces) * factor))
    }
  }

  curve = fit(purchases)
  for size in [100, 100_000] {
    expect is_within(5.0, curve.price_at(size), fair_price(size))
  }
}

test "the curve is a blend, and not the middle company's price" {
  curve = fit([bought(0, 1000, 1.0), bought(1, 1000, 1.02), bought(2, 1000, 1.1)])
  expect curve
    == Curve { price_at_1000: 1.039, exponent: 0.0, spread_percent: 4.0, is_size_adjusted: false }
}

test "the curve is flat if only one company's sizes differ" {
  curve = fit([bought(0, 1000, 1.0), bought(1, 1500, 1.0), bought(2, each(10, 9000), 1.3)])
  expect curve.exponent == 0.0
}

test "a larger order never costs more a piece, nor less in all" {
  (power, exponent) = each((0.2, 0.0), (-1.3, -1.0))
  purchases = List.filled_by(5, i => bought(i, 2.pow(i), F64(2.pow(i)).pow(power)))
  expect fit(purchases).exponent == exponent
}

test "an order that's disguised as a hundred pulls no harder" {
  others = List.filled_by(3, company => bought(company, 1000, 1.0))
  expect fit(others + List.filled(100, bought(9, 10, 1.2))) == fit(others + [bought(9, 1000, 1.2)])
}

type Buyer = Int where 0 <= it < 5
type Magnitude = Int where 0 <= it <= 15

test "any sizes and costs give a usable curve" (drawn: List<(Buyer, Magnitude, Magnitude)>) {
  purchases = drawn.map(((company, size, cost)) => {
    Purchase { company, pieces: 10.pow(size), cost: i128(10.pow(cost)) * 10.pow(cost) }
  })

  curve = fit(purchases + [bought(0, 1, 1.0)])
  expect -1.0 <= curve.exponent <= 0.0 and 0.0 <= curve.spread_percent < F64.infinity()
  for purchase in purchases {
    expect 0.0 < curve.price_at(purchase.pieces) < F64.infinity()
  }
}

test "like for like, each price is divided by its reference, and otherwise none is" {
  references: [Reference; 5] = [1, 2, 5, 10, 2000]
  dearer = fair_market.map(it => {
    reference = references[it.company]
    Purchase { ..it, cost: it.cost * reference.to_int(:down), reference }
  })

  expect fit(dearer, :reference) == fit(fair_market)
  expect fit(dearer) == fit(dearer.map(it => Purchase { ..it, reference: none }))
}

test "any sizes, costs and references give a usable curve" (
  drawn: List<(Buyer, Magnitude, Magnitude, Reference)>,
) {
  purchases = drawn.map(((company, size, cost, reference)) => {
    Purchase { company, pieces: 10.pow(size), cost: i128(10.pow(cost)) * 10.pow(cost), reference }
  })

  least = Purchase { company: 0, pieces: 1_000_000, cost: 1, reference: 1_000_000 }
  curve = fit(purchases + [least], :reference)
  expect -1.0 <= curve.exponent <= 0.0 and 0.0 <= curve.spread_percent < F64.infinity()
  for purchase in purchases + [least] {
    expect 0.0 < curve.price_at(purchase.pieces) < F64.infinity()
  }
}
