// Fits a curve of price against order size. It's a straight line through their logarithms, so each
// doubling of an order takes the same share off its price.
part curve/points, curve/lines, curve/wild, curve/price_breaks, curve/limit

import ./moments { Moments }
import ./orders { Pieces }
import ./pools { Basis, Purchase }
import ./rounding { round_price, round_to }

// An order of n pieces costs `price_at_1000 * (n / 1000) ^ exponent` a piece. `spread_percent` is
// how far prices typically are from that. If the orders' sizes were too alike to fit a slope, the
// curve is flat and isn't size adjusted. A like-for-like curve's prices are ratios to a reference.
pub data Curve { price_at_1000: F64, exponent: F64, spread_percent: F64, is_size_adjusted: Bool }

pub fn Curve.price_at(self, pieces: Pieces) -> F64 {
  @price_at_1000 * (@exponent * log_size(pieces)).exp()
}

fn log_size(pieces: Pieces) -> F64 { (F64(pieces) / 1000.0).ln() }

pub fn fit(purchases: [Purchase], basis: Basis? = none) -> Curve {
  require not purchases.is_empty()

  companies = companies_of(purchases, basis)
  trusted = without(companies, wild_company(companies))
  is_sloped = sizes_vary(trusted)
  (start, deviation) = starting_line(trusted, is_sloped)
  var line = start
  if is_sloped {
    line = refined(line, trusted, deviation, may_tilt: true)
    supported = supported_slope(line, trusted, deviation)
    slope = slope_from_breaks(supported, trusted, deviation) else supported
    line = line_through_median(trusted, round_to(slope, 3))
  }

  // Every company counts toward the level and the spread, where a wild price just fades.
  line = refined(line, companies, deviation, may_tilt: false)

  // The limit covers a wild company too. If its price lifts the limit, the others still have
  // theirs.
  if limit_for(companies) is some(limit) {
    line = flattened(line, limit, companies, deviation)
  } else if limit_for(trusted) is some(limit) {
    line = flattened(line, limit, trusted, deviation)
  }

  spread = discounted(companies, line, deviation).scatter(line.slope)
  Curve {
    price_at_1000: round_price(line.level.exp()),
    exponent: line.slope + 0.0,  // This turns -0 into 0.
    spread_percent: round_to((spread.exp() - 1.0) * 100.0, 0),
    is_size_adjusted: is_sloped,
  }
}
