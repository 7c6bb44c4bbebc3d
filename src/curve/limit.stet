// Keeps a curve near the prices that were paid, where those are close together.
part of curve

// Where no price is over `close_factor` times another, the curve stays within `max_overshoot` times
// those prices, up or down, at the size of each company's largest order.
const close_factor = 2.0
const max_overshoot = 1.25

// Flattens the line until it keeps to `max_overshoot`, even at a wild company's size. The steps are
// coarse, and the level is fitted afresh, since a line that stopped right at the limit would give
// away the highest or the lowest price. Returns none if the prices are too far apart to have a
// limit.
fn within_limit(take line: Line, companies: [Company], deviation: F64) -> Line? {
  points = companies.flat_map(it => it.points)
  lowest = points.min_by(it => it.log_price)?.log_price else panic("a fit has points")
  highest = points.max_by(it => it.log_price)?.log_price else panic("a fit has points")

  // Rounding can take a price that's exactly twice another just over that.
  if highest - lowest > close_factor.ln() + 1e-9 { return none }

  (least, most) = (lowest - max_overshoot.ln(), highest + max_overshoot.ln())
  sizes = companies.map(it => it.largest().log_size)

  // This ends, because a line that's nearly flat is close to an average of the prices.
  while sizes.any(size => not (least <= line.level + line.slope * size <= most)) {
    flatter = line_through_median(companies, round_to(0.75 * line.slope, 3))
    line = refined(flatter, companies, deviation, may_tilt: false)
  }

  line
}
