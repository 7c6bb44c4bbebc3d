// Keeps a curve near the prices that were paid, where those are close together.
part of curve

// Where no price is over `close_factor` times another, the curve stays within `max_overshoot` times
// those prices, up or down, at the size of each company's largest order.
const close_factor = 2.0
const max_overshoot = 1.25

// Rounding can take a price that's exactly twice another just over that.
const rounding_slack = 1e-9

// The share of its slope that a line keeps at each step of flattening.
const slope_kept = 0.75

// The least and the most log price that a line may give at each of these sizes.
data Limit { least: F64, most: F64, log_sizes: List<F64> }

// Returns none if the prices are too far apart to have a limit.
fn limit_for(companies: [Company]) -> Limit? {
  var lowest = F64.infinity(), highest = -F64.infinity()
  for company in companies {
    for point in company.points {
      lowest = min(lowest, point.log_price)
      highest = max(highest, point.log_price)
    }
  }

  if highest - lowest > close_factor.ln() + rounding_slack { return none }
  Limit {
    least: lowest - max_overshoot.ln(),
    most: highest + max_overshoot.ln(),
    log_sizes: companies.map(it => it.largest().log_size),
  }
}

fn Limit.allows(self, line: Line) -> Bool {
  @log_sizes.all(size => @least <= line.level + line.slope * size <= @most)
}

// Flattens the line until the limit allows it. The steps are coarse, and the level is fitted
// afresh, since a line that stopped right at the limit would give away the highest or the lowest
// price.
fn flattened(take line: Line, limit: Limit, companies: [Company], deviation: F64) -> Line {
  // This ends, because a line that's nearly flat is close to an average of the prices.
  while not limit.allows(line) {
    flatter = line_through_median(companies, round_to(slope_kept * line.slope, 3))
    line = refined(flatter, companies, deviation, may_tilt: false)
  }

  line
}
