// Fits a line through the points, and fades out those that are far from it.
part of curve

// A larger order never costs more a piece, nor less in all.
const steepest_slope = -1.0
const starting_slopes = 20
const refinements = 30

// However closely most buyers agree, a price within about 10% of theirs is ordinary.
const min_deviation = 0.1

// This factor turns a median deviation into a standard one.
const median_to_standard = 1.4826

// A price that's this many deviations from a line only half agrees with it.
const fading_deviations = 4.0

// How far a slope may be from the one that the orders give, before they rule it out.
const max_standard_errors = 3.0

data Line { level: F64, slope: F64 }

fn Line.residual(self, point: Point) -> F64 { point.log_price - @level - @slope * point.log_size }

// Returns a rough line, and how far ordinary prices are from it. Both come from medians, which a
// minority can't drag however wild its prices are.
fn starting_line(companies: [Company], is_sloped: Bool) -> (Line, F64) {
  lines = List.filled_by(if is_sloped { starting_slopes + 1 } else { 1 }, step => {
    line_through_median(companies, steepest_slope * F64(step) / F64(starting_slopes))
  })

  misses = lines.map(line => median(companies, point => line.residual(point).abs()))
  least_miss = misses.min_by(miss => miss) else panic("there's always a flat line")
  deviation = max(median_to_standard * least_miss, min_deviation)
  best = lines.max_by(line => total_agreement(companies, line, deviation))
  (best else panic("there's always a flat line"), deviation)
}

fn line_through_median(companies: [Company], slope: F64) -> Line {
  Line { level: median(companies, point => point.log_price - slope * point.log_size), slope }
}

// This is 1 on the line, and a half at `fading_deviations` from it.
fn agreement(residual: F64, deviation: F64) -> F64 {
  1.0 / (1.0 + (residual / (fading_deviations * deviation)).powi(2))
}

fn total_agreement(companies: [Company], line: Line, deviation: F64) -> F64 {
  var total = 0.0
  for company in companies {
    for point in company.points {
      total += F64(point.weight) * agreement(line.residual(point), deviation)
    }
  }

  total
}

// The point's Geman-McClure weight, which fades an outlier smoothly.
fn Line.faded_weight(self, point: Point, deviation: F64) -> F64 {
  F64(point.weight) * agreement(@residual(point), deviation).powi(2)
}

fn discounted(companies: [Company], line: Line, deviation: F64) -> Moments {
  moments_of(companies, point => line.faded_weight(point, deviation))
}

// Reweighted least squares. A median isn't published, since it's one company's exact price.
fn refined(take line: Line, companies: [Company], deviation: F64, may_tilt: Bool) -> Line {
  for _ in 0..refinements {
    sums = discounted(companies, line, deviation)
    if may_tilt and sums.slope() is some(slope) { line.slope = slope.clamp(steepest_slope, 0.0) }
    line.level = sums.level(line.slope)
  }

  line
}

// Even a company that isn't wild can tilt a line that the rest agree on closely. So this leaves out
// each company in turn, sees when the rest agree best on a slope, and keeps within
// `max_standard_errors` of that.
fn supported_slope(line: Line, companies: [Company], deviation: F64) -> F64 {
  // Some line fits any two companies, so only a third can confirm it.
  confirming = companies.size - 3
  if confirming < 1 { return line.slope }

  left_out = leave_each_out(companies, point => line.faded_weight(point, deviation))
  estimates = left_out.filter_map((LeftOut { rest, .. }) => {
    slope = try rest.slope()
    (
      slope,
      max_standard_errors * rest.scatter(slope) / (rest.x_variance() * F64(confirming)).sqrt(),
    )
  })

  // If they agree on two slopes equally well, apart from rounding, the flatter one wins.
  (agreed, margin) =
    estimates.min_by(((slope, error)) => (round_to(error, 4), -slope)) else return line.slope
  line.slope.clamp(agreed - margin, agreed + margin).clamp(steepest_slope, 0.0)
}

// The least value that has more than half of the weight at or below it.
fn median(companies: [Company], value: fn(Point) -> F64) -> F64 {
  var ranked = List<(F64, Int)>()
  ranked.reserve(companies.sum(it => it.points.size))
  for company in companies {
    for point in company.points { ranked.push((value(point), point.weight)) }
  }

  ranked.sort_by(((amount, _)) => amount)

  // Weights are rounded down, so this is half of what they'd come to otherwise. That keeps a tie a
  // tie, whichever side lost more to rounding.
  half = companies.size * company_weight / 2
  var passed = 0
  for (amount, weight) in ranked {
    passed += weight
    if passed > half { return amount }
  }

  panic("rounding takes far less than half of the weight")
}
