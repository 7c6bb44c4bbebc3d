// Fits a line through the points, and fades out those that are far from it.
part of curve

// A larger order never costs more a piece, nor less in all.
const steepest_slope = -1.0
const starting_slopes = 20
const refinements = 30

// However closely most buyers agree, a price within about 10% of theirs is ordinary.
const min_deviation = 0.1

data Line { level: F64, slope: F64 }

fn Line.residual(self, point: Point) -> F64 { point.log_price - @level - @slope * point.log_size }

// Returns a rough line, and how far ordinary prices are from it. Both come from medians, which a
// minority can't drag however wild its prices are.
fn starting_line(points: [Point], is_sloped: Bool) -> (Line, F64) {
  lines = List.filled_by(if is_sloped { starting_slopes + 1 } else { 1 }, step => {
    line_through_median(points, steepest_slope * F64(step) / F64(starting_slopes))
  })

  misses = lines.map(line => median(points, point => line.residual(point).abs()))
  least_miss = misses.min_by(miss => miss) else panic("there's always a flat line")

  // The factor turns a median deviation into a standard one.
  deviation = max(1.4826 * least_miss, min_deviation)
  best = lines.max_by(line => {
    points.sum(point => F64(point.weight) * agreement(line.residual(point), deviation))
  })

  (best else panic("there's always a flat line"), deviation)
}

fn line_through_median(points: [Point], slope: F64) -> Line {
  Line { level: median(points, point => point.log_price - slope * point.log_size), slope }
}

// This is 1 on the line, and a half at four deviations from it.
fn agreement(residual: F64, deviation: F64) -> F64 {
  1.0 / (1.0 + (residual / (4.0 * deviation)).powi(2))
}

// Sums the points with Geman-McClure weights, which fade an outlier smoothly.
fn discounted(points: [Point], line: Line, deviation: F64) -> Moments {
  var sums = Moments()
  for point in points {
    weight = F64(point.weight) * agreement(line.residual(point), deviation).powi(2)
    sums.add(point.log_size, point.log_price, weight)
  }

  sums
}

// Reweighted least squares. A median isn't published, since it's one company's exact price.
fn refined(take line: Line, points: [Point], deviation: F64, may_tilt: Bool) -> Line {
  for _ in 0..refinements {
    sums = discounted(points, line, deviation)
    if may_tilt and sums.slope() is some(slope) { line.slope = slope.clamp(steepest_slope, 0.0) }
    line.level = sums.level(line.slope)
  }

  line
}

// Even a company that isn't wild can tilt a line that the rest agree on closely. So this leaves out
// each company in turn, sees when the rest agree best on a slope, and keeps within three standard
// errors of that.
fn supported_slope(line: Line, points: [Point], deviation: F64) -> F64 {
  by_company = points.group_by(point => point.company)

  // Some line fits any two companies, so only a third can confirm it.
  confirming = by_company.size - 3
  if confirming < 1 { return line.slope }

  everyone = discounted(points, line, deviation)
  estimates = by_company.filter_map((_, its_points) => {
    rest = everyone.without(discounted(its_points, line, deviation))
    slope = try rest.slope()
    (slope, 3.0 * rest.scatter(slope) / (rest.x_variance() * F64(confirming)).sqrt())
  })

  // If they agree on two slopes equally well, apart from rounding, the flatter one wins.
  (agreed, margin) = estimates.min_by(((slope, error)) => (rounding.round_to(error, 4), -slope))
    else return line.slope
  line.slope.clamp(agreed - margin, agreed + margin).clamp(steepest_slope, 0.0)
}

// The least value that has more than half of the weight at or below it. `points` has all of a
// company's points, or none.
fn median(points: [Point], value: fn(Point) -> F64) -> F64 {
  var ranked = points.map(point => (value(point), point.weight))
  ranked.sort_by(((amount, _)) => amount)

  // Weights are rounded down, so this is half of what they'd come to otherwise. That keeps a tie a
  // tie, whichever side lost more to rounding.
  half = points.sum(point => point.weight).round_up(company_weight) / 2
  var passed = 0
  for (amount, weight) in ranked {
    passed += weight
    if passed > half { return amount }
  }

  panic("rounding takes far less than half of the weight")
}
