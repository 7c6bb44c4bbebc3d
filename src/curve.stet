// Fits a curve of price against order size. It's a straight line through their logarithms, so each
// doubling of an order takes the same share off its price.
import ./moments { Moments }
import ./orders { Pieces }
import ./pools { Basis, Purchase }

// An order of n pieces costs `price_at_1000 * (n / 1000) ^ exponent` a piece. `spread_percent` is
// how far prices typically are from that. If the orders' sizes were too alike to fit a slope, the
// curve is flat and isn't size adjusted. A like-for-like curve's prices are ratios to a reference.
pub data Curve { price_at_1000: F64, exponent: F64, spread_percent: F64, is_size_adjusted: Bool }

pub fn Curve.price_at(self, pieces: Pieces) -> F64 {
  @price_at_1000 * (@exponent * log_size(pieces)).exp()
}

fn log_size(pieces: Pieces) -> F64 { (F64(pieces) / 1000.0).ln() }

// The weight that each company has in a fit, however much it buys.
const company_weight = 1_000_000_000_000

// A company's weight is shared among its orders by their pieces. So even if an order is disguised
// as several, they weigh no more than it would have.
fn order_weight(pieces: Pieces, company_volume: i128) -> Int {
  require pieces <= company_volume
  claim result == exact_weight(pieces, company_volume)

  Int(i128(pieces) * company_weight / company_volume)
}

spec fn exact_weight(pieces: Int, company_volume: Int) -> Int {
  if company_volume > 0 { pieces * company_weight / company_volume } else { 0 }
}

pub proof fn splitting_adds_no_weight(shares: [Pieces], company_volume: Int) {
  claim shares.sum(pieces => exact_weight(pieces, company_volume))
    <= exact_weight(shares.sum(), company_volume)
}

// A larger order never costs more a piece, nor less in all.
const steepest_slope = -1.0
const starting_slopes = 20
const refinements = 30

// However closely most buyers agree, a price within about 10% of theirs is ordinary.
const min_deviation = 0.1

// A wild company's prices are off by more than this factor, and by more than this many times as
// much as the other companies' are. The second keeps a family of unlike parts from looking wild.
const wild_factor = 2.0
const wild_scatters = 5.0

// Where no price is over `close_factor` times another, the curve stays within `max_overshoot` times
// those prices, up or down, at the size of each company's largest order.
const close_factor = 2.0
const max_overshoot = 1.25

data Point { company: Int, pieces: Pieces, log_size: F64, log_price: F64, weight: Int }
data Line { level: F64, slope: F64 }

fn Line.residual(self, point: Point) -> F64 { point.log_price - @level - @slope * point.log_size }

fn price_on(basis: Basis?, purchase: Purchase) -> F64 {
  if basis is none {
    return orders.price_per_piece(purchase.cost, purchase.pieces)
  }

  reference = purchase.reference else panic("only parts with references are pooled like for like")
  orders.ratio_per_piece(purchase.cost, purchase.pieces, reference)
}

// The order of the points can settle a tie, if only by how a sum is rounded. So the companies are
// sorted by what they bought, and never by who they are or who came first.
fn points_of(purchases: [Purchase], basis: Basis?) -> List<Point> {
  var by_company = purchases.group_by(it => it.company).map((_, own) => company_points(own, basis))
  by_company.sort_by(own => own.map(it => (it.pieces, it.log_price, it.weight)))
  by_company.flat_map(own => own)
}

// Orders of the same size and price make one point, so repeating them all changes not even the
// rounding of a weight. The points are sorted by size, and then by price.
fn company_points(own: [Purchase], basis: Basis?) -> List<Point> {
  volume = own.sum(it => i128(it.pieces))
  ranked = own.map(it => (it.pieces, price_on(basis, it).ln())).sorted_by(it => it)
  ranked.chunks_by(it => it).map(repeats => {
    (pieces, log_price) = repeats[0]
    weight = order_weight(pieces * repeats.size, volume)
    Point { company: own[0].company, pieces, log_size: log_size(pieces), log_price, weight }
  })
}

pub fn fit(purchases: [Purchase], basis: Basis? = none) -> Curve {
  require not purchases.is_empty()

  points = points_of(purchases, basis)
  wild = wild_company(points)
  trusted = points.filter(point => point.company != wild)
  is_sloped = sizes_vary(trusted)
  (start, deviation) = starting_line(trusted, is_sloped)
  var line = start
  if is_sloped {
    line = refined(line, trusted, deviation, may_tilt: true)
    supported = supported_slope(line, trusted, deviation)
    slope = slope_from_breaks(supported, trusted, deviation) else supported
    line = line_through_median(trusted, round_to(slope, 3))
  }

  // Every company counts toward the level and the spread, where a wild price just fades.
  line = refined(line, points, deviation, may_tilt: false)

  // A wild price that lifted the limit for the other companies would drag their curve.
  line = within_limit(line, points, deviation) else within_limit(line, trusted, deviation) else line
  spread = discounted(points, line, deviation).scatter(line.slope)
  Curve {
    price_at_1000: round_price(line.level.exp()),
    exponent: line.slope + 0.0,  // This turns -0 into 0.
    spread_percent: round_to((spread.exp() - 1.0) * 100.0, 0),
    is_size_adjusted: is_sloped,
  }
}

// Whether one order is at least twice another, whichever company is left out. Otherwise a slope
// would be noise, or would just trace one company's prices.
fn sizes_vary(points: [Point]) -> Bool {
  smallest = points.min_by(point => point.pieces) else return false
  largest = points.max_by(point => point.pieces) else return false
  [smallest.company, largest.company].all(left_out => {
    sizes = points.filter(it => it.company != left_out).map(it => it.pieces)
    sizes.min() is some(least) and sizes.max() is some(most) and most / 2 >= least
  })
}

// Returns the company that gets no say in the slope, since its prices are far from the line through
// everyone else's. Fading can't find it: at a size of its own, it draws the line through itself.
fn wild_company(points: [Point]) -> Int? {
  if not sizes_vary(points) { return none }  // There's no slope to have a say in.

  everyone = moments_of(points)
  suspects = points.group_by(point => point.company).filter_map((company, its_points) => {
    own = moments_of(its_points)
    rest = everyone.without(own)
    slope = (rest.slope() else 0.0).clamp(steepest_slope, 0.0)
    scatter = rest.scatter(slope)
    distance = own.distance_from(rest.level(slope), slope)
    if distance <= max(wild_factor.ln(), wild_scatters * scatter) { return none }

    // Without this company the curve may be flat, and then a price near that curve isn't wild.
    is_near_flat = own.distance_from(rest.level(0.0), 0.0) <= wild_factor.ln()
    if is_near_flat and not sizes_vary(points.filter(it => it.company != company)) { return none }
    Suspect { company, scatter, slope }
  })

  // Two companies can each make the other look wild. It's the one without which the rest agree
  // best, or if they agree either way, the one that leaves the flatter line.
  suspects.min_by(it => (max(it.scatter, min_deviation), -it.slope))?.company
}

// `scatter` and `slope` are those of the other companies' line.
data Suspect { company: Int, scatter: F64, slope: F64 }

fn moments_of(points: [Point]) -> Moments {
  var sums = Moments()
  for point in points { sums.add(point.log_size, point.log_price, F64(point.weight)) }
  sums
}

// Returns a rough line, and how far ordinary prices are from it. Both come from medians, which a
// minority can't drag however wild its prices are.
fn starting_line(points: [Point], is_sloped: Bool) -> (Line, F64) {
  lines = List.filled_by(if is_sloped { starting_slopes + 1 } else { 1 }, step => {
    line_through_median(points, steepest_slope * F64(step) / F64(starting_slopes))
  })

  misses = lines.map(line => median(points, point => line.residual(point).abs()))
  least_miss = misses.min_by(miss => miss) else panic("there's always a flat line")

  // The factor turns a median deviation into a standard one.
  deviation = max(1.4826 * least_miss, min_deviation)
  best = lines.max_by(line => {
    points.sum(point => F64(point.weight) * agreement(line.residual(point), deviation))
  })

  (best else panic("there's always a flat line"), deviation)
}

fn line_through_median(points: [Point], slope: F64) -> Line {
  Line { level: median(points, point => point.log_price - slope * point.log_size), slope }
}

// This is 1 on the line, and a half at four deviations from it.
fn agreement(residual: F64, deviation: F64) -> F64 {
  1.0 / (1.0 + (residual / (4.0 * deviation)).powi(2))
}

// Sums the points with Geman-McClure weights, which fade an outlier smoothly.
fn discounted(points: [Point], line: Line, deviation: F64) -> Moments {
  var sums = Moments()
  for point in points {
    weight = F64(point.weight) * agreement(line.residual(point), deviation).powi(2)
    sums.add(point.log_size, point.log_price, weight)
  }

  sums
}

// Reweighted least squares. A median isn't published, since it's one company's exact price.
fn refined(take line: Line, points: [Point], deviation: F64, may_tilt: Bool) -> Line {
  for _ in 0..refinements {
    sums = discounted(points, line, deviation)
    if may_tilt and sums.slope() is some(slope) { line.slope = slope.clamp(steepest_slope, 0.0) }
    line.level = sums.level(line.slope)
  }

  line
}

// Even a company that isn't wild can tilt a line that the rest agree on closely. So this leaves out
// each company in turn, sees when the rest agree best on a slope, and keeps within three standard
// errors of that.
fn supported_slope(line: Line, points: [Point], deviation: F64) -> F64 {
  by_company = points.group_by(point => point.company)

  // Some line fits any two companies, so only a third can confirm it.
  confirming = by_company.size - 3
  if confirming < 1 { return line.slope }

  everyone = discounted(points, line, deviation)
  estimates = by_company.filter_map((_, its_points) => {
    rest = everyone.without(discounted(its_points, line, deviation))
    slope = try rest.slope()
    (slope, 3.0 * rest.scatter(slope) / (rest.x_variance() * F64(confirming)).sqrt())
  })

  // If they agree on two slopes equally well, apart from rounding, the flatter one wins.
  (agreed, margin) =
    estimates.min_by(((slope, error)) => (round_to(error, 4), -slope)) else return line.slope
  line.slope.clamp(agreed - margin, agreed + margin).clamp(steepest_slope, 0.0)
}

// How a company's log size and log price change from its smallest order to its largest.
data PriceBreak { run: F64, rise: F64 }

// Returns none if the company's orders are all of one size. Of several at a size, it takes the
// first, which is the cheapest.
fn price_break(its_points: [Point]) -> PriceBreak? {
  smallest = try its_points.min_by(point => point.pieces)
  largest = try its_points.max_by(point => point.pieces)
  run = largest.log_size - smallest.log_size
  if run > 0.0 {
    PriceBreak { run, rise: largest.log_price - smallest.log_price }
  } else {
    none
  }
}

fn PriceBreak.miss(self, slope: F64) -> F64 { (@rise - slope * @run).abs() }

// A sample order weighs next to nothing beside a production order. So if the production orders are
// much alike in size, `fitted` is noise, and can miss the samples' prices a hundredfold. This
// returns the slope of the companies' own price breaks, if it suits at least two more of them than
// `fitted` does, and the orders that carry the weight can't rule it out.
fn slope_from_breaks(fitted: F64, points: [Point], deviation: F64) -> F64? {
  breaks = points.group_by(point => point.company).filter_map((_, own) => price_break(own))
  slope = try common_slope(breaks, deviation)
  suited = [fitted, slope].map(tried => breaks.count(it => it.miss(tried) <= 3.0 * deviation))
  if suited[1] < suited[0] + 2 or is_ruled_out(slope, fitted, points, deviation) { return none }
  slope
}

// The least-squares slope of the largest group of breaks that agree. It's none if there are none.
fn common_slope(breaks: [PriceBreak], deviation: F64) -> F64? {
  tolerance = 4.0 * deviation
  slopes = breaks.map(it => (it.rise / it.run).clamp(steepest_slope, 0.0))
  likeliest = try slopes.max_by(slope => breaks.count(it => it.miss(slope) <= tolerance))
  agreeing = breaks.filter(it => it.miss(likeliest) <= tolerance)
  if agreeing.is_empty() { return none }  // They're all outside the slopes that a curve may have.
  blend = agreeing.sum(it => it.run * it.rise) / agreeing.sum(it => it.run * it.run)
  blend.clamp(steepest_slope, 0.0)
}

// Whether tilting from `fitted` to `slope` moves the curve too far at the sizes that carry the
// weight, whichever company is left out.
fn is_ruled_out(slope: F64, fitted: F64, points: [Point], deviation: F64) -> Bool {
  by_company = points.group_by(point => point.company)

  // Half a deviation is always allowed. Only a flatter curve may go to three standard errors, since
  // samples often carry a markup that says nothing of larger orders.
  standard_error = deviation / F64(by_company.size - 1).sqrt()
  allowed = max(deviation / 2.0, if slope > fitted { 3.0 * standard_error } else { 0.0 })

  line = line_through_median(points, fitted)
  everyone = discounted(points, line, deviation)
  by_company.all((_, its_points) => {
    rest = everyone.without(discounted(its_points, line, deviation))
    (slope - fitted).powi(2) * rest.x_variance() > allowed.powi(2)
  })
}

// Flattens the line until it keeps to `max_overshoot`, even at a wild company's size. The steps are
// coarse, and the level is fitted afresh, since a line that stopped right at the limit would give
// away the highest or the lowest price. Returns none if the prices are too far apart to have a
// limit.
fn within_limit(take line: Line, points: [Point], deviation: F64) -> Line? {
  lowest = points.min_by(it => it.log_price)?.log_price else panic("a fit has points")
  highest = points.max_by(it => it.log_price)?.log_price else panic("a fit has points")

  // Rounding can take a price that's exactly twice another just over that.
  if highest - lowest > close_factor.ln() + 1e-9 { return none }

  (least, most) = (lowest - max_overshoot.ln(), highest + max_overshoot.ln())
  sizes = points
    .group_by(point => point.company)
    .filter_map((_, own) => own.max_by(point => point.pieces)?.log_size)

  // This ends, because a line that's nearly flat is close to an average of the prices.
  while sizes.any(size => not (least <= line.level + line.slope * size <= most)) {
    flatter = line_through_median(points, round_to(0.75 * line.slope, 3))
    line = refined(flatter, points, deviation, may_tilt: false)
  }

  line
}

// The least value that has more than half of the weight at or below it. `points` has all of a
// company's points, or none.
fn median(points: [Point], value: fn(Point) -> F64) -> F64 {
  var ranked = points.map(point => (value(point), point.weight))
  ranked.sort_by(((amount, _)) => amount)

  // Weights are rounded down, so this is half of what they'd come to otherwise. That keeps a tie a
  // tie, whichever side lost more to rounding.
  half = points.sum(point => point.weight).round_up(company_weight) / 2
  var passed = 0
  for (amount, weight) in ranked {
    passed += weight
    if passed > half { return amount }
  }

  panic("rounding takes far less than half of the weight")
}

// Adding zero turns -0 into 0.
pub fn round_to(value: F64, places: Int) -> F64 {
  scale = F64(10).powi(places.abs())
  (if places >= 0 { (value * scale).round() / scale } else { (value / scale).round() * scale })
    + 0.0
}

// Rounds to four significant digits.
pub fn round_price(price: F64) -> F64 {
  magnitude = price.log10().floor().to_int() else panic("a price is positive and finite")
  round_to(price, 3 - magnitude)
}
