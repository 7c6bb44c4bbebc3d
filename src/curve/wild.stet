// Finds the one company, if any, whose prices would drag the slope.
part of curve

// A wild company's prices are off by more than this factor, and by more than this many times as
// much as the other companies' are. The second keeps a family of unlike parts from looking wild.
const wild_factor = 2.0
const wild_scatters = 5.0

// Returns the company that gets no say in the slope, since its prices are far from the line through
// everyone else's. Fading can't find it: at a size of its own, it draws the line through itself.
fn wild_company(points: [Point]) -> Int? {
  if not sizes_vary(points) { return none }  // There's no slope to have a say in.

  everyone = moments_of(points)
  suspects = points.group_by(point => point.company).filter_map((company, its_points) => {
    own = moments_of(its_points)
    rest = everyone.without(own)
    slope = (rest.slope() else 0.0).clamp(steepest_slope, 0.0)
    scatter = rest.scatter(slope)
    distance = own.distance_from(rest.level(slope), slope)
    if distance <= max(wild_factor.ln(), wild_scatters * scatter) { return none }

    // Without this company the curve may be flat, and then a price near that curve isn't wild.
    is_near_flat = own.distance_from(rest.level(0.0), 0.0) <= wild_factor.ln()
    if is_near_flat and not sizes_vary(points.filter(it => it.company != company)) { return none }
    Suspect { company, scatter, slope }
  })

  // Two companies can each make the other look wild. It's the one without which the rest agree
  // best, or if they agree either way, the one that leaves the flatter line.
  suspects.min_by(it => (max(it.scatter, min_deviation), -it.slope))?.company
}

// `scatter` and `slope` are those of the other companies' line.
data Suspect { company: Int, scatter: F64, slope: F64 }

fn moments_of(points: [Point]) -> Moments {
  var sums = Moments()
  for point in points { sums.add(point.log_size, point.log_price, F64(point.weight)) }
  sums
}
