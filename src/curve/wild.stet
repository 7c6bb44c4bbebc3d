// Finds the one company, if any, whose prices would drag the slope.
part of curve

// A wild company's prices are off by more than this factor, and by more than this many times as
// much as the other companies' are. The second keeps a family of unlike parts from looking wild.
const wild_factor = 2.0
const wild_scatters = 5.0

// Returns the position of the company that gets no say in the slope, since its prices are far from
// the line through everyone else's. Fading can't find it: at a size of its own, it draws the line
// through itself.
fn wild_company(companies: [Company]) -> Size? {
  if not sizes_vary(companies) { return none }  // There's no slope to have a say in.

  suspects = leave_each_out(companies, point => F64(point.weight)).filter_map(left_out => {
    LeftOut { at, own, rest } = left_out
    slope = (rest.slope() else 0.0).clamp(steepest_slope, 0.0)
    scatter = rest.scatter(slope)
    distance = own.distance_from(rest.level(slope), slope)
    if distance <= max(wild_factor.ln(), wild_scatters * scatter) { return none }

    // Without this company the curve may be flat, and then a price near that curve isn't wild.
    is_near_flat = own.distance_from(rest.level(0.0), 0.0) <= wild_factor.ln()
    if is_near_flat and not sizes_vary(without(companies, at)) { return none }
    Suspect { at, scatter, slope }
  })

  // Two companies can each make the other look wild. It's the one without which the rest agree
  // best, or if they agree either way, the one that leaves the flatter line.
  suspects.min_by(it => (max(it.scatter, min_deviation), -it.slope))?.at
}

// `scatter` and `slope` are those of the other companies' line.
data Suspect { at: Size, scatter: F64, slope: F64 }
