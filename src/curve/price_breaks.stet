// Checks a fitted slope against the discount that each company got for its own larger orders.
part of curve

// A break joins the group that sets the common slope if it misses theirs by no more than the first
// number of deviations. A slope has to come within the second to count as suiting it.
const agreeing_deviations = 4.0
const suiting_deviations = 3.0

// How a company's log size and log price change from its smallest order to its largest.
data PriceBreak { run: F64, rise: F64 }

// Returns none if the company's orders are all of one size.
fn Company.price_break(self) -> PriceBreak? {
  (smallest, largest) = (@smallest(), @largest())
  run = largest.log_size - smallest.log_size
  if run > 0.0 {
    PriceBreak { run, rise: largest.log_price - smallest.log_price }
  } else {
    none
  }
}

fn PriceBreak.miss(self, slope: F64) -> F64 { (@rise - slope * @run).abs() }

// A sample order weighs next to nothing beside a production order. So if the production orders are
// much alike in size, `fitted` is noise, and can miss the samples' prices a hundredfold. This
// returns the slope of the companies' own price breaks, if it suits at least two more of them than
// `fitted` does, and the orders that carry the weight can't rule it out.
fn slope_from_breaks(fitted: F64, companies: [Company], deviation: F64) -> F64? {
  breaks = companies.filter_map(it => it.price_break())
  slope = try common_slope(breaks, deviation)
  tolerance = suiting_deviations * deviation
  suited = [fitted, slope].map(tried => breaks.count(it => it.miss(tried) <= tolerance))
  if suited[1] < suited[0] + 2 or is_ruled_out(slope, fitted, companies, deviation) { return none }
  slope
}

// The least-squares slope of the largest group of breaks that agree. It's none if there are none.
fn common_slope(breaks: [PriceBreak], deviation: F64) -> F64? {
  tolerance = agreeing_deviations * deviation
  slopes = breaks.map(it => (it.rise / it.run).clamp(steepest_slope, 0.0))
  likeliest = try slopes.max_by(slope => breaks.count(it => it.miss(slope) <= tolerance))
  agreeing = breaks.filter(it => it.miss(likeliest) <= tolerance)
  if agreeing.is_empty() { return none }  // They're all outside the slopes that a curve may have.
  blend = agreeing.sum(it => it.run * it.rise) / agreeing.sum(it => it.run * it.run)
  blend.clamp(steepest_slope, 0.0)
}

// Whether tilting from `fitted` to `slope` moves the curve too far at the sizes that carry the
// weight, whichever company is left out.
fn is_ruled_out(slope: F64, fitted: F64, companies: [Company], deviation: F64) -> Bool {
  // Half a deviation is always allowed. Only a flatter curve may go to `max_standard_errors`, since
  // samples often carry a markup that says nothing of larger orders.
  standard_error = deviation / F64(companies.size - 1).sqrt()
  allowed =
    max(deviation / 2.0, if slope > fitted { max_standard_errors * standard_error } else { 0.0 })

  line = line_through_median(companies, fitted)
  leave_each_out(companies, point => line.faded_weight(point, deviation))
    .all(it => (slope - fitted).powi(2) * it.rest.x_variance() > allowed.powi(2))
}
