// Weighted sums over points (x, y), which are all that a least-squares line needs.

pub type Moments { weight: F64, x: F64, y: F64, xx: F64, xy: F64, yy: F64 }

pub fn Moments.new() -> Moments {
  Moments { weight: 0.0, x: 0.0, y: 0.0, xx: 0.0, xy: 0.0, yy: 0.0 }
}

pub fn Moments.add(edit self, x: F64, y: F64, weight: F64) {
  @weight += weight
  @x += weight * x
  @y += weight * y
  @xx += weight * x * x
  @xy += weight * x * y
  @yy += weight * y * y
}

// `part` has to be over some of the same points.
pub fn Moments.without(self, part: Moments) -> Moments {
  Moments {
    weight: @weight - part.weight,
    x: @x - part.x,
    y: @y - part.y,
    xx: @xx - part.xx,
    xy: @xy - part.xy,
    yy: @yy - part.yy,
  }
}

pub fn Moments.x_variance(self) -> F64 { (@xx - @x * @x / @weight) / @weight }
fn Moments.y_variance(self) -> F64 { (@yy - @y * @y / @weight) / @weight }
fn Moments.covariance(self) -> F64 { (@xy - @x * @y / @weight) / @weight }

// Returns none if x varies by no more than rounding errors could explain.
pub fn Moments.slope(self) -> F64? {
  if @x_variance() > 1e-9 { @covariance() / @x_variance() } else { none }
}

// Where the best line with this slope crosses x = 0.
pub fn Moments.level(self, slope: F64) -> F64 { (@y - slope * @x) / @weight }

// The root mean square of the points' distances from that line.
pub fn Moments.scatter(self, slope: F64) -> F64 {
  square = @y_variance() - 2.0 * slope * @covariance() + slope * slope * @x_variance()
  max(square, 0.0).sqrt()  // Rounding can take a perfect fit just below zero.
}

// The root mean square of the points' distances from any line.
pub fn Moments.distance_from(self, level: F64, slope: F64) -> F64 {
  (@scatter(slope).powi(2) + (@level(slope) - level).powi(2)).sqrt()
}
