// Rounds the floats that curves and reports show.

// Adding zero turns -0 into 0.
pub fn round_to(value: F64, places: Int) -> F64 {
  scale = F64(10).powi(places.abs())
  (if places >= 0 { (value * scale).round() / scale } else { (value / scale).round() * scale })
    + 0.0
}

// Rounds to four significant digits.
pub fn round_price(price: F64) -> F64 {
  magnitude = price.log10().floor().to_int() else panic("a price is positive and finite")
  round_to(price, 3 - magnitude)
}
