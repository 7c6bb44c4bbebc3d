// What the operator fixes when a round opens, and members can read before they upload anything.
import json { Json }

pub type Year = Int where 1 <= it <= 9999

pub type Currency = Text
  where it.size == 3 and it.bytes.all(letter => letter is 'A'..='Z'), "must be a code such as EUR"

// What one unit of a currency is worth in the round's currency.
pub type Rate = Decimal(8) where 0 < it <= 1_000_000

pub type Rates = List<Rate>
  where it.size == 1 or it.size == 12, "must be one rate for the year, or one for each month"

// A benchmark publishes three numbers. With fewer than four other companies in it, a member could
// solve those for the others' prices.
pub type MinCompanies = Int where it >= 5
pub type SharePercent = Int where 1 <= it <= 99

// What a benchmark needs before it may appear.
pub data Thresholds { min_companies: MinCompanies, max_share_percent: SharePercent }

pub data Terms {
  year: Year,  // when the purchases were made
  closes_at: Moment,
  currency: Currency,
  rates: Map<Currency, Rates> = Map(),
  thresholds: Thresholds,
} where not rates.has(currency), "the round's own currency takes no rate"

pub Terms is Json

// Returns none for a currency that the round doesn't take.
pub fn Terms.rate(self, currency: Str, month: Int) -> Rate? {
  require 1 <= month <= 12
  claim (result is none) == (currency != @currency and not @rates.has(currency))
  claim if currency == @currency { result == 1 }
  claim if @rates.get(currency) is some(listed) { result == listed[(month - 1) % listed.size] }

  if currency == @currency { return 1 }
  rates = try @rates.get(currency)
  if rates.size == 1 { rates[0] } else { rates[month - 1] }
}
