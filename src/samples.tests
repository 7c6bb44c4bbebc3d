// Values that several modules' tests start from.
import json
import time
import ./orders { Order, Pieces }
import ./parts { Family }
import ./pools { Market, References }
import ./terms { Terms, Thresholds }

// A scene starts on 2027-03-01, so this round closes within a week.
pub const terms_json = `{"year":2026,"closes_at":"2027-03-08T00:00:00Z","currency":"USD",`
  + `"rates":{"EUR":[1.25],"GBP":[1,1,1,1,1,1,2,2,2,2,2,2]},`
  + `"thresholds":{"min_companies":5,"max_share_percent":50}}`

// The same terms, for another year.
pub fn terms_for(year: Int) -> Text { terms_json.replace(`"year":2026`, "\"year\":{year}") }

// The same terms, with other thresholds.
pub fn terms_asking(min_companies: Int, max_share_percent: Int, year: Int = 2026) -> Text {
  terms_for(year)
    .replace(`"min_companies":5`, "\"min_companies\":{min_companies}")
    .replace(`"max_share_percent":50`, "\"max_share_percent\":{max_share_percent}")
}

pub const five_and_half = Thresholds { min_companies: 5, max_share_percent: 50 }

pub fn sample_terms() -> Terms {
  json.try_decode<Terms>(terms_json) else panic("they are valid")
}

pub const catalog_json = `{"parts":[`
  + `{"number":"R-10K","family":"passives/resistors","reel_size":5000,"aliases":["311-10K-ND"]},`
  + `{"number":"R-22K","family":"passives/resistors"},`
  + `{"number":"R-47K","family":"passives/resistors"},`
  + `{"number":"C-100N","family":"passives/capacitors"},`
  + `{"number":"MCU-32","family":"chips"}]}`

pub fn csv_of(rows: [Text]) -> Text {
  "order,date,part,quantity,unit,price,currency,reel_size\n{rows.join("\n")}\n"
}

// Moves rows from 2026 to another year.
pub fn dated(year: Int, rows: [Text]) -> List<Text> {
  rows.map(row => row.replace(",2026-", ",{year}-"))
}

// What `pieces` cost at `price` each, which is rounded to six places.
pub fn cost_at_price(pieces: Pieces, price: F64) -> orders.Cost {
  millionths = (price * 1e6).round().to_int() else panic("tests use everyday prices")
  i128(pieces) * millionths * (orders.cost_steps_per_unit / 1_000_000)
}

pub fn order_of(family: Family, part: Str, pieces: Pieces, price: F64) -> Order {
  Order {
    part,
    family,
    date: time.date(Moment.epoch()),
    pieces,
    cost: cost_at_price(pieces, price),
  }
}

// One family at each of three depths, and a sibling.
pub const families: List<Family> = ["a", "a/b", "a/b/c", "a/d"]

// Each upload is one company's.
pub fn market_of(uploads: [List<Order>], references: References) -> Market {
  var market = Market(references)
  for own in uploads { market.add_company(own) }
  market
}
