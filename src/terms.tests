fn with_rates(rates: Str) -> Terms {
  start = `{"year":2026,"closes_at":"2027-03-08T00:00:00Z","currency":"USD","rates":`
  json.decode<Terms>(start + rates + `,"thresholds":{"min_companies":5,"max_share_percent":50}}`)
}

test "a currency has one rate for the year, or one for each month" {
  terms = with_rates(`{"EUR":[1.25],"GBP":[1,2,3,4,5,6,7,8,9,10,11,12]}`)
  expect terms.rate("USD", 6) == 1
  expect terms.rate("EUR", each(1..=12)) == 1.25
  expect terms.rate("GBP", 1) == 1 and terms.rate("GBP", 12) == 12
  expect terms.rate("JPY", 6) is none
}

test "rates that make no sense are refused" {
  rates = each(`{"EUR":[]}`, `{"EUR":[1,2]}`, `{"EUR":[0]}`, `{"euro":[1]}`, `{"USD":[2]}`)
  expect with_rates(rates) fails json.Error { .. }
}
