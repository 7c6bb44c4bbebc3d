import ./orders { Order, Pieces }
import ./samples

// So many pieces of one part, on a day in May.
fn bought(day: Int, pieces: Pieces, price: F64 = 1.0) -> Order {
  date = Date.of(2026, 5, day) else panic("it's a day in May")
  Order { ..samples.order_of("chips", "P", pieces, price), date }
}

fn file_of(order_number: Str, purchases: [Order]) -> PurchaseFile {
  PurchaseFile { lines: purchases.map(it => Line { order_number, bought: it }) }
}

test "orders that an earlier version saved are kept, and a line joins one by its date" {
  saved = Contribution { orders: [bought(1, 100), bought(2, 20)] }
  (once, _) = with_file(saved, file_of("PO1", [bought(2, 3)]))
  expect once.orders == [bought(1, 100), bought(2, 23)]

  (twice, receipt) = with_file(once, file_of("PO2", [bought(3, 4000)]))
  expect twice.orders == [bought(1, 100), bought(2, 23), bought(3, 4000)]
  expect receipt == Receipt { matched_lines: 1, orders: 3, spend: 4123, unmatched_lines: [] }
}

test "the limit counts lines, however few orders they make" {
  (nearly_full, _) =
    with_file(Contribution { orders: [] }, file_of("PO1", List.filled(49_999, bought(1, 1))))
  one = file_of("PO1", [bought(1, 1)])
  (full, _) = with_file(nearly_full, one)
  expect full.orders == [bought(1, 50_000)]
  expect with_file(full, one) fails error.Error { status: 413, .. }
}

test "an earlier version's huge order counts as many lines, so that no total overflows" {
  // Each is as large as a line may be, in pieces or in cost.
  largest = each(bought(1, 1_000_000_000_000, 0.000001), bought(1, 1, 1e12))
  huge = Order { ..largest, pieces: largest.pieces * 49_999, cost: largest.cost * 49_999 }
  (full, _) = with_file(Contribution { orders: [huge] }, file_of("", [largest]))
  expect full.orders[0].cost == largest.cost * 50_000
  expect with_file(full, file_of("", [bought(2, 1)])) fails error.Error { status: 413, .. }
}
