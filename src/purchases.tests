import ./orders { Order, Pieces }
import ./samples

// So many pieces of one part, on a day in May.
fn bought(day: Int, pieces: Pieces, price: F64 = 1.0) -> Order {
  date = Date.of(2026, 5, day) else panic("it's a day in May")
  Order { ..samples.order_of("chips", "P", pieces, price), date }
}

fn file_of(order_number: Str, purchases: [Order]) -> PurchaseFile {
  PurchaseFile { lines: purchases.map(it => Line { order_number, bought: it }) }
}

test "orders that an earlier version saved are kept, and a line joins one by its date" {
  saved = Contribution { orders: [bought(1, 100), bought(2, 20)] }
  (once, _) = with_file(saved, file_of("PO1", [bought(2, 3)]))
  expect once.orders == [bought(1, 100), bought(2, 23)]

  (twice, receipt) = with_file(once, file_of("PO2", [bought(3, 4000)]))
  expect twice.orders == [bought(1, 100), bought(2, 23), bought(3, 4000)]
  expect receipt == Receipt { matched_lines: 1, orders: 3, spend: 4123, unmatched_lines: [] }
}
