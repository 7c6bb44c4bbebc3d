import time { Date }
import ./orders { Pieces }
import ./receipt { Receipt }
import ./samples

// A row that an earlier version saved, as it's read now. The earliest saved no lines.
pub fn from_earlier_version(own_orders: List<Order>, lines: List<Line> = []) -> Contribution {
  Contribution { orders: own_orders, lines: Frozen.of(lines) }
}

// So many pieces of one part, on a day in May.
fn bought(day: Int, pieces: Pieces, price: F64 = 1.0) -> Order {
  date = Date.of(2026, 5, day) else panic("it's a day in May")
  Order { ..samples.order_of("chips", "P", pieces, price), date }
}

fn file_of(order_number: Str, purchases: [Order]) -> PurchaseFile {
  PurchaseFile { lines: purchases.map(it => Line { order_number, bought: it }) }
}

test "orders that an earlier version saved are kept, and a line joins one by its date" {
  saved = from_earlier_version([bought(1, 100), bought(2, 20)])
  once = saved.merged_with(file_of("PO1", [bought(2, 3)]))
  expect once.orders == [bought(1, 100), bought(2, 23)]

  second = file_of("PO2", [bought(3, 4000)])
  twice = once.merged_with(second)
  expect twice.orders == [bought(1, 100), bought(2, 23), bought(3, 4000)]
  expect Receipt(second, twice.orders)
    == Receipt { matched_count: 1, orders: 3, spend: 4123, unmatched_lines: [] }
}

test "the limit counts lines, however few orders they make" {
  nearly_full = Contribution().merged_with(file_of("PO1", List.filled(49_999, bought(1, 1))))
  one = file_of("PO1", [bought(1, 1)])
  full = nearly_full.merged_with(one)
  expect full.orders == [bought(1, 50_000)]
  expect full.merged_with(one) fails error.Error { status: 413, .. }
}

test "an earlier version's huge order counts as many lines, so that no total overflows" {
  // Each is as large as a line may be, in pieces or in cost.
  largest = each(bought(1, 1_000_000_000_000, 0.000001), bought(1, 1, 1e12))
  huge = Order { ..largest, pieces: largest.pieces * 49_999, cost: largest.cost * 49_999 }
  full = from_earlier_version([huge]).merged_with(file_of("", [largest]))
  expect full.orders[0].cost == largest.cost * 50_000
  expect full.merged_with(file_of("", [bought(2, 1)])) fails error.Error { status: 413, .. }
}
