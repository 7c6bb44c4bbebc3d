// Puts the lines of each order back together. Everything after this sees only whole orders, so it
// can't matter how many lines an order came in.
part proofs/orders

import time { Date }
import ./parts { Family, Reference }

pub type Pieces = Int where it >= 1

// An amount of the round's currency, in steps that are fine enough for any price (6 places) times
// any rate (8 places). If lines were rounded, splitting an order could change its cost.
pub type Cost = i128 where it >= 1
pub const cost_steps_per_unit = 100_000_000_000_000

// An amount of the round's currency, as it's shown to members.
pub type Money = Decimal(2)

pub fn to_money(cost: i128) -> Money {
  cents = cost.div_round(cost_steps_per_unit / 100, :half_even) else panic("the divisor isn't 0")
  Money.units(Int(cents))
}

pub fn price_per_piece(cost: i128, pieces: Int) -> F64 {
  F64(cost) / F64(cost_steps_per_unit) / F64(pieces)
}

// The price of a piece, divided by its part's reference. Multiplying the cost and the reference by
// one number changes not even its last bit, which could tip a tie in a fit. That's because it
// changes neither the whole quotient nor the fraction that's left.
pub fn ratio_per_piece(cost: i128, pieces: Int, reference: Reference) -> F64 {
  millionths = i128(reference.units)
  quotient = F64(cost / millionths) + F64(cost % millionths) / F64(millionths)
  quotient / F64(cost_steps_per_unit / 1_000_000) / F64(pieces)
}

pub data Order { part: Text, family: Family, date: Date, pieces: Pieces, cost: Cost }

// An order, or some of one. `order_number` only tells orders apart, and is empty if the buyer gave
// none.
pub data Line { order_number: Text, bought: Order }

// Lines for the same part are one order if they have the same order number, and it's dated by the
// earliest. Orders for the same part on the same day are one order too, so that giving each line a
// number of its own changes nothing.
pub fn merge(lines: [Line]) -> List<Order> {
  claim are_totals(result, redated(lines))
  claim every part: Text { pieces_of(result, part) == pieces_of(bought_in(lines), part) }
  claim every part: Text { cost_of(result, part) == cost_of(bought_in(lines), part) }

  var orders = add_up(dated_by_order(lines)).values()
  orders.sort_by(order => (order.part[..], order.date))
  orders
}

pub spec fn bought_in(lines: [Line]) -> [Order] { lines.map(line => line.bought) }

pub spec fn pieces_of(purchases: [Order], part: Str) -> Int {
  purchases.sum(it => if it.part == part { it.pieces } else { 0 })
}

pub spec fn cost_of(purchases: [Order], part: Str) -> Int {
  purchases.sum(it => if it.part == part { it.cost } else { 0 })
}

// Cutting a line in two gives the same orders, wherever the halves go and however the file is
// shuffled. Any number of lines can be made by cutting again.
pub proof fn splitting_changes_no_order(
  lines: [Line],
  at: Size,
  first: Line,
  second: Line,
  split: [Line],
) {
  require at < lines.size, has_one_family_each(lines)
  require are_halves(first, second, lines[at]), stays_with(second, lines[at], lines)
  require is_permutation(split, lines.with_item_at(at, first) + [second])
  claim merge(split) == merge(lines)

  cut = lines.with_item_at(at, first) + [second]
  cutting_keeps_totals(lines, at, first, second)
  shuffling_keeps_totals(split, cut)
  totals_decide_orders(merge(split), redated(split), merge(lines), redated(lines))
}

// The catalog gives each part one family.
spec fn has_one_family_each(lines: [Line]) -> Bool {
  every a in lines {
    every b in lines {
      a.bought.part != b.bought.part or a.bought.family == b.bought.family
    }
  }
}

// They add up to the whole, and the first keeps its number and its date.
spec fn are_halves(first: Line, second: Line, whole: Line) -> Bool {
  (a, b, sum) = (first.bought, second.bought, whole.bought)
  first.order_number == whole.order_number
    and a.date == sum.date
    and a.part == b.part == sum.part
    and a.family == b.family == sum.family
    and a.pieces + b.pieces == sum.pieces
    and a.cost + b.cost == sum.cost
}

// A half can have the order's number, and the same date or a later one. Or it can have the order's
// date, and a new number or none.
spec fn stays_with(half: Line, whole: Line, lines: [Line]) -> Bool {
  if is_one_order(half, whole) { return whole.bought.date <= half.bought.date }
  half.bought.date == order_date(whole, lines) and not lines.any(other => is_one_order(half, other))
}

spec fn is_one_order(a: Line, b: Line) -> Bool {
  a.order_number != "" and a.order_number == b.order_number and a.bought.part == b.bought.part
}

// The earliest date of this line and the others of its order.
spec fn order_date(line: Line, lines: [Line]) -> Date {
  claim result <= line.bought.date
  claim every other in lines {
    if is_one_order(line, other) { result <= other.bought.date }
  }

  claim result == line.bought.date
    or any other in lines { is_one_order(line, other) and result == other.bought.date }

  last = lines.last() else return line.bought.date
  so_far = order_date(line, lines[..lines.size - 1])
  if is_one_order(line, last) and last.bought.date < so_far { last.bought.date } else { so_far }
}

spec fn redated(lines: [Line]) -> [Order] {
  lines.map(line => Order { ..line.bought, date: order_date(line, lines) })
}

// There's one order for each part and day that has a purchase, and they're sorted.
spec fn are_totals(orders: [Order], purchases: [Order]) -> Bool {
  orders.strictly_sorted(comes_before)
    and (every order in orders { is_total(order, purchases) })
    and every it in purchases {
      orders.any(order => order.part == it.part and order.date == it.date)
    }
}

spec fn is_total(order: Order, purchases: [Order]) -> Bool {
  order.pieces == pieces_on(purchases, (order.part, order.date))
    and order.cost == cost_on(purchases, (order.part, order.date))
    and purchases.any(it => it.part == order.part and it.family == order.family)
}

spec fn comes_before(a: Order, b: Order) -> Bool { (a.part, a.date) < (b.part, b.date) }

fn dated_by_order(lines: [Line]) -> List<Order> {
  // Only dates change, and all of an order's lines get its earliest.
  claim result == redated(lines)
  claim every i in 0..lines.size {
    every j in 0..lines.size {
      if is_one_order(lines[i], lines[j]) { result[i].date == result[j].date }
    }
  }

  var first_dates = Map<(Text, Text), Date>()
  for done, line in lines {
    invariant every it in lines[..done] {
      it.order_number == ""
        or (first_dates.get((it.bought.part, it.order_number)) is some(date)
          and date <= it.bought.date)
    }

    invariant every key, date in first_dates {
      key.1 != ""
        and lines[..done].any(
          it => (it.bought.part, it.order_number) == key and it.bought.date == date
        )
    }

    if line.order_number.is_empty() { continue }
    edit first = first_dates.get_or_insert((line.bought.part, line.order_number), line.bought.date)
    if line.bought.date < first { first = line.bought.date }
  }

  lines.map(line => Order {
    ..line.bought,
    date: first_dates.get((line.bought.part, line.order_number)) else line.bought.date,
  })
}

spec fn pieces_on(purchases: [Order], key: (Text, Date)) -> Int {
  purchases.sum(it => if (it.part, it.date) == key { it.pieces } else { 0 })
}

spec fn cost_on(purchases: [Order], key: (Text, Date)) -> Int {
  purchases.sum(it => if (it.part, it.date) == key { it.cost } else { 0 })
}

// Returns one order for each part and day.
fn add_up(purchases: [Order]) -> Map<(Text, Date), Order> {
  claim every key: (Text, Date) {
    (result.get(key)?.pieces else 0) == pieces_on(purchases, key)
  }

  claim every key: (Text, Date) { (result.get(key)?.cost else 0) == cost_on(purchases, key) }

  claim every part: Text {
    pieces_of(result.values(), part) == pieces_of(purchases, part)
  }

  claim every part: Text { cost_of(result.values(), part) == cost_of(purchases, part) }
  claim every it in purchases { result.has((it.part, it.date)) }
  claim every key, order in result { key == (order.part, order.date) }
  claim every _, order in result {
    any it in purchases { it.part == order.part and it.family == order.family }
  }

  var orders = Map<(Text, Date), Order>()
  for purchase in purchases {
    key = (purchase.part, purchase.date)
    if edit orders.get(key) is some(order) {
      order.pieces += purchase.pieces
      order.cost += purchase.cost
    } else {
      orders[key] = purchase
    }
  }

  orders
}
