// The steps of the proof that splitting a line changes no order.
part of orders

spec fn have_same_totals(a: [Order], b: [Order]) -> Bool {
  every key: (Text, Date) {
    pieces_on(a, key) == pieces_on(b, key) and cost_on(a, key) == cost_on(b, key)
  }
}

proof fn cutting_keeps_totals(lines: [Line], at: Size, first: Line, second: Line) {
  require at < lines.size
  require are_halves(first, second, lines[at]), stays_with(second, lines[at], lines)
  claim have_same_totals(redated(lines.with_item_at(at, first) + [second]), redated(lines))

  cut = lines.with_item_at(at, first) + [second]
  date = order_date(lines[at], lines)
  prove every line in lines { order_date(line, cut) == order_date(line, lines) }
  prove order_date(first, cut) == date
  prove order_date(second, cut) == date
  prove redated(cut)
    == redated(lines).with_item_at(at, Order { ..first.bought, date })
      + [Order { ..second.bought, date }]
}

proof fn shuffling_keeps_totals(a: [Line], b: [Line]) {
  require is_permutation(a, b)
  claim have_same_totals(redated(a), redated(b))

  prove every line: Line { order_date(line, a) == order_date(line, b) }
  prove redated(a) == a.map(line => Order { ..line.bought, date: order_date(line, b) })
}

proof fn totals_decide_orders(a: [Order], a_purchases: [Order], b: [Order], b_purchases: [Order]) {
  require are_totals(a, a_purchases), are_totals(b, b_purchases)
  require have_same_totals(a_purchases, b_purchases)
  require every x in a_purchases {
    every y in b_purchases { x.part != y.part or x.family == y.family }
  }

  claim a == b

  // Each order of `a` is a total that `b` must have too,
  prove every order in a { b.has(order) } by { has_total(b, b_purchases, order) }

  // and the other way round.
  prove every order in b { a.has(order) } by { has_total(a, a_purchases, order) }

  same_members_sorted(a, b, comes_before)
}

proof fn has_total(orders: [Order], purchases: [Order], total: Order) {
  require are_totals(orders, purchases)
  require total.pieces == pieces_on(purchases, (total.part, total.date))
  require total.cost == cost_on(purchases, (total.part, total.date))
  require every it in purchases { it.part != total.part or it.family == total.family }
  claim orders.has(total)
}
