import sim

fn line(order_number: Str, part: Str, day: Int, pieces: Pieces, cost: Cost) -> Line {
  date = Date.of(2026, 5, day) else panic("it's a day in May")
  Line { order_number, bought: Order { part, family: "chips", date, pieces, cost } }
}

test "deliveries under one order number are one order, dated by the first" {
  lines = [line("PO1", "A", 20, 5, 50), line("PO1", "B", 9, 1, 7), line("PO1", "A", 10, 3, 33)]
  expect merge(lines) == [line("", "A", 10, 8, 83).bought, line("", "B", 9, 1, 7).bought]
}

test "orders on different days stay apart" {
  (first, second) = each(("PO1", "PO2"), ("", ""))
  lines = [line(first, "A", 1, 5, 50), line(second, "A", 2, 5, 50)]
  expect merge(lines) == lines.map(it => it.bought)
}

type Few = Int where 1 <= it <= 3
type Amount = Int where 1 <= it <= 1_000_000
type Split = same_number | later_deliveries | own_numbers | no_numbers

test "splitting an order changes nothing, wherever its lines are in the file" (
  others: List<(Few, Few, Few, Amount)>,
  shares: List<(Amount, Amount)>,
  split: Split,
) {
  var whole = others.map(((number, part, day, n)) => line("PO{number}", "P{part}", day, n, n))
  var lines = copy whole
  for index, (pieces, cost) in shares {
    (order_number, day) = match split {
      :same_number => ("X", 2)
      :later_deliveries => ("X", 2 + index % 20)
      :own_numbers => ("X{index}", 2)
      :no_numbers => ("", 2)
    }

    lines.insert(Sim.below(lines.size + 1), line(order_number, "P1", day, pieces, cost))
  }

  if not shares.is_empty() {
    whole.push(line("X", "P1", 2, shares.sum(it => it.0), shares.sum(it => it.1)))
  }

  expect merge(lines) == merge(whole)
}

type Factor = Int where 1 <= it <= 1_000_000
type Steps = Int where it >= 1

test "a ratio is the same to the last bit, if the cost and the reference grow alike" (
  steps: Steps,
  pieces: Pieces,
  millionths: Factor,
  factor: Factor,
) {
  [plain, dearer] = [1, factor].map(times => {
    ratio_per_piece(i128(steps) * times, pieces, Reference.units(millionths * times))
  }) else panic("there are two")

  expect dearer.bits() == plain.bits()
  expect (plain * F64(millionths) / 1e6 / price_per_piece(steps, pieces) - 1.0).abs() < 1e-12
}
