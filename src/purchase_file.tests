import sim
import ./drawn { Month }
import ./samples { csv_of, sample_terms }
import ./terms { Rate }

fn sample_part(key: Str) -> Part? {
  match key {
    "R10K" => Part { number: "R-10K", family: "resistors", reel_size: 5000 }
    "MCU32" => Part { number: "MCU-32", family: "chips", reel_size: none }
    else => none
  }
}

fn find_sample_part(spelling: Str) -> Part? { parts.find(spelling, sample_part, _ => none) }

fn parse_text(text: Str) -> PurchaseFile { parse(text, sample_terms(), find_sample_part) }

test "the same purchase counts the same in any spelling, unit and currency" {
  row = each(
    "PO1,2026-07-01,R-10K,10000,piece,0.01,USD,",
    "PO1,2026-07-01,r10k/tr,2,reel,50,usd,",
    "PO1,2026-07-01,R 10K,4,reel,20,EUR,2500",
    "PO1, 2026-07-01, R-10K, 10, thousand, 5, GBP,",
    "PO1,2026-07-01,R-10K,100,hundred,0.8,EUR,",
  )

  bought = parse_text(csv_of([row])).lines[0].bought
  expect bought.part == "R-10K" and bought.family == "resistors"
  expect bought.pieces == 10_000 and bought.cost == i128(100) * orders.cost_steps_per_unit
}

type Factor = Int where 1 <= it <= 500

// Rates are in hundredths. The pieces and the price are products, so that every unit and currency
// divides them exactly.
test "a drawn purchase is read as the same order in every unit and currency" (
  lots: Factor,
  own_reel: Factor,
  price_factor: Factor,
  euro: Factor,
  pound: [Factor; 12],
  month: Month,
) {
  var drawn_terms = sample_terms()
  drawn_terms.rates["EUR"] = [Rate.units(euro * 1_000_000)]
  drawn_terms.rates["GBP"] = pound.map(rate => Rate.units(rate * 1_000_000))
  date = Date.of(2026, month, 28) else panic("every month has one")
  (pieces, millionths) = (lots * own_reel * 5000, price_factor * euro * pound[month - 1])
  cost = i128(pieces) * millionths * orders.cost_steps_per_unit / 1_000_000

  units: List<(Text, Int, Text)> = [
    ("piece", 1, ""),
    ("piece", 1, "{own_reel}"),
    ("hundred", 100, ""),
    ("thousand", 1000, ""),
    ("reel", 5000, ""),
    ("reel", own_reel, "{own_reel}"),
  ]

  for (unit, size, reel_size) in units {
    // These need a size of their own, as the next test shows.
    other_reels: [Str] = if unit == "reel" and reel_size == "" { ["REEL7", "REEL13"] } else { [] }
    for (currency, rate) in [("USD", 100), ("eur", Int(euro)), ("Gbp", Int(pound[month - 1]))] {
      price = Price.units(millionths * size * 100 / rate)
      part = drawn.respelled("R10K", except: other_reels)
      row = "PO1,{date},\"{part}\",{pieces / size},{unit},{price},{currency},{reel_size}"
      expect parse(csv_of([row]), drawn_terms, find_sample_part).lines.map(line => line.bought)
        == [Order { part: "R-10K", family: "resistors", date, pieces, cost }]
    }
  }
}

// Every spelling finds the part here, as it would if the catalog had it as an alias.
test "a reel is counted at the listed size only if it isn't named as another reel" (
  _seed: sim.Seed,
) {
  for _ in 0..20 {
    (listed, written) = (drawn.some_endings(2), drawn.some_endings(sim.one_of([1, 3, 20])))
    number = drawn.ending_in(drawn.plain_number(), listed)
    part = Part { number, family: "chips", reel_size: 3000 }
    spelling = drawn.ending_in(drawn.plain_number(), written)

    is_other_reel = ["REEL7", "REEL13"].any(it => written.has(it) and not listed.has(it))
      or (written.has("REEL")
        and not listed.has("REEL")
        and listed.any(it => it.starts_with("REEL")))
    for (unit, reel_size, pieces) in [
      ("reel", "", 3000),
      ("reel", "70", 70),
      ("hundred", "", 100),
    ] {
      file = csv_of(["PO1,2026-07-01,\"{spelling}\",1,{unit},5000,USD,{reel_size}"])
      if is_other_reel and unit == "reel" and reel_size == "" {
        expect parse(file, sample_terms(), _ => part) fails e
          and e.status == 400
          and e.public_message().starts_with("reel_size: ")
      } else {
        expect parse(file, sample_terms(), _ => part).lines[0].bought.pieces == pieces
      }
    }
  }
}

test "a large purchase isn't refused just for its unit or its currency" {
  var with_dong = sample_terms()
  with_dong.rates["VND"] = [0.00004]
  (usual, other) = each(
    ("1000495,thousand,0.001,USD,", "1000495000,piece,0.000001,USD,"),
    ("1,reel,50000,USD,2500", "1,reel,1250000000,VND,2500"),
  )

  rows = [usual, other].map(cells => "PO1,2026-01-01,MCU-32,{cells}")
  lines = parse(csv_of(rows), with_dong, find_sample_part).lines
  expect lines[0] == lines[1]
}

test "a line may have a trillion pieces, or cost a trillion, and no more" {
  (most, over) = each(
    ("1000000000,reel,1,USD,1000", "1000001,reel,1,USD,1000000"),
    ("1000000000000,piece,0.5,USD,", "1000000000001,piece,0.5,USD,"),
    ("1,piece,1000000000000,USD,", "1000000000000,piece,1000000000000,GBP,"),
    ("1000,piece,800000000,EUR,", "1000,piece,800000000.000001,EUR,"),
  )

  expect parse_text(csv_of(["PO1,2026-07-01,R-10K,{most}"])).lines.size == 1
  expect parse_text(csv_of(["PO1,2026-07-01,R-10K,{over}"])) fails error.Error { status: 400, .. }
}

test "a line is converted at its month's rate" {
  bought = parse_text(csv_of(["PO1,2026-06-30,R-10K,1,piece,1,GBP,"])).lines[0].bought
  expect bought.cost == orders.cost_steps_per_unit
}

test "columns are found by name, and unlisted parts are reported" {
  file = parse_text("""
    Part,Supplier,Order,Date,Quantity,Unit,Price,Currency
    GLUE,Acme,,2026-01-01,1,piece,3,CHF
    ,,,,,,,
    MCU-32,"Bolt, Inc",po7,2026-01-01,1,piece,3,USD
    """)
  expect file.unmatched_lines == [2]
  expect file.lines.map(line => line.order_number) == [order_key("PO7")]
}

test "order numbers are told apart whatever their case or length, and take little room" {
  long = "X".repeat(10_000)
  numbers: List<Text> = ["", " ", "PO1", " po1", "PO2", "{long}1", "{long}2"]
  rows = numbers.map(it => "{it},2026-01-01,MCU-32,1,piece,3,USD,")
  keys = parse_text(csv_of(rows)).lines.map(line => line.order_number)
  expect keys.map(key => keys.find(key) else panic("it's one of them")) == [0, 0, 2, 2, 4, 5, 6]
  expect keys.map(key => key.size) == [0, 0, 22, 22, 22, 22, 22]
}

test "other columns are ignored, even if two have the same name" {
  file = parse_text("""
    order,date,part,Description,quantity,unit,price,currency,Supplier,Description
    PO1,2026-01-01,MCU-32,A chip,1,piece,3,USD,S17,Acme
    """)
  expect file.lines.map(line => line.bought.part) == ["MCU-32"]
}

test "other columns change nothing, wherever they are and whatever they're called" (
  names: [Text; 2],
) {
  file =
    csv_of(["PO1,2026-07-01,R-10K,2,reel,50,EUR,2500", "", "PO1,2026-07-01,FREIGHT,1,lot,0,USD,"])
  var rows = file.lines().map(line => line.split(',').map(cell => copy cell))
  for _ in 0..Sim.below(6) {
    at = Sim.below(rows[0].size + 1)
    name = sim.one_of(names.map(it => "x{it}") + ["", " ", "Note", "note ", "two\nlines"])
    rows[0].insert(at, "\"{name.replace("\"", "\"\"")}\"")
    for row in [1, 3] { rows[row].insert(at, "7") }
  }

  wider = rows.map(row => row.join(",")).join(sim.one_of(["\n", "\r\n"]))
  expect parse_text(wider) == PurchaseFile {
    lines: parse_text(file).lines,
    matched_lines: [wider.count("\n") - 1],
    unmatched_lines: [wider.count("\n") + 1],
  }
}

test "a column that's read can't come twice" {
  column = each("order", "date", "part", "quantity", "unit", "price", " Currency", "Reel Size")
  file = "{column},{csv_of(["1,PO1,2026-07-01,R-10K,2,reel,50,EUR,2500"])}"
  expect parse_text(file) fails error.Error { status: 400, .. }
}

// `cells` are the line's other seven, and `position` is how many lines come before it.
data UnlistedLine { cells: [Text; 7], position: Position }
type Position = Int where 0 <= it <= 2

test "whatever a line for an unlisted part holds, it's listed and changes no other line" (
  unlisted: UnlistedLine,
) {
  var rows: List<Text> = [
    "PO1,2026-07-01,R-10K,2,reel,50,USD,",
    "PO1,2026-08-01,R-10K,100,piece,0.02,EUR,",
  ]

  alone = parse_text(csv_of(rows))
  var cells = unlisted.cells.map(cell => "\"{cell.replace("\"", "\"\"")}\"")
  cells.insert(2, "FREIGHT")
  rows.insert(unlisted.position, cells.join(","))
  height = 1 + rows[unlisted.position].count("\n")
  expect parse_text(csv_of(rows)) == PurchaseFile {
    lines: alone.lines,
    matched_lines: [0, 1].map(it => it + 2 + if it < unlisted.position { 0 } else { height }),
    unmatched_lines: [unlisted.position + 2],
  }
}

test "unlisted lines count toward the limit on lines" {
  rows: List<Text> = List.filled(max_lines, ",,FREIGHT,,,,,")
  expect parse_text(csv_of(rows)).unmatched_lines.size == max_lines
  expect parse_text(csv_of(rows + [rows[0]])) fails error.Error { status: 413, .. }
}

test "broken CSV refuses the file, even on an unlisted line" {
  row = each("PO1,2026-05-04,FREIGHT", "PO1,2026-05-04,FREIGHT,1,\"lot,0,USD,")
  expect parse_text(csv_of([row])) fails error.Error { status: 400, .. }
}

test "a missing column is named, even if every line is unlisted" {
  column = each("order", "date", "part", "quantity", "unit", "price", "currency")
  _ = parse_text(csv_of(["PO1,2026-05-04,GLUE,1,piece,3,USD,"]).replace(column, "other")) catch e {
    expect e.status == 400
    expect e.public_message() == "{column}: there's no column with this name, on line 2"
    return
  }

  panic("the file was accepted")
}

test "a wrong line is refused by its column and number" {
  (row, column) = each(
    ("PO1,2025-12-31,R-10K,1,piece,1,USD,", "date"),
    ("PO1,2026-02-30,R-10K,1,piece,1,USD,", "date"),
    ("PO1,2026-01-01,R-10K,0,piece,1,USD,", "quantity"),
    ("PO1,2026-01-01,R-10K,1000000000,reel,1,USD,", "quantity"),
    ("PO1,2026-01-01,R-10K,1,box,1,USD,", "unit"),
    ("PO1,2026-01-01,R-10K,1,piece,0,USD,", "price"),
    ("PO1,2026-01-01,R-10K,1000000000,piece,1000000000,USD,", "price"),
    ("PO1,2026-01-01,R-10K,1,piece,1,JPY,", "currency"),
    ("PO1,2026-01-01,MCU-32,1,reel,1,USD,", "reel_size"),
  )

  _ = parse_text(csv_of([row])) catch e {
    message = e.public_message()
    expect e.status == 400 and message.starts_with("{column}: ") and message.ends_with("line 2")
    return
  }

  panic("the line was accepted")
}

expect parse_text("order,date\nPO1,2026-01-01") fails error.Error { status: 400, .. }
expect parse([0xff], sample_terms(), find_sample_part) fails error.Error { status: 400, .. }
