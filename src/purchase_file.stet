// Reads a member's CSV file as lines in catalog parts, single pieces and the round's currency.
// Refusals are logged, so they name a line and never quote it.
import codec
import csv
import error
import sha256
import time { Date }
import ./orders { Line, Order }
import ./parts { Part, ReelSize }
import ./terms { Terms }

// These keep all of a member's pieces in a round, and their cost in cents, within an Int.
// `max_lines` is the limit on one file's lines, and on the matched lines of all of them.
pub const max_lines = 50_000
const max_line_pieces = 1_000_000_000_000
const max_line_cost = 1_000_000_000_000

const max_columns = 200

// How many lines it takes to write this order.
pub fn fewest_lines(order: Order) -> Int {
  by_cost = (order.cost - 1) / (i128(max_line_cost) * orders.cost_steps_per_unit) + 1
  max(order.pieces.ceil_div(max_line_pieces), Int(by_cost))
}

// Narrower limits would refuse a purchase in one unit or currency, and take it in another.
type Quantity = Int where 1 <= it <= max_line_pieces
type Price = Decimal(6) where 0 < it <= 1_000_000_000_000
type Unit = piece | hundred | thousand | reel

// `quantity` counts units, and `price` is for one of them.
data Row is csv.Csv {
  order: Text,
  date: Date,
  part: Text,
  quantity: Quantity,
  unit: Unit,
  price: Price,
  currency: Text,
  reel_size: ReelSize?,
}

// `matched_lines` has the numbers of `lines`, and `unmatched_lines` those of the lines whose part
// isn't in the catalog.
pub data PurchaseFile {
  lines: List<Line> = [],
  matched_lines: List<Int> = [],
  unmatched_lines: List<Int> = [],
}

// `find_part` is given a line's spelling. Fails with 400 at the first line that's wrong.
pub fn parse(bytes: [u8], terms: Terms, find_part: fn(Str) -> Part?) -> PurchaseFile {
  text = bytes.utf8() else fail error.bad_request("the file must be CSV, in UTF-8")
  entries = read_entries(text, find_part) catch failure {
    match failure {
      csv.ParseError(e) => fail e.error()
      csv.RecordError(e) => fail e.error()
      error.Error(e) => fail e
    }
  }

  var file = PurchaseFile {}
  for (line_number, entry) in entries {
    match entry {
      :unlisted => file.unmatched_lines.push(line_number)
      :listed(part, row) => {
        bought = unify(row, part, terms) catch problem {
          fail error.bad_request("{problem.message}, on line {line_number}")
        }

        file.lines.push(Line { order_number: order_key(row.order), bought })
        file.matched_lines.push(line_number)
      }
    }
  }

  file
}

// Lines are saved, and an order number may be as long as a file, so a hash stands in for it.
fn order_key(number: Str) -> Text {
  if number.is_empty() { "" } else { codec.base64_url(sha256.sha256(number.upper_ascii())[..16]) }
}

// Only a catalog part's line is decoded, since one for freight or a rebate may hold anything.
type Entry = listed(Part, Row) | unlisted

// Returns each entry with its line number.
fn read_entries(text: Str, find_part: fn(Str) -> Part?) -> List<(Int, Entry)> {
  options = csv.RecordOptions { allow_missing: ["reel_size"], trim_cells: true }
  renamed = with_plain_header(text)
  var reader = csv.named_reader(renamed, ',', max_columns), entries = List<(Int, Entry)>()
  while reader.next() {
    if reader.row.all(cell => cell.is_blank()) { continue }
    if entries.is_empty() { check_columns(reader, options) }
    if entries.size == max_lines { fail error.new(413, "a file may have {max_lines} lines") }
    spelling = reader.get("part") else panic("the columns were checked")
    entry: Entry = match find_part(spelling) {
      none => :unlisted
      some(part) => :listed(part, reader.decode<Row>(options))
    }

    entries.push((reader.line, entry))
  }

  entries
}

// Spells the columns as `Row` does, and numbers the others, since a named reader refuses any name
// that comes twice. Every line keeps its number.
fn with_plain_header(text: Str) -> Text {
  var header = csv.reader(text, ',')
  header.max_cells = max_columns
  if not header.next() { return text }
  wanted = csv.column_names<Row>()
  names = List.filled_by(header.row.size, index => {
    name = header.row[index].trim().lower_ascii().replace(" ", "_")
    if wanted.has(name) { name } else { "{index}" }
  })

  (lines_before, own_lines) = (header.line - 1, 1 + header.row.sum(name => name.count("\n")))
  var rest = text
  for _ in 0..lines_before + own_lines { rest = rest.cut('\n').1 else "" }
  "{"\n".repeat(lines_before)}{names.join(",")}{"\n".repeat(own_lines)}{rest}"
}

// Decoding would find a missing column too, but a file may have no line that's decoded.
fn check_columns(reader: csv.Reader, options: csv.RecordOptions) {
  for column in csv.column_names<Row>() {
    if reader.names.has(column) or options.allow_missing.has(column) { continue }
    fail csv.RecordError { column, line: reader.line, message: "there's no column with this name" }
  }
}

table Problem  | message: Literal {
  other_year   | "date: isn't in the round's year"
  no_rate      | "currency: has no rate in this round"
  no_reel_size | "reel_size: is needed, since the catalog has none for this part"
  other_reel   | "reel_size: is needed, since the catalog's size isn't for a reel of this name"
  too_many     | "quantity: comes to more than a trillion pieces"
  too_costly   | "price: makes the line cost more than a trillion"
}

// It's none for a reel of no known size.
spec fn Row.pieces(self, part: Part) -> Int? {
  match (@unit, @reel_size, part.reel_size) {
    (:piece, _, _) => @quantity
    (:hundred, _, _) => @quantity * 100
    (:thousand, _, _) => @quantity * 1000
    (:reel, some(own_size), _) => @quantity * own_size
    (:reel, none, some(listed_size)) if part.is_listed_reel(@part) => @quantity * listed_size
    (:reel, none, _) => none
  }
}

// What was paid, as an `orders.Cost`. It's none for a currency that the round doesn't take.
spec fn Row.cost(self, terms: Terms) -> Int? {
  rate = try terms.rate(@currency.upper_ascii(), @date.month)
  @quantity * @price.units * rate.units
}

// Two rows for the same pieces and money on the same day are the same order, or are both refused.
pub proof fn units_and_currencies_count_alike(a: Row, b: Row, part: Part, terms: Terms) {
  require a.date == b.date, a.pieces(part) == b.pieces(part), a.cost(terms) == b.cost(terms)
  claim if unify(a, part, terms) returns order { unify(b, part, terms) == order }
}

fn unify(row: Row, part: Part, terms: Terms) -> Order {
  claim succeeds
    == (row.date.year == terms.year
      and row.pieces(part) is some(bought)
      and bought <= max_line_pieces
      and row.cost(terms) is some(paid)
      and paid <= max_line_cost * orders.cost_steps_per_unit)
  claim if succeeds {
    result.pieces == row.pieces(part) and result.cost == row.cost(terms)
  }

  claim if succeeds {
    result.part == part.number and result.family == part.family and result.date == row.date
  }

  if row.date.year != terms.year { fail Problem.other_year }
  rate = terms.rate(row.currency.upper_ascii(), row.date.month) else fail Problem.no_rate
  pieces_per_unit = match row.unit {
    :piece => 1
    :hundred => 100
    :thousand => 1000
    :reel => row.reel_size else listed_reel_size(part, row.part)
  }

  cost = (i128(row.quantity) * row.price.units).checked_mul(rate.units) else fail Problem.too_costly
  if cost > i128(max_line_cost) * orders.cost_steps_per_unit { fail Problem.too_costly }
  pieces = row.quantity * pieces_per_unit
  if pieces > max_line_pieces { fail Problem.too_many }
  Order { part: part.number, family: part.family, date: row.date, pieces, cost }
}

fn listed_reel_size(part: Part, spelling: Str) -> ReelSize {
  size = part.reel_size else fail Problem.no_reel_size
  if not part.is_listed_reel(spelling) { fail Problem.other_reel }
  size
}
