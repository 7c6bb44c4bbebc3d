// Purchases for tests to generate, and the ways in which a member could write them in a file.
import sim

// The parts in `samples.catalog_json`.
pub table Listed | number: Str | family: Str {
  r10k           | "R-10K"     | "passives/resistors"
  r22k           | "R-22K"     | "passives/resistors"
  r47k           | "R-47K"     | "passives/resistors"
  c100n          | "C-100N"    | "passives/capacitors"
  mcu32          | "MCU-32"    | "chips"
}

pub type Month = Int where 1 <= it <= 12
pub type Quantity = Int where 1 <= it <= 10_000
pub type Cents = Int where 1 <= it <= 99

// An order on the first of a month, at so many US cents a piece.
pub data Bought { part: Listed, month: Month, pieces: Quantity, cents: Cents }

fn Bought.row(self, order_number: Str) -> Text {
  date = "2026-{@month.zero_pad(2)}-01"
  "{order_number},{date},{@part.number},{@pieces},piece,0.{@cents.zero_pad(2)},USD,"
}

// One row for each order.
pub fn whole_rows(orders: [Bought]) -> List<Text> {
  List.filled_by(orders.size, index => orders[index].row("PO{index}"))
}

type Split = same_number | later_deliveries | own_numbers | no_numbers

// The same orders, each cut into rows in one of those ways, and then shuffled.
pub fn split_rows(orders: [Bought]) -> List<Text> {
  var rows = List<Text>()
  for index, order in orders {
    split = sim.one_of(Split.all)
    var left = Int(order.pieces), month = order.month
    while left > 0 {
      pieces = left - Sim.below(left)
      order_number: Text = match split {
        :same_number | :later_deliveries => "{sim.one_of(["PO", "po", " Po"])}{index}"
        :own_numbers => "PO{index}-{left}"
        :no_numbers => ""
      }

      rows.insert(Sim.below(rows.size + 1), Bought { ..order, month, pieces }.row(order_number))
      left -= pieces
      if split == :later_deliveries { month += Sim.below(13 - month) }
    }
  }

  rows
}

// A part number as the catalog keys it. No run of these characters is a packaging code, since a
// separator before one does matter, as parts.tests shows.
pub fn plain_number() -> Text {
  rest =
    List.filled_by(Sim.below(12), _ => sim.one_of(["C", "D", "K", "T", "0", "1", "7", ".", "µ"]))
  "L{rest.join("")}"
}

const separators: [Str] = [" ", "\t", "-", "_", "/", "#", ",", "+"]

const endings: [Str] = [
  "TR", "T&R", "REEL", "REEL7", "REEL13", "TUBE", "TRAY", "BULK", "PBF", "TRPBF", "NOPB", "ND",
]

// The same number, with separators anywhere, up to three packaging endings, and mixed case.
pub fn respelled(number: Str, except: [Str] = []) -> Text {
  var spelling = ""
  for letter in number.chars {
    for _ in 0..Sim.below(3) { spelling.add(sim.one_of(separators)) }
    spelling.push_char(letter)
  }

  for _ in 0..Sim.below(4) {
    spelling.add("{sim.one_of(separators)}{sim.one_of(endings.filter(it => not except.has(it)))}")
  }

  if Sim.below(2) == 1 { spelling.add(sim.one_of(separators)) }
  spelling.char_list().map(letter => "{sim.one_of([letter, letter.lower_ascii()])}").join("")
}

// Two spellings with the same letters, which end in one to three packaging endings. Each has a
// separator before an ending or not, whatever the other has.
pub fn same_letters(number: Str) -> List<Text> {
  own_endings = List.filled_by(1 + Sim.below(3), _ => sim.one_of(endings))
  List.filled_by(2, _ => {
    number + own_endings.map(it => "{sim.one_of(["", sim.one_of(separators)])}{it}").join("")
  })
}

// Up to `most` packaging endings, of which over half name a reel.
pub fn some_endings(most: Int) -> List<Text> {
  List.filled_by(Sim.below(most + 1), _ => {
    sim.one_of([sim.one_of(endings), sim.one_of(["REEL", "REEL7", "REEL13"])])
  })
}

// The number with these endings, in either case. Each has a separator before it or not, and some
// have one inside, as REEL-13 does.
pub fn ending_in(number: Str, own_endings: [Text]) -> Text {
  var spelling: Text = number
  for ending in own_endings {
    cut = sim.one_of([0, ending.size, Sim.below(ending.size)])
    spelling.add("{ending[..cut]}{sim.one_of(["", sim.one_of(separators)])}{ending[cut..]}")
  }

  sim.one_of([spelling, spelling.lower_ascii()])
}
