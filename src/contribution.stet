// One member's purchases in one round, and how a file is merged into them.
import error
import server/store
import ./orders { Line, Order, bought_in, cost_of, pieces_of }
import ./purchase_file { PurchaseFile, fewest_lines, max_lines }
import ./retries { KeyedFile }

// The files themselves aren't kept. The defaults are how an earlier version's rows are read, so
// other modules can't build one field by field, and have to start from `Contribution()`.
pub type Contribution {
  pub readonly orders: List<Order>,
  // What `orders` was merged from, or nothing in data from before this field. It's frozen so that
  // reading the orders doesn't copy it.
  pub readonly lines: Frozen<List<Line>> = Frozen.of([]),
  // They're kept here so that whatever throws a file out frees its key too.
  pub keyed_files: Frozen<List<KeyedFile>> = Frozen.of([]),
  // It's true in data from before `keyed_files`, when only the library kept a file's key.
  pub readonly uses_library_keys: Bool = true,
}

pub Contribution is store.Row
pub Contribution is Equal

pub fn Contribution.new() -> Contribution { Contribution { orders: [], uses_library_keys: false } }

// All the lines are merged afresh, so it can't matter how an order was split between files.
pub fn Contribution.merged_with(self, file: PurchaseFile) -> Contribution {
  claim if succeeds { has_lines_in_step(result) }
  claim if succeeds and has_lines_in_step(self) {
    is_sum(result.orders, @orders, bought_in(file.lines))
  }

  // The orders are those of one file with all the lines, so what's proved of splitting applies.
  claim if succeeds {
    result.lines.value == lines_of(self) + file.lines
      and result.orders == orders.merge(result.lines.value)
  }

  lines = lines_of(self) + file.lines

  // Only an order that an earlier version saved can count as more than one.
  if lines.sum(line => fewest_lines(line.bought)) > max_lines {
    fail error.new(413, "your files in a round may have {max_lines} matched lines in all")
  }

  merged = orders.merge(lines)
  Contribution { ..self, orders: merged, lines: Frozen.of(lines) }
}

// An earlier version saved only orders, so each of those stands as a line with no number.
fn lines_of(contribution: Contribution) -> List<Line> {
  if not contribution.lines.is_empty() { return contribution.lines.value }
  contribution.orders.map(order => Line { order_number: "", bought: order })
}

// Of each part, `total` has just what the other two have, in pieces and in money.
pub spec fn is_sum(total: [Order], earlier: [Order], added: [Order]) -> Bool {
  every part: Text {
    pieces_of(total, part) == pieces_of(earlier, part) + pieces_of(added, part)
      and cost_of(total, part) == cost_of(earlier, part) + cost_of(added, part)
  }
}

// The orders come to what the lines do, if those were saved.
pub spec fn has_lines_in_step(contribution: Contribution) -> Bool {
  contribution.lines.is_empty()
    or is_sum(contribution.orders, [], bought_in(contribution.lines.value))
}
