// The reply to a file that's uploaded or added.
import json { Json }
import ./orders { Money, Order }
import ./purchase_file { PurchaseFile }

// The lines are those of the file that was just sent. `orders` and `spend` cover every file.
pub data Receipt { matched_count: Int, orders: Int, spend: Money, unmatched_lines: List<Int> }

pub Receipt is Json { matched_count as "matched_lines" }

// `own_orders` are all that the member has, once this file is among them.
pub fn Receipt.new(file: PurchaseFile, own_orders: [Order]) -> Receipt {
  Receipt {
    matched_count: file.lines.size,
    orders: own_orders.size,
    spend: orders.to_money(own_orders.sum(order => order.cost)),
    unmatched_lines: file.unmatched_lines,
  }
}
