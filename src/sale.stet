// One sale, and what has become of its units.
import json { Json }
import time { Date }
import ./flight { Flight }
import ./tax { Category, Percent, Price }

// The number on a receipt. No two of the shop's sales share one, whichever registers made them.
pub type Receipt = Text
  where 1 <= it.size <= 64 and it.bytes.all(b => b.is_letter() or b.is_digit() or b is '-' | '_'),
    "must be 1 to 64 letters, digits, hyphens or underscores"

pub type ItemName = Text where 1 <= it.size <= 200
pub type Quantity = Int where 1 <= it <= 10_000

// A line of a receipt, as the register sent it.
pub data Goods is Json { item: ItemName, category: Category, quantity: Quantity, unit_price: Price }

// `percent` is the rate that was in force on the day of the sale.
pub data Line { goods: Goods, percent: Percent }

pub data Sale {
  register: Text,
  sold_at: Moment,
  sold_for: Flight,
  deadline: Date,  // The last day for proof.
  lines: List<Line>,
}

// Whether the two agree on all that was fixed when the sale was submitted.
pub fn Sale.is_same_sale(self, other: Sale) -> Bool {
  @register == other.register
    and @sold_at == other.sold_at
    and @sold_for == other.sold_for
    and @deadline == other.deadline
    and @lines == other.lines
}
