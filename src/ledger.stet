// The tax ledger. Whenever a sale's taxable units change, the difference is written down as an
// entry, and a month's statement is the sum of that month's entries.
import json { Json }
import time { YearMonth }
import ./sale { Line, Sale }
import ./tax { Money, Percent }

// Goods that became taxable, or with negative numbers, that stopped being taxable.
pub data Amounts is Json { units: Int = 0, value: Money = 0, tax: Money = 0 }

fn Amounts.plus(self, other: Amounts) -> Amounts {
  Amounts { units: @units + other.units, value: @value + other.value, tax: @tax + other.tax }
}

fn Amounts.minus(self, other: Amounts) -> Amounts {
  Amounts { units: @units - other.units, value: @value - other.value, tax: @tax - other.tax }
}

pub data EntryLine is Json { line: Int, category: Text, percent: Percent, amounts: Amounts }

pub type Cause = sale | deadline | goods_returned | flight_report | rebooking

pub data Entry {
  receipt: Text,
  due_in: YearMonth,  // The month in which the sale's tax fell due.
  cause: Cause,
  by: Text,  // It's "" for a deadline.
  at: Moment,
  lines: List<EntryLine>,
}

pub fn Entry.tax(self) -> Money { @lines.sum(line => line.amounts.tax) }

fn taxable(sale: Sale, line: Line) -> Amounts {
  if sale.standing() is not :taxable { return Amounts {} }
  Amounts {
    units: line.kept(),
    value: line.goods.unit_price * line.kept(),
    tax: line.tax_at_stake(),
  }
}

spec fn tax_of_first(count: Int, sale: Sale) -> Money {
  if sale.standing() is :taxable {
    sale.lines.first_items(count).sum(line => line.tax_at_stake())
  } else {
    0
  }
}

// How a sale's taxable goods have changed. Each line's tax is worked out afresh and the old figure
// is subtracted, so rounding never builds up over several returns.
pub fn difference(was: Sale?, now: Sale) -> List<EntryLine> {
  require was is none or was?.lines.size == now.lines.size
  claim result.sum(line => line.amounts.tax) == now.tax() - (was?.tax() else 0)

  var lines = List<EntryLine>()
  for at, line in now.lines {
    invariant lines.sum(each => each.amounts.tax)
      == tax_of_first(at, now) - (if was is some(earlier) { tax_of_first(at, earlier) } else { 0 })

    before = if was is some(earlier) { taxable(earlier, earlier.lines[at]) } else { Amounts {} }
    amounts = taxable(now, line).minus(before)
    if amounts != Amounts {} {
      lines.push(EntryLine {
        line: at + 1,
        category: line.goods.category,
        percent: line.percent,
        amounts,
      })
    }
  }

  prove now.lines.first_items(now.lines.size) == now.lines
  prove tax_of_first(now.lines.size, now) == now.tax()
  prove if was is some(earlier) { tax_of_first(now.lines.size, earlier) == earlier.tax() }
  lines
}

// Months close in order, so the latest one says which are closed.
pub fn is_closed(month: YearMonth, closed_through: YearMonth?) -> Bool {
  claim result
    == (closed_through is some(last)
      and month.year * 12 + month.month <= last.year * 12 + last.month)

  closed_through is some(last) and month <= last
}

// The month whose statement gets an entry for tax that fell due in `due_in`. If that's any other
// month, the entry is an adjustment.
pub fn month_for(
  due_in: YearMonth,
  closed_through: YearMonth?,
  this_month: YearMonth,
) -> YearMonth {
  claim not is_closed(result, closed_through)
  claim if not is_closed(due_in, closed_through) { result == due_in }
  claim if is_closed(due_in, closed_through) and not is_closed(this_month, closed_through) {
    result == this_month
  }

  claim if is_closed(due_in, closed_through) and is_closed(this_month, closed_through) {
    closed_through is some(last) and last.months_until(result) == 1
  }

  last = closed_through else return due_in
  if due_in > last { return due_in }
  if this_month > last { return this_month }

  // Only a month that had ended was closed, so the clock has been set back.
  last.plus_months(1) else panic("the year 9999 is far off")
}

// A month's entries, added up for each category and rate.
pub type Totals { amounts: Map<(Text, Percent), Amounts> = Map(), pub readonly tax: Money = 0 }

pub fn Totals.new() -> Totals { Totals {} }

pub fn Totals.add(edit self, entry: Entry) {
  @tax += entry.tax()
  for line in entry.lines {
    edit total = @amounts.get_or_insert((line.category, line.percent), Amounts {})
    total = total.plus(line.amounts)
  }
}

pub data Total is Json { category: Text, percent: Percent, amounts: Amounts }

// Leaves out whatever has come to nothing.
pub fn Totals.list(self) -> List<Total> {
  var totals = List<Total>()
  for (category, percent), amounts in @amounts {
    if amounts != Amounts {} { totals.push(Total { category, percent, amounts }) }
  }

  totals.sorted_by(total => (total.category[..], total.percent))
}
