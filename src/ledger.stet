// The tax ledger. Whenever a sale's taxable units or their rates change, the difference is written
// down as an entry, and a month's statement is the sum of that month's entries.
import json { Json }
import time { YearMonth }
import ./sale { Line, Sale }
import ./tax { Money, Percent }

// Goods that became taxable, or with negative numbers, that stopped being taxable.
pub data Amounts is Json { units: Int = 0, value: Money = 0, tax: Money = 0 }

fn Amounts.plus(self, other: Amounts) -> Amounts {
  Amounts { units: @units + other.units, value: @value + other.value, tax: @tax + other.tax }
}

fn Amounts.minus(self, other: Amounts) -> Amounts {
  Amounts { units: @units - other.units, value: @value - other.value, tax: @tax - other.tax }
}

pub data EntryLine is Json { line: Int, category: Text, percent: Percent, amounts: Amounts }

pub type Cause = sale | deadline | goods_returned | flight_report | rebooking | rerating

pub data Entry {
  receipt: Text,
  due_in: YearMonth,  // The month in which the sale's tax fell due.
  cause: Cause,
  by: Text,  // It's "" for a deadline.
  at: Moment,
  lines: List<EntryLine>,
}

pub fn Entry.tax(self) -> Money { @lines.sum(line => line.amounts.tax) }

fn taxable(sale: Sale, line: Line) -> Amounts {
  if sale.standing() is not :taxable { return Amounts {} }
  Amounts {
    units: line.kept(),
    value: line.goods.unit_price * line.kept(),
    tax: line.tax_at_stake(),
  }
}

// One of the numbers that the ledger keeps for a sale, such as the taxable value of its line 2.
// With no `line`, it's for the whole sale, and with no `percent`, for all rates.
pub data Figure { line: Int?, percent: Percent?, measure: Measure }
pub type Measure = units | value | tax

pub spec fn Measure.of_amounts(self, amounts: Amounts) -> Int {
  match self {
    :units => amounts.units
    :value => amounts.value.units
    :tax => amounts.tax.units
  }
}

// This doesn't call `taxable`, since it's the check on that.
spec fn Measure.of_line(self, line: Line) -> Int {
  match self {
    :units => line.goods.quantity - line.returned
    :value => line.goods.unit_price.units * (line.goods.quantity - line.returned)
    :tax => sale.cents_at_stake(line)
  }
}

spec fn Figure.of_line(self, line: Line) -> Int {
  if @percent is none or @percent == line.percent { @measure.of_line(line) } else { 0 }
}

spec fn Figure.of_first(self, count: Int, sold: Sale?) -> Int {
  known = sold else return 0
  if not sale.owes_tax(known) { return 0 }
  lines = known.lines.first_items(count)
  number = @line else return lines.sum(line => @of_line(line))
  if 1 <= number <= lines.size { @of_line(lines[number - 1]) } else { 0 }
}

// How much of the figure is taxable.
pub spec fn Figure.of_sale(self, sold: Sale?) -> Int { @of_first(sold?.lines.size else 0, sold) }

pub proof fn the_whole_tax_is_a_figure(sold: Sale) {
  claim if sold.tax() returns tax {
    Figure { line: none, percent: none, measure: :tax }.of_sale(sold) == tax.units
  }
}

// How much an entry's lines add to the figure.
pub spec fn Figure.of_entry(self, lines: [EntryLine]) -> Int {
  lines.sum(
    each => if (@line is none or @line == each.line)
        and (@percent is none or @percent == each.percent) {
      @measure.of_amounts(each.amounts)
    } else {
      0
    }
  )
}

// How a sale's taxable goods have changed. Each line's tax is worked out afresh and the old figure
// is subtracted, so rounding never builds up over several returns.
pub fn difference(was: Sale?, now: Sale) -> List<EntryLine> {
  require was is none or was?.lines.size == now.lines.size
  claim every figure: Figure {
    figure.of_entry(result) == figure.of_sale(now) - figure.of_sale(was)
  }

  claim if was is some(earlier) and earlier.rates() != now.rates() {
    has_terms_of_either(earlier, now, result)
  } else {
    has_terms_of(now, result)
  }

  var lines = List<EntryLine>()
  for at, line in now.lines {
    invariant every figure: Figure {
      figure.of_entry(lines) == figure.of_first(at, now) - figure.of_first(at, was)
    }

    var amounts = taxable(now, line)
    if was is some(earlier) {
      charged = earlier.lines[at]
      if charged.percent == line.percent {
        amounts = amounts.minus(taxable(earlier, charged))
      } else {
        // A statement has a row for each rate, so the goods have to leave the old rate's row.
        enter(edit lines, at + 1, charged, Amounts {}.minus(taxable(earlier, charged)))
      }
    }

    enter(edit lines, at + 1, line, amounts)
  }

  lines
}

fn enter(edit lines: List<EntryLine>, number: Int, line: Line, amounts: Amounts) {
  if amounts == Amounts {} { return }
  lines.push(EntryLine {
    line: number,
    category: line.goods.category,
    percent: line.percent,
    amounts,
  })
}

// Whether an entry's line has the category and the rate of the sale's line that it's about.
fn is_on_terms_of(sold: Sale, entered: EntryLine) -> Bool {
  1 <= entered.line <= sold.lines.size
    and entered.category == sold.lines[entered.line - 1].goods.category
    and entered.percent == sold.lines[entered.line - 1].percent
}

pub fn has_terms_of(sold: Sale, lines: [EntryLine]) -> Bool {
  lines.all(entered => is_on_terms_of(sold, entered))
}

// The same for an entry that's made as a sale is rerated.
pub fn has_terms_of_either(was: Sale, now: Sale, lines: [EntryLine]) -> Bool {
  lines.all(entered => is_on_terms_of(was, entered) or is_on_terms_of(now, entered))
}

// Months close in order, so the latest one says which are closed.
pub fn is_closed(month: YearMonth, closed_through: YearMonth?) -> Bool {
  claim result
    == (closed_through is some(last)
      and month.year * 12 + month.month <= last.year * 12 + last.month)

  closed_through is some(last) and month <= last
}

// The month whose statement gets an entry for tax that fell due in `due_in`. If that's any other
// month, the entry is an adjustment.
pub fn month_for(
  due_in: YearMonth,
  closed_through: YearMonth?,
  this_month: YearMonth,
) -> YearMonth {
  claim not is_closed(result, closed_through)
  claim if not is_closed(due_in, closed_through) { result == due_in }
  claim if is_closed(due_in, closed_through) and not is_closed(this_month, closed_through) {
    result == this_month
  }

  claim if is_closed(due_in, closed_through) and is_closed(this_month, closed_through) {
    closed_through is some(last) and last.months_until(result) == 1
  }

  last = closed_through else return due_in
  if due_in > last { return due_in }
  if this_month > last { return this_month }

  // Only a month that had ended was closed, so the clock has been set back.
  last.plus_months(1) else panic("the year 9999 is far off")
}

// One of the numbers on a statement, such as the value of the wine that's taxed at 19%.
pub type Cell = amount(category: Text, percent: Percent, measure: Measure) | all_tax

// How much an entry's lines add to the cell.
pub spec fn Cell.of_entry(self, lines: [EntryLine]) -> Int {
  lines.sum(line => match self {
    :amount(category, percent, measure) if (line.category, line.percent) == (category, percent) =>
      measure.of_amounts(line.amounts)
    :amount(_, _, _) => 0
    :all_tax => line.amounts.tax.units
  })
}

pub spec fn Cell.of_totals(self, totals: Totals) -> Int {
  :amount(category, percent, measure) = self else return totals.tax.units
  amounts = totals.amounts.get((category, percent)) else return 0
  measure.of_amounts(amounts)
}

// What a reader finds for the cell, in a list of totals and the tax that's shown beside it.
pub spec fn Cell.as_shown(self, totals: [Total], tax: Money) -> Int {
  :amount(category, percent, measure) = self else return tax.units
  totals.sum(total => if (total.category, total.percent) == (category, percent) {
    measure.of_amounts(total.amounts)
  } else {
    0
  })
}

// A month's entries, added up for each category and rate.
pub type Totals { amounts: Map<(Text, Percent), Amounts> = Map(), pub readonly tax: Money = 0 }

pub fn Totals.new() -> Totals { Totals {} }

pub fn Totals.add(edit self, entry: Entry) {
  claim every cell: Cell {
    cell.of_totals(self) == cell.of_totals(old self) + cell.of_entry(entry.lines)
  }

  @tax += entry.tax()
  for at, line in entry.lines {
    invariant every cell: Cell {
      cell is :all_tax
        or cell.of_totals(self) == cell.of_totals(old self) + cell.of_entry(entry.lines[..at])
    }

    edit total = @amounts.get_or_insert((line.category, line.percent), Amounts {})
    total = total.plus(line.amounts)
  }
}

pub data Total is Json { category: Text, percent: Percent, amounts: Amounts }

// Leaves out whatever has come to nothing.
pub fn Totals.list(self) -> List<Total> {
  claim every cell: Cell { cell.as_shown(result, @tax) == cell.of_totals(self) }

  var totals = List<Total>()
  for (category, percent), amounts in @amounts {
    invariant every cell: Cell {
      is_to_come = cell is :amount(name, rate, _) and _rest.has((name, rate))
      cell.as_shown(totals, @tax) == if is_to_come { 0 } else { cell.of_totals(self) }
    }

    if amounts != Amounts {} { totals.push(Total { category, percent, amounts }) }
  }

  totals.sorted_by(total => (total.category[..], total.percent))
}
