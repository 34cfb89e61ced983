// What the ledger's entries say. months.stet says which statement they're on.
import server/saved_state { Tx }
import ../ledger { Figure }
import ../state { State }

pub fn guard(before: State, after: State, edit tx: Tx) {
  State { sales, entries, .. } = after

  entries_stand = entries.all_old_rows(before.entries, _ => false)
  kept_entries = tx.keeps_rule("an entry is never edited or removed", entries_stand)
  proved require kept_entries

  tax_adds_up = entries.totals_match(
    before.entries,
    key: entry => entry.receipt,
    amount: entry => entry.tax().units,
    totals: sales,
    totals_before: before.sales,
    total: sale => sale.tax().units,
  )
  tx.guard_rule("a sale's entries add up to its tax", tax_adds_up)

  // This proves that rule, and the same of units and value, for each line, rate and whole sale.
  if not tx.skips_proof {
    proved require all_adds_up(before, after)
  }

  on_terms = entries.all_changes(before.entries, (_, _, now) => {
    entry = now else return true
    sales.read(entry.receipt, sale => ledger.has_terms_of(sale, entry.lines)) == true
      or (before.sales.get(entry.receipt) is some(earlier)
        and sales.get(entry.receipt) is some(later)
        and ledger.has_terms_of_either(earlier, later, entry.lines))
  })

  kept_terms = tx.keeps_rule("an entry has its sale's own categories and rates", on_terms)
  proved require kept_terms
}

pub spec fn all_adds_up(before: State, after: State) -> Bool {
  every receipt: Text {
    every figure: Figure { adds_up(before, after, receipt, figure) }
  }
}

// Whether a figure of a sale has moved in the ledger just as far as in the sale.
spec fn adds_up(before: State, after: State, receipt: Text, figure: Figure) -> Bool {
  entered = after.entries.sum_change(before.entries, entry => if entry.receipt == receipt {
    figure.of_entry(entry.lines)
  } else {
    0
  })

  entered == figure.of_sale(after.sales.row(receipt)) - figure.of_sale(before.sales.row(receipt))
}
