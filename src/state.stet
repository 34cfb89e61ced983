// The stored data, and the rules that every change to it has to pass.
import time { Date }
import server/saved_state { Tx }
import server/store
import ./access { Role }
import ./sale { Return, Sale }
import ./tax { Percent, ProofDays }

pub type State {
  // By category and first day. A rate is in force until the category's next one begins.
  pub rates: store.Table<(Text, Date), Percent> = store.Table(),
  // By first day, in the same way.
  pub deadlines: store.Table<Date, ProofDays> = store.Table(),
  // By receipt number.
  pub sales: store.Table<Text, Sale> = store.Table(),
  // By the sale's receipt number and the return's own.
  pub returns: store.Table<(Text, Text), Return> = store.Table(),
}

pub State is store.Tables

pub const database = saved_state.Database<State>.new()

pub fn State.rate_on(self, category: Str, day: Date) -> Percent? {
  @rates.all().under(category).through((category, day)).reversed().limit(1).values().first()
}

pub fn State.proof_days_on(self, day: Date) -> ProofDays? {
  @deadlines.all().through(day).reversed().limit(1).values().first()
}

pub State is saved_state.Stored {
  fn rules(before: State, after: State, edit tx: Tx) {
    // A new table won't compile until it's listed here.
    State { rates, deadlines, sales, returns } = after

    same_terms = rates.all_changes(before.rates, (_, _, _) => false)
      and deadlines.all_changes(before.deadlines, (_, _, _) => false)
    tx.guard_rule("only the customs clerk sets terms", same_terms or Role.customs.made(tx))

    same_trade = returns.all_changes(before.returns, (_, _, _) => false)
      and sales.all_changes(before.sales, (_, was, now) => {
        earlier = was else return false
        later = now else return true
        later.returned_counts() == earlier.returned_counts()
      })

    tx.guard_rule("only a register enters a sale or a return", same_trade or Role.register.made(tx))

    sales_stand = sales.all_changes(before.sales, (_, was, now) => {
      earlier = was else return true
      now is some(later) and later.is_same_sale(earlier)
    })

    tx.guard_rule("what was sold, and on what terms, never changes", sales_stand)
    tx.guard_rule(
      "a return is never edited or removed",
      returns.all_old_rows(before.returns, _ => false),
    )
  }
}
