// The stored data, and the rules that every change to it has to pass.
import server/saved_state { Tx }
import server/store
import ./terms { Terms }

pub const vendor_role = 1

pub type State { pub agreements: store.Table<Text, Terms> = store.Table() }
pub State is store.Tables

pub const database = saved_state.Database<State>.new()

pub State is saved_state.Stored {
  fn rules(before: State, after: State, edit tx: Tx) {
    // A new table won't compile until it's listed here.
    State { agreements } = after

    only_vendor =
      tx.role == vendor_role or agreements.all_changes(before.agreements, (_, _, _) => false)
    tx.guard_rule("only the vendor changes the terms", only_vendor)

    prices_are_kept = agreements.all_changes(before.agreements, (_, old_terms, new_terms) => {
      earlier = old_terms else return true
      new_terms is some(later) and later.keeps_prices_of(earlier)
    })

    tx.guard_rule(
      "a level keeps its price",
      prices_are_kept,
      message: "A level's price can't change, though higher levels can be added.",
    )
  }
}
