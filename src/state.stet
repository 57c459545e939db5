// The stored data, and the rules that every change to it has to follow.
import server/saved_state { Tx }
import server/store
import ./operators { Operator, OperatorIndexes }

pub type State {
  // By member id. An operator is never removed, since chains of custody name them.
  pub operators: store.Table<Text, Operator, store.InMemory, OperatorIndexes> = store.Table(),
}

pub State is store.Tables

pub const database = saved_state.Database<State>.new()

pub State is saved_state.Stored {
  keeps_members = true

  // This runs after every change, whichever route or job made it. If a rule is broken, nothing is
  // saved.
  fn rules(before: State, after: State, edit tx: Tx) {
    State { operators } = after  // A new table won't compile until it's listed here.

    kept_call_signs = tx.keeps_rule(
      "a call sign never changes",
      operators.all_old_rows(before.operators, _ => false),
    )
    proved require kept_call_signs
  }
}
