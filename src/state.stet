// The stored data, and the rules that it follows.
import server/saved_state { Tx }
import server/store
import ./access
import ./hardware { Model }

pub type State {
  pub models: store.Table<Text, Model> = store.Table(),  // by name
}

pub State is store.Tables

pub const database = saved_state.Database<State>.new()

pub State is saved_state.Stored {
  keeps_members = true

  // This runs after every change, whichever route made it. If a rule is broken, nothing is saved.
  fn rules(before: State, after: State, edit tx: Tx) {
    State { models } = after  // A new table won't compile until it's listed here.
    by_engineer = access.is_engineer(tx.role)

    same_models = models.all_changes(before.models, (_, _, _) => false)
    tx.guard_rule("only an engineer changes a model", by_engineer or same_models)
  }
}
