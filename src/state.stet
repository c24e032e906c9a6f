// The stored data, and the rules that every change to it follows.
part access

import error
import server/http { SignedIn }
import server/saved_state { Tx }
import server/store
import ./modules { Module }

data OwnedModule { owner: Text, module: Module }
data ModuleIndexes { owner: store.Index<Text> }

ModuleIndexes is store.Indexes<Text, OwnedModule> {
  fn add_keys(edit self, _id: Text, row: OwnedModule) { @owner.add(row.owner) }
}

// The tables are private, so routes reach rows only through access.stet.
pub type State {
  modules: store.Table<Text, OwnedModule, store.InMemory, ModuleIndexes> = store.Table(),
}

pub State is store.Tables

pub const database = saved_state.Database<State>.new()

pub State is saved_state.Stored {
  keeps_members = true

  fn rules(before: State, after: State, edit tx: Tx) {
    State { modules } = after

    only_owner = modules.all_old_rows(before.modules, row => row.owner == tx.user_id)
      and modules.all_new_values(before.modules, row => row.owner, owner => owner == tx.user_id)
    tx.guard_rule("only its owner changes a module", only_owner)

    tx.guard_rule(
      "a member has at most 1,000 modules",
      modules.count_by(it => it.owner, tx.user_id) <= 1_000,
      message: "You have too many modules.",
    )
  }
}
