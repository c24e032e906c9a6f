// The stored data, and the rules that every change to it follows.
part access

import error
import server/http { SignedIn }
import server/saved_state { Tx }
import server/store
import ./layout { Layout }
import ./modules { Module }

data OwnedModule { owner: Text, module: Module }
data ModuleIndexes { owner: store.Index<Text> }

ModuleIndexes is store.Indexes<Text, OwnedModule> {
  fn add_keys(edit self, _id: Text, row: OwnedModule) { @owner.add(row.owner) }
}

// A layout has one organizer, who made it.
pub type Role = organizer | planner | exhibitor

data RoleIndexes { member: store.Index<Text>, organizer: store.Index<Text> }

RoleIndexes is store.Indexes<(Text, Text), Role> {
  fn add_keys(edit self, key: (Text, Text), role: Role) {
    @member.add(key.1)
    if role is :organizer { @organizer.add(key.1) }
  }
}

// The tables are private, so routes reach rows only through access.stet.
pub type State {
  modules: store.Table<Text, OwnedModule, store.InMemory, ModuleIndexes> = store.Table(),
  layouts: store.Table<Text, Layout> = store.Table(),
  // by layout and member
  roles: store.Table<(Text, Text), Role, store.InMemory, RoleIndexes> = store.Table(),
}

pub State is store.Tables

pub const database = saved_state.Database<State>.new()

pub State is saved_state.Stored {
  keeps_members = true

  fn rules(before: State, after: State, edit tx: Tx) {
    State { modules, layouts, roles } = after

    only_owner = modules.all_old_rows(before.modules, row => row.owner == tx.user_id)
      and modules.all_new_values(before.modules, row => row.owner, owner => owner == tx.user_id)
    tx.guard_rule("only its owner changes a module", only_owner)

    only_participants = layouts.all_changes(before.layouts, (id, old_layout, _) => {
      old_layout is none or before.roles.has((id, tx.user_id))
    })

    tx.guard_rule("only those who take part change a layout", only_participants)

    only_organizer = roles.all_changes(before.roles, ((id, member), _, role) => {
      is_starting_or_leaving = member == tx.user_id and (role is none or not before.layouts.has(id))
      is_starting_or_leaving or before.roles.get((id, tx.user_id)) == :organizer
    })

    tx.guard_rule("only its organizer says who takes part in a layout", only_organizer)

    tx.guard_rule(
      "a member has at most 1,000 modules",
      modules.count_by(it => it.owner, tx.user_id) <= 1_000,
      message: "You have too many modules.",
    )

    tx.guard_rule(
      "a member organizes at most 100 layouts",
      roles.count_by(it => it.organizer, tx.user_id) <= 100,
      message: "You have too many layouts.",
    )
  }
}
