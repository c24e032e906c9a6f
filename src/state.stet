// The stored data, and the rules that every change to it follows.
part access

import error
import server/http { SignedIn }
import server/saved_state { Tx }
import server/store
import ./layout { Layout }
import ./modules { Module }
import ./refusal { Refusal }

data OwnedModule { owner: Text, module: Module }
data ModuleIndexes { owner: store.Index<Text> }

ModuleIndexes is store.Indexes<Text, OwnedModule> {
  fn add_keys(edit self, _id: Text, row: OwnedModule) { @owner.add(row.owner) }
}

data LayoutIndexes { module: store.Index<Text> }

LayoutIndexes is store.Indexes<Text, Layout> {
  fn add_keys(edit self, _id: Text, layout: Layout) {
    for id, _ in layout.plan.railway.modules { @module.add(id) }
  }
}

// A layout has one organizer, who made it.
pub type Role = organizer | planner | exhibitor

data RoleIndexes { member: store.Index<Text>, organizer: store.Index<Text> }

RoleIndexes is store.Indexes<(Text, Text), Role> {
  fn add_keys(edit self, key: (Text, Text), role: Role) {
    @member.add(key.1)
    if role is :organizer { @organizer.add(key.1) }
  }
}

// The tables are private, so routes reach rows only through access.stet.
pub type State {
  modules: store.Table<Text, OwnedModule, store.InMemory, ModuleIndexes> = store.Table(),
  layouts: store.Table<Text, Layout, store.InMemory, LayoutIndexes> = store.Table(),
  // by layout and member
  roles: store.Table<(Text, Text), Role, store.InMemory, RoleIndexes> = store.Table(),
}

pub State is store.Tables

fn State.layouts_with(self, module_id: Str) -> List<Text> {
  @layouts.all_with_key(it => it.module, module_id).keys()
}

// The revisions that an earlier build marked ready, and in which this one finds a problem. A list
// of layouts has no time to survey each, so these are found once, at the start. Any later mark is
// this build's own, and any change makes a new revision.
pub type StaleMarks { revisions: Map<Text, Int> }

pub fn StaleMarks.has(self, id: Str, revision: Int) -> Bool { @revisions.get(id) == revision }

pub fn State.stale_marks(self) -> StaleMarks {
  var revisions = Map<Text, Int>()
  for row in @layouts.all() {
    layout = row.value()
    if layout.is_marked and not layout.is_ready(layout.survey()) {
      revisions[row.key()] = layout.revision
    }
  }

  StaleMarks { revisions }
}

pub const database = saved_state.Database<State>.new()

pub State is saved_state.Stored {
  keeps_members = true

  fn rules(before: State, after: State, edit tx: Tx) {
    State { modules, layouts, roles } = after

    only_owner = modules.all_old_rows(before.modules, row => row.owner == tx.user_id)
      and modules.all_new_values(before.modules, row => row.owner, owner => owner == tx.user_id)
    tx.guard_rule("only its owner changes a module", only_owner)

    no_stray_ends = modules.all_new_values(
      before.modules,
      row => row.module,
      module => module.stray_end() is none,
    )
    tx.guard_rule("new measurements have no end far outside the outline", no_stray_ends)

    // A layout keeps its own copy of the measurements, so that its claims can be about them.
    layouts_are_current = layouts.all_changes(before.layouts, (_, _, changed) => {
      layout = changed else return true
      layout.plan.railway.modules.all(
        (id, module) => modules.read(id, row => row.module == module.value) == true
      )
    })

    corrections_arrive = modules.all_changes(before.modules, (id, _, row) => {
      after.layouts_with(id).all(key => {
        layouts.read(key, layout => layout.plan.railway.modules.get(id)?.value == row?.module)
          == true
      })
    })

    tx.guard_rule(
      "every layout has the latest measurements",
      layouts_are_current and corrections_arrive,
    )

    only_participants = layouts.all_changes(before.layouts, (id, old_layout, _) => {
      old_layout is none or before.roles.has((id, tx.user_id))
    })

    tx.guard_rule("only those who take part change a layout", only_participants)

    only_organizer = roles.all_changes(before.roles, ((id, member), _, role) => {
      is_starting_or_leaving = member == tx.user_id and (role is none or not before.layouts.has(id))
      is_starting_or_leaving or before.roles.get((id, tx.user_id)) == :organizer
    })

    tx.guard_rule("only its organizer says who takes part in a layout", only_organizer)

    tx.guard_rule(
      "a member has at most 1,000 modules",
      modules.count_by(it => it.owner, tx.user_id) <= 1_000,
      message: "You have too many modules.",
    )

    tx.guard_rule(
      "a member organizes at most 100 layouts",
      roles.count_by(it => it.organizer, tx.user_id) <= 100,
      message: "You have too many layouts.",
    )
  }
}
