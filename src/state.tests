// These tests break each rule in `State.rules` on purpose. The routes never do, so nothing else
// would notice if a rule were weakened.
import ./samples { hall, straight }

fn put_module(edit state: State, id: Str, owner: Str) {
  state.modules.put(id, OwnedModule { owner, module: straight() })
}

// Whether the rules let this member make this edit, to a State in which Ann owns the module "m" and
// organizes the layout "show", which has her other module, "shown".
fn is_allowed(member: Str, make_edit: fn(edit State) fails Refusal) -> Bool {
  var before = State {}
  put_module(edit before, "m", "ann")
  put_module(edit before, "shown", "ann")
  var show = Layout("Show", hall())
  show.put("shown", straight())
  before.layouts.put("show", show)
  before.roles.put(("show", "ann"), :organizer)
  var after = copy before, tx = saved_state.fake_tx(member, Moment.epoch())
  make_edit(edit after)
  saved_state.run_rules(before, after, edit tx)
  tx.broken_rule is none
}

test "only its owner changes a module" {
  expect is_allowed("ann", state => state.modules.remove("m"))
  expect not is_allowed("bo", state => state.modules.remove("m"))
  expect not is_allowed("bo", state => put_module(edit state, "m", "bo"))
  expect not is_allowed("bo", state => put_module(edit state, "new", "ann"))
}

test "new measurements have no end far outside the outline" {
  (id, x) = (each("m", "new"), each(1100, 1101))
  module = Module { ..straight(), ends: straight(x).ends }
  allowed = is_allowed("ann", state => state.modules.put(id, OwnedModule { owner: "ann", module }))
  expect allowed == (x == 1100)
}

test "a member has at most 1,000 modules" {
  expect is_allowed("bo", state => for i in 0..1_000 { put_module(edit state, "{i}", "bo") })
  expect not is_allowed("bo", state => for i in 0..1_001 { put_module(edit state, "{i}", "bo") })
}

test "only those who take part change a layout" {
  expect is_allowed("ann", state => state.layouts.remove("show"))
  expect not is_allowed("bo", state => state.layouts.remove("show"))
}

test "only its organizer says who takes part in a layout" {
  expect is_allowed("ann", state => state.roles.put(("show", "bo"), :planner))
  expect not is_allowed("bo", state => state.roles.put(("show", "bo"), :planner))
  expect not is_allowed("bo", state => state.roles.remove(("show", "ann")))
}

test "a member organizes at most 100 layouts" {
  count = each(100, 101)
  allowed =
    is_allowed("bo", state => for i in 0..count { state.roles.put(("{i}", "bo"), :organizer) })
  expect allowed == (count == 100)
}

test "every layout has the latest measurements" {
  expect is_allowed(
    "ann",
    state => _ = state.layouts.update("show", layout => layout.put("m", straight())),
  )
  expect not is_allowed(
    "ann",
    state => _ = state.layouts.update("show", layout => layout.put("m", straight(900))),
  )
  expect not is_allowed(
    "ann",
    state => _ = state.modules.update("shown", row => row.module = straight(900)),
  )
  expect not is_allowed("ann", state => state.modules.remove("shown"))
}
