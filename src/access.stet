// Who may see and change what. Routes get and save rows through these functions, and don't test the
// caller themselves.
part of state

// ## Modules

pub fn State.add_module(edit self, edit tx: Tx, take module: Module) -> Text {
  id = tx.new_id()
  @modules.insert(id, OwnedModule { owner: tx.user_id, module })
  id
}

// Someone else's module gets 404, as if it didn't exist.
fn State.module_owned_by(self, member: Str, id: Str) -> Module {
  row = error.found(@modules.get(id))
  if row.owner != member { fail error.not_found() }
  row.module
}

pub fn State.own_module(self, caller: SignedIn<Text>, id: Str) -> Module {
  @module_owned_by(caller.id, id)
}

pub fn State.own_modules(self, caller: SignedIn<Text>) -> List<(Text, Module)> {
  @modules.all_with_key(it => it.owner, caller.id).to_list().map(((id, row)) => (id, row.module))
}

// `corrected` is given the measurements as they are now.
pub fn State.correct_module(
  edit self,
  tx: Tx,
  id: Str,
  corrected: fn(Module) -> Module fails error.Error,
) -> Module {
  module = corrected(@module_owned_by(tx.user_id, id))
  @modules.put(id, OwnedModule { owner: tx.user_id, module })
  module
}

pub fn State.delete_module(edit self, tx: Tx, id: Str) {
  _ = @module_owned_by(tx.user_id, id)
  @modules.remove(id)
}
