// Who may see and change what. Routes get and save rows through these functions, and don't test the
// caller themselves.
part of state

// ## Modules

pub fn State.add_module(edit self, edit tx: Tx, take module: Module) -> Text {
  id = tx.new_id()
  @modules.insert(id, OwnedModule { owner: tx.user_id, module })
  id
}
