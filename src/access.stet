// Who may see and change what. Routes get and save rows through these functions, and don't test the
// caller themselves.
part of state

// ## Modules

pub fn State.add_module(edit self, edit tx: Tx, take module: Module) -> Text {
  id = tx.new_id()
  @modules.insert(id, OwnedModule { owner: tx.user_id, module })
  id
}

// Someone else's module gets 404, as if it didn't exist.
fn State.module_owned_by(self, member: Str, id: Str) -> Module {
  row = error.found(@modules.get(id))
  if row.owner != member { fail error.not_found() }
  row.module
}

pub fn State.own_module(self, caller: SignedIn<Text>, id: Str) -> Module {
  @module_owned_by(caller.id, id)
}

pub fn State.own_modules(self, caller: SignedIn<Text>) -> List<(Text, Module)> {
  @modules.all_with_key(it => it.owner, caller.id).to_list().map(((id, row)) => (id, row.module))
}

// `corrected` is given the measurements as they are now.
pub fn State.correct_module(
  edit self,
  tx: Tx,
  id: Str,
  corrected: fn(Module) -> Module fails error.Error,
) -> Module {
  module = corrected(@module_owned_by(tx.user_id, id))
  @modules.put(id, OwnedModule { owner: tx.user_id, module })
  module
}

pub fn State.delete_module(edit self, tx: Tx, id: Str) {
  _ = @module_owned_by(tx.user_id, id)
  @modules.remove(id)
}

// ## Layouts

type Action = take_part | plan | organize

table may(role: Role, action: Action) -> Bool {
  :organizer | _          => true
  :planner   | :plan      => true
  _          | :take_part => true
  _          | _          => false
}

// To someone with no role in it, a layout doesn't exist.
fn State.permit(self, member: Str, id: Str, action: Action) {
  if not may(error.found(@roles.get((id, member))), action) {
    fail error.forbidden("Your role in this layout doesn't allow that.", code: "not_allowed")
  }
}

fn State.stored_layout(self, id: Str) -> Layout {
  @layouts.get(id) else panic("a layout's roles and index keys are removed with it")
}

pub fn State.add_layout(edit self, edit tx: Tx, take layout: Layout) -> Text {
  id = tx.new_id()
  @layouts.insert(id, layout)
  @roles.insert((id, tx.user_id), :organizer)
  id
}

pub fn State.layout(self, caller: SignedIn<Text>, id: Str) -> Layout {
  @permit(caller.id, id, :take_part)
  @stored_layout(id)
}

pub data Listing { id: Text, name: Text, role: Role, ready: Bool }

pub fn State.listings(self, caller: SignedIn<Text>, cursor: Str) -> store.Page<Listing> {
  @roles.all_with_key(it => it.member, caller.id).page(cursor, 100, ((id, _), role) => {
    @layouts.read(id, layout => Listing { id, name: layout.name, role, ready: layout.is_ready })
  })
}

pub fn State.delete_layout(edit self, tx: Tx, id: Str) {
  @permit(tx.user_id, id, :organize)
  @layouts.remove(id)
  _ = @roles.remove_range(:under(id))
}

// ## Who takes part

// Each member's id and role.
pub fn State.roster(self, caller: SignedIn<Text>, id: Str) -> List<(Text, Role)> {
  @permit(caller.id, id, :take_part)
  @roles.all().under(id).to_list().map((((_, member), role)) => (member, role))
}

pub fn State.set_role(edit self, tx: Tx, id: Str, name: Str, role: Role) {
  @permit(tx.user_id, id, :organize)
  member = error.found(tx.members.by_name(name)).id
  if role is :organizer or member == tx.user_id { fail organizer_stays() }
  @roles.put((id, member), role)
}

// Anyone but the organizer may leave, and the organizer may remove them.
pub fn State.dismiss(edit self, tx: Tx, id: Str, member: Str) {
  @permit(tx.user_id, id, if member == tx.user_id { :take_part } else { :organize })
  if error.found(@roles.get((id, member))) is :organizer { fail organizer_stays() }
  @roles.remove((id, member))
}

fn organizer_stays() -> error.Error {
  error.conflict("A layout keeps the organizer who started it.", code: "organizer_stays")
}
