// Who may see and change what. Routes get and save rows through these functions, and don't test the
// caller themselves.
part of state

// ## Modules

pub fn State.add_module(edit self, edit tx: Tx, take module: Module) -> Text {
  check_ends(module)
  id = tx.new_id()
  @modules.insert(id, OwnedModule { owner: tx.user_id, module })
  id
}

fn check_ends(module: Module) {
  label = module.stray_end() else return
  fail error.with_field(
    error.bad_request("is more than 100 mm outside the outline"),
    "ends.{label}",
  )
}

// Someone else's module gets 404, as if it didn't exist.
fn State.module_owned_by(self, member: Str, id: Str) -> Module {
  row = error.found(@modules.get(id))
  if row.owner != member { fail error.not_found() }
  row.module
}

pub fn State.own_module(self, caller: SignedIn<Text>, id: Str) -> Module {
  @module_owned_by(caller.id, id)
}

pub fn State.own_modules(self, caller: SignedIn<Text>) -> List<(Text, Module)> {
  @modules.all_with_key(it => it.owner, caller.id).to_list().map(((id, row)) => (id, row.module))
}

// `corrected` is given the measurements as they are now.
pub fn State.correct_module(
  edit self,
  tx: Tx,
  id: Str,
  corrected: fn(Module) -> Module fails error.Error,
) -> Module {
  current = @module_owned_by(tx.user_id, id)
  module = corrected(current)
  check_ends(module)
  if module == current { return module }  // Its layouts stay ready.

  @modules.put(id, OwnedModule { owner: tx.user_id, module })
  for layout_id in @layouts_with(id) { @change_layout(layout_id, layout => layout.put(id, module)) }
  module
}

pub fn State.delete_module(edit self, tx: Tx, id: Str) {
  _ = @module_owned_by(tx.user_id, id)
  for layout_id in @layouts_with(id) { @change_layout(layout_id, layout => layout.withdraw([id])) }
  @modules.remove(id)
}

// ## Layouts

type Action = take_part | plan | organize

table may(role: Role, action: Action) -> Bool {
  :organizer | _          => true
  :planner   | :plan      => true
  _          | :take_part => true
  _          | _          => false
}

// To someone with no role in it, a layout doesn't exist.
fn State.permit(self, member: Str, id: Str, action: Action) {
  if not may(error.found(@roles.get((id, member))), action) {
    fail error.forbidden("Your role in this layout doesn't allow that.", code: "not_allowed")
  }
}

fn State.stored_layout(self, id: Str) -> Layout {
  @layouts.get(id) else panic("a layout's roles and index keys are removed with it")
}

fn State.change_layout(edit self, id: Str, change: fn(edit Layout) fails Refusal | error.Error) {
  var layout = @stored_layout(id)
  change(edit layout) catch Refusal(reason) { fail reason.to_error() }
  @layouts.put(id, layout)
}

pub fn State.add_layout(edit self, edit tx: Tx, take layout: Layout) -> Text {
  id = tx.new_id()
  @layouts.insert(id, layout)
  @roles.insert((id, tx.user_id), :organizer)
  id
}

pub fn State.layout(self, caller: SignedIn<Text>, id: Str) -> Layout {
  @permit(caller.id, id, :take_part)
  @stored_layout(id)
}

// Fails unless the caller may see this layout.
pub fn State.admit(self, caller: SignedIn<Text>, id: Str) { @permit(caller.id, id, :take_part) }

pub data Listing { id: Text, name: Text, role: Role, ready: Bool }

pub fn State.listings(
  self,
  caller: SignedIn<Text>,
  cursor: Str,
  stale: StaleMarks,
) -> store.Page<Listing> {
  @roles.all_with_key(it => it.member, caller.id).page(cursor, 100, ((id, _), role) => {
    @layouts.read(id, layout => {
      ready = layout.is_marked and not stale.has(id, layout.revision)
      Listing { id, name: layout.name, role, ready }
    })
  })
}

// Makes a planner's change, and returns the layout as it then is.
pub fn State.plan(
  edit self,
  tx: Tx,
  id: Str,
  change: fn(edit Layout) fails Refusal | error.Error,
) -> Layout {
  @permit(tx.user_id, id, :plan)
  @change_layout(id, change)
  @stored_layout(id)
}

pub fn State.delete_layout(edit self, tx: Tx, id: Str) {
  @permit(tx.user_id, id, :organize)
  @layouts.remove(id)
  _ = @roles.remove_range(:under(id))
}

// ## Bringing modules

// A correction rewrites all of a module's layouts in one change.
const max_layouts_per_module = 20

// Bringing a module that's already there changes nothing.
pub fn State.bring(edit self, tx: Tx, id: Str, module_id: Str) {
  @permit(tx.user_id, id, :take_part)
  module = @module_owned_by(tx.user_id, module_id)
  present_in = @layouts_with(module_id)
  if present_in.has(id) { return }
  if present_in.size >= max_layouts_per_module {
    fail error.conflict("The module is in too many layouts.", code: "too_many_layouts")
  }

  @change_layout(id, layout => layout.put(module_id, module))
}

// A module's owner may withdraw it, and so may a planner.
pub fn State.withdraw(edit self, tx: Tx, id: Str, module_id: Str) {
  @permit(tx.user_id, id, :take_part)
  if not @layouts_with(module_id).has(id) { fail error.not_found() }
  if @owner_of(module_id) != tx.user_id { @permit(tx.user_id, id, :plan) }
  @change_layout(id, layout => layout.withdraw([module_id]))
}

// The id of each module's owner.
pub fn State.owners(self, caller: SignedIn<Text>, id: Str) -> List<(Text, Text)> {
  @layout(caller, id).plan.railway.modules.map((module_id, _) => (module_id, @owner_of(module_id)))
}

fn State.owner_of(self, module_id: Str) -> Text {
  @modules.read(module_id, row => copy row.owner) else panic("a deleted module leaves its layouts")
}

// ## Who takes part

// Each member's id and role.
pub fn State.roster(self, caller: SignedIn<Text>, id: Str) -> List<(Text, Role)> {
  @permit(caller.id, id, :take_part)
  @roles.all().under(id).to_list().map((((_, member), role)) => (member, role))
}

pub fn State.set_role(edit self, tx: Tx, id: Str, name: Str, role: Role) {
  @permit(tx.user_id, id, :organize)

  // No name is verified here, so one that looks like an e-mail address is as good as any other.
  member = error.found(tx.members.any_by_name(name)).id
  if role is :organizer or member == tx.user_id { fail organizer_stays() }
  @roles.put((id, member), role)
}

// Anyone but the organizer may leave, and the organizer may remove them. Their modules go too.
pub fn State.dismiss(edit self, tx: Tx, id: Str, member: Str) {
  @permit(tx.user_id, id, if member == tx.user_id { :take_part } else { :organize })
  if error.found(@roles.get((id, member))) is :organizer { fail organizer_stays() }
  @roles.remove((id, member))

  theirs =
    @stored_layout(id).plan.railway.modules.keys().filter(module => @owner_of(module) == member)
  if not theirs.is_empty() { @change_layout(id, layout => layout.withdraw(theirs)) }
}

fn organizer_stays() -> error.Error {
  error.conflict("A layout keeps the organizer who started it.", code: "organizer_stays")
}
