// The routes by which layouts are started, planned and read.
import error
import json { Json }
import settings
import server/http { Created, Reply, Request, Response, SignedIn }
import server/rules
import server/verbs { Verbs }
import ./accounts
import ./assembly { Assembly }
import ./edits { Edit }
import ./halls { Hall, Obstacles }
import ./layout { EditRefused, Layout }
import ./modules { Title, TrainLength }
import ./polygon { Polygon }
import ./refusal { Refusal }
import ./state { Listing, StaleMarks, database }
import ./views { LayoutView }

pub fn add_routes(edit router: http.Router<Text>) {
  router.write("POST /layouts", create)
  router.read("GET /layouts", list)
  router.read("GET /layouts/:id", show)
  router.write("PATCH /layouts/:id", describe)
  router.write("DELETE /layouts/:id", delete)
  router.write("PUT /layouts/:id/modules/:module", bring)
  router.write("DELETE /layouts/:id/modules/:module", withdraw)
  router.write("POST /layouts/:id/edits", merge)
  router.write("POST /layouts/:id/ready", mark_ready)
  router.read("GET /layouts/:id/assembly", show_assembly)
}

data Description is Json { name: Title, hall: Hall, longest_train_mm: TrainLength = 0 }

fn create(caller: SignedIn<Text>, request: Request, new: Description) -> Response {
  database.write(request, caller, (state, tx) => {
    layout = Layout(new.name, new.hall, new.longest_train_mm)
    Created(LayoutView.of(state.add_layout(edit tx, layout), layout)).respond()
  })
}

data Paging is http.Query { from: Text = "" }
data LayoutsReply is Json { layouts: List<Listing>, next: Text? }

fn list(caller: SignedIn<Text>, request: Request, paging: Paging) -> LayoutsReply {
  database.read(request, state => {
    page = state.listings(caller, paging.from, settings.Given<StaleMarks>.get())
    LayoutsReply { layouts: page.items, next: page.next }
  })
}

fn show(caller: SignedIn<Text>, request: Request, id: Str) -> LayoutView {
  database.read(request, state => LayoutView.of(id, state.layout(caller, id)))
}

fn delete(caller: SignedIn<Text>, request: Request, id: Str) -> Response {
  database.write(request, caller, (state, tx) => {
    state.delete_layout(tx, id)
    http.empty(204)
  })
}

fn bring(caller: SignedIn<Text>, request: Request, id: Str, module: Str) -> Response {
  database.write(request, caller, (state, tx) => {
    state.bring(tx, id, module)
    http.empty(204)
  })
}

fn withdraw(caller: SignedIn<Text>, request: Request, id: Str, module: Str) -> Response {
  database.write(request, caller, (state, tx) => {
    state.withdraw(tx, id, module)
    http.empty(204)
  })
}

// Makes a planner's change, and replies with the recalculated layout.
fn plan(
  caller: SignedIn<Text>,
  request: Request,
  id: Str,
  change: pure fn(edit Layout) fails Refusal | error.Error,
  may_repeat_reply: Bool = true,
) -> Response {
  // A repeated idempotency key gets the stored reply, and skips the check inside the change.
  database.state().admit(caller, id)
  var author = rules.caller(caller)
  if not may_repeat_reply { author = author.ignore_idempotency_key() }
  database.write(request, author, (state, tx) => {
    http.json_of(200, LayoutView.of(id, state.plan(tx, id, change)))
  })
}

data NewHall { walls: Polygon, obstacles: Obstacles? }
NewHall is Json { null_is_none = false }

fn NewHall.applied_to(self, hall: Hall) -> Hall {
  Hall { walls: @walls, obstacles: @obstacles else hall.obstacles }
}

data NewDescription is Json {
  name: Title?,
  hall: NewHall?,
  longest_train_mm: TrainLength?,
  revision: Int?,  // If it's given, it has to be the latest.
}

fn describe(caller: SignedIn<Text>, request: Request, id: Str, new: NewDescription) -> Response {
  plan(caller, request, id, layout => {
    if new.revision is some(seen) and seen != layout.revision { fail Refusal.changed_since }
    layout.describe(
      new.name else layout.name,
      new.hall?.applied_to(layout.hall) else layout.hall,
      new.longest_train_mm else layout.longest_train_mm,
    )
  })
}

type Edits = List<Edit> where 1 <= it.size <= 100, "needs 1 to 100 edits"

// `revision` is the one that the planner last saw.
data Batch is Json { revision: Int, edits: Edits }
data Approval is Json { revision: Int }

fn merge(caller: SignedIn<Text>, request: Request, id: Str, batch: Batch) -> Response {
  plan(caller, request, id, layout => {
    layout.merge(batch.edits, batch.revision) catch EditRefused { index, reason } {
      fail error.with_field(reason.to_error(), "edits[{index}]")
    }
  })
}

fn mark_ready(caller: SignedIn<Text>, request: Request, id: Str, approval: Approval) -> Response {
  // The stored reply to a stale mark says that the layout is ready.
  is_stale = settings.Given<StaleMarks>.get().has(id, approval.revision)
  plan(
    caller,
    request,
    id,
    layout => layout.mark_ready(approval.revision),
    may_repeat_reply: not is_stale,
  )
}

fn show_assembly(caller: SignedIn<Text>, request: Request, id: Str) -> Assembly {
  (layout, owners) =
    database.read(request, state => (state.layout(caller, id), state.owners(caller, id)))
  names = Map.of(owners, ((module, owner)) => (module, accounts.name_of(owner)))
  request.compute(() => Assembly.of(layout, names))
}
