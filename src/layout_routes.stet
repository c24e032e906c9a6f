// The routes by which layouts are started, planned and read.
import json { Json }
import server/http { Created, Reply, Request, Response, SignedIn }
import server/verbs { Verbs }
import ./layout { Layout }
import ./modules { Title }
import ./state { Listing, database }
import ./survey { Hall }
import ./views { LayoutView }

pub fn add_routes(edit router: http.Router<Text>) {
  router.write("POST /layouts", create)
  router.read("GET /layouts", list)
  router.read("GET /layouts/:id", show)
  router.write("DELETE /layouts/:id", delete)
  router.write("PUT /layouts/:id/modules/:module", bring)
  router.write("DELETE /layouts/:id/modules/:module", withdraw)
}

data Description is Json { name: Title, hall: Hall }

fn create(caller: SignedIn<Text>, request: Request, new: Description) -> Response {
  database.write(request, caller, (state, tx) => {
    layout = Layout(new.name, new.hall)
    Created(LayoutView.of(state.add_layout(edit tx, layout), layout)).respond()
  })
}

data Paging is http.Query { from: Text = "" }
data LayoutsReply is Json { layouts: List<Listing>, next: Text? }

fn list(caller: SignedIn<Text>, request: Request, paging: Paging) -> LayoutsReply {
  database.read(request, state => {
    page = state.listings(caller, paging.from)
    LayoutsReply { layouts: page.items, next: page.next }
  })
}

fn show(caller: SignedIn<Text>, request: Request, id: Str) -> LayoutView {
  database.read(request, state => LayoutView.of(id, state.layout(caller, id)))
}

fn delete(caller: SignedIn<Text>, request: Request, id: Str) -> Response {
  database.write(request, caller, (state, tx) => {
    state.delete_layout(tx, id)
    http.empty(204)
  })
}

fn bring(caller: SignedIn<Text>, request: Request, id: Str, module: Str) -> Response {
  database.write(request, caller, (state, tx) => {
    state.bring(tx, id, module)
    http.empty(204)
  })
}

fn withdraw(caller: SignedIn<Text>, request: Request, id: Str, module: Str) -> Response {
  database.write(request, caller, (state, tx) => {
    state.withdraw(tx, id, module)
    http.empty(204)
  })
}
