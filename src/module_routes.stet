// The routes by which members keep their own modules.
import json { Json }
import server/http { Created, Reply, Request, Response, SignedIn }
import server/verbs { Verbs }
import ./modules { Module }
import ./state { database }

pub fn add_routes(edit router: http.Router<Text>) {
  router.write("POST /modules", create)
  router.read("GET /modules", list)
  router.read("GET /modules/:id", show)
  router.write("PUT /modules/:id", remeasure)
  router.write("PATCH /modules/:id", correct)
  router.write("DELETE /modules/:id", delete)
}

data ModuleReply is Json { id: Text, module: Module }

fn create(caller: SignedIn<Text>, request: Request, module: Module) -> Response {
  database.write(request, caller, (state, tx) => {
    Created(ModuleReply { id: state.add_module(edit tx, module), module }).respond()
  })
}

data ModulesReply is Json { modules: List<ModuleReply> }

fn list(caller: SignedIn<Text>, request: Request) -> ModulesReply {
  database.read(request, state => {
    ModulesReply {
      modules: state.own_modules(caller).map(((id, module)) => ModuleReply { id, module }),
    }
  })
}

fn show(caller: SignedIn<Text>, request: Request, id: Str) -> ModuleReply {
  database.read(request, state => ModuleReply { id, module: state.own_module(caller, id) })
}

fn remeasure(caller: SignedIn<Text>, request: Request, id: Str, new: Module) -> Response {
  database.write(request, caller, (state, tx) => {
    http.json_of(200, ModuleReply { id, module: state.correct_module(tx, id, _ => new) })
  })
}

// The patch is applied inside the change, so corrections to different measurements merge.
fn correct(
  caller: SignedIn<Text>,
  request: Request,
  id: Str,
  patch: http.Patch<Module>,
) -> Response {
  database.write(request, caller, (state, tx) => {
    module = state.correct_module(tx, id, current => patch.applied_to(current))
    http.json_of(200, ModuleReply { id, module })
  })
}

fn delete(caller: SignedIn<Text>, request: Request, id: Str) -> Response {
  database.write(request, caller, (state, tx) => {
    state.delete_module(tx, id)
    http.empty(204)
  })
}
