// The routes by which members keep their own modules.
import json { Json }
import server/http { Created, Reply, Request, Response, SignedIn }
import server/verbs { Verbs }
import ./modules { Module }
import ./state { database }

pub fn add_routes(edit router: http.Router<Text>) { router.write("POST /modules", create) }

data ModuleReply is Json { id: Text, module: Module }

fn create(caller: SignedIn<Text>, request: Request, module: Module) -> Response {
  database.write(request, caller, (state, tx) => {
    Created(ModuleReply { id: state.add_module(edit tx, module), module }).respond()
  })
}
