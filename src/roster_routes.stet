// The routes for who takes part in a layout.
import json { Json }
import server/http { Request, Response, SignedIn }
import server/verbs { Verbs }
import ./accounts
import ./state { Role, database }

pub fn add_routes(edit router: http.Router<Text>) {
  router.read("GET /layouts/:id/members", list)
  router.write("POST /layouts/:id/members", set_role)
  router.write("DELETE /layouts/:id/members/:member", dismiss)
}

data Participant { id: Text, name: Text, role: Role }
data RosterReply is Json { members: List<Participant> }

fn list(caller: SignedIn<Text>, request: Request, id: Str) -> RosterReply {
  roster = database.read(request, state => state.roster(caller, id))
  named =
    roster.map(((member, role)) => Participant { id: member, name: accounts.name_of(member), role })
  RosterReply { members: named.sorted_by(member => member.name[..]) }
}

data NewRole is Json { name: Text, role: Role }

fn set_role(caller: SignedIn<Text>, request: Request, id: Str, new: NewRole) -> Response {
  database.write(request, caller, (state, tx) => {
    state.set_role(tx, id, new.name, new.role)
    http.empty(204)
  })
}

fn dismiss(caller: SignedIn<Text>, request: Request, id: Str, member: Str) -> Response {
  database.write(request, caller, (state, tx) => {
    state.dismiss(tx, id, member)
    http.empty(204)
  })
}
