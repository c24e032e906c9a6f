// Runs the built server on the largest layout that it allows: 500 modules, each with all the
// corners, ends and tracks that it may have, and all of their 4,000 ends joined. Then it kills the
// server, and checks that nothing was lost.
import exec
import json
import /src/edits { Edit, Replace, Turn }
import /src/plan { Handover }
import /src/railway { End, Joint }
import ./client {
  call, label, largest_module, place, register_modules, send, sign_up, start, start_layout,
  stocked_revision,
}

// Joins each module's east ends to the next one's west ends, and the last to the first.
fn ring(ids: [Text]) -> List<Edit> {
  List.filled_by(ids.size * 4, i => {
    from = End { module: ids[(i / 4 + 1) % ids.size], end: label("west", i % 4) }
    Edit.connect(Joint { from, to: End { module: ids[i / 4], end: label("east", i % 4) } })
  })
}

// Cuts a module out, and puts it back as it was.
fn refit(id: Str) -> Edit {
  ends = largest_module().ends.map((end, _) => End { module: id, end })
  :replace(Replace { ends: ends.map(end => Handover { from: end, to: end }) })
}

fn main() {
  var server = start()
  api = sign_up()
  ids = register_modules(api)
  layout = start_layout(api, ids)

  // A straight line is ready. The last four joints then close loops that don't meet.
  joints = ring(ids)
  var revision = send(api, layout, stocked_revision, [place(ids[0], 0, 0)] + joints[..1996])
  _ = call(api, "POST", "/layouts/{layout}/ready", json.object().put("revision", revision).finish())
  revision = send(api, layout, revision, joints[1996..])
  revision = send(api, layout, revision, ids[..100].map(id => refit(id)))
  _ = send(api, layout, revision, ids[..100].map(id => Edit.turn(Turn { module: id, degrees: 1 })))
  _ = call(api, "PATCH", "/modules/{ids[7]}", `{"name":"Corrected"}`)
  _ = call(api, "DELETE", "/layouts/{layout}/modules/{ids[250]}")

  assembly = call(api, "GET", "/layouts/{layout}/assembly")
  if json.parse(assembly).at("steps").items().count() != 499 { panic("a module is missing") }
  _ = exec.stop(server, :kill, 0s)
  server = start()
  if call(api, "GET", "/layouts/{layout}/assembly") != assembly { panic("the layout has changed") }
  if exec.stop(server, :term, 10s) is not :exited(0) { panic("the server didn't stop cleanly") }
}
