// Runs connect_missing on the built server, with the largest layouts that it allows. A call fails
// if the server runs out of time for it.
import exec
import json
import web
import /src/edits { ConnectMissing, Edit, Place }
import /src/modules { Module, Position }
import ./client { call, largest_module, register_modules, send, sign_up, start, start_layout }

// Stands every module by itself, this far east of the last. Then sends this many connect_missing
// edits in one request, from an old revision.
fn connect_row(api: web.Client, ids: [Text], step_mm: Int, joints: Int, count: Size = 100) {
  layout = start_layout(api, ids)
  revision = send(api, layout, 501, List.filled_by(500, i => {
    Edit.place(Place { module: ids[i], at: Position { x: i * step_mm, y: 0, heading: 0 } })
  }))

  _ = send(api, layout, revision - 1, List.filled(count, Edit.connect_missing(ConnectMissing {})))
  made = json.parse(call(api, "GET", "/layouts/{layout}")).at("joints").items().count()
  if made != joints { panic("the wrong number of joints was made") }
}

fn main() {
  server = start()
  api = sign_up()
  ids = register_modules(api)
  connect_row(api, ids, step_mm: 1530, joints: 1996)

  // In these, all 4,000 ends stay open, and are searched each time.
  connect_row(api, ids, step_mm: 1541, joints: 0)
  connect_row(api, ids, step_mm: 0, joints: 0)

  // With every end at one point, there are four million near pairs to choose from.
  ends = largest_module().ends.map((label, end) => (label, Position { ..end, x: 0, y: 0 }))
  knot = json.encode(Module { ..largest_module(), ends: Map.of_pairs(ends) })
  for id in ids { _ = call(api, "PUT", "/modules/{id}", knot) }
  connect_row(api, ids, step_mm: 0, joints: 2000, count: 1)
  _ = exec.stop(server, :term, 10s)
}
