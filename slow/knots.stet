// Runs connect_missing on the built server, with all 4,000 ends at one point, so that it has four
// million near pairs to choose from. Run it as you would heaps.stet.
import exec
import json
import /src/edits { ConnectMissing, Edit }
import /src/modules { Module, Position }
import /test/client {
  call, largest_module, place, register_modules, send, sign_up, start, start_layout,
  stocked_revision,
}

fn main() {
  server = start()
  api = sign_up()
  ids = register_modules(api)
  ends = largest_module().ends.map((label, end) => (label, Position { ..end, x: 0, y: 0 }))
  knot = json.encode(Module { ..largest_module(), ends: Map.of_pairs(ends) })
  for id in ids { _ = call(api, "PUT", "/modules/{id}", knot) }

  layout = start_layout(api, ids)
  heap = ids.map(module => place(module, 0, 0))
  _ = send(api, layout, stocked_revision, heap + [Edit.connect_missing(ConnectMissing {})])
  made = json.parse(call(api, "GET", "/layouts/{layout}")).at("joints").items().count()
  if made != 2000 { panic("the wrong number of joints was made") }
  _ = exec.stop(server, :term, 10s)
}
