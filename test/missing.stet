// Runs connect_missing on the built server, with the largest layouts that it allows. A call fails
// if the server runs out of time for it.
import exec
import json
import web
import /src/edits { ConnectMissing, Edit }
import ./client {
  call, place, register_modules, send, sign_up, start, start_layout, stocked_revision,
}

// Stands every module by itself, this far east of the last. Then sends as many connect_missing
// edits as a request holds, from an old revision.
fn connect_row(api: web.Client, ids: [Text], step_mm: Int, joints: Int) {
  layout = start_layout(api, ids)
  places = List.filled_by(ids.size, i => place(ids[i], i * step_mm, 0))
  revision = send(api, layout, stocked_revision, places)

  _ = send(api, layout, revision - 1, List.filled(100, Edit.connect_missing(ConnectMissing {})))
  made = json.parse(call(api, "GET", "/layouts/{layout}")).at("joints").items().count()
  if made != joints { panic("the wrong number of joints was made") }
}

fn main() {
  server = start()
  api = sign_up()
  ids = register_modules(api)
  connect_row(api, ids, step_mm: 1530, joints: 1996)

  // In these, all 4,000 ends stay open, and are searched each time.
  connect_row(api, ids, step_mm: 1541, joints: 0)
  connect_row(api, ids, step_mm: 0, joints: 0)
  _ = exec.stop(server, :term, 10s)
}
