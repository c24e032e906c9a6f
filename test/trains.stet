// Runs the built server on the largest layouts in which runs are hardest to search. A call fails if
// the server runs out of time for it.
import exec
import json
import random
import web
import /src/edits { Edit }
import /src/modules { Module, Track }
import /src/railway { End, Joint }
import ./client {
  call, label, largest_module, place, register_modules, send, sign_up, start, start_layout,
  stocked_revision,
}

// Gives every module these tracks, and joins these ends across gaps. Returns the layout's id.
fn build(api: web.Client, ids: [Text], tracks: List<Track>, gaps: [(End, End)]) -> Text {
  module = json.encode(Module { ..largest_module(), tracks })
  for id in ids { _ = call(api, "PUT", "/modules/{id}", module) }
  layout = start_layout(api, ids)
  joints = gaps.map(((from, to)) => Edit.connect(Joint { from, to, insulated: true }))
  _ = send(api, layout, stocked_revision, [place(ids[0], 0, 0)] + joints)
  layout
}

// Returns the new revision.
fn set_train(api: web.Client, layout: Str, length_mm: Int) -> Int {
  body = json.object().put("longest_train_mm", length_mm).finish()
  json.parse(call(api, "PATCH", "/layouts/{layout}", body)).at("revision").int()
}

fn check_assembly(api: web.Client, layout: Str, max_train_mm: Int, too_long: Int) {
  assembly = json.parse(call(api, "GET", "/layouts/{layout}/assembly"))
  if assembly.at("max_train_mm").int() != max_train_mm { panic("the limit is wrong") }
  var listed = 0
  for problem in assembly.at("problems").items() {
    if problem.at("type").text() == "train_too_long" { listed += 1 }
  }

  if listed != too_long { panic("the wrong number of problems is listed") }
}

// One train covers all 500 modules of a line, which it can take in 4^500 ways.
fn line_of_crossovers(api: web.Client, ids: [Text]) {
  tracks = largest_module().tracks.map(track => Track { ..track, length_mm: 1 })
  gaps = List.filled_by(
    1996,
    i => (
      End { module: ids[i / 4 + 1], end: label("west", i % 4) },
      End { module: ids[i / 4], end: label("east", i % 4) },
    ),
  )

  layout = build(api, ids, tracks, gaps)
  approval = json.object().put("revision", set_train(api, layout, 30_000)).finish()
  _ = call(api, "POST", "/layouts/{layout}/ready", approval)
  check_assembly(api, layout, max_train_mm: 30_000, too_long: 0)
  _ = call(api, "DELETE", "/layouts/{layout}")
}

// The west ends make one maze of short tracks, and the east ends another. Each of 2,000 long
// districts has a border in both, so its search goes through a whole maze, and finds nothing.
fn two_mazes(api: web.Client, ids: [Text]) {
  var rng = random.new(1), gaps = List<(End, End)>()
  var tracks = List.filled_by(4, i => Track {
    from: label("west", i),
    to: label("east", i),
    length_mm: 1_000_000,
  })

  for side in ["west", "east"] {
    tracks += List.filled_by(14, i => Track {
      from: label(side, i / 4),
      to: label(side, i % 4),
      has_reverser: true,
      length_mm: 10 + i,
    })

    var ends = List.filled_by(2000, i => End { module: ids[i / 4], end: label(side, i % 4) })
    rng.shuffle(edit ends)
    gaps += List.filled_by(1000, i => (ends[2 * i], ends[2 * i + 1]))
  }

  layout = build(api, ids, tracks, gaps)
  for (train_mm, too_long) in [(10, 0), (30_000, 100)] {
    _ = set_train(api, layout, train_mm)
    check_assembly(api, layout, max_train_mm: 10, too_long)
  }
}

fn main() {
  server = start()
  api = sign_up()
  ids = register_modules(api)
  line_of_crossovers(api, ids)
  two_mazes(api, ids)
  _ = exec.stop(server, :term, 10s)
}
