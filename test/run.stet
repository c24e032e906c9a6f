// Runs the built server on the largest layout that it allows: 500 modules, each with all the
// corners, ends and tracks that it may have, and all of their 4,000 ends joined. Then it kills the
// server, and checks that nothing was lost. Last, it tries the layouts that are hardest to survey.
import exec
import json { Json }
import settings
import web
import /src/edits { Edit, Place, Replace, Turn }
import /src/modules { Label, Module, Position, Track }
import /src/plan { Handover }
import /src/polygon { Point, Polygon }
import /src/railway { End, Joint }
import /src/survey { Hall }

// Starts the server, and waits until it says that it's ready.
fn start() -> exec.Child {
  program = settings.program("PROGRAM") else panic("PROGRAM isn't set")
  options = exec.Start { output: :pipe, error: :inherit, overrides: exec.any_environment() }
  :started(server) = exec.start(program, options) else panic("the server didn't start")
  if Exec.stream(server, :output)?.next() is none { panic("the server didn't start") }
  server
}

// Fails unless the reply is a 2xx.
fn call(api: web.Client, method: Str, path: Url, body: Str = "") -> List<u8> {
  var request = web.Request { method }
  if not body.is_empty() { request.body = :bytes("application/json", body.bytes) }
  api.request(path, request).body
}

fn id_in(reply: [u8]) -> Text { json.parse(reply).at("id").text() }

fn label(side: Str, number: Int) -> Label { "{side}{number}".pad_end(32, '_') }

// 1,500 mm long and about 400 wide, with 32 corners.
fn saw_blade(left: Int, bottom: Int) -> List<Point> {
  List.filled_by(16, i => Point { x: left + i * 100, y: bottom - i % 2 * 20 })
    + List.filled_by(16, i => Point { x: left + 1500 - i * 100, y: bottom + 400 + i % 2 * 20 })
}

// Four lines, with a crossover between each pair and sixteen spurs.
fn largest_module() -> Module {
  var ends = Map<Label, Position>(), tracks = List<Track>()
  for line in 0..4 {
    ends[label("west", line)] = Position { x: 0, y: 50 + line * 100, heading: 180 }
    ends[label("east", line)] = Position { x: 1500, y: 50 + line * 100, heading: 0 }
    for other in 0..4 {
      tracks.push(Track { from: label("west", line), to: label("east", other) })
      tracks.push(Track { from: label("west", line), to: label("stop", line + other) })
    }
  }

  buffers = List.filled_by(8, i => label("stop", i))
  Module { name: "🚂".repeat(80), outline: saw_blade(0, 0), ends, buffers, tracks }
}

fn largest_hall() -> Hall {
  var hall = Hall { walls: saw_blade(-10, -100).map(p => Point { x: p.x * 600, y: p.y * 100 }) }

  // allow(slow-guard): each pillar has only 32 corners.
  for i in 0..64 {
    hall.obstacles[label("pillar", i)] = saw_blade(i * 10_000, 440)
  }

  hall
}

// Joins each module's east ends to the next one's west ends, and the last to the first.
fn ring(ids: [Text]) -> List<Edit> {
  List.filled_by(ids.size * 4, i => {
    from = End { module: ids[(i / 4 + 1) % ids.size], end: label("west", i % 4) }
    Edit.connect(Joint { from, to: End { module: ids[i / 4], end: label("east", i % 4) } })
  })
}

// Cuts a module out, and puts it back as it was.
fn refit(id: Str) -> Edit {
  ends = largest_module().ends.map((end, _) => End { module: id, end })
  :replace(Replace { ends: ends.map(end => Handover { from: end, to: end }) })
}

// Returns the revision after the last of these edits.
fn send(api: web.Client, layout: Str, seen: Int, edits: [Edit]) -> Int {
  var revision = seen
  for batch in edits.chunks(100) {
    body = json.object().put("revision", revision).put("edits", copy batch).finish()
    revision = json.parse(call(api, "POST", "/layouts/{layout}/edits", body)).at("revision").int()
  }

  revision
}

// Brings these modules to a new layout, and returns its id.
fn start_layout(api: web.Client, ids: [Text]) -> Text {
  description = json.object().put("name", "Largest").put("hall", largest_hall()).finish()
  layout = id_in(call(api, "POST", "/layouts", description))
  for id in ids { _ = call(api, "PUT", "/layouts/{layout}/modules/{id}") }
  layout
}

// A strip with 32 corners, whose lower edge has these heights.
fn strip(step: Int, thickness: Int, height: fn(Int) -> Int) -> List<Point> {
  edge = List.filled_by(16, i => Point { x: i * step, y: height(i) })
  edge + edge.reversed().map(p => Point { ..p, y: p.y + thickness })
}

// Copies of an outline, each `spacing` above the last. They're too thin, or fit each other too
// well, for overlaps among them to end the search.
data Pile { outline: Polygon, spacing: Int }

fn heaps() -> List<Pile> {
  [
    Pile { outline: strip(200, 1, i => i % 2 * 3000), spacing: 0 },
    Pile { outline: strip(1, 1, i => i % 2 * 3000), spacing: 0 },
    Pile { outline: strip(2000, 50, i => i * (15 - i) * 500), spacing: 49 },
  ]
}

// Its walls and all of its obstacles have this outline too.
fn hall_like(outline: Polygon) -> Hall {
  obstacles = Map.of_pairs(List.filled_by(64, i => (label("pillar", i), copy outline)))
  Hall { walls: outline, obstacles }
}

// A call fails if the server runs out of time for it.
fn try_heaps(api: web.Client) {
  module = json.encode(largest_module())
  var ids = List<Text>()
  for _ in 0..500 { ids.push(id_in(call(api, "POST", "/modules", module))) }
  for Pile { outline, spacing } in heaps() {
    patch = json.object().put("outline", outline).finish()
    for id in ids { _ = call(api, "PATCH", "/modules/{id}", patch) }
    layout = start_layout(api, ids)
    _ = send(api, layout, 501, List.filled_by(500, i => {
      Edit.place(Place { module: ids[i], at: Position { x: 0, y: i * spacing, heading: 0 } })
    }))

    hall = json.object().put("hall", hall_like(outline)).finish()
    _ = call(api, "PATCH", "/layouts/{layout}", hall)
    _ = call(api, "DELETE", "/layouts/{layout}")
  }
}

fn main() {
  url = settings.url("URL") else panic("URL isn't set")
  var api = web.Client { site: web.site(url) }, server = start()
  joined = call(api, "POST", "/join", `{"name":"ann","password":"a long password"}`)
  api.auth = web.bearer_from_secret(json.parse(joined).at("token").text(), url)

  module = json.encode(largest_module())
  var ids = List<Text>()
  for _ in 0..500 { ids.push(id_in(call(api, "POST", "/modules", module))) }
  layout = start_layout(api, ids)

  // A straight line is ready. The last four joints then close loops that don't meet.
  joints = ring(ids)
  place = Edit.place(Place { module: ids[0], at: Position { x: 0, y: 0, heading: 0 } })
  var revision = send(api, layout, 501, [place] + joints[..1996])
  _ = call(api, "POST", "/layouts/{layout}/ready", json.object().put("revision", revision).finish())
  revision = send(api, layout, revision, joints[1996..])
  revision = send(api, layout, revision, ids[..100].map(id => refit(id)))
  _ = send(api, layout, revision, ids[..100].map(id => Edit.turn(Turn { module: id, degrees: 1 })))
  _ = call(api, "PATCH", "/modules/{ids[7]}", `{"name":"Corrected"}`)
  _ = call(api, "DELETE", "/layouts/{layout}/modules/{ids[250]}")

  assembly = call(api, "GET", "/layouts/{layout}/assembly")
  if json.parse(assembly).at("steps").items().count() != 499 { panic("a module is missing") }
  _ = exec.stop(server, :kill, 0s)
  server = start()
  if call(api, "GET", "/layouts/{layout}/assembly") != assembly { panic("the layout has changed") }
  try_heaps(api)
  if exec.stop(server, :term, 10s) is not :exited(0) { panic("the server didn't stop cleanly") }
}
