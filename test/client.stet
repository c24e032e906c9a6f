// What the scripts share: starting the built server, calling it, and the largest things it takes.
import exec
import json { Json }
import settings
import web
import /src/edits { Edit, Place }
import /src/halls { Hall }
import /src/modules { Label, Module, Position, Track }
import /src/polygon { Millimeters, Point }

// Starts the server, and waits until it says that it's ready.
pub fn start() -> exec.Child {
  program = settings.program("PROGRAM") else panic("PROGRAM isn't set")
  options = exec.Start { output: :pipe, error: :inherit, overrides: exec.any_environment() }
  :started(server) = exec.start(program, options) else panic("the server didn't start")
  if Exec.stream(server, :output)?.next() is none { panic("the server didn't start") }
  server
}

// Fails unless the reply is a 2xx.
pub fn call(api: web.Client, method: Str, path: Url, body: Str = "") -> List<u8> {
  var request = web.Request { method }
  if not body.is_empty() { request.body = :bytes("application/json", body.bytes) }
  api.request(path, request).body
}

fn id_in(reply: [u8]) -> Text { json.parse(reply).at("id").text() }

pub fn label(side: Str, number: Int) -> Label { "{side}{number}".pad_end(32, '_') }

// 1,500 mm long and about 400 wide, with 32 corners.
fn saw_blade(left: Int, bottom: Int) -> List<Point> {
  List.filled_by(16, i => Point { x: left + i * 100, y: bottom - i % 2 * 20 })
    + List.filled_by(16, i => Point { x: left + 1500 - i * 100, y: bottom + 400 + i % 2 * 20 })
}

// Four lines, with a crossover between each pair and sixteen spurs.
pub fn largest_module() -> Module {
  var ends = Map<Label, Position>(), tracks = List<Track>()
  for line in 0..4 {
    ends[label("west", line)] = Position { x: 0, y: 50 + line * 100, heading: 180 }
    ends[label("east", line)] = Position { x: 1500, y: 50 + line * 100, heading: 0 }
    for other in 0..4 {
      tracks.push(Track { from: label("west", line), to: label("east", other) })
      tracks.push(Track { from: label("west", line), to: label("stop", line + other) })
    }
  }

  buffers = List.filled_by(8, i => label("stop", i))
  Module { name: "🚂".repeat(80), outline: saw_blade(0, 0), ends, buffers, tracks }
}

fn largest_hall() -> Hall {
  var hall = Hall { walls: saw_blade(-10, -100).map(p => Point { x: p.x * 600, y: p.y * 100 }) }

  // allow(slow-guard): each pillar has only 32 corners.
  for i in 0..64 {
    hall.obstacles[label("pillar", i)] = saw_blade(i * 10_000, 440)
  }

  hall
}

// Stands a module here, facing along the x axis.
pub fn place(module: Str, x: Millimeters, y: Millimeters) -> Edit {
  :place(Place { module, at: Position { x, y, heading: 0 } })
}

// Returns the revision after the last of these edits.
pub fn send(api: web.Client, layout: Str, seen: Int, edits: [Edit]) -> Int {
  var revision = seen
  for batch in edits.chunks(100) {
    body = json.object().put("revision", revision).put("edits", copy batch).finish()
    revision = json.parse(call(api, "POST", "/layouts/{layout}/edits", body)).at("revision").int()
  }

  revision
}

pub fn sign_up() -> web.Client {
  url = settings.url("URL") else panic("URL isn't set")
  var api = web.Client { site: web.site(url) }
  joined = call(api, "POST", "/join", `{"name":"ann","password":"a long password"}`)
  api.auth = web.bearer_from_secret(json.parse(joined).at("token").text(), url)
  api
}

// As many as a layout holds.
const module_count = 500

// Registers that many of the largest module, and returns their ids.
pub fn register_modules(api: web.Client) -> List<Text> {
  module = json.encode(largest_module())
  var ids = List<Text>()
  for _ in 0..module_count { ids.push(id_in(call(api, "POST", "/modules", module))) }
  ids
}

// A layout's revision once it has all of those. It starts at 1, and each module makes a new one.
pub const stocked_revision = 1 + module_count

// Brings these modules to a new layout, and returns its id.
pub fn start_layout(api: web.Client, ids: [Text]) -> Text {
  description = json.object().put("name", "Largest").put("hall", largest_hall()).finish()
  layout = id_in(call(api, "POST", "/layouts", description))
  for id in ids { _ = call(api, "PUT", "/layouts/{layout}/modules/{id}") }
  layout
}
