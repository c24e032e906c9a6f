// Runs the built server on the layouts that are hardest to survey. A call fails if the server runs
// out of time for it. After `stet build`:
//
//     DATA=$(mktemp -d) PROGRAM=$PWD/tmp/main PORT=8099 URL=http://127.0.0.1:8099 \
//       stet run slow/heaps.stet
import exec
import json { Json }
import /src/halls { Hall }
import /src/modules { Label, Position }
import /src/polygon { Point, Polygon }
import /test/client {
  call, label, largest_module, place, register_modules, send, sign_up, start, start_layout,
  stocked_revision,
}

// A strip with 32 corners, whose lower edge has these heights.
fn strip(step: Int, thickness: Int, height: fn(Int) -> Int) -> List<Point> {
  edge = List.filled_by(16, i => Point { x: i * step, y: height(i) })
  edge + edge.reversed().map(p => Point { ..p, y: p.y + thickness })
}

// Copies of an outline, each `spacing` above the last. They're too thin, or fit each other too
// well, for overlaps among them to end the search.
data Pile { outline: Polygon, spacing: Int }

fn heaps() -> List<Pile> {
  [
    Pile { outline: strip(200, 1, i => i % 2 * 3000), spacing: 0 },
    Pile { outline: strip(1, 1, i => i % 2 * 3000), spacing: 0 },
    Pile { outline: strip(2000, 50, i => i * (15 - i) * 500), spacing: 49 },
  ]
}

// The largest module's ends, moved to the two tips of a strip.
fn ends_on(outline: Polygon) -> Map<Label, Position> {
  Map.of_pairs(largest_module().ends.map((name, end) => {
    Point { x, y } = outline[if end.heading == 0 { 15 } else { 0 }]
    (name, Position { ..end, x, y })
  }))
}

// Its walls and all of its obstacles have this outline too.
fn hall_like(outline: Polygon) -> Hall {
  obstacles = Map.of_pairs(List.filled_by(64, i => (label("pillar", i), copy outline)))
  Hall { walls: outline, obstacles }
}

fn main() {
  server = start()
  api = sign_up()
  ids = register_modules(api)
  for Pile { outline, spacing } in heaps() {
    patch = json.object().put("outline", outline).put("ends", ends_on(outline)).finish()
    for id in ids { _ = call(api, "PATCH", "/modules/{id}", patch) }
    layout = start_layout(api, ids)
    places = List.filled_by(ids.size, i => place(ids[i], 0, i * spacing))
    _ = send(api, layout, stocked_revision, places)

    hall = json.object().put("hall", hall_like(outline)).finish()
    _ = call(api, "PATCH", "/layouts/{layout}", hall)
    _ = call(api, "DELETE", "/layouts/{layout}")
  }

  _ = exec.stop(server, :term, 10s)
}
