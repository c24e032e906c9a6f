import ./modules { Module, Track }
import ./railway { Joint }
import ./samples { curve, end, joint, railway_of, straight, turnout }

fn loops_in(modules: [Module], joints: Str) -> List<List<Text>> {
  wiring = Wiring.of(railway_of(modules, joints))
  wiring.faults.map(link => wiring.loop_through(link).sorted())
}

test "a ring and a passing loop don't reverse, whichever way their modules face" {
  expect loops_in(
    List.filled(3, curve()),
    each("0.b-1.a 1.b-2.a 2.b-0.a", "0.b-1.b 1.a-2.a 2.b-0.a"),
  ).is_empty()
  expect loops_in([turnout(), turnout()], "0.b-1.c 0.c-1.b").is_empty()
}

test "each balloon loop is found, without the line that leads to it" {
  modules = [turnout(), curve(), straight(), turnout(), curve()]
  expect loops_in(modules, "0.b-1.a 1.b-0.c 0.a-2.a 2.b-3.a 3.b-4.a 4.b-3.c")
    == [["0", "1"], ["3", "4"]]
}

test "a wye reverses, even if its tail is a buffer stop inside a module" {
  expect loops_in(List.filled(3, turnout()), "0.b-1.c 1.b-2.c 2.b-0.c") == [["0", "1", "2"]]
  tail = Module {
    ..straight(),
    buffers: ["stop"],
    tracks: [Track { from: "a", to: "stop" }, Track { from: "b", to: "stop" }],
  }

  expect loops_in([turnout(), turnout(), tail], "0.b-1.c 1.b-2.a 2.b-0.c") == [["0", "1", "2"]]
}

test "a loop inside a module is a fault, unless it has a reverser" {
  has_reverser = each(false, true)
  balloon = Module {
    ..straight(),
    tracks: [Track { from: "a", to: "b" }, Track { from: "a", to: "a", has_reverser }],
  }

  expect loops_in([balloon], "").is_empty() == has_reverser
}

test "a reversing loop needs two gaps, both on the loop" {
  modules = [turnout(), curve(), straight()]
  expect loops_in(modules, "0.a|2.a 0.b|1.a 1.b-0.c") == [["0", "1"]]
  expect loops_in(modules, "0.a-2.a 0.b|1.a 1.b|0.c").is_empty()
}

test "polarity carries on across a gap, into a new district" {
  feeds = Wiring.of(railway_of([straight(), straight()], "0.b|1.b")).feeds
  expect feeds[end("0.a")] == Feed { district: 1, left_rail_positive: true }
  expect feeds[end("1.a")] == Feed { district: 2, left_rail_positive: false }
}

// A slow model, which solders single rails together and puts a meter across each end. A train
// stands on the joint `bridged`.
fn shorts(railway: Railway, bridged: Int) -> Bool {
  var pairs = List<(Text, Text)>()
  for id, module in railway.modules {
    for track in module.tracks.filter(track => not track.has_reverser) {
      pairs.push(("{id}.{track.from}", "{id}.{track.to}"))
    }
  }

  for index, made in railway.joints {
    if made.insulated and index != bridged { continue }
    pairs.push(("{made.from.module}.{made.from.end}", "{made.to.module}.{made.to.end}"))
  }

  var wires = List<(Text, Text)>()
  for (a, b) in pairs {
    wires += [("{a} left", "{b} right"), ("{a} right", "{b} left")]
  }

  pairs.any(((start, _)) => {
    var live = Set<Text>.of(["{start} left"]), known = 0
    while known < live.size {
      known = live.size
      for (a, b) in wires {
        if live.has(a) or live.has(b) { live.extend([a, b]) }
      }
    }

    live.has("{start} right")
  })
}

type TurnoutEnd = Int where 0 <= it < 15

test "there's a fault just when the rails short, with or without a train on one gap" (
  wanted: List<(TurnoutEnd, TurnoutEnd, Bool)>,
) {
  var railway = railway_of(List.filled(5, turnout()), "")
  ends = ends_of(railway)
  for (from, to, insulated) in wanted {
    railway.connect(Joint { from: ends[from], to: ends[to], insulated }) catch _ { continue }
    can_short = any bridged in 0..=railway.joints.size { shorts(railway, bridged) }
    expect Wiring.of(railway).faults.is_empty() == not can_short
  }
}
