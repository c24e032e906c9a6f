import random
import ./draws
import ./layout { Layout }
import ./sample_edits { connect_each, lift, place }
import ./samples {
  assembly_of, fork_balloon, fork_balloon_joints, layout_of, straight, with_tracks, with_train,
}
import ./train_model

// The modules of each `train_too_long`.
fn too_long_in(layout: Layout) -> List<List<Text>> {
  layout.survey().problems.filter_map(problem => if problem is :train_too_long(found) {
    found.modules.sorted()
  } else {
    none
  })
}

test "a train of 3 m is too long for 11 of the 21 ways to insulate a balloon" {
  gaps = fork_balloon_joints("").replace("-", "|").words().map(gap => Text(gap))
  var refused = 0
  for index, first in gaps {
    for second in gaps[..index] {
      layout = layout_of(fork_balloon(), fork_balloon_joints("{first} {second}"))
      expect layout.survey().problems.is_empty()
      refused += too_long_in(with_train(layout, 3000)).size
    }
  }

  expect refused == 11
}

// A whole balloon loop on one module, with its own reverser.
fn balloon_module(length_mm: modules.TrackLength?) -> Module {
  Module {
    name: "Balloon",
    outline: samples.rectangle(0, -1000, 2000, 1000),
    ends: Map.of_pairs([("a", samples.at(0, 0, 180))]),
    tracks: [modules.Track { from: "a", to: "a", has_reverser: true, length_mm }],
  }
}

test "a module's own reverser has to hold the train, while it's in the hall" {
  var layout = layout_of([straight(), balloon_module(none)], "1.a-0.b")
  expect layout.survey().problems.is_empty() and assembly_of(layout).max_train_mm == 0
  layout.put("1", balloon_module(5000))
  expect assembly_of(layout).max_train_mm == 5000
  expect with_train(layout, 5000).survey().problems.is_empty()

  layout = with_train(layout, 5001)
  expect layout.survey().problems.size == 1 and too_long_in(layout) == [["1"]]
  layout.merge([lift("0")], layout.revision)
  expect layout.survey().problems == [:empty_hall] and assembly_of(layout).max_train_mm == 30_000
}

test "a reverser sets no limit if it ends at an open end or a buffer stop, or holds any train" {
  module = each(with_tracks("a~b"), with_tracks("a~stop"), balloon_module(30_001))
  expect assembly_of(layout_of([straight(), module], "1.a-0.b")).max_train_mm == 30_000
}

test "a ring that doesn't reverse takes any train, however short its districts are" {
  ring = layout_of(List.filled(4, samples.elbow()), "1.a|0.b 2.a|1.b 3.a|2.b 3.b|0.a")
  assembly = assembly_of(with_train(ring, 30_000))
  expect assembly.problems.is_empty() and assembly.reversing_districts.is_empty()
  expect assembly.max_train_mm == 30_000
}

test "a loop that lacks a gap is the only problem, and its limit is 0" {
  layout = layout_of(fork_balloon(), fork_balloon_joints("1.a|0.b"))
  assembly = assembly_of(with_train(layout, 30_000))
  expect assembly.problems is [:reversing_loop(_)] and assembly.max_train_mm == 0
}

test "only the 100 tightest of the loops and modules are listed" {
  var layout = Layout("Spring show", samples.hall(), 30_000)
  for i in 0..51 {
    layout.put("fork{i}", samples.turnout())
    layout.put("loop{i}", straight(2000 - i))
    layout.put("own{i}", balloon_module(2000 - i))
    joints = "loop{i}.a|fork{i}.b loop{i}.b|fork{i}.c own{i}.a-fork{i}.a"
    layout.merge([place("fork{i}", 0, i * 9000)] + connect_each(joints), layout.revision)
  }

  listed = too_long_in(layout)
  expect listed.size == 100
  for i in 1..51 {
    expect listed.has(["fork{i}", "loop{i}"]) and listed.has(["own{i}"])
  }
}

// ## Drawn layouts

// Where the rails of this end or buffer stop lead, with every gap bridged.
fn neighbors_of(links: [Link], end: End) -> Set<End> {
  Set.of(
    links.filter(link => link.from == end).map(link => link.to)
      + links.filter(link => link.to == end).map(link => link.from)
  )
}

// Every reversing loop that begins with `route`, and then keeps to the ends in `rest`.
fn reversing_loops_from(links: [Link], route: [End], rest: [End]) -> List<List<End>> {
  var loops = List<List<End>>()
  for next in neighbors_of(links, route[route.size - 1]) {
    if next == route[0] and route.size % 2 == 1 { loops.push(route) }
    if rest.has(next) and not route.has(next) {
      loops += reversing_loops_from(links, route + [next], rest)
    }
  }

  loops
}

fn has_short_reverser(railway: Railway, id: Str, train_mm: Int) -> Bool {
  railway.modules[id].tracks.any(track => {
    track.has_reverser
      and railway.joint_at(End { module: id, end: track.from }) is not none
      and railway.joint_at(End { module: id, end: track.to }) is not none
      and train_model.length_of(railway, id, track) < train_mm
  })
}

fn modules_on(ends: [End]) -> List<Text> { Set.of(ends.map(end => end.module)).keys().sorted() }

test "just the cramped loops and short reversers are listed, and just above the limit" (seed: Int) {
  set_time_limit(120s)
  var rng = random.new(seed)
  drawn = draws.short_junctions(edit rng)
  (railway, survey, limit) = (drawn.plan.railway, drawn.survey(), assembly_of(drawn).max_train_mm)
  ends = survey.wiring.feeds.keys().filter(end => survey.poses.has(end.module))
  districts = Map.of(ends, end => (end, survey.wiring.feeds[end].district))
  for train in [limit, limit + 1, rng.below(10), rng.below(30)].filter(length => length < 100) {
    layout = with_train(drawn, train)
    listed = too_long_in(layout)
    expect assembly_of(layout).max_train_mm == limit
    if survey.problems.any(problem => problem is :reversing_loop(_)) {
      expect listed.is_empty() and limit == 0
      continue
    }

    cramped = ends.filter(end => train_model.is_cramped(railway, districts, districts[end], train))
    var loops = List<List<End>>()
    for index, end in cramped {
      loops += reversing_loops_from(survey.wiring.links, [end], cramped[index..])
    }

    short = survey.poses.keys().filter(id => has_short_reverser(railway, id, train))

    expect listed.is_empty() == (train <= limit)
    expect short.all(id => listed.has([id]))
    for modules in listed {
      expect short.any(id => modules == [id]) or loops.any(found => modules_on(found) == modules)
    }

    on_listed = loops
      .filter(found => listed.has(modules_on(found)))
      .flat_map(found => found.map(end => districts[end]))
    expect loops.all(found => found.any(end => on_listed.has(districts[end])))
  }
}
