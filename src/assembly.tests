import graph
import random
import ./draws
import ./edits { Place }
import ./modules { Module, Track, TrainLength }
import ./samples {
  assembly_of, at, balloon_joints, balloon_modules, curve, end, joint, layout_of, spot, straight,
  with_tracks, with_train,
}
import ./train_model

test "each step joins what's already standing, and each joint is made once" {
  assembly = assembly_of(layout_of(List.filled(5, curve()), "2.b-3.a 0.b|1.a 3.b-0.a 1.b|2.a"))
  expect assembly.steps.map(step => step.module) == ["0", "3", "2", "1"]
  expect assembly.steps.map(step => step.joints)
    == [[], [joint("3.b-0.a")], [joint("2.b-3.a")], [joint("1.a|0.b"), joint("1.b|2.a")]]
  expect assembly.spare_modules == ["4"]
  expect assembly.open_ends.is_empty() and assembly.reversing_districts.is_empty()
}

test "a joint between two ends of one module is listed once" {
  expect assembly_of(layout_of([straight()], "0.b-0.a")).steps[0].joints == [joint("0.b-0.a")]
}

test "the reverser goes on the short stretch between a balloon's gaps" {
  joints = balloon_joints.replace("-2.a", "|2.a").replace("-4.a", "|4.a")
  assembly = assembly_of(layout_of(balloon_modules(), joints))
  reversed =
    assembly.steps.filter(step => assembly.reversing_districts.has(step.feeds["a"].district))
  expect reversed.map(step => step.module) == ["2", "3"]
  expect assembly.open_ends == [end("0.a")]
}

test "no reverser is offered for a loop that still lacks a gap" {
  joints = balloon_joints.replace("-2.a", each("-2.a", "|2.a"))
  expect assembly_of(layout_of(balloon_modules(), joints)).reversing_districts.is_empty()
}

// This straight also has a track from its end a to a buffer stop.
fn with_spur(module: Module, has_reverser: Bool = false) -> Module {
  spur = Track { from: "a", to: "p", has_reverser }
  Module { ..module, buffers: ["p"], tracks: module.tracks + [spur] }
}

// The districts of these ends.
fn Assembly.districts_at(self, names: Str) -> List<Int> {
  names.words().map(name => @district_at(end(name)))
}

test "a buffer stop counts as an end when the reverser goes to the side with fewer" {
  (last, named) = each((straight(), "2.a"), (with_spur(straight()), "1.a"))
  assembly = assembly_of(layout_of([samples.fork(), straight(), last], "1.a|0.b 2.a|0.c 1.b|2.b"))
  expect assembly.reversing_districts == assembly.districts_at(named)
}

// ## Drawn layouts

// A plain line, a turnout, a crossing, a crossover, a wye's tail, a wye and a balloon.
const track_plans = [
  "a-b", "a-b a-c", "a-b c-d", "a-b c-d a-d", "a-stop b-stop", "a-b a-c b~c", "a-b b~b",
]

fn has_reversing_loop(layout: Layout) -> Bool {
  layout.survey().problems.any(problem => problem is :reversing_loop(_))
}

// A planner makes joints at random. If one is reported as a reversing loop, they insulate it, or
// else take it back. Some sections may be spare, and there may be two in the hall.
fn drawn_layout(seed: Int) -> Layout {
  var rng = random.new(seed), modules = List<Module>()
  for _ in 0..rng.between(2, 10) {
    modules.push(with_tracks(draws.one_of(edit rng, track_plans)))
  }

  var layout = layout_of(modules, "")
  if rng.chance(0.5) {
    layout.merge([:place(Place { module: "1", at: at(0, 0, 0) })], layout.revision)
  }

  for _ in 0..rng.between(1, 24) {
    drawn = draws.joint(edit rng, layout.plan.railway) else break
    for made in [drawn, Joint { ..drawn, insulated: true }] {
      var next = copy layout
      next.merge([:connect(made)], layout.revision)
      if has_reversing_loop(next) { continue }
      layout = next
      break
    }
  }

  layout
}

type Wire = (Text, Text)

// Two ends face each other, along a track or across a joint.
fn rails_between(a: End, b: End) -> List<Wire> {
  [("{a} left", "{b} right"), ("{a} right", "{b} left")]
}

// All the metal of a club that has only the list and its modules. One supply feeds every district,
// and those in `swapped` get it through a reverser that has switched over.
fn wires_of(assembly: Assembly, layout: Layout, swapped: [Int]) -> List<Wire> {
  var wires = List<Wire>()
  for Step { module, joints, feeds, .. } in assembly.steps {
    for Track {
      from,
      to,
      has_reverser,
      length_mm: _,
    } in layout.plan.railway.modules[module].tracks {
      if not has_reverser {
        wires += rails_between(End { module, end: from }, End { module, end: to })
      }
    }

    for made in joints {
      if not made.insulated { wires += rails_between(made.from, made.to) }
    }

    for label, feed in feeds {
      fed = End { module, end: label }
      (left, right) = if feed.left_rail_positive != swapped.has(feed.district) {
        ("+", "-")
      } else {
        ("-", "+")
      }

      wires += [("{fed} left", left), ("{fed} right", right)]
    }
  }

  wires
}

fn shorts(wires: [Wire]) -> Bool {
  var live = Set<Text>.of(["+"]), known = 0
  while known < live.size {
    known = live.size
    for (a, b) in wires {
      if live.has(a) != live.has(b) { live.extend([a, b]) }
    }
  }

  live.has("-")
}

// Every way in which these reversers can be set.
fn settings_of(reversers: [Int]) -> List<List<Int>> {
  var settings: List<List<Int>> = [[]]
  for district in reversers { settings += settings.map(swapped => swapped + [district]) }
  settings
}

fn Assembly.district_at(self, fed: End) -> Int {
  step = @steps.first_where(each => each.module == fed.module) else panic("it's in the hall")
  step.feeds[fed.end].district
}

fn Assembly.gaps(self) -> List<Joint> {
  @steps.flat_map(step => step.joints.filter(made => made.insulated))
}

// `touching` is any metal that the list doesn't mention.
fn expect_no_short(layout: Layout, touching: [Wire] = []) {
  assembly = assembly_of(layout)
  for swapped in settings_of(assembly.reversing_districts) {
    expect not shorts(wires_of(assembly, layout, swapped) + touching)

    // However the last train left the reversers, only those beside this one's gap can switch.
    for Joint { from, to, .. } in assembly.gaps() {
      beside = [assembly.district_at(from), assembly.district_at(to)]
      others = swapped.filter(district => not beside.has(district))
      expect settings_of(assembly.reversing_districts.filter(district => beside.has(district)))
        .any(switched => {
          wires = wires_of(assembly, layout, others + switched) + touching
          not shorts(wires + rails_between(from, to))
        })
    }
  }
}

test "a club that wires the list has no short, with or without a train on a gap" (seed: Int) {
  set_time_limit(120s)
  expect_no_short(drawn_layout(seed))
}

test "each district is cut off from the rest, and reversers are listed only if the gaps need some" (
  seed: Int,
) {
  layout = drawn_layout(seed)
  assembly = assembly_of(layout)
  for district in Set.of(
    assembly.steps.flat_map(step => step.feeds.map((_, feed) => feed.district))
  ) {
    expect not shorts(wires_of(assembly, layout, [district]))
  }

  var bridged = copy layout
  for Joint { from, to, .. } in assembly.gaps() {
    bridged.merge([:insulate(edits.Insulate { from, to, insulated: false })], bridged.revision)
  }

  expect assembly.reversing_districts.is_empty() == not has_reversing_loop(bridged)
}

test "the list has each module, joint and open end once, in an order that can be built" (
  seed: Int,
) {
  layout = drawn_layout(seed)
  (assembly, railway) = (assembly_of(layout), layout.plan.railway)
  var standing = List<Text>(), ends = List<End>(), listed = copy assembly.open_ends
  for step in assembly.steps {
    expect at(step.at.x, step.at.y, step.at.heading) == spot(layout.plan, step.module)
    expect step.feeds.keys() == railway.modules[step.module].ends.keys()
    ends += step.feeds.map((label, _) => End { module: step.module, end: label })

    // Only a section's first module has nothing to be joined to.
    section = draws.section_of(railway.joints, step.module)
    expect step.joints.any(made => standing.has(made.to.module))
      == standing.any(id => section.has(id))
    standing.push(step.module)
    for made in step.joints {
      expect made.from.module == step.module and standing.has(made.to.module)
      expect railway.joints.has(made)
        or railway.joints.has(Joint { ..made, from: made.to, to: made.from })
      listed += [made.from, made.to]
    }
  }

  expect listed.size == ends.size and Set.of(listed) == Set.of(ends)
  expect assembly.open_ends.all(open => railway.joint_at(open) is none)
  expect assembly.spare_modules.all(id => spot(layout.plan, id) is none)
  expect (standing + assembly.spare_modules).sorted() == railway.modules.keys()
}

// ## Ends that meet without a joint

// Where the ends of a square tile are, counterclockwise from the x axis.
const tile_ends = ["a", "b", "c", "d"]

fn tile(tracks: Str) -> Module {
  places = [at(500, 0, 0), at(0, 500, 90), at(-500, 0, 180), at(0, -500, 270)]
  ends = Map.of_pairs(List.filled_by(4, i => (modules.Label(tile_ends[i]), places[i])))
  Module { ..with_tracks(tracks), outline: samples.rectangle(-500, -500, 500, 500), ends }
}

// Two rows of three tiles, each facing any way, and the joints that would fit between them.
fn drawn_tiles(edit rng: random.Rng) -> (Layout, List<Joint>) {
  plans = ["a-c b-d", "a-b c-d", "a-c b-d a-b", "a-b c-d a-c", "a-b c-d b~c"]
  var layout = layout_of(List.filled_by(6, _ => tile(draws.one_of(edit rng, plans))), "")
  turns = List.filled_by(6, _ => rng.below(4))
  var fitting = List<Joint>()
  for id, turn in turns {
    place = at(id % 3 * 1000, id / 3 * 1000, modules.Degrees.units(turn * 90_000))
    layout.merge([:place(Place { module: "{id}", at: place })], layout.revision)
    for side, next in [id + 1, id + 3] {
      if next >= 6 or (side == 0 and next == 3) { continue }
      (from, to) = ((side - turn).floor_mod(4), (side + 2 - turns[next]).floor_mod(4))
      fitting.push(joint("{id}.{tile_ends[from]}-{next}.{tile_ends[to]}"))
    }
  }

  (layout, fitting)
}

test "rails that meet pass power, whether or not a planner has joined them" (seed: Int) {
  set_time_limit(120s)
  var rng = random.new(seed)
  (tiles, fitting) = drawn_tiles(edit rng)
  made =
    fitting.filter(_ => rng.chance(0.7)).map(each => Joint { ..each, insulated: rng.chance(0.5) })
  left_out = fitting.filter(each => not made.any(other => other.from == each.from))
  var layout = copy tiles
  layout.merge(made.map(each => edits.Edit.connect(each)), layout.revision)
  var as_built = copy layout
  as_built.merge(left_out.map(each => edits.Edit.connect(each)), layout.revision)

  expect has_reversing_loop(layout) == has_reversing_loop(as_built)
  if not has_reversing_loop(layout) {
    expect_no_short(layout, left_out.flat_map(each => rails_between(each.from, each.to)))
  }
}

// ## Reversers that face each other

// The joints of a balloon whose fork is module 7. It's insulated at both ends of its loop.
const second_balloon = "8.a|7.b 9.a-8.b 10.a-9.b 11.a-10.b 12.a-11.b 13.a-12.b 13.b|7.c"

// Two balloons, whose forks 0 and 7 stand back to back. The first is insulated at these joints.
fn dogbone(gaps: Str, train_mm: TrainLength = 0) -> Assembly {
  first = samples.balloon_with_gaps(gaps)
  balloon = samples.open_balloon(straight())
  assembly_of(
    with_train(layout_of(balloon + balloon, "{first} 7.a-0.a {second_balloon}"), train_mm)
  )
}

test "a dogbone with loops of two sizes gets reversers on its main line, or else on both loops" {
  assembly = dogbone("2.a|1.b 5.a|4.b")
  line = assembly.district_at(end("0.a"))
  loops = [assembly.district_at(end("3.a")), assembly.district_at(end("10.a"))]
  named = Set.of(assembly.reversing_districts)
  expect assembly.problems.is_empty()
  expect named == Set.of([line]) or named == Set.of(loops)
  expect assembly.facing_reversers.is_empty()
}

test "a dogbone with two large loops gets one reverser, on its main line" {
  assembly = dogbone("1.a|0.b 6.b|0.c")
  expect assembly.reversing_districts == [assembly.district_at(end("0.a"))]
  expect assembly.facing_reversers.is_empty()
}

test "three districts that all reverse against each other have one pair of facing reversers" {
  junction = Module {
    ..straight(),
    ends: Map.of_pairs([
      ("a", at(0, 0, 180)),
      ("b", at(1000, 0, 0)),
      ("c", at(0, 100, 180)),
      ("d", at(1000, 100, 0)),
    ]),
    tracks: with_tracks("a-b a-c a-d").tracks,
  }

  layout = layout_of(List.filled(3, junction), "1.a|0.b 1.c|0.d 2.a|1.b 2.c|1.d 0.a|2.b 0.c|2.d")
  assembly = assembly_of(layout)
  expect assembly.problems is [:loop_does_not_meet(_), :loop_does_not_meet(_)]
  named = assembly.steps
    .filter(step => assembly.reversing_districts.has(step.feeds["a"].district))
    .map(step => step.module)
  expect assembly.reversing_districts.size == 2 and assembly.facing_reversers.size == 2
  expect assembly.facing_reversers == layout.plan.railway.joints.filter(
    made => named.has(made.from.module) and named.has(made.to.module)
  )
}

fn with_reverser(module: Module) -> Module {
  Module { ..module, tracks: with_tracks("a~b").tracks }
}

test "a balloon's reverser goes on its loop, if its fork would face a module's own" {
  (train, lead_in) = (each(0, 3000), each("7.b-0.a", "7.b|0.a"))
  parts = samples.open_balloon(straight()) + [with_reverser(straight(3000))]
  layout = layout_of(parts, "{samples.balloon_with_gaps("1.a|0.b 6.b|0.c")} {lead_in}")
  assembly = assembly_of(with_train(layout, train))
  expect assembly.reversing_districts == [assembly.district_at(end("1.a"))]
  expect assembly.facing_reversers.is_empty() and assembly.max_train_mm == 7042
}

test "a module's own reverser faces the partner end's district, and not the one at its own end" {
  (first, named) =
    each((straight(800), "0.a"), (with_spur(straight(800), has_reverser: true), "1.a"))
  var parts = samples.open_balloon(straight())
  parts[1] = first
  var layout = layout_of(parts, samples.balloon_with_gaps("1.a|0.b 6.b|0.c"))
  assembly = assembly_of(layout)
  expect assembly.reversing_districts == assembly.districts_at(named)
  expect assembly.facing_reversers.is_empty()
  expect layout.mark_ready(layout.revision) succeeds
}

// A straight with a branch from a to c, which is on its right side.
fn branching_straight() -> Module {
  var ends = straight().ends
  ends["c"] = at(500, -200, 270)
  Module { ..straight(), ends, tracks: with_tracks("a-b a-c").tracks }
}

test "one facing joint that can't be avoided brings back another, and both are listed" {
  // Module 14 lies between the two forks, and 15 is spare or on the first loop's branch.
  (branch, named, listed) = each(("", "1.a 8.a", ""), ("15.a-3.c", "0.a 7.a", "14.b-0.a 7.a-14.a"))
  balloon = samples.open_balloon(straight())
  var parts = balloon + balloon + List.filled(2, with_reverser(straight(3000)))
  parts[3] = branching_straight()
  first = samples.balloon_with_gaps("1.a|0.b 6.b|0.c")
  var layout = layout_of(parts, "{first} 14.b-0.a 7.a-14.a {second_balloon} {branch}")
  layout.describe(layout.name, samples.wide_hall(), 0)
  layout.merge([:place(Place { module: "0", at: at(20_000, 9000, 0) })], layout.revision)

  assembly = assembly_of(layout)
  expect assembly.reversing_districts == assembly.districts_at(named)
  expect assembly.facing_reversers == listed.words().map(text => joint(text))
  expect layout.mark_ready(layout.revision) succeeds
}

test "where either district would face a module's own reverser, the list warns of it" {
  var parts = samples.open_balloon(straight()) + List.filled(2, with_reverser(straight(3000)))
  parts[3] = branching_straight()
  joints = "{samples.balloon_with_gaps("1.a|0.b 6.b|0.c")} 7.b-0.a 8.a-3.c"
  assembly = assembly_of(layout_of(parts, joints))
  expect assembly.reversing_districts == [assembly.district_at(end("0.a"))]
  expect assembly.facing_reversers == [joint("7.b-0.a")] and assembly.problems.is_empty()
}

test "the list warns of two modules' own reversers that face each other" {
  var parts = samples.open_balloon(with_reverser(straight()))
  parts[5] = with_reverser(parts[5])
  assembly = assembly_of(layout_of(parts, samples.balloon_with_gaps("")))
  expect assembly.reversing_districts.is_empty() and assembly.problems.is_empty()
  expect assembly.facing_reversers == [joint("6.a-5.b")]
}

// Junctions that are joined at random, mostly across gaps, so there are many ways to place
// reversers.
fn drawn_junctions(seed: Int, has_own_reversers: Bool) -> Layout {
  var rng = random.new(seed), plans: List<Str> = ["a-b", "a-b a-c", "a-b a-c a-d", "a-b a-d c-b"]
  if has_own_reversers {
    plans += rng.sample(
      ["a~b", "a~b a~b", "a-b a-c b~c", "a-b b~b", "a-b a-c d~stop", "a-b a~b"],
      2,
    )
  }

  count = rng.between(3, 8)
  var layout = layout_of(List.filled_by(count, _ => with_tracks(draws.one_of(edit rng, plans))), "")
  for _ in 0..rng.between(count, 2 * count) {
    made = draws.joint(edit rng, layout.plan.railway) else break
    layout.merge([:connect(Joint { ..made, insulated: rng.chance(0.9) })], layout.revision)
  }

  layout
}

// A joint in the hall between two districts, going by the list's feeds.
type Border { joint: Joint, sides: [Int; 2], has_opposite_rails: Bool }

fn borders_of(layout: Layout, assembly: Assembly) -> List<Border> {
  feeds = Map.of(assembly.steps, step => (step.module, step.feeds))
  layout.plan.railway.joints.filter_map(made => {
    from = (try feeds.get(made.from.module))[made.from.end]
    to = feeds[made.to.module][made.to.end]
    if from.district == to.district { return none }
    right_rail_positive = not to.left_rail_positive
    Border {
      joint: made,
      sides: [from.district, to.district],
      has_opposite_rails: from.left_rail_positive != right_rail_positive,
    }
  })
}

fn facing(borders: [Border], named: [Int]) -> List<Joint> {
  borders.filter(border => border.sides.all(side => named.has(side))).map(border => border.joint)
}

// A track is known by its module and its number.
type Reverser = district(Int) | track(Text, Int)

fn reversers_at(fed: End, layout: Layout, assembly: Assembly, named: [Int]) -> List<Reverser> {
  district = assembly.district_at(fed)
  var found: List<Reverser> = if named.has(district) { [:district(district)] } else { [] }
  for number, track in layout.plan.railway.modules[fed.module].tracks {
    if track.has_reverser and [track.from, track.to].has(fed.end) {
      found.push(:track(fed.module, number))
    }
  }

  found
}

// Two different reversers, one on each side of a joint in the hall.
data Facing { joint: Joint, sides: [Reverser; 2] }

fn facing_pairs(layout: Layout, assembly: Assembly, named: [Int]) -> List<Facing> {
  var pairs = List<Facing>()
  for made in layout.plan.railway.joints {
    if assembly.spare_modules.has(made.from.module) { continue }
    for one in reversers_at(made.from, layout, assembly, named) {
      for other in reversers_at(made.to, layout, assembly, named) {
        if one != other { pairs.push(Facing { joint: made, sides: [one, other] }) }
      }
    }
  }

  pairs
}

// None of these districts would face a reverser of either kind.
fn are_clear(layout: Layout, assembly: Assembly, named: [Int]) -> Bool {
  facing_pairs(layout, assembly, named).all(pair => pair.sides.all(side => side is :track(_, _)))
}

// The list warns of just the joints where reversers face. A named district faces another, or faces
// any reverser at all, only if one would in every choice from `roomy`.
fn expect_no_needless_facing(layout: Layout, assembly: Assembly, roomy: [Int]) {
  (borders, named) = (borders_of(layout, assembly), assembly.reversing_districts)
  joints = facing_pairs(layout, assembly, named).map(pair => pair.joint)
  expect assembly.facing_reversers == Set.of(joints).keys()

  apart = settings_of(roomy)
    .filter(choice => is_a_choice(borders, choice) and facing(borders, choice).is_empty())
  expect facing(borders, named).is_empty() == not apart.is_empty()
  expect are_clear(layout, assembly, named)
    == apart.any(choice => are_clear(layout, assembly, choice))
}

fn is_a_choice(borders: [Border], named: [Int]) -> Bool {
  reversing = borders.filter(border => border.has_opposite_rails)
  reversing.all(border => border.sides.any(side => named.has(side)))
    and named.all(district => reversing.any(border => border.sides.has(district)))
}

// At each joint in turn that still needs a reverser, the side with fewer ends, or else `to`.
fn by_fewer_ends(borders: [Border], assembly: Assembly) -> List<Int> {
  ends = assembly.steps.flat_map(step => step.feeds.map((_, feed) => feed.district))
  var named = List<Int>()
  for Border { sides, has_opposite_rails, .. } in borders {
    if has_opposite_rails and not sides.any(side => named.has(side)) {
      named.push(sides.reversed().sorted_by(side => ends.count(district => district == side))[0])
    }
  }

  named
}

test "reversers face each other only if they would in every choice" (
  seed: Int,
  has_own_reversers: Bool,
) {
  set_time_limit(120s)
  layout = drawn_junctions(seed, has_own_reversers)
  assembly = assembly_of(layout)
  (borders, named) = (borders_of(layout, assembly), assembly.reversing_districts)
  expect is_a_choice(borders, named) and Set.of(named).size == named.size
  expect_no_needless_facing(
    layout,
    assembly,
    Set.of(borders.flat_map(border => border.sides)).keys(),
  )

  // Only a better choice displaces the usual one.
  usual = by_fewer_ends(borders, assembly)
  expect named == usual
    or (facing(borders, named).is_empty() and not facing(borders, usual).is_empty())
    or (are_clear(layout, assembly, named) and not are_clear(layout, assembly, usual))
}

// ## Reversers for a long train

fn Assembly.feeds(self) -> Map<End, Feed> {
  Map.of_pairs(
    @steps.flat_map(
      step => step.feeds.map((label, feed) => (End { module: step.module, end: label }, feed))
    )
  )
}

fn Assembly.districts(self) -> Map<End, Int> {
  Map.of_pairs(@feeds().map((fed, feed) => (fed, feed.district)))
}

test "a dogbone's reversers go on its loops while they hold the train and its main line doesn't" {
  (train, named) = each((2400, "0.a"), (2401, "3.a 10.a"), (7042, "3.a 10.a"), (7043, "0.a"))
  assembly = dogbone("1.a|0.b 6.b|0.c", train)
  expect assembly.max_train_mm == 7042 and assembly.feeds() == dogbone("1.a|0.b 6.b|0.c").feeds()
  expect assembly.reversing_districts == assembly.districts_at(named)
  expect assembly.facing_reversers.is_empty()
  expect assembly.problems.is_empty() == (train < 7043)
  expect assembly.problems.all(problem => problem is :train_too_long(_))
}

fn opposite_rails_in(layout: Layout) -> List<Joint> {
  borders_of(layout, assembly_of(layout))
    .filter(border => border.has_opposite_rails)
    .map(border => border.joint)
}

test "opposite rails that would meet between two cramped districts meet elsewhere" {
  joints = "1.a-0.b 2.a|1.b 4.a|3.b 5.a|4.b 6.a-5.b 6.b-0.c 3.a|2.b"
  layout = layout_of(samples.open_balloon(straight()), joints)
  usual = assembly_of(layout)
  expect opposite_rails_in(layout) == [joint("3.a|2.b")]
  expect usual.reversing_districts == [usual.district_at(end("2.a"))]

  long = assembly_of(with_train(layout, 3000))
  expect long.problems.is_empty() and long.max_train_mm == 3828
  expect long.reversing_districts == [long.district_at(end("0.a"))]
  reversing = opposite_rails_in(with_train(layout, 3000))
  expect reversing == [joint("2.a|1.b")] or reversing == [joint("5.a|4.b")]
}

test "of three districts that all reverse against each other, a cramped one is left out" {
  cramped = each(0..3)
  junction = with_tracks("a-b a-c a-d")
  tracks = junction.tracks.map(track => Track { ..track, length_mm: 3000 })
  var junctions = List.filled(3, Module { ..junction, tracks })
  junctions[cramped].tracks[0].length_mm = 2999
  layout = layout_of(junctions, "1.a|0.b 1.c|0.d 2.a|1.b 2.c|1.d 0.a|2.b 0.c|2.d")
  assembly = assembly_of(with_train(layout, 3000))
  expect assembly.reversing_districts.size == 2 and assembly.facing_reversers.size == 2
  expect not assembly.reversing_districts.has(assembly.district_at(end("{cramped}.a")))
}

test "no cramped district is named, and feeds and reversers change only if they must" (seed: Int) {
  set_time_limit(120s)
  var rng = random.new(seed)
  layout = draws.short_junctions(edit rng)
  usual = assembly_of(layout)
  (districts, limit) = (usual.districts(), min(usual.max_train_mm, 30))
  for train in [rng.between(0, limit), limit, limit + 1] {
    assembly = assembly_of(with_train(layout, train))
    (borders, named) = (borders_of(layout, assembly), assembly.reversing_districts)
    sides = Set.of(borders.flat_map(border => border.sides)).keys()
    roomy =
      sides.filter(side => not train_model.is_cramped(layout.plan.railway, districts, side, train))
    if train > usual.max_train_mm or usual.reversing_districts.all(side => roomy.has(side)) {
      expect assembly.steps == usual.steps and named == usual.reversing_districts
      expect assembly.facing_reversers == usual.facing_reversers
      continue
    }

    expect assembly.districts() == districts
    expect assembly.feeds() == usual.feeds() or borders_of(layout, usual).any(border => {
      border.has_opposite_rails and not border.sides.any(side => roomy.has(side))
    })

    expect is_a_choice(borders, named) and Set.of(named).size == named.size
    expect named.all(side => roomy.has(side))
    expect_no_needless_facing(layout, assembly, roomy)
  }
}

// A train that's over the joints with these numbers, and reaches `left_mm` beyond the end `entry`.
data Stand { joints: List<Int>, entry: End, left_mm: Int }

// Each set of joints that one train can bridge. It never spans a track that has its own reverser,
// so such a track can always be set to match.
fn joints_under_trains(layout: Layout) -> Set<List<Int>> {
  railway = layout.plan.railway
  var starts = List<Stand>()
  for number, made in railway.joints {
    for entry in [made.from, made.to] {
      starts.push(Stand { joints: [number], entry, left_mm: layout.longest_train_mm })
    }
  }

  stands = graph.reachable(
    starts,
    stand => train_model.legs_from(railway, stand.entry).filter_map(((exit, length)) => {
      if length >= stand.left_mm { return none }
      number = try railway.joints.find_where(made => made.has(exit))
      Stand {
        joints: Set.of(stand.joints + [number]).keys().sorted(),
        entry: railway.joints[number].partner_of(exit),
        left_mm: stand.left_mm - length,
      }
    }),
  )

  Set.of(stands.map(stand => stand.joints))
}

test "wherever the longest train that fits stands, the reversers can be set to avoid a short" (
  seed: Int,
) {
  set_time_limit(120s)
  var rng = random.new(seed)
  drawn = draws.short_junctions(edit rng)
  if has_reversing_loop(drawn) { return }
  layout = with_train(drawn, min(assembly_of(drawn).max_train_mm, 30))
  assembly = assembly_of(layout)
  wirings =
    settings_of(assembly.reversing_districts).map(swapped => wires_of(assembly, layout, swapped))
  for numbers in joints_under_trains(layout) {
    bridged = numbers
      .map(number => layout.plan.railway.joints[number])
      .flat_map(made => rails_between(made.from, made.to))
    expect wirings.any(wires => not shorts(wires + bridged))
  }
}
