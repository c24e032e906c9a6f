// These tests read the choice of reversers from the assembly list. Their model of borders and of
// facing is their own, and calls nothing in src/reversers.stet.
import random
import ./assembly { Assembly }
import ./draws
import ./layout { Layout }
import ./modules { Module, Track }
import ./rail_model { rails_between, settings_of, shorts, wires_of }
import ./sample_edits { place }
import ./samples {
  assembly_of, at, district_at, end, has_reversing_loop, joint, layout_of, straight,
  turnout_balloon, turnout_balloon_joints, with_tracks, with_train,
}
import ./train_model

// The districts of these ends.
fn Assembly.districts_at(self, names: Str) -> List<Int> {
  names.words().map(name => district_at(self, end(name)))
}

// ## Which side gets the reverser

test "the reverser goes on the short stretch between a balloon's gaps" {
  joints = turnout_balloon_joints.replace("-2.a", "|2.a").replace("-4.a", "|4.a")
  assembly = assembly_of(layout_of(turnout_balloon(), joints))
  reversed =
    assembly.steps.filter(step => assembly.reversing_districts.has(step.feeds["a"].district))
  expect reversed.map(step => step.module) == ["2", "3"]
  expect assembly.open_ends == [end("0.a")]
}

test "no reverser is offered for a loop that still lacks a gap" {
  joints = turnout_balloon_joints.replace("-2.a", each("-2.a", "|2.a"))
  expect assembly_of(layout_of(turnout_balloon(), joints)).reversing_districts.is_empty()
}

// This straight also has a track from its end a to a buffer stop.
fn with_spur(module: Module, has_reverser: Bool = false) -> Module {
  spur = Track { from: "a", to: "p", has_reverser }
  Module { ..module, buffers: ["p"], tracks: module.tracks + [spur] }
}

test "a buffer stop counts as an end when the reverser goes to the side with fewer" {
  (last, named) = each((straight(), "2.a"), (with_spur(straight()), "1.a"))
  assembly = assembly_of(layout_of([samples.fork(), straight(), last], "1.a|0.b 2.a|0.c 1.b|2.b"))
  expect assembly.reversing_districts == assembly.districts_at(named)
}

// ## Reversers that face each other

// The joints of a balloon whose fork is module 7. It's insulated at both ends of its loop.
const second_balloon = "8.a|7.b 9.a-8.b 10.a-9.b 11.a-10.b 12.a-11.b 13.a-12.b 13.b|7.c"

// Two balloons, whose forks 0 and 7 stand back to back. The first is insulated at these joints.
fn dogbone(gaps: Str, train_mm: TrainLength = 0) -> Assembly {
  first = samples.fork_balloon_joints(gaps)
  balloon = samples.fork_balloon()
  assembly_of(
    with_train(layout_of(balloon + balloon, "{first} 7.a-0.a {second_balloon}"), train_mm)
  )
}

test "a dogbone with loops of two sizes gets reversers on its main line, or else on both loops" {
  assembly = dogbone("2.a|1.b 5.a|4.b")
  line = district_at(assembly, end("0.a"))
  loops = assembly.districts_at("3.a 10.a")
  named = Set.of(assembly.reversing_districts)
  expect assembly.problems.is_empty()
  expect named == Set.of([line]) or named == Set.of(loops)
  expect assembly.facing_reversers.is_empty()
}

test "a dogbone with two large loops gets one reverser, on its main line" {
  assembly = dogbone("1.a|0.b 6.b|0.c")
  expect assembly.reversing_districts == assembly.districts_at("0.a")
  expect assembly.facing_reversers.is_empty()
}

test "three districts that all reverse against each other have one pair of facing reversers" {
  junction = Module {
    ..straight(),
    ends: Map.of_pairs([
      ("a", at(0, 0, 180)),
      ("b", at(1000, 0, 0)),
      ("c", at(0, 100, 180)),
      ("d", at(1000, 100, 0)),
    ]),
    tracks: with_tracks("a-b a-c a-d").tracks,
  }

  layout = layout_of(List.filled(3, junction), "1.a|0.b 1.c|0.d 2.a|1.b 2.c|1.d 0.a|2.b 0.c|2.d")
  assembly = assembly_of(layout)
  expect assembly.problems is [:loop_does_not_meet(_), :loop_does_not_meet(_)]
  named = assembly.steps
    .filter(step => assembly.reversing_districts.has(step.feeds["a"].district))
    .map(step => step.module)
  expect assembly.reversing_districts.size == 2 and assembly.facing_reversers.size == 2
  expect assembly.facing_reversers == layout.plan.railway.joints.filter(
    made => named.has(made.from.module) and named.has(made.to.module)
  )
}

fn with_reverser(module: Module) -> Module {
  Module { ..module, tracks: with_tracks("a~b").tracks }
}

test "a balloon's reverser goes on its loop, if its fork would face a module's own" {
  (train, lead_in) = (each(0, 3000), each("7.b-0.a", "7.b|0.a"))
  parts = samples.fork_balloon() + [with_reverser(straight(3000))]
  layout = layout_of(parts, "{samples.fork_balloon_joints("1.a|0.b 6.b|0.c")} {lead_in}")
  assembly = assembly_of(with_train(layout, train))
  expect assembly.reversing_districts == assembly.districts_at("1.a")
  expect assembly.facing_reversers.is_empty() and assembly.max_train_mm == 7042
}

test "a module's own reverser faces the partner end's district, and not the one at its own end" {
  (first, named) =
    each((straight(800), "0.a"), (with_spur(straight(800), has_reverser: true), "1.a"))
  var parts = samples.fork_balloon()
  parts[1] = first
  var layout = layout_of(parts, samples.fork_balloon_joints("1.a|0.b 6.b|0.c"))
  assembly = assembly_of(layout)
  expect assembly.reversing_districts == assembly.districts_at(named)
  expect assembly.facing_reversers.is_empty()
  expect layout.mark_ready(layout.revision) succeeds
}

// A straight with a branch from a to c, which is on its right side.
fn branching_straight() -> Module {
  var ends = straight().ends
  ends["c"] = at(500, -200, 270)
  Module { ..straight(), ends, tracks: with_tracks("a-b a-c").tracks }
}

test "one facing joint that can't be avoided brings back another, and both are listed" {
  // Module 14 lies between the two forks, and 15 is spare or on the first loop's branch.
  (branch, named, listed) = each(("", "1.a 8.a", ""), ("15.a-3.c", "0.a 7.a", "14.b-0.a 7.a-14.a"))
  balloon = samples.fork_balloon()
  var parts = balloon + balloon + List.filled(2, with_reverser(straight(3000)))
  parts[3] = branching_straight()
  first = samples.fork_balloon_joints("1.a|0.b 6.b|0.c")
  var layout = layout_of(parts, "{first} 14.b-0.a 7.a-14.a {second_balloon} {branch}")
  layout.describe(layout.name, samples.wide_hall(), 0)
  layout.merge([place("0", 20_000, 9000)], layout.revision)

  assembly = assembly_of(layout)
  expect assembly.reversing_districts == assembly.districts_at(named)
  expect assembly.facing_reversers == listed.words().map(text => joint(text))
  expect layout.mark_ready(layout.revision) succeeds
}

test "where either district would face a module's own reverser, the list warns of it" {
  var parts = samples.fork_balloon() + List.filled(2, with_reverser(straight(3000)))
  parts[3] = branching_straight()
  joints = "{samples.fork_balloon_joints("1.a|0.b 6.b|0.c")} 7.b-0.a 8.a-3.c"
  assembly = assembly_of(layout_of(parts, joints))
  expect assembly.reversing_districts == assembly.districts_at("0.a")
  expect assembly.facing_reversers == [joint("7.b-0.a")] and assembly.problems.is_empty()
}

test "the list warns of two modules' own reversers that face each other" {
  var parts = samples.fork_balloon(with_reverser(straight()))
  parts[5] = with_reverser(parts[5])
  assembly = assembly_of(layout_of(parts, samples.fork_balloon_joints("")))
  expect assembly.reversing_districts.is_empty() and assembly.problems.is_empty()
  expect assembly.facing_reversers == [joint("6.a-5.b")]
}

// ## Drawn layouts, against every possible choice

// Junctions that are joined at random, mostly across gaps, so there are many ways to place
// reversers.
fn drawn_junctions(seed: Int, has_own_reversers: Bool) -> Layout {
  var rng = random.new(seed), plans: List<Str> = ["a-b", "a-b a-c", "a-b a-c a-d", "a-b a-d c-b"]
  if has_own_reversers {
    plans += rng.sample(
      ["a~b", "a~b a~b", "a-b a-c b~c", "a-b b~b", "a-b a-c d~stop", "a-b a~b"],
      2,
    )
  }

  count = rng.between(3, 8)
  start = layout_of(List.filled_by(count, _ => with_tracks(draws.one_of(edit rng, plans))), "")
  draws.joined_at_random(edit rng, start, rng.between(count, 2 * count), (dice, layout, drawn) => {
    draws.with_joint(layout, Joint { ..drawn, insulated: dice.chance(0.9) })
  })
}

// A joint in the hall between two districts, going by the list's feeds.
type ListedBorder { joint: Joint, sides: [Int; 2], has_opposite_rails: Bool }

fn borders_of(layout: Layout, assembly: Assembly) -> List<ListedBorder> {
  feeds = Map.of(assembly.steps, step => (step.module, step.feeds))
  layout.plan.railway.joints.filter_map(made => {
    from = (try feeds.get(made.from.module))[made.from.end]
    to = feeds[made.to.module][made.to.end]
    if from.district == to.district { return none }
    right_rail_positive = not to.left_rail_positive
    ListedBorder {
      joint: made,
      sides: [from.district, to.district],
      has_opposite_rails: from.left_rail_positive != right_rail_positive,
    }
  })
}

fn facing(borders: [ListedBorder], named: [Int]) -> List<Joint> {
  borders.filter(border => border.sides.all(side => named.has(side))).map(border => border.joint)
}

// A track is known by its module and its number.
type Reverser = district(Int) | track(Text, Int)

fn reversers_at(fed: End, layout: Layout, assembly: Assembly, named: [Int]) -> List<Reverser> {
  district = district_at(assembly, fed)
  var found: List<Reverser> = if named.has(district) { [:district(district)] } else { [] }
  for number, track in layout.plan.railway.modules[fed.module].tracks {
    if track.has_reverser and [track.from, track.to].has(fed.end) {
      found.push(:track(fed.module, number))
    }
  }

  found
}

// Two different reversers, one on each side of a joint in the hall.
data Facing { joint: Joint, sides: [Reverser; 2] }

fn facing_pairs(layout: Layout, assembly: Assembly, named: [Int]) -> List<Facing> {
  var pairs = List<Facing>()
  for made in layout.plan.railway.joints {
    if assembly.spare_modules.has(made.from.module) { continue }
    for one in reversers_at(made.from, layout, assembly, named) {
      for other in reversers_at(made.to, layout, assembly, named) {
        if one != other { pairs.push(Facing { joint: made, sides: [one, other] }) }
      }
    }
  }

  pairs
}

// None of these districts would face a reverser of either kind.
fn are_clear(layout: Layout, assembly: Assembly, named: [Int]) -> Bool {
  facing_pairs(layout, assembly, named).all(pair => pair.sides.all(side => side is :track(_, _)))
}

// The list warns of just the joints where reversers face. A named district faces another, or faces
// any reverser at all, only if one would in every choice from `roomy`.
fn expect_no_needless_facing(layout: Layout, assembly: Assembly, roomy: [Int]) {
  (borders, named) = (borders_of(layout, assembly), assembly.reversing_districts)
  joints = facing_pairs(layout, assembly, named).map(pair => pair.joint)
  expect assembly.facing_reversers == Set.of(joints).keys()

  apart = settings_of(roomy)
    .filter(choice => is_a_choice(borders, choice) and facing(borders, choice).is_empty())
  expect facing(borders, named).is_empty() == not apart.is_empty()
  expect are_clear(layout, assembly, named)
    == apart.any(choice => are_clear(layout, assembly, choice))
}

fn is_a_choice(borders: [ListedBorder], named: [Int]) -> Bool {
  reversing = borders.filter(border => border.has_opposite_rails)
  reversing.all(border => border.sides.any(side => named.has(side)))
    and named.all(district => reversing.any(border => border.sides.has(district)))
}

// At each joint in turn that still needs a reverser, the side with fewer ends, or else `to`.
fn by_fewer_ends(borders: [ListedBorder], assembly: Assembly) -> List<Int> {
  ends = assembly.steps.flat_map(step => step.feeds.map((_, feed) => feed.district))
  var named = List<Int>()
  for ListedBorder { sides, has_opposite_rails, .. } in borders {
    if has_opposite_rails and not sides.any(side => named.has(side)) {
      named.push(sides.reversed().sorted_by(side => ends.count(district => district == side))[0])
    }
  }

  named
}

test "reversers face each other only if they would in every choice" (
  seed: Int,
  has_own_reversers: Bool,
) {
  set_time_limit(120s)
  layout = drawn_junctions(seed, has_own_reversers)
  assembly = assembly_of(layout)
  (borders, named) = (borders_of(layout, assembly), assembly.reversing_districts)
  expect is_a_choice(borders, named) and Set.of(named).size == named.size
  expect_no_needless_facing(
    layout,
    assembly,
    Set.of(borders.flat_map(border => border.sides)).keys(),
  )

  // Only a better choice displaces the usual one.
  usual = by_fewer_ends(borders, assembly)
  expect named == usual
    or (facing(borders, named).is_empty() and not facing(borders, usual).is_empty())
    or (are_clear(layout, assembly, named) and not are_clear(layout, assembly, usual))
}

// ## Reversers for a long train

fn Assembly.feeds(self) -> Map<End, Feed> {
  Map.of_pairs(
    @steps.flat_map(
      step => step.feeds.map((label, feed) => (End { module: step.module, end: label }, feed))
    )
  )
}

fn Assembly.districts(self) -> Map<End, Int> {
  Map.of_pairs(@feeds().map((fed, feed) => (fed, feed.district)))
}

test "a dogbone's reversers go on its loops while they hold the train and its main line doesn't" {
  (train, named) = each((2400, "0.a"), (2401, "3.a 10.a"), (7042, "3.a 10.a"), (7043, "0.a"))
  assembly = dogbone("1.a|0.b 6.b|0.c", train)
  expect assembly.max_train_mm == 7042 and assembly.feeds() == dogbone("1.a|0.b 6.b|0.c").feeds()
  expect assembly.reversing_districts == assembly.districts_at(named)
  expect assembly.facing_reversers.is_empty()
  expect assembly.problems.is_empty() == (train < 7043)
  expect assembly.problems.all(problem => problem is :train_too_long(_))
}

fn opposite_rails_in(layout: Layout) -> List<Joint> {
  borders_of(layout, assembly_of(layout))
    .filter(border => border.has_opposite_rails)
    .map(border => border.joint)
}

test "opposite rails that would meet between two cramped districts meet elsewhere" {
  joints = "1.a-0.b 2.a|1.b 4.a|3.b 5.a|4.b 6.a-5.b 6.b-0.c 3.a|2.b"
  layout = layout_of(samples.fork_balloon(), joints)
  usual = assembly_of(layout)
  expect opposite_rails_in(layout) == [joint("3.a|2.b")]
  expect usual.reversing_districts == usual.districts_at("2.a")

  long = assembly_of(with_train(layout, 3000))
  expect long.problems.is_empty() and long.max_train_mm == 3828
  expect long.reversing_districts == long.districts_at("0.a")
  reversing = opposite_rails_in(with_train(layout, 3000))
  expect reversing == [joint("2.a|1.b")] or reversing == [joint("5.a|4.b")]
}

test "of three districts that all reverse against each other, a cramped one is left out" {
  cramped = each(0..3)
  junction = with_tracks("a-b a-c a-d")
  tracks = junction.tracks.map(track => Track { ..track, length_mm: 3000 })
  var junctions = List.filled(3, Module { ..junction, tracks })
  junctions[cramped].tracks[0].length_mm = 2999
  layout = layout_of(junctions, "1.a|0.b 1.c|0.d 2.a|1.b 2.c|1.d 0.a|2.b 0.c|2.d")
  assembly = assembly_of(with_train(layout, 3000))
  expect assembly.reversing_districts.size == 2 and assembly.facing_reversers.size == 2
  expect not assembly.reversing_districts.has(district_at(assembly, end("{cramped}.a")))
}

test "no cramped district is named, and feeds and reversers change only if they must" (seed: Int) {
  set_time_limit(120s)
  var rng = random.new(seed)
  layout = draws.short_junctions(edit rng)
  usual = assembly_of(layout)
  (districts, limit) = (usual.districts(), min(usual.max_train_mm, 30))
  for train in [rng.between(0, limit), limit, limit + 1] {
    assembly = assembly_of(with_train(layout, train))
    (borders, named) = (borders_of(layout, assembly), assembly.reversing_districts)
    sides = Set.of(borders.flat_map(border => border.sides)).keys()
    roomy =
      sides.filter(side => not train_model.is_cramped(layout.plan.railway, districts, side, train))
    if train > usual.max_train_mm or usual.reversing_districts.all(side => roomy.has(side)) {
      expect assembly.steps == usual.steps and named == usual.reversing_districts
      expect assembly.facing_reversers == usual.facing_reversers
      continue
    }

    expect assembly.districts() == districts
    expect assembly.feeds() == usual.feeds() or borders_of(layout, usual).any(border => {
      border.has_opposite_rails and not border.sides.any(side => roomy.has(side))
    })

    expect is_a_choice(borders, named) and Set.of(named).size == named.size
    expect named.all(side => roomy.has(side))
    expect_no_needless_facing(layout, assembly, roomy)
  }
}

// A train that's over the joints with these numbers, and reaches `left_mm` beyond the end `entry`.
data Stand { joints: List<Int>, entry: End, left_mm: Int }

// Each set of joints that one train can bridge. It never spans a track that has its own reverser,
// so such a track can always be set to match.
fn joints_under_trains(layout: Layout) -> Set<List<Int>> {
  railway = layout.plan.railway
  var starts = List<Stand>()
  for number, made in railway.joints {
    for entry in [made.from, made.to] {
      starts.push(Stand { joints: [number], entry, left_mm: layout.longest_train_mm })
    }
  }

  stands = graph.reachable(
    starts,
    stand => train_model.legs_from(railway, stand.entry).filter_map(((exit, length)) => {
      if length >= stand.left_mm { return none }
      number = try railway.joints.find_where(made => made.has(exit))
      Stand {
        joints: Set.of(stand.joints + [number]).keys().sorted(),
        entry: railway.joints[number].partner_of(exit),
        left_mm: stand.left_mm - length,
      }
    }),
  )

  Set.of(stands.map(stand => stand.joints))
}

test "wherever the longest train that fits stands, the reversers can be set to avoid a short" (
  seed: Int,
) {
  set_time_limit(120s)
  var rng = random.new(seed)
  drawn = draws.short_junctions(edit rng)
  if has_reversing_loop(drawn) { return }
  layout = with_train(drawn, min(assembly_of(drawn).max_train_mm, 30))
  assembly = assembly_of(layout)
  wirings =
    settings_of(assembly.reversing_districts).map(swapped => wires_of(assembly, layout, swapped))
  for numbers in joints_under_trains(layout) {
    bridged = numbers
      .map(number => layout.plan.railway.joints[number])
      .flat_map(made => rails_between(made.from, made.to))
    expect wirings.any(wires => not shorts(wires + bridged))
  }
}
