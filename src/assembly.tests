import random
import ./draws
import ./edits { Edit, Insulate }
import ./modules { Module }
import ./rail_model { Wire, rails_between, settings_of, shorts, wires_of }
import ./sample_edits { place }
import ./samples {
  assembly_of, at, curve, district_at, has_reversing_loop, joint, layout_of, spot, straight,
  with_tracks,
}

test "each step joins what's already standing, and each joint is made once" {
  assembly = assembly_of(layout_of(List.filled(5, curve()), "2.b-3.a 0.b|1.a 3.b-0.a 1.b|2.a"))
  expect assembly.steps.map(step => step.module) == ["0", "3", "2", "1"]
  expect assembly.steps.map(step => step.joints)
    == [[], [joint("3.b-0.a")], [joint("2.b-3.a")], [joint("1.a|0.b"), joint("1.b|2.a")]]
  expect assembly.spare_modules == ["4"]
  expect assembly.open_ends.is_empty() and assembly.reversing_districts.is_empty()
}

test "a joint between two ends of one module is listed once" {
  expect assembly_of(layout_of([straight()], "0.b-0.a")).steps[0].joints == [joint("0.b-0.a")]
}

// ## Drawn layouts

// A plain line, a turnout, a crossing, a crossover, a wye's tail, a wye and a balloon.
const track_plans = [
  "a-b", "a-b a-c", "a-b c-d", "a-b c-d a-d", "a-stop b-stop", "a-b a-c b~c", "a-b b~b",
]

// A planner makes joints at random. If one is reported as a reversing loop, they insulate it, or
// else take it back. Some sections may be spare, and there may be two in the hall.
fn drawn_layout(seed: Int) -> Layout {
  var rng = random.new(seed), modules = List<Module>()
  for _ in 0..rng.between(2, 10) {
    modules.push(with_tracks(draws.one_of(edit rng, track_plans)))
  }

  start = draws.unjoined_layout(edit rng, modules)
  draws.joined_at_random(edit rng, start, rng.between(1, 24), (_, layout, drawn) => {
    for made in [drawn, Joint { ..drawn, insulated: true }] {
      next = draws.with_joint(layout, made)
      if not has_reversing_loop(next) { return next }
    }

    none
  })
}

fn Assembly.gaps(self) -> List<Joint> {
  @steps.flat_map(step => step.joints.filter(made => made.insulated))
}

// `touching` is any metal that the list doesn't mention.
fn expect_no_short(layout: Layout, touching: [Wire] = []) {
  assembly = assembly_of(layout)
  for swapped in settings_of(assembly.reversing_districts) {
    expect not shorts(wires_of(assembly, layout, swapped) + touching)

    // However the last train left the reversers, only those beside this one's gap can switch.
    for Joint { from, to, .. } in assembly.gaps() {
      beside = [district_at(assembly, from), district_at(assembly, to)]
      others = swapped.filter(district => not beside.has(district))
      expect settings_of(assembly.reversing_districts.filter(district => beside.has(district)))
        .any(switched => {
          wires = wires_of(assembly, layout, others + switched) + touching
          not shorts(wires + rails_between(from, to))
        })
    }
  }
}

test "a club that wires the list has no short, with or without a train on a gap" (seed: Int) {
  set_time_limit(120s)
  expect_no_short(drawn_layout(seed))
}

test "each district is cut off from the rest, and reversers are listed only if the gaps need some" (
  seed: Int,
) {
  layout = drawn_layout(seed)
  assembly = assembly_of(layout)
  for district in Set.of(
    assembly.steps.flat_map(step => step.feeds.map((_, feed) => feed.district))
  ) {
    expect not shorts(wires_of(assembly, layout, [district]))
  }

  var bridged = copy layout
  for Joint { from, to, .. } in assembly.gaps() {
    bridged.merge([:insulate(Insulate { from, to, insulated: false })], bridged.revision)
  }

  expect assembly.reversing_districts.is_empty() == not has_reversing_loop(bridged)
}

test "the list has each module, joint and open end once, in an order that can be built" (
  seed: Int,
) {
  layout = drawn_layout(seed)
  (assembly, railway) = (assembly_of(layout), layout.plan.railway)
  var standing = List<Text>(), ends = List<End>(), listed = copy assembly.open_ends
  for step in assembly.steps {
    expect at(step.at.x, step.at.y, step.at.heading) == spot(layout.plan, step.module)
    expect step.feeds.keys() == railway.modules[step.module].ends.keys()
    ends += step.feeds.map((label, _) => End { module: step.module, end: label })

    // Only a section's first module has nothing to be joined to.
    section = draws.section_of(railway.joints, step.module)
    expect step.joints.any(made => standing.has(made.to.module))
      == standing.any(id => section.has(id))
    standing.push(step.module)
    for made in step.joints {
      expect made.from.module == step.module and standing.has(made.to.module)
      expect railway.joints.has(made)
        or railway.joints.has(Joint { ..made, from: made.to, to: made.from })
      listed += [made.from, made.to]
    }
  }

  expect listed.size == ends.size and Set.of(listed) == Set.of(ends)
  expect assembly.open_ends.all(open => railway.joint_at(open) is none)
  expect assembly.spare_modules.all(id => spot(layout.plan, id) is none)
  expect (standing + assembly.spare_modules).sorted() == railway.modules.keys()
}

// ## Ends that meet without a joint

// Where the ends of a square tile are, counterclockwise from the x axis.
const tile_ends = ["a", "b", "c", "d"]

fn tile(tracks: Str) -> Module {
  places = [at(500, 0, 0), at(0, 500, 90), at(-500, 0, 180), at(0, -500, 270)]
  ends = Map.of_pairs(List.filled_by(4, i => (modules.Label(tile_ends[i]), places[i])))
  Module { ..with_tracks(tracks), outline: samples.rectangle(-500, -500, 500, 500), ends }
}

// Two rows of three tiles, each facing any way, and the joints that would fit between them.
fn drawn_tiles(edit rng: random.Rng) -> (Layout, List<Joint>) {
  plans = ["a-c b-d", "a-b c-d", "a-c b-d a-b", "a-b c-d a-c", "a-b c-d b~c"]
  var layout = layout_of(List.filled_by(6, _ => tile(draws.one_of(edit rng, plans))), "")
  turns = List.filled_by(6, _ => rng.below(4))
  var fitting = List<Joint>()
  for id, turn in turns {
    heading = modules.Degrees.units(turn * 90_000)
    layout.merge([place("{id}", id % 3 * 1000, id / 3 * 1000, heading)], layout.revision)
    for side, next in [id + 1, id + 3] {
      if next >= 6 or (side == 0 and next == 3) { continue }
      (from, to) = ((side - turn).floor_mod(4), (side + 2 - turns[next]).floor_mod(4))
      fitting.push(joint("{id}.{tile_ends[from]}-{next}.{tile_ends[to]}"))
    }
  }

  (layout, fitting)
}

test "rails that meet pass power, whether or not a planner has joined them" (seed: Int) {
  set_time_limit(120s)
  var rng = random.new(seed)
  (tiles, fitting) = drawn_tiles(edit rng)
  made =
    fitting.filter(_ => rng.chance(0.7)).map(each => Joint { ..each, insulated: rng.chance(0.5) })
  left_out = fitting.filter(each => not made.any(other => other.from == each.from))
  var layout = copy tiles
  layout.merge(made.map(each => Edit.connect(each)), layout.revision)
  var as_built = copy layout
  as_built.merge(left_out.map(each => Edit.connect(each)), layout.revision)

  expect has_reversing_loop(layout) == has_reversing_loop(as_built)
  if not has_reversing_loop(layout) {
    expect_no_short(layout, left_out.flat_map(each => rails_between(each.from, each.to)))
  }
}
