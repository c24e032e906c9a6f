// These tests draw a plan's history, and check where every module stands after each change. The
// rules say which module of a section stays still, and a plain model lays out the rest from it.
import random
import ./draws { partner, section_of }
import ./edits { Edit, Lift, Place, Replace, Turn }
import ./modules { Degrees, Module, Position }
import ./plan { Handover, Plan }
import ./railway { Joint, Railway }

// ## Laying out a section

// The model has its own arithmetic, so that it shares no slip with src/pose.stet.
data Spot { x: F64, y: F64, radians: F64 }

fn radians_of(angle: Degrees) -> F64 { (F64(angle.units) / 1000).to_radians() }

fn Spot.of(at: Position) -> Spot {
  Spot { x: F64(at.x), y: F64(at.y), radians: radians_of(at.heading) }
}

fn Spot.turned(self, angle: Degrees) -> Spot {
  Spot { ..self, radians: @radians + radians_of(angle) }
}

fn Spot.stepped(self, ahead: Int, left: Int) -> Spot {
  (cos, sin) = (@radians.cos(), @radians.sin())
  Spot {
    ..self,
    x: @x + F64(ahead) * cos - F64(left) * sin,
    y: @y + F64(ahead) * sin + F64(left) * cos,
  }
}

fn Spot.is_at(self, other: Spot) -> Bool {
  (@x - other.x).abs() + (@y - other.y).abs() < 0.001
    and ((@radians - other.radians) / 2).sin().abs() < 0.000_000_1
}

fn spots_of(plan: Plan) -> Map<Text, Spot> {
  Map.of_pairs(plan.poses().map((id, pose) => {
    (id, Spot { x: pose.at.x, y: pose.at.y, radians: radians_of(pose.heading) })
  }))
}

// Stands one module, and then keeps adding another by the oldest joint that leads to one. So a
// loop's error is left at its newest joint.
fn laid_out(railway: Railway, id: Str, spot: Spot) -> Map<Text, Spot> {
  var spots = Map<Text, Spot>()
  spots[id] = spot
  loop {
    Joint { from, to, .. } = railway.joints.first_where(
      joint => spots.has(joint.from.module) != spots.has(joint.to.module)
    ) else return spots
    (near, far) = if spots.has(from.module) { (from, to) } else { (to, from) }
    (out, back) = (railway.position_of(near), railway.position_of(far))
    spots[far.module] = spots[near.module].stepped(out.x, out.y)
      .turned(out.heading + 180 - back.heading)
      .stepped(-back.x, -back.y)
  }
}

// Whether this module is at this spot, and the rest of its section follows from it.
fn is_laid_out_from(plan: Plan, id: Str, spot: Spot) -> Bool {
  actual = spots_of(plan)
  laid_out(plan.railway, id, spot)
    .all((other, wanted) => actual.get(other) is some(found) and found.is_at(wanted))
}

// ## What stays still

type Change = planned(Edit) | withdraw(List<Text>) | put(Text, Module)

data Step { before: Plan, change: Change, after: Plan }

fn history_of(seed: Int) -> List<Step> {
  var rng = random.new(seed), plan = Plan(), steps = List<Step>()
  ids = List.filled_by(rng.between(3, 8), index => "{index}")
  for id in ids { plan.put(id, draws.module(edit rng)) }
  for _ in 0..60 {
    missing = ids.first_where(id => not plan.railway.modules.has(id))
    change: Change = if missing is not none or rng.chance(0.15) {
      :put(missing else draws.one_of(edit rng, ids), draws.module(edit rng))
    } else if rng.chance(0.07) {
      :withdraw(rng.sample(ids, rng.between(1, 2)))
    } else {
      :planned(draws.any_edit(edit rng, plan.railway))
    }

    var after = copy plan
    match change {
      :planned(planned) => planned.apply_to(edit after) catch :not_in_hall { continue }
      :withdraw(gone) => after.withdraw(gone)
      :put(id, module) => after.put(id, module)
    }

    steps.push(Step { before: plan, change, after })
    plan = after
  }

  steps
}

fn Step.first_neighbor(self, handovers: [Handover]) -> Text {
  partner(@before.railway, handovers[0].from)?.module else panic("the replacement was accepted")
}

// The module whose place the README gives for this edit, and that place.
fn Step.fixed_module(self) -> (Text, Spot)? {
  stood = spots_of(@before)
  still = match @change {
    :planned(:place(Place { module, at })) => return (module, Spot.of(at))
    :planned(:turn(Turn { module, degrees })) => return (module, stood[module].turned(degrees))
    :planned(:connect(Joint { from, to, .. })) => if stood.has(to.module) {
      to.module
    } else {
      from.module
    }
    :planned(:replace(Replace { ends })) => @first_neighbor(ends)
    else => return none
  }

  (still, try stood.get(still))
}

// The joints from before this change, without those that a replacement cuts.
fn Step.uncut_joints(self) -> List<Joint> {
  :planned(:replace(Replace { ends })) = @change else return @before.railway.joints
  @before.railway.joints.filter(joint => not ends.any(handover => joint.has(handover.from)))
}

// Whether this change picks this module up, by lifting it or by cutting it out.
fn Step.picks_up(self, id: Str) -> Bool {
  piece = section_of(@uncut_joints(), id)
  match @change {
    :planned(:lift(Lift { module })) => piece.has(module)
    :planned(:replace(Replace { ends })) => ends.any(handover => piece.has(handover.from.module))
    else => false
  }
}

test "after any change, each section is laid out from a module that has to stay still" (seed: Int) {
  for step in history_of(seed) {
    var stood = spots_of(step.before)
    stood.retain((id, _) => not step.picks_up(id))
    for id, _ in step.after.railway.modules {
      section = section_of(step.after.railway.joints, id)
      if step.fixed_module() is some((fixed, spot)) and section.has(fixed) {
        expect is_laid_out_from(step.after, fixed, spot)
      } else if stood.any((other, _) => section.has(other)) {
        expect stood.any(
          (other, spot) => section.has(other) and is_laid_out_from(step.after, other, spot)
        )
      } else {
        expect not spots_of(step.after).has(id)
      }
    }
  }
}

// The modules that a change names, or finds to join.
fn Step.named(self) -> List<Text> {
  match @change {
    :planned(:place(Place { module, .. }) | :turn(Turn { module, .. }) | :lift(Lift { module }))
      | :put(module, _) => [module]
    :planned(:connect(joint)) => [joint.from.module, joint.to.module]
    :planned(:connect_missing(_)) => @after.railway.joints[@before.railway.joints.size..].flat_map(
      joint => [joint.from.module, joint.to.module]
    )
    :planned(:disconnect(joint)) => [joint.from.module]
    :planned(:insulate(_)) => []
    :planned(:replace(Replace { ends })) =>
      ends.flat_map(each => [each.from.module, each.to.module])
    :withdraw(ids) => ids
  }
}

test "nothing moves in another section, or in one that's only cut and had no loop" (seed: Int) {
  for step in history_of(seed) {
    Step { before, change, after } = step
    (stood, stands, joints) = (spots_of(before), spots_of(after), before.railway.joints)
    for id, spot in stood {
      if not after.railway.modules.has(id) { continue }
      section = section_of(joints, id)
      had_loop = joints.count(joint => section.has(joint.from.module)) >= section.size
      is_cut = change is :withdraw(_) | :planned(:disconnect(_))
      if not step.named().any(named => section.has(named)) or (is_cut and not had_loop) {
        expect stands[id].is_at(spot)
      }
    }
  }
}

test "a correction or a cut leaves the module that was last placed or turned where it is" (
  seed: Int,
) {
  var held = List<Text>()  // Each was placed or turned, and hasn't been joined on to another since.
  for step in history_of(seed) {
    Step { before, change, after } = step
    uncut = step.uncut_joints()
    held.retain(id => after.railway.modules.has(id) and not step.picks_up(id))
    match change {
      :planned(:place(Place { module, .. }) | :turn(Turn { module, .. })) => {
        held.retain(id => not section_of(uncut, module).has(id))
        held.push(module)
      }
      :planned(:connect(_) | :connect_missing(_) | :replace(_)) => held.retain(id => {
        piece = section_of(uncut, id)
        is_fixed = step.fixed_module() is some((fixed, _)) and piece.has(fixed)
        is_fixed or piece == section_of(after.railway.joints, id)
      })
      else => for id in held { expect spots_of(after)[id].is_at(spots_of(before)[id]) }
    }
  }
}
