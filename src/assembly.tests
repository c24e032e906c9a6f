import ./samples { balloon_joints, balloon_modules, curve, end, joint, layout_of, straight }

fn assembly_of(layout: Layout) -> Assembly {
  Assembly.of(layout, Map<Text, Text>.of(layout.plan.railway.modules.keys(), id => (id, "Ann")))
}

test "each step joins what's already standing, and each joint is made once" {
  assembly = assembly_of(layout_of(List.filled(5, curve()), "2.b-3.a 0.b|1.a 3.b-0.a 1.b|2.a"))
  expect assembly.steps.map(step => step.module) == ["0", "3", "2", "1"]
  expect assembly.steps.map(step => step.joints)
    == [[], [joint("3.b-0.a")], [joint("2.b-3.a")], [joint("1.a|0.b"), joint("1.b|2.a")]]
  expect assembly.spare_modules == ["4"]
  expect assembly.open_ends.is_empty() and assembly.reversing_districts.is_empty()
}

test "a joint between two ends of one module is listed once" {
  expect assembly_of(layout_of([straight()], "0.b-0.a")).steps[0].joints == [joint("0.b-0.a")]
}

test "the reverser goes on the short stretch between a balloon's gaps" {
  joints = balloon_joints.replace("-2.a", "|2.a").replace("-4.a", "|4.a")
  assembly = assembly_of(layout_of(balloon_modules(), joints))
  reversed =
    assembly.steps.filter(step => assembly.reversing_districts.has(step.feeds["a"].district))
  expect reversed.map(step => step.module) == ["2", "3"]
  expect assembly.open_ends == [end("0.a")]
}

test "no reverser is offered for a loop that still lacks a gap" {
  joints = balloon_joints.replace("-2.a", each("-2.a", "|2.a"))
  expect assembly_of(layout_of(balloon_modules(), joints)).reversing_districts.is_empty()
}
