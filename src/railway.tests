import ./modules { Track }
import ./samples { at, end, joint, railway_of, straight }

fn line_of_five() -> Railway {
  railway_of(List.filled(5, straight()), "0.b|1.a 1.b-2.a 2.b-3.a 3.b-4.a")
}

test "only two different, free ends that exist can be joined" {
  var railway = line_of_five()
  expect railway.connect(joint("0.a-2.a")) fails :end_in_use
  expect railway.connect(joint("0.a-0.a")) fails :same_end
  expect railway.connect(joint(each("0.a-4.c", "9.a-4.b"))) fails :no_such_end
  expect railway == line_of_five()
}

test "a joint is named by both of its ends, in either order" {
  var railway = line_of_five()
  expect railway.disconnect(end("1.b"), end(each("3.a", "1.b"))) fails :not_joined
  railway.insulate(end("1.b"), end("2.a"), true)
  expect railway.joint_at(end("1.b")) == joint("1.b|2.a")
  railway.disconnect(end("2.a"), end("1.b"))
  expect railway.joint_at(end("1.b")) is none
}

test "withdrawing the middle of a line leaves both halves joined" {
  var railway = line_of_five()
  railway.withdraw(["2"])
  expect railway.joints == [joint("0.b|1.a"), joint("3.b-4.a")]
}

test "new measurements can drop a free end, but not one that's joined" {
  var railway = line_of_five()
  ends = Map<Label, modules.Position>.of_pairs([("a", at(0, 0, 180))])
  stub = Module { ..straight(), ends, buffers: ["b"] }
  expect railway.put("3", stub) fails :end_in_use
  railway.put("4", stub)
  expect railway.modules.size == 5
}

test "a full layout takes corrections, but no more modules" {
  var railway = railway_of(List.filled(500, straight()), "")
  railway.put("0", straight(900))
  expect railway.put("new", straight()) fails :layout_full
}
