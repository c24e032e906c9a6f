// The edits that planners send, and the problems that they get back.
import json
import tasks
import server/scenarios { power_loss, start }
import /src/edits { Edit }
import /src/main { with_server }
import /src/modules { Degrees }
import /src/sample_edits {
  connect, connect_each, connect_missing, disconnect, insulate, lift, place, turn,
}
import /src/samples {
  at, double, end, fork_balloon, fork_balloon_open_joints, rectangle, straight, turnout_balloon,
  turnout_balloon_joints,
}
import ./club { Patch, SentHall, Show, problem_types }

// ## Reversing loops and missing joints

// The problem that an open balloon's last two ends are.
fn Show.missing_joint(self, gap_mm: Int, angle: Degrees) -> Text {
  problem = json.object()
    .put("type", "missing_joint")
    .put("from", end("0.c"))
    .put("to", end("6.b"))
    .put("gap_mm", gap_mm)
    .put("angle", angle)
  @with_ids(problem.finish())
}

test "a balloon loop is insulated and marked ready, until the hall shrinks" with scenarios {
  with_server(() => {
    show = Show(turnout_balloon())
    var layout = show.assemble(turnout_balloon_joints)
    expect layout.json_at("modules.3.at") == `{"x":8000,"y":7000,"heading":90.000}`
    for gaps, text in ["0.b-1.a", "5.b-0.c"] {
      expect layout.json_at("problems.0.has_one_gap") == "{gaps == 1}"
      expect show.mark_ready(show.bo, show.revision()).text_at("error") == "has_problems"
      layout = show.send(show.bo, show.revision(), [insulate(text)])
    }

    expect show.mark_ready(show.cy, show.revision()).status() == 403
    expect show.mark_ready(show.bo, show.revision()).json_at("ready") == "true"
    layout = show.patch(show.bo, Patch { hall: SentHall { walls: rectangle(0, 0, 8000, 8000) } })
    expect layout.json_at("ready") == "false"
      and layout.text_at("problems.0.type") == "outside_walls"
  })
}

test "a balloon loop can't be ready with a forgotten joint whose ends are 6 mm apart"
    with scenarios {
  with_server(() => {
    show = Show(fork_balloon(straight(994)))
    layout = show.assemble(fork_balloon_open_joints)
    refused = show.mark_ready(show.bo, show.revision())
    expect refused.status() == 409 and refused.text_at("error") == "has_problems"
    expect layout.json_at("problems") == "[{show.missing_joint(6, 0)}]"

    closed = show.send(show.bo, show.revision(), [connect("6.b-0.c")])
    expect problem_types(closed) == ["loop_does_not_meet", "reversing_loop"]
  })
}

test "open ends that meet exactly need their joint too" with scenarios {
  with_server(() => {
    show = Show(fork_balloon())
    layout = show.assemble(fork_balloon_open_joints)
    expect problem_types(layout) == ["missing_joint", "reversing_loop"]
    expect layout.json_at("problems.0") == show.missing_joint(0, 0)

    gaps: List<Edit> = [connect("6.b|0.c"), insulate("1.a-0.b")]
    expect show.send(show.bo, show.revision(), gaps).json_at("problems") == "[]"
    expect show.mark_ready(show.bo, show.revision()).json_at("ready") == "true"
  })
}

test "open ends nearly meet within 40 mm and 5 degrees, and only in the hall" with scenarios {
  (length, thousandths, is_near) =
    each((960, 0, true), (959, 0, false), (1000, 5000, true), (1000, 5001, false))
  heading = Degrees.units(thousandths)
  var last = straight(length)
  last.ends["b"] = at(length, 0, heading)
  with_server(() => {
    show = Show(fork_balloon(last))
    expect show.assemble(fork_balloon_open_joints).json_at("problems")
      == if is_near { "[{show.missing_joint(1000 - length, heading)}]" } else { "[]" }

    lifted = show.send(show.bo, show.revision(), [lift("0")])
    expect problem_types(lifted) == ["empty_hall"]
  })
}

// ## connect_missing

// One track of a line of three doubles.
const first_track = "1.a-0.b 2.a-1.b"

test "connect_missing joins a line's second track, and is accepted with nothing to join"
    with scenarios {
  with_server(() => {
    show = Show(List.filled(3, double()))
    line = show.assemble(first_track)
    expect problem_types(line) == ["missing_joint", "missing_joint"]

    // This leaves out `insulated`, as a client may.
    body = `{"edits":[{"type":"connect_missing"}],"revision":` + "{show.revision()}}"
    joined = show.bo.post("{show.path}/edits", body)
    expect joined.json_at("joints") == show.joints_json("{first_track} 0.d-1.c 1.d-2.c")
    for index in 0..2 {
      for side in ["from", "to"] {
        expect joined.json_at("joints.{index + 2}.{side}")
          == line.json_at("problems.{index}.{side}")
      }
    }

    expect joined.json_at("modules") == line.json_at("modules")
      and joined.json_at("problems") == "[]"
    seen = show.revision()
    expect show.mark_ready(show.bo, seen).json_at("ready") == "true"

    again = show.send(show.bo, seen, [connect_missing()])
    expect again.json_at("joints") == joined.json_at("joints")
    expect again.int_at("revision") == seen + 1 and again.json_at("ready") == "false"
  })
}

test "connect_missing sees the request's earlier edits, and insulates only its own joints"
    with scenarios {
  with_server(() => {
    show = Show(List.filled(3, double()))
    edits = [place("0", 5000)] + connect_each(first_track) + [connect_missing(insulated: true)]
    joined = show.send(show.bo, show.revision(), edits)
    expect joined.json_at("joints") == show.joints_json("{first_track} 0.d|1.c 1.d|2.c")
    expect joined.json_at("problems") == "[]"
  })
}

test "connect_missing closes a balloon loop, which shorts unless it's insulated" with scenarios {
  insulated = each(true, false)
  with_server(() => {
    show = Show(fork_balloon())
    joints = fork_balloon_open_joints.replace("1.a-0.b", "1.a|0.b")
    seen = show.assemble(joints).int_at("revision")
    closed = show.send(show.bo, seen, [connect_missing(insulated)])
    if insulated {
      expect closed.json_at("joints") == show.joints_json("{joints} 0.c|6.b")
      expect closed.json_at("problems") == "[]" and show.limit() == 7042
    } else {
      expect closed.json_at("joints") == show.joints_json("{joints} 0.c-6.b")
      expect problem_types(closed) == ["reversing_loop"]
      refused = show.mark_ready(show.bo, show.revision())
      expect refused.status() == 409 and refused.text_at("error") == "has_problems"
    }
  })
}

test "connect_missing spans 40 mm in one section without moving it, but not 41" with scenarios {
  gap_mm = each(40, 41)
  var short = double()
  short.ends["c"] = at(gap_mm, 100, 180)
  with_server(() => {
    show = Show([double(), short])
    before = show.assemble("1.a-0.b")
    after = show.send(show.bo, show.revision(), [connect_missing()])
    expect after.json_at("modules") == before.json_at("modules")
    if gap_mm == 40 {
      expect after.json_at("joints") == show.joints_json("1.a-0.b 0.d-1.c")
      expect problem_types(after) == ["loop_does_not_meet"] and after.int_at("loops.0.gap_mm") == 40
    } else {
      expect after.json_at("joints") == before.json_at("joints")
        and after.json_at("problems") == "[]"
    }
  })
}

test "between two sections, connect_missing moves that of the problem's from" with scenarios {
  with_server(() => {
    show = Show([straight(), straight()])
    seen = show.assemble("").int_at("revision")
    apart = show.send(show.bo, seen, [place("1", 6030)])
    expect problem_types(apart) == ["separate_sections", "missing_joint"]
    expect apart.text_at("problems.1.to.module") == show.ids[0]

    joined = show.send(show.bo, show.revision(), [connect_missing()])
    expect joined.json_at("joints") == show.joints_json("1.a-0.b")
      and joined.json_at("problems") == "[]"
    expect joined.json_at("modules.0.at") == apart.json_at("modules.0.at")
    expect joined.json_at("modules.1.at") == `{"x":6000,"y":5000,"heading":0.000}`
  })
}

test "connect_missing leaves spare modules alone" with scenarios {
  with_server(() => {
    show = Show(List.filled(3, double()))
    seen = show.assemble(first_track).int_at("revision")
    expect show.send(show.bo, seen, [lift("0")]).status() == 200
    expect show.send(show.bo, show.revision(), [connect_missing()]).json_at("joints")
      == show.joints_json(first_track)
  })
}

test "connect_missing changes nothing before a bad edit, or from an exhibitor" with scenarios {
  with_server(() => {
    show = Show(List.filled(3, double()))
    before = show.assemble(first_track).body
    refused = show.send(show.bo, show.revision(), [connect_missing(), disconnect("0.a-2.b")])
    expect refused.status() == 409 and refused.text_at("error") == "not_joined"
    expect refused.text_at("field") == "edits[1]"
    expect show.send(show.cy, show.revision(), [connect_missing()]).status() == 403
    expect show.bo.get(show.path).body == before
  })
}

// ## Several planners

test "an old connect_missing keeps the joint that another planner has made since" with scenarios {
  with_server(() => {
    show = Show(List.filled(3, double()))
    seen = show.assemble(first_track).int_at("revision")
    expect show.send(show.ann, seen, [connect("1.c|0.d")]).status() == 200
    expect show.send(show.bo, seen, [connect_missing()]).json_at("joints")
      == show.joints_json("{first_track} 1.c|0.d 1.d-2.c")
  })
}

test "of two planners who send connect_missing at once, the first makes every joint"
    with scenarios {
  with_server(() => {
    show = Show(List.filled(3, double()))
    seen = show.assemble(first_track).int_at("revision")
    (anns, bos) = simulate(
      only: [],
      () => tasks.all(
        () => show.send(show.ann, seen, [connect_missing(insulated: true)]),
        () => show.send(show.bo, seen, [connect_missing()]),
      ),
    )

    is_ann_first = anns.int_at("revision") < bos.int_at("revision")
    made = if is_ann_first { "0.d|1.c 1.d|2.c" } else { "0.d-1.c 1.d-2.c" }
    expect show.cy.get(show.path).json_at("joints") == show.joints_json("{first_track} {made}")
  })
}

test "of two planners who want the same end, one gets it, and a correction merges" with scenarios {
  with_server(() => {
    show = Show(List.filled(3, straight()))
    seen = show.assemble("").int_at("revision")
    (anns, bos, _) = simulate(
      only: [],
      () => tasks.all(
        () => show.send(show.ann, seen, [connect("1.a-0.b")]),
        () => show.send(show.bo, seen, [connect("2.a-0.b")]),
        () => show.cy.put("/modules/{show.ids[0]}", json.encode(straight(1200))),
      ),
    )

    (winner, refused) = if anns.status() == 200 { (1, bos) } else { (2, anns) }
    expect refused.text_at("error") == "end_in_use" and refused.text_at("field") == "edits[0]"
    layout = show.cy.get(show.path)
    expect layout.int_at("joints.size") == 1 and layout.int_at("modules.{winner}.at.x") == 6200
  })
}

test "a planner who saw a module alone can't move the line that was joined to it" with scenarios {
  with_server(() => {
    show = Show(List.filled(4, straight()))
    setup = [place("0", 1000, 1000)] + connect_each("1.a-0.b 2.a-1.b") + [place("3", 5000)]
    seen = show.send(show.ann, show.revision(), setup).int_at("revision")
    joined = show.send(show.ann, seen, [connect("2.b-3.a")])
    expect joined.json_at("modules.0.at") == `{"x":2000,"y":5000,"heading":0.000}`

    for restarts in [false, true] {
      if restarts {
        power_loss()
        start([])
      }

      for change in [lift("3"), turn("3"), place("3", 9000, 9000)] {
        refused = show.send(show.bo, seen, [change])
        expect refused.status() == 409 and refused.text_at("error") == "moved_since"
        expect refused.text_at("field") == "edits[0]" and show.bo.get(show.path).body == joined.body
      }
    }

    expect show.send(show.bo, show.revision(), [lift("3")]).int_at("joints.size") == 3
    expect show.bo.get("{show.path}/assembly").int_at("spare_modules.size") == 4
  })
}
