// Data that earlier builds saved.
import server/scenarios { TestClient, as_user, power_loss, start }
import /src/edits { Edit }
import /src/main { with_stopped_server }
import /src/modules
import /src/sample_edits { connect, insulate }
import /src/samples { fork_balloon_open_joints }
import ./club { Show, start_layout }

// ## The data folders

const golden = embed "../../golden/"

// The folder in golden/ that the build at this commit wrote on 2027-01-08, and Ann's session, which
// opens only that sample.
data EarlierData { commit: Str, session: Str }

// Ann had just marked three open balloons ready, at revision 9. Each is named for the length of its
// last straight, and that name was also the request's idempotency key.
const before_missing_joints = EarlierData {
  commit: "70540d0",
  session: "s_f58bd2dc51fff632cd672b28bacbc2ce",
}

// Ann had just marked a balloon ready, at revision 9, with a gap at each end of its straight
// of 800.
const before_trains = EarlierData {
  commit: "75e9d02",
  session: "s_558cccaecf3860b41417e0293493d905",
}

// Ann had just marked two joined straights ready, at revision 5, with the first one's end b at an x
// of 10003.
const before_stray_ends_were_refused = EarlierData {
  commit: "8c1c4ed",
  session: "s_882f5af4ed8b0387dafcba5be876695d",
}

// Starts the server on that folder and on that day. The scenario is given Ann.
fn with_earlier_data(earlier: EarlierData, scenario: fn(TestClient)) {
  with_stopped_server(() => {
    for (path, bytes) in golden {
      name = path.strip_prefix("{earlier.commit}/") else continue
      scenarios.write_file("data/{name}", bytes)
    }

    scenarios.move_clock(scenarios.day * -52)
    start([])
    scenario(as_user("ann").with_header("authorization", "Bearer {earlier.session}"))
  })
}

// The layout at this position in an organizer's list.
fn Show.listed_at(ann: TestClient, index: Int) -> Show {
  path = "/layouts/{ann.get("/layouts").text_at("layouts.{index}.id")}"
  layout = ann.get(path)
  ids = List.filled_by(layout.int_at("modules.size"), i => layout.text_at("modules.{i}.id"))
  Show { ann, bo: ann, cy: ann, path, ids }
}

// ## What this build makes of them

test "a layout that an earlier build marked isn't ready if this one finds a problem"
    with scenarios {
  with_earlier_data(before_missing_joints, ann => {
    for _ in 0..2 {
      for index, (name, ready) in [("1000", "false"), ("994", "false"), ("959", "true")] {
        show = Show.listed_at(ann, index)
        layout = ann.get(show.path)
        expect layout.text_at("name") == name and layout.json_at("ready") == ready
        expect ann.get("{show.path}/assembly").json_at("ready") == ready
        expect ann.get("/layouts").json_at("layouts.{index}.ready") == ready
        expect layout.int_at("revision") == 9
        expect layout.json_at("joints") == show.joints_json(fork_balloon_open_joints)
      }

      power_loss()
      start([])
    }
  })
}

test "a layout that an earlier build passed can be mended, and is then ready again" with scenarios {
  with_earlier_data(before_missing_joints, ann => {
    show = Show.listed_at(ann, 0)
    gaps: List<Edit> = [connect("6.b|0.c"), insulate("1.a-0.b")]
    expect show.send(ann, 9, gaps).json_at("ready") == "false"
    expect show.mark_ready(ann, 10).json_at("ready") == "true"
    expect ann.get("/layouts").json_at("layouts.0.ready") == "true"
  })
}

test "repeating the request that an earlier build passed doesn't show it as ready" with scenarios {
  with_earlier_data(before_missing_joints, ann => {
    for index, name in ["1000", "994", "959"] {
      path = "{Show.listed_at(ann, index).path}/ready"
      repeated = ann.with_header("idempotency-key", name).post(path, `{"revision":9}`)
      if name == "959" {
        expect repeated.json_at("ready") == "true"
      } else {
        expect repeated.status() == 409 and repeated.text_at("error") == "has_problems"
      }
    }
  })
}

test "a layout that was ready before there were trains still is, with a train of 0" with scenarios {
  with_earlier_data(before_trains, ann => {
    path = Show.listed_at(ann, 0).path
    for reply in [ann.get(path), ann.get("{path}/assembly")] {
      expect reply.json_at("ready") == "true" and reply.int_at("revision") == 9
      expect reply.int_at("longest_train_mm") == 0 and not reply.contains("length_mm")
    }

    expect ann.get("/layouts").json_at("layouts.0.ready") == "true"
    expect ann.get("{path}/assembly").int_at("max_train_mm") == 800
  })
}

test "a module that was saved with a stray end can be used, but a correction has to mend it"
    with scenarios {
  with_earlier_data(before_stray_ends_were_refused, ann => {
    show = Show.listed_at(ann, 0)
    (layout, path) = (ann.get(show.path), "/modules/{show.ids[0]}")
    expect layout.json_at("ready") == "true" and layout.int_at("revision") == 5
    expect layout.int_at("modules.1.at.x") == 15_003
    expect ann.put("{start_layout(ann)}/modules/{show.ids[0]}", "").status() == 204
    expect show.mark_ready(ann, show.assemble("").int_at("revision")).status() == 200

    expect ann.patch(path, `{"name":"Halt"}`).status() == 400
    expect show.move_end(10_003).status() == 400
    if each(true, false) {
      expect show.move_end(1003).status() == 200
      expect ann.get(show.path).int_at("modules.1.at.x") == 6003
    } else {
      expect ann.delete(path).status() == 204
    }
  })
}
