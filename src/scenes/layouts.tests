// Starting, listing and patching a layout, and setting its train.
import json
import tasks
import server/scenarios { Reply, power_loss, start }
import /src/main { with_server }
import /src/modules { Label }
import /src/samples { fork_balloon, fork_balloon_joints, rectangle, straight }
import ./club {
  Patch, SentHall, Show, hall_to, layout_with_train, problem_types, sign_up, start_layout,
}

// ## Starting and listing

test "a new layout is empty, and hidden from other members" with scenarios {
  with_server(() => {
    (ann, bo) = (sign_up("ann"), sign_up("bo"))
    path = start_layout(ann)
    expect ann.get(path).json_at("problems") == `[{"type":"empty_hall"}]`
    expect ann.get("/layouts").text_at("layouts.0.role") == "organizer"
    expect bo.get("/layouts").int_at("layouts.size") == 0
    expect bo.get(path).status() == 404 and bo.delete(path).status() == 404
    expect ann.delete(path).status() == 204 and ann.get(path).status() == 404
  })
}

fn listed_paths(page: Reply) -> List<Text> {
  List.filled_by(page.int_at("layouts.size"), i => "/layouts/{page.text_at("layouts.{i}.id")}")
}

test "a member's 101 layouts are listed once each, on two pages" with scenarios {
  set_time_limit(120s)
  with_server(() => {
    Show { cy, path, .. } = Show([])
    var paths: List<Text> = [path]
    for _ in 0..100 { paths.push(start_layout(cy)) }

    first = cy.get("/layouts")
    second = cy.get("/layouts?from={first.text_at("next").percent_encode()}")
    expect listed_paths(first).size == 100 and listed_paths(second).size == 1
    expect not second.body.contains(`"next"`)
    expect (listed_paths(first) + listed_paths(second)).sorted() == paths.sorted()
  })
}

// ## Patches

// The obstacle is under a show's first module.
fn with_obstacle(sent: SentHall, name: Label) -> SentHall {
  SentHall { ..sent, obstacles: Map.of_pairs([(name, rectangle(5400, 4900, 5600, 5100))]) }
}

fn hall_with_pillar() -> SentHall { with_obstacle(hall_to(60_000), "pillar") }

test "correcting the walls keeps another planner's pillar" with scenarios {
  with_server(() => {
    show = Show([straight()])
    _ = show.assemble("")
    expect problem_types(show.patch(show.ann, Patch { hall: hall_with_pillar() }))
      == ["on_obstacle"]

    corrected = show.patch(show.bo, Patch { hall: hall_to(61_000) })
    expect problem_types(corrected) == ["on_obstacle"]
    expect corrected.json_at("hall") == json.encode(with_obstacle(hall_to(61_000), "pillar"))
  })
}

test "a layout's patch sets just what it gives, and keeps all that it leaves out" with scenarios {
  name: Text? = each(none, "Fair")
  train: Int? = each(none, 0)
  with_post = with_obstacle(hall_to(61_000), "post")
  halls: (SentHall?, SentHall) = each(
    (none, hall_with_pillar()),
    (hall_to(61_000), with_obstacle(hall_to(61_000), "pillar")),
    (with_post, with_post),
  )

  (sent_hall, new_hall) = halls
  with_server(() => {
    show = Show([])
    expect show.patch(show.ann, Patch { hall: hall_with_pillar() }).status() == 200
    expect show.set_train(show.ann, 3000).status() == 200

    patched = show.patch(show.bo, Patch { name, hall: sent_hall, longest_train_mm: train })
    expect patched.text_at("name") == (name else "ann's show")
    expect patched.int_at("longest_train_mm") == (train else 3000)
    expect patched.json_at("hall") == json.encode(new_hall)
  })
}

test "a patch of nulls makes a revision that isn't ready, and keeps all else" with scenarios {
  with_server(() => {
    show = Show([straight()])
    _ = show.assemble("")
    seen = show.set_train(show.bo, 3000).int_at("revision")
    before = show.mark_ready(show.bo, seen)
    expect before.json_at("ready") == "true"

    nulls = `{"name":null,"hall":null,"longest_train_mm":null,"revision":null}`
    patched = show.bo.patch(show.path, nulls)
    expect patched.status() == 200
    expect patched.body
      == before.body
        .replace(`"revision":` + "{seen}", `"revision":` + "{seen + 1}")
        .replace(`"ready":true`, `"ready":false`)
  })
}

test "a patch that names a revision is accepted only if that's the latest" with scenarios {
  with_server(() => {
    show = Show([straight()])
    seen = show.assemble("").int_at("revision")
    before = show.patch(show.ann, Patch { hall: hall_with_pillar() }).body
    cleared = Patch { hall: SentHall { ..hall_to(61_000), obstacles: Map() } }
    for revision in [0, seen, seen + 2] {
      refused = show.patch(show.bo, Patch { ..cleared, revision })
      expect refused.status() == 409 and refused.text_at("error") == "changed_since"
    }

    null_obstacles = json.encode(cleared).replace(`{}`, "null")
    expect show.bo.patch(show.path, null_obstacles).status() == 400
    expect show.bo.get(show.path).body == before
    expect show.patch(show.bo, Patch { ..cleared, revision: seen + 1 }).json_at("problems") == "[]"
  })
}

test "of two patches at once that name the same revision, only one is made" with scenarios {
  with_server(() => {
    show = Show([])
    (anns, bos) = simulate(
      only: [],
      () => tasks.all(
        () => show.patch(show.ann, Patch { hall: hall_with_pillar(), revision: 1 }),
        () => show.patch(show.bo, Patch { hall: hall_to(61_000), revision: 1 }),
      ),
    )

    (made, refused) = if anns.status() == 200 { (anns, bos) } else { (bos, anns) }
    expect refused.text_at("error") == "changed_since" and show.cy.get(show.path).body == made.body
  })
}

test "a new train and a new name at once are both kept" with scenarios {
  with_server(() => {
    show = Show([])
    _ = simulate(
      only: [],
      () => tasks.all(
        () => show.set_train(show.bo, 3000),
        () => show.ann.patch(show.path, `{"name":"Fair"}`),
      ),
    )

    layout = show.cy.get(show.path)
    expect layout.text_at("name") == "Fair" and layout.int_at("longest_train_mm") == 3000
  })
}

// ## The longest train

// Its owner measures the one track of the module at this position.
fn Show.measure(self, index: Int, length: Str) -> Reply {
  @cy.patch(
    "/modules/{@ids[index]}",
    `{"tracks":[{"from":"a","to":"b","length_mm":` + length + "}]}",
  )
}

test "a layout keeps its train through a new name and a restart" with scenarios {
  with_server(() => {
    ann = sign_up("ann")
    path = "/layouts/{ann.post("/layouts", layout_with_train("3000")).text_at("id")}"
    expect ann.patch(path, `{"name":"Fair"}`).int_at("longest_train_mm") == 3000
    power_loss()
    start([])
    expect ann.get(path).int_at("longest_train_mm") == 3000
    expect ann.get("{path}/assembly").int_at("longest_train_mm") == 3000
  })
}

test "a bad length or an exhibitor's train is refused, and changes nothing" with scenarios {
  with_server(() => {
    show = Show([straight()])
    expect show.measure(0, "1").status() == 200
    expect show.measure(0, "1000000").int_at("module.tracks.0.length_mm") == 1_000_000
    expect show.set_train(show.bo, 30_000).int_at("longest_train_mm") == 30_000
    before = show.mark_ready(show.bo, show.assemble("").int_at("revision")).body
    for length in ["-1", "30001", "1.5"] {
      expect show.bo.post("/layouts", layout_with_train(length)).status() == 400
      expect show.bo.patch(show.path, layout_with_train(length)).status() == 400
    }

    for length in ["0", "1000001", "1.5"] { expect show.measure(0, length).status() == 400 }
    expect show.set_train(show.cy, 3000).status() == 403
    expect show.bo.get(show.path).body == before
      and show.bo.get("/layouts").int_at("layouts.size") == 1
  })
}

test "a balloon with gaps 800 mm apart takes a train of 800, and none longer" with scenarios {
  with_server(() => {
    show = Show(fork_balloon())
    layout = show.assemble(fork_balloon_joints("1.a|0.b 2.a|1.b"))
    expect layout.int_at("longest_train_mm") == 0 and show.limit() == 800
    expect show.mark_ready(show.bo, show.revision()).json_at("ready") == "true"

    fitting = show.set_train(show.bo, 800)
    expect fitting.json_at("ready") == "false" and fitting.json_at("problems") == "[]"

    too_long = show.set_train(show.bo, 801)
    expect problem_types(too_long) == ["train_too_long"] and show.limit() == 800
    expect json.decode<List<Text>>(too_long.json_at("problems.0.modules")).sorted()
      == show.ids.sorted()
    refused = show.mark_ready(show.bo, show.revision())
    expect refused.status() == 409 and refused.text_at("error") == "has_problems"
  })
}

test "measured curves raise the limit, and a correction can put it below the train" with scenarios {
  with_server(() => {
    show = Show(fork_balloon())
    _ = show.assemble(fork_balloon_joints("1.a|0.b 6.b|0.c"))
    expect show.limit() == 7042
    for curve in [2, 4, 5] { expect show.measure(curve, "1571").status() == 200 }
    expect show.limit() == 7513

    seen = show.set_train(show.bo, 7500).int_at("revision")
    expect show.mark_ready(show.bo, seen).json_at("ready") == "true"
    expect show.measure(2, "1500").status() == 200 and show.limit() == 7442
    layout = show.bo.get(show.path)
    expect problem_types(layout) == ["train_too_long"] and layout.json_at("ready") == "false"
  })
}
