// These tests run the real server on a simulated network, disk and clock, and are about all of it.
// Those about one subject are in src/scenes/.
import json
import tasks
import server/access_test { Customer }
import server/request_search
import server/scenarios { anonymous, power_loss, start }
import server/two_worlds
import ./edits { Edit }
import ./modules { Module }
import ./sample_edits {
  connect, connect_missing, disconnect, hand_over, insulate, lift, place, turn,
}
import ./samples { straight }
import ./scenes/club {
  Patch, SentHall, Show, bring, give_role, hall_to, layout_with_train, register, sign_up,
  start_layout,
}

pub fn with_server(scenario: fn()) { scenarios.run(main, scenario) }

// The scenario has to start it.
pub fn with_stopped_server(scenario: fn()) { scenarios.run(main, autostart: false, scenario) }

// ## Crashes and power cuts

test "whatever fails, an accepted edit is kept, and a retry doesn't turn twice" with scenarios {
  set_time_limit(120s)
  with_server(() => {
    show = Show([straight(), straight()])
    seen = show.assemble("0.b-1.a").int_at("revision")
    (bo, cy) = (show.bo.with_header("idempotency-key", "k"), show.cy)
    (module, longer) = ("/modules/{show.ids[0]}", json.encode(straight(1200)))
    (turned, corrected) = simulate(
      () => tasks.all(() => show.send(bo, seen, [turn("0")]), () => cy.put(module, longer))
    )

    layout = cy.get(show.path)
    if turned.end is :status(200) { expect layout.json_at("modules.1.at.heading") == "90.000" }
    if corrected.end is :status(200) { expect layout.json_at("modules.0.module") == longer }
    expect layout.json_at("modules.0.module") == cy.get(module).json_at("module")

    expect show.send(bo, seen, [turn("0")]).status() == 200
      and cy.put(module, longer).status() == 200
    power_loss()
    start([])
    expect cy.get(show.path).json_at("modules.1.at") == `{"x":5000,"y":6200,"heading":90.000}`
  })
}

// ## Searches of every route

// An organizer and an exhibitor. Their layout goes through each kind of edit, so that the access
// test and the request search have working requests to vary.
fn set_up_team(name: Str) -> Customer {
  (organizer, exhibitor) = (sign_up(name), sign_up("{name}2"))
  path = start_layout(organizer)
  expect give_role(organizer, path, exhibitor.name, "exhibitor").status() == 204
  expect organizer.post("/layouts", layout_with_train("3000")).status() == 201
  var module = Module { ..straight(), name: "{name}'s yard", buffers: ["shed", "dock"] }
  module.tracks[0].length_mm = 1050
  ids = [organizer, organizer, exhibitor].map(owner => bring(owner, path, module))
  show = Show { ann: organizer, bo: organizer, cy: exhibitor, path, ids }
  expect organizer.put("/modules/{ids[0]}", json.encode(module)).status() == 200
  expect organizer.patch("/modules/{ids[0]}", json.encode(module)).status() == 200
  bare_hall = SentHall { ..hall_to(20_000), obstacles: Map() }
  described = Patch { name: "{name}'s fair", hall: bare_hall, longest_train_mm: 3000 }
  expect show.patch(organizer, described).status() == 200
  walls_only = Patch { hall: hall_to(20_000), revision: show.revision() }
  expect show.patch(organizer, walls_only).status() == 200
  seen = show.assemble("").int_at("revision")

  // These end where they began, so they can be sent again.
  edits: List<Edit> = [
    place("0", 5000),
    connect("0.b-1.a"),
    hand_over("1.a-2.a"),
    insulate("0.b-2.a"),
    disconnect("0.b-2.a"),
    connect_missing(),
    disconnect("0.b-2.a"),
    turn("2"),
    lift("2"),
  ]

  expect show.send(organizer, seen, edits).status() == 200
  expect show.mark_ready(organizer, seen + 1).status() == 200
  Customer {
    people: [organizer, exhibitor],
    refused: [(exhibitor, "POST /layouts/:id/*"), (exhibitor, "PATCH DELETE /layouts/:id")],
  }
}

test "no route shows or changes another team's modules or layouts" with scenarios {
  set_time_limit(5m)

  // Everyone is in one society, so an organizer may add any member by name.
  access_test.run(with_server, set_up_team, [:shared_input("POST /layouts/:id/members", "name")])
}

test "no sequence of requests breaks a rule or panics" (seed: request_search.Seed) with scenarios {
  set_time_limit(5m)
  request_search.run(with_server, seed, set_up_team)
}

// The access test notes that it can't make every kind of edit work.
test "no kind of edit reaches a module of another team's layout" with scenarios {
  with_server(() => {
    show = Show(List.filled(3, straight()))
    before = show.assemble("0.b-1.a").body
    di = sign_up("di")
    own = Show { ..show, path: start_layout(di) }
    attempts: List<(Edit, Text)> = [
      (place("0", 0, 0), "no_such_module"),
      (turn("0"), "not_in_hall"),
      (lift("0"), "not_in_hall"),
      (connect("1.b-2.a"), "no_such_end"),
      (disconnect("0.b-1.a"), "not_joined"),
      (insulate("0.b-1.a"), "not_joined"),
      (hand_over("0.b-0.b"), "not_joined"),
    ]

    for (change, code) in attempts { expect own.send(di, 1, [change]).text_at("error") == code }
    expect show.ann.get(show.path).body == before
  })
}

test "nobody can tell what a member keeps at home, or where else their module is" with scenarios {
  set_time_limit(5m)
  two_worlds.run(with_server, worlds => {
    show = Show([straight(), straight()])
    _ = show.assemble("0.b-1.a")

    // The test sends these again, with the secret module's id.
    for member in [show.ann, show.bo] {
      (path, body) = ("/modules/{register(member, straight())}", json.encode(straight(1200)))
      expect member.put(path, body).status() == 200 and member.patch(path, body).status() == 200
    }

    _ = worlds.secretly(owner: show.cy, outsiders: [show.ann, show.bo, anonymous()], () => {
      other = start_layout(show.cy)
      _ = bring(show.cy, other, Module { ..straight(), name: "Viaduct" })
      show.cy.put("{other}/modules/{show.ids[0]}", "")
    })
  })
}
