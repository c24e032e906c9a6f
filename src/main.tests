// These tests run the real server on a simulated network, disk and clock.
import json
import tasks
import server/scenarios { Reply, TestClient, anonymous, as_user }
import ./modules { Module }
import ./samples { hall, straight }

fn with_server(scenario: fn()) { scenarios.run(main, scenario) }

fn sign_up(name: Str) -> TestClient {
  as_user(name).with_login(anonymous().post("/join", "name={name}&password={name}+password", :form))
}

fn register(owner: TestClient, module: Module) -> Text {
  owner.post("/modules", json.encode(module)).text_at("id")
}

// Returns the new layout's path.
fn start_layout(organizer: TestClient) -> Text {
  body = json.object().put("name", "{organizer.name}'s show").put("hall", hall()).finish()
  "/layouts/{organizer.post("/layouts", body).text_at("id")}"
}

fn give_role(organizer: TestClient, path: Str, name: Str, role: Str) -> Reply {
  organizer.post("{path}/members", json.object().put("name", name).put("role", role).finish())
}

// Returns the module's id.
fn bring(owner: TestClient, path: Str, module: Module) -> Text {
  id = register(owner, module)
  expect owner.put("{path}/modules/{id}", "").status() == 204
  id
}

// Ann organizes the layout, Bo plans it, and Cy has brought its modules.
data Show { ann: TestClient, bo: TestClient, cy: TestClient, path: Text, ids: List<Text> }

fn Show.new(modules: [Module]) -> Show {
  (ann, bo, cy) = (sign_up("ann"), sign_up("bo"), sign_up("cy"))
  path = start_layout(ann)
  expect give_role(ann, path, "bo", "planner").status() == 204
  expect give_role(ann, path, "cy", "exhibitor").status() == 204
  Show { ann, bo, cy, path, ids: modules.map(module => bring(cy, path, module)) }
}

test "a member registers a module, if its measurements make sense" with scenarios {
  with_server(() => {
    (ann, body) = (sign_up("ann"), json.encode(straight()))
    expect ann.post("/modules", body).status() == 201
    expect anonymous().post("/modules", body).status() == 401

    flat = ann.post("/modules", body.replace("-200", "200"))
    expect flat.status() == 400 and flat.text_at("field") == "outline"
  })
}

test "only its owner sees, corrects or deletes a module" with scenarios {
  with_server(() => {
    (ann, bo) = (sign_up("ann"), sign_up("bo"))
    (path, longer) = ("/modules/{register(ann, straight())}", json.encode(straight(1200)))
    for reply in [bo.get(path), bo.put(path, longer), bo.patch(path, longer), bo.delete(path)] {
      expect reply.status() == 404
    }

    expect bo.get("/modules").int_at("modules.size") == 0
    expect ann.put(path, longer).status() == 200
    expect ann.get("/modules").int_at("modules.0.module.ends.b.x") == 1200
    expect ann.delete(path).status() == 204 and ann.get(path).status() == 404
  })
}

test "two corrections at once are both kept" with scenarios {
  with_server(() => {
    ann = sign_up("ann")
    path = "/modules/{register(ann, straight())}"
    patches = [`{"ends":{"b":{"x":1003}}}`, `{"ends":{"b":{"y":-2}}}`]
    _ = simulate(only: [], () => tasks.map_index(2, i => ann.patch(path, patches[i])))
    expect ann.get(path).json_at("module.ends.b") == `{"x":1003,"y":-2,"heading":0.000}`
  })
}

test "a new layout is empty, and hidden from other members" with scenarios {
  with_server(() => {
    (ann, bo) = (sign_up("ann"), sign_up("bo"))
    path = start_layout(ann)
    expect ann.get(path).json_at("problems") == `[{"type":"empty_hall"}]`
    expect ann.get("/layouts").text_at("layouts.0.role") == "organizer"
    expect bo.get("/layouts").int_at("layouts.size") == 0
    expect bo.get(path).status() == 404 and bo.delete(path).status() == 404
    expect ann.delete(path).status() == 204 and ann.get(path).status() == 404
  })
}

test "the organizer says who takes part, and anyone else may leave" with scenarios {
  with_server(() => {
    (ann, bo) = (sign_up("ann"), sign_up("bo"))
    path = start_layout(ann)
    expect give_role(ann, path, "nobody", "planner").status() == 404
    expect give_role(ann, path, "ann", "planner").status() == 409
    expect give_role(ann, path, "bo", "organizer").status() == 409
    expect give_role(ann, path, "bo", "planner").status() == 204
    expect give_role(bo, path, "ann", "exhibitor").status() == 403
      and bo.delete(path).status() == 403

    roster = bo.get("{path}/members")
    expect roster.text_at("members.1.name") == "bo"
      and roster.text_at("members.1.role") == "planner"
    anns_place = "{path}/members/{roster.text_at("members.0.id")}"
    expect bo.delete(anns_place).status() == 403 and ann.delete(anns_place).status() == 409
    expect bo.delete("{path}/members/{roster.text_at("members.1.id")}").status() == 204
    expect bo.get(path).status() == 404
  })
}

test "only its owner brings a module, and bringing it twice adds it once" with scenarios {
  with_server(() => {
    Show { ann, cy, path, ids, .. } = Show([straight()])
    before = ann.get(path).body
    expect cy.put("{path}/modules/{ids[0]}", "").status() == 204
    expect ann.put("{path}/modules/{register(cy, straight())}", "").status() == 404
    expect ann.get(path).body == before
  })
}

test "a correction reaches every layout, and so does a deletion" with scenarios {
  with_server(() => {
    Show { cy, path, ids, .. } = Show([straight()])
    other = start_layout(cy)
    expect cy.put("{other}/modules/{ids[0]}", "").status() == 204
    expect cy.patch("/modules/{ids[0]}", `{"ends":{"b":{"x":1003}}}`).status() == 200
    expect [path, other].all(layout => cy.get(layout).int_at("modules.0.module.ends.b.x") == 1003)
    expect cy.delete("/modules/{ids[0]}").status() == 204
    expect [path, other].all(layout => cy.get(layout).int_at("modules.size") == 0)
  })
}

test "a module is withdrawn by its owner or a planner, or when its owner leaves" with scenarios {
  with_server(() => {
    Show { ann, bo, cy, path, ids } = Show(List.filled(3, straight()))
    anns = bring(ann, path, straight())
    expect cy.delete("{path}/modules/{anns}").status() == 403
    expect cy.delete("{path}/modules/{ids[0]}").status() == 204
    expect bo.delete("{path}/modules/{ids[1]}").status() == 204
    expect bo.delete("{path}/modules/{ids[1]}").status() == 404
    expect ann.delete("{path}/members/{ann.get("{path}/members").text_at("members.2.id")}").status()
      == 204
    expect ann.get(path).int_at("modules.size") == 1
      and cy.get("/modules").int_at("modules.size") == 3
  })
}
