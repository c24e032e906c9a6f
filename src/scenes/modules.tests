// A member's own modules, and the layouts that they're brought to.
import json
import tasks
import server/scenarios { anonymous }
import /src/main { with_server }
import /src/modules
import /src/samples { at, elbow, straight }
import ./club { Show, bring, register, sign_up, start_layout }

// ## Registering and correcting

test "a member registers a module, if its measurements make sense" with scenarios {
  with_server(() => {
    (ann, body) = (sign_up("ann"), json.encode(straight()))
    expect ann.post("/modules", body).status() == 201
    expect anonymous().post("/modules", body).status() == 401

    flat = ann.post("/modules", body.replace("-200", "200"))
    expect flat.status() == 400 and flat.text_at("field") == "outline"
  })
}

test "only its owner sees, corrects or deletes a module" with scenarios {
  with_server(() => {
    (ann, bo) = (sign_up("ann"), sign_up("bo"))
    (path, longer) = ("/modules/{register(ann, straight())}", json.encode(straight(1200)))
    for reply in [bo.get(path), bo.put(path, longer), bo.patch(path, longer), bo.delete(path)] {
      expect reply.status() == 404
    }

    expect bo.get("/modules").int_at("modules.size") == 0
    expect ann.put(path, longer).status() == 200
    expect ann.get("/modules").int_at("modules.0.module.ends.b.x") == 1200
    expect ann.delete(path).status() == 204 and ann.get(path).status() == 404
  })
}

test "two corrections at once are both kept" with scenarios {
  with_server(() => {
    ann = sign_up("ann")
    path = "/modules/{register(ann, straight())}"
    patches = [`{"ends":{"b":{"x":1003}}}`, `{"ends":{"b":{"y":-2}}}`]
    _ = simulate(only: [], () => tasks.map_index(2, i => ann.patch(path, patches[i])))
    expect ann.get(path).json_at("module.ends.b") == `{"x":1003,"y":-2,"heading":0.000}`
  })
}

test "a correction can't put an end more than 100 mm outside its outline" with scenarios {
  with_server(() => {
    show = Show([straight(), straight()])
    before = show.mark_ready(show.bo, show.assemble("1.a-0.b").int_at("revision")).body
    shorter = json.object().put("outline", straight(899).outline).finish()
    for refused in [
      show.move_end(10_003),
      show.move_end(1101),
      show.cy.patch("/modules/{show.ids[0]}", shorter),
    ] {
      expect refused.status() == 400
      expect refused.text_at("message") == "ends.b: is more than 100 mm outside the outline"
    }

    expect show.bo.get(show.path).body == before
    for x in [1100, 500] { expect show.move_end(x).status() == 200 }
  })
}

test "a module can't have an end far out in the hollow of its outline" with scenarios {
  var hollow = elbow()
  hollow.ends["b"] = at(400, 700, 90)
  with_server(() => {
    (ann, body) = (sign_up("ann"), json.encode(hollow))
    path = "/modules/{register(ann, elbow())}"
    before = ann.get("/modules").body
    expect ann.post("/modules", body).status() == 400 and ann.put(path, body).status() == 400
    expect ann.get("/modules").body == before
  })
}

// ## Bringing and withdrawing

test "only its owner brings a module, and bringing it twice adds it once" with scenarios {
  with_server(() => {
    Show { ann, cy, path, ids, .. } = Show([straight()])
    before = ann.get(path).body
    expect cy.put("{path}/modules/{ids[0]}", "").status() == 204
    expect ann.put("{path}/modules/{register(cy, straight())}", "").status() == 404
    expect ann.get(path).body == before
  })
}

test "a module can be in 20 layouts" with scenarios {
  with_server(() => {
    ann = sign_up("ann")
    id = register(ann, straight())
    for _ in 0..20 {
      expect ann.put("{start_layout(ann)}/modules/{id}", "").status() == 204
    }

    expect ann.put("{start_layout(ann)}/modules/{id}", "").text_at("error") == "too_many_layouts"
  })
}

test "a module is withdrawn by its owner or a planner, or when its owner leaves" with scenarios {
  with_server(() => {
    Show { ann, bo, cy, path, ids } = Show(List.filled(3, straight()))
    anns = bring(ann, path, straight())
    expect cy.delete("{path}/modules/{anns}").status() == 403
    expect cy.delete("{path}/modules/{ids[0]}").status() == 204
    expect bo.delete("{path}/modules/{ids[1]}").status() == 204
    expect bo.delete("{path}/modules/{ids[1]}").status() == 404
    expect ann.delete("{path}/members/{ann.get("{path}/members").text_at("members.2.id")}").status()
      == 204
    expect ann.get(path).int_at("modules.size") == 1
      and cy.get("/modules").int_at("modules.size") == 3
  })
}

test "the assembly list keeps both halves of a line whose middle is withdrawn" with scenarios {
  with_server(() => {
    show = Show(List.filled(5, straight()))
    seen = show.assemble("0.b|1.a 1.b-2.a 2.b-3.a 3.b-4.a").int_at("revision")
    expect show.mark_ready(show.bo, seen).status() == 200
    expect show.cy.put("/modules/{show.ids[2]}", json.encode(straight())).status() == 200
    expect show.cy.get("{show.path}/assembly").json_at("ready") == "true"
    expect show.cy.delete("{show.path}/modules/{show.ids[2]}").status() == 204

    assembly = show.ann.get("{show.path}/assembly")
    expect assembly.json_at("ready") == "false"
    expect assembly.json_at("facing_reversers") == "[]"
    expect assembly.text_at("problems.0.type") == "separate_sections"
    expect assembly.json_at("steps.1.joints.0") == show.joint_json("1.a|0.b")
    expect assembly.json_at("steps.3.joints.0") == show.joint_json("4.a-3.b")
    expect assembly.text_at("steps.3.owner") == "cy" and assembly.int_at("steps.3.at.x") == 9000
  })
}

// ## Corrections that reach a layout

test "a correction reaches every layout, and so does a deletion" with scenarios {
  with_server(() => {
    Show { cy, path, ids, .. } = Show([straight()])
    other = start_layout(cy)
    expect cy.put("{other}/modules/{ids[0]}", "").status() == 204
    expect cy.patch("/modules/{ids[0]}", `{"ends":{"b":{"x":1003}}}`).status() == 200
    expect [path, other].all(layout => cy.get(layout).int_at("modules.0.module.ends.b.x") == 1003)
    expect cy.delete("/modules/{ids[0]}").status() == 204
    expect [path, other].all(layout => cy.get(layout).int_at("modules.size") == 0)
  })
}

test "a correction that one layout refuses is made nowhere" with scenarios {
  with_server(() => {
    show = Show([straight(), straight()])
    (before, path) = (show.assemble("0.b-1.a").body, "/modules/{show.ids[0]}")
    renamed = json.encode(straight()).replace(`"b"`, `"east"`)
    expect show.cy.put(path, renamed).text_at("error") == "end_in_use"
    expect show.cy.get(show.path).body == before and not show.cy.get(path).contains("east")
  })
}

test "a correction that adds a reversing loop wins a race with the ready mark" with scenarios {
  with_server(() => {
    show = Show([straight()])
    seen = show.assemble("").int_at("revision")
    balloon = `{"tracks":[{"from":"a","to":"b"},{"from":"a","to":"a"}]}`
    _ = simulate(
      only: [],
      () => tasks.all(
        () => show.mark_ready(show.bo, seen),
        () => show.cy.patch("/modules/{show.ids[0]}", balloon),
      ),
    )

    layout = show.ann.get(show.path)
    expect layout.json_at("ready") == "false"
      and layout.text_at("problems.0.type") == "reversing_loop"
  })
}
