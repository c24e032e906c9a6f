// Accounts, and who takes part in a layout.
import json
import server/scenarios { Reply, TestClient, anonymous }
import /src/main { with_server }
import /src/modules { Module }
import /src/sample_edits { lift, turn }
import /src/samples { straight }
import ./club { Show, give_role, register, sign_up, start_layout }

// ## Accounts

fn log_in(name: Str, password: Str) -> Reply {
  anonymous().post("/login", json.object().put("name", name).put("password", password).finish())
}

test "logging in gives a second token, and logging out ends just that one" with scenarios {
  with_server(() => {
    first = sign_up("ann")
    expect log_in("ann", "a wrong password").status() == 401

    accepted = log_in("ann", "ann password")
    expect accepted.status() == 200
    second = anonymous().with_header("authorization", "Bearer {accepted.text_at("token")}")
    expect second.get("/modules").status() == 200
    expect second.post("/logout", "").status() == 204
    expect second.get("/modules").status() == 401 and first.get("/modules").status() == 200
  })
}

// ## Roles

test "the organizer says who takes part, and anyone else may leave" with scenarios {
  with_server(() => {
    (ann, bo) = (sign_up("ann"), sign_up("bo"))
    path = start_layout(ann)
    expect give_role(ann, path, "nobody", "planner").status() == 404
    expect give_role(ann, path, "ann", "planner").status() == 409
    expect give_role(ann, path, "bo", "organizer").status() == 409
    expect give_role(ann, path, "bo", "planner").status() == 204
    expect give_role(bo, path, "ann", "exhibitor").status() == 403
      and bo.delete(path).status() == 403

    roster = bo.get("{path}/members")
    expect roster.text_at("members.1.name") == "bo"
      and roster.text_at("members.1.role") == "planner"
    anns_place = "{path}/members/{roster.text_at("members.0.id")}"
    expect bo.delete(anns_place).status() == 403 and ann.delete(anns_place).status() == 409
    expect bo.delete("{path}/members/{roster.text_at("members.1.id")}").status() == 204
    expect bo.get(path).status() == 404
  })
}

test "a member whose name has an @ can take part" with scenarios {
  with_server(() => {
    (ann, bo) = (sign_up("ann"), sign_up("bo@example.com"))
    path = start_layout(ann)
    expect give_role(ann, path, bo.name, "exhibitor").status() == 204
    expect bo.get(path).status() == 200
  })
}

// ## Repeated requests, after a part has ended

// Bo makes each kind of planner's request, always under the same idempotency key.
fn Show.statuses_of_keyed_changes(self, seen: Int) -> List<Int> {
  [
    @mark_ready(@bo.with_header("idempotency-key", "ready"), seen).status(),
    @send(@bo.with_header("idempotency-key", "turn"), seen, [turn("0")]).status(),
    @bo.with_header("idempotency-key", "rename").patch(@path, `{"name":"Fair"}`).status(),
  ]
}

test "a planner who can no longer see a layout can't get it by repeating a request" with scenarios {
  is_deleted = each(false, true)
  with_server(() => {
    show = Show([straight()])
    seen = show.assemble("").int_at("revision")
    for _ in 0..2 {
      expect show.statuses_of_keyed_changes(seen) == [200, 200, 200]
    }

    bos_place = show.bos_place()
    expect show.ann.delete(if is_deleted { show.path } else { bos_place }).status() == 204
    expect show.statuses_of_keyed_changes(seen) == [404, 404, 404]
  })
}

// Sends every kind of write that ends nobody's part, each under an idempotency key of its own.
fn Show.send_every_write(self, member: TestClient, own_module: Str, seen: Int) -> List<Reply> {
  keyed = List.filled_by(6, i => member.with_header("idempotency-key", "{i}"))
  [
    @mark_ready(keyed[0], seen),
    @send(keyed[1], seen, [lift("0")]),
    keyed[2].patch(@path, `{"name":"Fair"}`),
    keyed[3].put("{@path}/modules/{own_module}", ""),
    keyed[4].delete("{@path}/modules/{own_module}"),
    give_role(keyed[5], @path, "cy", "planner"),
  ]
}

type Parting = leaves | is_dismissed | loses_the_layout | deletes_the_layout

test "however someone's part ends, no repeat shows them another member's module" with scenarios {
  parting = each(Parting.all)
  with_server(() => {
    show = Show([Module { ..straight(), name: "Viaduct" }])
    member = if parting is :deletes_the_layout { show.ann } else { show.bo }
    (own, seen) = (register(member, straight()), show.assemble("").int_at("revision"))
    expect show.send_every_write(member, own, seen).any(reply => reply.contains("Viaduct"))

    bos_place = show.bos_place()
    ended = match parting {
      :leaves => show.bo.delete(bos_place)
      :is_dismissed => show.ann.delete(bos_place)
      :loses_the_layout | :deletes_the_layout => show.ann.delete(show.path)
    }

    expect ended.status() == 204
    expect not show.send_every_write(member, own, seen).any(reply => reply.contains("Viaduct"))
  })
}
