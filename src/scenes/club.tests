// The members and requests that the scenes share. A scene is a test that runs the real server, on a
// simulated network, disk and clock.
import json { Json }
import server/scenarios { Reply, TestClient, anonymous, as_user }
import /src/edits { Edit }
import /src/halls { Obstacles }
import /src/modules { Module }
import /src/polygon { Polygon }
import /src/sample_edits { connect_each, place }
import /src/samples { hall, joint, rectangle }

// ## Members, modules and layouts

pub fn sign_up(name: Str) -> TestClient {
  as_user(name).with_login(anonymous().post("/join", "name={name}&password={name}+password", :form))
}

pub fn register(owner: TestClient, module: Module) -> Text {
  owner.post("/modules", json.encode(module)).text_at("id")
}

// Returns the new layout's path.
pub fn start_layout(organizer: TestClient) -> Text {
  body = json.object().put("name", "{organizer.name}'s show").put("hall", hall()).finish()
  "/layouts/{organizer.post("/layouts", body).text_at("id")}"
}

// The body that starts a layout. The length is JSON, so that it can be a bad one.
pub fn layout_with_train(length: Str) -> Text {
  `{"name":"Show","hall":` + json.encode(hall()) + `,"longest_train_mm":` + length + "}"
}

pub fn give_role(organizer: TestClient, path: Str, name: Str, role: Str) -> Reply {
  organizer.post("{path}/members", json.object().put("name", name).put("role", role).finish())
}

// Returns the module's id.
pub fn bring(owner: TestClient, path: Str, module: Module) -> Text {
  id = register(owner, module)
  expect owner.put("{path}/modules/{id}", "").status() == 204
  id
}

pub fn problem_types(reply: Reply) -> List<Text> {
  List.filled_by(reply.int_at("problems.size"), i => reply.text_at("problems.{i}.type"))
}

// ## A layout with three members

// Ann organizes the layout, Bo plans it, and Cy has brought its modules.
pub data Show { ann: TestClient, bo: TestClient, cy: TestClient, path: Text, ids: List<Text> }

pub fn Show.new(modules: [Module]) -> Show {
  (ann, bo, cy) = (sign_up("ann"), sign_up("bo"), sign_up("cy"))
  path = start_layout(ann)
  expect give_role(ann, path, "bo", "planner").status() == 204
  expect give_role(ann, path, "cy", "exhibitor").status() == 204
  Show { ann, bo, cy, path, ids: modules.map(module => bring(cy, path, module)) }
}

// The tests name a module by its position in `ids`, as in `lift("0")` or "0.b-1.a". This puts the
// real ids in their JSON.
pub fn Show.with_ids(self, take text: Text) -> Text {
  for index, id in @ids {
    text = text.replace(`"module":"` + "{index}\"", `"module":"` + "{id}\"")
  }

  text
}

pub fn Show.joint_json(self, text: Str) -> Text { @with_ids(json.encode(joint(text))) }

pub fn Show.joints_json(self, joints: Str) -> Text {
  @with_ids(json.encode(joints.words().map(text => joint(text))))
}

// The path by which Bo leaves or is removed.
pub fn Show.bos_place(self) -> Text {
  "{@path}/members/{@ann.get("{@path}/members").text_at("members.1.id")}"
}

pub fn Show.revision(self) -> Int { @bo.get(@path).int_at("revision") }

pub fn Show.send(self, planner: TestClient, revision: Int, edits: List<Edit>) -> Reply {
  body = json.object().put("revision", revision).put("edits", edits).finish()
  planner.post("{@path}/edits", @with_ids(body))
}

// Stands the first module in the hall, and makes these joints.
pub fn Show.assemble(self, joints: Str) -> Reply {
  @send(@bo, @revision(), [place("0", 5000)] + connect_each(joints))
}

pub fn Show.mark_ready(self, planner: TestClient, revision: Int) -> Reply {
  planner.post("{@path}/ready", json.object().put("revision", revision).finish())
}

// The assembly list's `max_train_mm`.
pub fn Show.limit(self) -> Int { @cy.get("{@path}/assembly").int_at("max_train_mm") }

// Its owner corrects the x of the first module's end b.
pub fn Show.move_end(self, x: Int) -> Reply {
  @cy.patch("/modules/{@ids[0]}", `{"ends":{"b":{"x":` + "{x}}}}")
}

// ## Patches of a layout

// The body of a layout's PATCH. Whatever is none is left out.
pub data Patch is Json {
  name: Text? = none,
  hall: SentHall? = none,
  longest_train_mm: Int? = none,
  revision: Int? = none,
}

pub data SentHall is Json { walls: Polygon, obstacles: Obstacles? = none }

// This leaves out the obstacles.
pub fn hall_to(x: Int) -> SentHall { SentHall { walls: rectangle(0, 0, x, 20_000) } }

pub fn Show.patch(self, planner: TestClient, patch: Patch) -> Reply {
  planner.patch(@path, json.encode(patch))
}

pub fn Show.set_train(self, planner: TestClient, length_mm: Int) -> Reply {
  @patch(planner, Patch { longest_train_mm: length_mm })
}
