// These tests run the real server on a simulated network, disk and clock.
import json
import server/scenarios { TestClient, anonymous, as_user }
import ./samples { straight }

fn with_server(scenario: fn()) { scenarios.run(main, scenario) }

fn sign_up(name: Str) -> TestClient {
  as_user(name).with_login(anonymous().post("/join", "name={name}&password={name}+password", :form))
}

test "a member registers a module, if its measurements make sense" with scenarios {
  with_server(() => {
    (ann, body) = (sign_up("ann"), json.encode(straight()))
    expect ann.post("/modules", body).status() == 201
    expect anonymous().post("/modules", body).status() == 401

    flat = ann.post("/modules", body.replace("-200", "200"))
    expect flat.status() == 400 and flat.text_at("field") == "outline"
  })
}
