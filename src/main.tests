// These tests run the real server on a simulated network, disk and clock.
import server/scenarios { TestClient, anonymous, as_user, kill, start }

fn with_server(scene: fn()) {
  scenarios.run(main, settings: ["ENGINEER_NAME=eve", "ENGINEER_PASSWORD=eve password"], scene)
}

fn sign_up(name: Str) -> TestClient {
  as_user(name).with_login(anonymous().post("/join", "name={name}&password={name}+password", :form))
}

fn log_in(name: Str) -> TestClient {
  as_user(name)
    .with_login(anonymous().post("/login", "name={name}&password={name}+password", :form))
}

// Two laptops with the same audio chip, each wired in its own way.
const aero = `{"systems":["os-10","os-11"],"devices":[{"name":"audio","identifiers":["SND&AERO","SND"]},{"name":"amp","identifiers":["AMP&AERO","AMP"]}]}`
const bolt = `{"systems":["os-11"],"devices":[{"name":"audio","identifiers":["SND&BOLT","SND"]}]}`

test "a model is registered, replaced and kept through a crash" with scenarios {
  with_server(() => {
    eve = log_in("eve")
    expect eve.get("/models/aero").status() == 404
    expect eve.put("/models/aero", bolt).status() == 201
    expect eve.put("/models/aero", aero.lower_ascii()).status() == 200
    expect sign_up("ann").put("/models/aero", bolt).status() == 403

    kill()
    start([])
    expect eve.get("/models/aero").body == aero
  })
}

test "a model that is ambiguous or incomplete is refused" with scenarios {
  with_server(() => {
    eve = log_in("eve")
    for body in [
      aero.replace("os-10", "os-11"),
      aero.replace(`"amp"`, `"audio"`),
      aero.replace("SND&AERO", "snd"),
      aero.replace("SND&AERO", "SND AERO"),
      bolt.replace(`"os-11"`, ""),
      bolt.replace(`"SND&BOLT","SND"`, ""),
    ] {
      expect eve.put("/models/aero", body).status() == 400
    }
  })
}
