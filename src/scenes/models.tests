// Registering models.
import server/scenarios { kill, start }
import ../main { with_server }
import ./bodies { aero, bolt }
import ./shop { log_in, sign_up }

test "a model is registered, replaced and kept through a crash" with scenarios {
  with_server(() => {
    eve = log_in("eve")
    expect eve.get("/models/aero").status() == 404
    expect eve.put("/models/aero", bolt).status() == 201
    expect eve.put("/models/aero", aero.lower_ascii()).status() == 200
    expect sign_up("ann").put("/models/aero", bolt).status() == 403

    kill()
    start([])
    expect eve.get("/models/aero").body == aero
  })
}

test "a model that is ambiguous or incomplete is refused" with scenarios {
  with_server(() => {
    eve = log_in("eve")
    for body in [
      aero.replace("os-10", "os-11"),
      aero.replace(`"amp"`, `"audio"`),
      aero.replace("SND&AERO", "snd"),
      aero.replace("SND&AERO", "SND AERO"),
      bolt.replace(`"os-11"`, ""),
      bolt.replace(`"SND&BOLT","SND"`, ""),
    ] {
      expect eve.put("/models/aero", body).status() == 400
    }
  })
}
