// Saving and editing drafts.
import server/scenarios
import ../main { with_server }
import ./bodies { manifest, package, path_of }
import ./shop { add_member, log_in }

test "a draft is for its vendor and the engineers" with scenarios {
  with_server(() => {
    eve = log_in("eve")
    (ann, bo) = (add_member(eve, "ann", :vendor), add_member(eve, "bo", :vendor))
    first = manifest("aero", [package("codec", "1.0.0.0", "SND")])
    second = manifest("aero", [package("codec", "1.1.0.0", "SND&AERO")])
    path = path_of(ann.post("/releases", first))

    expect [bo.get(path), bo.put(path, second), bo.delete(path)].all(reply => reply.status() == 404)
    expect bo.get("/releases").int_at("items.size") == 0
    for reader in [ann, eve] {
      expect reader.get(path).json_at("manifest") == first
      expect reader.get("/releases").text_at("items.0.packages.0") == "codec 1.0.0.0"
    }

    expect eve.put(path, second).text_at("vendor") == "ann"
    expect ann.get(path).json_at("manifest") == second
    expect ann.delete(path).status() == 204 and ann.get(path).status() == 404
  })
}

test "a manifest that is ambiguous or incomplete is refused" with scenarios {
  with_server(() => {
    eve = log_in("eve")
    for body in [
      manifest("aero", []),
      manifest("aero", [package("codec", "1", "SND"), package("codec", "2", "AMP")]),
      manifest("aero", [package("codec", "1", "SND snd")]),
      manifest("aero", [package("codec", "new", "SND")]),
      manifest("Aero", [package("codec", "1", "SND")]),
    ] {
      expect eve.post("/releases", body).status() == 400
    }
  })
}
