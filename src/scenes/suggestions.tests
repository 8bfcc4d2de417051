// The narrower claims that a preview suggests.
import json
import server/scenarios { TestClient }
import ../main { with_server }
import ./bodies { gfx_and_snd, laptop, manifest, package, path_of }
import ./replies { choices, is_refused, one_split, previewed_splits, served }
import ./shop { draft, open_shop, prepare_update, publish, Update }

test "a suggestion can be sent back as it is, and then spares the other model" with scenarios {
  with_server(() => {
    (eve, ann) = open_shop()
    expect publish(eve, draft(ann, "aero bolt", [package("generic", "1", "SND")])).status() == 200
    path = draft(ann, "aero", [package("codec", "2", "SND")])
    expect ann.put(path, ann.get("{path}/preview").json_at("suggestion.manifest")).status() == 200

    preview = ann.get("{path}/preview")
    expect preview.json_at("draft.manifest.packages.0.claims") == json.encode(["SND&AERO"])
    expect preview.json_at("unintended_models") == "[]" and preview.json_at("suggestion") == "null"
    expect publish(eve, path).status() == 200
    expect served("aero") == "codec" and served("bolt") == "generic"
  })
}

// Two laptops that can be told apart by their graphics, but not by their audio.
const hdmi_aero = laptop(["gpu GPU&AERO GPU", "hdmi SND"])
const hdmi_bolt = laptop(["gpu GPU&BOLT GPU", "hdmi SND"])

fn publish_inbox(eve: TestClient) {
  expect publish(eve, draft(eve, "aero bolt", [package("inbox", "1", "SND")])).status() == 200
}

// The suggestion's manifest, and each change that it gives up, as model/system/device.
fn suggested(eve: TestClient, path: Str) -> (Text, Text) {
  preview = eve.get("{path}/preview")
  given_up = List.filled_by(preview.int_at("suggestion.gives_up.size"), at => {
    ["model", "system", "device"]
      .map(field => preview.text_at("suggestion.gives_up.{at}.{field}"))
      .join("/")
  })

  (preview.json_at("suggestion.manifest"), given_up.join(" "))
}

test "a suggestion gives up a model that could only get half of a set" with scenarios {
  gfx_claims = each("GPU", "GPU&AERO")
  with_server(() => {
    (eve, _) = open_shop([hdmi_aero, hdmi_bolt])
    publish_inbox(eve)
    expect suggested(eve, draft(eve, "aero", gfx_and_snd(2, gfx_claims)))
      == (manifest("aero", gfx_and_snd(2, "", "")), "aero/os-11/gpu aero/os-11/hdmi")
  })
}

fn follow_suggestion(eve: TestClient, path: Str) {
  expect eve.put(path, suggested(eve, path).0).status() == 200
}

test "giving up one model forces giving up its lookalike, but no other" with scenarios {
  with_server(() => {
    cove = laptop(["gpu GPU&COVE GPU", "hdmi SND&COVE SND"])
    dune = laptop(["gpu GPU&AERO GPU", "hdmi SND&DUNE SND"])
    (eve, _) = open_shop([hdmi_aero, hdmi_bolt, cove, dune])
    expect publish(eve, draft(eve, "aero bolt cove dune", [package("inbox", "1", "SND")])).status()
      == 200

    set = draft(eve, "aero cove dune", gfx_and_snd(2))
    expect suggested(eve, set)
      == (
        manifest("aero cove dune", gfx_and_snd(2, "GPU&COVE", "SND&COVE")),
        "aero/os-11/gpu aero/os-11/hdmi dune/os-11/gpu dune/os-11/hdmi",
      )

    follow_suggestion(eve, set)
    expect publish(eve, set).status() == 200
    expect ["aero", "bolt", "cove", "dune"].map(model => served(model))
      == ["inbox", "inbox", "gfx snd", "inbox"]
  })
}

test "a suggestion drops a system to keep a set whole on another" with scenarios {
  with_server(() => {
    (eve, _) = open_shop([
      laptop(["gpu GPU&AERO GPU", "hdmi SND"], "os-10 os-11"),
      laptop(["gpu GPU&BOLT GPU", "hdmi SND"], "os-10"),
    ])

    for_both = manifest("aero", gfx_and_snd(2), systems: "os-10 os-11")
    expect suggested(eve, path_of(eve.post("/releases", for_both)))
      == (manifest("aero", gfx_and_snd(2)), "aero/os-10/gpu aero/os-10/hdmi")
  })
}

test "a suggestion keeps the split that the draft's preview listed" with scenarios {
  with_server(() => {
    (eve, _) = open_shop([laptop(["gpu GPU&AERO GPU", "hdmi SND&AERO&R1 SND&AERO SND"]), hdmi_bolt])
    expect publish(eve, draft(eve, "aero", [package("other", "5", "SND&AERO&R1")])).status() == 200
    set = draft(eve, "aero", gfx_and_snd(2))
    expect previewed_splits(eve, set) == one_split(set, "snd", "hdmi")
    expect suggested(eve, set) == (manifest("aero", gfx_and_snd(2, "GPU&AERO", "SND&AERO")), "")

    follow_suggestion(eve, set)
    expect previewed_splits(eve, set) == one_split(set, "snd", "hdmi")
    expect is_refused(publish(eve, set), "split_sets")
  })
}

test "a suggestion gives up a model whose split it can't keep" with scenarios {
  with_server(() => {
    (eve, _) = open_shop([laptop(["gpu GPU&AERO GPU", "hdmi SND&AERO SND"]), hdmi_bolt])
    expect publish(eve, draft(eve, "aero", [package("other", "1", "SND&AERO")])).status() == 200
    expect suggested(eve, draft(eve, "aero", gfx_and_snd(2)))
      == (manifest("aero", gfx_and_snd(2, "", "")), "aero/os-11/gpu")
  })
}

test "a suggestion for one package gives up only the device that it has to" with scenarios {
  with_server(() => {
    (eve, _) = open_shop([hdmi_aero, hdmi_bolt])
    publish_inbox(eve)
    expect suggested(eve, draft(eve, "aero", [package("all", "2", "GPU SND")]))
      == (manifest("aero", [package("all", "2.0.0.0", "GPU&AERO")]), "aero/os-11/hdmi")
  })
}

test "a suggestion for one package may split a live set, which the next preview shows"
    with scenarios {
  with_server(() => {
    (eve, _) = open_shop([laptop(["g G", "a A"]), laptop(["a A"])])
    set = draft(eve, "aero", gfx_and_snd(1, "G", "A"))
    expect publish(eve, set, ["accept_unintended"]).status() == 200

    both = draft(eve, "aero", [package("both", "2", "G A")])
    expect previewed_splits(eve, both) == "[]"
    expect suggested(eve, both)
      == (manifest("aero", [package("both", "2.0.0.0", "G")]), "aero/os-11/a")

    follow_suggestion(eve, both)
    expect previewed_splits(eve, both) == one_split(set, "gfx", "g")
    expect is_refused(publish(eve, both), "split_sets")
  })
}

test "a suggestion keeps `replaces`, unless another model would lose its driver" with scenarios {
  with_server(() => {
    Update { eve, ann, v1, v2 } = prepare_update()
    expect ann.put(v2, manifest("aero", gfx_and_snd(2), [v1])).status() == 200
    expect ann.get("{v2}/preview").json_at("unintended_models") == `["bolt"]`
    expect suggested(ann, v2) == (manifest("aero", gfx_and_snd(2, "GPU&AERO", "SND"), [v1]), "")

    expect eve.put("/models/cove", laptop(["hdmi SND"])).status() == 201
      and choices("cove") == "snd1"
    preview = ann.get("{v2}/preview")
    expect preview.json_at("unintended_models") == `["bolt","cove"]`
    expect preview.json_at("suggestion") == "null"
  })
}

test "a suggestion only gives up what would stay as it is today" with scenarios {
  with_server(() => {
    Update { eve, ann, v1, .. } = prepare_update()
    expect eve.put("/models/aero", laptop(["gpu GPU&AERO GPU", "hdmi SND&AERO SND", "cam C"]))
        .status()
      == 200
    expect eve.put("/models/bolt", laptop(["gpu GPU&BOLT GPU", "cam C"])).status() == 200
    set = draft(ann, "aero", gfx_and_snd(2) + [package("cam", "2", "C")], [v1])
    expect ann.get("{set}/preview").json_at("suggestion") == "null"

    single = draft(ann, "aero", [package("all", "2", "GPU SND C")], [v1])
    expect suggested(ann, single)
      == (manifest("aero", [package("all", "2.0.0.0", "SND GPU&AERO")], [v1]), "aero/os-11/cam")
  })
}
