// These tests run the real server on a simulated network, disk and clock.
import json
import tasks
import server/access_test { Customer }
import server/request_search
import server/scenarios { TestClient, anonymous, kill, start }
import server/two_worlds
import ./scenes/bodies { aero, gfx_and_snd, ids_of, laptop, manifest, package, path_of }
import ./scenes/replies {
  changes, choices, choices_in, chosen, has_status, is_refused, one_split, previewed_splits, served,
}
import ./scenes/shop {
  add_member, approval, draft, get_downloads, log_in, open_shop, prepare_update, publish, replacing,
  Update, withdraw,
}

// The tests in scenes/ use this too.
pub fn with_server(scene: fn()) {
  scenarios.run(main, settings: ["ENGINEER_NAME=eve", "ENGINEER_PASSWORD=eve password"], scene)
}

test "a suggestion can be sent back as it is, and then spares the other model" with scenarios {
  with_server(() => {
    (eve, ann) = open_shop()
    expect publish(eve, draft(ann, "aero bolt", [package("generic", "1", "SND")])).status() == 200
    path = draft(ann, "aero", [package("codec", "2", "SND")])
    expect ann.put(path, ann.get("{path}/preview").json_at("suggestion.manifest")).status() == 200

    preview = ann.get("{path}/preview")
    expect preview.json_at("draft.manifest.packages.0.claims") == json.encode(["SND&AERO"])
    expect preview.json_at("unintended_models") == "[]" and preview.json_at("suggestion") == "null"
    expect publish(eve, path).status() == 200
    expect served("aero") == "codec" and served("bolt") == "generic"
  })
}

// Two laptops that can be told apart by their graphics, but not by their audio.
const hdmi_aero = laptop(["gpu GPU&AERO GPU", "hdmi SND"])
const hdmi_bolt = laptop(["gpu GPU&BOLT GPU", "hdmi SND"])

fn publish_inbox(eve: TestClient) {
  expect publish(eve, draft(eve, "aero bolt", [package("inbox", "1", "SND")])).status() == 200
}

// The suggestion's manifest, and each change that it gives up, as model/system/device.
fn suggested(eve: TestClient, path: Str) -> (Text, Text) {
  preview = eve.get("{path}/preview")
  given_up = List.filled_by(preview.int_at("suggestion.gives_up.size"), at => {
    ["model", "system", "device"]
      .map(field => preview.text_at("suggestion.gives_up.{at}.{field}"))
      .join("/")
  })

  (preview.json_at("suggestion.manifest"), given_up.join(" "))
}

fn follow_suggestion(eve: TestClient, path: Str) {
  expect eve.put(path, suggested(eve, path).0).status() == 200
}

test "a suggestion gives up a model that could only get half of a set" with scenarios {
  gfx_claims = each("GPU", "GPU&AERO")
  with_server(() => {
    (eve, _) = open_shop([hdmi_aero, hdmi_bolt])
    publish_inbox(eve)
    expect suggested(eve, draft(eve, "aero", gfx_and_snd(2, gfx_claims)))
      == (manifest("aero", gfx_and_snd(2, "", "")), "aero/os-11/gpu aero/os-11/hdmi")
  })
}

test "giving up one model forces giving up its lookalike, but no other" with scenarios {
  with_server(() => {
    cove = laptop(["gpu GPU&COVE GPU", "hdmi SND&COVE SND"])
    dune = laptop(["gpu GPU&AERO GPU", "hdmi SND&DUNE SND"])
    (eve, _) = open_shop([hdmi_aero, hdmi_bolt, cove, dune])
    expect publish(eve, draft(eve, "aero bolt cove dune", [package("inbox", "1", "SND")])).status()
      == 200

    set = draft(eve, "aero cove dune", gfx_and_snd(2))
    expect suggested(eve, set)
      == (
        manifest("aero cove dune", gfx_and_snd(2, "GPU&COVE", "SND&COVE")),
        "aero/os-11/gpu aero/os-11/hdmi dune/os-11/gpu dune/os-11/hdmi",
      )

    follow_suggestion(eve, set)
    expect publish(eve, set).status() == 200
    expect ["aero", "bolt", "cove", "dune"].map(model => served(model))
      == ["inbox", "inbox", "gfx snd", "inbox"]
  })
}

test "a suggestion drops a system to keep a set whole on another" with scenarios {
  with_server(() => {
    (eve, _) = open_shop([
      laptop(["gpu GPU&AERO GPU", "hdmi SND"], "os-10 os-11"),
      laptop(["gpu GPU&BOLT GPU", "hdmi SND"], "os-10"),
    ])

    for_both = manifest("aero", gfx_and_snd(2), systems: "os-10 os-11")
    expect suggested(eve, path_of(eve.post("/releases", for_both)))
      == (manifest("aero", gfx_and_snd(2)), "aero/os-10/gpu aero/os-10/hdmi")
  })
}

test "a suggestion keeps the split that the draft's preview listed" with scenarios {
  with_server(() => {
    (eve, _) = open_shop([laptop(["gpu GPU&AERO GPU", "hdmi SND&AERO&R1 SND&AERO SND"]), hdmi_bolt])
    expect publish(eve, draft(eve, "aero", [package("other", "5", "SND&AERO&R1")])).status() == 200
    set = draft(eve, "aero", gfx_and_snd(2))
    expect previewed_splits(eve, set) == one_split(set, "snd", "hdmi")
    expect suggested(eve, set) == (manifest("aero", gfx_and_snd(2, "GPU&AERO", "SND&AERO")), "")

    follow_suggestion(eve, set)
    expect previewed_splits(eve, set) == one_split(set, "snd", "hdmi")
    expect is_refused(publish(eve, set), "split_sets")
  })
}

test "a suggestion gives up a model whose split it can't keep" with scenarios {
  with_server(() => {
    (eve, _) = open_shop([laptop(["gpu GPU&AERO GPU", "hdmi SND&AERO SND"]), hdmi_bolt])
    expect publish(eve, draft(eve, "aero", [package("other", "1", "SND&AERO")])).status() == 200
    expect suggested(eve, draft(eve, "aero", gfx_and_snd(2)))
      == (manifest("aero", gfx_and_snd(2, "", "")), "aero/os-11/gpu")
  })
}

test "a suggestion for one package gives up only the device that it has to" with scenarios {
  with_server(() => {
    (eve, _) = open_shop([hdmi_aero, hdmi_bolt])
    publish_inbox(eve)
    expect suggested(eve, draft(eve, "aero", [package("all", "2", "GPU SND")]))
      == (manifest("aero", [package("all", "2.0.0.0", "GPU&AERO")]), "aero/os-11/hdmi")
  })
}

test "`replaces` is empty if it's left out, and has at most 100 different ids" with scenarios {
  with_server(() => {
    Update { ann, v1, v2, .. } = prepare_update()
    expect ann.get(v2).json_at("manifest.replaces") == ids_of([v1])
    expect ann.put(v2, replacing([]).replace(`,"replaces":[]`, "")).json_at("manifest.replaces")
      == "[]"

    expect ann.put(v2, replacing([v1, v1])).status() == 400
    expect ann.put(v2, replacing(List.filled_by(101, at => "{at}"))).status() == 400
    expect is_refused(ann.put(v2, replacing(List.filled_by(100, at => "{at}"))), "cannot_replace")
  })
}

test "a draft can only replace a live release of its own vendor" with scenarios {
  with_server(() => {
    Update { eve, ann, v1, v2 } = prepare_update()
    bob = add_member(eve, "bob", :vendor)
    his = draft(bob, "aero", gfx_and_snd(2))
    refusal = bob.post("/releases", replacing(["unknown"]))
    expect is_refused(refusal, "cannot_replace")
    for reply in [
      bob.post("/releases", replacing([v1])),
      bob.post("/releases", replacing([v2])),
      bob.post("/releases", replacing([""])),
      bob.post("/releases", replacing(["x".repeat(100_000)])),
      bob.put(his, replacing([v1])),
      eve.put(his, replacing([v1])),
      ann.post("/releases", replacing([v1, v2])),
      ann.put(v2, replacing([v2])),
    ] {
      expect reply.status() == 409 and reply.body == refusal.body
    }

    expect eve.put(v2, replacing([v1])).status() == 200
  })
}

test "a draft whose release was withdrawn can't be previewed or published until it's edited"
    with scenarios {
  with_server(() => {
    Update { eve, ann, v1, v2 } = prepare_update()
    expect ann.put(v2, manifest("aero bolt", gfx_and_snd(3), [v1])).json_at("files") == "\{}"
    body = approval(eve, v2)
    expect withdraw(eve, v1).status() == 200

    expect is_refused(ann.get("{v2}/preview"), "cannot_replace")
    expect is_refused(eve.post("{v2}/publish", body), "cannot_replace")
    expect ann.put("{v2}/files/gfx", "abc", :text).status() == 204
    expect ann.put(v2, replacing([])).status() == 200 and ann.get("{v2}/preview").status() == 200
  })
}

test "an update takes every device from the release that it replaces" with scenarios {
  with_server(() => {
    Update { eve, ann, v1, v2 } = prepare_update()
    alongside = ann.get("{draft(ann, "aero bolt", gfx_and_snd(2))}/preview")
    expect changes(alongside) == ["aero/hdmi snd1 snd2", "bolt/gpu - gfx2"]
    expect alongside.int_at("split_sets.size") == 2
    expect alongside.json_at("outranked_by") == ids_of([v1])

    preview = ann.get("{v2}/preview")
    expect changes(preview) == ["aero/gpu gfx1 gfx2", "aero/hdmi snd1 snd2", "bolt/gpu - gfx2"]
    expect preview.json_at("split_sets") == "[]" and preview.json_at("outranked_by") == "[]"
    expect has_status(publish(eve, v2), "live")

    for _ in 0..2 {
      expect choices("aero") == "gfx2 snd2" and choices("bolt") == "gfx2"
      expect served("aero") == "gfx snd" and served("bolt") == "gfx snd"
      expect has_status(ann.get(v1), "replaced", v2)
      expect ann.get("/releases").text_at("items.0.status") == "replaced"
      expect anonymous().get("{v1}/files/gfx").body == "gfx for aero"
      for reply in [
        ann.put(v1, replacing([])),
        ann.put("{v1}/files/gfx", "swapped", :text),
        ann.get("{v1}/preview"),
        eve.post("{v1}/publish", `{"fingerprint":""}`),
        ann.delete(v1),
      ] {
        expect is_refused(reply, "replaced")
      }

      kill()
      start([])
    }
  })
}

test "an engineer has to accept leaving a device with no driver, last of all" with scenarios {
  with_server(() => {
    Update { eve, ann, v1, v2 } = prepare_update()
    expect ann.put(v2, manifest("aero", gfx_and_snd(2)[..1], [v1])).status() == 200
    expect is_refused(publish(eve, v2), "unintended_changes")

    expect ann.put(v2, manifest("aero bolt", gfx_and_snd(2)[..1], [v1])).status() == 200
    expect changes(ann.get("{v2}/preview")).has("aero/hdmi snd1 -")
    expect is_refused(publish(eve, v2), "no_driver") and has_status(ann.get(v1), "live")
    expect publish(eve, v2, ["accept_no_driver"]).status() == 200
    expect choices("aero") == "gfx2 -"
  })
}

// Publishes Bob's set, which is older and more general than v1, and returns its path.
fn publish_base(eve: TestClient) -> Text {
  bob = add_member(eve, "bob", :vendor)
  base = draft(bob, "aero bolt", [package("bgfx", "0.5", "GPU"), package("bsnd", "0.5", "SND")])
  expect publish(eve, base).status() == 200
  base
}

test "a replacement may split the set that a laptop falls back on" with scenarios {
  with_server(() => {
    Update { eve, ann, v1, .. } = prepare_update()
    base = publish_base(eve)
    path = draft(ann, "aero", [package("gfx", "2", "GPU&AERO")], [v1])
    preview = ann.get("{path}/preview")
    expect changes(preview) == ["aero/gpu gfx1 gfx2", "aero/hdmi snd1 bsnd0"]
    expect preview.json_at("split_sets") == one_split(base, "bgfx", "gpu")
    expect is_refused(publish(eve, path), "split_sets")
  })
}

test "a preview names whatever outranks the draft, but not in its fingerprint" with scenarios {
  with_server(() => {
    Update { eve, ann, v1, .. } = prepare_update()
    base = publish_base(eve)
    path = draft(ann, "aero", [package("gfx", "0.1", "GPU")])
    seen = ann.get("{path}/preview")
    expect seen.json_at("outranked_by") == ids_of([v1, base])

    later = draft(ann, "aero", [package("later", "0.2", "GPU")])
    expect publish(eve, later).status() == 200
    now = ann.get("{path}/preview")
    expect now.json_at("outranked_by") == ids_of([v1, base, later])
    expect now.text_at("fingerprint") == seen.text_at("fingerprint")
  })
}

test "a suggestion keeps `replaces`, unless another model would lose its driver" with scenarios {
  with_server(() => {
    Update { eve, ann, v1, v2 } = prepare_update()
    expect ann.put(v2, manifest("aero", gfx_and_snd(2), [v1])).status() == 200
    expect ann.get("{v2}/preview").json_at("unintended_models") == `["bolt"]`
    expect suggested(ann, v2) == (manifest("aero", gfx_and_snd(2, "GPU&AERO", "SND"), [v1]), "")

    expect eve.put("/models/cove", laptop(["hdmi SND"])).status() == 201
      and choices("cove") == "snd1"
    preview = ann.get("{v2}/preview")
    expect preview.json_at("unintended_models") == `["bolt","cove"]`
    expect preview.json_at("suggestion") == "null"
  })
}

test "a suggestion only gives up what would stay as it is today" with scenarios {
  with_server(() => {
    Update { eve, ann, v1, .. } = prepare_update()
    expect eve.put("/models/aero", laptop(["gpu GPU&AERO GPU", "hdmi SND&AERO SND", "cam C"]))
        .status()
      == 200
    expect eve.put("/models/bolt", laptop(["gpu GPU&BOLT GPU", "cam C"])).status() == 200
    set = draft(ann, "aero", gfx_and_snd(2) + [package("cam", "2", "C")], [v1])
    expect ann.get("{set}/preview").json_at("suggestion") == "null"

    single = draft(ann, "aero", [package("all", "2", "GPU SND C")], [v1])
    expect suggested(ann, single)
      == (manifest("aero", [package("all", "2.0.0.0", "SND GPU&AERO")], [v1]), "aero/os-11/cam")
  })
}

test "of two drafts that replace one release, only one goes live" with scenarios {
  at_once = each(false, true)
  with_server(() => {
    Update { eve, ann, v1, v2 } = prepare_update()
    paths = [v2, draft(ann, "aero bolt", gfx_and_snd(3), [v1])]
    bodies = paths.map(path => approval(eve, path))
    replies = if at_once {
      simulate(only: [], () => tasks.map_index(2, i => eve.post("{paths[i]}/publish", bodies[i])))
    } else {
      List.filled_by(2, i => eve.post("{paths[i]}/publish", bodies[i]))
    }

    won = replies.find_where(reply => reply.status() == 200) else panic("neither went live")
    expect is_refused(replies[1 - won], "cannot_replace")
    expect is_refused(ann.get("{paths[1 - won]}/preview"), "cannot_replace")
    expect has_status(ann.get(v1), "replaced", paths[won])
  })
}

fn all_downloads() -> List<Text> { ["aero", "bolt"].map(model => get_downloads(model).body) }

test "a withdrawal brings back what was replaced, with its old place in a tie" with scenarios {
  with_server(() => {
    Update { eve, ann, v1, v2 } = prepare_update()
    rival = draft(add_member(eve, "bob", :vendor), "aero", [package("rival", "1", "SND")])
    expect publish(eve, rival).status() == 200 and publish(eve, v2).status() == 200

    kill()
    start([])
    expect withdraw(ann, v1).status() == 403 and withdraw(ann, v2).status() == 403
    expect has_status(withdraw(eve, v2), "draft") and has_status(ann.get(v1), "live")
    expect choices("aero") == "gfx1 snd1" and choices("bolt") == "-"
    expect ann.get(v2).json_at("manifest.replaces") == ids_of([v1])
    expect publish(eve, v2).status() == 200 and has_status(ann.get(v1), "replaced", v2)
  })
}

test "a replaced release that is withdrawn never comes back" with scenarios {
  with_server(() => {
    Update { eve, ann, v1, v2 } = prepare_update()
    at_start = all_downloads()
    expect publish(eve, v2).status() == 200
    v3 = draft(ann, "aero bolt", gfx_and_snd(3), [v2])
    expect publish(eve, v3).status() == 200 and withdraw(eve, v3).status() == 200
    expect has_status(ann.get(v2), "live") and has_status(ann.get(v1), "replaced", v2)

    expect publish(eve, v3).status() == 200
    with_v3 = all_downloads()
    expect has_status(withdraw(eve, v2), "draft") and all_downloads() == with_v3
    expect anonymous().get("{v2}/files/gfx").status() == 404
    expect has_status(ann.get(v1), "replaced", v3)

    expect withdraw(eve, v3).status() == 200
    expect has_status(ann.get(v1), "live") and all_downloads() == at_start
    expect is_refused(ann.get("{v3}/preview"), "cannot_replace") and ann.delete(v3).status() == 204
  })
}

test "an approval doesn't outlive a rollback, though another draft's does" with scenarios {
  with_server(() => {
    (eve, _) = open_shop([laptop(["audio A", "wifi W"])])
    v1 = draft(eve, "aero", [package("codec", "1", "A")])
    expect publish(eve, v1).status() == 200
    radio = draft(eve, "aero", [package("radio", "1", "W")])
    for_radio = approval(eve, radio)

    v2 = draft(eve, "aero", [package("codec", "2", "A")], [v1])
    (retrying, first) = (eve.with_header("idempotency-key", "k"), approval(eve, v2))
    published = retrying.post("{v2}/publish", first)
    expect published.status() == 200 and withdraw(eve, v2).status() == 200
    expect retrying.post("{v2}/publish", first).body == published.body
    expect choices("aero") == "codec1 -"

    expect is_refused(eve.post("{v2}/publish", first), "stale_preview")
    expect eve.put(v2, eve.get(v2).json_at("manifest")).status() == 200
    expect is_refused(eve.post("{v2}/publish", first), "stale_preview")
    kill()
    start([])
    expect is_refused(eve.post("{v2}/publish", first), "stale_preview")
    expect eve.post("{radio}/publish", for_radio).status() == 200

    // It goes live again, and this time is withdrawn while it's replaced.
    expect changes(eve.get("{v2}/preview")) == ["aero/audio codec1 codec2"]
    second = approval(eve, v2)
    expect eve.post("{v2}/publish", second).status() == 200
    v3 = draft(eve, "aero", [package("codec", "3", "A")], [v2])
    expect publish(eve, v3).status() == 200 and withdraw(eve, v2).status() == 200
    expect is_refused(eve.post("{v2}/publish", second), "cannot_replace")
    expect withdraw(eve, v3).status() == 200 and choices("aero") == "codec1 radio1"
    for body in [first, second] {
      expect is_refused(eve.post("{v2}/publish", body), "stale_preview")
    }

    expect publish(eve, v2).status() == 200
  })
}

type Detour = same_manifest | edit_and_undo | same_file | same_model | restart
data Rollback { is_replaced: Bool, detours: List<Detour> }

test "however a release comes back to where it was, only a new preview publishes it" (
  rollbacks: List<Rollback>,
) with scenarios {
  set_time_limit(2m)
  with_server(() => {
    (eve, ann) = open_shop()
    packages = [package("amp", "1", "AMP")]
    path = draft(ann, "aero", packages)
    var used = List<Text>()
    for rollback in rollbacks.first_items(3) {
      fresh = approval(eve, path)
      expect eve.post("{path}/publish", fresh).status() == 200
      used.push(fresh)
      if rollback.is_replaced {
        update = draft(ann, "aero", [package("amp", "2", "AMP")], [path])
        expect publish(eve, update).status() == 200
        expect withdraw(eve, path).status() == 200 and withdraw(eve, update).status() == 200
      } else {
        expect withdraw(eve, path).status() == 200
      }

      for detour in rollback.detours.first_items(3) {
        match detour {
          :same_manifest => expect ann.put(path, manifest("aero", packages)).status() == 200
          :edit_and_undo => for intended in ["bolt", "aero"] {
            expect eve.put(path, manifest(intended, packages)).status() == 200
          }
          :same_file => expect ann.put("{path}/files/amp", "amp for aero", :text).status() == 204
          :same_model => expect eve.put("/models/aero", aero).status() == 200
          :restart => {
            kill()
            start([])
          }
        }
      }

      for body in used {
        expect is_refused(eve.post("{path}/publish", body), "stale_preview")
      }

      expect served("aero") == ""
    }
  })
}

test "whatever fails, no download sees an update or its rollback half done" with scenarios {
  rolls_back = each(false, true)
  with_server(() => {
    Update { eve, ann, v1, v2 } = prepare_update()
    patch = draft(ann, "aero", [package("patch", "1", "SND&AERO")])
    expect publish(eve, patch, ["accept_split_sets"]).status() == 200
    expect ann.put(v2, replacing([v1, patch])).status() == 200
    body = approval(eve, v2)
    if rolls_back { expect eve.post("{v2}/publish", body).status() == 200 }

    (route, sent, was, wanted) = if rolls_back {
      ("{v2}/withdraw", "", "gfx2 snd2", "gfx1 patch1")
    } else {
      ("{v2}/publish", body, "gfx1 patch1", "gfx2 snd2")
    }

    retrying = eve.with_header("idempotency-key", "k")
    (reply, seen) =
      simulate(() => tasks.all(() => retrying.post(route, sent), () => get_downloads("aero")))

    if seen.end is :status(200) { expect choices_in(seen) == was or choices_in(seen) == wanted }
    expect choices("aero") == wanted or (choices("aero") == was and reply.end is not :status(200))
    expect retrying.post(route, sent).status() == 200 and choices("aero") == wanted
  })
}

test "a release that is withdrawn during its replacement's publishing stays a draft"
    with scenarios {
  with_server(() => {
    Update { eve, ann, v1, v2 } = prepare_update()
    body = approval(eve, v2)
    (published, withdrawn) = simulate(
      only: [],
      () => tasks.all(() => eve.post("{v2}/publish", body), () => withdraw(eve, v1)),
    )

    expect withdrawn.status() == 200 and has_status(ann.get(v1), "draft")
    if published.status() == 200 {
      expect withdraw(eve, v2).status() == 200
    } else {
      expect is_refused(published, "cannot_replace")
    }

    expect choices("aero") == "- -"
  })
}

test "editing a withdrawn release changes no download, and no other vendor's preview"
    with scenarios {
  with_server(() => {
    (eve, ann) = open_shop([laptop(["a A", "b B"])])
    bob = add_member(eve, "bob", :vendor)
    codec = draft(ann, "aero", [package("codec", "1", "A")])
    expect publish(eve, codec).status() == 200 and withdraw(eve, codec).status() == 200
    radio = draft(bob, "aero", [package("radio", "1", "B")])
    seen = bob.get("{radio}/preview")
    expect seen.json_at("outranked_by") == "[]"

    expect ann.put(codec, manifest("aero", [package("codec", "1", "A B")])).status() == 200
    for _ in 0..2 {
      expect served("aero") == "" and bob.get("{radio}/preview").body == seen.body
      kill()
      start([])
    }

    expect ann.delete(codec).status() == 204 and withdraw(eve, codec).status() == 404
  })
}

test "the changes come on the draft's systems first, and then on those of what it replaces"
    with scenarios {
  (replaces_spare, expected) =
    each((false, "os-11:codec2 os-10:- os-12:-"), (true, "os-11:codec2 os-12:- os-10:-"))

  with_server(() => {
    (eve, ann) = open_shop([laptop(["a A"], "os-10 os-11 os-12")])
    spare = draft(ann, "aero", [package("spare", "1", "Z")], systems: "os-12")
    codec = draft(ann, "aero", [package("codec", "1", "A")], systems: "os-10 os-11 os-12")
    for path in [spare, codec] { expect publish(eve, path).status() == 200 }

    replaces: List<Text> = if replaces_spare { [codec, spare] } else { [codec] }
    preview = ann.get("{draft(ann, "aero", [package("codec", "2", "A")], replaces)}/preview")
    listed = List.filled_by(
      preview.int_at("changes.size"),
      at => "{preview.text_at("changes.{at}.system")}:{chosen(preview, "changes.{at}.to")}",
    )
    expect listed.join(" ") == expected
  })
}

test "a suggestion for one package may split a live set, which the next preview shows"
    with scenarios {
  with_server(() => {
    (eve, _) = open_shop([laptop(["g G", "a A"]), laptop(["a A"])])
    set = draft(eve, "aero", gfx_and_snd(1, "G", "A"))
    expect publish(eve, set, ["accept_unintended"]).status() == 200

    both = draft(eve, "aero", [package("both", "2", "G A")])
    expect previewed_splits(eve, both) == "[]"
    expect suggested(eve, both)
      == (manifest("aero", [package("both", "2.0.0.0", "G")]), "aero/os-11/a")

    follow_suggestion(eve, both)
    expect previewed_splits(eve, both) == one_split(set, "gfx", "g")
    expect is_refused(publish(eve, both), "split_sets")
  })
}

// A vendor with a draft, and a second session of theirs that logs out.
fn set_up_customer(name: Str) -> Customer {
  eve = log_in("eve")
  expect eve.put("/models/aero", aero).status() < 300
  passwords =
    json.object().put("old_password", "{name} password").put("new_password", "{name} password")
  expect add_member(eve, name, :vendor).post("/password", passwords.finish()).status() == 200
  (vendor, spare) = (log_in(name), log_in(name))
  set = [package("{name}-amp", "1", "AMP"), package("{name}-panel", "1", "")]
  _ = draft(vendor, "aero", set)

  // This one has no files, so it stays a draft when the test has the staff publish what they can.
  unfinished = path_of(vendor.post("/releases", manifest("aero", set)))
  expect vendor.put(unfinished, manifest("aero", set[..1])).status() == 200

  // The test needs a manifest that has two items in each of its lists.
  earlier = ["1", "2"].map(version => draft(vendor, "aero", [package("panel", version, "")]))
  for path in earlier { expect publish(eve, path).status() == 200 }
  update = manifest("aero bolt", [package("amp", "1", "AMP SND"), set[1]], earlier, "os-10 os-11")
  expect vendor.put(path_of(vendor.post("/releases", update)), update).status() == 200
  Customer {
    people: [vendor],
    staff: [eve],
    staff_only: [
      "PUT DELETE /models/:model",
      "/members/*",
      "/releases/:id/publish",
      "/releases/:id/withdraw",
    ],
    leavers: [(spare, spare.new_request("POST", "/logout", ""))],
  }
}

test "each route keeps vendors apart" with scenarios {
  set_time_limit(5m)
  access_test.run(with_server, set_up_customer, [
    // Every vendor sees the same models.
    :shared_reply("GET /models"),
    :shared("GET /models/*"),
    // The staff may publish the draft, which makes its files public. The next test covers a
    // draft's.
    :outlives_removal("GET /releases/:id/files/:package"),
  ])
}

// The search replays parts of the set-up, so this one passes through every state of a release.
fn set_up_busy_customer(name: Str) -> Customer {
  customer = set_up_customer(name)
  (vendor, eve) = (customer.people[0], customer.staff[0])
  path = draft(vendor, "bolt", [package("codec", "1", "SND"), package("panel", "1", "")])
  expect publish(eve, path, ["accept_unintended"]).status() == 200
  expect withdraw(eve, path).status() == 200
  expect publish(eve, path, ["accept_unintended"]).status() == 200
  update = draft(vendor, "bolt", [package("codec", "2", "SND")], [path])
  expect publish(eve, update, ["accept_unintended"]).status() == 200
  _ = served("aero")
  customer
}

// This fails if a request breaks a rule in change_rules.stet, causes a panic or gets a 500.
test "no sequence of requests breaks a rule" (seed: request_search.Seed) with scenarios {
  set_time_limit(5m)
  request_search.run(with_server, seed, set_up_busy_customer)
}

test "no other vendor or guest can tell that Ann has a draft" with scenarios {
  set_time_limit(5m)
  two_worlds.run(with_server, worlds => {
    (ann, bo) = (set_up_customer("ann").people[0], set_up_customer("bo").people[0])
    secret = worlds.secretly(
      owner: ann,
      outsiders: [bo, anonymous()],
      () => ann.get(draft(ann, "aero", [package("secret", "9", "AMP&AERO")])),
    )

    expect bo.delete("/models/aero").status() == 403
    expect withdraw(bo, path_of(secret)).status() == 403
    expect withdraw(anonymous(), path_of(secret)).status() == 401
  })
}
