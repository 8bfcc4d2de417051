// Releases that replace others.
import tasks
import server/scenarios { TestClient, anonymous, kill, start }
import ../main { with_server }
import ./bodies { gfx_and_snd, ids_of, laptop, manifest, package }
import ./replies { changes, choices, chosen, has_status, is_refused, one_split, served }
import ./shop {
  add_member, approval, draft, open_shop, prepare_update, publish, replacing, Update, withdraw,
}

test "`replaces` is empty if it's left out, and has at most 100 different ids" with scenarios {
  with_server(() => {
    Update { ann, v1, v2, .. } = prepare_update()
    expect ann.get(v2).json_at("manifest.replaces") == ids_of([v1])
    expect ann.put(v2, replacing([]).replace(`,"replaces":[]`, "")).json_at("manifest.replaces")
      == "[]"

    expect ann.put(v2, replacing([v1, v1])).status() == 400
    expect ann.put(v2, replacing(List.filled_by(101, at => "{at}"))).status() == 400
    expect is_refused(ann.put(v2, replacing(List.filled_by(100, at => "{at}"))), "cannot_replace")
  })
}

test "a draft can only replace a live release of its own vendor" with scenarios {
  with_server(() => {
    Update { eve, ann, v1, v2 } = prepare_update()
    bob = add_member(eve, "bob", :vendor)
    his = draft(bob, "aero", gfx_and_snd(2))
    refusal = bob.post("/releases", replacing(["unknown"]))
    expect is_refused(refusal, "cannot_replace")
    for reply in [
      bob.post("/releases", replacing([v1])),
      bob.post("/releases", replacing([v2])),
      bob.post("/releases", replacing([""])),
      bob.post("/releases", replacing(["x".repeat(100_000)])),
      bob.put(his, replacing([v1])),
      eve.put(his, replacing([v1])),
      ann.post("/releases", replacing([v1, v2])),
      ann.put(v2, replacing([v2])),
    ] {
      expect reply.status() == 409 and reply.body == refusal.body
    }

    expect eve.put(v2, replacing([v1])).status() == 200
  })
}

test "a draft whose release was withdrawn can't be previewed or published until it's edited"
    with scenarios {
  with_server(() => {
    Update { eve, ann, v1, v2 } = prepare_update()
    expect ann.put(v2, manifest("aero bolt", gfx_and_snd(3), [v1])).json_at("files") == "\{}"
    body = approval(eve, v2)
    expect withdraw(eve, v1).status() == 200

    expect is_refused(ann.get("{v2}/preview"), "cannot_replace")
    expect is_refused(eve.post("{v2}/publish", body), "cannot_replace")
    expect ann.put("{v2}/files/gfx", "abc", :text).status() == 204
    expect ann.put(v2, replacing([])).status() == 200 and ann.get("{v2}/preview").status() == 200
  })
}

test "an update takes every device from the release that it replaces" with scenarios {
  with_server(() => {
    Update { eve, ann, v1, v2 } = prepare_update()
    alongside = ann.get("{draft(ann, "aero bolt", gfx_and_snd(2))}/preview")
    expect changes(alongside) == ["aero/hdmi snd1 snd2", "bolt/gpu - gfx2"]
    expect alongside.int_at("split_sets.size") == 2
    expect alongside.json_at("outranked_by") == ids_of([v1])

    preview = ann.get("{v2}/preview")
    expect changes(preview) == ["aero/gpu gfx1 gfx2", "aero/hdmi snd1 snd2", "bolt/gpu - gfx2"]
    expect preview.json_at("split_sets") == "[]" and preview.json_at("outranked_by") == "[]"
    expect has_status(publish(eve, v2), "live")

    for _ in 0..2 {
      expect choices("aero") == "gfx2 snd2" and choices("bolt") == "gfx2"
      expect served("aero") == "gfx snd" and served("bolt") == "gfx snd"
      expect has_status(ann.get(v1), "replaced", v2)
      expect ann.get("/releases").text_at("items.0.status") == "replaced"
      expect anonymous().get("{v1}/files/gfx").body == "gfx for aero"
      for reply in [
        ann.put(v1, replacing([])),
        ann.put("{v1}/files/gfx", "swapped", :text),
        ann.get("{v1}/preview"),
        eve.post("{v1}/publish", `{"fingerprint":""}`),
        ann.delete(v1),
      ] {
        expect is_refused(reply, "replaced")
      }

      kill()
      start([])
    }
  })
}

test "an engineer has to accept leaving a device with no driver, last of all" with scenarios {
  with_server(() => {
    Update { eve, ann, v1, v2 } = prepare_update()
    expect ann.put(v2, manifest("aero", gfx_and_snd(2)[..1], [v1])).status() == 200
    expect is_refused(publish(eve, v2), "unintended_changes")

    expect ann.put(v2, manifest("aero bolt", gfx_and_snd(2)[..1], [v1])).status() == 200
    expect changes(ann.get("{v2}/preview")).has("aero/hdmi snd1 -")
    expect is_refused(publish(eve, v2), "no_driver") and has_status(ann.get(v1), "live")
    expect publish(eve, v2, ["accept_no_driver"]).status() == 200
    expect choices("aero") == "gfx2 -"
  })
}

// Publishes Bob's set, which is older and more general than v1, and returns its path.
fn publish_base(eve: TestClient) -> Text {
  bob = add_member(eve, "bob", :vendor)
  base = draft(bob, "aero bolt", [package("bgfx", "0.5", "GPU"), package("bsnd", "0.5", "SND")])
  expect publish(eve, base).status() == 200
  base
}

test "a replacement may split the set that a laptop falls back on" with scenarios {
  with_server(() => {
    Update { eve, ann, v1, .. } = prepare_update()
    base = publish_base(eve)
    path = draft(ann, "aero", [package("gfx", "2", "GPU&AERO")], [v1])
    preview = ann.get("{path}/preview")
    expect changes(preview) == ["aero/gpu gfx1 gfx2", "aero/hdmi snd1 bsnd0"]
    expect preview.json_at("split_sets") == one_split(base, "bgfx", "gpu")
    expect is_refused(publish(eve, path), "split_sets")
  })
}

test "a preview names whatever outranks the draft, but not in its fingerprint" with scenarios {
  with_server(() => {
    Update { eve, ann, v1, .. } = prepare_update()
    base = publish_base(eve)
    path = draft(ann, "aero", [package("gfx", "0.1", "GPU")])
    seen = ann.get("{path}/preview")
    expect seen.json_at("outranked_by") == ids_of([v1, base])

    later = draft(ann, "aero", [package("later", "0.2", "GPU")])
    expect publish(eve, later).status() == 200
    now = ann.get("{path}/preview")
    expect now.json_at("outranked_by") == ids_of([v1, base, later])
    expect now.text_at("fingerprint") == seen.text_at("fingerprint")
  })
}

test "the changes come on the draft's systems first, and then on those of what it replaces"
    with scenarios {
  (replaces_spare, expected) =
    each((false, "os-11:codec2 os-10:- os-12:-"), (true, "os-11:codec2 os-12:- os-10:-"))

  with_server(() => {
    (eve, ann) = open_shop([laptop(["a A"], "os-10 os-11 os-12")])
    spare = draft(ann, "aero", [package("spare", "1", "Z")], systems: "os-12")
    codec = draft(ann, "aero", [package("codec", "1", "A")], systems: "os-10 os-11 os-12")
    for path in [spare, codec] { expect publish(eve, path).status() == 200 }

    replaces: List<Text> = if replaces_spare { [codec, spare] } else { [codec] }
    preview = ann.get("{draft(ann, "aero", [package("codec", "2", "A")], replaces)}/preview")
    listed = List.filled_by(
      preview.int_at("changes.size"),
      at => "{preview.text_at("changes.{at}.system")}:{chosen(preview, "changes.{at}.to")}",
    )
    expect listed.join(" ") == expected
  })
}

test "of two drafts that replace one release, only one goes live" with scenarios {
  at_once = each(false, true)
  with_server(() => {
    Update { eve, ann, v1, v2 } = prepare_update()
    paths = [v2, draft(ann, "aero bolt", gfx_and_snd(3), [v1])]
    bodies = paths.map(path => approval(eve, path))
    replies = if at_once {
      simulate(only: [], () => tasks.map_index(2, i => eve.post("{paths[i]}/publish", bodies[i])))
    } else {
      List.filled_by(2, i => eve.post("{paths[i]}/publish", bodies[i]))
    }

    won = replies.find_where(reply => reply.status() == 200) else panic("neither went live")
    expect is_refused(replies[1 - won], "cannot_replace")
    expect is_refused(ann.get("{paths[1 - won]}/preview"), "cannot_replace")
    expect has_status(ann.get(v1), "replaced", paths[won])
  })
}
