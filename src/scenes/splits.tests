// The splits that a preview lists, and those that the downloads show.
import server/scenarios
import ../main { with_server }
import ./bodies { docked, gfx_and_snd, hdmi_driver, laptop, package }
import ./replies { is_refused, one_split, outranked, previewed_splits, served }
import ./shop { approval, draft, open_shop, publish, publish_split_set, withdraw }

test "an upload splits a live set though the member keeps another device" with scenarios {
  with_server(() => {
    (eve, _) = open_shop([docked])
    set = draft(eve, "aero", gfx_and_snd(1))
    expect publish(eve, set).status() == 200

    other = draft(eve, "aero", hdmi_driver("5"))
    expect previewed_splits(eve, other) == one_split(set, "snd", "hdmi")
    expect is_refused(publish(eve, other), "split_sets")
    expect publish(eve, other, ["accept_split_sets"]).status() == 200
    expect outranked() == `gfx[] snd["hdmi"] other[]`
  })
}

test "a new set is split by a live package though the member wins another device" with scenarios {
  with_server(() => {
    (eve, _) = open_shop([docked])
    expect publish(eve, draft(eve, "aero", hdmi_driver("5"))).status() == 200

    set = draft(eve, "aero", gfx_and_snd(1))
    preview = eve.get("{set}/preview")
    changed =
      List.filled_by(preview.int_at("changes.size"), at => preview.text_at("changes.{at}.device"))
    expect changed == ["gpu", "dock"]
    expect previewed_splits(eve, set) == one_split(set, "snd", "hdmi")
    expect is_refused(publish(eve, set), "split_sets")
  })
}

test "an approval goes stale when its splits change, though its changes don't" with scenarios {
  (rewired, split_count) = each(
    (laptop(["gpu GPU&AERO GPU", "hdmi SND&HDMI SND", "dock SND&DOCK SND", "dp SND&DP SND"]), 2),
    (laptop(["gpu GPU&AERO GPU", "dp SND&DP SND", "dock SND&DOCK SND"]), 1),
  )

  with_server(() => {
    (eve, _) = open_shop([docked])
    other = draft(eve, "aero", [package("other", "5", "SND&HDMI SND&DP")])
    expect publish(eve, other).status() == 200

    set = draft(eve, "aero", gfx_and_snd(1))
    seen = eve.get("{set}/preview")
    body = approval(eve, set, ["accept_split_sets"])
    expect eve.put("/models/aero", rewired).status() == 200

    now = eve.get("{set}/preview")
    expect now.json_at("changes") == seen.json_at("changes")
    expect now.int_at("split_sets.size") == split_count
    expect now.text_at("split_sets.{split_count - 1}.device") == "dp"
    expect is_refused(eve.post("{set}/publish", body), "stale_preview")
    expect served("aero") == "other"
    expect publish(eve, set, ["accept_split_sets"]).status() == 200
  })
}

test "a split that stands needn't be accepted again, and is still shown" with scenarios {
  with_server(() => {
    (eve, _) = open_shop([docked])
    _ = publish_split_set(eve)

    newer = draft(eve, "aero", hdmi_driver("6"))
    expect previewed_splits(eve, newer) == "[]"
    expect publish(eve, newer).status() == 200
    expect outranked() == `gfx[] snd["hdmi"] other[]`
  })
}

test "a member that loses a second device has one more split" with scenarios {
  with_server(() => {
    (eve, _) = open_shop([docked])
    set = publish_split_set(eve)

    rival = draft(eve, "aero", [package("port", "1", "SND&DOCK")])
    expect previewed_splits(eve, rival) == one_split(set, "snd", "dock")
    expect publish(eve, rival, ["accept_split_sets"]).status() == 200
    expect outranked() == `gfx[] snd["hdmi","dock"] other[] port[]`
  })
}

test "a release of one package is never split" with scenarios {
  with_server(() => {
    (eve, _) = open_shop([docked])
    expect publish(eve, draft(eve, "aero", [package("snd", "1", "SND")])).status() == 200

    other = draft(eve, "aero", hdmi_driver("5"))
    expect previewed_splits(eve, other) == "[]"
    expect publish(eve, other).status() == 200
    expect outranked() == "snd[] other[]"
  })
}

test "a set isn't split by one of its own members" with scenarios {
  with_server(() => {
    (eve, _) = open_shop([docked])
    set = draft(eve, "aero", gfx_and_snd(1) + hdmi_driver("5"))
    expect previewed_splits(eve, set) == "[]"
    expect publish(eve, set).status() == 200
  })
}

test "a set that is replaced on every device isn't split" with scenarios {
  with_server(() => {
    (eve, _) = open_shop([docked])
    expect publish(eve, draft(eve, "aero", gfx_and_snd(1))).status() == 200

    all = draft(eve, "aero", [package("all", "2", "GPU SND")])
    expect previewed_splits(eve, all) == "[]"
    expect publish(eve, all).status() == 200
    expect outranked() == "all[]"
  })
}

test "a withdrawal may bring back a split set, with nothing to accept" with scenarios {
  with_server(() => {
    (eve, _) = open_shop([laptop(["g G1 G", "a A1 A"])])
    set = draft(eve, "aero", gfx_and_snd(1, "G", "A"))
    vga = draft(eve, "aero", [package("vga", "1", "G1")])
    amp = draft(eve, "aero", [package("amp", "1", "A1")])
    for path in [set, vga, amp] {
      expect publish(eve, path, ["accept_split_sets"]).status() == 200
    }

    expect served("aero") == "vga amp"

    expect withdraw(eve, vga).status() == 200
    expect outranked() == `gfx[] snd["a"] amp[]`
  })
}
