// What a laptop downloads, for all of its devices or for just some.
import server/scenarios { Reply, TestClient, anonymous, kill, start }
import ../main { with_server }
import ./bodies { docked, laptop, package }
import ./replies { changes, chosen, outranked, served }
import ./shop { draft, get_downloads, open_shop, publish, publish_split_set, withdraw }

test "anyone downloads what is live, and a withdrawal brings back what was there" with scenarios {
  with_server(() => {
    (eve, ann) = open_shop()
    set = draft(ann, "aero", [
      package("codec", "1", "SND&AERO"),
      package("amp", "1", "AMP"),
      package("panel", "1", ""),
    ])
    expect served("aero") == "" and anonymous().get("{set}/files/amp").status() == 404
    expect publish(eve, draft(ann, "aero bolt", [package("generic", "9", "SND")])).status() == 200
    expect served("aero") == "generic"

    expect publish(eve, set).status() == 200
    kill()
    start([])
    expect served("aero") == "codec amp panel" and served("bolt") == "generic"
    expect served("aero", "os-10") == ""
    expect get_downloads("bolt", "os-10").status() == 404

    expect publish(eve, draft(ann, "aero", [package("loud", "1", "AMP&AERO")]), [
      "accept_split_sets",
    ]).status() == 200
    downloads = get_downloads("aero")
    expect served("aero") == "codec amp panel loud"
    expect downloads.text_at("devices.1.choice.package") == "loud"
    expect downloads.json_at("packages.1.outranked_on") == `["amp"]`
    expect anonymous().get(downloads.text_at("packages.1.file.url")).body == "amp for aero"

    expect withdraw(eve, set).status() == 200
    expect served("aero") == "generic loud" and anonymous().get("{set}/files/amp").status() == 404
  })
}

test "a tie stays with the release that went live first, not the one uploaded first"
    with scenarios {
  with_server(() => {
    (eve, ann) = open_shop()
    paths = ["early", "late"].map(name => draft(ann, "aero", [package(name, "1", "AMP")]))
    expect publish(eve, paths[1]).status() == 200
    expect eve.get("{paths[0]}/preview").int_at("changes.size") == 0
    expect publish(eve, paths[0]).status() == 200 and served("aero") == "late"
  })
}

test "a release that is published again is last in a tie" with scenarios {
  with_server(() => {
    (eve, ann) = open_shop()
    paths = ["early", "late"].map(name => draft(ann, "aero", [package(name, "1", "AMP")]))
    for path in paths { expect publish(eve, path).status() == 200 }
    expect served("aero") == "early"

    expect withdraw(eve, paths[0]).status() == 200 and served("aero") == "late"
    expect eve.get("{paths[0]}/preview").int_at("changes.size") == 0
    expect publish(eve, paths[0]).status() == 200 and served("aero") == "late"

    newer = draft(ann, "aero", [package("newer", "1.0.0.1", "AMP")])
    expect eve.get("{newer}/preview").text_at("changes.0.from.package") == "late"
  })
}

// The packages that aero downloads, with their major versions.
fn served_versions() -> Text {
  reply = get_downloads("aero")
  List.filled_by(reply.int_at("packages.size"), at => chosen(reply, "packages.{at}")).join(" ")
}

test "a package that claims nothing comes and goes with its set, and no preview mentions it"
    with scenarios {
  with_server(() => {
    (eve, _) = open_shop([laptop(["g G", "h H"])])
    for (name, version, claims) in [("gfx", "1", "G"), ("snd", "2", "H")] {
      set = draft(eve, "aero", [package(name, version, claims), package("panel", version, "")])
      expect publish(eve, set).status() == 200
    }

    expect served_versions() == "gfx1 panel1 snd2 panel2"
    expect outranked() == "gfx[] panel[] snd[] panel[]"

    alone = draft(eve, "aero", [package("gfx", "2", "G")])
    preview = eve.get("{alone}/preview")
    expect changes(preview) == ["aero/g gfx1 gfx2"] and not preview.contains("panel")
    expect publish(eve, alone).status() == 200 and served_versions() == "snd2 panel2 gfx2"
  })
}

const five_devices = laptop(["gpu G", "wifi W&A W", "bt B", "disk D", "cam C"])

// Gives each of those devices a driver but cam. Returns the path of radio 1.
fn publish_drivers(eve: TestClient) -> Text {
  paths = [
    package("gfx", "1", "G"),
    package("radio", "1", "W&A B"),
    package("generic", "9", "W"),
    package("nvme", "1", "D"),
  ].map(driver => draft(eve, "aero", [driver]))
  for path in paths { expect publish(eve, path).status() == 200 }
  paths[1]
}

fn ask_for(devices: Str, model: Str = "aero", system: Str = "os-11") -> Reply {
  anonymous().get("/models/{model}/downloads/{system}?devices={devices}")
}

// Aero's named devices with their choices, and then the packages, as in "bt:radio1 cam:- | radio1".
fn served_for(devices: Str) -> Text {
  reply = ask_for(devices)
  listed = List.filled_by(
    reply.int_at("devices.size"),
    at => "{reply.text_at("devices.{at}.name")}:{chosen(reply, "devices.{at}.choice")}",
  )
  packages = List.filled_by(reply.int_at("packages.size"), at => chosen(reply, "packages.{at}"))
  (listed + ["|"] + packages).join(" ")
}

test "a guest downloads the drivers for just the devices that they name" with scenarios {
  with_server(() => {
    _ = publish_drivers(open_shop([five_devices]).0)
    expect served_for("wifi") == "wifi:radio1 | radio1"
    wifi = ask_for("wifi")
    expect wifi.text_at("devices.0.choice.matched") == "W&A"
    expect anonymous().get(wifi.text_at("packages.0.file.url")).body == "radio for aero"

    expect served_for("disk,wifi") == "wifi:radio1 disk:nvme1 | radio1 nvme1"
    for same in ["wifi,disk", "wifi%2Cdisk"] {
      expect ask_for(same).body == ask_for("disk,wifi").body
    }

    expect served_for("bt,wifi") == "wifi:radio1 bt:radio1 | radio1"

    cam = ask_for("cam")
    expect cam.status() == 200
    expect cam.body == `{"devices":[{"name":"cam","choice":null}],"packages":[]}`

    all = get_downloads("aero").body
    expect ask_for("cam,disk,bt,wifi,gpu").body == all
    expect anonymous().get("/models/aero/downloads/os-11?x=%ZZ&x=2").body == all
  })
}

// A list of this many different names, of which aero has only the first.
fn many_names(count: Size) -> Text {
  "wifi,modem,fax," + List.filled_by(count - 3, at => "d{at}").join(",")
}

test "the first device that the model doesn't have is named, once the model is found"
    with scenarios {
  with_server(() => {
    _ = publish_drivers(open_shop([five_devices]).0)
    for names in ["wifi,modem,fax", many_names(32)] {
      reply = ask_for(names)
      expect reply.status() == 404 and reply.header("cache-control") == "no-store"
      expect reply.body
        == `{"error":"unknown_device","message":"The model has no device named modem."}`
    }

    for (model, system) in [("aero", "os-10"), ("ghost", "os-11"), ("AERO", "os-11")] {
      reply = ask_for("wifi,modem,fax", model, system)
      expect reply.status() == 404 and reply.text_at("error") == "not_found"
    }
  })
}

test "a bad list of devices is refused before anything else" with scenarios {
  with_server(() => {
    _ = publish_drivers(open_shop([five_devices]).0)
    for names in [
      "",
      "wifi,",
      ",wifi",
      "WIFI",
      "wifi,+bt",
      "wifi,wifi",
      "wifi&devices=bt",
      "wifi&devices=",
      many_names(33),
    ] {
      for model in ["aero", "ghost", "AERO"] { expect ask_for(names, model).status() == 400 }
    }
  })
}

test "the named devices follow an update and its rollback" with scenarios {
  with_server(() => {
    (eve, _) = open_shop([five_devices])
    radio = publish_drivers(eve)
    update = draft(eve, "aero", [package("radio", "2", "W&A")], [radio])
    expect publish(eve, update, ["accept_no_driver"]).status() == 200
    expect served_for("wifi") == "wifi:radio2 | radio2" and served_for("bt") == "bt:- |"

    expect withdraw(eve, update).status() == 200
    expect served_for("wifi") == "wifi:radio1 | radio1" and served_for("bt") == "bt:radio1 | radio1"
  })
}

test "a named device gets the whole of its set, with the splits on other devices" with scenarios {
  with_server(() => {
    _ = publish_split_set(open_shop([docked]).0)
    expect served_for("gpu") == "gpu:gfx1 | gfx1 snd1"
    expect ask_for("gpu").json_at("packages.1.outranked_on") == `["hdmi"]`
    expect served_for("dock,gpu") == "gpu:gfx1 dock:snd1 | gfx1 snd1"

    // The set claims hdmi too, but isn't needed for it.
    expect served_for("hdmi") == "hdmi:other5 | other5"
  })
}
