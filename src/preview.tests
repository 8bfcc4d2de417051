import ./samples { device, model, offer }

fn fleet() -> Fleet {
  Fleet {
    names: ["aero", "bolt", "cub"],
    models: [
      model("os-11", [device("audio", "snd&aero snd"), device("speaker", "amp&aero amp")]),
      model("os-11", [device("audio", "snd&bolt snd")]),
      model("os-11", [device("fan", "fan")]),
    ],
  }
}

fn preview_of(take live: List<Offer>, upload: [Offer], replaces: [Text] = []) -> Preview {
  trial = Trial(live, upload, replaces)
  build(
    trial,
    fleet(),
    Set.of<Text>(["aero", "cub", "typo"]),
    takeovers.find(trial, fleet().models),
  )
}

fn split_packages(preview: Preview) -> List<Text> {
  preview.split_sets.map(split => "{split.package} on {split.model} {split.device}")
}

test "it names the models taken by surprise, and the intended ones that are missed" {
  preview = preview_of([offer("old", 1, "snd")], [offer("new", 2, "snd")])
  expect preview.unintended_models == ["bolt"]
  expect preview.unchanged_intended_models == ["cub", "typo"]
  expect preview.changes.map(change => change.intended) == [true, false]
}

test "it reports the splits that the upload causes, and not those that were there" {
  set: List<Offer> = [
    offer("codec", 1, "snd", release: "set"),
    offer("amp", 1, "amp", release: "set"),
  ]
  loud = offer("loud", 1, "amp&aero")
  expect split_packages(preview_of(set, [loud])) == ["amp on aero speaker"]
  expect split_packages(preview_of([loud], set)) == ["amp on aero speaker"]
  expect split_packages(preview_of(set + [loud], [offer("louder", 2, "amp&aero")])).is_empty()
  expect split_packages(preview_of(set, [offer("both", 2, "snd amp")])).is_empty()
}

test "it reports a split in a set that a laptop falls back on, and a model that only loses" {
  live = [
    offer("codec", 1, "snd", release: "set"),
    offer("amp", 1, "amp", release: "set"),
    offer("old", 2, "snd amp"),
  ]

  preview = preview_of(live, [offer("loud", 1, "amp&aero")], ["old"])
  expect preview.changes.map(change => change.to?.package else "") == ["codec", "loud", "codec"]
  expect split_packages(preview) == ["amp on aero speaker"]
  expect preview.unintended_models == ["bolt"]
}
