import ./samples { device, model, offer }

fn fleet() -> Fleet {
  Fleet {
    names: ["aero", "bolt", "cub"],
    models: [
      model("os-11", [device("audio", "snd&aero snd"), device("speaker", "amp&aero amp")]),
      model("os-11", [device("audio", "snd&bolt snd")]),
      model("os-11", [device("fan", "fan")]),
    ],
  }
}

fn effects_of(take live: List<Offer>, upload: [Offer], replaces: [Text] = []) -> Effects {
  trial = Trial(live, upload, replaces)
  build(
    trial,
    fleet(),
    Set.of<Text>(["aero", "cub", "typo"]),
    takeovers.find(trial, fleet().models),
  )
}

fn split_packages(effects: Effects) -> List<Text> {
  effects.split_sets.map(split => "{split.package} on {split.model} {split.device}")
}

test "it names the models taken by surprise, and the intended ones that are missed" {
  effects = effects_of([offer("old", 1, "snd")], [offer("new", 2, "snd")])
  expect effects.unintended_models == ["bolt"]
  expect effects.unchanged_intended_models == ["cub", "typo"]
  expect effects.changes.map(change => change.intended) == [true, false]
}

test "it reports the splits that the upload causes, and not those that were there" {
  set: List<Offer> = [
    offer("codec", 1, "snd", release: "set"),
    offer("amp", 1, "amp", release: "set"),
  ]
  loud = offer("loud", 1, "amp&aero")
  expect split_packages(effects_of(set, [loud])) == ["amp on aero speaker"]
  expect split_packages(effects_of([loud], set)) == ["amp on aero speaker"]
  expect split_packages(effects_of(set + [loud], [offer("louder", 2, "amp&aero")])).is_empty()
  expect split_packages(effects_of(set, [offer("both", 2, "snd amp")])).is_empty()
}

test "it reports a split in a set that a laptop falls back on, and a model that only loses" {
  live = [
    offer("codec", 1, "snd", release: "set"),
    offer("amp", 1, "amp", release: "set"),
    offer("old", 2, "snd amp"),
  ]

  effects = effects_of(live, [offer("loud", 1, "amp&aero")], ["old"])
  expect effects.changes.map(change => change.to?.package else "") == ["codec", "loud", "codec"]
  expect split_packages(effects) == ["amp on aero speaker"]
  expect effects.unintended_models == ["bolt"]
}
