import ./samples {
  device, model, offer, offers_and_replaced, plain_choice, SmallCatalog, SmallModel, SmallRelease,
  without,
}

test "a live package outranks by being more specific, newer or tied, even if it loses in turn" {
  live = [
    offer("tied", 2, "snd"),
    offer("older", 1, "snd"),
    offer("general", 9, "any"),
    offer("elsewhere", 9, "snd&a", "os-10"),
    offer("unmatched", 9, "fan"),
    offer("unintended", 9, "snd&b"),
    offer("replaced", 9, "snd&a"),
    offer("specific", 0, "snd&a"),
  ]

  models = [
    model("os-10 os-11", [device("audio", "snd&a snd any"), device("fan", "fan")]),
    model("os-11", [device("audio", "snd&b snd")]),
  ]

  trial = Trial(live, [offer("new", 2, "snd")], ["replaced"])
  expect find(trial, Fleet { names: ["aero", "bolt"], models }, Set.of<Text>(["aero"]))
    == ["tied", "specific"]
}

test "it lists just the releases that would win an intended device from the upload alone" (
  catalog: SmallCatalog,
  small_upload: SmallRelease,
  small: List<(SmallModel, Bool)>,
) {
  if small_upload.packages.is_empty() { return }
  (live, replaced) = offers_and_replaced(catalog)
  upload = small_upload.offers("new")
  fleet = Fleet {
    names: List.filled_by(small.size, at => "m{at}"),
    models: small.map(((each_model, _)) => each_model.model()),
  }

  var intended = Set<Text>(), expected = List<Text>()
  for at, (_, is_intended) in small {
    if is_intended { intended.add("m{at}") }
  }

  for rival in without(live, replaced) {
    for at, laptop in fleet.models {
      wins = laptop.systems.any(system => laptop.devices.any(part => {
        plain_choice(upload, system, part) is not none
          and plain_choice([rival] + upload, system, part) == rival.name
      }))

      if wins and small[at].1 { expected.push_unique(rival.release) }
    }
  }

  expect find(Trial(live, upload, replaced), fleet, intended) == expected
}
