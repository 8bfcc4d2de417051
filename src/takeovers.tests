import ./samples {
  device, model, offer, offers_and_replaced, plain_choice, SmallCatalog, SmallModel, SmallRelease,
  without,
}

fn listed(trial: Trial, models: [Model]) -> List<Text> {
  find(trial, models).map(takeover => {
    from = takeover.from.map(from => trial.offers[from.offer].name) else "nothing"
    to = takeover.to.map(to => trial.offers[to.offer].name) else "nothing"
    "{takeover.system} {takeover.model}/{takeover.device}: {from} to {to}"
  })
}

test "a general upload takes every device that has nothing better" {
  live = [offer("tuned", 1, "snd&0"), offer("old", 1, "snd")]
  models = [
    model("os-11", [device("audio", "snd&0 snd")]),
    model("os-10 os-11", [device("fan", "fan"), device("audio", "snd&1 snd")]),
    model("os-12", [device("audio", "snd&2 snd")]),
  ]

  expect listed(Trial(live, [offer("new", 2, "snd", "os-10 os-11")]), models)
    == ["os-10 1/1: nothing to new", "os-11 1/1: old to new"]
  expect listed(Trial(live, [offer("tied", 1, "snd")]), models).is_empty()
}

test "a replaced release loses its devices, even on a system that the upload lacks" {
  live = [offer("old", 3, "snd&0 amp", "os-10 os-11"), offer("inbox", 1, "amp", "os-10")]
  models = [model("os-10 os-11", [device("audio", "snd&0 snd"), device("speaker", "amp")])]
  expect listed(Trial(live, [offer("new", 2, "snd")], ["old"]), models) == [
    "os-11 0/0: old to new",
    "os-11 0/1: old to nothing",
    "os-10 0/0: old to nothing",
    "os-10 0/1: old to inbox",
  ]
}

test "the list is exactly the choices that differ, each once" (
  catalog: SmallCatalog,
  upload: SmallRelease,
  small: List<SmallModel>,
) {
  (live, replaced) = offers_and_replaced(catalog)
  trial = Trial(live, upload.offers("new"), replaced)
  after = without(live, replaced) + upload.offers("new")
  models = small.map(each_model => each_model.model())
  var expected = List<Text>()
  for at, laptop in models {
    for system in laptop.systems {
      for position, part in laptop.devices {
        from = plain_choice(live, system, part) else "nothing"
        to = plain_choice(after, system, part) else "nothing"
        if from != to { expected.push("{system} {at}/{position}: {from} to {to}") }
      }
    }
  }

  expect listed(trial, models).sorted() == expected.sorted()
}
