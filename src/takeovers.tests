import ./samples { device, live_offers, model, offer, plain_choice, SmallModel, SmallRelease }

fn listed(trial: Trial, models: [Model]) -> List<Text> {
  find(trial, models).map(takeover => {
    from = takeover.from.map(from => trial.offers[from.offer].name) else "nothing"
    "{takeover.system} {takeover.model}/{takeover.device}: {from} to {trial.offers[takeover.to.offer].name}"
  })
}

test "a general upload takes every device that has nothing better" {
  live = [offer("tuned", 1, "snd&0"), offer("old", 1, "snd")]
  models = [
    model("os-11", [device("audio", "snd&0 snd")]),
    model("os-10 os-11", [device("fan", "fan"), device("audio", "snd&1 snd")]),
    model("os-12", [device("audio", "snd&2 snd")]),
  ]

  expect listed(Trial(live, [offer("new", 2, "snd", "os-10 os-11")]), models)
    == ["os-10 1/1: nothing to new", "os-11 1/1: old to new"]
  expect listed(Trial(live, [offer("tied", 1, "snd")]), models).is_empty()
}

test "the list is exactly the choices that differ, each once" (
  live: List<SmallRelease>,
  upload: SmallRelease,
  small: List<SmallModel>,
) {
  trial = Trial(live_offers(live), upload.offers("new"))
  models = small.map(each_model => each_model.model())
  var expected = List<Text>()
  for at, laptop in models {
    for system in laptop.systems {
      for position, part in laptop.devices {
        from = plain_choice(live_offers(live), system, part) else "nothing"
        to = plain_choice(live_offers(live) + upload.offers("new"), system, part) else "nothing"
        if from != to { expected.push("{system} {at}/{position}: {from} to {to}") }
      }
    }
  }

  expect listed(trial, models).sorted() == expected.sorted()
}
