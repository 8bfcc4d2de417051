// What following a suggestion may do with a matched set. A laptop is a model on one system.
import ./added_splits { stands }
import ./download_set { Split, SplitFinder }
import ./hardware { Device, Model }
import ./ranking { is_best, Match, Offer, Ranking }
import ./takeovers { Takeover, Trial }

// Each laptop is left as it was, or else gets just what the draft would give it.
pub spec fn is_all_or_nothing(followed: Trial, drafted: Trial, models: [Model]) -> Bool {
  every model in models {
    every system: Text {
      if model.runs(system) {
        changes_nothing(followed, system, model.devices)
          or does_the_same(followed, drafted, system, model.devices)
      }
    }
  }
}

spec fn changes_nothing(trial: Trial, system: Str, devices: [Device]) -> Bool {
  every device in devices { takeovers.keeps_package(trial, system, device.identifiers) }
}

// Each device gets the same package, though maybe by another identifier, and the same splits stand.
spec fn does_the_same(followed: Trial, drafted: Trial, system: Str, devices: [Device]) -> Bool {
  opaque

  (every device in devices {
    every actual: Match? {
      every planned: Match? {
        if is_best(followed.offers, system, device.identifiers, actual)
            and is_best(drafted.offers, system, device.identifiers, planned) {
          actual?.offer == planned?.offer
        }
      }
    }
  })
    and every split: Split {
      stands(followed.offers, system, devices, split)
        == stands(drafted.offers, system, devices, split)
    }
}

// Whether each laptop that has one of the takeovers in `made` gets just what the draft would give
// it.
pub fn follows_draft(followed: Trial, drafted: Trial, models: [Model], made: [Takeover]) -> Bool {
  proved require takeovers.are_exact(made, followed, models)
  claim if result { is_all_or_nothing(followed, drafted, models) }

  finders = (SplitFinder(followed.offers), SplitFinder(drafted.offers))
  systems = followed.systems()
  for at, system in systems {
    invariant every takeover in made {
      if systems[..at].has(takeover.system) {
        does_the_same(followed, drafted, takeover.system, models[takeover.model].devices)
      }
    }

    changed = added_splits.changed_models(made, system)
    if not follows_on(system, followed, drafted, finders, models, changed) { return false }
  }

  prove every takeover in made { systems.has(takeover.system) }
  prove every takeover in made {
    does_the_same(followed, drafted, takeover.system, models[takeover.model].devices)
  }

  true
}

fn follows_on(
  system: Str,
  followed: Trial,
  drafted: Trial,
  finders: (SplitFinder, SplitFinder),
  models: [Model],
  changed: Set<Size>,
) -> Bool {
  proved require identical(finders.0.offers, followed.offers)
    and identical(finders.1.offers, drafted.offers)
  claim if result {
    every model in changed {
      model < models.size and does_the_same(followed, drafted, system, models[model].devices)
    }
  }

  rankings = (Ranking(followed.offers, system), Ranking(drafted.offers, system))
  for model in changed {
    devices = models[model].devices
    actual = outcome(rankings.0, finders.0, devices)
    planned = outcome(rankings.1, finders.1, devices)
    if actual != planned { return false }
    proof same_outcome(actual, planned, followed, drafted, system, devices)
  }

  true
}

// Each device's package, and the splits that stand.
data Outcome { packages: List<Size?>, splits: Set<Split> }

spec fn Outcome.is_of(self, offers: [Offer], system: Str, devices: [Device]) -> Bool {
  opaque

  @packages.size == devices.size
    and (every at, device in devices {
      every best: Match? {
        if is_best(offers, system, device.identifiers, best) { @packages[at] == best?.offer }
      }
    })
    and every split: Split { @splits.has(split) == stands(offers, system, devices, split) }
}

fn outcome(ranking: Ranking, finder: SplitFinder, devices: [Device]) -> Outcome {
  proved require identical(finder.offers, ranking.offers)
  claim result.is_of(ranking.offers, ranking.system, devices)

  choices = ranking.choose_each(devices)
  splits = Set.of(finder.splits(devices, choices))
  prove every split: Split {
    splits.has(split) == stands(ranking.offers, ranking.system, devices, split)
  } by {
    added_splits.choices_give_splits(ranking.offers, ranking.system, devices, choices, split)
  }

  Outcome { packages: choices.map(choice => choice?.offer), splits }
}

proof fn same_outcome(
  one: Outcome,
  other: Outcome,
  followed: Trial,
  drafted: Trial,
  system: Str,
  devices: [Device],
) {
  require one.is_of(followed.offers, system, devices), other.is_of(drafted.offers, system, devices)
  require one == other
  claim does_the_same(followed, drafted, system, devices)

  prove every split: Split { one.splits.has(split) == other.splits.has(split) }
}
