// What following a suggestion may do with a matched set. A laptop is a model on one system.
import ./added_splits { stands }
import ./download_set { Split }
import ./hardware { Device, Model }
import ./ranking { is_best, Match }
import ./takeovers { Trial }

// Each laptop is left as it was, or else gets just what the draft would give it.
pub spec fn is_all_or_nothing(followed: Trial, drafted: Trial, models: [Model]) -> Bool {
  every model in models {
    every system: Text {
      if model.runs(system) {
        changes_nothing(followed, system, model.devices)
          or does_the_same(followed, drafted, system, model.devices)
      }
    }
  }
}

spec fn changes_nothing(trial: Trial, system: Str, devices: [Device]) -> Bool {
  every device in devices { takeovers.keeps_package(trial, system, device.identifiers) }
}

// Each device gets the same package, though maybe by another identifier, and the same splits stand.
spec fn does_the_same(followed: Trial, drafted: Trial, system: Str, devices: [Device]) -> Bool {
  (every device in devices {
    every actual: Match? {
      every planned: Match? {
        if is_best(followed.offers, system, device.identifiers, actual)
            and is_best(drafted.offers, system, device.identifiers, planned) {
          actual?.offer == planned?.offer
        }
      }
    }
  })
    and every split: Split {
      stands(followed.offers, system, devices, split)
        == stands(drafted.offers, system, devices, split)
    }
}
