// Finds the live releases that outrank a draft, so that its vendor can see what to replace.
import ./hardware { Fleet }
import ./ranking { Ranking }
import ./takeovers { Trial }
import ./versions { Version }

// The releases that would stay live, and that beat the whole upload on a device that it matches, on
// an intended model. They needn't win the device. They come in the order of going live.
pub fn find(trial: Trial, fleet: Fleet, intended: Set<Text>) -> List<Text> {
  var found = Set<Text>()
  for system in trial.upload()[0].systems {
    needed = versions_needed(Ranking(trial.upload(), system), fleet, intended)
    if needed.is_empty() { continue }
    for offer in trial.staying() {
      if offer.systems.has(system)
          and offer.claims.any(
            identifier => needed.get(identifier.spelling) is some(lowest)
              and offer.version >= lowest
          ) {
        found.add(offer.release)
      }
    }
  }

  Set.of(trial.staying().map(offer => offer.release)).keys().filter(id => found.has(id))
}

// Each identifier by which a live package could beat the upload, with the lowest version that
// would. A live package wins a tie. The identifiers are borrowed from the fleet, which may have
// millions.
fn versions_needed(upload: Ranking, fleet: Fleet, intended: Set<Text>) -> Map<Str, Version> {
  from fleet

  var needed = Map<Str, Version>()
  for at, model in fleet.models {
    if not (intended.has(fleet.names[at]) and model.runs(upload.system)) { continue }
    for device in model.devices {
      best = upload.choose(device.identifiers) else continue
      for specific in device.identifiers[..best.rank] {
        needed[specific.spelling] = Version { major: 0 }
      }

      version = upload.offers[best.offer].version
      edit lowest = needed.get_or_insert(device.identifiers[best.rank].spelling, version)
      if version < lowest { lowest = version }
    }
  }

  needed
}
