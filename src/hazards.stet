// Finds what a suggestion mustn't claim: an identifier that would win a device which has to be left
// alone, and one that would reach a device which the draft's package didn't match.
import ./hardware { Device, Fleet }
import ./names { Identifier, Name }
import ./promises { cannot_win, matches }
import ./ranking { Offer, Ranking }
import ./release { Manifest, Package }
import ./takeovers { Takeover }
import ./versions { Version }

// The identifiers by which a package would win a device that has to be left alone. They are
// borrowed from the fleet, which may have millions.
pub type Hazards { at_any_version: Set<Str> = Set(), above_version: Map<Str, Version> = Map() }

pub fn Hazards.allow(self, identifier: Identifier, version: Version) -> Bool {
  not @at_any_version.has(identifier.spelling)
    and not (@above_version.get(identifier.spelling) is some(held) and version > held)
}

// No claim that is allowed would win the device.
spec fn Hazards.protect(self, live: [Offer], system: Str, device: Device) -> Bool {
  every identifier: Identifier {
    every version: Version {
      if @allow(identifier, version) { cannot_win(live, system, device, identifier, version) }
    }
  }
}

// On this system, each device of the first `count` models is protected or else wanted.
pub spec fn Hazards.cover(
  self,
  live: [Offer],
  system: Str,
  fleet: Fleet,
  wanted: [Takeover],
  count: Int,
) -> Bool {
  every at, model in fleet.models {
    every position, device in model.devices {
      if at < count and model.runs(system) {
        takeovers.is_listed(wanted, system, at, position) or @protect(live, system, device)
      }
    }
  }
}

// Every device but the wanted ones has to be left alone, even on an intended model.
pub fn Hazards.new(manifest: Manifest, live: [Offer], fleet: Fleet, wanted: [Takeover]) -> Hazards {
  claim every system in manifest.systems {
    result.cover(live, system, fleet, wanted, fleet.models.size)
  }

  exempt = Set.of(wanted.map(takeover => takeover.device_key()))
  var hazards = Hazards {}
  for turn, system in manifest.systems {
    ranking = Ranking(live, system)
    for at, model in fleet.models {
      invariant every done in manifest.systems[..turn] {
        hazards.cover(live, done, fleet, wanted, fleet.models.size)
      }

      invariant hazards.cover(live, system, fleet, wanted, at)

      if not model.runs(system) { continue }
      for position, device in model.devices {
        invariant every done in manifest.systems[..turn] {
          hazards.cover(live, done, fleet, wanted, fleet.models.size)
        }

        invariant hazards.cover(live, system, fleet, wanted, at)
        invariant every done in 0..position {
          takeovers.is_listed(wanted, system, at, done)
            or hazards.protect(live, system, model.devices[done])
        }

        if not exempt.has((system, at, position)) { hazards.add(device, ranking) }
      }
    }
  }

  hazards
}

spec fn Hazards.include(self, earlier: Hazards) -> Bool {
  every identifier: Identifier {
    every version: Version {
      if @allow(identifier, version) { earlier.allow(identifier, version) }
    }
  }
}

fn Hazards.add(edit self, device: Device, ranking: Ranking) {
  from device

  claim @include(old self) and @protect(ranking.offers, ranking.system, device)

  current = ranking.choose(device.identifiers)
  for rank, identifier in device.identifiers {
    invariant @include(old self)
    invariant every done in device.identifiers[..rank] { @at_any_version.has(done.spelling) }

    if current is some(held) and held.rank == rank {
      version = ranking.offers[held.offer].version
      edit lowest = @above_version.get_or_insert(identifier.spelling, version)
      if version < lowest { lowest = version }
      break
    }

    @at_any_version.add(identifier.spelling)
  }
}

// No device that the package doesn't match has one of these identifiers.
pub spec fn reach_no_further(
  spellings: Set<Str>,
  package: Package,
  systems: [Name],
  fleet: Fleet,
) -> Bool {
  every model in fleet.models {
    every device in model.devices {
      if not matches(package, device) and any system in systems { model.runs(system) } {
        every identifier in device.identifiers { not spellings.has(identifier.spelling) }
      }
    }
  }
}

// Removes the identifiers of each device that the package doesn't match.
pub fn remove_wider(edit spellings: Set<Str>, package: Package, systems: [Name], fleet: Fleet) {
  claim every spelling in spellings { (old spellings).has(spelling) }
  claim reach_no_further(spellings, package, systems, fleet)

  claims = Set.of(package.claims)
  for model in fleet.models {
    if spellings.is_empty() { return }
    if not systems.any(system => model.runs(system)) { continue }
    for device in model.devices {
      if device.identifiers.any(identifier => claims.has(identifier)) { continue }
      for identifier in device.identifiers { _ = spellings.swap_remove(identifier.spelling) }
    }
  }
}
