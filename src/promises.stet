// What a suggestion promises to whoever follows it. Only claims use this.
import ./hardware { Device, Fleet }
import ./names { Identifier, Name }
import ./ranking { is_best, Match, Offer }
import ./release { Manifest, Package }
import ./takeovers { Takeover, Trial }
import ./versions { Version }
import ./whole_sets

// All of the promises. `drafted` is the trial of `draft`, and `found` is its takeovers.
pub spec fn are_kept(
  id: Str,
  suggested: Manifest,
  draft: Manifest,
  drafted: Trial,
  fleet: Fleet,
  found: [Takeover],
) -> Bool {
  suggested.intended_models == draft.intended_models
    and suggested.replaces == draft.replaces
    and spares_unintended(suggested, drafted.staying(), fleet, draft.intended())
    and is_narrower(suggested, draft, fleet)
    and keeps_set_whole(id, suggested, drafted, fleet)
    and if drafted.replaces_any() {
      changes_only_as_intended(
        drafted.with_upload(suggested.offers(id)),
        fleet,
        draft.intended(),
        found,
      )
    }
}

// A package that claims this identifier at this version wouldn't win the device by it. The device
// doesn't have it, or has a more specific match, or an equal one that is at least as new.
pub spec fn cannot_win(
  live: [Offer],
  system: Str,
  device: Device,
  identifier: Identifier,
  version: Version,
) -> Bool {
  every rank, own in device.identifiers {
    if own == identifier {
      any held: Match {
        is_best(live, system, device.identifiers, held)
          and (held.rank < rank or (held.rank == rank and version <= live[held.offer].version))
      }
    }
  }
}

// None of the manifest's claims would win a device of a model that isn't intended.
pub spec fn spares_unintended(
  manifest: Manifest,
  live: [Offer],
  fleet: Fleet,
  intended: Set<Text>,
) -> Bool {
  every package in manifest.packages {
    every identifier in package.claims {
      is_harmless(identifier, package.version, manifest.systems, live, fleet, intended)
    }
  }
}

spec fn is_harmless(
  identifier: Identifier,
  version: Version,
  systems: [Name],
  live: [Offer],
  fleet: Fleet,
  intended: Set<Text>,
) -> Bool {
  every system in systems {
    every at, model in fleet.models {
      every device in model.devices {
        if model.runs(system) and not intended.has(fleet.names[at]) {
          cannot_win(live, system, device, identifier, version)
        }
      }
    }
  }
}

// The harm: the preview of such a manifest has a change on a model that isn't intended.
pub proof fn following_takes_no_other_model(
  id: Str,
  manifest: Manifest,
  followed: Trial,
  fleet: Fleet,
  intended: Set<Text>,
  takeover: Takeover,
) {
  require spares_unintended(manifest, followed.live(), fleet, intended)
  require manifest.has_offers(id, followed.upload(), _ => true)
  require takeovers.is_real(takeover, followed, fleet.models), not followed.replaces_any()
  claim takeovers.is_on(takeover, fleet, intended)

  device = fleet.models[takeover.model].devices[takeover.device]
  at = takeover.winner().offer - followed.live_count
  prove not cannot_win(
    followed.live(),
    takeover.system,
    device,
    device.identifiers[takeover.winner().rank],
    manifest.packages[at].version,
  )
}

pub spec fn matches(package: Package, device: Device) -> Bool {
  any identifier in device.identifiers { package.claims.has(identifier) }
}

// It is the same package, and on these systems it matches no device that it didn't in the draft.
pub spec fn stays_within(
  package: Package,
  drafted: Package,
  systems: [Name],
  fleet: Fleet,
) -> Bool {
  package.name == drafted.name
    and package.version == drafted.version
    and every model in fleet.models {
      every device in model.devices {
        if matches(package, device) and any system in systems { model.runs(system) } {
          matches(drafted, device)
        }
      }
    }
}

// The other harm: a package is offered to a device or a system that its vendor never claimed.
pub spec fn is_narrower(manifest: Manifest, draft: Manifest, fleet: Fleet) -> Bool {
  (every system in manifest.systems { draft.systems.has(system) })
    and manifest.packages.size == draft.packages.size
    and every at, package in manifest.packages {
      stays_within(package, draft.packages[at], manifest.systems, fleet)
    }
}

// The third harm: a laptop gets part of a matched set, or gets it with a split hidden.
pub spec fn keeps_set_whole(id: Str, manifest: Manifest, drafted: Trial, fleet: Fleet) -> Bool {
  manifest.packages.size == 1
    or whole_sets.is_all_or_nothing(drafted.with_upload(manifest.offers(id)), drafted, fleet.models)
}

// The harm of replacing: a device that the suggestion leaves out loses the driver that it has
// today. So each change has to be an intended one of the draft's, which are in `found`.
pub spec fn changes_only_as_intended(
  followed: Trial,
  fleet: Fleet,
  intended: Set<Text>,
  found: [Takeover],
) -> Bool {
  every takeover: Takeover {
    if takeovers.is_real(takeover, followed, fleet.models) {
      takeovers.is_on(takeover, fleet, intended)
        and any planned in found { planned.outcome() == takeover.outcome() }
    }
  }
}

// It's enough to look at the takeovers that `takeovers.find` lists, which are in `made`.
pub proof fn listed_changes_suffice(
  followed: Trial,
  fleet: Fleet,
  intended: Set<Text>,
  found: [Takeover],
  made: [Takeover],
) {
  require takeovers.are_exact(made, followed, fleet.models), takeovers.are_on(made, fleet, intended)
  require every listed in made {
    any planned in found { planned.outcome() == listed.outcome() }
  }

  claim changes_only_as_intended(followed, fleet, intended, found)

  prove every takeover: Takeover {
    if takeovers.is_real(takeover, followed, fleet.models) {
      any listed in made { listed.outcome() == takeover.outcome() }
    }
  } by {
    takeovers.real_is_listed(takeover, made, followed, fleet.models)
  }
}
