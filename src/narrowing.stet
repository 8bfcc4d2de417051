// Suggests narrower claims for a draft that would take over models it isn't meant for. The search
// only proposes. Each proposal is previewed in full before it is returned.
import json { Json }
import ./hardware { Device, Fleet }
import ./names { Identifier, Name }
import ./preview { Change }
import ./ranking { is_best, Match, Offer, Ranking }
import ./release { Manifest, max_claims, Package }
import ./set_claims { Laptop }
import ./takeovers { Takeover, Trial }
import ./versions { Version }
import ./whole_sets

// `manifest` can replace the draft's as it is. `gives_up` has the intended changes that it would
// no longer make, as when two models' devices have the same identifiers.
pub data Suggestion is Json { manifest: Manifest, gives_up: List<Change> }

// A package that claims this identifier at this version wouldn't win the device by it. The device
// doesn't have it, or has a more specific match, or an equal one that is at least as new.
spec fn cannot_win(
  live: [Offer],
  system: Str,
  device: Device,
  identifier: Identifier,
  version: Version,
) -> Bool {
  every rank, own in device.identifiers {
    if own == identifier {
      any held: Match {
        is_best(live, system, device.identifiers, held)
          and (held.rank < rank or (held.rank == rank and version <= live[held.offer].version))
      }
    }
  }
}

// None of the manifest's claims would win a device of a model that isn't intended.
pub spec fn spares_unintended(
  manifest: Manifest,
  live: [Offer],
  fleet: Fleet,
  intended: Set<Text>,
) -> Bool {
  every package in manifest.packages {
    every identifier in package.claims {
      is_harmless(identifier, package.version, manifest.systems, live, fleet, intended)
    }
  }
}

spec fn is_harmless(
  identifier: Identifier,
  version: Version,
  systems: [Name],
  live: [Offer],
  fleet: Fleet,
  intended: Set<Text>,
) -> Bool {
  every system in systems {
    every at, model in fleet.models {
      every device in model.devices {
        if model.runs(system) and not intended.has(fleet.names[at]) {
          cannot_win(live, system, device, identifier, version)
        }
      }
    }
  }
}

// The harm: the preview of such a manifest has a change on a model that isn't intended.
pub proof fn following_takes_no_other_model(
  id: Str,
  manifest: Manifest,
  followed: Trial,
  fleet: Fleet,
  intended: Set<Text>,
  takeover: Takeover,
) {
  require spares_unintended(manifest, followed.live(), fleet, intended)
  require manifest.has_offers(id, followed.upload(), _ => true)
  require takeovers.is_real(takeover, followed, fleet.models), not followed.replaces_any()
  claim takeovers.is_on(takeover, fleet, intended)

  device = fleet.models[takeover.model].devices[takeover.device]
  at = takeover.winner().offer - followed.live_count
  prove not cannot_win(
    followed.live(),
    takeover.system,
    device,
    device.identifiers[takeover.winner().rank],
    manifest.packages[at].version,
  )
}

spec fn matches(package: Package, device: Device) -> Bool {
  any identifier in device.identifiers { package.claims.has(identifier) }
}

// It is the same package, and on these systems it matches no device that it didn't in the draft.
spec fn stays_within(package: Package, drafted: Package, systems: [Name], fleet: Fleet) -> Bool {
  package.name == drafted.name
    and package.version == drafted.version
    and every model in fleet.models {
      every device in model.devices {
        if matches(package, device) and any system in systems { model.runs(system) } {
          matches(drafted, device)
        }
      }
    }
}

// The other harm: a package is offered to a device or a system that its vendor never claimed.
pub spec fn is_narrower(manifest: Manifest, draft: Manifest, fleet: Fleet) -> Bool {
  (every system in manifest.systems { draft.systems.has(system) })
    and manifest.packages.size == draft.packages.size
    and every at, package in manifest.packages {
      stays_within(package, draft.packages[at], manifest.systems, fleet)
    }
}

// The third harm: a laptop gets part of a matched set, or gets it with a split hidden.
pub spec fn keeps_set_whole(id: Str, manifest: Manifest, drafted: Trial, fleet: Fleet) -> Bool {
  manifest.packages.size == 1
    or whole_sets.is_all_or_nothing(drafted.with_upload(manifest.offers(id)), drafted, fleet.models)
}

// The harm of replacing: a device that the suggestion leaves out loses the driver that it has
// today. So each change has to be an intended one of the draft's, which are in `found`.
pub spec fn changes_only_as_intended(
  followed: Trial,
  fleet: Fleet,
  intended: Set<Text>,
  found: [Takeover],
) -> Bool {
  every takeover: Takeover {
    if takeovers.is_real(takeover, followed, fleet.models) {
      takeovers.is_on(takeover, fleet, intended)
        and any planned in found { planned.outcome() == takeover.outcome() }
    }
  }
}

// `found` is the takeovers of `trial`, which is of `manifest`. Returns none if all are intended, or
// if what it finds would take a replaced release from a device that has to stay as it is.
pub fn suggest(
  id: Str,
  manifest: Manifest,
  trial: Trial,
  fleet: Fleet,
  found: [Takeover],
) -> Suggestion? {
  spec all_intended = takeovers.are_on(found, fleet, manifest.intended())
  claim if all_intended { result is none } else { result is not none or trial.replaces_any() }
  claim if result is some(suggestion) {
    suggestion.manifest.intended_models == manifest.intended_models
      and suggestion.manifest.replaces == manifest.replaces
      and spares_unintended(suggestion.manifest, trial.staying(), fleet, manifest.intended())
  }

  claim if result is some(suggestion) { is_narrower(suggestion.manifest, manifest, fleet) }
  claim if result is some(suggestion) { keeps_set_whole(id, suggestion.manifest, trial, fleet) }
  claim if result is some(suggestion) and trial.replaces_any() {
    changes_only_as_intended(
      trial.with_upload(suggestion.manifest.offers(id)),
      fleet,
      manifest.intended(),
      found,
    )
  }

  if not trial.replaces_any() { return search(id, manifest, trial, fleet, found) }
  intended = manifest.intended()
  if found.all(takeover => takeover.is_intended(fleet, intended)) { return none }

  as_if_gone = Trial(trial.staying(), trial.upload())
  suggestion = try search(id, manifest, as_if_gone, fleet, takeovers.find(as_if_gone, fleet.models))
  followed = trial.with_upload(suggestion.manifest.offers(id))
  if keeps_promises(followed, trial, fleet, intended, found) { suggestion } else { none }
}

// Measures a suggestion against today's downloads.
fn keeps_promises(
  followed: Trial,
  drafted: Trial,
  fleet: Fleet,
  intended: Set<Text>,
  found: [Takeover],
) -> Bool {
  claim if result { changes_only_as_intended(followed, fleet, intended, found) }
  claim if result and followed.upload().size > 1 {
    whole_sets.is_all_or_nothing(followed, drafted, fleet.models)
  }

  planned = Set.of(found.map(takeover => takeover.outcome()))
  made = takeovers.find(followed, fleet.models)
  prove every takeover: Takeover {
    if takeovers.is_real(takeover, followed, fleet.models) {
      any listed in made { listed.outcome() == takeover.outcome() }
    }
  } by {
    takeovers.real_is_listed(takeover, made, followed, fleet.models)
  }

  made.all(takeover => takeover.is_intended(fleet, intended) and planned.has(takeover.outcome()))
    and (followed.upload().size == 1
      or whole_sets.follows_draft(followed, drafted, fleet.models, made))
}

// The same as `suggest`, where nothing is replaced.
fn search(
  id: Str,
  manifest: Manifest,
  trial: Trial,
  fleet: Fleet,
  found: [Takeover],
) -> Suggestion? {
  proved require not trial.replaces_any()
  claim (result is none) == takeovers.are_on(found, fleet, manifest.intended())
  claim if result is some(suggestion) {
    suggestion.manifest.intended_models == manifest.intended_models
      and suggestion.manifest.replaces == manifest.replaces
      and spares_unintended(suggestion.manifest, trial.live(), fleet, manifest.intended())
  }

  claim if result is some(suggestion) { is_narrower(suggestion.manifest, manifest, fleet) }
  claim if result is some(suggestion) { keeps_set_whole(id, suggestion.manifest, trial, fleet) }

  intended = manifest.intended()
  wanted = found.filter(takeover => takeover.is_intended(fleet, intended))
  unwanted = found.filter(takeover => not takeover.is_intended(fleet, intended))
  if unwanted.is_empty() { return none }

  var best: (Manifest, List<Takeover>)? = none
  for systems in system_choices(manifest, wanted, unwanted) {
    invariant if best is some((kept, _)) {
      kept.intended_models == manifest.intended_models
        and kept.replaces == manifest.replaces
        and spares_unintended(kept, trial.live(), fleet, intended)
        and is_narrower(kept, manifest, fleet)
        and keeps_set_whole(id, kept, trial, fleet)
    }

    proposal = narrowed(Manifest { ..manifest, systems }, trial, fleet, wanted)
    prove spares_unintended(proposal, trial.live(), fleet, intended)
    lost = check_proposal(trial.with_upload(proposal.offers(id)), trial, fleet, intended, wanted)
    if best is some((_, fewest)) and fewest.size <= lost.size { continue }
    best = (proposal, lost)
    if lost.is_empty() { break }
  }

  (proposal, lost) = best else panic("keeping every system is always a choice")
  Suggestion {
    manifest: proposal,
    gives_up: lost.map(takeover => preview.describe(takeover, trial, fleet, intended)),
  }
}

// Every system, or those with an intended change, or those with no unintended one.
fn system_choices(
  manifest: Manifest,
  wanted: [Takeover],
  unwanted: [Takeover],
) -> List<List<Name>> {
  claim every systems in result {
    every system in systems { manifest.systems.has(system) }
  }

  var choices: List<List<Name>> = [manifest.systems]
  for systems in [
    manifest.systems.filter(system => wanted.any(takeover => takeover.system == system)),
    manifest.systems.filter(system => not unwanted.any(takeover => takeover.system == system)),
  ] {
    if not systems.is_empty() { choices.push_unique(systems) }
  }

  choices
}

// Returns the wanted takeovers that the proposal doesn't make with the same package.
fn check_proposal(
  proposal: Trial,
  drafted: Trial,
  fleet: Fleet,
  intended: Set<Text>,
  wanted: [Takeover],
) -> List<Takeover> {
  claim if proposal.upload().size > 1 {
    whole_sets.is_all_or_nothing(proposal, drafted, fleet.models)
  }

  made = takeovers.find(proposal, fleet.models)
  if not made.all(takeover => takeover.is_intended(fleet, intended)) {
    panic("a suggestion takes over a model that isn't intended")
  }

  if proposal.upload().size > 1
      and not whole_sets.follows_draft(proposal, drafted, fleet.models, made) {
    panic("a suggestion breaks up a matched set")
  }

  kept = Set.of(made.map(takeover => takeover.outcome()))
  wanted.filter(takeover => not kept.has(takeover.outcome()))
}

fn narrowed(manifest: Manifest, trial: Trial, fleet: Fleet, wanted: [Takeover]) -> Manifest {
  claim result.intended_models == manifest.intended_models and result.replaces == manifest.replaces
  claim identical(result.systems, manifest.systems) and is_narrower(result, manifest, fleet)
  claim every intended: Set<Text> {
    if takeovers.are_on(wanted, fleet, intended) {
      spares_unintended(result, trial.live(), fleet, intended)
    }
  }

  hazards = hazards_of(manifest, trial.live(), fleet, wanted)
  [package] = manifest.packages else return Manifest {
    ..manifest,
    packages: narrowed_set(manifest, trial, fleet, wanted, hazards),
  }

  won = wanted.filter(takeover => manifest.systems.any(system => system == takeover.system))
  Manifest {
    ..manifest,
    packages: [narrowed_package(package, manifest.systems, fleet, won, hazards)],
  }
}

// Each member claims only what is harmless, and reaches no device that it didn't match.
fn narrowed_set(
  manifest: Manifest,
  trial: Trial,
  fleet: Fleet,
  wanted: [Takeover],
  hazards: Hazards,
) -> List<Package> {
  claim result.size == manifest.packages.size
  claim every at, package in result {
    stays_within(package, manifest.packages[at], manifest.systems, fleet)
      and every identifier in package.claims { hazards.allow(identifier, package.version) }
  }

  laptops = set_claims.laptops(manifest.systems, trial, fleet, wanted)
  usable = List.filled_by(
    manifest.packages.size,
    at => usable_by(manifest.packages[at], at, laptops, manifest.systems, fleet, hazards),
  )
  members = set_claims.choose(trial, laptops, usable)
  List.filled_by(manifest.packages.size, at => Package {
    ..manifest.packages[at],
    claims: members[at].claims.keys(),
  })
}

// The draft's claims and the identifiers that could replace them, less the harmful and the wider.
fn usable_by(
  package: Package,
  member: Size,
  laptops: [Laptop],
  systems: [Name],
  fleet: Fleet,
  hazards: Hazards,
) -> Set<Str> {
  claim every identifier: Identifier {
    if result.has(identifier.spelling) { hazards.allow(identifier, package.version) }
  }

  claim reach_no_further(result, package, systems, fleet)

  var usable =
    set_claims.replacements(laptops, member, option => hazards.allow(option, package.version))
  for identifier in package.claims {
    if hazards.allow(identifier, package.version) { usable.add(identifier.spelling) }
  }

  remove_wider(edit usable, package, systems, fleet)
  usable
}

// Keeps each harmless claim. A device in `won` that is left without one gets the most general of
// its options that is harmless, and that reaches no device which the package didn't match.
fn narrowed_package(
  package: Package,
  systems: [Name],
  fleet: Fleet,
  won: [Takeover],
  hazards: Hazards,
) -> Package {
  claim every identifier in result.claims { hazards.allow(identifier, result.version) }
  claim stays_within(result, package, systems, fleet)

  var narrower = Set<Str>()
  for takeover in won {
    for identifier in options(takeover, fleet) { narrower.add(identifier.spelling) }
  }

  remove_wider(edit narrower, package, systems, fleet)

  var claims =
    Set.of(package.claims.filter(identifier => hazards.allow(identifier, package.version)))
  for takeover in won {
    invariant every identifier in claims {
      hazards.allow(identifier, package.version)
        and (package.claims.has(identifier) or narrower.has(identifier.spelling))
    }

    identifiers = options(takeover, fleet)
    if claims.size == max_claims or identifiers.any(identifier => claims.has(identifier)) {
      continue
    }

    replacement = identifiers.last_where(
      identifier => narrower.has(identifier.spelling) and hazards.allow(identifier, package.version)
    )
    if replacement is some(identifier) { claims.add(identifier) }
  }

  Package { ..package, claims: claims.keys() }
}

// The device's identifiers that are at least as specific as the one it matched, so still win it.
fn options(takeover: Takeover, fleet: Fleet) -> [Identifier] {
  from fleet

  fleet.models[takeover.model].devices[takeover.device].identifiers[..takeover.winner().rank + 1]
}

// No device that the package doesn't match has one of these identifiers.
spec fn reach_no_further(
  spellings: Set<Str>,
  package: Package,
  systems: [Name],
  fleet: Fleet,
) -> Bool {
  every model in fleet.models {
    every device in model.devices {
      if not matches(package, device) and any system in systems { model.runs(system) } {
        every identifier in device.identifiers { not spellings.has(identifier.spelling) }
      }
    }
  }
}

// Removes the identifiers of each device that the package doesn't match.
fn remove_wider(edit spellings: Set<Str>, package: Package, systems: [Name], fleet: Fleet) {
  claim every spelling in spellings { (old spellings).has(spelling) }
  claim reach_no_further(spellings, package, systems, fleet)

  claims = Set.of(package.claims)
  for model in fleet.models {
    if spellings.is_empty() { return }
    if not systems.any(system => model.runs(system)) { continue }
    for device in model.devices {
      if device.identifiers.any(identifier => claims.has(identifier)) { continue }
      for identifier in device.identifiers { _ = spellings.swap_remove(identifier.spelling) }
    }
  }
}

// The identifiers by which a package would win a device that has to be left alone. They are
// borrowed from the fleet, which may have millions.
type Hazards { at_any_version: Set<Str> = Set(), above_version: Map<Str, Version> = Map() }

fn Hazards.allow(self, identifier: Identifier, version: Version) -> Bool {
  not @at_any_version.has(identifier.spelling)
    and not (@above_version.get(identifier.spelling) is some(held) and version > held)
}

// No claim that is allowed would win the device.
spec fn Hazards.protect(self, live: [Offer], system: Str, device: Device) -> Bool {
  every identifier: Identifier {
    every version: Version {
      if @allow(identifier, version) { cannot_win(live, system, device, identifier, version) }
    }
  }
}

// On this system, each device of the first `count` models is protected or else wanted.
spec fn Hazards.cover(
  self,
  live: [Offer],
  system: Str,
  fleet: Fleet,
  wanted: [Takeover],
  count: Int,
) -> Bool {
  every at, model in fleet.models {
    every position, device in model.devices {
      if at < count and model.runs(system) {
        takeovers.is_listed(wanted, system, at, position) or @protect(live, system, device)
      }
    }
  }
}

// Every device but the wanted ones has to be left alone, even on an intended model.
fn hazards_of(manifest: Manifest, live: [Offer], fleet: Fleet, wanted: [Takeover]) -> Hazards {
  claim every system in manifest.systems {
    result.cover(live, system, fleet, wanted, fleet.models.size)
  }

  exempt = Set.of(wanted.map(takeover => takeover.device_key()))
  var hazards = Hazards {}
  for turn, system in manifest.systems {
    ranking = Ranking(live, system)
    for at, model in fleet.models {
      invariant every done in manifest.systems[..turn] {
        hazards.cover(live, done, fleet, wanted, fleet.models.size)
      }

      invariant hazards.cover(live, system, fleet, wanted, at)

      if not model.runs(system) { continue }
      for position, device in model.devices {
        invariant every done in manifest.systems[..turn] {
          hazards.cover(live, done, fleet, wanted, fleet.models.size)
        }

        invariant hazards.cover(live, system, fleet, wanted, at)
        invariant every done in 0..position {
          takeovers.is_listed(wanted, system, at, done)
            or hazards.protect(live, system, model.devices[done])
        }

        if not exempt.has((system, at, position)) { hazards.add(device, ranking) }
      }
    }
  }

  hazards
}

spec fn Hazards.include(self, earlier: Hazards) -> Bool {
  every identifier: Identifier {
    every version: Version {
      if @allow(identifier, version) { earlier.allow(identifier, version) }
    }
  }
}

fn Hazards.add(edit self, device: Device, ranking: Ranking) {
  from device

  claim @include(old self) and @protect(ranking.offers, ranking.system, device)

  current = ranking.choose(device.identifiers)
  for rank, identifier in device.identifiers {
    invariant @include(old self)
    invariant every done in device.identifiers[..rank] { @at_any_version.has(done.spelling) }

    if current is some(held) and held.rank == rank {
      version = ranking.offers[held.offer].version
      edit lowest = @above_version.get_or_insert(identifier.spelling, version)
      if version < lowest { lowest = version }
      break
    }

    @at_any_version.add(identifier.spelling)
  }
}
