// Suggests narrower claims for a draft that would take over models it isn't meant for. The search
// only proposes. Each proposal is previewed in full before it is returned.
import json { Json }
import ./hardware { Fleet }
import ./names { Identifier, Name }
import ./preview { Change }
import ./ranking { Offer, Ranking }
import ./release { Manifest, max_claims, Package }
import ./takeovers { Takeover, Trial }
import ./versions { Version }

// `manifest` can replace the draft's as it is. `gives_up` has the intended changes that it would
// no longer make, as when two models' devices have the same identifiers.
pub data Suggestion is Json { manifest: Manifest, gives_up: List<Change> }

// `found` is the takeovers of `trial`, which is of `manifest`. Returns none if all are intended.
pub fn suggest(
  id: Str,
  manifest: Manifest,
  trial: Trial,
  fleet: Fleet,
  found: [Takeover],
) -> Suggestion? {
  intended = manifest.intended()
  wanted = found.filter(takeover => intended.has(fleet.names[takeover.model]))
  unwanted = found.filter(takeover => not intended.has(fleet.names[takeover.model]))
  if unwanted.is_empty() { return none }

  var best: (Manifest, List<Takeover>)? = none
  for systems in system_choices(manifest, wanted, unwanted) {
    proposal = narrowed(Manifest { ..manifest, systems }, trial, fleet, wanted)
    lost = check_proposal(Trial(trial.live(), proposal.offers(id)), fleet, intended, wanted)
    if best is some((_, fewest)) and fewest.size <= lost.size { continue }
    best = (proposal, lost)
    if lost.is_empty() { break }
  }

  (proposal, lost) = best else panic("keeping every system is always a choice")
  Suggestion {
    manifest: proposal,
    gives_up: lost.map(takeover => preview.describe(takeover, trial, fleet, intended)),
  }
}

// Every system, or those with an intended change, or those with no unintended one.
fn system_choices(
  manifest: Manifest,
  wanted: [Takeover],
  unwanted: [Takeover],
) -> List<List<Name>> {
  var choices: List<List<Name>> = [manifest.systems]
  for systems in [
    manifest.systems.filter(system => wanted.any(takeover => takeover.system == system)),
    manifest.systems.filter(system => not unwanted.any(takeover => takeover.system == system)),
  ] {
    if not systems.is_empty() { choices.push_unique(systems) }
  }

  choices
}

// Returns the wanted takeovers that the proposal doesn't make with the same package.
fn check_proposal(
  proposal: Trial,
  fleet: Fleet,
  intended: Set<Text>,
  wanted: [Takeover],
) -> List<Takeover> {
  made = takeovers.find(proposal, fleet.models)
  if not made.all(takeover => intended.has(fleet.names[takeover.model])) {
    panic("a suggestion takes over a model that isn't intended")
  }

  kept = Set.of(made.map(takeover => (takeover.place(), takeover.to.offer)))
  wanted.filter(takeover => not kept.has((takeover.place(), takeover.to.offer)))
}

// Keeps each harmless claim. A wanted device that is left without one gets the most general of its
// harmless identifiers that is at least as specific as the one it matched, so it is still won.
fn narrowed(manifest: Manifest, trial: Trial, fleet: Fleet, wanted: [Takeover]) -> Manifest {
  hazards = hazards_of(manifest, trial.live(), fleet, wanted)
  var packages = List<Package>()
  for at, package in manifest.packages {
    var claims =
      Set.of(package.claims.filter(identifier => hazards.allow(identifier, package.version)))
    for takeover in wanted {
      if takeover.to.offer != trial.live_count + at
          or not manifest.systems.any(system => system == takeover.system) {
        continue
      }

      options =
        fleet.models[takeover.model].devices[takeover.device].identifiers[..takeover.to.rank + 1]
      if claims.size == max_claims or options.any(identifier => claims.has(identifier)) { continue }
      if options.last_where(identifier => hazards.allow(identifier, package.version))
          is some(identifier) {
        claims.add(identifier)
      }
    }

    packages.push(Package { ..package, claims: claims.keys() })
  }

  Manifest { ..manifest, packages }
}

// The identifiers by which a package would win a device that has to be left alone. They are
// borrowed from the fleet, which may have millions.
type Hazards { at_any_version: Set<Str> = Set(), above_version: Map<Str, Version> = Map() }

fn Hazards.allow(self, identifier: Identifier, version: Version) -> Bool {
  not @at_any_version.has(identifier.spelling)
    and not (@above_version.get(identifier.spelling) is some(held) and version > held)
}

// Every device but the wanted ones has to be left alone, even on an intended model.
fn hazards_of(manifest: Manifest, live: [Offer], fleet: Fleet, wanted: [Takeover]) -> Hazards {
  exempt = Set.of(wanted.map(takeover => takeover.place()))
  var hazards = Hazards {}
  for system in manifest.systems {
    ranking = Ranking(live, system)
    for at, model in fleet.models {
      if not model.runs(system) { continue }
      for position, device in model.devices {
        if exempt.has((system, at, position)) { continue }
        current = ranking.choose(device.identifiers)
        for rank, identifier in device.identifiers {
          if current is some(held) and held.rank == rank {
            version = live[held.offer].version
            edit lowest = hazards.above_version.get_or_insert(identifier.spelling, version)
            if version < lowest { lowest = version }
            break
          }

          hazards.at_any_version.add(identifier.spelling)
        }
      }
    }
  }

  hazards
}
