// Suggests narrower claims for a draft that would take over models it isn't meant for. The search
// only proposes. Each proposal is previewed in full before it is returned.
import json { Json }
import ./hardware { Fleet }
import ./hazards { Hazards }
import ./names { Name }
import ./package_claims
import ./preview { Change }
import ./promises { is_narrower, spares_unintended }
import ./release { Manifest }
import ./set_claims
import ./takeovers { Takeover, Trial }
import ./whole_sets

// `manifest` can replace the draft's as it is. `gives_up` has the intended changes that it would
// no longer make, as when two models' devices have the same identifiers.
pub data Suggestion is Json { manifest: Manifest, gives_up: List<Change> }

// `found` is the takeovers of `trial`, which is of `manifest`. Returns none if all are intended, or
// if what it finds would take a replaced release from a device that has to stay as it is.
pub fn suggest(
  id: Str,
  manifest: Manifest,
  trial: Trial,
  fleet: Fleet,
  found: [Takeover],
) -> Suggestion? {
  spec all_intended = takeovers.are_on(found, fleet, manifest.intended())
  claim if all_intended { result is none } else { result is not none or trial.replaces_any() }
  claim if result is some(suggestion) {
    promises.are_kept(id, suggestion.manifest, manifest, trial, fleet, found)
  }

  intended = manifest.intended()
  if found.all(takeover => takeover.is_intended(fleet, intended)) { return none }
  if not trial.replaces_any() { return search(id, manifest, trial, fleet, found) }

  // The search can't replace anything, so it looks as if those releases were already gone.
  as_if_gone = Trial(trial.staying(), trial.upload())
  won = takeovers.find(as_if_gone, fleet.models)

  // If the claims win nothing unintended, the replacing does the harm, and narrowing can't undo it.
  if won.all(takeover => takeover.is_intended(fleet, intended)) { return none }
  suggestion = search(id, manifest, as_if_gone, fleet, won)

  // Measured against today's downloads, it may only make changes that the draft meant to.
  planned = takeovers.outcomes(found)
  followed = trial.with_upload(suggestion.manifest.offers(id))
  made = try checked_takeovers(
    followed,
    trial,
    fleet,
    takeover => takeover.is_intended(fleet, intended) and planned.has(takeover.outcome()),
  )
  proof promises.listed_changes_suffice(followed, fleet, intended, found, made)
  suggestion
}

// Tries each choice of systems, and returns the proposal that gives up least.
fn search(
  id: Str,
  manifest: Manifest,
  trial: Trial,
  fleet: Fleet,
  found: [Takeover],
) -> Suggestion {
  proved require not trial.replaces_any()
  claim promises.are_kept(id, result.manifest, manifest, trial, fleet, found)

  intended = manifest.intended()
  wanted = found.filter(takeover => takeover.is_intended(fleet, intended))
  unwanted = found.filter(takeover => not takeover.is_intended(fleet, intended))

  var best: (Manifest, List<Takeover>)? = none
  for systems in system_choices(manifest, wanted, unwanted) {
    invariant if best is some((kept, _)) {
      promises.are_kept(id, kept, manifest, trial, fleet, found)
    }

    proposal = narrowed(Manifest { ..manifest, systems }, trial, fleet, wanted)
    prove spares_unintended(proposal, trial.live(), fleet, intended)
    made = checked_takeovers(
      trial.with_upload(proposal.offers(id)),
      trial,
      fleet,
      takeover => takeover.is_intended(fleet, intended),
    ) else panic("a suggestion takes over a model that isn't intended, or breaks up a matched set")

    still_made = takeovers.outcomes(made)
    lost = wanted.filter(takeover => not still_made.has(takeover.outcome()))
    if best is some((_, fewest)) and fewest.size <= lost.size { continue }
    best = (proposal, lost)
    if lost.is_empty() { break }
  }

  (proposal, lost) = best else panic("keeping every system is always a choice")
  Suggestion {
    manifest: proposal,
    gives_up: lost.map(takeover => preview.describe(takeover, trial, fleet, intended)),
  }
}

// Every system, or those with an intended change, or those with no unintended one.
fn system_choices(
  manifest: Manifest,
  wanted: [Takeover],
  unwanted: [Takeover],
) -> List<List<Name>> {
  claim every systems in result {
    every system in systems { manifest.systems.has(system) }
  }

  var choices: List<List<Name>> = [manifest.systems]
  for systems in [
    manifest.systems.filter(system => wanted.any(takeover => takeover.system == system)),
    manifest.systems.filter(system => not unwanted.any(takeover => takeover.system == system)),
  ] {
    if not systems.is_empty() { choices.push_unique(systems) }
  }

  choices
}

fn narrowed(manifest: Manifest, trial: Trial, fleet: Fleet, wanted: [Takeover]) -> Manifest {
  claim result.intended_models == manifest.intended_models and result.replaces == manifest.replaces
  claim identical(result.systems, manifest.systems) and is_narrower(result, manifest, fleet)
  claim every intended: Set<Text> {
    if takeovers.are_on(wanted, fleet, intended) {
      spares_unintended(result, trial.live(), fleet, intended)
    }
  }

  hazards = Hazards(manifest, trial.live(), fleet, wanted)
  [package] = manifest.packages else return Manifest {
    ..manifest,
    packages: set_claims.narrowed(manifest, trial, fleet, wanted, hazards),
  }

  won = wanted.filter(takeover => manifest.systems.any(system => system == takeover.system))
  Manifest {
    ..manifest,
    packages: [package_claims.narrowed(package, manifest.systems, fleet, won, hazards)],
  }
}

// Previews a proposal. Returns its takeovers, or none if one of them isn't allowed, or if a laptop
// would get only part of what the draft of a matched set would give it.
fn checked_takeovers(
  followed: Trial,
  drafted: Trial,
  fleet: Fleet,
  is_allowed: fn(Takeover) -> Bool,
) -> List<Takeover>? {
  claim if result is some(made) {
    takeovers.are_exact(made, followed, fleet.models)
      and every takeover in made { is_allowed(takeover) }
  }

  claim if result is not none and followed.upload().size > 1 {
    whole_sets.is_all_or_nothing(followed, drafted, fleet.models)
  }

  made = takeovers.find(followed, fleet.models)
  if not made.all(takeover => is_allowed(takeover)) { return none }
  is_set = followed.upload().size > 1
  if is_set and not whole_sets.follows_draft(followed, drafted, fleet.models, made) { return none }
  made
}
