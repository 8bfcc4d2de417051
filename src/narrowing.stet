// Suggests narrower claims for a draft that would take over models it isn't meant for. The search
// only proposes. Each proposal is previewed in full before it is returned.
import json { Json }
import ./hardware { Fleet }
import ./hazards { Hazards }
import ./names { Name }
import ./package_claims
import ./preview { Change }
import ./promises { changes_only_as_intended, is_narrower, keeps_set_whole, spares_unintended }
import ./release { Manifest }
import ./set_claims
import ./takeovers { Takeover, Trial }
import ./whole_sets

// `manifest` can replace the draft's as it is. `gives_up` has the intended changes that it would
// no longer make, as when two models' devices have the same identifiers.
pub data Suggestion is Json { manifest: Manifest, gives_up: List<Change> }

// `found` is the takeovers of `trial`, which is of `manifest`. Returns none if all are intended, or
// if what it finds would take a replaced release from a device that has to stay as it is.
pub fn suggest(
  id: Str,
  manifest: Manifest,
  trial: Trial,
  fleet: Fleet,
  found: [Takeover],
) -> Suggestion? {
  spec all_intended = takeovers.are_on(found, fleet, manifest.intended())
  claim if all_intended { result is none } else { result is not none or trial.replaces_any() }
  claim if result is some(suggestion) {
    suggestion.manifest.intended_models == manifest.intended_models
      and suggestion.manifest.replaces == manifest.replaces
      and spares_unintended(suggestion.manifest, trial.staying(), fleet, manifest.intended())
  }

  claim if result is some(suggestion) { is_narrower(suggestion.manifest, manifest, fleet) }
  claim if result is some(suggestion) { keeps_set_whole(id, suggestion.manifest, trial, fleet) }
  claim if result is some(suggestion) and trial.replaces_any() {
    changes_only_as_intended(
      trial.with_upload(suggestion.manifest.offers(id)),
      fleet,
      manifest.intended(),
      found,
    )
  }

  if not trial.replaces_any() { return search(id, manifest, trial, fleet, found) }
  intended = manifest.intended()
  if found.all(takeover => takeover.is_intended(fleet, intended)) { return none }

  as_if_gone = Trial(trial.staying(), trial.upload())
  suggestion = try search(id, manifest, as_if_gone, fleet, takeovers.find(as_if_gone, fleet.models))
  followed = trial.with_upload(suggestion.manifest.offers(id))
  if keeps_promises(followed, trial, fleet, intended, found) { suggestion } else { none }
}

// Measures a suggestion against today's downloads.
fn keeps_promises(
  followed: Trial,
  drafted: Trial,
  fleet: Fleet,
  intended: Set<Text>,
  found: [Takeover],
) -> Bool {
  claim if result { changes_only_as_intended(followed, fleet, intended, found) }
  claim if result and followed.upload().size > 1 {
    whole_sets.is_all_or_nothing(followed, drafted, fleet.models)
  }

  planned = Set.of(found.map(takeover => takeover.outcome()))
  made = takeovers.find(followed, fleet.models)
  prove every takeover: Takeover {
    if takeovers.is_real(takeover, followed, fleet.models) {
      any listed in made { listed.outcome() == takeover.outcome() }
    }
  } by {
    takeovers.real_is_listed(takeover, made, followed, fleet.models)
  }

  made.all(takeover => takeover.is_intended(fleet, intended) and planned.has(takeover.outcome()))
    and (followed.upload().size == 1
      or whole_sets.follows_draft(followed, drafted, fleet.models, made))
}

// The same as `suggest`, where nothing is replaced.
fn search(
  id: Str,
  manifest: Manifest,
  trial: Trial,
  fleet: Fleet,
  found: [Takeover],
) -> Suggestion? {
  proved require not trial.replaces_any()
  claim (result is none) == takeovers.are_on(found, fleet, manifest.intended())
  claim if result is some(suggestion) {
    suggestion.manifest.intended_models == manifest.intended_models
      and suggestion.manifest.replaces == manifest.replaces
      and spares_unintended(suggestion.manifest, trial.live(), fleet, manifest.intended())
  }

  claim if result is some(suggestion) { is_narrower(suggestion.manifest, manifest, fleet) }
  claim if result is some(suggestion) { keeps_set_whole(id, suggestion.manifest, trial, fleet) }

  intended = manifest.intended()
  wanted = found.filter(takeover => takeover.is_intended(fleet, intended))
  unwanted = found.filter(takeover => not takeover.is_intended(fleet, intended))
  if unwanted.is_empty() { return none }

  var best: (Manifest, List<Takeover>)? = none
  for systems in system_choices(manifest, wanted, unwanted) {
    invariant if best is some((kept, _)) {
      kept.intended_models == manifest.intended_models
        and kept.replaces == manifest.replaces
        and spares_unintended(kept, trial.live(), fleet, intended)
        and is_narrower(kept, manifest, fleet)
        and keeps_set_whole(id, kept, trial, fleet)
    }

    proposal = narrowed(Manifest { ..manifest, systems }, trial, fleet, wanted)
    prove spares_unintended(proposal, trial.live(), fleet, intended)
    lost = check_proposal(trial.with_upload(proposal.offers(id)), trial, fleet, intended, wanted)
    if best is some((_, fewest)) and fewest.size <= lost.size { continue }
    best = (proposal, lost)
    if lost.is_empty() { break }
  }

  (proposal, lost) = best else panic("keeping every system is always a choice")
  Suggestion {
    manifest: proposal,
    gives_up: lost.map(takeover => preview.describe(takeover, trial, fleet, intended)),
  }
}

// Every system, or those with an intended change, or those with no unintended one.
fn system_choices(
  manifest: Manifest,
  wanted: [Takeover],
  unwanted: [Takeover],
) -> List<List<Name>> {
  claim every systems in result {
    every system in systems { manifest.systems.has(system) }
  }

  var choices: List<List<Name>> = [manifest.systems]
  for systems in [
    manifest.systems.filter(system => wanted.any(takeover => takeover.system == system)),
    manifest.systems.filter(system => not unwanted.any(takeover => takeover.system == system)),
  ] {
    if not systems.is_empty() { choices.push_unique(systems) }
  }

  choices
}

// Returns the wanted takeovers that the proposal doesn't make with the same package.
fn check_proposal(
  proposal: Trial,
  drafted: Trial,
  fleet: Fleet,
  intended: Set<Text>,
  wanted: [Takeover],
) -> List<Takeover> {
  claim if proposal.upload().size > 1 {
    whole_sets.is_all_or_nothing(proposal, drafted, fleet.models)
  }

  made = takeovers.find(proposal, fleet.models)
  if not made.all(takeover => takeover.is_intended(fleet, intended)) {
    panic("a suggestion takes over a model that isn't intended")
  }

  if proposal.upload().size > 1
      and not whole_sets.follows_draft(proposal, drafted, fleet.models, made) {
    panic("a suggestion breaks up a matched set")
  }

  kept = Set.of(made.map(takeover => takeover.outcome()))
  wanted.filter(takeover => not kept.has(takeover.outcome()))
}

fn narrowed(manifest: Manifest, trial: Trial, fleet: Fleet, wanted: [Takeover]) -> Manifest {
  claim result.intended_models == manifest.intended_models and result.replaces == manifest.replaces
  claim identical(result.systems, manifest.systems) and is_narrower(result, manifest, fleet)
  claim every intended: Set<Text> {
    if takeovers.are_on(wanted, fleet, intended) {
      spares_unintended(result, trial.live(), fleet, intended)
    }
  }

  hazards = Hazards(manifest, trial.live(), fleet, wanted)
  [package] = manifest.packages else return Manifest {
    ..manifest,
    packages: set_claims.narrowed(manifest, trial, fleet, wanted, hazards),
  }

  won = wanted.filter(takeover => manifest.systems.any(system => system == takeover.system))
  Manifest {
    ..manifest,
    packages: [package_claims.narrowed(package, manifest.systems, fleet, won, hazards)],
  }
}
