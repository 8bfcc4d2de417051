// Picks out the splits that an upload would add, in its own set or in a live one.
part proofs/added_splits

import json { Json }
import ./download_set { is_chosen, is_in_set, is_split, Split, SplitFinder }
import ./hardware { Device, Fleet, Model }
import ./ranking { are_best, is_best, Match, Offer, Ranking }
import ./takeovers { Takeover, Trial }

// `package` would be downloaded with its matched set, but `device` would get another in its place.
pub data SplitSet is Json { model: Text, system: Text, device: Text, release: Text, package: Text }

// The device gets a package from this release.
spec fn gets_from(offers: [Offer], system: Str, device: Device, release: Str) -> Bool {
  any best: Match {
    is_best(offers, system, device.identifiers, best) and offers[best.offer].release == release
  }
}

spec fn gets_from_another(offers: [Offer], system: Str, device: Device, release: Str) -> Bool {
  any best: Match {
    is_best(offers, system, device.identifiers, best) and offers[best.offer].release != release
  }
}

// With these offers live, the member's set is downloaded, and a device that the member claims gets
// a package from another release.
pub spec fn stands(offers: [Offer], system: Str, devices: [Device], split: Split) -> Bool {
  is_in_set(offers, split.offer)
    and split.device < devices.size
    and (any device in devices {
      gets_from(offers, system, device, offers[split.offer].release)
    })
    and (any identifier in devices[split.device].identifiers {
      offers[split.offer].claims.has(identifier)
    })
    and gets_from_another(offers, system, devices[split.device], offers[split.offer].release)
}

spec fn is_added(trial: Trial, system: Str, model: Model, split: Split) -> Bool {
  model.runs(system)
    and stands(trial.offers, system, model.devices, split)
    and not stands(trial.live(), system, model.devices, split)
}

spec fn SplitSet.names(
  self,
  trial: Trial,
  fleet: Fleet,
  system: Str,
  model: Int,
  split: Split,
) -> Bool {
  0 <= model < fleet.models.size
    and split.device < fleet.models[model].devices.size
    and split.offer < trial.offers.size
    and @model == fleet.names[model]
    and @system == system
    and @device == fleet.models[model].devices[split.device].name
    and @release == trial.offers[split.offer].release
    and @package == trial.offers[split.offer].name
}

spec fn are_all_added(listed: [SplitSet], trial: Trial, fleet: Fleet) -> Bool {
  every item in listed {
    any at, model in fleet.models {
      any split: Split {
        item.names(trial, fleet, item.system, at, split)
          and is_added(trial, item.system, model, split)
      }
    }
  }
}

// It has each split that is added on this model and system.
spec fn misses_none(
  listed: [SplitSet],
  trial: Trial,
  fleet: Fleet,
  system: Str,
  model: Int,
) -> Bool {
  every split: Split {
    if 0 <= model < fleet.models.size and is_added(trial, system, fleet.models[model], split) {
      any item in listed { item.names(trial, fleet, system, model, split) }
    }
  }
}

// It has every split that would stand with the upload live and doesn't now, and no other.
pub spec fn are_exact(listed: [SplitSet], trial: Trial, fleet: Fleet) -> Bool {
  are_all_added(listed, trial, fleet) and every system: Text {
    every model in 0..fleet.models.size { misses_none(listed, trial, fleet, system, model) }
  }
}

// Splits depend only on a model's choices, so only a model with a takeover can get one.
pub fn find(trial: Trial, fleet: Fleet, found: [Takeover]) -> List<SplitSet> {
  proved require takeovers.are_exact(found, trial, fleet.models) and trial.is_of_draft()
  claim are_exact(result, trial, fleet)

  finder = SplitFinder(trial.offers)
  var splits = List<SplitSet>()
  systems = trial.systems()
  for at, system in systems {
    invariant are_all_added(splits, trial, fleet)
    invariant every done in systems[..at] {
      every model in 0..fleet.models.size { misses_none(splits, trial, fleet, done, model) }
    }

    splits.append(find_on(system, finder, trial, fleet, found))
  }

  prove every takeover in found { systems.has(takeover.system) }
  prove every system: Text {
    every model in 0..fleet.models.size {
      if not systems.has(system) { misses_none(splits, trial, fleet, system, model) }
    }
  }

  splits
}

fn find_on(
  system: Str,
  finder: SplitFinder,
  trial: Trial,
  fleet: Fleet,
  found: [Takeover],
) -> List<SplitSet> {
  proved require takeovers.are_exact(found, trial, fleet.models) and trial.is_of_draft()
  proved require identical(finder.offers, trial.offers)
  claim are_all_added(result, trial, fleet)
  claim every model in 0..fleet.models.size { misses_none(result, trial, fleet, system, model) }

  (before, after) = (Ranking(trial.live(), system), Ranking(trial.offers, system))
  changed = changed_models(found, system)
  var splits = List<SplitSet>()
  for model in changed {
    invariant are_all_added(splits, trial, fleet)
    invariant every done in changed {
      _rest.has(done) or misses_none(splits, trial, fleet, system, done)
    }

    devices = fleet.models[model].devices
    (was, now) = (before.choose_each(devices), after.choose_each(devices))
    added = newly_split(finder, devices, was, now)
    proof choices_give_added(trial, system, fleet.models[model], was, now)
    splits.append(added.map(split => describe(split, trial, fleet, system, model)))
  }

  prove every at, model in fleet.models {
    every split: Split {
      if model.runs(system) and not changed.has(at) { not is_added(trial, system, model, split) }
    }
  }

  splits
}

pub fn changed_models(found: [Takeover], system: Str) -> Set<Size> {
  claim every model: Size {
    result.has(model)
      == any takeover in found { takeover.system == system and takeover.model == model }
  }

  Set.of(found.filter_map(takeover => if takeover.system == system {
    takeover.model
  } else {
    none
  }))
}

fn newly_split(
  finder: SplitFinder,
  devices: [Device],
  was: [Match?],
  now: [Match?],
) -> List<Split> {
  claim every split: Split {
    result.has(split)
      == (is_split(finder.offers, devices, now, split.offer, split.device)
        and not is_split(finder.offers, devices, was, split.offer, split.device))
  }

  known = Set.of(finder.splits(devices, was))
  finder.splits(devices, now).filter(split => not known.has(split))
}

fn describe(split: Split, trial: Trial, fleet: Fleet, system: Str, model: Size) -> SplitSet {
  claim result.names(trial, fleet, system, model, split)

  offer = trial.offers[split.offer]
  SplitSet {
    model: fleet.names[model],
    system,
    device: fleet.models[model].devices[split.device].name,
    release: offer.release,
    package: offer.name,
  }
}
