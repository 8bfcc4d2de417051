// Puts names to what an upload would change, and picks out what an engineer should worry about.
import json { Json }
import ./download_set { SplitFinder }
import ./hardware { Device, Fleet }
import ./names { Identifier }
import ./ranking { Match, Offer, Ranking }
import ./takeovers { Takeover, Trial }
import ./versions { Version }

// A device's package, and the identifier that it matched.
pub data Choice is Json { release: Text, package: Text, version: Version, matched: Identifier }

pub fn Choice.new(offers: [Offer], device: Device, chosen: Match) -> Choice {
  offer = offers[chosen.offer]
  Choice {
    release: offer.release,
    package: offer.name,
    version: offer.version,
    matched: device.identifiers[chosen.rank],
  }
}

pub data Change {
  model: Text,
  system: Text,
  device: Text,
  intended: Bool,
  from: Choice?,
  to: Choice,
}

pub Change is Json { writes_null = true }

// `package` would be downloaded with its matched set, but `device` would get another in its place.
pub data SplitSet is Json { model: Text, system: Text, device: Text, release: Text, package: Text }

pub data Preview is Json {
  unintended_models: List<Text>,
  unchanged_intended_models: List<Text>,
  split_sets: List<SplitSet>,
  changes: List<Change>,
}

// `found` is the takeovers of `trial`.
pub fn build(trial: Trial, fleet: Fleet, intended: Set<Text>, found: [Takeover]) -> Preview {
  changed = Set.of(found.map(takeover => fleet.names[takeover.model]))
  Preview {
    unintended_models: changed.difference(intended).keys(),
    unchanged_intended_models: intended.difference(changed).keys(),
    split_sets: new_splits(trial, fleet, found),
    changes: found
      .sorted_by(takeover => takeover.model)
      .map(takeover => describe(takeover, trial, fleet, intended)),
  }
}

pub fn describe(takeover: Takeover, trial: Trial, fleet: Fleet, intended: Set<Text>) -> Change {
  model = fleet.names[takeover.model]
  device = fleet.models[takeover.model].devices[takeover.device]
  Change {
    model,
    system: takeover.system,
    device: device.name,
    intended: intended.has(model),
    from: takeover.from.map(from => Choice(trial.offers, device, from)),
    to: Choice(trial.offers, device, takeover.to),
  }
}

// The splits that the upload would cause, in its own set or in a live one. They depend only on a
// model's choices, so only a model with a takeover can get one.
fn new_splits(trial: Trial, fleet: Fleet, found: [Takeover]) -> List<SplitSet> {
  finder = SplitFinder(trial.offers)
  var splits = List<SplitSet>()
  for system in trial.systems() {
    (before, after) = (Ranking(trial.live(), system), Ranking(trial.offers, system))
    for model in Set.of(found.filter_map(takeover => if takeover.system == system {
      takeover.model
    } else {
      none
    })) {
      devices = fleet.models[model].devices
      known = Set.of(finder.splits(devices, before.choose_each(devices)))
      for split in finder.splits(devices, after.choose_each(devices)) {
        if known.has(split) { continue }
        offer = trial.offers[split.offer]
        splits.push(SplitSet {
          model: fleet.names[model],
          system,
          device: devices[split.device].name,
          release: offer.release,
          package: offer.name,
        })
      }
    }
  }

  splits
}
