// Puts names to what an upload would change, and picks out what an engineer should worry about.
import json { Json }
import ./added_splits { SplitSet }
import ./hardware { Device, Fleet }
import ./names { Identifier }
import ./ranking { Match, Offer }
import ./takeovers { Takeover, Trial }
import ./versions { Version }

// A device's package, and the identifier that it matched.
pub data Choice is Json { release: Text, package: Text, version: Version, matched: Identifier }

pub spec fn Choice.names(self, offers: [Offer], device: Device, chosen: Match) -> Bool {
  offers.get(chosen.offer) is some(offer)
    and @release == offer.release
    and @package == offer.name
    and @version == offer.version
    and device.identifiers.get(chosen.rank) == some(@matched)
}

pub spec fn names_choice(choice: Choice?, offers: [Offer], device: Device, chosen: Match?) -> Bool {
  match (choice, chosen) {
    (some(named), some(found)) => named.names(offers, device, found)
    (none, none) => true
    else => false
  }
}

pub fn Choice.new(offers: [Offer], device: Device, chosen: Match) -> Choice {
  claim result.names(offers, device, chosen)

  offer = offers[chosen.offer]
  Choice {
    release: offer.release,
    package: offer.name,
    version: offer.version,
    matched: device.identifiers[chosen.rank],
  }
}

pub data Change {
  model: Text,
  system: Text,
  device: Text,
  intended: Bool,
  from: Choice?,
  to: Choice?,
}

pub Change is Json { writes_null = true }

spec fn Change.names(self, takeover: Takeover, trial: Trial, fleet: Fleet) -> Bool {
  fleet.names.get(takeover.model) == some(@model)
    and @system == takeover.system
    and fleet.models.get(takeover.model) is some(model)
    and model.devices.get(takeover.device) is some(device)
    and @device == device.name
    and names_choice(@from, trial.offers, device, takeover.from)
    and names_choice(@to, trial.offers, device, takeover.to)
}

// What publishing a draft would do. A preview's fingerprint covers all of this.
pub data Effects is Json {
  unintended_models: List<Text>,
  unchanged_intended_models: List<Text>,
  split_sets: List<SplitSet>,
  changes: List<Change>,
}

// There is one change for each takeover, and no other.
pub spec fn lists_changes(
  changes: [Change],
  trial: Trial,
  fleet: Fleet,
  found: [Takeover],
) -> Bool {
  changes.all_distinct(change => (change.model, change.system, change.device))
    and (every takeover in found {
      any change in changes { change.names(takeover, trial, fleet) }
    })
    and every change in changes {
      any takeover in found { change.names(takeover, trial, fleet) }
    }
}

// Its warnings about models, and each change's `intended`, follow from its changes.
pub spec fn Effects.flags_models(self, intended: Set<Text>) -> Bool {
  (every change in @changes { change.intended == intended.has(change.model) })
    and every model: Text {
      is_changed = any change in @changes { change.model == model }
      @unintended_models.has(model) == (is_changed and not intended.has(model))
        and @unchanged_intended_models.has(model) == (intended.has(model) and not is_changed)
    }
}

pub proof fn warns_of_unintended(
  effects: Effects,
  trial: Trial,
  fleet: Fleet,
  found: [Takeover],
  intended: Set<Text>,
) {
  require lists_changes(effects.changes, trial, fleet, found), effects.flags_models(intended)
  claim effects.unintended_models.is_empty() == takeovers.are_on(found, fleet, intended)
}

pub fn build(trial: Trial, fleet: Fleet, intended: Set<Text>, found: [Takeover]) -> Effects {
  proved require takeovers.are_exact(found, trial, fleet.models) and trial.is_of_draft()
  proved require fleet.names.all_distinct(name => name)
  claim lists_changes(result.changes, trial, fleet, found)
  claim result.flags_models(intended)
  claim added_splits.are_exact(result.split_sets, trial, fleet)

  changed = Set.of(found.map(takeover => fleet.names[takeover.model]))
  Effects {
    unintended_models: names_outside(changed, intended),
    unchanged_intended_models: names_outside(intended, changed),
    split_sets: added_splits.find(trial, fleet, found),
    changes: describe_all(found, trial, fleet, intended),
  }
}

fn names_outside(names: Set<Text>, others: Set<Text>) -> List<Text> {
  claim every name: Text {
    result.has(name) == (names.has(name) and not others.has(name))
  }

  names.difference(others).keys()
}

fn describe_all(
  found: [Takeover],
  trial: Trial,
  fleet: Fleet,
  intended: Set<Text>,
) -> List<Change> {
  proved require takeovers.lists_each_once(found) and fleet.names.all_distinct(name => name)
  claim lists_changes(result, trial, fleet, found)
  claim every change in result { change.intended == intended.has(change.model) }

  found
    .sorted_by(takeover => takeover.model)
    .map(takeover => describe(takeover, trial, fleet, intended))
}

// Two changes with the same names are of the same device.
proof fn names_are_unique(
  a: Change,
  b: Change,
  x: Takeover,
  y: Takeover,
  trial: Trial,
  fleet: Fleet,
) {
  about a.names(x, trial, fleet), b.names(y, trial, fleet)
  claim if fleet.names.all_distinct(name => name)
      and a.names(x, trial, fleet)
      and b.names(y, trial, fleet)
      and a.model == b.model
      and a.device == b.device {
    x.model == y.model and x.device == y.device
  }
}

pub fn describe(takeover: Takeover, trial: Trial, fleet: Fleet, intended: Set<Text>) -> Change {
  claim result.names(takeover, trial, fleet) and result.intended == intended.has(result.model)

  model = fleet.names[takeover.model]
  device = fleet.models[takeover.model].devices[takeover.device]
  Change {
    model,
    system: takeover.system,
    device: device.name,
    intended: takeover.is_intended(fleet, intended),
    from: takeover.from.map(from => Choice(trial.offers, device, from)),
    to: takeover.to.map(to => Choice(trial.offers, device, to)),
  }
}
