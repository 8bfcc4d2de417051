// Finds the devices whose package would change if an upload went live.
import ./hardware { Fleet, Model }
import ./names { Identifier }
import ./ranking { is_best, Match, Offer, Ranking }

// The offers as they are today, and as they would be with one upload live. An offer has the same
// position in both, so one that the upload replaces stays in `offers`, but is for no system there.
pub type Trial {
  pub readonly offers: List<Offer>,  // the live offers, followed by the upload's
  pub readonly live_count: Size,
  today: List<Offer>?,  // This is a large copy, so it's none if the upload replaces nothing.
}
  claim @live_count <= @offers.size
  claim if @today is some(live) {
    live.size == @live_count and every at, offer in live {
      identical(@offers[at], offer) or identical(@offers[at], Offer { ..offer, systems: [] })
    }
  }

// `replaces` is the ids of releases.
pub fn Trial.new(take live: List<Offer>, upload: [Offer], replaces: [Text] = []) -> Trial {
  claim identical(result.live(), old live) and identical(result.upload(), upload)
  claim result.replaces(replaces) and result.replaces_any() == (replaces.size > 0)

  live_count = live.size
  today: List<Offer>? = if replaces.is_empty() { none } else { copy live }
  var offers = live
  for edit offer in offers {
    if replaces.has(offer.release) { offer.systems = [] }
  }

  offers.extend(upload)
  Trial { offers, live_count, today }
}

// A trial of other packages, which replace the same releases.
pub fn Trial.with_upload(self, upload: [Offer]) -> Trial {
  claim identical(result.live(), @live()) and identical(result.staying(), @staying())
  claim identical(result.upload(), upload) and result.replaces_any() == @replaces_any()

  var offers = copy @staying()
  offers.extend(upload)
  Trial { offers, live_count: @live_count, today: @today }
}

pub fn Trial.replaces_any(self) -> Bool { @today is not none }
pub fn Trial.upload(self) -> [Offer] { @offers[@live_count..] }

pub fn Trial.live(self) -> [Offer] {
  if @today is some(live) { live } else { @staying() }
}

// The live offers, with the replaced ones out of the running.
pub fn Trial.staying(self) -> [Offer] { @offers[..@live_count] }

// It takes just these releases out of the running.
pub spec fn Trial.replaces(self, ids: [Text]) -> Bool {
  every at, offer in @live() {
    if ids.has(offer.release) {
      identical(@offers[at], Offer { ..offer, systems: [] })
    } else {
      identical(@offers[at], offer)
    }
  }
}

// No part of the upload is in a release that is already live.
pub spec fn Trial.is_of_draft(self) -> Bool {
  every live in 0..@live_count {
    every uploaded in @live_count..@offers.size {
      @offers[live].release != @offers[uploaded].release
    }
  }
}

// The system versions on which something may change: the upload's, and those of what it replaces.
pub fn Trial.systems(self) -> List<Text> {
  claim every at in @live_count..@offers.size {
    every system in @offers[at].systems { result.has(system) }
  }

  claim every at, offer in @live() {
    every system in offer.systems { @offers[at].systems.has(system) or result.has(system) }
  }

  claim result.all_distinct(system => system)

  var systems = List<Text>()
  for at in @live_count..@offers.size {
    for system in @offers[at].systems { systems.push_unique(system) }
  }

  for at, offer in @live() {
    if not @offers[at].systems.is_empty() { continue }
    for system in offer.systems { systems.push_unique(system) }
  }

  systems
}

// `model` is a position in the list of models, and `device` is one in that model's devices. Where a
// replaced release had the device, `to` may be a live offer, or none.
pub data Takeover { system: Text, model: Size, device: Size, from: Match?, to: Match? }

// For a trial that replaces nothing.
pub fn Takeover.winner(self) -> Match { @to else panic("only a replacement leaves no driver") }

// The same device on another system has another key.
pub fn Takeover.device_key(self) -> (Text, Int, Int) { (@system, @model, @device) }

// Which package a takeover gives to which device, by whatever identifier.
pub type Outcome = ((Text, Int, Int), Size?)

pub fn Takeover.outcome(self) -> Outcome { (@device_key(), @to?.offer) }

pub fn outcomes(takeovers: [Takeover]) -> Set<Outcome> {
  Set.of(takeovers.map(takeover => takeover.outcome()))
}

pub fn Takeover.is_intended(self, fleet: Fleet, intended: Set<Text>) -> Bool {
  claim result == is_on(self, fleet, intended)

  intended.has(fleet.names[@model])
}

// It is on one of the models that have these names.
pub spec fn is_on(takeover: Takeover, fleet: Fleet, names: Set<Text>) -> Bool {
  takeover.model < fleet.names.size and names.has(fleet.names[takeover.model])
}

pub spec fn are_on(takeovers: [Takeover], fleet: Fleet, names: Set<Text>) -> Bool {
  every takeover in takeovers { is_on(takeover, fleet, names) }
}

// The device exists, `from` and `to` are its choices before and after, and they differ.
pub spec fn is_real(takeover: Takeover, trial: Trial, models: [Model]) -> Bool {
  Takeover { system, model, device, from, to } = takeover
  model < models.size
    and device < models[model].devices.size
    and models[model].runs(system)
    and is_best(trial.live(), system, models[model].devices[device].identifiers, from)
    and is_best(trial.offers, system, models[model].devices[device].identifiers, to)
    and from?.offer != to?.offer
}

pub spec fn keeps_package(trial: Trial, system: Str, identifiers: [Identifier]) -> Bool {
  every choice: Match? {
    is_best(trial.live(), system, identifiers, choice)
      == is_best(trial.offers, system, identifiers, choice)
  }
}

pub spec fn is_listed(takeovers: [Takeover], system: Str, model: Int, device: Int) -> Bool {
  any takeover in takeovers {
    takeover.system == system and takeover.model == model and takeover.device == device
  }
}

// Each device of the first `count` models is listed for this system, or else keeps its package.
spec fn misses_none(
  takeovers: [Takeover],
  trial: Trial,
  system: Str,
  models: [Model],
  count: Int,
) -> Bool {
  every at, model in models {
    every position, device in model.devices {
      if at < count and model.runs(system) {
        is_listed(takeovers, system, at, position)
          or keeps_package(trial, system, device.identifiers)
      }
    }
  }
}

// No device is listed twice for one system.
pub spec fn lists_each_once(takeovers: [Takeover]) -> Bool {
  takeovers.all_distinct(takeover => (takeover.system, takeover.model, takeover.device))
}

// It has every device whose package would change, once for each system, and no other.
pub spec fn are_exact(takeovers: [Takeover], trial: Trial, models: [Model]) -> Bool {
  (every takeover in takeovers { is_real(takeover, trial, models) })
    and (every system: Text { misses_none(takeovers, trial, system, models, models.size) })
    and lists_each_once(takeovers)
}

pub proof fn real_is_listed(takeover: Takeover, found: [Takeover], trial: Trial, models: [Model]) {
  require are_exact(found, trial, models), is_real(takeover, trial, models)
  claim any listed in found { listed.outcome() == takeover.outcome() }

  prove is_listed(found, takeover.system, takeover.model, takeover.device)
}

pub fn find(trial: Trial, models: [Model]) -> List<Takeover> {
  claim are_exact(result, trial, models)

  var found = List<Takeover>()
  systems = trial.systems()
  for at, system in systems {
    invariant every done in systems[..at] { misses_none(found, trial, done, models, models.size) }
    invariant lists_each_once(found)
    invariant every takeover in found { systems[..at].has(takeover.system) }

    found.append(find_on(system, trial, models))
  }

  found
}

fn find_on(system: Str, trial: Trial, models: [Model]) -> List<Takeover> {
  claim every takeover in result { is_real(takeover, trial, models) }
  claim misses_none(result, trial, system, models, models.size)
  claim lists_each_once(result) and every takeover in result { takeover.system == system }

  (before, after) = (Ranking(trial.live(), system), Ranking(trial.offers, system))
  var found = List<Takeover>()
  for at, model in models {
    if not model.runs(system) { continue }
    for position, device in model.devices {
      invariant every done in found {
        done.model < at or (done.model == at and done.device < position)
      }

      invariant misses_none(found, trial, system, models, at)
      invariant every done in 0..position {
        is_listed(found, system, at, done)
          or keeps_package(trial, system, model.devices[done].identifiers)
      }

      (from, to) = (before.choose(device.identifiers), after.choose(device.identifiers))
      if from?.offer != to?.offer {
        found.push(Takeover { system, model: at, device: position, from, to })
      }
    }
  }

  found
}
