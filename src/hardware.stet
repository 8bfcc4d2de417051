// A laptop model, as an engineer registers it.
import json { Json }
import ./names { are_distinct, Identifier, Name }

pub type Systems = List<Name>
  where 1 <= it.size <= 16 and are_distinct(it), "must be 1 to 16 different names"

// From the most specific to the most general.
pub type DeviceIdentifiers = List<Identifier>
  where 1 <= it.size <= 32 and are_distinct(it), "must be 1 to 32 different identifiers"

pub data Device is Json { name: Name, identifiers: DeviceIdentifiers }

pub type Devices = List<Device>
  where it.size <= 256 and are_distinct(it.map(device => device.name)),
    "must be at most 256 devices with different names"

pub data Model is Json { systems: Systems, devices: Devices }

pub fn Model.runs(self, system: Str) -> Bool {
  claim result == any listed in @systems { listed == system }

  @systems.any(listed => listed == system)
}

pub fn Model.identifiers(self) -> Set<Identifier> {
  claim every device in @devices {
    every identifier in device.identifiers { result.has(identifier) }
  }

  Set.of(@devices.flat_map(device => device.identifiers))
}

// How many choices there are to make for this model, each of which a preview may have to list.
pub fn Model.choice_count(self) -> Int { @systems.size * @devices.size }

// Every model, with its name at the same position.
pub data Fleet { names: List<Text>, models: List<Model> } where names.size == models.size

// An identifier on a system, which is what a claim has to match.
pub data Target { system: Name, identifier: Identifier }

pub spec fn Model.has_identifier(self, identifier: Identifier) -> Bool {
  any device in @devices { device.identifiers.has(identifier) }
}

pub spec fn Model.has_target(self, target: Target) -> Bool {
  @systems.has(target.system) and @has_identifier(target.identifier)
}

pub spec fn Fleet.has_identifier(self, identifier: Identifier) -> Bool {
  any model in @models { model.has_identifier(identifier) }
}

pub spec fn Fleet.has_target(self, target: Target) -> Bool {
  any model in @models { model.has_target(target) }
}
