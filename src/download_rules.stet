// What the downloads have to say, in terms of the stored releases. Only claims use this.
part of downloads

spec fn fits(manifest: Manifest, package: Package, system: Str, identifier: Identifier) -> Bool {
  package.claims.has(identifier) and any listed in manifest.systems { listed == system }
}

// The live release's package of this name.
spec fn live_package(state: State, id: Text, name: Text) -> Package? {
  release = try state.releases.row(id)
  if not state.is_live(id) { return none }
  release.manifest.packages[
    try release.manifest.packages.find_where(package => package.name == name)
  ]
}

// Of all the live packages, the device gets the most specific match, then the newest, and then one
// that went live first. It gets nothing only if nothing matches.
spec fn is_best_stored(state: State, system: Str, device: Device, choice: Choice?) -> Bool {
  (if choice is some(chosen) {
    state.releases.row(chosen.release) is some(release)
      and live_package(state, chosen.release, chosen.package) is some(package)
      and package.version == chosen.version
      and fits(release.manifest, package, system, chosen.matched)
      and device.identifiers.has(chosen.matched)
  })
    and every id: Text {
      if state.releases.row(id) is some(release) and state.is_live(id) {
        beats_release(state, system, device, choice, id, release.manifest)
      }
    }
}

spec fn beats_release(
  state: State,
  system: Str,
  device: Device,
  choice: Choice?,
  id: Text,
  manifest: Manifest,
) -> Bool {
  every at in 0..manifest.packages.size {
    every rank, identifier in device.identifiers {
      if fits(manifest, manifest.packages[at], system, identifier) {
        choice is some(chosen) and beats(state, chosen, device, id, manifest.packages[at], rank)
      }
    }
  }
}

// `rival`, of the release `id`, matches the device's identifier at `rank`.
spec fn beats(
  state: State,
  chosen: Choice,
  device: Device,
  id: Text,
  rival: Package,
  rank: Int,
) -> Bool {
  any at, identifier in device.identifiers {
    identifier == chosen.matched
      and (at < rank
        or (at == rank
          and (chosen.version > rival.version
            or (chosen.version == rival.version
              and state.turn_of(chosen.release) <= state.turn_of(id)))))
  }
}

spec fn has_best_choices(
  replies: [DeviceReply],
  state: State,
  system: Str,
  devices: [Device],
) -> Bool {
  replies.size == devices.size and every at, device in devices {
    replies[at].name == device.name and is_best_stored(state, system, device, replies[at].choice)
  }
}

spec fn Downloads.has_device(self, name: Str) -> Bool {
  any device in @devices { device.name == name }
}

// It has every package of each release that a device chose, and no other.
spec fn Downloads.has_whole_sets(self, state: State) -> Bool {
  (every listed in @packages {
    live_package(state, listed.release, listed.package) is some(package)
      and package.version == listed.version
      and any device in @devices { device.choice?.release == listed.release }
  })
    and every device in @devices {
      if device.choice is some(chosen) and state.releases.row(chosen.release) is some(release) {
        every package in release.manifest.packages {
          any listed in @packages {
            listed.release == chosen.release and listed.package == package.name
          }
        }
      }
    }
}

// A member of a matched set is outranked on just the devices that it claims, and that get a package
// from another release.
spec fn Downloads.is_outranked(
  self,
  listed: PackageReply,
  state: State,
  devices: [Device],
  at: Int,
) -> Bool {
  state.releases.row(listed.release) is some(release)
    and release.manifest.packages.size > 1
    and live_package(state, listed.release, listed.package) is some(package)
    and devices.get(at) is some(device)
    and (any identifier in device.identifiers { package.claims.has(identifier) })
    and @devices.get(at)?.choice is some(chosen)
    and chosen.release != listed.release
}

spec fn Downloads.shows_splits_of(
  self,
  listed: PackageReply,
  state: State,
  devices: [Device],
) -> Bool {
  every name: Text {
    listed.outranked_on.has(name) == any at in 0..devices.size {
      devices[at].name == name and @is_outranked(listed, state, devices, at)
    }
  }
}

spec fn Downloads.shows_splits(self, state: State, devices: [Device]) -> Bool {
  every listed in @packages { @shows_splits_of(listed, state, devices) }
}
