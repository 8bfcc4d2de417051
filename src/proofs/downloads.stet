// Carries what is proved of a list of offers over to the stored releases that it was loaded from.
part of downloads

spec fn is_stored(state: State, offer: Offer, wanted: Set<Identifier>) -> Bool {
  live_package(state, offer.release, offer.name) is some(package)
    and package.version == offer.version
    and every identifier in wanted {
      offer.claims.has(identifier) == package.claims.has(identifier)
    }
}

proof fn offer_is_stored(state: State, offer: Offer, wanted: Set<Identifier>) {
  require state.makes(offer, state.package_position(offer), identifier => wanted.has(identifier))
  claim is_stored(state, offer, wanted)
}

proof fn set_is_stored(
  state: State,
  offers: [Offer],
  ids: [Text],
  wanted: Set<Identifier>,
  at: Int,
) {
  require state.has_offers_of(offers, ids, wanted), 0 <= at < offers.size
  claim is_in_set(offers, at)
    == (state.releases.row(offers[at].release) is some(release)
      and release.manifest.packages.size > 1)
}

proof fn best_offer_is_best_stored(
  state: State,
  offers: [Offer],
  ids: [Text],
  wanted: Set<Identifier>,
  system: Str,
  device: Device,
  best: Match?,
  choice: Choice?,
) {
  require state.has_offers_of(offers, ids, wanted)
  require every identifier in device.identifiers { wanted.has(identifier) }
  require state.has_winner(ids, system, device)
  require is_best(offers, system, device.identifiers, best),
    names_choice(choice, offers, device, best)
  claim is_best_stored(state, system, device, choice)

  prove every id: Text {
    if state.releases.row(id) is some(release) and state.is_live(id) {
      beats_release(state, system, device, choice, id, release.manifest)
    }
  } by {
    if state.releases.row(id) is some(release) and state.is_live(id) {
      prove every at in 0..release.manifest.packages.size {
        every rank, identifier in device.identifiers {
          if fits(release.manifest, release.manifest.packages[at], system, identifier) {
            choice is some(chosen)
              and beats(state, chosen, device, id, release.manifest.packages[at], rank)
          }
        }
      } by {
        rival_is_beaten(
          state, offers, ids, wanted, system, device, best, choice, id, release, at, rank,
        )
      }
    }
  }
}

proof fn rival_is_beaten(
  state: State,
  offers: [Offer],
  ids: [Text],
  wanted: Set<Identifier>,
  system: Str,
  device: Device,
  best: Match?,
  choice: Choice?,
  id: Text,
  release: Release,
  at: Int,
  rank: Int,
) {
  require state.has_offers_of(offers, ids, wanted)
  require every identifier in device.identifiers { wanted.has(identifier) }
  require state.has_winner(ids, system, device)
  require is_best(offers, system, device.identifiers, best),
    names_choice(choice, offers, device, best)
  require identical(state.releases.row(id), some(release)), state.is_live(id)
  require 0 <= at < release.manifest.packages.size, 0 <= rank < device.identifiers.size
  require fits(release.manifest, release.manifest.packages[at], system, device.identifiers[rank])
  claim choice is some(chosen)
    and beats(state, chosen, device, id, release.manifest.packages[at], rank)

  rival = Bid {
    release: id,
    turn: state.turn_of(id),
    version: release.manifest.packages[at].version,
  }

  prove state.has_bid(system, device.identifiers[rank], rival)
  prove state.can_answer(ids, system, device, rank, rival)
  prove every own, identifier in device.identifiers {
    every bid: Bid {
      if state.has_bid(system, identifier, bid) and ids.has(bid.release) {
        outbids(state, offers, best, own, bid)
      }
    }
  } by {
    best_offer_outbids(state, offers, ids, wanted, system, device, best, own, bid)
  }
}

// The choice is at least as good as a bid for the device's identifier at `rank`.
spec fn outbids(state: State, offers: [Offer], best: Match?, rank: Int, bid: Bid) -> Bool {
  best is some(winner)
    and offers.get(winner.offer) is some(offer)
    and (winner.rank < rank
      or (winner.rank == rank
        and (offer.version > bid.version
          or (offer.version == bid.version and state.turn_of(offer.release) <= bid.turn))))
}

proof fn best_offer_outbids(
  state: State,
  offers: [Offer],
  ids: [Text],
  wanted: Set<Identifier>,
  system: Str,
  device: Device,
  best: Match?,
  rank: Int,
  bid: Bid,
) {
  require state.has_offers_of(offers, ids, wanted),
    is_best(offers, system, device.identifiers, best)
  require 0 <= rank < device.identifiers.size, wanted.has(device.identifiers[rank])
  require state.has_bid(system, device.identifiers[rank], bid), ids.has(bid.release)
  claim outbids(state, offers, best, rank, bid)

  prove state.is_offered(offers, bid.release)

  if state.releases.row(bid.release) is some(release)
      and release.manifest.packages.find_where(
        package => package.version == bid.version and package.claims.has(device.identifiers[rank])
      ) is some(at)
      and offers.find_where(
        offer => offer.release == bid.release and state.package_position(offer) == at
      ) is some(rival) {
    prove ranking.fits(offers[rival], system, device.identifiers[rank])
    prove offers[rival].version == bid.version
    if best is some(winner) {
      prove if winner.offer < rival { state.goes_before(offers[winner.offer], offers[rival]) }
    }
  }
}

// The reply puts names to this download set, and to its splits.
spec fn Downloads.names(self, offers: [Offer], devices: [Device], set: DownloadSet) -> Bool {
  @devices.size == devices.size
    and set.choices.size == devices.size
    and (every at, device in devices {
      @devices[at].name == device.name
        and names_choice(@devices[at].choice, offers, device, set.choices[at])
    })
    and @packages.size == set.offers.size
    and every at, offer in set.offers { @packages[at].names(offers, offer) }
}

spec fn PackageReply.names(self, offers: [Offer], at: Int) -> Bool {
  offers.get(at) is some(offer)
    and @release == offer.release
    and @package == offer.name
    and @version == offer.version
}

proof fn choices_are_best(
  downloads: Downloads,
  state: State,
  offers: [Offer],
  ids: [Text],
  wanted: Set<Identifier>,
  system: Str,
  devices: [Device],
  set: DownloadSet,
) {
  require state.has_offers_of(offers, ids, wanted), downloads.names(offers, devices, set)
  require every device in devices {
    every identifier in device.identifiers { wanted.has(identifier) }
  }

  require every device in devices { state.has_winner(ids, system, device) }
  require ranking.are_best(offers, system, devices, set.choices)
  claim has_best_choices(downloads.devices, state, system, devices)

  prove every at, device in devices {
    is_best_stored(state, system, device, downloads.devices[at].choice)
  } by {
    best_offer_is_best_stored(
      state,
      offers,
      ids,
      wanted,
      system,
      device,
      set.choices[at],
      downloads.devices[at].choice,
    )
  }
}

proof fn sets_are_whole(
  downloads: Downloads,
  state: State,
  offers: [Offer],
  ids: [Text],
  wanted: Set<Identifier>,
  devices: [Device],
  set: DownloadSet,
) {
  require state.has_offers_of(offers, ids, wanted), downloads.names(offers, devices, set)
  require every at, offer in offers {
    set.offers.has(at) == is_chosen(offers, set.choices, offer.release)
  }

  claim downloads.has_whole_sets(state)

  prove every release: Text {
    is_chosen(offers, set.choices, release)
      == any device in downloads.devices { device.choice?.release == release }
  }

  prove every offer in offers {
    if is_chosen(offers, set.choices, offer.release) {
      any listed in downloads.packages {
        listed.release == offer.release and listed.package == offer.name
      }
    }
  }

  prove every device in downloads.devices {
    if device.choice is some(chosen) { state.is_offered(offers, chosen.release) }
  }
}

proof fn splits_are_shown(
  downloads: Downloads,
  state: State,
  offers: [Offer],
  ids: [Text],
  wanted: Set<Identifier>,
  devices: [Device],
  set: DownloadSet,
) {
  require state.has_offers_of(offers, ids, wanted), downloads.names(offers, devices, set)
  require every device in devices {
    every identifier in device.identifiers { wanted.has(identifier) }
  }

  require every offer in set.offers { is_chosen(offers, set.choices, offers[offer].release) }
  require every at, offer in set.offers {
    every name: Text {
      downloads.packages[at].outranked_on.has(name) == any device in 0..devices.size {
        devices[device].name == name and is_split(offers, devices, set.choices, offer, device)
      }
    }
  }

  claim downloads.shows_splits(state, devices)

  prove every at in 0..downloads.packages.size {
    downloads.shows_splits_of(downloads.packages[at], state, devices)
  } by {
    offer_is_stored(state, offers[set.offers[at]], wanted)
    set_is_stored(state, offers, ids, wanted, set.offers[at])
  }
}
