// The downloads' loader. It finds the releases that one laptop gets. Any number of others may claim
// its identifiers, so it reads each where it's stored, and keeps only the best claim on each one.
part of state

// A stored package's claim on an identifier.
pub data Bid { release: Text, turn: Int, version: Version }

fn Bid.precedence(self) -> Precedence { Precedence { version: @version, order: @turn } }
pub fn Bid.beats(self, other: Bid) -> Bool { @precedence().beats(other.precedence()) }

// A live package makes this bid for the identifier, on this system.
pub spec fn State.has_bid(self, system: Str, identifier: Identifier, bid: Bid) -> Bool {
  @is_live(bid.release)
    and bid.turn == @turn_of(bid.release)
    and @releases.row(bid.release) is some(release)
    and release.manifest.is_for(system)
    and any package in release.manifest.packages {
      package.version == bid.version and package.claims.has(identifier)
    }
}

// One of these releases has a more specific match than the rival's at `rank`, or one as good.
pub spec fn State.can_answer(
  self,
  ids: [Text],
  system: Str,
  device: Device,
  rank: Int,
  rival: Bid,
) -> Bool {
  any at, identifier in device.identifiers {
    any bid: Bid {
      @has_bid(system, identifier, bid)
        and ids.has(bid.release)
        and (at < rank or (at == rank and not rival.beats(bid)))
    }
  }
}

// No other release would beat these on the device.
pub spec fn State.has_winner(self, ids: [Text], system: Str, device: Device) -> Bool {
  every rank, identifier in device.identifiers {
    every rival: Bid {
      if @has_bid(system, identifier, rival) { @can_answer(ids, system, device, rank, rival) }
    }
  }
}

// The offers are those of just these live releases, with only the claims that are wanted.
pub spec fn State.has_offers_of(
  self,
  offers: [Offer],
  ids: [Text],
  wanted: Set<Identifier>,
) -> Bool {
  @are_live(offers, identifier => wanted.has(identifier))
    and (every offer in offers { ids.has(offer.release) })
    and every id in ids { @is_offered(offers, id) }
}

pub fn State.winners(self, model: Model, system: Str) -> List<Text> {
  claim result.all_distinct(id => id) and every id in result { @is_live(id) }
  claim every device in model.devices { @has_winner(result, system, device) }
  claim result.size <= model.devices.size

  best = @best_bids(model.identifiers(), system)
  var ids = List<Text>()
  for at, device in model.devices {
    invariant every done in model.devices[..at] {
      if winning_bid(best, done) is some(bid) { ids.has(bid.release) }
    }

    if winning_bid(best, device) is some(bid) { ids.push_unique(bid.release) }
  }

  prove every device in model.devices { @has_winner(ids, system, device) } by {
    best_bid_wins(self, best, ids, system, device)
  }

  ids
}

type Bids = Map<Identifier, Bid>

fn winning_bid(best: Bids, device: Device) -> Bid? {
  best.get(
    device.identifiers[try device.identifiers.find_where(identifier => best.has(identifier))]
  )
}

spec fn State.has_bids(self, system: Str, best: Bids) -> Bool {
  every identifier: Identifier {
    if best.get(identifier) is some(bid) { @has_bid(system, identifier, bid) }
  }
}

fn withstands(best: Bids, identifier: Identifier, rival: Bid) -> Bool {
  best.get(identifier) is some(held) and not rival.beats(held)
}

proof fn best_bid_wins(state: State, best: Bids, ids: [Text], system: Str, device: Device) {
  require state.has_bids(system, best)
  require if winning_bid(best, device) is some(bid) { ids.has(bid.release) }
  require every identifier in device.identifiers {
    every rival: Bid {
      if state.has_bid(system, identifier, rival) { withstands(best, identifier, rival) }
    }
  }

  claim state.has_winner(ids, system, device)
}

fn State.best_bids(self, wanted: Set<Identifier>, system: Str) -> Bids {
  claim @has_bids(system, result)
  claim every identifier in wanted {
    every rival: Bid {
      if @has_bid(system, identifier, rival) { withstands(result, identifier, rival) }
    }
  }

  var best = Bids()
  ids = @live_among(@claimants(wanted).keys())
  for at, id in ids {
    invariant @has_bids(system, best)
    invariant every identifier in wanted {
      every rival: Bid {
        if ids[..at].has(rival.release) and @has_bid(system, identifier, rival) {
          withstands(best, identifier, rival)
        }
      }
    }

    @weigh_release(edit best, id, wanted, system)
  }

  best
}

spec fn is_no_worse(best: Bids, earlier: Bids) -> Bool {
  every identifier: Identifier {
    if earlier.get(identifier) is some(held) { withstands(best, identifier, held) }
  }
}

fn State.weigh_release(self, edit best: Bids, id: Text, wanted: Set<Identifier>, system: Str) {
  proved require @is_live(id) and @has_bids(system, best)
  claim @has_bids(system, best) and is_no_worse(best, old best)
  claim every identifier in wanted {
    every rival: Bid {
      if rival.release == id and @has_bid(system, identifier, rival) {
        withstands(best, identifier, rival)
      }
    }
  }

  (manifest, turn) = (@manifest(id), @turn(id))
  if not manifest.is_for(system) { return }
  for at, package in manifest.packages {
    invariant @has_bids(system, best) and is_no_worse(best, old best)
    invariant every done in manifest.packages[..at] {
      every identifier in done.claims {
        if wanted.has(identifier) {
          withstands(best, identifier, Bid { release: id, turn, version: done.version })
        }
      }
    }

    weigh(edit best, Bid { release: id, turn, version: package.version }, package.claims, wanted)
  }
}

fn weigh(edit best: Bids, bid: Bid, claims: [Identifier], wanted: Set<Identifier>) {
  claim is_no_worse(best, old best)
  claim every identifier in claims {
    if wanted.has(identifier) { withstands(best, identifier, bid) }
  }

  claim every identifier: Identifier {
    best.get(identifier) == (old best).get(identifier)
      or (claims.has(identifier) and best.get(identifier) == bid)
  }

  for identifier in claims {
    if not withstands(best, identifier, bid) and wanted.has(identifier) { best[identifier] = bid }
  }
}
