// Chooses a package for a device.
import ./hardware { Device }
import ./names { Identifier }
import ./versions { Version }

// What the ranking knows of a package. Offers with the same `release` are a matched set. A list of
// offers is in the order that they went live.
pub data Offer {
  release: Text,
  name: Text,
  version: Version,
  systems: List<Text>,
  claims: Set<Identifier>,
}

// Both are positions: in the list of offers, and in the device's identifiers. So the lower the
// rank, the more specific the match.
pub data Match { offer: Size, rank: Size }

pub spec fn fits(offer: Offer, system: Str, identifier: Identifier) -> Bool {
  offer.systems.has(system) and offer.claims.has(identifier)
}

// The more specific match wins, then the newer version, and then the one that went live first.
pub spec fn is_best(
  offers: [Offer],
  system: Str,
  identifiers: [Identifier],
  choice: Match?,
) -> Bool {
  match choice {
    none => every offer in offers {
      every identifier in identifiers { not fits(offer, system, identifier) }
    }
    some(best) => best.offer < offers.size
      and best.rank < identifiers.size
      and fits(offers[best.offer], system, identifiers[best.rank])
      and every at, rival in offers {
        every rank, identifier in identifiers {
          if fits(rival, system, identifier) {
            best.rank < rank or (best.rank == rank and is_preferred(offers, best.offer, at))
          }
        }
      }
  }
}

// There is one choice for each device, and it is the best.
pub spec fn are_best(offers: [Offer], system: Str, devices: [Device], choices: [Match?]) -> Bool {
  choices.size == devices.size
    and every at, device in devices { is_best(offers, system, device.identifiers, choices[at]) }
}

// The rule leaves nothing open.
pub proof fn best_is_unique(
  offers: [Offer],
  system: Str,
  identifiers: [Identifier],
  one: Match?,
  other: Match?,
) {
  claim if is_best(offers, system, identifiers, one)
      and is_best(offers, system, identifiers, other) {
    one == other
  }
}

spec fn is_preferred(offers: [Offer], one: Int, other: Int) -> Bool {
  0 <= one < offers.size
    and 0 <= other < offers.size
    and (offers[one].version > offers[other].version
      or (offers[one].version == offers[other].version and one <= other))
}

// What decides between two claims on one identifier. `order` rises in the order of going live, so
// it is a turn, or a position in a list of offers.
pub data Precedence { version: Version, order: Int }

pub fn Precedence.at(offers: [Offer], position: Size) -> Precedence {
  Precedence { version: offers[position].version, order: position }
}

// The newer wins, and then the earlier. All the code that compares two such claims calls this, and
// `is_preferred` says it again for the proofs. A draft comes last, so hazards.stet and rivals.stet
// only need its version.
pub fn Precedence.beats(self, other: Precedence) -> Bool {
  @version > other.version or (@version == other.version and @order < other.order)
}

// The offers for one system version, with the best of them for each identifier.
pub type Ranking {
  pub readonly offers: [Offer],
  pub readonly system: Str,
  holders: Map<Identifier, Size>,
}
  claim holders_fit(@offers, @system, @holders)
  claim holders_cover(@offers, @system, @holders, @offers.size)

spec fn holders_fit(offers: [Offer], system: Str, holders: Map<Identifier, Size>) -> Bool {
  every identifier, at in holders { at < offers.size and fits(offers[at], system, identifier) }
}

// Every claim of the first `count` offers has been weighed.
spec fn holders_cover(
  offers: [Offer],
  system: Str,
  holders: Map<Identifier, Size>,
  count: Int,
) -> Bool {
  every at, offer in offers {
    every identifier in offer.claims {
      if at < count and offer.systems.has(system) { is_held(offers, holders, identifier, at) }
    }
  }
}

// The identifier is held by offer `at`, or by one that is preferred to it.
spec fn is_held(
  offers: [Offer],
  holders: Map<Identifier, Size>,
  identifier: Identifier,
  at: Int,
) -> Bool {
  holders.get(identifier) is some(holder) and is_preferred(offers, holder, at)
}

pub fn Ranking.new(offers: [Offer], system: Str) -> Ranking {
  claim identical(result.offers, offers) and result.system == system

  var holders = Map<Identifier, Size>()
  for at, offer in offers {
    if not offer.systems.has(system) { continue }
    for identifier in offer.claims {
      invariant holders_fit(offers, system, holders) and holders_cover(offers, system, holders, at)
      invariant every _, holder in holders { holder <= at }
      invariant every done in offer.claims { _rest.has(done) or is_held(offers, holders, done, at) }

      if holders.get(identifier) is some(holder)
          and not Precedence.at(offers, at).beats(Precedence.at(offers, holder)) {
        continue
      }

      holders[identifier] = at
    }
  }

  Ranking { offers, system, holders }
}

// `identifiers` goes from the most specific to the most general.
pub fn Ranking.choose(self, identifiers: [Identifier]) -> Match? {
  claim is_best(@offers, @system, identifiers, result)

  // The harm: a device is given a package that wasn't made for it, or for its system.
  claim if result is some(chosen) {
    @offers[chosen.offer].systems.has(@system)
      and any identifier in identifiers { @offers[chosen.offer].claims.has(identifier) }
  }

  for rank, identifier in identifiers {
    if @holders.get(identifier) is some(offer) { return Match { offer, rank } }
  }

  none
}

pub fn Ranking.choose_each(self, devices: [Device]) -> List<Match?> {
  claim are_best(@offers, @system, devices, result)

  devices.map(device => @choose(device.identifiers))
}
