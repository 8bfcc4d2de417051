// What any list of offers that is loaded has to say of the stored releases. Only claims use this.
part of state

pub spec fn State.is_live(self, id: Text) -> Bool {
  @is_published(id) and @replaced_by.row(id) is none
}

pub spec fn State.claims(self, id: Text, identifier: Identifier) -> Bool {
  @releases.row(id) is some(release)
    and any package in release.manifest.packages { package.claims.has(identifier) }
}

// The offer is made by the package at this position in a live release.
pub spec fn State.makes(self, offer: Offer, at: Int, matters: fn(Identifier) -> Bool) -> Bool {
  @releases.row(offer.release) is some(release)
    and @is_live(offer.release)
    and release.manifest.makes(offer, at, matters)
}

// Offers go live in the order of their releases' turns, and then of their packages' positions.
pub spec fn State.turn_of(self, id: Text) -> Int { @releases.row(id)?.last_turn else 0 }

pub spec fn State.package_position(self, offer: Offer) -> Int {
  release = @releases.row(offer.release) else return -1
  release.manifest.packages.find_where(package => package.name == offer.name) else -1
}

// Each offer is of a live package, and comes once, in the order of going live.
pub spec fn State.are_live(self, offers: [Offer], matters: fn(Identifier) -> Bool) -> Bool {
  (every offer in offers { @makes(offer, @package_position(offer), matters) })
    and every later in 0..offers.size {
      every earlier in 0..later { @goes_before(offers[earlier], offers[later]) }
    }
}

pub spec fn State.goes_before(self, one: Offer, other: Offer) -> Bool {
  if one.release == other.release {
    @package_position(one) < @package_position(other)
  } else {
    @turn_of(one.release) <= @turn_of(other.release)
  }
}

// Every package of this release has an offer.
pub spec fn State.is_offered(self, offers: [Offer], id: Text) -> Bool {
  @releases.row(id) is some(release) and every at in 0..release.manifest.packages.size {
    any offer in offers { offer.release == id and @package_position(offer) == at }
  }
}
