// Loads the models and the live packages, as the lists that the decisions take.
part of state

// `fleet` has each stored model once, under its name, and no other.
pub spec fn State.has_fleet(self, fleet: Fleet) -> Bool {
  fleet.names.all_distinct(name => name)
    and (every at, name in fleet.names { identical(@models.row(name), some(fleet.models[at])) })
    and every name: Text { @models.row(name) is none or fleet.names.has(name) }
}

pub fn State.fleet(self) -> Fleet {
  claim @has_fleet(result)

  (names, models) = (@models.all().keys(), @models.all().values())
  spec rows = @models.entries()
  prove names.size == rows.size and models.size == rows.size
  Fleet { names, models }
}

// The offer is made by the package at this position in a live release.
pub spec fn State.makes(self, offer: Offer, at: Int, matters: fn(Identifier) -> Bool) -> Bool {
  @releases.row(offer.release) is some(release)
    and @is_live(offer.release)
    and release.manifest.makes(offer, at, matters)
}

// Offers go live in the order of their releases' turns, and then of their packages' positions.
pub spec fn State.turn_of(self, id: Text) -> Int { @releases.row(id)?.last_turn else 0 }

pub spec fn State.package_position(self, offer: Offer) -> Int {
  release = @releases.row(offer.release) else return -1
  release.manifest.packages.find_where(package => package.name == offer.name) else -1
}

// Each offer is of a live package, and comes once, in the order of going live.
pub spec fn State.are_live(self, offers: [Offer], matters: fn(Identifier) -> Bool) -> Bool {
  (every offer in offers { @makes(offer, @package_position(offer), matters) })
    and every later in 0..offers.size {
      every earlier in 0..later { @goes_before(offers[earlier], offers[later]) }
    }
}

pub spec fn State.goes_before(self, one: Offer, other: Offer) -> Bool {
  if one.release == other.release {
    @package_position(one) < @package_position(other)
  } else {
    @turn_of(one.release) <= @turn_of(other.release)
  }
}

// Every package of this release has an offer.
pub spec fn State.is_offered(self, offers: [Offer], id: Text) -> Bool {
  @releases.row(id) is some(release) and every at in 0..release.manifest.packages.size {
    any offer in offers { offer.release == id and @package_position(offer) == at }
  }
}

pub spec fn State.is_live(self, id: Text) -> Bool {
  @is_published(id) and @replaced_by.row(id) is none
}

// The release claims an identifier of a registered device, for a system that its model runs.
pub spec fn State.matches(self, id: Text, fleet: Fleet) -> Bool {
  any target: Target { fleet.has_target(target) and @claims_target(id, target) }
}

spec fn State.claims_target(self, id: Text, target: Target) -> Bool {
  @claims(id, target.identifier)
    and @releases.row(id) is some(release)
    and release.manifest.systems.has(target.system)
}

// The offers are of live releases, with all their claims on the fleet's identifiers. Each release
// that matches the fleet is among them, and each comes whole.
pub spec fn State.has_live_offers(self, offers: [Offer], fleet: Fleet) -> Bool {
  @are_live(offers, identifier => fleet.has_identifier(identifier))
    and (every offer in offers { @is_offered(offers, offer.release) })
    and every id: Text {
      if @is_live(id) and @matches(id, fleet) { @is_offered(offers, id) }
    }
}

// It also has the releases in `replaces`, whose systems decide the order of a preview's changes.
pub fn State.live_offers(self, fleet: Fleet, replaces: [Text]) -> List<Offer> {
  claim @has_live_offers(result, fleet)

  demand = @demand(fleet)
  wanted = Set.of(demand.keys())
  var ids = Set.of(@claimants(wanted).keys().filter(id => @meets(id, demand)))
  ids.extend(replaces)
  prove every id: Text {
    if @is_live(id) and @matches(id, fleet) { ids.has(id) }
  }

  offers = @offers_of(@live_among(ids.keys()), identifier => wanted.has(identifier))
  prove every offer in offers {
    @makes(offer, @package_position(offer), identifier => fleet.has_identifier(identifier))
  }

  offers
}

// The systems on which each identifier is registered.
type Demand = Map<Identifier, Set<Name>>

spec fn has_target(demand: Demand, target: Target) -> Bool {
  demand.get(target.identifier) is some(systems) and systems.has(target.system)
}

// A fleet may have millions of identifiers, so this leaves out those that nobody claims.
fn State.demand(self, fleet: Fleet) -> Demand {
  claim every identifier: Identifier {
    result.has(identifier) == (fleet.has_identifier(identifier) and @is_claimed(identifier))
  }

  claim every target: Target {
    if fleet.has_target(target) and @is_claimed(target.identifier) { has_target(result, target) }
  }

  var demand = Demand()
  for model in fleet.models { add_demand(edit demand, @claimed_of(model), model.systems) }

  demand
}

fn add_demand(edit demand: Demand, identifiers: [Identifier], systems: [Name]) {
  claim every identifier: Identifier {
    demand.has(identifier) == ((old demand).has(identifier) or identifiers.has(identifier))
  }

  claim every target: Target {
    if has_target(old demand, target)
        or (identifiers.has(target.identifier) and systems.has(target.system)) {
      has_target(demand, target)
    }
  }

  for at, identifier in identifiers {
    invariant every target: Target {
      if has_target(old demand, target)
          or (identifiers[..at].has(target.identifier) and systems.has(target.system)) {
        has_target(demand, target)
      }
    }

    demand.get_or_insert(identifier, Set()).extend(systems)
  }
}

spec fn State.is_claimed(self, identifier: Identifier) -> Bool {
  any id: Text {
    @releases.row(id)?.last_turn is not none and @claims(id, identifier)
  }
}

fn State.has_claimant(self, identifier: Identifier) -> Bool {
  claim result == @is_claimed(identifier)

  not @releases
    .all_with_key(it => it.claimed_identifier, identifier.spelling)
    .limit(1)
    .keys()
    .is_empty()
}

fn State.claimed_of(self, model: Model) -> List<Identifier> {
  claim every identifier: Identifier {
    result.has(identifier) == (model.has_identifier(identifier) and @is_claimed(identifier))
  }

  model.devices
    .flat_map(device => device.identifiers)
    .filter(identifier => @has_claimant(identifier))
}

fn State.meets(self, id: Text, demand: Demand) -> Bool {
  claim every target: Target {
    if has_target(demand, target) and @claims_target(id, target) { result }
  }

  manifest = @manifest(id)
  manifest.packages.any(package => package.claims.any(identifier => {
    demand.get(identifier) is some(systems) and manifest.systems.any(system => systems.has(system))
  }))
}

// The indexes have the replaced and the withdrawn releases too.
fn State.live_among(self, ids: [Text]) -> List<Text> {
  claim every id: Text { result.has(id) == (ids.has(id) and @is_live(id)) }

  claim if ids.all_distinct(id => id) { result.all_distinct(id => id) }

  ids.filter(id => @status(id) is :live)
}

pub spec fn State.claims(self, id: Text, identifier: Identifier) -> Bool {
  @releases.row(id) is some(release)
    and any package in release.manifest.packages { package.claims.has(identifier) }
}

// The offers are those of just these live releases, with only the claims that are wanted.
pub spec fn State.has_offers_of(
  self,
  offers: [Offer],
  ids: [Text],
  wanted: Set<Identifier>,
) -> Bool {
  @are_live(offers, identifier => wanted.has(identifier))
    and (every offer in offers { ids.has(offer.release) })
    and every id in ids { @is_offered(offers, id) }
}

fn State.claimants(self, wanted: Set<Identifier>) -> Set<Text> {
  claim every id: Text {
    every identifier in wanted {
      if @is_published(id) and @claims(id, identifier) { result.has(id) }
    }
  }

  var ids = Set<Text>()
  for identifier in wanted {
    invariant every id: Text {
      every done in wanted {
        if not _rest.has(done) and @is_published(id) and @claims(id, done) { ids.has(id) }
      }
    }

    ids.extend(@releases.all_with_key(it => it.claimed_identifier, identifier.spelling).keys())
  }

  ids
}

pub fn State.offers_of(self, ids: [Text], matters: fn(Identifier) -> Bool) -> List<Offer> {
  proved require ids.all_distinct(id => id) and every id in ids { @is_live(id) }
  claim @are_live(result, matters)
  claim every id in ids { @is_offered(result, id) }
  claim every offer in result { ids.has(offer.release) }

  var offers = List<Offer>()
  ordered = @in_turn(ids)
  for at, id in ordered {
    invariant @are_live(offers, matters)
    invariant every done in ordered[..at] { @is_offered(offers, done) }
    invariant every offer in offers { ordered[..at].has(offer.release) }

    offers.append(@offers_in(id, matters))
  }

  offers
}

fn State.offers_in(self, id: Text, matters: fn(Identifier) -> Bool) -> List<Offer> {
  proved require @is_live(id)
  claim @are_live(result, matters) and @is_offered(result, id)
  claim every offer in result { offer.release == id }

  offers = @releases.read(id, release => release.manifest.offers_claiming(id, matters))
    else panic("an indexed release exists")
  prove every at, offer in offers { @package_position(offer) == at }
  offers
}

fn State.in_turn(self, ids: [Text]) -> List<Text> {
  claim is_permutation(result, ids)
  claim every later in 0..result.size {
    every earlier in 0..later { @turn_of(result[earlier]) <= @turn_of(result[later]) }
  }

  turns = ids.map(id => (id, @turn(id)))
  turns.sorted_by(((_, turn)) => turn).map(((id, _)) => copy id)
}

fn State.turn(self, id: Text) -> Int {
  claim result == @turn_of(id)

  (@releases.read(id, release => release.last_turn) else none)
    else panic("an indexed release has had a turn")
}

fn State.manifest(self, id: Text) -> Frozen<Manifest> {
  claim @releases.row(id) is some(release) and identical(result, release.manifest)

  @releases.read(id, release => release.manifest) else panic("an indexed release exists")
}
