// The preview's loader. It loads every model, and each live release that matches one of them.
part of state

// `fleet` has each stored model once, under its name, and no other.
pub spec fn State.has_fleet(self, fleet: Fleet) -> Bool {
  fleet.names.all_distinct(name => name)
    and (every at, name in fleet.names { identical(@models.row(name), some(fleet.models[at])) })
    and every name: Text { @models.row(name) is none or fleet.names.has(name) }
}

// The release claims an identifier of a registered device, for a system that its model runs.
pub spec fn State.matches(self, id: Text, fleet: Fleet) -> Bool {
  any target: Target { fleet.has_target(target) and @claims_target(id, target) }
}

spec fn State.claims_target(self, id: Text, target: Target) -> Bool {
  @claims(id, target.identifier)
    and @releases.row(id) is some(release)
    and release.manifest.systems.has(target.system)
}

// The offers are of live releases, with all their claims on the fleet's identifiers.
// Each release that matches the fleet is among them, and each comes whole.
pub spec fn State.has_live_offers(self, offers: [Offer], fleet: Fleet) -> Bool {
  @are_live(offers, identifier => fleet.has_identifier(identifier))
    and (every offer in offers { @is_offered(offers, offer.release) })
    and every id: Text {
      if @is_live(id) and @matches(id, fleet) { @is_offered(offers, id) }
    }
}

pub fn State.fleet(self) -> Fleet {
  claim @has_fleet(result)

  (names, models) = (@models.all().keys(), @models.all().values())
  spec rows = @models.entries()
  prove names.size == rows.size and models.size == rows.size
  Fleet { names, models }
}

// It also has the releases in `replaces`, whose systems decide the order of a preview's changes.
pub fn State.live_offers(self, fleet: Fleet, replaces: [Text]) -> List<Offer> {
  claim @has_live_offers(result, fleet)

  demand = @demand(fleet)
  wanted = Set.of(demand.keys())
  var ids = Set.of(@claimants(wanted).keys().filter(id => @meets(id, demand)))
  ids.extend(replaces)
  prove every id: Text {
    if @is_live(id) and @matches(id, fleet) { ids.has(id) }
  }

  offers = @offers_of(@live_among(ids.keys()), identifier => wanted.has(identifier))
  prove every offer in offers {
    @makes(offer, @package_position(offer), identifier => fleet.has_identifier(identifier))
  }

  offers
}

// The systems on which each identifier is registered.
type Demand = Map<Identifier, Set<Name>>

spec fn has_target(demand: Demand, target: Target) -> Bool {
  demand.get(target.identifier) is some(systems) and systems.has(target.system)
}

// A release that has had a turn claims it, though that release may no longer be live.
spec fn State.is_indexed(self, identifier: Identifier) -> Bool {
  any id: Text {
    @releases.row(id)?.last_turn is not none and @claims(id, identifier)
  }
}

// A fleet may have millions of identifiers, so this leaves out those that aren't in the index.
fn State.demand(self, fleet: Fleet) -> Demand {
  claim every identifier: Identifier {
    result.has(identifier) == (fleet.has_identifier(identifier) and @is_indexed(identifier))
  }

  claim every target: Target {
    if fleet.has_target(target) and @is_indexed(target.identifier) { has_target(result, target) }
  }

  var demand = Demand()
  for model in fleet.models {
    add_demand(edit demand, @indexed_identifiers(model), model.systems)
  }

  demand
}

fn add_demand(edit demand: Demand, identifiers: [Identifier], systems: [Name]) {
  claim every identifier: Identifier {
    demand.has(identifier) == ((old demand).has(identifier) or identifiers.has(identifier))
  }

  claim every target: Target {
    if has_target(old demand, target)
        or (identifiers.has(target.identifier) and systems.has(target.system)) {
      has_target(demand, target)
    }
  }

  for at, identifier in identifiers {
    invariant every target: Target {
      if has_target(old demand, target)
          or (identifiers[..at].has(target.identifier) and systems.has(target.system)) {
        has_target(demand, target)
      }
    }

    demand.get_or_insert(identifier, Set()).extend(systems)
  }
}

fn State.indexed_identifiers(self, model: Model) -> List<Identifier> {
  claim every identifier: Identifier {
    result.has(identifier) == (model.has_identifier(identifier) and @is_indexed(identifier))
  }

  model.devices.flat_map(device => device.identifiers).filter(identifier => @index_has(identifier))
}

fn State.index_has(self, identifier: Identifier) -> Bool {
  claim result == @is_indexed(identifier)

  not @releases
    .all_with_key(it => it.claimed_identifier, identifier.spelling)
    .limit(1)
    .keys()
    .is_empty()
}

// Whether the release claims one of the identifiers, for a system that it is registered on.
fn State.meets(self, id: Text, demand: Demand) -> Bool {
  claim every target: Target {
    if has_target(demand, target) and @claims_target(id, target) { result }
  }

  manifest = @manifest(id)
  manifest.packages.any(package => package.claims.any(identifier => {
    demand.get(identifier) is some(systems) and manifest.systems.any(system => systems.has(system))
  }))
}
