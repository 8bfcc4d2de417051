// Finds live releases by their claims, and reads them as offers. There are two loaders, which
// decide what to read: contenders.stet for a preview, and winners.stet for one laptop's downloads.
part of state

// These are the releases that have had a turn, so not all of them are live.
fn State.claimants(self, wanted: Set<Identifier>) -> Set<Text> {
  claim every id: Text {
    every identifier in wanted {
      if @is_published(id) and @claims(id, identifier) { result.has(id) }
    }
  }

  var ids = Set<Text>()
  for identifier in wanted {
    invariant every id: Text {
      every done in wanted {
        if not _rest.has(done) and @is_published(id) and @claims(id, done) { ids.has(id) }
      }
    }

    ids.extend(@releases.all_with_key(it => it.claimed_identifier, identifier.spelling).keys())
  }

  ids
}

fn State.live_among(self, ids: [Text]) -> List<Text> {
  claim every id: Text { result.has(id) == (ids.has(id) and @is_live(id)) }

  claim if ids.all_distinct(id => id) { result.all_distinct(id => id) }

  ids.filter(id => @status(id) is :live)
}

// The offers of these releases in the order of going live, with only the claims that matter.
pub fn State.offers_of(self, ids: [Text], matters: fn(Identifier) -> Bool) -> List<Offer> {
  proved require ids.all_distinct(id => id) and every id in ids { @is_live(id) }
  claim @are_live(result, matters)
  claim every id in ids { @is_offered(result, id) }
  claim every offer in result { ids.has(offer.release) }

  var offers = List<Offer>()
  ordered = @in_turn(ids)
  for at, id in ordered {
    invariant @are_live(offers, matters)
    invariant every done in ordered[..at] { @is_offered(offers, done) }
    invariant every offer in offers { ordered[..at].has(offer.release) }

    offers.append(@offers_in(id, matters))
  }

  offers
}

fn State.offers_in(self, id: Text, matters: fn(Identifier) -> Bool) -> List<Offer> {
  proved require @is_live(id)
  claim @are_live(result, matters) and @is_offered(result, id)
  claim every offer in result { offer.release == id }

  offers = @releases.read(id, release => release.manifest.offers_claiming(id, matters))
    else panic("an indexed release exists")
  prove every at, offer in offers { @package_position(offer) == at }
  offers
}

fn State.in_turn(self, ids: [Text]) -> List<Text> {
  claim is_permutation(result, ids)
  claim every later in 0..result.size {
    every earlier in 0..later { @turn_of(result[earlier]) <= @turn_of(result[later]) }
  }

  turns = ids.map(id => (id, @turn(id)))
  turns.sorted_by(((_, turn)) => turn).map(((id, _)) => copy id)
}

fn State.turn(self, id: Text) -> Int {
  claim result == @turn_of(id)

  (@releases.read(id, release => release.last_turn) else none)
    else panic("an indexed release has had a turn")
}

fn State.manifest(self, id: Text) -> Frozen<Manifest> {
  claim @releases.row(id) is some(release) and identical(result, release.manifest)

  @releases.read(id, release => release.manifest) else panic("an indexed release exists")
}
