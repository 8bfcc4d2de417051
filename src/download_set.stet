// Works out what one model downloads on one system version.
import ./hardware { Device }
import ./names { Identifier }
import ./ranking { is_best, Match, Offer, Ranking }

pub data DownloadSet {
  choices: List<Match?>,  // one for each device
  offers: List<Size>,     // positions in the ranking's offers
}

pub fn build(ranking: Ranking, devices: [Device]) -> DownloadSet {
  spec offers = ranking.offers
  claim result.choices.size == devices.size
  claim every at, device in devices {
    is_best(offers, ranking.system, device.identifiers, result.choices[at])
  }

  // It has the chosen packages and the rest of their sets, and nothing else.
  claim every at in result.offers { at < offers.size }
  claim every at, offer in offers {
    result.offers.has(at) == is_chosen(offers, result.choices, offer.release)
  }

  // The harm: a laptop gets only part of a matched set.
  claim every one, offer in offers {
    every other, partner in offers {
      if offer.release == partner.release { result.offers.has(one) == result.offers.has(other) }
    }
  }

  choices = ranking.choose_each(devices)
  releases = chosen_releases(ranking.offers, choices)
  var served = List<Size>()
  for at, offer in ranking.offers {
    invariant every done in served { done < at }

    if releases.has(offer.release) { served.push(at) }
  }

  DownloadSet { choices, offers: served }
}

pub spec fn is_chosen(offers: [Offer], choices: [Match?], release: Str) -> Bool {
  any choice in choices {
    choice is some(chosen)
      and chosen.offer < offers.size
      and offers[chosen.offer].release == release
  }
}

fn chosen_releases(offers: [Offer], choices: [Match?]) -> Set<Text> {
  claim every release: Text { result.has(release) == is_chosen(offers, choices, release) }

  var releases = Set<Text>()
  for choice in choices {
    if choice is some(chosen) { releases.add(offers[chosen.offer].release) }
  }

  releases
}

// A member of a matched set, and a device that gets a package from outside the set in its place.
// The laptop then runs a pairing that nobody matched.
pub data Split { offer: Size, device: Size }

// `offer` is in a matched set that is downloaded, and claims one of the device's identifiers, but
// the device gets a package from another release.
pub spec fn is_split(
  offers: [Offer],
  devices: [Device],
  choices: [Match?],
  offer: Int,
  device: Int,
) -> Bool {
  is_in_set(offers, offer)
    and is_chosen(offers, choices, offers[offer].release)
    and 0 <= device < devices.size
    and (any identifier in devices[device].identifiers { offers[offer].claims.has(identifier) })
    and device < choices.size
    and choices[device] is some(chosen)
    and chosen.offer < offers.size
    and offers[chosen.offer].release != offers[offer].release
}

pub spec fn is_in_set(offers: [Offer], offer: Int) -> Bool {
  0 <= offer < offers.size
    and any at, partner in offers { at != offer and partner.release == offers[offer].release }
}

// Finds the splits among a list of offers, on any number of models.
pub type SplitFinder {
  pub readonly offers: [Offer],
  members: Map<Text, List<Size>>,  // the positions of each release's offers
  claimants: Claimants,
}
  claim lists_members(@offers, @members, @offers.size)
  claim lists_claimants(@offers, @claimants, @offers.size)

// The positions of the offers that claim each identifier.
type Claimants = Map<Identifier, Set<Size>>

// `members` has each of the first `count` offers once under its release, and nothing else.
spec fn lists_members(offers: [Offer], members: Map<Text, List<Size>>, count: Int) -> Bool {
  (every release, listed in members {
    (every at in listed {
      at < count and at < offers.size and offers[at].release == release
    }) and every next in 1..listed.size { listed[next - 1] < listed[next] }
  })
    and every at, offer in offers {
      if at < count {
        members.get(offer.release) is some(listed) and listed.has(at)
      }
    }
}

// `claimants` has every claim of the first `count` offers, and none that wasn't made.
spec fn lists_claimants(offers: [Offer], claimants: Claimants, count: Int) -> Bool {
  (every identifier, listed in claimants {
    every at in listed { at < offers.size and offers[at].claims.has(identifier) }
  })
    and every at, offer in offers {
      every identifier in offer.claims {
        if at < count { claimants.get(identifier) is some(listed) and listed.has(at) }
      }
    }
}

pub fn SplitFinder.new(offers: [Offer]) -> SplitFinder {
  claim identical(result.offers, offers)

  var members = Map<Text, List<Size>>(), claimants = Claimants()
  for at, offer in offers {
    invariant lists_members(offers, members, at)
    invariant lists_claimants(offers, claimants, at)

    members.get_or_insert(offer.release, []).push(at)
    for identifier in offer.claims {
      invariant lists_claimants(offers, claimants, at)
      invariant every done in offer.claims {
        _rest.has(done) or (claimants.get(done) is some(listed) and listed.has(at))
      }

      claimants.get_or_insert(identifier, Set()).add(at)
    }
  }

  SplitFinder { offers, members, claimants }
}

// They are listed set by set and member by member, and then in the order of the devices.
pub fn SplitFinder.splits(self, devices: [Device], choices: [Match?]) -> List<Split> {
  require choices.size == devices.size
  claim every split: Split {
    result.has(split) == is_split(@offers, devices, choices, split.offer, split.device)
  }

  claim result.all_distinct(split => split)

  downloaded = @downloaded_members(choices)
  var found = List<Split>()
  for device, choice in choices {
    invariant every split: Split {
      found.has(split)
        == (split.device < device
          and is_split(@offers, devices, choices, split.offer, split.device))
    }

    invariant found.all_distinct(split => split)

    chosen = choice else continue
    winner = @offers[chosen.offer].release

    // With no other set to outrank, skip looking up the identifiers.
    if downloaded.all(offer => @offers[offer].release == winner) { continue }
    claiming = @claiming(devices[device], downloaded)
    for offer in claiming {
      invariant every split: Split {
        found.has(split)
          == ((split.device < device or (split.device == device and not _rest.has(split.offer)))
            and is_split(@offers, devices, choices, split.offer, split.device))
      }

      invariant found.all_distinct(split => split)

      if @offers[offer].release != winner { found.push(Split { offer, device }) }
    }
  }

  found.sort_by_int(
    split => downloaded.position(split.offer) else panic("a split's set is downloaded")
  )
  found
}

// The members of the matched sets that are downloaded.
fn SplitFinder.downloaded_members(self, choices: [Match?]) -> Set<Size> {
  claim every at: Size {
    result.has(at) == (is_in_set(@offers, at) and is_chosen(@offers, choices, @offers[at].release))
  }

  var downloaded = Set<Size>()
  releases = chosen_releases(@offers, choices)
  for release in releases {
    invariant every at: Size {
      downloaded.has(at)
        == (is_in_set(@offers, at)
          and releases.has(@offers[at].release)
          and not _rest.has(@offers[at].release))
    }

    members = @members.get(release) else panic("a chosen offer has a release")
    if members.size > 1 { downloaded.extend(members) }
  }

  downloaded
}

// Those of `candidates` that claim one of the device's identifiers. A preview asks this for every
// device in the fleet, which would be too slow if it tried each candidate on each identifier.
fn SplitFinder.claiming(self, device: Device, candidates: Set<Size>) -> Set<Size> {
  claim every at: Size {
    result.has(at)
      == (candidates.has(at)
        and at < @offers.size
        and any identifier in device.identifiers { @offers[at].claims.has(identifier) })
  }

  var found = Set<Size>()
  for identifier in device.identifiers {
    if @claimants.get(identifier) is some(listed) { found.add_all(listed.intersection(candidates)) }
  }

  found
}
