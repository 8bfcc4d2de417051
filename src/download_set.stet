// Works out what one model downloads on one system version.
import ./hardware { Device }
import ./ranking { is_best, Match, Offer, Ranking }

pub data DownloadSet {
  choices: List<Match?>,  // one for each device
  offers: List<Size>,     // positions in the ranking's offers
}

pub fn build(ranking: Ranking, devices: [Device]) -> DownloadSet {
  spec offers = ranking.offers
  claim result.choices.size == devices.size
  claim every at, device in devices {
    is_best(offers, ranking.system, device.identifiers, result.choices[at])
  }

  // It has the chosen packages and the rest of their sets, and nothing else.
  claim every at in result.offers { at < offers.size }
  claim every at, offer in offers {
    result.offers.has(at) == is_chosen(offers, result.choices, offer.release)
  }

  // The harm: a laptop gets only part of a matched set.
  claim every one, offer in offers {
    every other, partner in offers {
      if offer.release == partner.release { result.offers.has(one) == result.offers.has(other) }
    }
  }

  choices = ranking.choose_each(devices)
  releases = chosen_releases(ranking.offers, choices)
  var served = List<Size>()
  for at, offer in ranking.offers {
    invariant every done in served { done < at }

    if releases.has(offer.release) { served.push(at) }
  }

  DownloadSet { choices, offers: served }
}

spec fn is_chosen(offers: [Offer], choices: [Match?], release: Str) -> Bool {
  any choice in choices {
    choice is some(chosen)
      and chosen.offer < offers.size
      and offers[chosen.offer].release == release
  }
}

fn chosen_releases(offers: [Offer], choices: [Match?]) -> Set<Text> {
  claim every release: Text { result.has(release) == is_chosen(offers, choices, release) }

  var releases = Set<Text>()
  for choice in choices {
    if choice is some(chosen) { releases.add(offers[chosen.offer].release) }
  }

  releases
}

// A member of a matched set that is downloaded only for the set's sake, though it matches `device`,
// which gets a package from outside the set. The laptop then runs a pairing that nobody matched.
pub data Split { offer: Size, device: Size }

// `offer` is in a matched set that is downloaded, and claims one of the device's identifiers, but
// the device gets a package from another release.
pub spec fn is_split(
  offers: [Offer],
  devices: [Device],
  choices: [Match?],
  offer: Int,
  device: Int,
) -> Bool {
  is_in_set(offers, offer)
    and is_chosen(offers, choices, offers[offer].release)
    and 0 <= device < devices.size
    and (any identifier in devices[device].identifiers { offers[offer].claims.has(identifier) })
    and device < choices.size
    and choices[device] is some(chosen)
    and chosen.offer < offers.size
    and offers[chosen.offer].release != offers[offer].release
}

spec fn is_in_set(offers: [Offer], offer: Int) -> Bool {
  0 <= offer < offers.size
    and any at, partner in offers { at != offer and partner.release == offers[offer].release }
}

// Finds the splits among a list of offers, on any number of models.
pub type SplitFinder {
  pub readonly offers: [Offer],
  members: Map<Text, List<Size>>,  // the positions of each release's offers
}
  claim lists_members(@offers, @members, @offers.size)

// `members` has each of the first `count` offers under its release, and nothing else.
spec fn lists_members(offers: [Offer], members: Map<Text, List<Size>>, count: Int) -> Bool {
  (every release, listed in members {
    every at in listed { at < offers.size and offers[at].release == release }
  })
    and every at, offer in offers {
      if at < count {
        members.get(offer.release) is some(listed) and listed.has(at)
      }
    }
}

pub fn SplitFinder.new(offers: [Offer]) -> SplitFinder {
  claim identical(result.offers, offers)

  var members = Map<Text, List<Size>>()
  for at, offer in offers {
    invariant lists_members(offers, members, at)

    members.get_or_insert(offer.release, []).push(at)
  }

  SplitFinder { offers, members }
}

pub fn SplitFinder.splits(self, devices: [Device], choices: [Match?]) -> List<Split> {
  require choices.size == devices.size
  claim every split: Split {
    result.has(split) == is_split(@offers, devices, choices, split.offer, split.device)
  }

  in_use = Set.of(choices.filter_map(choice => choice?.offer))
  var found = List<Split>()
  for release in chosen_releases(@offers, choices) {
    members = @members.get(release) else panic("a chosen offer has a release")
    for offer in members {
      if in_use.has(offer) { continue }
      for device, choice in choices {
        if choice is some(chosen)
            and @offers[chosen.offer].release != release
            and devices[device].identifiers.any(
              identifier => @offers[offer].claims.has(identifier)
            ) {
          found.push(Split { offer, device })
        }
      }
    }
  }

  found
}
