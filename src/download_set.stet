// Works out what one model downloads on one system version.
import ./hardware { Device }
import ./ranking { is_best, Match, Offer, Ranking }

pub data DownloadSet {
  choices: List<Match?>,  // one for each device
  offers: List<Size>,     // positions in the ranking's offers
}

pub fn build(ranking: Ranking, devices: [Device]) -> DownloadSet {
  spec offers = ranking.offers
  claim result.choices.size == devices.size
  claim every at, device in devices {
    is_best(offers, ranking.system, device.identifiers, result.choices[at])
  }

  // It has the chosen packages and the rest of their sets, and nothing else.
  claim every at in result.offers { at < offers.size }
  claim every at, offer in offers {
    result.offers.has(at) == is_chosen(offers, result.choices, offer.release)
  }

  // The harm: a laptop gets only part of a matched set.
  claim every one, offer in offers {
    every other, partner in offers {
      if offer.release == partner.release { result.offers.has(one) == result.offers.has(other) }
    }
  }

  choices = ranking.choose_each(devices)
  releases = chosen_releases(ranking.offers, choices)
  var served = List<Size>()
  for at, offer in ranking.offers {
    invariant every done in served { done < at }

    if releases.has(offer.release) { served.push(at) }
  }

  DownloadSet { choices, offers: served }
}

spec fn is_chosen(offers: [Offer], choices: [Match?], release: Str) -> Bool {
  any choice in choices {
    choice is some(chosen)
      and chosen.offer < offers.size
      and offers[chosen.offer].release == release
  }
}

fn chosen_releases(offers: [Offer], choices: [Match?]) -> Set<Text> {
  claim every release: Text { result.has(release) == is_chosen(offers, choices, release) }

  var releases = Set<Text>()
  for choice in choices {
    if choice is some(chosen) { releases.add(offers[chosen.offer].release) }
  }

  releases
}

// A member of a matched set that is downloaded only for the set's sake, though it matches `device`,
// which gets a package from outside the set. The laptop then runs a pairing that nobody matched.
pub data Split { offer: Size, device: Size }

// The positions of each release's offers.
pub type Members = Map<Text, List<Size>>

pub fn members_by_release(offers: [Offer]) -> Members {
  var members = Members()
  for at, offer in offers { members.get_or_insert(offer.release, []).push(at) }
  members
}

// `choices` has one for each device.
pub fn splits(
  offers: [Offer],
  members: Members,
  devices: [Device],
  choices: [Match?],
) -> List<Split> {
  in_use = Set.of(choices.filter_map(choice => choice?.offer))
  var found = List<Split>()
  for release in chosen_releases(offers, choices) {
    for offer in members.get(release) else panic("a chosen offer has a release") {
      if in_use.has(offer) { continue }
      for device, choice in choices {
        if choice is some(chosen)
            and offers[chosen.offer].release != release
            and devices[device].identifiers.any(
              identifier => offers[offer].claims.has(identifier)
            ) {
          found.push(Split { offer, device })
        }
      }
    }
  }

  found
}
