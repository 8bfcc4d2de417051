// Chooses the claims that a suggestion gives a matched set. A laptop is a model on one system, and
// is kept or given up as a whole. This first strikes out the identifiers that the members can't
// use, which decides what is kept, and then picks the most general of the rest.
import ./download_set { SplitFinder }
import ./hardware { Fleet }
import ./hazards { Hazards, reach_no_further, remove_wider }
import ./names { Identifier, Name }
import ./promises { stays_within }
import ./ranking { Match, Offer, Precedence, Ranking }
import ./release { Manifest, max_claims, Package }
import ./takeovers { Takeover, Trial }

// Each member claims only what is harmless, and reaches no device that it didn't match.
pub fn narrowed(
  manifest: Manifest,
  trial: Trial,
  fleet: Fleet,
  wanted: [Takeover],
  hazards: Hazards,
) -> List<Package> {
  claim result.size == manifest.packages.size
  claim every at, package in result {
    stays_within(package, manifest.packages[at], manifest.systems, fleet)
      and every identifier in package.claims { hazards.allow(identifier, package.version) }
  }

  laptops = wanted_laptops(manifest.systems, trial, fleet, wanted)
  usable = List.filled_by(
    manifest.packages.size,
    at => usable_by(manifest.packages[at], at, laptops, manifest.systems, fleet, hazards),
  )
  members = choose(trial, laptops, usable)
  List.filled_by(manifest.packages.size, at => Package {
    ..manifest.packages[at],
    claims: members[at].claims.keys(),
  })
}

// The draft's claims and the identifiers that could replace them, less the harmful and the wider.
fn usable_by(
  package: Package,
  member: Size,
  laptops: [Laptop],
  systems: [Name],
  fleet: Fleet,
  hazards: Hazards,
) -> Set<Str> {
  claim every identifier: Identifier {
    if result.has(identifier.spelling) { hazards.allow(identifier, package.version) }
  }

  claim reach_no_further(result, package, systems, fleet)

  var usable = replacements(laptops, member, option => hazards.allow(option, package.version))
  for identifier in package.claims {
    if hazards.allow(identifier, package.version) { usable.add(identifier.spelling) }
  }

  remove_wider(edit usable, package, systems, fleet)
  usable
}

// What the draft has a member do on one device. `member` is a position in the upload. `options` is
// those of the device's `identifiers` that could meet the need.
type Need { member: Size, identifiers: [Identifier], options: [Identifier], role: Role }

// It wins the device by its identifier at `rank`, or claims it and is split from its set there.
type Role = wins(rank: Size, from: Match?) | outranked

// The options to look among for a new claim. A winning claim is only made more specific.
fn Need.replacements(self) -> [Identifier] {
  match @role {
    :wins(rank, _) => @identifiers[..rank + 1]
    :outranked => @identifiers
  }
}

type Laptop { model: Size, needs: List<Need> }

// The laptops that have a wanted takeover. A model's systems come together, since they mostly need
// the same claims.
fn wanted_laptops(systems: [Name], trial: Trial, fleet: Fleet, wanted: [Takeover]) -> List<Laptop> {
  from fleet

  finder = SplitFinder(trial.offers)
  var found = List<Laptop>()
  for system in systems {
    ranking = Ranking(trial.offers, system)
    on_system = wanted.filter(takeover => takeover.system == system)
    for model, won in on_system.group_by(takeover => takeover.model) {
      devices = fleet.models[model].devices
      var needs = List<Need>()
      for takeover in won {
        (from, to) = (takeover.from, takeover.winner())
        identifiers = devices[takeover.device].identifiers
        needs.push(Need {
          member: to.offer - trial.live_count,
          identifiers,
          options: beating(trial.offers, to.offer, identifiers, from),
          role: :wins(to.rank, from),
        })
      }

      for split in finder.splits(devices, ranking.choose_each(devices)) {
        member = Size.of(split.offer - trial.live_count) else continue  // a live set's split
        identifiers = devices[split.device].identifiers
        needs.push(Need { member, identifiers, options: identifiers, role: :outranked })
      }

      found.push(Laptop { model, needs })
    }
  }

  found.sort_by_int(laptop => laptop.model)
  found
}

// The replacements for all of the member's needs, of those that are allowed.
fn replacements(laptops: [Laptop], member: Size, is_allowed: fn(Identifier) -> Bool) -> Set<Str> {
  claim every identifier: Identifier {
    if result.has(identifier.spelling) { is_allowed(identifier) }
  }

  var spellings = Set<Str>()
  for laptop in laptops {
    for need in laptop.needs {
      if need.member != member { continue }
      for identifier in need.replacements() {
        if is_allowed(identifier) { spellings.add(identifier.spelling) }
      }
    }
  }

  spellings
}

// Returns the upload with its new claims. `usable` has the identifiers that each member may claim,
// none of which may win a device that the laptops don't need it to.
fn choose(trial: Trial, laptops: [Laptop], take usable: List<Set<Str>>) -> List<Offer> {
  claim claim_only(result, old usable)

  var search = Search { trial, laptops, usable }
  for at, laptop in laptops {
    for position in 0..laptop.needs.size { search.unsure.push((at, position)) }
  }

  loop {
    invariant is_within(search.usable, old usable)

    search.settle()
    (members, left_out) = search.pick()
    if left_out.is_empty() { return members }
    for at in left_out { search.give_up(at) }
  }
}

// Each member claims only identifiers that it may use.
spec fn claim_only(members: [Offer], usable: [Set<Str>]) -> Bool {
  every at, member in members {
    every identifier in member.claims { at < usable.size and usable[at].has(identifier.spelling) }
  }
}

spec fn is_within(usable: [Set<Str>], earlier: [Set<Str>]) -> Bool {
  usable.size == earlier.size and every at, spellings in usable {
    every spelling in spellings { earlier[at].has(spelling) }
  }
}

// A position in the list of laptops, and one in that laptop's needs.
type NeedAt = (Size, Size)

// Each need of a kept laptop is in `unsure`, or else relies on one usable identifier. So a long
// chain of models that are given up takes one look at each, and not a pass over the fleet.
type Search {
  trial: read Trial,
  laptops: [Laptop],
  usable: List<Set<Str>>,
  given_up: Set<Size> = Set(),
  unsure: List<NeedAt> = [],
  relying: Map<(Size, Text), List<NeedAt>> = Map(),  // by member and identifier
}

// Gives up laptops until each need of the rest has a usable identifier. A member that has to win a
// device is then sure to by its most specific one, whatever the other members claim.
fn Search.settle(edit self) {
  claim is_within(@usable, old @usable)

  while @unsure.pop() is some((at, position)) {
    if @given_up.has(at) { continue }
    need = @laptops[at].needs[position]
    rank = need.options.find_where(option => @usable[need.member].has(option.spelling)) else {
      @give_up(at)
      continue
    }

    @relying.get_or_insert((need.member, need.identifiers[rank].spelling), []).push((at, position))
    if need.role is :wins(_, _) {
      @protect(need.identifiers, Match { offer: @trial.live_count + need.member, rank })
    }
  }
}

fn Search.give_up(edit self, at: Size) {
  claim is_within(@usable, old @usable)

  @given_up.add(at)
  for need in @laptops[at].needs {
    if need.role is :wins(_, from) { @protect(need.identifiers, from) }
  }
}

// Strikes out each identifier by which a member would take the device from its holder.
fn Search.protect(edit self, identifiers: [Identifier], holder: Match?) {
  claim is_within(@usable, old @usable)

  for member in 0..@usable.size {
    for identifier in beating(@trial.offers, @trial.live_count + member, identifiers, holder) {
      if @usable[member].swap_remove(identifier.spelling) {
        @unsure.append(@relying.swap_remove((member, identifier.spelling)) else [])
      }
    }
  }
}

// Those of a device's identifiers by which this offer would take it from its holder.
fn beating(
  offers: [Offer],
  offer: Size,
  identifiers: [Identifier],
  holder: Match?,
) -> [Identifier] {
  from identifiers

  held = holder else return identifiers
  wins_same_rank = Precedence.at(offers, offer).beats(Precedence.at(offers, held.offer))
  identifiers[..held.rank + if wins_same_rank { 1 } else { 0 }]
}

// Keeps the draft's usable claims, and adds what the kept laptops need. Also returns the laptops
// that there's no room for.
fn Search.pick(self) -> (List<Offer>, List<Size>) {
  claim claim_only(result.0, @usable)

  var members = copy @trial.upload()
  for at, edit member in members {
    member.claims.retain(identifier => @usable[at].has(identifier.spelling))
  }

  // One member's new claim may beat another's, which the next round makes more specific.
  loop {
    earlier = copy members
    ranking = Ranking(earlier, earlier[0].systems[0])
    var left_out = List<Size>()
    for at, laptop in @laptops {
      if not @given_up.has(at) and not @add_claims(edit members, laptop, ranking) {
        left_out.push(at)
      }
    }

    if members == earlier or not left_out.is_empty() { return (members, left_out) }
  }
}

// Gives each need that lacks one its most general usable claim. If they don't all fit, it adds none
// and returns false. `ranking` is of the members' claims.
fn Search.add_claims(self, edit members: List<Offer>, laptop: Laptop, ranking: Ranking) -> Bool {
  claim if claim_only(old members, @usable) { claim_only(members, @usable) }

  var added = List<(Size, Identifier)>()
  for need in laptop.needs {
    var options = need.options
    if need.role is :wins(_, _)
        and ranking.choose(options) is some(best)
        and best.offer != need.member {
      options = beating(ranking.offers, need.member, options, best)
    }

    // With no replacement, it relies on a more general identifier, such as another of its claims.
    preferred = options.first_items(need.replacements().size)
    if preferred.any(option => @usable[need.member].has(option.spelling)) { options = preferred }
    if options.any(option => members[need.member].claims.has(option)) { continue }
    identifier = options.last_where(option => @usable[need.member].has(option.spelling))
      else panic("each need of a kept laptop has a usable identifier")
    members[need.member].claims.add(identifier)
    added.push((need.member, identifier))
  }

  if members.all(member => member.claims.size <= max_claims) { return true }
  for (member, identifier) in added { _ = members[member].claims.swap_remove(identifier) }
  false
}
