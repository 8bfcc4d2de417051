// Short ways to write offers and models in tests. Lists are words separated by spaces.
import ./hardware { Device, Model }
import ./names { Identifier, Name }
import ./ranking { Offer }
import ./release { Manifest, Package }
import ./versions { Version }

pub fn identifiers(words: Str) -> List<Identifier> {
  words.words().map(word => Identifier.read(word) else panic("not an identifier"))
}

pub fn offer(
  name: Str,
  major: u32,
  claims: Str,
  systems: Str = "os-11",
  release: Str? = none,
) -> Offer {
  Offer {
    release: release else name,
    name,
    version: Version { major },
    systems: systems.words().map(word => copy word),
    claims: Set.of(identifiers(claims)),
  }
}

pub fn device(name: Name, words: Str) -> Device { Device { name, identifiers: identifiers(words) } }

pub fn model(systems: Str, take devices: List<Device>) -> Model {
  Model { systems: systems.words().map(word => Name(word)), devices }
}

// Generated catalogs have few identifiers, versions and systems, so that packages often compete.
pub type Word = a | b | c | d | e
pub type SomeSystems = older | newer | both
pub data SmallPackage { major: Small, claims: List<Word> }
pub type Small = u32 where it <= 2
pub data SmallRelease { systems: SomeSystems, packages: List<SmallPackage> }
pub data SmallModel { systems: SomeSystems, devices: List<(Word, List<Word>)> }

table system_names(systems: SomeSystems) -> Str {
  :older => "os-10"
  :newer => "os-11"
  :both  => "os-10 os-11"
}

fn spelled(words: [Word]) -> Text { Set.of(words).map(word => copy word.name).join(" ") }

pub fn SmallRelease.offers(self, id: Str) -> List<Offer> {
  var offers = List<Offer>()
  for at, package in @packages {
    offers.push(
      offer("{id}-{at}", package.major, spelled(package.claims), system_names(@systems), id)
    )
  }

  offers
}

pub fn live_offers(releases: [SmallRelease]) -> List<Offer> {
  var offers = List<Offer>()
  for at, release in releases { offers.append(release.offers("live{at}")) }
  offers
}

// Live releases, each with whether an upload replaces it.
pub type SmallCatalog = List<(SmallRelease, Bool)>

// Returns the live offers, and the ids of the releases that are replaced.
pub fn offers_and_replaced(catalog: SmallCatalog) -> (List<Offer>, List<Text>) {
  var replaced = List<Text>()
  for at, (_, is_replaced) in catalog {
    if is_replaced { replaced.push("live{at}") }
  }

  (live_offers(catalog.map(((release, _)) => release)), replaced)
}

pub fn without(offers: [Offer], releases: [Text]) -> List<Offer> {
  offers.filter(each_offer => not releases.has(each_offer.release))
}

pub fn SmallModel.model(self) -> Model {
  var devices = List<Device>()
  for at, (first, rest) in @devices.first_items(256) {
    devices.push(device("d{at}", spelled([first] + rest)))
  }

  model(system_names(@systems), devices)
}

// The spec's rule, the slow way: score every pair of a package and an identifier, and take the
// best.
pub fn plain_choice(offers: [Offer], system: Str, wanted: Device) -> Text? {
  var scores = List<(Int, Int, Int)>()
  for at, candidate in offers {
    for rank, identifier in wanted.identifiers {
      if candidate.systems.has(system) and candidate.claims.has(identifier) {
        scores.push((rank, -Int(candidate.version.major), at))
      }
    }
  }

  offers[(try scores.min()).2].name
}

// The devices on which `member` is split off from its set, the slow way. It tells offers apart by
// their names.
pub fn plain_splits(offers: [Offer], system: Str, devices: [Device], member: Offer) -> List<Text> {
  set = offers.filter(other => other.release == member.release).map(other => other.name)
  is_downloaded =
    devices.any(part => plain_choice(offers, system, part) is some(chosen) and set.has(chosen))
  if set.size == 1 or not is_downloaded { return [] }

  devices
    .filter(part => part.identifiers.any(identifier => member.claims.has(identifier)))
    .filter(part => plain_choice(offers, system, part) is some(chosen) and not set.has(chosen))
    .map(part => Text(part.name))
}

pub fn manifest_of(upload: [Offer], take intended_models: List<Name>) -> Manifest {
  Manifest {
    systems: upload[0].systems.map(system => Name(system)),
    intended_models,
    packages: upload.map(item => Package {
      name: Name(item.name),
      version: item.version,
      claims: item.claims.keys(),
    }),
  }
}
