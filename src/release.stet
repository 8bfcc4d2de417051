// A release is what a vendor uploads: one package, or several that form a matched set. They share
// one row, one status and one list of systems, so no part of a set can be live without the rest.
import json { Json }
import server/attachments
import server/store
import ./hardware { Systems }
import ./names { are_distinct, Identifier, Name }
import ./ranking { Offer }
import ./versions { Version }

pub const max_claims = 1_000

// This may be empty, as for a control panel that is only served with its set.
pub type Claims = List<Identifier>
  where it.size <= max_claims and are_distinct(it), "must be at most 1,000 different identifiers"

pub data Package is Json { name: Name, version: Version, claims: Claims }

pub type Packages = List<Package>
  where 1 <= it.size <= 8 and are_distinct(it.map(package => package.name)),
    "must be 1 to 8 packages with different names"

pub type ModelNames = List<Name>
  where it.size <= 2_000 and are_distinct(it), "must be at most 2,000 different names"

pub type ReleaseIds = List<Text>
  where it.size <= 100 and are_distinct(it), "must be at most 100 different release ids"

// All that a vendor declares about a release.
pub data Manifest is Json {
  systems: Systems,
  intended_models: ModelNames,
  packages: Packages,
  replaces: ReleaseIds = [],
}

pub fn Manifest.package(self, name: Str) -> read Package? {
  @packages.first_where(package => package.name == name)
}

pub fn Manifest.is_for(self, system: Str) -> Bool {
  claim result == any listed in @systems { listed == system }

  @systems.any(listed => listed == system)
}

// What it counts for in its vendor's quota.
pub fn Manifest.entry_count(self) -> Size {
  @packages.sum(package => package.claims.size) + @intended_models.size
}

pub fn Manifest.intended(self) -> Set<Text> {
  claim every model: Text {
    result.has(model) == any name in @intended_models { name == model }
  }

  Set.of(@intended_models.map(name => Text(name)))
}

// The offer says what the package at this position does, less the claims that don't matter.
pub spec fn Manifest.makes(self, offer: Offer, at: Int, matters: fn(Identifier) -> Bool) -> Bool {
  @packages.get(at) is some(package)
    and offer.name == package.name
    and offer.version == package.version
    and (every system: Text {
      offer.systems.has(system) == any listed in @systems { listed == system }
    })
    and every identifier: Identifier {
      offer.claims.has(identifier) == (package.claims.has(identifier) and matters(identifier))
    }
}

pub spec fn Manifest.has_offers(
  self,
  release_id: Str,
  offers: [Offer],
  matters: fn(Identifier) -> Bool,
) -> Bool {
  offers.size == @packages.size
    and every at, offer in offers { offer.release == release_id and @makes(offer, at, matters) }
}

// One offer for each package, in the same order.
pub fn Manifest.offers(self, release_id: Str) -> List<Offer> {
  claim @has_offers(release_id, result, _ => true)

  @offers_claiming(release_id, _ => true)
}

// The same, with only the claims that matter to the caller.
pub fn Manifest.offers_claiming(
  self,
  release_id: Str,
  matters: fn(Identifier) -> Bool,
) -> List<Offer> {
  claim @has_offers(release_id, result, matters)

  @packages.map(package => Offer {
    release: release_id,
    name: package.name,
    version: package.version,
    systems: @systems.map(system => Text(system)),
    claims: Set.of(package.claims.filter(identifier => matters(identifier))),
  })
}

pub data Release {
  vendor_id: Text,
  vendor_name: Text,
  manifest: Frozen<Manifest>,                  // It may take megabytes, so a reply shares it.
  files: Map<Text, attachments.File> = Map(),  // by package name

  // Its latest turn in the order of going live. A withdrawal leaves this, so ask `State.status`.
  last_turn: Int? = none,
}

// Stored rows keep the name that this field had when they were first written.
pub Release is store.Row { last_turn as "live_since" }

pub fn Release.has_all_files(self) -> Bool {
  claim result == every package in @manifest.packages { @files.get(package.name) is not none }

  @manifest.packages.all(package => @files.has(package.name))
}

// A package keeps its file if its name and version stay the same, so narrowing the claims takes no
// new upload, and a new version can't go out with the old one's file.
pub fn Release.revise(edit self, take manifest: Manifest) {
  claim identical(@manifest.value, old manifest)
  claim every package in (old @manifest).packages {
    if @manifest.package(package.name)?.version == package.version {
      identical(@files.get(package.name), (old @files).get(package.name))
    } else {
      not @files.has(package.name)
    }
  }

  was = replace(edit @manifest, Frozen.of(manifest))
  for package in was.packages {
    if @manifest.package(package.name)?.version != package.version {
      @files.retain((name, _) => name != package.name)
    }
  }
}
