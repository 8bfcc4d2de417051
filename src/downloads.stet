// The public route that tells a laptop what to download.
part download_rules, proofs/downloads

import error
import json { Json }
import server/http { Anyone, Request, Response }
import server/verbs { Verbs }
import ./download_set { DownloadSet, is_chosen, is_in_set, is_split, Split, SplitFinder }
import ./hardware { Device }
import ./names { are_distinct, Identifier, Name }
import ./package_files { FileInfo }
import ./preview { Choice, names_choice }
import ./ranking { is_best, Match, Offer, Ranking }
import ./release { Manifest, Package, Release }
import ./state { Bid, database, State }
import ./versions { Version }

pub fn add_routes(edit router: http.Router<Text>) {
  // These cover the most that a laptop can get: 256 sets, which all claim each of its devices.
  router.with(http.Options { cpu: 10s, memory: 1 << 30 }, group => {
    group.read("GET /models/:model/downloads/:system", show)
  })
}

data DeviceReply { name: Text, choice: Choice? }
DeviceReply is Json { writes_null = true }

// `outranked_on` has the devices where this package's matched set is split.
data PackageReply is Json {
  release: Text,
  package: Text,
  version: Version,
  file: FileInfo,
  outranked_on: List<Text>,
}

data Downloads is Json { devices: List<DeviceReply>, packages: List<PackageReply> }

type DeviceNames { names: List<Name> }

DeviceNames is Shown, FromText {
  misfit = "must be 1 to 32 different names, with commas between them"

  fn text(self) -> Text { @names.map(name => Text(name)).join(",") }

  fn read(text: Str) -> DeviceNames? {
    var names = List<Name>()
    for word in text.split(',') { names.push(try Name.of(word)) }
    if names.size > 32 or not are_distinct(names) { return none }
    DeviceNames { names }
  }
}

// An empty `devices` is refused, and isn't taken for one that was left out.
data Wanted { devices: DeviceNames? }
Wanted is http.Query { null_is_none = false }

data UnknownDevice { name: Name }

// Inputs are read in order, and a bad `devices` is refused before a bad path.
fn show(_: Anyone, request: Request, wanted: Wanted, model: Name, system: Name) -> Response {
  all = database.read(request, state => downloads_for(state, model, system))
  named = wanted.devices else return http.json_of(200, all)
  http.json_of(200, all.only_for(named.names) catch unknown { return unknown.reply() })
}

// It has the form of any other refusal, but an `error.Error`'s message can't quote the request.
fn UnknownDevice.reply(self) -> Response {
  body = json.object()
    .put("error", "unknown_device")
    .put("message", "The model has no device named {@name}.")
  http.json(404, body.finish()).header("cache-control", "no-store")
}

// This cuts down the whole model's downloads, since a set may be split on a device that isn't
// named. It keeps packages by their release, so that a matched set stays whole.
fn Downloads.only_for(self, names: [Name]) -> Downloads {
  claim succeeds == every name in names { @has_device(name) }

  // The named devices are as they are in the whole, whatever else is named.
  claim if succeeds {
    result.devices == @devices.filter(device => names.any(name => name == device.name))
  }

  // The harms: a package loses some of its splits, or a laptop gets only part of a matched set.
  claim if succeeds {
    every listed in result.packages { @packages.has(listed) }
  }

  claim every state: State {
    if succeeds and @has_whole_sets(state) { result.has_whole_sets(state) }
  }

  for name in names {
    if not @devices.any(device => device.name == name) { fail UnknownDevice { name } }
  }

  devices = @devices.filter(device => names.any(name => name == device.name))
  packages =
    @packages.filter(listed => devices.any(device => device.choice?.release == listed.release))
  Downloads { devices, packages }
}

fn downloads_for(state: State, name: Str, system: Str) -> Downloads {
  claim succeeds == (state.models.row(name) is some(model) and model.runs(system))
  claim if succeeds and state.models.row(name) is some(model) {
    has_best_choices(result.devices, state, system, model.devices)
  }

  claim if succeeds { result.has_whole_sets(state) }
  claim if succeeds and state.models.row(name) is some(model) {
    result.shows_splits(state, model.devices)
  }

  model = error.found(state.models.get(name))
  if not model.runs(system) { fail error.not_found() }

  wanted = model.identifiers()
  ids = state.winners(model, system)
  offers = state.offers_of(ids, identifier => wanted.has(identifier))
  set = download_set.build(Ranking(offers, system), model.devices)
  splits = SplitFinder(offers).splits(model.devices, set.choices)
  downloads = Downloads {
    devices: describe_devices(offers, model.devices, set.choices),
    packages: set.offers.map(
      at => describe_package(state, offers[at], outranked_on(at, splits, model.devices))
    ),
  }

  proof choices_are_best(downloads, state, offers, ids, wanted, system, model.devices, set)
  proof sets_are_whole(downloads, state, offers, ids, wanted, model.devices, set)
  proof splits_are_shown(downloads, state, offers, ids, wanted, model.devices, set)
  downloads
}

fn describe_devices(offers: [Offer], devices: [Device], choices: [Match?]) -> List<DeviceReply> {
  claim result.size == devices.size
  claim every at, device in devices {
    result[at].name == device.name
      and at < choices.size
      and names_choice(result[at].choice, offers, device, choices[at])
  }

  var replies = List<DeviceReply>()
  for at, device in devices {
    replies.push(DeviceReply {
      name: device.name,
      choice: choices[at].map(chosen => Choice(offers, device, chosen)),
    })
  }

  replies
}

fn outranked_on(offer: Size, splits: [Split], devices: [Device]) -> List<Text> {
  claim every name: Text {
    result.has(name) == any device in 0..devices.size {
      devices[device].name == name and splits.has(Split { offer, device })
    }
  }

  splits.filter(split => split.offer == offer).map(split => Text(devices[split.device].name))
}

fn describe_package(state: State, offer: Offer, take outranked_on: List<Text>) -> PackageReply {
  claim result.release == offer.release
    and result.package == offer.name
    and result.version == offer.version
  claim result.outranked_on == outranked_on

  file = state.releases.read(
    offer.release,
    release => release.files.get(offer.name)
      .map(found => FileInfo(offer.release, offer.name, found)),
  )
  PackageReply {
    release: offer.release,
    package: offer.name,
    version: offer.version,
    file: (file else panic("an offer comes from a release"))
      else panic("a published release has all of its files"),
    outranked_on,
  }
}
