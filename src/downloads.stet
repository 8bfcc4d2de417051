// The public route that tells a laptop what to download.
import error
import json { Json }
import server/http { Anyone, Request }
import server/verbs { Verbs }
import ./download_set { SplitFinder }
import ./names { Name }
import ./package_files { FileInfo }
import ./preview { Choice }
import ./ranking { Ranking }
import ./state { database, State }
import ./versions { Version }

pub fn add_routes(edit router: http.Router<Text>) {
  router.read("GET /models/:model/downloads/:system", show)
}

data DeviceReply { name: Text, choice: Choice? }
DeviceReply is Json { writes_null = true }

// `outranked_on` has the devices where this package's matched set is split.
data PackageReply is Json {
  release: Text,
  package: Text,
  version: Version,
  file: FileInfo,
  outranked_on: List<Text>,
}

data Downloads is Json { devices: List<DeviceReply>, packages: List<PackageReply> }

fn show(_: Anyone, request: Request, model: Name, system: Name) -> Downloads {
  database.read(request, state => downloads_for(state, model, system))
}

fn downloads_for(state: State, name: Str, system: Str) -> Downloads {
  model = error.found(state.models.get(name))
  if not model.runs(system) { fail error.not_found() }

  offers = state.live_offers_for(model.identifiers())
  set = download_set.build(Ranking(offers, system), model.devices)
  splits = SplitFinder(offers).splits(model.devices, set.choices)

  var devices = List<DeviceReply>()
  for at, device in model.devices {
    devices.push(DeviceReply {
      name: device.name,
      choice: set.choices[at].map(chosen => Choice(offers, device, chosen)),
    })
  }

  packages = set.offers.map(at => {
    offer = offers[at]
    file = state.releases.read(
      offer.release,
      release => release.files.get(offer.name)
        .map(found => FileInfo(offer.release, offer.name, found)),
    )
    PackageReply {
      release: offer.release,
      package: offer.name,
      version: offer.version,
      file: (file else panic("an offer comes from a release"))
        else panic("a live release has all of its files"),
      outranked_on: splits
        .filter(split => split.offer == at)
        .map(split => Text(model.devices[split.device].name)),
    }
  })

  Downloads { devices, packages }
}
