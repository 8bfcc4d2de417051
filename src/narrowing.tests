import random
import ./hardware { Device, Model }
import ./ranking { Offer }
import ./release { max_claims, Package }
import ./samples {
  device, identifiers, live_offers, manifest_of, model, offer, plain_choice, plain_splits,
  SmallModel, SmallRelease, without,
}
import ./versions { Version }

fn fleet_of(models: [Model]) -> Fleet {
  Fleet { names: List.filled_by(models.size, at => "m{at}"), models }
}

// A draft at version 2 for os-10 and os-11, meant for the first model.
fn codec(claims: Str) -> Manifest {
  package = Package { name: "codec", version: Version { major: 2 }, claims: identifiers(claims) }
  Manifest { systems: ["os-10", "os-11"], intended_models: ["m0"], packages: [package] }
}

fn suggestion_for(
  manifest: Manifest,
  live: [Offer],
  models: [Model],
  replaces: [Text] = [],
) -> Suggestion? {
  trial = Trial(live, manifest.offers("new"), replaces)
  suggest("new", manifest, trial, fleet_of(models), takeovers.find(trial, models))
}

fn laptop(words: Str, systems: Str = "os-11") -> Model { model(systems, [device("audio", words)]) }

test "it picks the most general identifier that the other models lack" {
  models = [laptop("snd&a&rev1 snd&a snd"), laptop("snd&b&rev1 snd&b snd")]
  expect suggestion_for(codec("snd spare"), [], models)
    == Suggestion { manifest: codec("spare snd&a"), gives_up: [] }
  expect suggestion_for(codec("snd&a"), [], models) is none
}

test "a shared identifier is harmless where the other model has something better" {
  rival = each(offer("specific", 1, "b"), offer("tied", 2, "chip", "os-10"))
  models = [laptop("a chip snd"), laptop("b chip snd", rival.systems[0]), laptop("c snd")]
  expect suggestion_for(codec("snd"), [rival], models)?.manifest == codec("chip")
}

test "it drops a system where identifiers can't tell the models apart" {
  models = [laptop("snd"), laptop("snd", "os-10")]
  expect suggestion_for(codec("snd"), [], models)
    == Suggestion { manifest: Manifest { ..codec("snd"), systems: ["os-11"] }, gives_up: [] }

  both = try suggestion_for(codec("snd"), [], [laptop("snd", "os-10 os-11"), models[1]])
  expect both.manifest.systems == ["os-11"]
    and both.gives_up.map(change => change.system) == ["os-10"]
}

test "it says what is given up when nothing tells the models apart" {
  suggestion = try suggestion_for(codec("snd"), [], [laptop("a snd"), laptop("a snd")])
  expect suggestion.manifest == codec("")
    and suggestion.gives_up.map(change => change.model) == ["m0"]
}

// A laptop with one card for Wi-Fi and Bluetooth, whose two devices share an identifier.
fn laptop_with_card(name: Str) -> Model {
  model("os-11", [
    device("wifi", "card&{name}&wifi card&{name} wifi"),
    device("bt", "card&{name}&bt card&{name} bt"),
  ])
}

fn card_set(wifi_claims: Str, bt_claims: Str) -> Manifest {
  manifest_of([offer("wifi", 1, wifi_claims), offer("bt", 1, bt_claims)], ["m0"])
}

test "it doesn't give the Wi-Fi driver to the Bluetooth device" {
  expect suggestion_for(card_set("wifi", "bt"), [], [laptop_with_card("a"), laptop_with_card("b")])
    == Suggestion { manifest: card_set("card&a&wifi", "card&a&bt"), gives_up: [] }
}

test "it doesn't claim a device that the draft didn't, even one that has something better" {
  draft = manifest_of([offer("wifi", 1, "wifi")], ["m0"])
  live = [offer("bt", 1, "card&a&bt")]
  expect suggestion_for(draft, live, [laptop_with_card("a"), laptop_with_card("b")])?.manifest
    == manifest_of([offer("wifi", 1, "card&a&wifi")], ["m0"])
}

test "it stays within a package's limit on claims, and reports the rest as given up" {
  models = List.filled_by(max_claims + 2, at => laptop("snd&{at} snd"))
  manifest = Manifest {
    ..codec("snd"),
    intended_models: List.filled_by(max_claims + 1, at => Name("m{at}")),
  }

  suggestion = try suggestion_for(manifest, [], models)
  expect suggestion.manifest.packages[0].claims.size == max_claims and suggestion.gives_up.size == 1
}

test "following a suggestion changes only what was intended, less what it gives up" (
  releases: List<SmallRelease>,
  upload: SmallRelease,
  small: List<(SmallModel, Bool)>,
) {
  if upload.packages.is_empty() { return }
  live = live_offers(releases.first_items(2))  // A fuller catalog leaves little to take over.
  models = small.map(((each_model, _)) => each_model.model())
  var intended = List<Name>()
  for at, (_, is_intended) in small {
    if is_intended { intended.push(Name("m{at}")) }
  }

  manifest = manifest_of(upload.offers("new").first_items(8), intended)
  suggestion = suggestion_for(manifest, live, models) else Suggestion { manifest, gives_up: [] }
  (drafted, followed) = (live + manifest.offers("new"), live + suggestion.manifest.offers("new"))
  for at, laptop_model in models {
    for system in laptop_model.systems {
      for part in laptop_model.devices {
        before = plain_choice(live, system, part)
        planned = if small[at].1 { plain_choice(drafted, system, part) } else { before }
        after = plain_choice(followed, system, part)
        is_given_up = suggestion.gives_up.any(
          change => change.model == "m{at}"
            and change.system == system
            and change.device == part.name
        )
        expect is_given_up == (after != planned)
        if planned == before { expect after == before }
      }
    }
  }
}

fn pair(gpu: Str, hdmi: Str) -> Model { model("os-11", [device("gpu", gpu), device("hdmi", hdmi)]) }

// A set that is meant for the first `count` models.
fn gfx_and_snd(gfx_claims: Str, snd_claims: Str, count: Int = 1) -> Manifest {
  manifest_of(
    [offer("gfx", 2, gfx_claims), offer("snd", 2, snd_claims)],
    List.filled_by(count, at => Name("m{at}")),
  )
}

test "a member goes more specific where another's new claim would beat it" {
  models = [pair("gpu&a&r1 board gpu&a gpu snd", "board snd"), pair("gpu", "snd")]
  suggestion = try suggestion_for(gfx_and_snd("gpu", "snd"), [], models)
  expect suggestion.gives_up.is_empty()
  expect suggestion.manifest == gfx_and_snd("gpu&a gpu&a&r1", "board")
}

test "a member passes over an identifier that would take another's device for good" {
  models = [pair("board gpu&a gpu snd", "snd&a board snd"), pair("gpu", "snd")]
  expect suggestion_for(gfx_and_snd("gpu", "snd"), [], models)
    == Suggestion { manifest: gfx_and_snd("gpu&a", "snd&a"), gives_up: [] }
}

test "a set is kept where a more general claim of the draft's still wins" {
  models = [pair("gpu&a gpu", "snd&a snd"), pair("gpu&a", "other")]
  expect suggestion_for(gfx_and_snd("gpu&a gpu", "snd"), [], models)
    == Suggestion { manifest: gfx_and_snd("gpu", "snd"), gives_up: [] }
}

test "an outranked member takes no identifier of a device that it didn't match" {
  models = [pair("gpu&a gpu board", "snd&a&r1 snd&a board snd"), pair("gpu", "snd")]
  live = [offer("other", 5, "snd&a&r1")]
  expect suggestion_for(gfx_and_snd("gpu", "snd"), live, models)
    == Suggestion { manifest: gfx_and_snd("gpu&a", "snd&a"), gives_up: [] }
}

test "a set isn't kept on one system by a claim that would win on another, where it lost" {
  both: List<Name> = ["os-10", "os-11"]
  models = [
    Model { ..pair("gpu&a gpu", "snd&a snd"), systems: both },
    pair("old_gpu", "old_snd"),  // This is a reason to keep os-11.
    Model { ..pair("gpu", "snd"), systems: both },
  ]

  draft = Manifest { ..gfx_and_snd("gpu old_gpu", "snd", 2), systems: both }
  suggestion = try suggestion_for(draft, [offer("newer", 3, "gpu snd")], models)
  expect suggestion.manifest == Manifest { ..gfx_and_snd("old_gpu", "", 2), systems: both }
  expect suggestion.gives_up.map(change => "{change.model} {change.system}")
    == ["m0 os-10", "m0 os-10"]
}

test "a member that only another member beats on a device needn't go on claiming it" {
  models = [pair("gpu&a gpu snd", "snd&a snd"), pair("gpu", "snd")]
  live = [offer("inbox", 1, "snd")]
  expect suggestion_for(gfx_and_snd("gpu snd", "snd"), live, models)
    == Suggestion { manifest: gfx_and_snd("gpu&a snd&a", ""), gives_up: [] }
}

test "a set stays within the limit on claims by giving up whole models" {
  // Each model takes one of gfx's claims and two of snd's.
  models = List.filled_by(502, at => model("os-11", [
    device("gpu", "gpu&{at} gpu"),
    device("hdmi", "hdmi&{at} snd"),
    device("dock", "rival dock&{at} snd"),
  ]))

  suggestion =
    try suggestion_for(gfx_and_snd("gpu", "snd", 501), [offer("other", 1, "rival")], models)
  expect suggestion.manifest.packages.map(package => package.claims.size) == [500, max_claims]
  expect suggestion.gives_up.map(change => "{change.model} {change.device}")
    == ["m500 gpu", "m500 hdmi"]
}

test "a model that there's no room for isn't left with a claim that it shares" {
  models = List.filled_by(
    max_claims + 2,
    at => pair("gpu&{at} gpu", if at <= max_claims { "snd&{at} snd&ours snd" } else { "snd" }),
  )

  suggestion = try suggestion_for(gfx_and_snd("gpu", "snd", max_claims + 1), [], models)
  expect suggestion.gives_up.map(change => change.model) == ["m1000", "m1000"]
  expect suggestion.manifest.packages[1].claims
    == List.filled_by(max_claims, at => identifiers("snd&{at}")[0])
}

test "giving up the end of a long chain of lookalikes gives up all of it" {
  // Each has the graphics of one neighbor and the audio of the other. The last isn't intended.
  models = List.filled_by(2_000, at => pair("gpu&{at / 2} gpu", "snd&{(at + 1) / 2} snd"))
  suggestion = try suggestion_for(gfx_and_snd("gpu", "snd", 1_999), [], models)
  expect suggestion.manifest == gfx_and_snd("", "", 1_999) and suggestion.gives_up.size == 3_998
}

test "a suggestion counts on the replaced release being gone" {
  // While `old` is live, the draft wins nothing on the first model.
  models = [pair("gpu&a gpu", "snd&a snd"), pair("gpu&b gpu", "snd&b")]
  live = [offer("old", 1, "gpu&a snd&a")]
  expect suggestion_for(gfx_and_snd("gpu", "snd"), live, models, ["old"])
    == Suggestion { manifest: gfx_and_snd("gpu&a", "snd"), gives_up: [] }
}

test "there is no suggestion if another model would lose the replaced release" {
  models = [laptop("a snd"), laptop("b snd"), laptop("c snd")]
  live = [offer("old", 1, each("b", "b c")), offer("inbox", 1, "b")]
  expect suggestion_for(codec("snd"), live, models, ["old"]) is none
}

test "there is no suggestion if a laptop that a set gives up would lose any driver" {
  // The draft claims no fan, so the fan would lose its driver whether or not the laptop is kept.
  with_fan = model("os-11", pair("gpu&a gpu", "snd").devices + [device("fan", "fan")])
  (models, draft) = ([with_fan, pair("gpu", "snd")], gfx_and_snd("gpu", "snd"))
  expect suggestion_for(draft, [offer("old", 1, "fan")], models, ["old"]) is none
  expect suggestion_for(draft, [offer("old", 1, "other")], models, ["old"])?.gives_up.size == 2
}

// A draft of a matched set, with the live offers and the models that it would meet.
data World { manifest: Manifest, live: List<Offer>, models: List<Model> }

fn some_systems(edit rng: random.Rng) -> Text { ["os-11", "os-10", "os-10 os-11"][rng.below(3)] }

// The identifiers of a device on one of the chips, from those that few devices have to the chip's.
fn some_identifiers(edit rng: random.Rng, chip: Int) -> Text {
  all = ["c{chip}&r{rng.below(6)}", "board{rng.below(6)}", "c{chip}&b{rng.below(3)}"]
  (all.filter(_ => rng.below(3) > 0) + ["c{chip}"]).join(" ")
}

// Each of three packages is mostly for a chip of its own.
fn some_release(edit rng: random.Rng, id: Str, size: Int, is_general: Bool) -> List<Offer> {
  (systems, first_chip) = (some_systems(edit rng), rng.below(3))
  List.filled_by(size, at => {
    chip = (first_chip + at) % 3
    others = some_identifiers(edit rng, rng.below(3)).words().filter(_ => rng.below(3) == 0)
    claims = Set.of(others.map(word => copy word) + if is_general { ["c{chip}"] } else { [] })
    offer("{id}-{at}", u32(rng.below(3)), claims.keys().join(" "), systems, id)
  })
}

// Few of the worlds that Stet would generate have a set that can be kept on only some laptops.
fn some_world(edit rng: random.Rng) -> World {
  models = List.filled_by(2 + rng.below(4), _ => {
    devices = List.filled_by(
      2 + rng.below(2),
      at => device(Name("d{at}"), some_identifiers(edit rng, rng.below(3))),
    )
    model(some_systems(edit rng), devices)
  })

  var live = List<Offer>()
  for at in 0..rng.below(4) {
    live.append(some_release(edit rng, "live{at}", 1 + rng.below(2), rng.below(3) == 0))
  }

  upload = some_release(edit rng, "new", 2 + rng.below(2), true)
  intended = List.filled_by(models.size - 1, at => Name("m{at}"))
  World { manifest: manifest_of(upload, intended), live, models }
}

// Each device's package, and the devices on which each offer is split from its set.
fn outcome(offers: [Offer], system: Str, devices: [Device]) -> (List<Text?>, Set<(Text, Text)>) {
  splits = offers.flat_map(
    member => plain_splits(offers, system, devices, member).map(name => (member.name, name))
  )
  (devices.map(part => plain_choice(offers, system, part)), Set.of(splits))
}

test "a laptop gets all that the draft of a set would do, or all of that is given up" (seed: u64) {
  var rng = random.new(seed)
  for _ in 0..20 {
    World { manifest, live, models } = some_world(edit rng)
    suggestion = suggestion_for(manifest, live, models) else continue
    (drafted, followed) = (live + manifest.offers("new"), live + suggestion.manifest.offers("new"))
    for at, each_model in models {
      for system in each_model.systems {
        devices = each_model.devices
        (before, after) = (outcome(live, system, devices), outcome(followed, system, devices))
        is_intended = manifest.intended().has("m{at}")
        planned = if is_intended { outcome(drafted, system, devices) } else { before }
        expect after == planned or after == before

        given_up =
          suggestion.gives_up.filter(change => change.model == "m{at}" and change.system == system)
        for position, part in devices {
          expect given_up.count(change => change.device == part.name)
            == if after.0[position] == planned.0[position] { 0 } else { 1 }
        }
      }
    }
  }
}

test "a set is kept on a model that has identifiers of its own, if no member is outranked" (
  seed: u64,
) {
  var rng = random.new(seed)
  for _ in 0..20 {
    var world = some_world(edit rng)
    world.models[0] = Model {
      ..world.models[0],
      devices: world.models[0].devices.map(part => Device {
        ..part,
        identifiers: identifiers("own&{part.name}") + part.identifiers,
      }),
    }

    World { manifest, live, models } = world
    upload = manifest.offers("new")
    is_outranked = models[0].systems.any(system => models[0].devices.any(part => {
      plain_choice(upload, system, part) is some(member)
        and plain_choice(live + upload, system, part) != some(member)
    }))

    if is_outranked { continue }

    suggestion = suggestion_for(manifest, live, models) else continue
    expect not suggestion.gives_up.any(
      change => change.model == "m0"
        and suggestion.manifest.systems.any(kept => kept == change.system)
    )
  }
}

test "a replacement gets the suggestion it would with those releases gone, unless that does harm" (
  seed: u64,
) {
  var rng = random.new(seed)
  for _ in 0..20 {
    World { manifest: set, live, models } = some_world(edit rng)
    manifest = Manifest { ..set, packages: set.packages.first_items(1 + rng.below(3)) }
    replaced = Set.of(live.map(item => item.release)).keys().filter(_ => rng.below(2) == 0)
    staying = without(live, replaced)
    expected = suggestion_for(manifest, staying, models)
    is_harmful = expected is some(found) and harms(found, live, staying, models)
    expect suggestion_for(manifest, live, models, replaced)
      == if is_harmful { none } else { expected }
  }
}

// Whether following it changes a model that isn't intended, or something that it gives up.
fn harms(suggestion: Suggestion, live: [Offer], staying: [Offer], models: [Model]) -> Bool {
  Suggestion { manifest, gives_up } = suggestion
  followed = staying + manifest.offers("new")
  for at, each_model in models {
    for system in each_model.systems {
      given_up = gives_up.filter(change => change.model == "m{at}" and change.system == system)
      for part in each_model.devices {
        must_stay = not manifest.intended().has("m{at}")
          or given_up.any(change => manifest.packages.size > 1 or change.device == part.name)
        if must_stay and plain_choice(followed, system, part) != plain_choice(live, system, part) {
          return true
        }
      }
    }
  }

  false
}
