import ./samples { device, offer }

// A codec's driver, an amplifier's, and a control panel that claims no device.
fn sound_set() -> List<Offer> {
  [
    offer("codec", 1, "snd", release: "sound"),
    offer("amp", 1, "amp", release: "sound"),
    offer("panel", 1, "", release: "sound"),
  ]
}

// Returns the packages that a laptop downloads, and which of them are split off on which device.
fn downloads(offers: [Offer]) -> (Text, List<Text>) {
  devices = [device("audio", "snd&x snd"), device("speaker", "amp&x amp"), device("fan", "fan")]
  set = build(Ranking(offers, "os-11"), devices)
  found = SplitFinder(offers).splits(devices, set.choices)
  (
    set.offers.map(at => offers[at].name).join(" "),
    found.map(split => "{offers[split.offer].name} on {devices[split.device].name}"),
  )
}

test "a set is downloaded whole, and a package that nothing chose is not" {
  expect downloads(sound_set() + [offer("wifi", 1, "net")]) == ("codec amp panel", [])
  expect downloads([]) == ("", [])
}

test "a set that loses every device is not downloaded at all" {
  expect downloads(sound_set() + [offer("both", 1, "snd&x amp&x")]) == ("both", [])
}

test "a set that loses one member's device stays whole, and is reported as split" {
  expect downloads(sound_set() + [offer("loud", 1, "amp&x")])
    == ("codec amp panel loud", ["amp on speaker"])
}

test "each member is split once on a device that it loses, whatever else it wins" {
  wide = offer("wide", 2, "snd amp&x amp", release: "sound")
  expect downloads(sound_set() + [wide, offer("loud", 3, "amp&x")]).1
    == ["amp on speaker", "wide on speaker"]
}

test "two sets can split each other" {
  rivals = [
    offer("loud", 1, "amp&x snd", release: "rival"),
    offer("mixer", 1, "", release: "rival"),
  ]
  expect downloads(sound_set() + rivals).1 == ["amp on speaker", "loud on audio"]
}

test "a package that loses to its own set, or has no set, isn't split" {
  expect downloads(sound_set() + [offer("loud", 1, "amp&x", release: "sound")]).1.is_empty()
  expect downloads([offer("both", 1, "snd amp"), offer("loud", 1, "amp&x")]).1.is_empty()
}
