// The routes gather their offers from the store in two ways: a preview takes every live release,
// and a download only those that an index finds. This checks both against the spec's plain rule.
import server/attachments
import ./added_splits { SplitSet }
import ./publishing
import ./ranking { Offer }
import ./release { Manifest, Release }
import ./samples { manifest_of, plain_choice, plain_splits, SmallModel, SmallRelease }

fn release_of(take manifest: Manifest) -> Release {
  files = Map.of(manifest.packages, package => (Text(package.name), attachments.fake_file("abc")))
  Release { vendor_id: "ann", vendor_name: "ann", manifest, files }
}

// Expects each download set to follow from `live`, and returns each device's package.
fn checked_choices(state: State, live: [Offer]) -> Map<(Text, Text, Text), Text?> {
  var choices = Map<(Text, Text, Text), Text?>()
  for (name, model) in state.models.all().to_list() {
    for system in model.systems {
      reply = downloads_for(state, name, system)
      chosen = model.devices.map(device => plain_choice(live, system, device))
      expect reply.devices.map(device => device.choice?.package) == chosen

      needed = live.filter(
        offer => live.any(member => member.release == offer.release and chosen.has(member.name))
      )
      expect reply.packages.map(package => package.package) == needed.map(offer => offer.name)
      for at, device in model.devices { choices[(name, system, device.name)] = chosen[at] }
    }
  }

  choices
}

// Expects the downloads to show the splits that follow from `live` and no other, and returns them.
fn checked_splits(state: State, live: [Offer]) -> Set<SplitSet> {
  var splits = Set<SplitSet>()
  for (name, model) in state.models.all().to_list() {
    for system in model.systems {
      packages = downloads_for(state, name, system).packages
      for offer in live {
        shown = packages.first_where(package => package.package == offer.name)?.outranked_on else []
        expect shown == plain_splits(live, system, model.devices, offer)
        for device in shown {
          splits.add(SplitSet {
            model: name,
            system,
            device,
            release: offer.release,
            package: offer.name,
          })
        }
      }
    }
  }

  splits
}

test "each publication changes the downloads just as its preview said" (
  models: List<SmallModel>,
  uploads: List<SmallRelease>,
) {
  var state = State(), live = List<Offer>()
  for at, small in models.first_items(4) { state.put_model("m{at}", small.model()) }

  for at, upload in uploads.filter(small => not small.packages.is_empty()).first_items(6) {
    id = "r{9 - at}"  // The order of ids mustn't be what breaks a tie.
    offers = upload.offers(id).first_items(8)
    release = release_of(manifest_of(offers, []))
    state.put_draft(id, release)
    var expected = checked_choices(state, live)
    standing = checked_splits(state, live)
    effects = publishing.assess(state, id, release).effects
    for change in effects.changes {
      place = (change.model, change.system, change.device)
      expect expected.get(place) == some(change.from?.package)
        and change.from?.package != change.to?.package
      expected[place] = change.to?.package
    }

    _ = state.publish(id, release)
    live.extend(offers)
    expect checked_choices(state, live) == expected

    added = checked_splits(state, live).difference(standing)
    expect Set.of(effects.split_sets) == added and effects.split_sets.size == added.size
  }
}
