// The routes gather their offers from the store in two ways: a preview takes the releases that
// match a model, and a download those that win. This checks both against the spec's plain rule.
import server/attachments
import ./added_splits { SplitSet }
import ./publishing
import ./ranking { Offer }
import ./release { Manifest, Release }
import ./samples { manifest_of, plain_choice, plain_splits, SmallModel, SmallRelease }

fn release_of(take manifest: Manifest) -> Release {
  files = Map.of(manifest.packages, package => (Text(package.name), attachments.fake_file("abc")))
  Release { vendor_id: "ann", vendor_name: "ann", manifest: Frozen.of(manifest), files }
}

// Expects each download set to follow from `live`, and returns each device's package.
fn checked_choices(state: State, live: [Offer]) -> Map<(Text, Text, Text), Text?> {
  var choices = Map<(Text, Text, Text), Text?>()
  for (name, model) in state.models.all().to_list() {
    for system in model.systems {
      reply = downloads_for(state, name, system)
      chosen = model.devices.map(device => plain_choice(live, system, device))
      expect reply.devices.map(device => device.choice?.package) == chosen

      needed = live.filter(
        offer => live.any(member => member.release == offer.release and chosen.has(member.name))
      )
      expect reply.packages.map(package => package.package) == needed.map(offer => offer.name)
      for at, device in model.devices { choices[(name, system, device.name)] = chosen[at] }
    }
  }

  choices
}

// Expects the downloads to show the splits that follow from `live` and no other, and returns them.
fn checked_splits(state: State, live: [Offer]) -> Set<SplitSet> {
  var splits = Set<SplitSet>()
  for (name, model) in state.models.all().to_list() {
    for system in model.systems {
      packages = downloads_for(state, name, system).packages
      for offer in live {
        shown = packages.first_where(package => package.package == offer.name)?.outranked_on else []
        expect shown == plain_splits(live, system, model.devices, offer)
        for device in shown {
          splits.add(SplitSet {
            model: name,
            system,
            device,
            release: offer.release,
            package: offer.name,
          })
        }
      }
    }
  }

  splits
}

test "each publication changes the downloads just as its preview said" (
  models: List<SmallModel>,
  uploads: List<SmallRelease>,
) {
  var state = State(), shelf = Shelf {}
  for at, small in models.first_items(4) { state.put_model("m{at}", small.model()) }

  for at, upload in uploads.filter(small => not small.packages.is_empty()).first_items(6) {
    // The order of ids mustn't be what breaks a tie.
    publish_and_check(edit state, edit shelf, upload.offers("r{9 - at}"), [])
  }
}

test "named devices get their own choices, and the whole of each chosen set with all its splits" (
  small: SmallModel,
  uploads: List<SmallRelease>,
  picks: List<u8>,
) {
  var state = State(), shelf = Shelf {}
  model = small.model()
  if model.devices.is_empty() { return }
  state.put_model("m", model)
  for at, upload in uploads.filter(release => not release.packages.is_empty()).first_items(6) {
    publish_and_check(edit state, edit shelf, upload.offers("r{9 - at}"), [])
  }

  live = shelf.offers()
  names = Set.of(picks.first_items(32).map(pick => model.devices[pick % model.devices.size].name))
  named = model.devices.filter(device => names.has(device.name))
  for system in model.systems {
    reply = downloads_for(state, "m", system).only_for(names.keys())
    chosen = named.map(device => plain_choice(live, system, device))
    expect reply.devices.map(device => device.name) == named.map(device => Text(device.name))
    expect reply.devices.map(device => device.choice?.package) == chosen

    needed = shelf.releases
      .filter(((_, set)) => set.any(member => chosen.has(member.name)))
      .flat_map(((_, set)) => set)
    expect reply.packages.map(package => (package.package, package.outranked_on))
      == needed.map(offer => (offer.name, plain_splits(live, system, model.devices, offer)))
  }
}

// Each step names releases by their position among those that it could name.
type Step = publish(SmallRelease, replaces: List<u8>) | withdraw(u8)

// The published releases in the order of going live, each with its replacement, the slow way.
type Shelf { releases: List<(Text, List<Offer>)> = [], replaced_by: Map<Text, Text> = Map() }

fn Shelf.live(self) -> List<(Text, List<Offer>)> {
  @releases.filter(((id, _)) => not @replaced_by.has(id))
}

fn Shelf.offers(self) -> List<Offer> { @live().flat_map(((_, offers)) => offers) }

fn Shelf.withdraw(edit self, id: Text) {
  @releases.retain(((other, _)) => other != id)
  if @replaced_by.swap_remove(id) is some(heir) {
    @replaced_by = Map.of_pairs(
      @replaced_by.map((earlier, by) => (copy earlier, if by == id { copy heir } else { copy by }))
    )
  } else {
    @replaced_by.retain((_, by) => by != id)
  }
}

fn all_downloads(state: State) -> List<Downloads> {
  state.models.all()
    .to_list()
    .flat_map(((name, model)) => model.systems.map(system => downloads_for(state, name, system)))
}

test "any run of replacements and withdrawals gives the downloads that it should" (
  models: List<SmallModel>,
  steps: List<Step>,
) {
  var state = State(), shelf = Shelf {}
  for at, small in models.first_items(4) { state.put_model("m{at}", small.model()) }

  for at, step in steps.first_items(12) {
    match step {
      :publish(upload, picks) if not upload.packages.is_empty() => {
        live = shelf.live()
        replaces =
          Set.of(picks.first_items(min(live.size, 2)).map(pick => live[pick % live.size].0))
        publish_and_check(edit state, edit shelf, upload.offers("r{99 - at}"), replaces.keys())
      }
      :withdraw(pick) if not shelf.releases.is_empty() => {
        id = shelf.releases[pick % shelf.releases.size].0
        (was_replaced, before) = (shelf.replaced_by.has(id), all_downloads(state))
        state.withdraw(id)
        shelf.withdraw(id)
        if was_replaced { expect all_downloads(state) == before }
      }
      else => continue
    }

    _ = checked_choices(state, shelf.offers())
    expect state.replaced_by.all().to_map() == shelf.replaced_by
  }
}

// Expects the downloads to change as the preview says, and a withdrawal to change them back.
fn publish_and_check(edit state: State, edit shelf: Shelf, upload: [Offer], replaces: [Text]) {
  (id, offers) = (upload[0].release, upload.first_items(8))
  release = release_of(Manifest { ..manifest_of(offers, []), replaces })
  state.put_draft(id, release)
  before = all_downloads(state)
  var expected = checked_choices(state, shelf.offers())
  standing = checked_splits(state, shelf.offers())
  effects = publishing.try_out(state, id, release).effects
  for change in effects.changes {
    key = (change.model, change.system, change.device)
    expect expected.get(key) == some(change.from?.package)
      and change.from?.package != change.to?.package
    expected[key] = change.to?.package
  }

  _ = state.publish(id, release)
  shelf.releases.push((id, offers))
  for replaced in replaces { shelf.replaced_by[replaced] = id }
  expect checked_choices(state, shelf.offers()) == expected

  added = checked_splits(state, shelf.offers()).difference(standing)
  expect Set.of(effects.split_sets) == added and effects.split_sets.size == added.size

  var rolled_back = copy state
  rolled_back.withdraw(id)
  expect all_downloads(rolled_back) == before
}
