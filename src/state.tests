// These tests break each rule in `State.rules` on purpose. The routes never do, so nothing else
// would notice if a rule were weakened or removed.
import server/attachments
import ./access { Role }
import ./names { Name }
import ./release { Manifest, Package }
import ./samples { device }
import ./versions { Version }

fn is_allowed(before: State, user_id: Str, role: Role, make_edit: fn(edit State)) -> Bool {
  var after = copy before, tx = saved_state.fake_tx(user_id, Moment.epoch(), role.rank)
  make_edit(edit after)
  saved_state.run_rules(before, after, edit tx)
  tx.broken_rule is none
}

fn empty_model() -> Model { Model { systems: ["os-11"], devices: [] } }

test "only an engineer changes a model" {
  role = each(Role.all)
  allowed = is_allowed(State {}, "ann", role, state => state.put_model("aero", empty_model()))

  expect allowed == (role == :engineer)
}

fn draft_of(vendor: Str) -> Release {
  package = Package { name: "codec", version: Version { major: 1 }, claims: [] }
  manifest = Manifest { systems: ["os-11"], intended_models: [], packages: [package] }
  Release { vendor_id: vendor, vendor_name: vendor, manifest: Frozen.of(manifest) }
}

fn holding(take release: Release) -> State {
  var state = State {}
  state.releases.put("r", release)
  state
}

test "a vendor changes only their own releases" {
  before = holding(draft_of("ann"))
  expect is_allowed(before, "ann", :vendor, state => state.releases.remove("r"))
  expect is_allowed(before, "eve", :engineer, state => state.releases.remove("r"))
  expect not is_allowed(before, "ann", :pending, state => state.releases.remove("r"))
  expect not is_allowed(before, "bo", :vendor, state => state.releases.remove("r"))
  expect not is_allowed(before, "bo", :vendor, state => state.releases.put("r", draft_of("bo")))
  expect not is_allowed(before, "bo", :vendor, state => state.releases.put("s", draft_of("ann")))
}

test "a vendor has at most 5,000 releases" {
  count = each(5_000, 5_001)
  allowed = is_allowed(State {}, "ann", :vendor, state => {
    for i in 0..count { state.releases.put("{i}", draft_of("ann")) }
  })

  expect allowed == (count == 5_000)
}

fn complete_draft() -> Release {
  Release { ..draft_of("ann"), files: Map.of_pairs([("codec", attachments.fake_file("abc"))]) }
}

fn live_release() -> Release { Release { ..complete_draft(), last_turn: 1 } }

// Whether Ann, in this role, may write one release over another. None stands for no row.
fn may_overwrite(role: Role, was: Release?, now: Release?) -> Bool {
  is_allowed(
    was.map(release => holding(release)) else State {},
    "ann",
    role,
    state => write_row(edit state, "r", now),
  )
}

test "only an engineer publishes or withdraws" {
  role = each(Role.all)
  expect may_overwrite(role, complete_draft(), live_release()) == (role == :engineer)
  expect is_allowed(holding(live_release()), "ann", role, state => state.withdraw("r"))
    == (role == :engineer)
}

test "only a draft is added, edited or removed" {
  swapped = Release {
    ..live_release(),
    files: Map.of_pairs([("codec", attachments.fake_file("xyz"))]),
  }

  expect not may_overwrite(:engineer, live_release(), swapped)
  expect not may_overwrite(:engineer, complete_draft(), swapped)
  expect not may_overwrite(:engineer, live_release(), none)
  expect not may_overwrite(:engineer, none, live_release())
  expect not is_allowed(holding(live_release()), "eve", :engineer, state => {
    state.withdraw("r")
    state.put_draft("r", swapped)
  })
}

test "a release takes a new turn just when it goes live" {
  var before = holding(complete_draft())
  release = before.publish("r", complete_draft())
  before.withdraw("r")
  expect is_allowed(before, "eve", :engineer, state => { _ = state.publish("r", release) })
  expect not is_allowed(before, "eve", :engineer, state => state.put_draft("r", complete_draft()))
  expect not is_allowed(before, "eve", :engineer, state => {
    _ = state.next_revision()
    state.withdrawn.remove("r")
  })
}

test "a published release has all of its files" {
  expect not may_overwrite(:engineer, draft_of("ann"), Release { ..draft_of("ann"), last_turn: 1 })
}

test "a change to what is served has a new revision" {
  before = holding(complete_draft())
  expect not is_allowed(before, "eve", :engineer, state => state.models.put("aero", empty_model()))
  expect not is_allowed(before, "eve", :engineer, state => state.releases.put("r", live_release()))
  expect not is_allowed(
    holding(live_release()),
    "eve",
    :engineer,
    state => state.withdrawn.put("r", ()),
  )
}

// Ann's releases "a" and "b" went live in that order, and then Bo's "c". Her "d" is a draft.
fn four_releases() -> State {
  var state = State {}
  for id in ["a", "b"] { _ = state.publish(id, complete_draft()) }
  _ = state.publish("c", Release { ..complete_draft(), vendor_id: "bo" })
  state.put_draft("d", complete_draft())
  state
}

fn set_replacement(edit state: State, id: Str, replacement: Str) {
  _ = state.next_revision()
  state.replaced_by.put(id, replacement)
}

test "only an engineer replaces a release or brings it back, and with a new revision" {
  role = each(Role.all)
  var before = four_releases()
  expect is_allowed(before, "ann", role, state => set_replacement(edit state, "a", "b"))
    == (role == :engineer)
  expect not is_allowed(before, "ann", role, state => state.replaced_by.put("a", "b"))

  set_replacement(edit before, "a", "b")
  brought_back = is_allowed(before, "ann", role, state => {
    _ = state.next_revision()
    state.replaced_by.remove("a")
  })

  expect brought_back == (role == :engineer)
}

test "a release is replaced only by a later one of its vendor's" {
  (id, replacement) = (each("a", "b", "c", "d", "e"), each("a", "b", "c", "d", "e"))
  allowed = is_allowed(
    four_releases(),
    "eve",
    :engineer,
    state => set_replacement(edit state, id, replacement),
  )
  expect allowed == (id == "a" and replacement == "b")
}

test "a withdrawn release is neither replaced nor a replacement" {
  id = each("a", "b")
  var before = four_releases()
  set_replacement(edit before, "a", "b")
  expect not is_allowed(before, "eve", :engineer, state => {
    _ = state.next_revision()
    state.withdrawn.put(id, ())
  })
}

test "a revision never comes round again" {
  expect not is_allowed(State { revision: 2 }, "eve", :engineer, state => state.revision = 1)
}

// A model with 250 devices on this many systems.
fn large_model(system_count: Int) -> Model {
  Model {
    systems: List.filled_by(system_count, at => Name("os-{at}")),
    devices: List.filled_by(250, at => device(Name("d{at}"), "x")),
  }
}

test "there are at most 2,000 models and 250,000 choices" {
  extra = each(0, 1)
  many = is_allowed(State {}, "eve", :engineer, state => {
    for at in 0..2_000 + extra { state.put_model("m{at}", empty_model()) }
  })

  large = is_allowed(State {}, "eve", :engineer, state => {
    model = large_model(10)
    for at in 0..100 { state.put_model("m{at}", model) }
    state.put_model("m0", large_model(10 + extra))
  })

  expect many == (extra == 0) and large == (extra == 0)
}

test "the count of choices adds up" {
  expect not is_allowed(State {}, "eve", :engineer, state => {
    state.models.put("aero", large_model(1))
    _ = state.next_revision()
  })
}

// A draft with this many claims in each of its two packages, and this many intended models.
fn draft_with(vendor: Str, claim_count: Int, model_count: Int) -> Release {
  claims = samples.identifiers(List.filled_by(claim_count, at => "x{at}").join(" "))
  packages =
    ["one", "two"].map(name => Package { name: Name(name), version: Version { major: 1 }, claims })
  intended_models = List.filled_by(model_count, at => Name("m{at}"))
  Release {
    ..draft_of(vendor),
    manifest: Frozen.of(Manifest { systems: ["os-11"], intended_models, packages }),
  }
}

type Few = Int where 0 <= it <= 3
type Step = save(claims: Few, models: Few) | remove | upload | publish | withdraw
type Steps = List<(Bool, Few, Step)> where it.size <= 16  // whether it's Ann's, and which release

// Ann's total starts just under the limit, at it, or over it, as in a store from before the limit.
test "a change is refused just when it raises its vendor's total above 500,000 entries" (
  start: (Few, Few),
  steps: Steps,
) {
  set_time_limit(2m)
  var state = State {}
  filler = draft_with("ann", 1_000, 2_000)
  for at in 0..124 { state.releases.put("filler{at}", filler) }
  state.releases.put("rest", draft_with("ann", 1_000, 1_994))
  state.releases.put("ann0", draft_with("ann", start.0, start.1))

  var entries: Map<Text, Int> = Map.of_pairs([("ann0", 2 * start.0 + start.1)])
  var totals = Map.of_pairs([("ann", 499_994 + 2 * start.0 + start.1), ("bo", 0)])
  for (is_ann, slot, step) in steps {
    vendor = if is_ann { "ann" } else { "bo" }
    id = "{vendor}{slot}"
    (stored, size_before) = (state.releases.get(id), entries.get(id) else 0)
    (next, size): (Release?, Int) = match (step, stored) {
      (:withdraw, some(release)) => (release, size_before)
      (_, _) if state.is_published(id) => continue
      (:save(claims, models), _) => (
        Release { ..draft_with(vendor, claims, models), last_turn: stored?.last_turn },
        2 * claims + models,
      )
      (:remove, _) => (none, 0)
      (:upload, some(release)) => (with_files(release), size_before)
      (:publish, some(release)) if release.has_all_files() =>
        (Release { ..release, last_turn: state.revision + 1 }, size_before)
      else => continue
    }

    total = (try totals.get(vendor)) - size_before + size
    allowed = is_allowed(state, "eve", :engineer, after => take_step(edit after, id, step, next))
    expect allowed == (total <= 500_000 or size <= size_before)
    if allowed {
      take_step(edit state, id, step, next)
      entries[id] = size
      totals[vendor] = total
    }
  }
}

fn take_step(edit state: State, id: Str, step: Step, next: Release?) {
  write_row(edit state, id, next)
  match step {
    :withdraw => state.withdraw(id)
    :publish | :remove => state.withdrawn.remove(id)
    else => {}
  }
}

fn with_files(release: Release) -> Release {
  files =
    Map.of(release.manifest.packages, package => (Text(package.name), attachments.fake_file("abc")))
  Release { ..release, files }
}

fn write_row(edit state: State, id: Str, next: Release?) {
  _ = state.next_revision()
  if next is some(release) { state.releases.put(id, release) } else { state.releases.remove(id) }
}
