// The stored data, and the rules that it follows.
import server/saved_state { Tx }
import server/store
import ./access
import ./hardware { Fleet, Model }
import ./ranking { Offer }
import ./release { Release }

pub data ReleaseIndexes {
  vendor: store.Index<Text>,
  live_since: store.Index<Int>,
  live_claim: store.Index<Text>,
}

pub ReleaseIndexes is store.Indexes<Text, Release> {
  fn add_keys(edit self, _id: Text, release: Release) {
    @vendor.add(release.vendor_id)
    if release.live_since is some(turn) {
      @live_since.add_unique(turn)
      for package in release.manifest.packages {
        for identifier in package.claims { @live_claim.add(identifier.spelling) }
      }
    }
  }
}

pub type State {
  pub models: store.Table<Text, Model> = store.Table(),  // by name
  // by id
  choice_count: Int = 0,  // of all the models
  pub readonly revision: Int = 0,  // It rises whenever the models or the live releases change.
  pub releases: store.Table<Text, Release, store.InMemory, ReleaseIndexes> = store.Table(),
}

pub State is store.Tables

pub const database = saved_state.Database<State>.new()

pub fn State.new() -> State { State {} }

pub fn State.next_revision(edit self) -> Int {
  @revision += 1
  @revision
}

pub fn State.put_model(edit self, name: Str, take model: Model) {
  @remove_model(name)
  @choice_count += model.choice_count()
  @models.insert(name, model)
}

pub fn State.remove_model(edit self, name: Str) {
  if @models.get(name) is some(model) { @choice_count -= model.choice_count() }
  @models.remove(name)
  _ = @next_revision()
}

// `fleet` has each stored model once, under its name, and no other.
pub spec fn State.has_fleet(self, fleet: Fleet) -> Bool {
  fleet.names.all_distinct(name => name)
    and (every at, name in fleet.names { identical(@models.row(name), some(fleet.models[at])) })
    and every name: Text { @models.row(name) is none or fleet.names.has(name) }
}

pub fn State.fleet(self) -> Fleet {
  claim @has_fleet(result)

  (names, models) = (@models.all().keys(), @models.all().values())
  spec rows = @models.entries()
  prove names.size == rows.size and models.size == rows.size
  prove every at, row in rows { names[at] == row.0 and identical(models[at], row.1) }
  prove names.all_distinct(name => name)
  prove every at, name in names { identical(@models.row(name), some(models[at])) }
  prove every name: Text { @models.row(name) is none or names.has(name) }
  Fleet { names, models }
}

// In the order that they went live.
pub fn State.live_offers(self) -> List<Offer> {
  var offers = List<Offer>()
  for row in @releases.all_by(it => it.live_since) {
    offers.append(row.value().manifest.offers(row.key()))
  }

  offers
}

// The same, but only the releases and the claims that match this model's devices.
pub fn State.live_offers_for(self, model: Model) -> List<Offer> {
  wanted = Set.of(model.devices.flat_map(device => device.identifiers))
  var ids = Set<Text>()
  for identifier in wanted {
    ids.extend(@releases.all_with_key(it => it.live_claim, identifier.spelling).keys())
  }

  var found = ids.map(
    id => @releases.read(id, release => {
      turn = release.live_since else panic("only a live release's claims are indexed")
      (turn, release.manifest.offers_claiming(id, identifier => wanted.has(identifier)))
    }) else panic("an indexed release exists")
  )

  found.sort_by(((turn, _)) => turn)
  found.flat_map(((_, offers)) => offers)
}

pub State is saved_state.Stored {
  keeps_members = true
  keeps_files = true

  // This runs after every change, whichever route made it. If a rule is broken, nothing is saved.
  // All but the two quotas are also proved for every route.
  fn rules(before: State, after: State, edit tx: Tx) {
    // A new table won't compile until it's listed here.
    State { models, releases, choice_count, revision } = after
    by_engineer = access.is_engineer(tx.role)

    same_models = models.all_changes(before.models, (_, _, _) => false)
    kept_models = tx.keeps_rule("only an engineer changes a model", by_engineer or same_models)
    proved require kept_models

    counted = models.total_change(before.models, model => model.choice_count())
      == i128(choice_count) - i128(before.choice_count)
    kept_counted = tx.keeps_rule("the count of choices adds up", counted)
    proved require kept_counted

    // These keep the largest preview small enough to send whole.
    tx.guard_rule(
      "there are at most 2,000 models and 250,000 choices",
      models.size() <= 2_000 and choice_count <= 250_000,
      message: "There are too many models or devices.",
    )

    writer = access.writer_for(tx)
    only_managed = releases.all_changes(before.releases, (_, was, now) => {
      (was.map(release => writer.manages(release)) else true)
        and (now.map(release => writer.manages(release)) else true)
    })

    kept_only_managed = tx.keeps_rule("a vendor changes only their own releases", only_managed)
    proved require kept_only_managed

    same_live =
      releases.all_changes(before.releases, (_, was, now) => was?.live_since == now?.live_since)
    kept_live = tx.keeps_rule("only an engineer publishes or withdraws", by_engineer or same_live)
    proved require kept_live
    kept_revision = tx.keeps_rule(
      "a change to what is served has a new revision",
      revision > before.revision or (same_models and same_live),
    )
    proved require kept_revision

    only_status = releases.all_changes(before.releases, (_, was, now) => match (was, now) {
      (some(earlier), some(later)) => not (earlier.is_live() or later.is_live())
        or later == Release { ..earlier, live_since: later.live_since }
      (some(only), none) | (none, some(only)) => not only.is_live()
      (none, none) => true
    })

    kept_only_status = tx.keeps_rule("only a draft is added, edited or removed", only_status)
    proved require kept_only_status

    complete = releases.all_new_values(
      before.releases,
      release => release.is_live() and not release.has_all_files(),
      lacks_file => not lacks_file,
    )
    kept_complete = tx.keeps_rule("a live release has all of its files", complete)
    proved require kept_complete

    within_quota = releases.all_new_values(
      before.releases,
      release => release.vendor_id,
      id => releases.count_by(it => it.vendor, id) <= 5_000,
    )
    tx.guard_rule(
      "a vendor has at most 5,000 releases",
      within_quota,
      message: "You have too many releases. Delete some drafts.",
    )
  }
}
