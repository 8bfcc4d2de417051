// The stored data, and the steps that change it.
part change_rules, catalog, catalog_rules, contenders, winners, proofs/rollback

import server/saved_state { Tx }
import server/store
import ./access
import ./hardware { Device, Fleet, Model, Target }
import ./names { Identifier, Name }
import ./ranking { Offer, Precedence }
import ./release { Manifest, Package, Release }
import ./versions { Version }

// An index sees only a release's row, so the last two have each release that has had a turn, even
// if it is now replaced or a draft.
pub data ReleaseIndexes {
  vendor: store.Index<Text>,    // This also adds up each vendor's entries.
  last_turn: store.Index<Int>,  // This keeps two releases from sharing a turn.
  claimed_identifier: store.Index<Text>,
}

pub ReleaseIndexes is store.Indexes<Text, Release> {
  fn add_keys(edit self, _id: Text, release: Release) {
    claim every key: Text {
      @vendor.has(key) == (old @vendor.has(key) or key == release.vendor_id)
    }

    claim every key: Text {
      @claimed_identifier.has(key)
        == (old @claimed_identifier.has(key)
          or (release.last_turn is not none and spells_claim(release.manifest.packages, key)))
    }

    @vendor.add_amount(release.vendor_id, release.manifest.entry_count())
    if release.last_turn is some(turn) {
      @last_turn.add_unique(turn)
      add_claims(edit @claimed_identifier, release.manifest.packages)
    }
  }
}

spec fn spells_claim(packages: [Package], key: Text) -> Bool {
  any package in packages {
    any identifier in package.claims { identifier.spelling == key }
  }
}

fn add_claims(edit index: store.Index<Text>, packages: [Package]) {
  claim every key: Text {
    index.has(key) == (old index.has(key) or spells_claim(packages, key))
  }

  for at, package in packages {
    for position, identifier in package.claims {
      invariant every key: Text {
        index.has(key)
          == (old index.has(key)
            or spells_claim(packages[..at], key)
            or any done in package.claims[..position] { done.spelling == key })
      }

      index.add(identifier.spelling)
    }
  }
}

pub data ReplacementIndexes { replacement: store.Index<Text> }

pub ReplacementIndexes is store.Indexes<Text, Text> {
  fn add_keys(edit self, _id: Text, replacement: Text) { @replacement.add(replacement) }
}

pub type State {
  pub models: store.Table<Text, Model> = store.Table(),  // by name
  choice_count: Int = 0,  // of all the models
  pub readonly revision: Int = 0,  // It rises whenever a model or a published release changes.
  // by id
  pub readonly releases: store.Table<Text, Release, store.InMemory, ReleaseIndexes> = store.Table(),

  // The id of each replaced release's replacement. It isn't in the release's own row, since one
  // change may write only 64 MiB, and the rows that it replaces or brings back may take more.
  pub readonly replaced_by: store.Table<Text, Text, store.InMemory, ReplacementIndexes> =
    store.Table(),

  // The drafts that have had a turn. It isn't in their rows either, since a full server stops any
  // request that takes more than a few megabytes, as rewriting a large row does.
  pub readonly withdrawn: store.Table<Text, ()> = store.Table(),
}

pub State is store.Tables

pub const database = saved_state.Database<State>.new()

pub fn State.new() -> State { State {} }

pub fn State.next_revision(edit self) -> Int {
  @revision += 1
  @revision
}

// A release is *published* if it is live or replaced. A withdrawn one is a draft like any other,
// except that its row still has its last turn.
pub type Status = draft | live | replaced

pub fn State.status(self, id: Str) -> Status {
  if @replaced_by.has(id) { :replaced } else if @is_published(id) { :live } else { :draft }
}

// The turn of a live or a replaced release, or none for a draft.
pub fn State.published_turn(self, id: Text) -> Int? {
  if @withdrawn.has(id) { return none }
  try @releases.read(id, release => release.last_turn)
}

pub fn State.is_published(self, id: Text) -> Bool { @published_turn(id) is not none }

fn State.vendor_of(self, id: Text) -> Text? { @releases.read(id, release => release.vendor_id) }

// Whether each release that the draft would replace is live, and is its vendor's.
pub fn State.can_replace(self, draft: Release) -> Bool {
  claim result == every id in draft.manifest.replaces {
    @is_live(id) and @releases.row(id)?.vendor_id == draft.vendor_id
  }

  draft.manifest.replaces.all(id => { @status(id) is :live and @vendor_of(id) == draft.vendor_id })
}

pub fn State.add_draft(edit self, id: Str, take draft: Release) {
  proved require draft.last_turn is none

  @releases.insert(id, draft)
}

pub fn State.put_draft(edit self, id: Str, take draft: Release) {
  proved require draft.last_turn is none or @withdrawn.has(id)

  @releases.put(id, draft)
}

pub fn State.remove_draft(edit self, id: Str) {
  @releases.remove(id)
  @withdrawn.remove(id)
}

// This is the only way that a draft goes live, and main.stet says who may call it.
pub fn State.publish(edit self, id: Str, take draft: Release) -> Release {
  // It is stored as it was given, and takes the newest turn.
  claim @revision == old @revision + 1
  claim identical(result, Release { ..old draft, last_turn: @revision })
  claim identical(@releases.row(id), some(result)) and @releases.differs_only_at(old @releases, id)
  claim not @withdrawn.has(id) and @withdrawn.differs_only_at(old @withdrawn, id)

  // It replaces just the releases that it names.
  claim every other: Text {
    @replaced_by.row(other)
      == if result.manifest.replaces.has(other) { Text(id) } else { (old @replaced_by).row(other) }
  }

  for replaced in draft.manifest.replaces { @replaced_by.put(replaced, id) }
  live = Release { ..draft, last_turn: @next_revision() }
  @releases.put(id, live)
  @withdrawn.remove(id)
  live
}

// Makes a live or a replaced release a draft. What it had replaced takes over its place, and so is
// live again, or passes to its replacement.
pub fn State.withdraw(edit self, id: Str) {
  claim @revision == old @revision + 1
  claim identical(@releases, old @releases)
  claim @withdrawn.has(id) and @withdrawn.differs_only_at(old @withdrawn, id)
  claim every other: Text {
    was = (old @replaced_by).row(other)
    @replaced_by.row(other)
      == if other == id { none } else if was == Text(id) { (old @replaced_by).row(id) } else { was }
  }

  heir = @replaced_by.get(id)
  replaced = @replaced_by.all_with_key(it => it.replacement, id).keys()
  prove every other: Text { replaced.has(other) == (@replaced_by.row(other) == Text(id)) }
  for done, earlier in replaced {
    invariant every other: Text {
      @replaced_by.row(other)
        == if replaced[..done].has(other) { heir } else { (old @replaced_by).row(other) }
    }

    if heir is some(later) {
      @replaced_by.put(earlier, later)
    } else {
      @replaced_by.remove(earlier)
    }
  }

  @replaced_by.remove(id)
  @withdrawn.put(id, ())
  _ = @next_revision()
}

pub fn State.put_model(edit self, name: Str, take model: Model) {
  @remove_model(name)
  @choice_count += model.choice_count()
  @models.insert(name, model)
}

pub fn State.remove_model(edit self, name: Str) {
  if @models.get(name) is some(model) { @choice_count -= model.choice_count() }
  @models.remove(name)
  _ = @next_revision()
}

pub State is saved_state.Stored {
  keeps_members = true
  keeps_files = true

  // This runs after every change, whichever route made it. The rules are in change_rules.stet.
  fn rules(before: State, after: State, edit tx: Tx) {
    // A new table won't compile until it's listed here, so decide then which rules it needs.
    State { models: _, choice_count: _, revision: _, releases: _, replaced_by: _, withdrawn: _ } =
      after

    check_models(before, after, edit tx)
    check_writer(before, after, edit tx)
    check_publishing(before, after, edit tx)
    check_replacements(before, after, edit tx)
    check_vendor_quotas(before, after, edit tx)

    if not tx.skips_proof {
      proved require if before.is_valid() { after.is_valid() }
    }
  }
}
