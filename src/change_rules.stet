// The rules that every change to the store has to pass, which `State.rules` runs. If one is broken,
// nothing is saved. Those with a `proved require` are also proved for every route.
part of state

fn check_models(before: State, after: State, edit tx: Tx) {
  kept_engineer = tx.keeps_rule(
    "only an engineer changes a model",
    access.is_engineer(tx.role) or same_models(before, after),
  )
  proved require kept_engineer

  kept_count = tx.keeps_rule("the count of choices adds up", counts_choices(before, after))
  proved require kept_count

  // These keep the largest preview small enough to send whole.
  tx.guard_rule(
    "there are at most 2,000 models and 250,000 choices",
    after.models.size() <= 2_000 and after.choice_count <= 250_000,
    message: "There are too many models or devices.",
  )
}

fn same_models(before: State, after: State) -> Bool {
  after.models.all_changes(before.models, (_, _, _) => false)
}

fn counts_choices(before: State, after: State) -> Bool {
  after.models.total_change(before.models, model => model.choice_count())
    == i128(after.choice_count) - i128(before.choice_count)
}

fn check_writer(before: State, after: State, edit tx: Tx) {
  kept_own = tx.keeps_rule(
    "a vendor changes only their own releases",
    changes_only_managed(before, after, access.writer_for(tx)),
  )
  proved require kept_own

  kept_engineer = tx.keeps_rule(
    "only an engineer publishes or withdraws",
    access.is_engineer(tx.role) or same_published(before, after),
  )
  proved require kept_engineer
}

fn changes_only_managed(before: State, after: State, writer: access.Viewer) -> Bool {
  after.releases.all_changes(before.releases, (_, was, now) => {
    (was.map(release => writer.manages(release)) else true)
      and (now.map(release => writer.manages(release)) else true)
  })
}

// The same releases are published, in the same turns and with the same replacements.
fn same_published(before: State, after: State) -> Bool {
  after.all_touched(before, id => before.published_turn(id) == after.published_turn(id))
    and after.replaced_by.all_changes(before.replaced_by, (_, _, _) => false)
}

// The rule holds for each release that has been written or withdrawn since `before`.
fn State.all_touched(self, before: State, rule: fn(Text) -> Bool) -> Bool {
  @releases.all_changes(before.releases, (id, _, _) => rule(id))
    and @withdrawn.all_changes(before.withdrawn, (id, _, _) => rule(id))
}

// Together these keep what is served to what an engineer previewed.
fn check_publishing(before: State, after: State, edit tx: Tx) {
  kept_revision =
    tx.keeps_rule("a change to what is served has a new revision", tracks_revision(before, after))
  proved require kept_revision

  kept_drafts =
    tx.keeps_rule("only a draft is added, edited or removed", edits_only_drafts(before, after))
  proved require kept_drafts

  kept_turns =
    tx.keeps_rule("a release takes a new turn just when it goes live", takes_turns(before, after))
  proved require kept_turns

  kept_files =
    tx.keeps_rule("a published release has all of its files", publishes_all_files(before, after))
  proved require kept_files
}

fn tracks_revision(before: State, after: State) -> Bool {
  after.revision > before.revision
    or (after.revision == before.revision
      and same_models(before, after)
      and same_published(before, after))
}

// If a release is published before the change or after it, only its turn may differ.
fn edits_only_drafts(before: State, after: State) -> Bool {
  after.releases.all_changes(before.releases, (id, was, now) => {
    not (before.is_published(id) or after.is_published(id))
      or (was is some(earlier)
        and now is some(later)
        and later == Release { ..earlier, last_turn: later.last_turn })
  })
}

// A fingerprint covers the turn, so this keeps an approval from being used twice.
fn takes_turns(before: State, after: State) -> Bool {
  after.all_touched(before, id => {
    now = after.releases.read(id, release => release.last_turn) else return true
    if after.is_published(id) and not before.is_published(id) {
      now is some(turn) and turn > before.revision
    } else {
      now == (before.releases.read(id, release => release.last_turn) else none)
    }
  })
}

fn publishes_all_files(before: State, after: State) -> Bool {
  after.all_touched(before, id => {
    not after.is_published(id)
      or after.releases.read(id, release => release.has_all_files()) == true
  })
}

// With these, a withdrawal always has a live release to start from, and brings back no draft.
fn check_replacements(before: State, after: State, edit tx: Tx) {
  tx.guard_rule(
    "a release is replaced only by a later one of its vendor's",
    replaces_by_successors(before, after),
  )
  tx.guard_rule(
    "a withdrawn release is neither replaced nor a replacement",
    unlinks_withdrawn(before, after),
  )
}

fn replaces_by_successors(before: State, after: State) -> Bool {
  after.replaced_by.all_changes(
    before.replaced_by,
    (id, _, now) => now.map(replacement => after.is_successor(replacement, id)) else true,
  )
}

// Both are published, both are one vendor's, and the replacement went live later.
fn State.is_successor(self, replacement: Text, id: Text) -> Bool {
  later_turn = @published_turn(replacement) else return false
  turn = @published_turn(id) else return false
  @vendor_of(replacement) == @vendor_of(id) and later_turn > turn
}

fn unlinks_withdrawn(before: State, after: State) -> Bool {
  after.all_touched(before, id => {
    not before.is_published(id)
      or before.published_turn(id) == after.published_turn(id)
      or (not after.replaced_by.has(id)
        and after.replaced_by.count_by(it => it.replacement, id) == 0)
  })
}

fn check_vendor_quotas(before: State, after: State, edit tx: Tx) {
  tx.guard_rule(
    "a vendor has at most 5,000 releases",
    within_release_quota(before, after),
    message: "You have too many releases. Delete some drafts.",
  )
  tx.guard_rule(
    "no change raises a vendor's total above 500,000 entries",
    within_entry_quota(before, after),
    message: "A vendor's releases may hold at most 500,000 claims and intended models in all.",
  )
}

fn within_release_quota(before: State, after: State) -> Bool {
  after.releases.all_new_values(
    before.releases,
    release => release.vendor_id,
    id => after.releases.count_by(it => it.vendor, id) <= 5_000,
  )
}

// A store may have been over this before there was a limit, so it only stops a total rising.
fn within_entry_quota(before: State, after: State) -> Bool {
  after.releases.all_changes(before.releases, (_, _, now) => {
    vendor = now?.vendor_id else return true
    after.entry_total(vendor) <= max(before.entry_total(vendor), 500_000)
  })
}

fn State.entry_total(self, vendor_id: Text) -> Size { @releases.sum_by(it => it.vendor, vendor_id) }
