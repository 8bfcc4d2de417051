// The routes that preview a draft, put it live and withdraw it.
import codec
import error
import format { Flat }
import json { Json }
import sha256
import server/http { Request, Response }
import server/verbs { Verbs }
import ./access { Engineer, Vendor, Viewer }
import ./added_splits
import ./hardware { Fleet }
import ./narrowing { Suggestion }
import ./preview { Effects }
import ./promises
import ./release { Manifest, Release }
import ./releases { ReleaseReply }
import ./rivals
import ./state { database, State }
import ./takeovers { Takeover, Trial }

pub fn add_routes(edit router: http.Router<Text>) {
  // These two look at every device of every model. `cpu` is for handing over the largest reply.
  router.with(http.Options { time_limit: 5m, cpu: 10s, memory: 4 << 30 }, group => {
    group.read("GET /releases/:id/preview", show_preview)
    group.write("POST /releases/:id/publish", publish)
  })

  router.write("POST /releases/:id/withdraw", withdraw)
}

// All that a preview shows. `fingerprint` is a hash of the draft and its effects, and an engineer
// publishes by quoting it.
data PreviewReply {
  fingerprint: Text,
  draft: ReleaseReply,
  suggestion: Suggestion?,
  outranked_by: List<Text>,
  effects: Flat<Effects>,
}

PreviewReply is Json { writes_null = true }

// The reply is encoded inside the read, since a large one would otherwise hold up its core.
fn show_preview(vendor: Vendor, request: Request, id: Str) -> Response {
  database.read(request, state => {
    draft = access.draft(state, access.viewer_for(vendor.caller), id)
    access.check_replaces(state, draft)
    http.json_of(200, preview_of(state, id, draft))
  })
}

fn preview_of(state: State, id: Str, draft: Release) -> PreviewReply {
  proved require not state.is_published(id)
  spec tried = try_out(state, id, draft)

  // It shows this draft and its exact effects, and the fingerprint is of just what it shows.
  claim identical(result.draft, releases.reply(state, id, draft))
  claim identical(result.effects.value, tried.effects)
  claim result.fingerprint == fingerprint(draft.last_turn, result.draft, result.effects.value)

  // It has a suggestion only if a change is unintended, and then only replacing can rule one out.
  spec has_unintended = not tried.effects.unintended_models.is_empty()
  claim match result.suggestion {
    some(suggestion) => has_unintended
      and promises.are_kept(
        id,
        suggestion.manifest,
        draft.manifest,
        tried.trial,
        state.fleet(),
        tried.found,
      )
    none => not has_unintended or draft.manifest.replaces.size > 0
  }

  TrialResult { trial, fleet, found, effects } = try_out(state, id, draft)

  // The preview and the suggestion each work out for themselves whether every change is intended.
  proof preview.warns_of_unintended(effects, trial, fleet, found, draft.manifest.intended())
  shown = releases.reply(state, id, draft)
  PreviewReply {
    fingerprint: fingerprint(draft.last_turn, shown, effects),
    draft: shown,
    suggestion: narrowing.suggest(id, draft.manifest, trial, fleet, found),
    outranked_by: rivals.find(trial, fleet, draft.manifest.intended()),
    effects: Flat(effects),
  }
}

// A draft's effects, with what they were worked out from, which the search for a suggestion uses
// too.
pub data TrialResult { trial: Trial, fleet: Fleet, found: List<Takeover>, effects: Effects }

// It is worked out from all the models and the live claims on them, and its effects are exact.
spec fn TrialResult.is_of(self, state: State, id: Str, manifest: Manifest) -> Bool {
  state.has_live_offers(@trial.live(), @fleet)
    and manifest.has_offers(id, @trial.upload(), _ => true)
    and @trial.replaces(manifest.replaces)
    and @trial.replaces_any() == (manifest.replaces.size > 0)
    and state.has_fleet(@fleet)
    and takeovers.are_exact(@found, @trial, @fleet.models)
    and preview.lists_changes(@effects.changes, @trial, @fleet, @found)
    and @effects.flags_models(manifest.intended())
    and added_splits.are_exact(@effects.split_sets, @trial, @fleet)
}

pub fn try_out(state: State, id: Str, draft: Release) -> TrialResult {
  proved require not state.is_published(id)
  claim result.is_of(state, id, draft.manifest)

  fleet = state.fleet()
  live = state.live_offers(fleet, draft.manifest.replaces)
  trial = Trial(live, draft.manifest.offers(id), draft.manifest.replaces)
  found = takeovers.find(trial, fleet.models)
  effects = preview.build(trial, fleet, draft.manifest.intended(), found)
  TrialResult { trial, fleet, found, effects }
}

// Going live gives a release a new turn, so no earlier fingerprint fits it after a withdrawal.
fn fingerprint(last_turn: Int?, draft: ReleaseReply, effects: Effects) -> Text {
  // It covers the whole of each, since an engineer would accept unseen whatever it left out.
  claim result == codec.hex(
    sha256.sha256_of(
      json.encode(last_turn).bytes + json.encode(draft).bytes + json.encode(effects).bytes
    )
  )

  var hash = sha256.Sha256()
  hash.add(json.encode(last_turn))
  hash.add(json.encode(draft))
  hash.add(json.encode(effects))
  codec.hex(hash.digest())
}

data Approval is Json {
  fingerprint: Text,
  accept_unintended: Bool = false,
  accept_split_sets: Bool = false,
  accept_no_driver: Bool = false,
}

// What an approval has to quote and accept, and the revision and the draft that this holds for.
data ApprovalTerms {
  revision: Int,
  draft: Release,
  fingerprint: Text,
  has_unintended: Bool,
  has_split_sets: Bool,
  leaves_no_driver: Bool,
}

fn terms_for(state: State, id: Str) -> ApprovalTerms? {
  claim (result is none) == (state.releases.row(id) is none or state.is_published(id))
  claim if result is some(terms) {
    effects = try_out(state, id, terms.draft).effects
    terms.revision == state.revision
      and identical(state.releases.row(id), some(terms.draft))
      and terms.fingerprint
        == fingerprint(terms.draft.last_turn, releases.reply(state, id, terms.draft), effects)
      and terms.has_unintended == (effects.unintended_models.size > 0)
      and terms.has_split_sets == (effects.split_sets.size > 0)
      and terms.leaves_no_driver == any change in effects.changes { change.to is none }
  }

  draft = try state.releases.get(id)
  if state.is_published(id) { return none }
  effects = try_out(state, id, draft).effects
  ApprovalTerms {
    revision: state.revision,
    draft,
    fingerprint: fingerprint(draft.last_turn, releases.reply(state, id, draft), effects),
    has_unintended: not effects.unintended_models.is_empty(),
    has_split_sets: not effects.split_sets.is_empty(),
    leaves_no_driver: effects.changes.any(change => change.to is none),
  }
}

// The preview may take seconds, so it is worked out before the change, which would hold up other
// writers. The change then checks that nothing it was worked out from has moved.
fn publish(caller: Engineer, request: Request, id: Str, approval: Approval) -> Response {
  claim before publish_approved(_, _, published, sent, terms) {
    published == id
      and sent == approval
      and any terms_for(_, asked) returned found { asked == id and identical(found, terms) }
  }

  terms = database.read(request, state => terms_for(state, id))
  database.write(request, caller, (state, tx) => {
    access.check_role(tx, :engineer)
    live = publish_approved(edit state, access.writer_for(tx), id, approval, terms)
    http.json_of(200, releases.reply(state, id, live))
  })
}

fn publish_approved(
  edit state: State,
  viewer: Viewer,
  id: Str,
  approval: Approval,
  terms: ApprovalTerms?,
) -> Release {
  // It publishes the stored draft just when the approval is good for that, at this revision.
  claim succeeds
    == (old state.releases.row(id) is some(draft)
      and viewer.manages(draft)
      and (old state).status(id) is :draft
      and (old state).can_replace(draft)
      and is_good(approval, terms, draft, old state.revision))
  claim before State.publish(now, published, draft) {
    published == id
      and identical(now.releases.row(id), some(draft))
      and now.can_replace(draft)
      and is_good(approval, terms, draft, now.revision)
  }

  claim if succeeds { state.is_live(id) }

  draft = access.draft(state, viewer, id)
  access.check_replaces(state, draft)
  check_approval(approval, terms, draft, state.revision)
  state.publish(id, draft)
}

spec fn is_good(approval: Approval, terms: ApprovalTerms?, draft: Release, revision: Int) -> Bool {
  draft.has_all_files()
    and terms is some(seen)
    and seen.revision == revision
    and seen.draft == draft
    and seen.fingerprint == approval.fingerprint
    and (approval.accept_unintended or not seen.has_unintended)
    and (approval.accept_split_sets or not seen.has_split_sets)
    and (approval.accept_no_driver or not seen.leaves_no_driver)
}

fn check_approval(approval: Approval, terms: ApprovalTerms?, draft: Release, revision: Int) {
  claim succeeds == is_good(approval, terms, draft, revision)

  if not draft.has_all_files() {
    fail error.conflict("A package has no file yet.", code: "missing_file")
  }

  stale = error.conflict("Something has changed. Look at the preview again.", code: "stale_preview")
  seen = terms else fail stale
  if seen.revision != revision or seen.draft != draft or seen.fingerprint != approval.fingerprint {
    fail stale
  }

  if seen.has_unintended and not approval.accept_unintended {
    fail error.conflict(
      "It would take over models that it isn't meant for.",
      code: "unintended_changes",
    )
  }

  if seen.has_split_sets and not approval.accept_split_sets {
    fail error.conflict("It would split a matched set.", code: "split_sets")
  }

  if seen.leaves_no_driver and not approval.accept_no_driver {
    fail error.conflict("It would leave a device with no driver.", code: "no_driver")
  }
}

// The release becomes a draft again. If it was live, what it had replaced comes back, and its
// devices go to their next best packages. It has to work on a full server, so it never copies the
// release.
fn withdraw(caller: Engineer, request: Request, id: Str) -> Response {
  database.write(request, caller, (state, tx) => {
    access.check_role(tx, :engineer)
    if not state.releases.has(id) { fail error.not_found() }
    if not state.is_published(id) { fail error.conflict("It isn't live.", code: "not_live") }
    tx.allow_when_full()
    state.withdraw(id)
    error.found(
      state.releases.read(id, draft => http.json_of(200, releases.reply(state, id, draft)))
    )
  })
}
