// Who may do what. Handlers don't test the caller themselves.
import error
import server/http
import server/saved_state { Tx }
import server/store
import server/verbs
import ./paging
import ./release { Release }
import ./state { State }

// Each role may do all that the ones above it in this table may. A new member is `pending`.
pub table Role | rank: Int {
  pending      | 0
  vendor       | 1
  engineer     | 2
}

pub type Vendor = verbs.HasRole<Text, 1>
pub type Engineer = http.Staff<Text>

pub fn is_engineer(rank: Int) -> Bool {
  // The rules and the routes both call this, so only this claim would notice a mistake in it.
  claim result == (rank >= 2)

  rank >= Role.engineer.rank
}

// A route's first parameter has already turned others away, but the proofs of `State.rules` only
// know what a change tests for itself.
pub fn check_role(tx: Tx, least: Role) {
  if tx.role < least.rank { fail error.forbidden() }
}

// Who is asking. The fields are private, so that handlers can't test them.
pub check Viewer { id: Text, rank: Int }

pub fn viewer_for(caller: http.SignedIn<Text>) -> Viewer {
  Viewer { id: caller.id, rank: caller.role }
}

// Who a change is for, which a handler can't set.
pub fn writer_for(tx: Tx) -> Viewer { Viewer { id: tx.user_id, rank: tx.role } }

// A vendor works on their own releases, and an engineer on all of them.
pub fn Viewer.manages(self, release: Release) -> Bool {
  claim result == (@rank >= 2 or (@rank == 1 and release.vendor_id == @id))

  is_engineer(@rank) or (@rank >= Role.vendor.rank and release.vendor_id == @id)
}

// Another vendor's release gets 404, as if it didn't exist.
pub fn release(state: State, viewer: Viewer, id: Str) -> Release {
  claim if succeeds {
    viewer.rank >= 2 or (viewer.rank == 1 and result.vendor_id == viewer.id)
  }

  found = error.found(state.releases.get(id))
  if not viewer.manages(found) { fail error.not_found() }
  found
}

// The same, for what can't be done to a live or a replaced release.
pub fn draft(state: State, viewer: Viewer, id: Str) -> Release {
  claim if succeeds {
    viewer.rank >= 2 or (viewer.rank == 1 and result.vendor_id == viewer.id)
  }

  claim if succeeds { not state.is_published(id) }

  found = release(state, viewer, id)
  match state.status(id) {
    :draft => found
    :live => fail error.conflict("It is live. An engineer can withdraw it.", code: "live")
    :replaced =>
      fail error.conflict("It is replaced. An engineer can withdraw it.", code: "replaced")
  }
}

// There is one refusal for every reason, so that it tells nothing of another vendor's drafts.
pub fn check_replaces(state: State, draft: Release) {
  claim succeeds == state.can_replace(draft)

  if not state.can_replace(draft) {
    fail error.conflict(
      "A draft can only replace live releases of its own vendor.",
      code: "cannot_replace",
    )
  }
}

// Anyone may download a live release's files, and a replaced one's, so that a laptop can finish.
pub fn downloadable(state: State, visitor: http.IfSignedIn<Text>, id: Str) -> Release {
  claim if succeeds and not state.is_published(id) {
    visitor.caller is some(caller)
      and (caller.role >= 2 or (caller.role == 1 and result.vendor_id == caller.id))
  }

  found = error.found(state.releases.get(id))
  if state.is_published(id) { return found }
  caller = error.found(visitor.caller)
  release(state, Viewer { id: caller.id, rank: caller.role }, id)
}

// A page of the releases that the viewer manages, oldest first.
pub fn releases_page<T: Owned>(
  state: State,
  viewer: Viewer,
  wanted: paging.Wanted,
  show: fn(Text, Release) -> T?,
) -> store.Page<T> {
  claim every item in result.items {
    any id: Text {
      state.releases.row(id) is some(row)
        and (viewer.rank >= 2 or row.vendor_id == viewer.id)
        and identical(show(id, row), some(item))
    }
  }

  if is_engineer(viewer.rank) {
    return state.releases.all().page(wanted.from, wanted.limit, show)
  }

  state.releases.all_with_key(it => it.vendor, viewer.id).page(wanted.from, wanted.limit, show)
}
