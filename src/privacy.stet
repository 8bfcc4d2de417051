// Proves that asking for a release by its id tells an outsider nothing about a draft, even whether
// it exists. Nothing calls this code.
import error
import server/http { IfSignedIn, SignedIn }
import ./access
import ./release { Release }
import ./state { State }

// The lookups that the routes under /releases/:id begin with, each with who is asking, and that of
// the ids in a draft's `replaces`.
pub type Lookup =
  | release(SignedIn<Text>)
  | draft(SignedIn<Text>)
  | downloadable(IfSignedIn<Text>)
  | replaces(Release)

type Outcome = found(Release) | refused(error.Error)

fn look_up(state: State, lookup: Lookup, id: Str) -> Release {
  match lookup {
    :release(caller) => access.release(state, access.viewer_for(caller), id)
    :draft(caller) => access.draft(state, access.viewer_for(caller), id)
    :downloadable(visitor) => access.downloadable(state, visitor, id)
    :replaces(draft) => {
      access.check_replaces(state, draft)
      draft
    }
  }
}

fn outcome_of(state: State, lookup: Lookup, id: Str) -> Outcome {
  :found(look_up(state, lookup, id) catch refusal { return :refused(refusal) })
}

// This doesn't call `manages`, or a mistake there would change the rule along with the code.
fn is_hidden(row: Release?, is_withdrawn: Bool, lookup: Lookup) -> Bool {
  release = row else return true
  if release.last_turn is not none and not is_withdrawn { return false }
  match lookup {
    :release(caller) | :draft(caller) => is_outsider(caller.id, caller.role, release)
    :downloadable(visitor) =>
      visitor.caller.map(caller => is_outsider(caller.id, caller.role, release)) else true
    :replaces(_) => true
  }
}

fn is_outsider(id: Str, rank: Int, draft: Release) -> Bool {
  rank < 1 or (rank == 1 and id != draft.vendor_id)
}

// Adding, editing or removing someone else's draft changes no lookup's answer, nor its refusal.
pub fn hidden_draft_changes_no_lookup(
  edit state: State,
  lookup: Lookup,
  asked_id: Str,
  id: Str,
  other: Release?,
) -> ProofOnly<Bool> fails nothing {
  claim result

  is_withdrawn = state.withdrawn.has(id)
  if not (is_hidden(state.releases.get(id), is_withdrawn, lookup)
      and is_hidden(other, is_withdrawn, lookup)) {
    return proof_only(true)
  }

  before = outcome_of(state, lookup, asked_id)
  if other is some(draft) { state.put_draft(id, draft) } else { state.remove_draft(id) }
  after = outcome_of(state, lookup, asked_id)
  proof_only(identical(before, after))
}
