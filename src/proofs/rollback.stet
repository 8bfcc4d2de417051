// Proves that a withdrawal undoes a publication. Nothing calls this code.
part of state

// Every change keeps this true. No turn is in the future, and no replacement involves a draft.
pub spec fn State.is_valid(self) -> Bool {
  (every id: Text {
    if @is_published(id) { @turn_of(id) <= @revision }
  })
    and every id: Text {
      if @replaced_by.row(id) is some(replacement) {
        @is_published(id)
          and @is_published(replacement)
          and @turn_of(id) < @turn_of(replacement)
          and @releases.row(id)?.vendor_id == @releases.row(replacement)?.vendor_id
      }
    }
}

pub proof fn new_state_is_valid() { claim State {}.is_valid() }

spec fn State.contents_of(self, id: Text) -> Release? {
  Release { ..try @releases.row(id), last_turn: none }
}

// It leaves the store as it was, but for its revision and the release's last turn.
pub fn withdrawing_undoes_publishing(edit state: State, id: Str) {
  proved require state.is_valid()
  claim identical(state.models, old state.models)
  claim every other: Text {
    identical(state.contents_of(other), (old state).contents_of(other))
      and state.published_turn(other) == (old state).published_turn(other)
      and state.replaced_by.row(other) == (old state).replaced_by.row(other)
  }

  draft = state.releases.get(id) else return
  if state.is_published(id) or not state.can_replace(draft) { return }
  _ = state.publish(id, draft)
  state.withdraw(id)
}
