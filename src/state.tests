// These tests break each rule in `State.rules` on purpose. The routes never do, so nothing else
// would notice if a rule were weakened or removed.
import ./access { Role }

fn is_allowed(before: State, user_id: Str, role: Role, make_edit: fn(edit State)) -> Bool {
  var after = copy before, tx = saved_state.fake_tx(user_id, Moment.epoch(), role.rank)
  make_edit(edit after)
  saved_state.run_rules(before, after, edit tx)
  tx.broken_rule is none
}

fn empty_model() -> Model { Model { systems: ["os-11"], devices: [] } }

test "only an engineer changes a model" {
  role = each(Role.all)
  allowed = is_allowed(State {}, "ann", role, state => state.models.put("aero", empty_model()))
  expect allowed == (role == :engineer)
}
