// These tests break each rule in `State.rules` on purpose. The routes never do, so nothing else
// would notice if a rule were weakened or removed.

// Returns the name of the rule that the edit breaks, if any.
fn broken_rule(before: State, user_id: Str, role: Int = 0, make_edit: fn(edit State)) -> Text? {
  var after = copy before, tx = saved_state.fake_tx(user_id, Moment.epoch(), role)
  make_edit(edit after)
  saved_state.run_rules(before, after, edit tx)
  tx.broken_rule.map(failure => "{failure.text()}")
}

test "only the owner changes the catalog" {
  hoop = Hoop { width_mm: 100, height_mm: 100 }
  expect broken_rule(State {}, "olga", owner_role, state => state.hoops.put("small", hoop)) is none
  expect broken_rule(State {}, "ann", 0, state => state.hoops.put("small", hoop))
    == "only the owner changes the catalog"
}
