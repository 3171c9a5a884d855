// These tests break each rule in `State.rules` on purpose. The mutations never do, so nothing else
// would notice if a rule were weakened or removed.

test "nobody can set someone else's name" {
  user_id = each("ann", "bo")
  var after = State {}, tx = saved_state.fake_tx(user_id, Moment.epoch(), 0)
  after.names.put("ann", "Ann")
  saved_state.run_rules(State {}, after, edit tx)
  expect (tx.broken_rule is none) == (user_id == "ann")
}
