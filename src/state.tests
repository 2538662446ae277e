// These tests break each rule in `State.rules` on purpose. The mutations never do, so nothing else
// would notice if a rule were weakened or removed.
import ../share/profile { Profile }

const aho = Player { profile: Profile { name: "Aho", best_position: :pitcher } }

table role_of(user_id: Str) -> Role {
  "boss"           => :manager
  "sari" or "timo" => :scout
  else             => :coach
}

// Returns whether the rules let `user_id` make this edit, starting from a list with one player.
fn is_allowed(user_id: Str, make_edit: fn(edit State)) -> Bool {
  var before = State {}
  before.players.insert("1", aho)
  var after = copy before
  var tx = saved_state.fake_tx(user_id, Moment.epoch(), role_of(user_id).rank())
  make_edit(edit after)
  saved_state.run_rules(before, after, edit tx)
  tx.broken_rule is none
}

test "only the manager sets someone else's name" {
  expect is_allowed(each("sari", "boss"), db => db.names.put("sari", "Sari"))
  expect not is_allowed("timo", db => db.names.put("sari", "Sari"))
}

test "only scouts and the manager change the list" {
  expect is_allowed(each("sari", "boss"), db => db.players.remove("1"))
  expect not is_allowed("kai", db => db.players.remove("1"))
}
