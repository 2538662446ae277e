// These tests break each rule in `State.rules` on purpose. The mutations never do, so nothing else
// would notice if a rule were weakened or removed.
import ../share/profile { Profile }
import ../share/standing { Standing }
import ../share/terms { Terms }

const aho = Player {
  profile: Profile { name: "Aho", best_position: :pitcher },
  scout_id: "sari",
  revision: "1",
}

fn offer_of(pay: Int) -> Private<Offer> {
  Private("1", Offer { made_at: Moment.epoch(), terms: Terms { pay } })
}

fn said(summary: Str) -> Private<Conversation> {
  Private("1", Conversation { author_id: "sari", at: Moment.epoch(), channel: :call, summary })
}

fn event_by(user_id: Str) -> Event { Event { at: Moment.epoch(), user_id, deed: :entered } }

table role_of(user_id: Str) -> Role {
  "boss"           => :manager
  "sari" or "timo" => :scout
  else             => :coach
}

// Returns whether the rules let `user_id` make this edit, starting from a list of one player.
fn is_allowed(user_id: Str, listed: Player = aho, make_edit: fn(edit State)) -> Bool {
  var before = State {}
  before.players.insert("1", listed)
  before.conversations.insert(("1", "old"), said("Wants a flat"))
  before.offers.insert(("1", "old"), offer_of(500))
  before.history.insert(("1", "old"), event_by("sari"))
  var after = copy before
  var tx = saved_state.fake_tx(user_id, Moment.epoch(), role_of(user_id).rank())
  make_edit(edit after)
  saved_state.run_rules(before, after, edit tx)
  tx.broken_rule is none
}

test "only the manager sets someone else's name" {
  expect is_allowed(each("sari", "boss"), db => db.names.put("sari", "Sari"))
  expect not is_allowed("timo", db => db.names.put("sari", "Sari"))
}

test "a scout changes only their own players" {
  given_up = Player { ..aho, scout_id: none }
  expect is_allowed(each("sari", "boss"), db => db.players.put("1", given_up))
  expect not is_allowed(each("timo", "kai"), db => db.players.put("1", given_up))

  renamed = Player { ..aho, profile: Profile { ..aho.profile, name: "Ahonen" } }
  expect is_allowed("sari", db => db.players.put("1", renamed))
  expect not is_allowed("timo", db => db.players.put("1", renamed))
}

test "a scout takes on only a prospect who has no scout" {
  standing = each(Standing.prospect, :signed, :refused, :dropped)
  free = Player { ..aho, standing, scout_id: none }
  var before = State {}
  before.players.insert("1", free)
  var after = copy before
  after.players.put("1", Player { ..free, scout_id: "timo" })
  tx = saved_state.fake_tx("timo", Moment.epoch(), Role.scout.rank())
  expect changes_own_players(before, after, tx) == (standing is :prospect)
}

test "only the manager edits a signed player, though their scout may still give them up" {
  signed = Player { ..aho, standing: :signed }
  profile = each(
    Profile { ..aho.profile, best_position: :catcher },
    Profile { ..aho.profile, other_positions: [:catcher] },
    Profile { ..aho.profile, name: "Ahonen" },
  )
  expect is_allowed("boss", listed: signed, db => db.players.put("1", Player { ..signed, profile }))
  expect not is_allowed("sari", listed: signed, db => db.players.put("1", Player {
    ..signed,
    profile,
  }))

  expect is_allowed("sari", listed: signed, db => db.players.put("1", Player {
    ..signed,
    scout_id: none,
  }))
}

test "only the manager changes which offer is out, or which was accepted" {
  listed = Player { ..aho, standing: each(:offered, :signed), offer_id: "old" }
  switched = Player { ..listed, offer_id: "older" }
  expect is_allowed("boss", listed: listed, db => db.players.put("1", switched))
  expect not is_allowed("sari", listed: listed, db => db.players.put("1", switched))
}

test "a player is only given to someone who is scouting" {
  expect not is_allowed("boss", db => db.players.put("1", Player { ..aho, scout_id: "nobody" }))
}

test "only the manager records offers, signings and refusals, or deletes a player" {
  changed = each(
    Player { ..aho, standing: :signed },
    Player { ..aho, standing: :refused },
    Player { ..aho, revision: "0" },
  )
  expect is_allowed("boss", db => db.players.put("1", changed))
  expect not is_allowed("sari", db => db.players.put("1", changed))
  expect not is_allowed("sari", db => db.players.remove("1"))
}

test "only a player's scout logs their conversations, or says how talks are going" {
  user_id = each("sari", "timo", "kai", "boss")
  is_theirs = user_id == "sari"
  expect is_allowed(user_id, db => db.conversations.put(("1", "2"), said("Hello"))) == is_theirs
  expect is_allowed(user_id, db => db.players.put("1", Player { ..aho, interest: :keen }))
    == is_theirs
}

test "a conversation is never rewritten, and only its player's scout deletes it" {
  user_id = each("sari", "timo", "kai", "boss")
  expect not is_allowed(user_id, db => db.conversations.put(("1", "old"), said("Wants a car")))
  expect is_allowed(user_id, db => db.conversations.remove(("1", "old"))) == (user_id == "sari")
}

test "only the manager makes an offer, and nobody rewrites one" {
  expect is_allowed("boss", db => db.offers.put(("1", "new"), offer_of(900)))
  expect not is_allowed("sari", db => db.offers.put(("1", "new"), offer_of(900)))
  expect not is_allowed("boss", db => db.offers.put(("1", "old"), offer_of(900)))
  expect not is_allowed("boss", db => db.offers.remove(("1", "old")))
}

test "the history names whoever acted, and is never rewritten" {
  expect is_allowed("boss", db => db.history.put(("1", "new"), event_by("boss")))
  expect not is_allowed("boss", db => db.history.put(("1", "new"), event_by("sari")))
  expect not is_allowed("boss", db => db.history.put(("1", "old"), event_by("boss")))
  expect not is_allowed("boss", db => db.history.remove(("1", "old")))
}

test "nothing is kept about a player who isn't listed" {
  expect not is_allowed("boss", db => db.offers.put(("2", "new"), offer_of(900)))
  expect not is_allowed("boss", db => db.history.put(("2", "new"), event_by("boss")))

  (removes_offers, removes_history) = (each(true, false), each(true, false))
  removes_talks = each(true, false)
  is_deleted = is_allowed("boss", db => {
    db.players.remove("1")
    if removes_talks { db.conversations.remove(("1", "old")) }
    if removes_offers { db.offers.remove(("1", "old")) }
    if removes_history { db.history.remove(("1", "old")) }
  })

  expect is_deleted == (removes_talks and removes_offers and removes_history)
}
