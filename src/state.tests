// These tests break each rule in `State.rules` on purpose. The mutations never do, so nothing else
// would notice if a rule were weakened or removed.
import system
import ../share/positions { Position }
import ../share/profile { Profile }
import ../share/standing { Standing }
import ../share/talks { Summary }
import ../share/terms { Terms }

with Fs, Disk, FileInfo, FileControl = system.FakeDisk(), Env = system.FakeEnv()

// Four accounts, and Sari's prospect.
data Club { accounts: members.Members, aho: Player }

fn Club.new() -> Club {
  var tx = saved_state.fake_tx("", Moment.epoch())

  // An account can only scout once it has a password, and hashing one takes a store.
  with saved_state.Store = database.open_in("data", store_options) {
    password = members.hash_password("a-password", database)
    for name in ["boss", "sari", "timo", "kai"] {
      id = members.add_account(edit tx, name, password, database).id
      members.set_role(edit tx, id, role_of(name).rank(), members.allowed_by_app(), database)
    }
  }

  profile = Profile { name: "Aho", best_position: :pitcher }
  aho = Player { profile, scout_id: tx.members.by_name("sari")?.id, revision: "1" }
  Club { accounts: tx.members, aho }
}

fn Club.id_of(self, name: Str) -> Text { @accounts.by_name(name)?.id else panic("no such account") }

fn offer_of(pay: Int) -> Private<Offer> {
  Private("1", Offer { made_at: Moment.epoch(), terms: Terms { pay } })
}

fn Club.said(
  self,
  summary: Str,
  author_id: Text? = none,
  about: Str = "1",
) -> Private<Conversation> {
  author = author_id else @aho.scout_id else panic("Aho has a scout")
  Private(about, Conversation { author_id: author, at: Moment.epoch(), channel: :call, summary })
}

fn event_by(user_id: Str) -> Event { Event { at: Moment.epoch(), user_id, deed: :entered } }

table role_of(name: Str) -> Role {
  "boss"           => :manager
  "sari" or "timo" => :scout
  else             => :coach
}

// Returns whether the rules let `name` make this edit, starting from a list of one player, who is
// `listed` or else Aho.
fn Club.allows(self, name: Str, listed: Player? = none, make_edit: fn(edit State)) -> Bool {
  var before = State {}
  before.players.insert("1", listed else @aho)
  before.conversations.insert(("1", "old"), @said("Wants a flat"))
  before.offers.insert(("1", "old"), offer_of(500))
  before.history.insert(("1", "old"), event_by("someone"))
  @rule_against(name, before, make_edit) is none
}

// Returns the rule that `name` would break by making this edit.
fn Club.rule_against(self, name: Str, before: State, make_edit: fn(edit State)) -> Text? {
  var after = copy before
  var tx = saved_state.fake_tx(@id_of(name), Moment.epoch(), role_of(name).rank())
  tx.members = copy @accounts
  make_edit(edit after)
  saved_state.run_rules(before, after, edit tx)
  tx.broken_rule.map(rule => Text(rule.text()))
}

// A change to the signed players has to save a lineup too.
fn put_and_line_up(edit db: State, id: Str, player: Player) {
  was = db.players.get(id)
  db.players.put(id, player)
  if player.standing is not :signed { return }
  if was?.standing == :signed and was?.profile.positions() == player.profile.positions() { return }
  db.lineup = Squad(squad.signed(db.players.all().to_list())).ids()
}

test "only the manager sets someone else's name" {
  club = Club()
  expect club.allows(each("sari", "boss"), db => db.names.put(club.id_of("sari"), "Sari"))
  expect not club.allows("timo", db => db.names.put(club.id_of("sari"), "Sari"))
}

test "no account is given a name that another has" {
  club = Club()
  name = each("Timo", "SA\u{ad}RI")
  is_allowed = club.allows("boss", db => {
    db.names.put(club.id_of("sari"), "Sari")
    db.names.put(club.id_of("timo"), name)
  })

  expect is_allowed == (name == "Timo")
}

test "an invitation is saved under whoever sent it" {
  club = Club()
  name = each("boss", "sari")
  expect club.allows("boss", db => db.senders.put("new", club.id_of(name))) == (name == "boss")
}

test "a manager who has an invitation out can't stop being one" {
  club = Club()
  (id, allowed) = (club.id_of("boss"), members.allowed_by_app())
  var tx = saved_state.fake_tx("", Moment.epoch())
  tx.members = club.accounts
  var db = State {}
  db.senders.put(members.add_account(edit tx, "new", members.no_password(), database).id, id)
  expect has_only_active_senders(db, tx)

  match each(Leaving.demoted, :disabled, :removed) {
    :demoted => members.set_role(edit tx, id, Role.scout.rank(), allowed, database)
    :disabled => members.disable(edit tx, id, allowed, database)
    else => members.remove_account(edit tx, id, allowed, database)
  }

  saved_state.run_rules(db, db, edit tx)
  expect tx.broken_rule?.text() == "an invitation's sender is always a manager who can sign in"
}

test "no player is given a name that's taken" {
  club = Club()
  name = each("Berg", "A\u{ad}ho")
  entered = Player { ..club.aho, profile: Profile { ..club.aho.profile, name } }
  expect club.allows("sari", db => db.players.put("2", entered)) == (name == "Berg")
}

test "a player who is already listed twice can still be dropped" {
  club = Club()
  var before = State {}
  for id in ["1", "2"] { before.players.insert(id, club.aho) }
  var after = copy before
  after.players.put("2", Player { ..club.aho, standing: :dropped })
  expect gives_free_names(before, after)
}

test "a scout changes only their own players" {
  club = Club()
  given_up = Player { ..club.aho, scout_id: none }
  expect club.allows(each("sari", "boss"), db => db.players.put("1", given_up))
  expect not club.allows(each("timo", "kai"), db => db.players.put("1", given_up))

  renamed = Player { ..club.aho, profile: Profile { ..club.aho.profile, name: "Ahonen" } }
  expect club.allows("sari", db => db.players.put("1", renamed))
  expect not club.allows("timo", db => db.players.put("1", renamed))
}

test "a scout takes on only a prospect who has no scout" {
  club = Club()
  standing = each(Standing.prospect, :signed, :refused, :dropped)
  free = Player { ..club.aho, standing, scout_id: none }
  taken = Player { ..free, scout_id: club.id_of("timo") }
  expect club.allows("timo", listed: free, db => db.players.put("1", taken))
    == (standing is :prospect)
  expect not club.allows(
    "timo",
    listed: Player { ..club.aho, standing },
    db => db.players.put("1", taken),
  )
}

test "only the manager edits a signed player, though their scout may still give them up" {
  club = Club()
  signed = Player { ..club.aho, standing: :signed }
  profile = each(
    Profile { ..club.aho.profile, best_position: :catcher },
    Profile { ..club.aho.profile, other_positions: [:catcher] },
    Profile { ..club.aho.profile, name: "Ahonen" },
  )
  edited = Player { ..signed, profile }
  expect club.allows("boss", listed: signed, db => put_and_line_up(edit db, "1", edited))
  expect not club.allows("sari", listed: signed, db => put_and_line_up(edit db, "1", edited))
  expect not club.allows("sari", listed: signed, db => db.players.put("1", edited))

  expect club.allows("sari", listed: signed, db => db.players.put("1", Player {
    ..signed,
    scout_id: none,
  }))
}

test "only the manager changes whom an offer or a decision is about" {
  club = Club()
  (name, standing) = (each("boss", "sari"), each(Standing.all))
  listed = Player {
    ..club.aho,
    standing,
    offer_id: if standing is :offered { "old" } else { none },
  }

  renamed = Player { ..listed, profile: Profile { ..listed.profile, name: "Berg" } }
  expect club.allows(name, listed: listed, db => db.players.put("1", renamed))
    == (name == "boss" or standing is :prospect)
}

test "only the manager changes which offer is out, or which was accepted" {
  club = Club()
  listed = Player { ..club.aho, standing: each(:offered, :signed), offer_id: "old" }
  switched = Player { ..listed, offer_id: "older" }
  expect club.allows("boss", listed: listed, db => db.players.put("1", switched))
  expect not club.allows("sari", listed: listed, db => db.players.put("1", switched))
}

test "a player is only given to someone who is scouting" {
  club = Club()
  expect not club.allows("boss", db => db.players.put("1", Player {
    ..club.aho,
    scout_id: "nobody",
  }))

  name = each("boss", "timo", "kai")
  given = Player { ..club.aho, scout_id: club.id_of(name) }
  expect club.allows("boss", db => db.players.put("1", given)) == (name != "kai")
}

type Leaving = demoted | disabled | removed | password_cleared

test "an account that still has a player can't stop scouting" {
  club = Club()
  name = each("sari", "timo")
  (id, allowed) = (club.id_of(name), members.allowed_by_app())
  var tx = saved_state.fake_tx("", Moment.epoch())
  tx.members = club.accounts
  match each(Leaving.all) {
    :demoted => members.set_role(edit tx, id, Role.coach.rank(), allowed, database)
    :disabled => members.disable(edit tx, id, allowed, database)
    :removed => members.remove_account(edit tx, id, allowed, database)
    :password_cleared => members.set_password(edit tx, id, members.no_password(), allowed, database)
  }

  changed = Club { ..club, accounts: tx.members }
  expect changed.allows("boss", _ => {}) == (name == "timo")
  expect changed.allows("boss", db => db.players.put("1", Player { ..club.aho, scout_id: none }))
}

test "only the manager records offers, signings and refusals, or deletes a player" {
  club = Club()
  changed = each(
    Player { ..club.aho, standing: :signed },
    Player { ..club.aho, standing: :refused },
    Player { ..club.aho, revision: "0" },
  )
  expect club.allows("boss", db => put_and_line_up(edit db, "1", changed))
  expect not club.allows("sari", db => put_and_line_up(edit db, "1", changed))
  expect not club.allows("sari", db => db.players.put("1", changed))
  expect not club.allows("sari", db => db.players.remove("1"))
}

test "the order of signing never changes, and the latest signing comes last" {
  club = Club()
  first = Player { ..club.aho, standing: :signed, revision: "5" }
  revision = each("4", "5", "6")
  moved = Player { ..first, revision }
  expect club.allows("boss", listed: first, db => db.players.put("1", moved)) == (revision == "5")

  next = Player { ..moved, profile: Profile { ..first.profile, name: "Berg" } }
  expect club.allows("boss", listed: first, db => put_and_line_up(edit db, "2", next))
    == (revision == "6")
}

// Aho can pitch or catch.
fn Club.utility(self, standing: Standing) -> Player {
  Player { ..@aho, standing, profile: Profile { ..@aho.profile, other_positions: [:catcher] } }
}

fn lineup_of(ids: [Text?]) -> List<Text?> { List.filled_by(9, at => ids.get(at) else none) }

test "the lineup that's saved is playable, and as full as it can be" {
  club = Club()
  (lineup, is_right) = each<(List<Text?>, Bool)>(
    (lineup_of(["1"]), true),
    (lineup_of([none, "1"]), true),
    (lineup_of([none, none, "1"]), false),
    (lineup_of(["1", "1"]), false),
    (lineup_of(["1", "2"]), false),
    (lineup_of([]), false),
    (["1"], false),
    ([], false),
  )
  is_allowed = club.allows("boss", db => {
    db.players.put("1", club.utility(:signed))
    db.lineup = lineup
  })

  expect is_allowed == is_right
}

test "only the manager chooses the lineup, and the history has to say so" {
  club = Club()
  name = each("boss", "sari", "kai")
  deed: Deed = each(:placed(:pitcher, :catcher), :edited)
  is_allowed = club.allows(name, listed: club.utility(:signed), db => {
    db.lineup = lineup_of([none, "1"])
    db.history.put(("1", "new"), Event { ..event_by(club.id_of(name)), deed })
  })

  expect is_allowed == (name == "boss" and deed is not :edited)
}

test "with no choice, the lineup only changes along with the signed players" {
  club = Club()
  signed = club.utility(:signed)
  (edited, is_reason) = each(
    (signed, false),
    (Player { ..signed, profile: Profile { ..signed.profile, name: "Berg" } }, false),
    (Player { ..signed, profile: Profile { name: "Aho", best_position: :catcher } }, true),
  )
  is_allowed = club.allows("boss", listed: signed, db => {
    db.players.put("1", edited)
    db.lineup = lineup_of([none, "1"])
  })

  expect is_allowed == is_reason
}

const at_pitcher = Keeping { player_id: "1", position: :pitcher }

// This starts with Aho at pitcher, and the history gains `deed` about him.
fn Club.rule_against_deed(
  self,
  name: Str,
  is_kept: Bool,
  deed: Deed,
  make_edit: fn(edit State),
) -> Text? {
  var before = State { lineup: lineup_of(["1"]), kept: if is_kept { [at_pitcher] } else { [] } }
  before.players.insert("1", @utility(:signed))
  @rule_against(name, before, db => {
    make_edit(edit db)
    db.history.put(("1", "new"), Event { ..event_by(@id_of(name)), deed })
  })
}

test "only the manager keeps a player or stops keeping them, and the history has to say so" {
  club = Club()
  name = each("boss", "sari", "kai")
  deed: Deed = each(:kept(:pitcher), :kept(:catcher), :stopped_keeping(:pitcher), :edited)
  against_start = club.rule_against_deed(name, false, deed, db => db.kept.push(at_pitcher))
  expect (against_start is none) == (name == "boss" and deed == :kept(:pitcher))
  against_stop = club.rule_against_deed(name, true, deed, db => db.kept.clear())
  expect (against_stop is none) == (name == "boss" and deed == :stopped_keeping(:pitcher))
}

test "a kept player is at the position where they were kept, until they leave it" {
  club = Club()
  (in_place, moved) = (
    "a kept player is on the field, at the position where they were kept",
    Deed.placed(:pitcher, :catcher),
  )
  (at_catcher, catching) = (Keeping { ..at_pitcher, position: :catcher }, lineup_of([none, "1"]))
  expect club.rule_against_deed("boss", false, :kept(:catcher), db => db.kept.push(at_catcher))
    == in_place
  expect club.rule_against_deed("boss", true, moved, db => { db.lineup = catching }) == in_place
  expect club.rule_against_deed("boss", true, moved, db => db.set_lineup(catching)) is none
  expect club.rule_against_deed("boss", true, moved, db => {
    (db.lineup, db.kept) = (catching, [at_catcher])
  }) is not none
}

test "keeping a player is no reason to move them, though it may save the lineup that was shown" {
  club = Club()
  position = each(Position.pitcher, :catcher)
  is_allowed = club.allows("boss", listed: club.utility(:signed), db => {
    db.lineup = lineup_of(if position is :pitcher { ["1"] } else { [none, "1"] })
    db.kept.push(Keeping { player_id: "1", position })
    db.history.put(("1", "new"), Event { ..event_by(club.id_of("boss")), deed: :kept(position) })
  })

  expect is_allowed == (position is :pitcher)
}

test "only a player who has refused or been dropped is deleted, and only by the manager" {
  club = Club()
  (name, standing) = (each("boss", "sari"), each(Standing.prospect, :signed, :refused, :dropped))
  is_deleted = club.allows(name, listed: Player { ..club.aho, standing }, db => {
    db.players.remove("1")
    db.conversations.remove(("1", "old"))
    db.offers.remove(("1", "old"))
    db.history.remove(("1", "old"))
  })

  expect is_deleted == (name == "boss" and standing is :refused | :dropped)
}

test "only a player's scout logs their conversations, or says how talks are going" {
  club = Club()
  name = each("sari", "timo", "kai", "boss")
  is_theirs = name == "sari"
  expect club.allows(
    name,
    db => db.conversations.put(("1", "2"), club.said("Hello", author_id: club.id_of(name))),
  ) == is_theirs
  expect club.allows(name, db => db.players.put("1", Player { ..club.aho, interest: :keen }))
    == is_theirs
}

test "a conversation is never rewritten, and only its player's scout deletes it" {
  club = Club()
  name = each("sari", "timo", "kai", "boss")
  expect not club.allows(name, db => db.conversations.put(("1", "old"), club.said("Wants a car")))
  expect club.allows(name, db => db.conversations.remove(("1", "old"))) == (name == "sari")
}

test "only its author logs a conversation, or deletes it while its player is listed" {
  club = Club()
  name = each("sari", "timo", "boss")
  theirs = Player { ..club.aho, scout_id: club.id_of(name) }
  expect club.allows(name, listed: theirs, db => db.conversations.remove(("1", "old")))
    == (name == "sari")
  expect club.allows(
    name,
    listed: theirs,
    db => db.conversations.put(("1", "new"), club.said("Hello")),
  ) == (name == "sari")
}

test "only the manager makes an offer, and nobody rewrites one" {
  club = Club()
  expect club.allows("boss", db => db.offers.put(("1", "new"), offer_of(900)))
  expect not club.allows("sari", db => db.offers.put(("1", "new"), offer_of(900)))
  expect not club.allows("boss", db => db.offers.put(("1", "old"), offer_of(900)))
  expect not club.allows("boss", db => db.offers.remove(("1", "old")))
}

test "the history names whoever acted, and is never rewritten" {
  club = Club()
  expect club.allows("boss", db => db.history.put(("1", "new"), event_by(club.id_of("boss"))))
  expect not club.allows("boss", db => db.history.put(("1", "new"), event_by(club.id_of("sari"))))
  expect not club.allows("boss", db => db.history.put(("1", "old"), event_by(club.id_of("boss"))))
  expect not club.allows("boss", db => db.history.remove(("1", "old")))
}

test "nothing is kept about a player who isn't listed" {
  club = Club()
  expect not club.allows("boss", db => db.offers.put(("2", "new"), offer_of(900)))
  expect not club.allows("boss", db => db.history.put(("2", "new"), event_by(club.id_of("boss"))))

  (removes_offers, removes_history) = (each(true, false), each(true, false))
  removes_talks = each(true, false)
  is_deleted = club.allows("boss", listed: Player { ..club.aho, standing: :dropped }, db => {
    db.players.remove("1")
    if removes_talks { db.conversations.remove(("1", "old")) }
    if removes_offers { db.offers.remove(("1", "old")) }
    if removes_history { db.history.remove(("1", "old")) }
  })

  expect is_deleted == (removes_talks and removes_offers and removes_history)
}

test "a private row belongs to the player that it's under" {
  club = Club()
  berg = Player { ..club.aho, profile: Profile { ..club.aho.profile, name: "Berg" } }
  under = each("1", "2")
  is_offered = club.allows("boss", db => {
    db.players.put("2", berg)
    db.offers.put((under, "new"), offer_of(900))
  })

  expect is_offered == (under == "1")
  expect not club.allows(
    "sari",
    db => db.conversations.put(("1", "new"), club.said("Hello", about: "2")),
  )
}

test "putting back a conversation just as it was is no change, so it breaks no rule" {
  club = Club()
  name = each("boss", "sari", "timo", "kai")
  expect club.allows(name, db => db.conversations.put(("1", "old"), club.said("Wants a flat")))
}

// The claims in main.stet stop a rule from reading these. This would also notice one that used
// `==`.
test "the rules' verdict doesn't depend on an offer's terms or a conversation's words" (
  pay: u16,
  words: Summary,
) {
  club = Club()
  for name in ["boss", "sari", "timo", "kai"] {
    for key in [(Text("1"), Text("new")), ("1", "old")] {
      expect club.allows(name, db => db.offers.put(key, offer_of(Int(pay) + 1_000)))
        == (name == "boss" and key.1 == "new")
      expect club.allows(name, db => db.conversations.put(key, club.said(words)))
        == (if key.1 == "new" { name == "sari" } else { words == "Wants a flat" })
    }
  }
}
