// The tests behind `State.rules`. Each compares the State before a change with the State after it.
// Those on conversations, offers and the history let rows go when their player is deleted.
part of state

fn is_manager(tx: Tx) -> Bool { tx.role >= Role.manager.rank() }
fn is_scout(tx: Tx) -> Bool { tx.role >= Role.scout.rank() }

// ## Accounts

fn gives_accounts_free_names(before: State, after: State) -> Bool {
  after.names.all_new_values(
    before.names,
    name => name_key(name),
    key => after.names.count_by(it => it.name, key) == 1,
  )
}

// A change to the sender's account can break this without touching a row, so it covers them all.
fn has_only_active_senders(after: State, tx: Tx) -> Bool {
  tx.members.list().items.filter(it => it.invited).all(invitee => {
    id = after.senders.get(invitee.id) else return true
    tx.members.get(id) is some(sender)
      and sender.role >= Role.manager.rank()
      and not sender.disabled
  })
}

// ## The list of players

fn gives_free_names(before: State, after: State) -> Bool {
  after.players.all_new_values(
    before.players,
    player => name_key(player.profile.name),
    key => after.players.count_by(it => it.name, key) == 1,
  )
}

// Taking on a prospect who has no scout counts, and so does entering one.
fn changes_own_players(before: State, after: State, tx: Tx) -> Bool {
  me = some(tx.user_id)
  after.players.all_changes(before.players, (_, was, now) => {
    was_free = was?.scout_id is none and was?.standing.is_open() != false
    is_scout(tx) and (was?.scout_id == me or (was_free and now?.scout_id == me))
  })
}

fn edits_no_signed_player(before: State, after: State) -> Bool {
  after.players.all_changes(before.players, (_, was, now) => {
    was?.standing != :signed or was?.profile == now?.profile
  })
}

// A change to an account can break this without touching a player, so it covers them all. It counts
// them in the index, without reading their rows.
fn has_only_active_scouts(after: State, tx: Tx) -> Bool {
  scouts = tx.members.list().items.filter(is_active_scout)
  looked_after = scouts.sum(scout => after.players.count_by(it => it.scout, scout.id))
  looked_after == after.players.all_by(it => it.scout).count()
}

pub fn is_active_scout(member: members.Member) -> Bool {
  member.role >= Role.scout.rank() and not member.disabled and not member.invited
}

pub fn can_be_scout(tx: Tx, scout_id: Text?) -> Bool {
  id = scout_id else return true
  tx.members.get(id) is some(member) and is_active_scout(member)
}

fn deletes_only_after_talks(before: State, after: State) -> Bool {
  after.players.all_changes(before.players, (_, was, now) => {
    now is not none or was?.standing == :refused or was?.standing == :dropped
  })
}

// ## Offers and decisions

// A new player starts as a prospect. The revision is covered too, since it's the order of signing.
fn changes_no_standing(before: State, after: State) -> Bool {
  after.players.all_changes(before.players, (_, was, now) => match (was, now) {
    (some(a), some(b)) =>
      a.standing == b.standing and a.offer_id == b.offer_id and a.revision == b.revision
    (none, some(b)) => b.standing is :prospect
    (_, none) => false
  })
}

fn only_adds_offers(before: State, after: State, tx: Tx) -> Bool {
  after.offers.all_changes(before.offers, (key, was, now) => {
    is_manager(tx) and (was is none or (now is none and not after.players.has(key.0)))
  })
}

// Otherwise a scout could turn the manager's offer or decision into one about another person.
fn renames_only_prospects(before: State, after: State) -> Bool {
  after.players.all_changes(before.players, (_, was, now) => {
    was is none or was?.standing == :prospect or was?.profile.name == now?.profile.name
  })
}

fn reorders_no_signing(before: State, after: State) -> Bool {
  after.players.all_changes(before.players, (_, was, now) => {
    was?.standing != :signed or now?.standing != :signed or was?.revision == now?.revision
  })
}

// The order of signing settles ties between lineups.
fn signs_last(before: State, after: State) -> Bool {
  after.players.all_changes(before.players, (_, was, now) => {
    player = now else return true
    if was?.standing == :signed or player.standing is not :signed { return true }
    before.players.all()
      .values()
      .all(it => it.standing is not :signed or it.revision < player.revision)
  })
}

// ## The lineup

// It's neither a signing, a release nor a change to a signed player's positions.
fn leaves_squad_alone(was: Player?, now: Player?) -> Bool {
  (was?.standing != :signed and now?.standing != :signed)
    or (was?.standing == now?.standing and was?.profile.positions() == now?.profile.positions())
}

// These two read whole tables, since a proof can't tell that `all_changes` will find a row. They
// only run when the lineup changes.
fn changes_squad(before: State, after: State) -> Bool {
  claim every id: Text {
    if after.players.row(id) is not none
        and not leaves_squad_alone(before.players.row(id), after.players.row(id)) {
      result
    }
  }

  after.players.all()
    .keys()
    .any(id => not leaves_squad_alone(before.players.get(id), after.players.get(id)))
}

fn records_a_choice(before: State, after: State) -> Bool {
  claim every key: (Text, Text) {
    if before.history.row(key) is none and after.history.row(key)?.deed is some(:placed(_, _)) {
      result
    }
  }

  after.history.all().keys().any(key => {
    not before.history.has(key) and after.history.get(key)?.deed is some(:placed(_, _))
  })
}

// Saving the lineup for the first time needn't move anybody.
fn saves_what_was_shown(before: State, after: State) -> Bool {
  after.lineup == squad.current(before.players.all().to_list(), before.lineup, before.kept).ids()
}

// Otherwise everyone would be placed afresh, as they are in data that has no lineup yet.
fn saves_full_lineup(before: State, after: State) -> Bool {
  is_same_squad =
    after.players.all_changes(before.players, (_, was, now) => leaves_squad_alone(was, now))
  if is_same_squad and after.lineup == before.lineup { return true }
  Squad(squad.signed(after.players.all().to_list())).lined_up(after.lineup) is not none
}

// ## Kept players

fn accounts_for_keepings(before: State, after: State) -> Bool {
  starts_are_recorded = after.kept.all(it => {
    before.kept.has(it) or records(before, after, it.player_id, :kept(it.position))
  })

  starts_are_recorded and before.kept.all(it => {
    after.kept.has(it)
      or not it.holds_in(after.lineup)
      or records(before, after, it.player_id, :stopped_keeping(it.position))
  })
}

fn records(before: State, after: State, player_id: Text, deed: Deed) -> Bool {
  claim every key: (Text, Text) {
    if key.0 == player_id
        and before.history.row(key) is none
        and after.history.row(key)?.deed == deed {
      result
    }
  }

  after.history.all().under(player_id).keys().any(key => {
    not before.history.has(key) and after.history.get(key)?.deed == deed
  })
}

// A proof starts from any data at all, so this lets through what was already out of place. A start
// doesn't, since nobody is kept in its `before`.
fn leaves_kept_in_place(before: State, after: State) -> Bool {
  after.kept.all(it => {
    it.holds_in(after.lineup) or (before.kept.has(it) and not it.holds_in(before.lineup))
  })
}

// ## Conversations and the history

fn changes_own_talks(before: State, after: State, tx: Tx) -> Bool {
  me = some(tx.user_id)
  own_conversations = after.conversations.all_changes(before.conversations, (key, _, now) => {
    before.players.get(key.0)?.scout_id == me or (now is none and not after.players.has(key.0))
  })

  own_interest = after.players.all_changes(before.players, (_, was, now) => {
    was is none or now is none or was?.interest == now?.interest or was?.scout_id == me
  })

  own_conversations and own_interest
}

fn changes_own_conversations(before: State, after: State, tx: Tx) -> Bool {
  after.conversations.all_changes(before.conversations, (key, was, now) => {
    if now is some(added) { return is_written_by(added, tx.user_id) }
    not after.players.has(key.0) or (was is some(removed) and is_written_by(removed, tx.user_id))
  })
}

// This is the rules' one look inside a private row. Its claim leaves no room for the words to
// count.
pub fn is_written_by(stored: Private<Conversation>, user_id: Str) -> Bool {
  claim every said: Conversation {
    if identical(stored, Private(stored.owner, said)) { result == (said.author_id == user_id) }
  }

  stored.read(private_rows.read_as(stored.owner))?.author_id == user_id
}

fn rewrites_no_conversation(before: State, after: State) -> Bool {
  after.conversations.all_changes(before.conversations, (_, was, now) => was is none or now is none)
}

fn only_adds_history(before: State, after: State, tx: Tx) -> Bool {
  after.history.all_changes(before.history, (key, was, now) => {
    event = now else return not after.players.has(key.0)
    was is none and event.user_id == tx.user_id
  })
}

// ## The rows under a player

fn leaves_no_orphans(before: State, after: State) -> Bool {
  State { players, conversations, offers, history, .. } = after
  rows_have_players = conversations.all_changes(
    before.conversations,
    (key, _, now) => now is none or players.has(key.0),
  )
    and offers.all_changes(before.offers, (key, _, now) => now is none or players.has(key.0))
    and history.all_changes(before.history, (key, _, now) => now is none or players.has(key.0))

  deletes_are_whole = players.all_changes(before.players, (id, _, now) => {
    now is not none
      or (conversations.count_under(id) == 0
        and offers.count_under(id) == 0
        and history.count_under(id) == 0)
  })

  rows_have_players and deletes_are_whole
}

fn files_rows_by_owner(before: State, after: State) -> Bool {
  State { conversations, offers, .. } = after
  conversations.all_changes(
    before.conversations,
    (key, _, now) => now is none or now?.owner == key.0,
  ) and offers.all_changes(before.offers, (key, _, now) => now is none or now?.owner == key.0)
}
