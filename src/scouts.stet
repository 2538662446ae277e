// Which scout each player's conversations belong to.
import calls { Seen }
import server/backend { Tx, User }
import ./access
import ./history
import ./state { database, State }

pub data Scout { key id: Text, name: Text }

// Those whom a player can be handed to.
export query list(_user: User) -> List<Scout> {
  active = database.members().list().items.filter(state.is_active_scout)
  active.map(member => Scout { id: member.id, name: database.state().name_of(member.id) })
}

export mutation take_on(user: User, edit db: State, edit tx: Tx, id: Text) {
  var player = access.player(db, user, id, :take_on)
  player.scout_id = tx.user_id
  db.players.put(id, player)
  history.record(edit db, edit tx, id, :took_on)
}

pub data Assignment { player_id: Text, scout_id: Text? }

// With no `scout_id`, this leaves the player for any scout to take on.
export mutation hand_over(
  user: User,
  edit db: State,
  edit tx: Tx,
  seen: Seen<Assignment>,
  scout_id: Text?,
) {
  id = seen.value.player_id
  var player = access.player(db, user, id, :hand_over)
  seen.check_unchanged(Assignment { player_id: id, scout_id: player.scout_id })
  if scout_id == player.scout_id { return }
  if not state.can_be_scout(tx, scout_id) {
    fail calls.invalid("That person isn't scouting for the club.", field: "scout_id")
  }

  player.scout_id = scout_id
  db.players.put(id, player)
  history.record(edit db, edit tx, id, if scout_id is some(to) { :handed_to(to) } else { :freed })
}

// For someone who has stopped scouting, so that their prospects aren't forgotten.
pub fn free_players_of(edit db: State, edit tx: Tx, scout_id: Str) {
  claim db.has_no_players_of(scout_id)

  theirs = db.players.all_with_key(it => it.scout, scout_id).keys()
  for done, id in theirs {
    // Any player who is still theirs is yet to come.
    invariant every other: Text {
      if db.players.row(other)?.scout_id == scout_id {
        any i in done..theirs.size { theirs[i] == other }
      }
    }

    // The history only gains rows about listed players.
    invariant every other: Text { db.players.has(other) == (old db).players.has(other) }
    invariant every key: (Text, Text) {
      db.players.has(key.0) or db.history.row(key) == (old db).history.row(key)
    }

    var player = db.players.get(id) else continue
    player.scout_id = none
    db.players.put(id, player)
    history.record(edit db, edit tx, id, :freed)
  }
}
