// The list of players, and entering them.
import calls
import server/backend { Tx, User }
import ../share/profile { Profile }
import ./access
import ./rows { Player }
import ./state { State }

pub data ListedPlayer { key id: Text, profile: Profile }

export query list(_user: User, db: State) -> List<ListedPlayer> {
  db.players.all().map(row => ListedPlayer { id: row.key(), profile: row.value().profile })
}

// Returns the new player's id.
export mutation add(user: User, edit db: State, edit tx: Tx, profile: Profile) -> Text {
  access.check_can_add(user)
  id = tx.new_id()
  check_name_is_free(db, id, profile.name)
  db.players.insert(id, Player { profile: profile.tidied() })
  id
}

// If a player could be entered twice, two scouts could be talking to them.
fn check_name_is_free(db: State, id: Str, name: Str) {
  (other_id, other) = db.player_named(name) else return
  if other_id == id { return }
  fail calls.invalid(
    "{other.profile.name} is already on the list. If this is someone else, add a middle name.",
    field: "name",
  )
}
