// Keeps the saved lineup in step with the signed players.
import server/backend { User }
import ../share/positions { Position }
import ./access
import ./rows { Player }
import ./squad { Squad }
import ./state { State }

// Replaces a player's row, and makes the changes on the field that follow from that.
pub fn put_player(edit db: State, user: User, id: Str, was: Player, now: Player) {
  if signed_positions(was) == signed_positions(now) {
    db.players.put(id, now)
    return
  }

  var before = access.current_squad(db, user)
  db.players.put(id, now)
  if was.standing is :signed {
    db.lineup = Squad(squad.signed(access.players(db, user))).mended(before.ids()).ids()
  } else {
    before.sign(id, now)
    db.lineup = before.ids()
  }
}

fn signed_positions(player: Player) -> List<Position>? {
  if player.standing is :signed { player.profile.positions() } else { none }
}
