// The manager keeps a player at their position, so that the app makes room around them.
import calls { Seen }
import server/backend { Tx, User }
import ../share/positions { Position }
import ./access
import ./history
import ./rows { Keeping }
import ./squad { Squad }
import ./state { State }

// A player on the field, and the position where the manager saw them.
pub data Post { player_id: Text, position: Position }

export mutation start(user: User, edit db: State, edit tx: Tx, seen: Seen<Post>) {
  current = squad_as_seen(db, user, seen.value)
  keeping = Keeping { player_id: seen.value.player_id, position: seen.value.position }
  if db.kept.has(keeping) { return }

  // Older data has no lineup saved, for the keeping to agree with.
  db.lineup = current.ids()
  db.kept.push(keeping)
  history.record(edit db, edit tx, keeping.player_id, :kept(keeping.position))
}

export mutation stop(user: User, edit db: State, edit tx: Tx, seen: Seen<Post>) {
  _ = squad_as_seen(db, user, seen.value)
  keeping = Keeping { player_id: seen.value.player_id, position: seen.value.position }
  if not db.kept.has(keeping) { return }
  db.kept.retain(it => it != keeping)
  history.record(edit db, edit tx, keeping.player_id, :stopped_keeping(keeping.position))
}

// Returns today's squad, if the user may choose its lineup and the player is where they saw them.
fn squad_as_seen(db: State, user: User, post: Post) -> Squad {
  current = access.squad_to_line_up(db, user)
  player = access.player(db, user, post.player_id, :decide)
  if current.ids()[Int(post.position)] != post.player_id {
    fail calls.invalid("{player.profile.name} isn't at {post.position.label.lower_ascii()} now.")
  }

  current
}
