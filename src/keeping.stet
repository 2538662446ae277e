// The manager keeps a player at their position, so that the app makes room around them.
import calls { Seen }
import server/backend { Tx, User }
import ./access
import ./fielding { signed_among }
import ./history
import ./lineup { shown_in }
import ./rows { Keeping }
import ./squad { Squad }
import ./state { State }

// `seen` has a player on the field, and the position where the manager saw them.
// allow(mass-assignment): The manager chooses both fields, and squad_as_seen checks them.
export mutation start(user: User, edit db: State, edit tx: Tx, seen: Seen<Keeping>) {
  claim if succeeds { moves_nobody(old db, db, user, seen.value) }
  claim if succeeds {
    every it: Keeping {
      if it.holds_in(shown_in(db, user)) {
        db.kept.has(it) == ((old db).kept.has(it) or it == seen.value)
      }
    }
  }

  keeping = seen.value
  current = squad_as_seen(db, user, keeping)
  if db.kept.has(keeping) { return }
  proof squad.has_full_lineup(current, signed_among(db.players.entries()))

  // Older data has no lineup saved, for the keeping to agree with.
  db.set_lineup(current.ids())
  db.kept.push(keeping)
  history.record(edit db, edit tx, keeping.player_id, :kept(keeping.position))
}

// allow(mass-assignment): It's only compared with those that are saved.
export mutation stop(user: User, edit db: State, edit tx: Tx, seen: Seen<Keeping>) {
  claim if succeeds { moves_nobody(old db, db, user, seen.value) }
  claim if succeeds {
    every it: Keeping {
      db.kept.has(it) == ((old db).kept.has(it) and it != seen.value)
    }
  }

  keeping = seen.value
  _ = squad_as_seen(db, user, keeping)
  if not db.kept.has(keeping) { return }
  db.kept.retain(it => it != keeping)
  history.record(edit db, edit tx, keeping.player_id, :stopped_keeping(keeping.position))
}

// It was the manager who asked, the player is where they saw them, and the field hasn't changed.
spec fn moves_nobody(before: State, after: State, user: User, seen: Keeping) -> Bool {
  access.can_manage(user)
    and shown_in(before, user)[Int(seen.position)] == seen.player_id
    and shown_in(after, user) == shown_in(before, user)
    and identical(after.players, before.players)
}

// Returns today's squad, if the user may choose its lineup and the player is where they saw them.
fn squad_as_seen(db: State, user: User, seen: Keeping) -> Squad {
  current = access.squad_to_line_up(db, user)
  player = access.player(db, user, seen.player_id, :decide)
  if current.ids()[Int(seen.position)] != seen.player_id {
    fail calls.invalid("{player.profile.name} isn't at {seen.position.label.lower_ascii()} now.")
  }

  current
}
