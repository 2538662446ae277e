// The manager records signings, refusals and the other changes to a player's standing.
import calls { Seen }
import server/backend { Tx, User }
import ../share/positions { Position }
import ../share/standing { Decision }
import ./access
import ./history
import ./impact { Impact }
import ./places { Change }
import ./roster
import ./rows { Player }
import ./state { State }

// All that a decision about a player rests on. If any of it has changed since the manager saw it,
// as when another signing has filled the gap, the decision is refused. `adds_a_position` says that
// the field is fuller with them than without, whether or not they've signed.
pub data Status {
  player_id: Text,
  revision: Text,
  name: Text,
  positions: List<Position>,
  adds_a_position: Bool,
  release_changes: List<Change>,
  kept_moved: List<Change>,
}

pub fn Status.new(id: Str, player: Player, impact: Impact) -> Status {
  Status {
    player_id: id,
    revision: player.revision,
    name: player.profile.name,
    positions: player.profile.positions(),
    adds_a_position: impact.before != impact.after,
    release_changes: impact.changes,
    kept_moved: impact.kept_moved,
  }
}

// Returns the player, if the user may decide about them and has seen them as they are now.
pub fn player_as_seen(db: State, user: User, seen: Seen<Status>) -> Player {
  id = seen.value.player_id
  player = access.player(db, user, id, :decide)
  (players, current) = access.players_and_squad(db, user)
  effect = Impact(players, current, id, player)
  seen.check_unchanged(Status(id, player, effect))
  player
}

export mutation record(
  user: User,
  edit db: State,
  edit tx: Tx,
  seen: Seen<Status>,
  decision: Decision,
) {
  id = seen.value.player_id
  player = player_as_seen(db, user, seen)
  if not decision.applies_to(player.standing) {
    fail calls.invalid(
      "“{decision.label}” doesn't apply to someone who is marked “{player.standing.label}”."
    )
  }

  standing = decision.outcome
  decided = Player {
    ..player,
    standing,
    offer_id: if standing is :signed { player.offer_id } else { none },
    follow_up: if standing.is_open() { player.follow_up } else { none },
    revision: tx.new_id(),
  }

  match decision {
    :sign => roster.sign(edit db, user, id, decided)
    :release => roster.release(edit db, user, id, decided)
    :refuse | :withdraw | :drop | :reopen => db.players.put(id, decided)
  }

  history.record(edit db, edit tx, id, :decided(decision))
}

// For a mistaken entry, or a player who asks to be forgotten.
export mutation delete(user: User, edit db: State, seen: Seen<Status>) {
  id = seen.value.player_id
  if not player_as_seen(db, user, seen).standing.is_over() {
    fail calls.invalid("Only a player who has refused or been dropped can be deleted.")
  }

  db.players.remove(id)
  _ = db.conversations.remove_range(:under(id))
  _ = db.offers.remove_range(:under(id))
  _ = db.history.remove_range(:under(id))
}
