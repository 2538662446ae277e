// The saved lineup, which the manager chooses, and which keeps in step with the signed players.
import calls { Seen }
import server/backend { Tx, User }
import ../share/positions { Position }
import ./access
import ./history
import ./rows { Player }
import ./squad { Change, Spot, Squad }
import ./state { State }

pub type Choice = place(player_id: Text, position: Position) | best_positions

// `spots` is the field after `changes`, on which `gain` more players are at their best position.
pub data Proposal { spots: List<Spot>, changes: List<Change>, gain: Int }

// A refusal is a reply here, so that it replaces what an open question was showing.
pub type Preview = possible(Proposal) | refused(reason: Text)

data Refusal { reason: Text }

export query preview(user: User, db: State, choice: Choice) -> Preview {
  (before, after) = before_and_after(db, user, choice) catch Refusal(it) {
    return :refused(it.reason)
  }

  :possible(Proposal {
    spots: after.spots(),
    changes: before.changes_to(after),
    gain: after.count_at_best() - before.count_at_best(),
  })
}

export mutation choose(
  user: User,
  edit db: State,
  edit tx: Tx,
  choice: Choice,
  seen: Seen<List<Change>>,
) {
  (before, after) = before_and_after(db, user, choice) catch Refusal(it) {
    fail calls.invalid(it.reason)
  }

  changes = before.changes_to(after)
  seen.check_unchanged(changes)
  if changes.is_empty() { return }
  db.lineup = after.ids()
  for change in changes {
    history.record(edit db, edit tx, change.player.id, :placed(change.from, change.to))
  }
}

fn before_and_after(db: State, user: User, choice: Choice) -> (Squad, Squad) {
  before = access.squad_to_line_up(db, user)
  after = match choice {
    :place(id, position) => placed(before, id, access.player(db, user, id, :decide), position)
    :best_positions => before.at_best_positions()
  }

  (before, after)
}

fn placed(before: Squad, id: Str, player: Player, position: Position) -> Squad {
  (name, label) = (player.profile.name, position.label.lower_ascii())
  if player.standing is not :signed { fail Refusal { reason: "{name} isn't signed." } }
  if not player.profile.positions().has(position) {
    fail Refusal { reason: "{name} doesn't play {label}." }
  }

  before.with_player_at(id, position) catch less {
    most = less.filled.with_noun("position", "positions")
    fail Refusal {
      reason: "With {name} at {label}, only {most} could be filled, and {before.filled()} are now.",
    }
  }
}

// Replaces a player's row, and makes the changes on the field that follow from that.
pub fn put_player(edit db: State, user: User, id: Str, was: Player, now: Player) {
  if signed_positions(was) == signed_positions(now) {
    db.players.put(id, now)
    return
  }

  var before = access.current_squad(db, user)
  db.players.put(id, now)
  if was.standing is :signed {
    db.lineup = Squad(squad.signed(access.players(db, user))).mended(before.ids()).ids()
  } else {
    before.sign(id, now)
    db.lineup = before.ids()
  }
}

fn signed_positions(player: Player) -> List<Position>? {
  if player.standing is :signed { player.profile.positions() } else { none }
}
