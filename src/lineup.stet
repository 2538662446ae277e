// The manager's say in the lineup: the questions that they're asked, and the choices that they
// save.
import calls { Seen }
import server/backend { Tx, User }
import ../share/positions { Position }
import ../share/profile { Profile }
import ./access
import ./fielding { count_filled, Placing, signed_among }
import ./history
import ./places { are_all_changes, Change, placing_in, Spot }
import ./roster
import ./rows { Keeping, Player }
import ./squad { Squad }
import ./state { State }

pub type Choice = place(player_id: Text, position: Position) | best_positions

fn Choice.places(self, id: Str) -> Bool { self is :place(player_id, _) and player_id == id }

// `spots` is the field after `changes`, on which `gain` more players are at their best position.
pub data Proposal { spots: List<Spot>, changes: List<Change>, gain: Int }

// A refusal is a reply here, so that it replaces what an open question was showing.
pub type Preview = possible(Proposal) | refused(reason: Text)

data Refusal { reason: Text }

export query preview(user: User, db: State, choice: Choice) -> Preview {
  // The field that's drawn is today's, after just the changes that are listed.
  claim if succeeds and result is :possible(it) {
    are_all_changes(it.changes, shown_in(db, user), placing_in(it.spots))
  }

  (before, after) = before_and_after(db, user, choice) catch Refusal(it) {
    return :refused(it.reason)
  }

  :possible(Proposal {
    spots: after.spots(),
    changes: before.changes_to(after),
    gain: after.count_at_best() - before.count_at_best(),
  })
}

export mutation choose(
  user: User,
  edit db: State,
  edit tx: Tx,
  choice: Choice,
  seen: Seen<List<Change>>,
) {
  claim if succeeds {
    access.can_manage(user) and identical(db.players, old db.players)
  }

  claim if succeeds {
    are_all_changes(seen.value, shown_in(old db, user), shown_in(db, user))
  }

  claim if succeeds {
    count_filled(shown_in(db, user)) == count_filled(shown_in(old db, user))
  }

  // It moves no kept player, other than one whom the manager is placing.
  claim if succeeds {
    every it in (old db).kept {
      if it.holds_in(shown_in(old db, user)) and not choice.places(it.player_id) {
        it.holds_in(shown_in(db, user)) and db.kept.has(it)
      }
    }
  }

  // `State.rules` rests on this: if it saves anything, that's a lineup and its history.
  claim if succeeds {
    identical(db, old db)
      or (identical(db, State { ..old db, lineup: db.lineup, kept: db.kept, history: db.history })
        and only_adds_placings(old db, db, tx.user_id)
        and adds_history(old db, db)
        and every it: Keeping {
          db.kept.has(it) == ((old db).kept.has(it) and it.holds_in(db.lineup))
        })
  }

  (before, after) = before_and_after(db, user, choice) catch Refusal(it) {
    fail calls.invalid(it.reason)
  }

  changes = before.changes_to(after)
  seen.check_unchanged(changes)
  if changes.is_empty() { return }
  proof squad.has_full_lineup(before, signed_in(db))
  proof squad.has_full_lineup(after, signed_in(db))
  db.set_lineup(after.ids())
  prove every change in changes { db.players.has(change.player.id) }
  record_changes(edit db, edit tx, changes)
  prove shown_in(db, user) == after.placing()
}

fn record_changes(edit db: State, edit tx: Tx, changes: [Change]) {
  proved require every change in changes { db.players.has(change.player.id) }
  claim identical(db, State { ..old db, history: db.history }) and tx.user_id == old tx.user_id
  claim only_adds_placings(old db, db, tx.user_id)
  claim changes.is_empty() or adds_history(old db, db)

  for done, change in changes {
    invariant identical(db, State { ..old db, history: db.history })
    invariant only_adds_placings(old db, db, tx.user_id)
    invariant done == 0 or adds_history(old db, db)

    history.record(edit db, edit tx, change.player.id, :placed(change.from, change.to))
  }
}

// The history only gains placings, by this user and about listed players.
spec fn only_adds_placings(before: State, after: State, user_id: Str) -> Bool {
  every key: (Text, Text) {
    identical(after.history.row(key), before.history.row(key))
      or (before.history.row(key) is none
        and after.players.has(key.0)
        and after.history.row(key)?.user_id == user_id
        and after.history.row(key)?.deed is some(:placed(_, _)))
  }
}

spec fn adds_history(before: State, after: State) -> Bool {
  any key: (Text, Text) {
    before.history.row(key) is none and after.history.row(key) is not none
  }
}

fn before_and_after(db: State, user: User, choice: Choice) -> (Squad, Squad) {
  claim if succeeds {
    access.can_manage(user)
      and identical(result.0, access.current_squad(db, user))
      and identical(result.1.members, result.0.members)
      and result.1.filled() == result.0.filled()
  }

  claim if succeeds {
    every it in db.kept {
      if it.holds_in(result.0.placing()) and not choice.places(it.player_id) {
        it.holds_in(result.1.placing())
      }
    }
  }

  before = access.squad_to_line_up(db, user)
  after = match choice {
    :place(id, position) => placed(before, id, access.player(db, user, id, :decide), position)
    :best_positions => before.at_best_positions()
  }

  // The search only moves a kept player if there's no other way.
  in_the_way =
    before.changes_to(after).filter(it => it.ends_keeping and not choice.places(it.player.id))
  if not in_the_way.is_empty() {
    names = in_the_way.map(it => it.player.name).join(" and ")
    fail Refusal { reason: "A kept player is in the way: {names} would have to move." }
  }

  (before, after)
}

fn placed(before: Squad, id: Str, player: Player, position: Position) -> Squad {
  (name, label) = (player.profile.name, position.label.lower_ascii())
  if player.standing is not :signed { fail Refusal { reason: "{name} isn't signed." } }
  if not player.profile.positions().has(position) {
    fail Refusal { reason: "{name} doesn't play {label}." }
  }

  before.with_player_at(id, position) catch less {
    most = less.filled.with_noun("position", "positions")
    fail Refusal {
      reason: "With {name} at {label}, only {most} could be filled, and {before.filled()} are now.",
    }
  }
}

// The changes that the manager has to confirm before this player can be saved with this profile.
// There are none if the edit asks nothing.
export query warning(user: User, db: State, id: Text, profile: Profile) -> List<Change> {
  before = access.squad_to_line_up(db, user)
  roster.to_confirm(before, before.with_profile(id, profile.tidied())) else []
}

// `field.overview` claims to show this.
pub spec fn shown_in(db: State, user: User) -> Placing { access.current_squad(db, user).placing() }

pub spec fn signed_in(db: State) -> [(Text, Player)] { signed_among(db.players.entries()) }
