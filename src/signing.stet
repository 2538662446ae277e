// Proves that the position changes that are shown for a prospect are the ones that happen if they
// sign next. That compares two replies, so it's no one query's claim. Nothing calls this code.
import calls { Seen }
import server/backend { Tx, User }
import ./access
import ./decisions { Status }
import ./field { Overview }
import ./fielding { is_full_lineup, signed_among }
import ./places { Fit, placing_in }
import ./squad
import ./state { State }

// Returns the field's screen as it was just before a signing, and as it is just after.
pub fn watch_signing(
  user: User,
  edit db: State,
  edit tx: Tx,
  seen: Seen<Status>,
) -> (Overview, Overview) {
  claim if succeeds {
    goes_as_shown(seen.value.player_id, result.0, result.1)
      and benches_nobody(placing_in(result.0.spots), placing_in(result.1.spots))
  }

  before = copy db
  decisions.record(user, edit db, edit tx, seen, :sign)
  look_at_both(user, before, db, seen.value.player_id)
}

spec fn goes_as_shown(id: Str, shown: Overview, outcome: Overview) -> Bool {
  shown.players.first_where(it => it.id == id) is some(card)
    and card.fit.foresees(id, placing_in(shown.spots), placing_in(outcome.spots))
}

spec fn benches_nobody(before: [Text?], after: [Text?]) -> Bool {
  every id in before { id is none or after.has(id) }
}

// ## The proof

spec fn has_signed(user: User, before: State, after: State, id: Str) -> Bool {
  before.players.row(id) is some(was)
    and after.players.row(id) is some(now)
    and was.standing.is_open()
    and identical(was.profile, now.profile)
    and after.lineup == access.current_squad(before, user).placing_with(id, now)
    and is_full_lineup(signed_among(after.players.entries()), after.lineup)
}

fn look_at_both(user: User, before: State, after: State, id: Text) -> (Overview, Overview) {
  proved require has_signed(user, before, after, id)
  claim if succeeds {
    goes_as_shown(id, result.0, result.1)
      and benches_nobody(placing_in(result.0.spots), placing_in(result.1.spots))
  }

  (shown, outcome) = (field.overview(user, before), field.overview(user, after))

  // The rest works out the squad behind the first reply, for the lemmas.
  old_squad = access.current_squad(before, user)
  was = before.players.get(id) else return (shown, outcome)
  now = after.players.get(id) else return (shown, outcome)
  prove identical(placing_in(shown.spots), old_squad.placing())
  prove identical(placing_in(outcome.spots), old_squad.placing_with(id, now))
  prove not old_squad.members.any(it => it.0 == id)

  fit = old_squad.fit(id, was)
  prove shown.players.first_where(it => it.id == id) is some(card) and identical(card.fit, fit)
  proof squad.moves_as_shown(old_squad, id, was, now)
  proof everyone_stays_on(fit, id, old_squad.placing(), old_squad.placing_with(id, now))
  (shown, outcome)
}

// Whoever gives up a position makes the next move.
proof fn everyone_stays_on(fit: Fit, id: Str, before: [Text?], after: [Text?]) {
  require fit.foresees(id, before, after)
  claim benches_nobody(before, after)

  if fit is :needed(shown) {
    prove before[Int(shown.takes)] is none
      or (shown.moves.size > 0 and shown.moves[0].player.id == before[Int(shown.takes)])
    prove every i, move in shown.moves {
      if move.to is some(to) and before[Int(to)] is some(holder) {
        i + 1 < shown.moves.size and shown.moves[i + 1].player.id == holder
      }
    }

    prove every move in shown.moves { after.has(some(move.player.id)) }
  }
}
