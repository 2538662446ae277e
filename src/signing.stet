// Proves that the position changes that are shown for a prospect are the ones that happen if they
// sign next. That compares two replies, so it's no one query's claim. Nothing calls this code.
import calls { Seen }
import server/backend { Tx, User }
import ./access
import ./decisions { Status }
import ./field { Overview }
import ./fielding { are_distinct, signed_among }
import ./rows { Player }
import ./squad { Fit, placing_in }
import ./state { State }

// Returns the field's screen as it was just before a signing, and as it is just after.
pub fn watch_signing(
  user: User,
  edit db: State,
  edit tx: Tx,
  seen: Seen<Status>,
) -> (Overview, Overview) {
  claim if succeeds and are_revisions_in_order(old db, db, seen.value.player_id) {
    goes_as_shown(seen.value.player_id, result.0, result.1)
      and benches_nobody(placing_in(result.0.spots), placing_in(result.1.spots))
  }

  before = copy db
  decisions.record(user, edit db, edit tx, seen, :sign)
  look_at_both(user, before, db, seen.value.player_id)
}

spec fn goes_as_shown(id: Str, shown: Overview, outcome: Overview) -> Bool {
  shown.players.first_where(it => it.id == id) is some(card)
    and card.fit.foresees(id, placing_in(shown.spots), placing_in(outcome.spots))
}

spec fn benches_nobody(before: [Text?], after: [Text?]) -> Bool {
  every id in before { id is none or after.has(id) }
}

// Revisions come from `tx.new_id`, so each sorts after the earlier ones. A proof doesn't know that,
// so `State.rules` checks it at each signing.
spec fn are_revisions_in_order(before: State, after: State, id: Str) -> Bool {
  signed = signed_among(before.players.entries())
  signed.all_distinct(it => it.1.revision)
    and after.players.row(id) is some(latest)
    and every it in signed { it.1.revision < latest.revision }
}

// ## The proof

spec fn has_signed(before: State, after: State, id: Str) -> Bool {
  after.players.differs_only_at(before.players, id)
    and before.players.row(id) is some(was)
    and after.players.row(id) is some(now)
    and was.standing.is_open()
    and now.standing is :signed
    and identical(was.profile, now.profile)
}

fn look_at_both(user: User, before: State, after: State, id: Text) -> (Overview, Overview) {
  proved require has_signed(before, after, id)
  claim if succeeds and are_revisions_in_order(before, after, id) {
    goes_as_shown(id, result.0, result.1)
      and benches_nobody(placing_in(result.0.spots), placing_in(result.1.spots))
  }

  (shown, outcome) = (field.overview(user, before), field.overview(user, after))

  // The rest works out the squads behind those replies, for the lemmas.
  (old_squad, new_squad) = (access.current_squad(before, user), access.current_squad(after, user))
  (old_list, new_list) = (access.players(before, user), access.players(after, user))
  at = old_list.find_where(it => it.0 == id) else return (shown, outcome)
  prove identical(before.players.row(id), some(old_list[at].1))
  prove new_list.size == old_list.size
  prove identical(new_list, old_list.with_item_at(at, new_list[at])) and new_list[at].0 == id
  prove identical(after.players.row(id), some(new_list[at].1))
  prove identical(placing_in(shown.spots), old_squad.placing())
  prove identical(placing_in(outcome.spots), new_squad.placing())

  fit = old_squad.fit(id, old_list[at].1)
  prove shown.players.first_where(it => it.id == id) is some(card) and identical(card.fit, fit)
  prove if are_revisions_in_order(before, after, id) {
    fit.foresees(id, old_squad.placing(), new_squad.placing())
      and benches_nobody(old_squad.placing(), new_squad.placing())
  } by {
    comes_last(old_list, new_list, at)
    squad.moves_as_shown(old_squad, new_squad, id, old_list[at].1, new_list[at].1)
    keeps_everyone(fit, id, old_squad.placing(), new_squad.placing())
  }

  (shown, outcome)
}

// Whoever gives up a position makes the next move.
proof fn keeps_everyone(fit: Fit, id: Str, before: [Text?], after: [Text?]) {
  require fit.foresees(id, before, after)
  claim benches_nobody(before, after)

  if fit is :needed(shown) {
    prove before[Int(shown.takes)] is none
      or (shown.moves.size > 0 and after[Int(shown.moves[0].to)] == before[Int(shown.takes)])
    prove every i, move in shown.moves {
      before[Int(move.to)] is none
        or (i + 1 < shown.moves.size and after[Int(shown.moves[i + 1].to)] == before[Int(move.to)])
    }
  }
}

// A signing goes to the end of the order, and leaves the rest of it alone.
proof fn comes_last(before: List<(Text, Player)>, after: List<(Text, Player)>, at: Int) {
  require 0 <= at < before.size, after.size == before.size
  require identical(after, before.with_item_at(at, after[at]))
  require before[at].1.standing is not :signed, after[at].1.standing is :signed
  require every it in signed_among(before) { it.1.revision < after[at].1.revision }
  require signed_among(before).all_distinct(it => it.1.revision)
  claim identical(squad.signed(after), squad.signed(before) + [after[at]])

  (left, right) = (signed_among(before[..at]), signed_among(before[at + 1..]))
  prove identical(signed_among(before), left + right)
  prove identical(signed_among(after), left + [after[at]] + right)
  prove is_permutation(squad.signed(after), squad.signed(before) + [after[at]])
  permutation_distinct(squad.signed(before), signed_among(before), it => it.1.revision)
  permutation_sorted(
    squad.signed(after),
    squad.signed(before) + [after[at]],
    (a, b) => a.1.revision < b.1.revision,
  )
}
