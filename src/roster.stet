// Saves a signing, a release or an edit, together with the lineup that follows from it. What the
// manager was shown beforehand comes from the same place: `Squad.without` for a release, and
// `Squad.with_profile` for an edit. For a signing, signing.stet proves that the two agree.
import calls
import server/backend { User }
import ../share/profile { Profile }
import ../share/refusals
import ./access
import ./fielding { is_full_lineup }
import ./lineup { shown_in, signed_in }
import ./places { are_all_changes, Change }
import ./rows { Keeping, Player }
import ./squad { Squad }
import ./state { State }

// `signed` is the row of a prospect who has just signed.
pub fn sign(edit db: State, user: User, id: Str, signed: Player) {
  proved require db.players.row(id) is some(was) and was.standing is not :signed
  proved require signed.standing is :signed
  claim saves_in_step(old db, db, id, signed)
  claim db.lineup == access.current_squad(old db, user).placing_with(id, signed)

  var after = access.current_squad(db, user)
  after.sign(id, signed)
  save(edit db, id, signed, after)
}

// `released` is the row of a player who has just left the squad.
pub fn release(edit db: State, user: User, id: Str, released: Player) {
  proved require db.players.has(id) and released.standing is not :signed
  claim saves_in_step(old db, db, id, released)

  after = access.current_squad(db, user).without(id)
  save(edit db, id, released, after)
}

// Whether the manager was asked about an edit, and if so, the changes that they said yes to.
pub type Consent = not_asked | confirmed(List<Change>)

pub fn set_profile(edit db: State, user: User, id: Str, profile: Profile, consent: Consent) {
  claim (identical(db.lineup, old db.lineup) and identical(db.kept, old db.kept))
    or ((old db).players.row(id) is some(was)
      and saves_in_step(old db, db, id, Player { ..was, profile }))

  claim if succeeds {
    match consent {
      :not_asked => warns_of_endings([], old db, db, user)
      :confirmed(shown) => warns_of_endings(shown, old db, db, user)
        and are_all_changes(shown, shown_in(old db, user), db.lineup)
        and is_full_lineup(signed_in(db), db.lineup)  // so it's the one that's shown
    }
  }

  player = db.players.get(id) else panic("only a listed player is edited")
  edited = Player { ..player, profile }
  if player.standing is not :signed or profile.positions() == player.profile.positions() {
    check_consent(consent, none)
    db.players.put(id, edited)
    return
  }

  before = access.current_squad(db, user)
  after = before.with_profile(id, profile)
  prove every it in before.members {
    any other in after.members { other.0 == it.0 }
  }

  check_consent(consent, to_confirm(before, after))
  save(edit db, id, edited, after)
}

// An edit that ends a keeping has all of its changes confirmed. Any other has nothing to ask, and
// gives none.
pub fn to_confirm(before: Squad, after: Squad) -> List<Change>? {
  spec has_everyone = every it in before.members {
    any other in after.members { other.0 == it.0 }
  }

  claim if has_everyone and result is some(changes) {
    are_all_changes(changes, before.placing(), after.placing())
  }

  claim if has_everyone {
    every it: Keeping {
      if before.is_kept_at(it.position)
          and it.holds_in(before.placing())
          and not it.holds_in(after.placing()) {
        result is some(changes)
          and any change in changes { change.player.id == it.player_id and change.ends_keeping }
      }
    }
  }

  changes = before.changes_to(after)
  if changes.any(it => it.ends_keeping) { changes } else { none }
}

fn check_consent(consent: Consent, question: List<Change>?) {
  match consent {
    :not_asked => if question is not none {
      fail calls.invalid("That would end a keeping.").with_code(refusals.unconfirmed)
    }
    :confirmed(shown) => if question != shown {
      fail calls.invalid(
        "That wasn't saved, because it would no longer make the changes that were shown."
      )
    }
  }
}

// Saves this player's row, and the lineup of `after`, which is today's squad with that one change.
fn save(edit db: State, id: Str, row: Player, after: Squad) {
  proved require every it in after.members {
    if it.0 == id { it.1 == row and row.standing is :signed } else { signed_in(db).has(it) }
  }

  proved require every it in signed_in(db) { it.0 == id or after.members.has(it) }
  proved require row.standing is not :signed or after.members.has((id, row))
  claim saves_in_step(old db, db, id, row) and db.lineup == after.placing()

  db.players.put(id, row)
  prove every it in after.members { signed_in(db).has(it) }
  prove every it in signed_in(db) { after.members.has(it) }
  proof squad.has_full_lineup(after, signed_in(db))
  db.set_lineup(after.ids())
}

// This player's row is replaced, the lineup is a full one of the signed players, and whoever is
// still in place is still kept. Nothing else changes.
pub spec fn saves_in_step(before: State, after: State, id: Str, row: Player) -> Bool {
  identical(after, State {
    ..before,
    players: after.players,
    lineup: after.lineup,
    kept: after.kept,
  })
    and identical(after.players.row(id), some(row))
    and after.players.differs_only_at(before.players, id)
    and is_full_lineup(signed_in(after), after.lineup)
    and every it: Keeping {
      after.kept.has(it) == (before.kept.has(it) and it.holds_in(after.lineup))
    }
}

// Everyone who was kept still is, unless one of these changes says that it ends their keeping.
pub spec fn warns_of_endings(shown: [Change], before: State, after: State, user: User) -> Bool {
  every it in before.kept {
    if it.holds_in(shown_in(before, user)) and not after.kept.has(it) {
      any change in shown { change.player.id == it.player_id and change.ends_keeping }
    }
  }
}
