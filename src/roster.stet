// Saves a signing, a release or an edit, together with the lineup that follows from it. Each takes
// that lineup from the method of Squad that the manager's question was worked out with.
import calls
import server/backend { User }
import ../share/profile { Profile }
import ../share/refusals
import ./access
import ./fielding { is_full_lineup }
import ./lineup { shown_in, signed_in }
import ./places { are_all_changes, Change }
import ./rows { Keeping, Player }
import ./squad { Squad }
import ./state { State }

// `signed` is the row of a prospect who has just signed.
pub fn sign(edit db: State, user: User, id: Str, signed: Player) {
  proved require db.players.row(id) is some(was) and was.standing is not :signed
  proved require signed.standing is :signed
  claim is_in_step(db)
  claim db.lineup == access.current_squad(old db, user).placing_with(id, signed)

  var after = access.current_squad(db, user)
  after.sign(id, signed)
  db.players.put(id, signed)
  save_lineup(edit db, after)
}

// `released` is the row of a player who has just left the squad.
pub fn release(edit db: State, user: User, id: Str, released: Player) {
  proved require db.players.has(id) and released.standing is not :signed
  claim is_in_step(db)

  after = access.current_squad(db, user).without(id)
  db.players.put(id, released)
  save_lineup(edit db, after)
}

// Whether the manager was asked about an edit, and if so, the changes that they said yes to.
pub type Consent = not_asked | confirmed(List<Change>)

pub fn set_profile(edit db: State, user: User, id: Str, profile: Profile, consent: Consent) {
  claim (identical(db.lineup, old db.lineup) and identical(db.kept, old db.kept)) or is_in_step(db)

  spec is_signed = (old db).players.row(id)?.standing == :signed
  claim if succeeds and is_signed {
    match consent {
      :not_asked => warns_of_endings([], old db, db, user)
      :confirmed(shown) => warns_of_endings(shown, old db, db, user)
        and are_all_changes(shown, shown_in(old db, user), shown_in(db, user))
    }
  }

  player = db.players.get(id) else panic("only a listed player is edited")
  edited = Player { ..player, profile }
  if player.standing is not :signed or profile.positions() == player.profile.positions() {
    check_consent(consent, none)
    db.players.put(id, edited)
    return
  }

  before = access.current_squad(db, user)
  after = before.with_profile(id, profile)
  check_consent(consent, to_confirm(before, after))
  db.players.put(id, edited)
  save_lineup(edit db, after)
  prove shown_in(db, user) == after.placing()
}

// An edit that ends a keeping has all of its changes confirmed. Any other has nothing to ask, and
// gives none.
pub fn to_confirm(before: Squad, after: Squad) -> List<Change>? {
  spec has_everyone = every it in before.members {
    any other in after.members { other.0 == it.0 }
  }

  claim if has_everyone and result is some(changes) {
    are_all_changes(changes, before.placing(), after.placing())
  }

  claim if has_everyone {
    every it: Keeping {
      if before.is_kept_at(it.position)
          and it.holds_in(before.placing())
          and not it.holds_in(after.placing()) {
        result is some(changes)
          and any change in changes { change.player.id == it.player_id and change.ends_keeping }
      }
    }
  }

  changes = before.changes_to(after)
  if changes.any(it => it.ends_keeping) { changes } else { none }
}

fn check_consent(consent: Consent, question: List<Change>?) {
  match consent {
    :not_asked => if question is not none {
      fail calls.invalid("That would end a keeping.").with_code(refusals.unconfirmed)
    }
    :confirmed(shown) => if question != shown {
      fail calls.invalid(
        "That wasn't saved, because it would no longer make the changes that were shown."
      )
    }
  }
}

// `after` has the signed players as they're now saved.
fn save_lineup(edit db: State, after: Squad) {
  proved require every it in after.members { signed_in(db).has(it) }
  proved require every it in signed_in(db) { after.members.has(it) }
  claim is_in_step(db) and db.lineup == after.placing()

  proof squad.has_full_lineup(after, signed_in(db))
  db.set_lineup(after.ids())
}

// The saved lineup is a full one of the signed players, and has each kept player in place.
pub spec fn is_in_step(db: State) -> Bool {
  is_full_lineup(signed_in(db), db.lineup) and every it in db.kept { it.holds_in(db.lineup) }
}

// Everyone who was kept still is, unless one of these changes says that it ends their keeping.
pub spec fn warns_of_endings(shown: [Change], before: State, after: State, user: User) -> Bool {
  every it in before.kept {
    if it.holds_in(shown_in(before, user)) and not after.kept.has(it) {
      any change in shown { change.player.id == it.player_id and change.ends_keeping }
    }
  }
}
