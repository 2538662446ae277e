// The list of players, and entering and editing them.
import calls { Edit }
import server/backend { Tx, User }
import ../share/details { Details }
import ../share/profile { Profile }
import ./access { Action }
import ./cards { Card }
import ./decisions { Status }
import ./history
import ./impact { Impact }
import ./places { Change }
import ./roster { Consent }
import ./rows { Deed, Player }
import ./scouts { Assignment }
import ./state { name_key, State }

export query list(user: User, db: State) -> List<Card> {
  claim succeeds and result.map(card => card.id) == db.players.entries().map(it => it.0)
  claim succeeds and every card in result { card.is_true_of(db) }

  (players, current) = access.players_and_squad(db, user)
  cards.of(db, current, players)
}

// What a player's own screen shows. `may` is what this user may do there.
pub data PlayerFile {
  card: Card,
  is_kept: Bool,
  impact: Impact,
  status: Status,
  assignment: Assignment,
  may: List<Action>,
}

export query get(user: User, db: State, id: Text) -> PlayerFile {
  claim succeeds == db.players.has(id)
  claim if succeeds { result.card.id == id and result.card.is_true_of(db) }

  player = access.player(db, user, id, :read)
  (players, current) = access.players_and_squad(db, user)
  effect = Impact(players, current, id, player)
  PlayerFile {
    card: Card(db, current, id, player),
    is_kept: current.position_of(id) is some(position) and current.is_kept_at(position),
    status: Status(id, player, effect),
    impact: effect,
    assignment: Assignment { player_id: id, scout_id: player.scout_id },
    may: access.allowed(user, player),
  }
}

// Whoever enters a player is their first scout. Returns the player's id.
export mutation add(user: User, edit db: State, edit tx: Tx, profile: Profile) -> Text {
  access.check_can_add(user)
  check_new_name(db, profile.name)
  id = tx.new_id()
  db.players.insert(id, Player { profile: profile.tidied(), scout_id: tx.user_id, revision: id })
  history.record(edit db, edit tx, id, :entered)
  id
}

// `confirmed` has the changes on the field that the manager said yes to. A question always has at
// least one, so a page that hasn't asked leaves it empty.
export mutation update(
  user: User,
  edit db: State,
  edit tx: Tx,
  id: Text,
  change: Edit<Details>,
  confirmed: List<Change> = [],
) -> Details {
  claim if succeeds { roster.warns_of_endings(confirmed, old db, db, user) }

  player = access.player(db, user, id, :update)
  profile = change.over(Details.of(player.profile)).profile().tidied()
  if profile == player.profile { return Details.of(profile) }
  if profile.name != player.profile.name { _ = access.player(db, user, id, :rename) }
  if name_key(profile.name) != name_key(player.profile.name) { check_new_name(db, profile.name) }
  consent: Consent = if confirmed.is_empty() { :not_asked } else { :confirmed(confirmed) }
  roster.set_profile(edit db, user, id, profile, consent)

  positions = profile.positions()
  deed: Deed = if positions == player.profile.positions() {
    :edited
  } else {
    :set_positions(positions)
  }

  history.record(edit db, edit tx, id, deed)
  Details.of(profile)
}

// If a player could be entered twice, two scouts could be talking to them.
fn check_new_name(db: State, name: Str) {
  if name_key(name).is_empty() { fail calls.invalid("Enter a name.", field: "name") }
  other = db.player_named(name) else return
  fail calls.invalid(
    "{other.profile.name} is already on the list. If this is someone else, add a middle name.",
    field: "name",
  )
}
