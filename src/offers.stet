// The manager's offers. Others can see that one is out, but never its terms.
import calls { Seen }
import fields
import server/backend { Now, Tx, User }
import server/private_rows { Private }
import ../share/terms { Terms }
import ./access
import ./calendar
import ./decisions { Status }
import ./history
import ./rows { Offer, Player }
import ./squad { Squad }
import ./state { State }

// A new offer replaces any that's out.
export mutation make(user: User, edit db: State, edit tx: Tx, seen: Seen<Status>, terms: Terms) {
  id = seen.value.player_id
  player = decisions.player_as_seen(db, user, seen)
  if not player.standing.is_open() { fail calls.invalid("This player is no longer a prospect.") }
  if terms.answer_by is some(day) { calendar.check_not_past(day, tx.now, "answer_by") }

  offer_id = tx.new_id()
  db.offers.insert((id, offer_id), Private(id, Offer { made_at: tx.now, terms }))
  db.players.put(id, Player { ..player, standing: :offered, offer_id, revision: offer_id })
  history.record(edit db, edit tx, id, :offered)
}

pub type Outcome = overdue | waiting | accepted | closed
pub data MadeOffer { key id: Text, made_at: Moment, terms: Terms, outcome: Outcome }

// Gives the newest first.
export query to_player(user: User, now: Now, db: State, id: Text) -> List<MadeOffer> {
  made_to(db, user, id, now).reversed()
}

// An offer that's out or accepted. `is_spare` marks one that's out to someone who isn't needed.
pub data BookLine { player_id: Text, name: Text, terms: Terms, outcome: Outcome, is_spare: Bool }

pub BookLine is fields.Fields

pub data Book { lines: List<BookLine>, filled: Int, filled_if_accepted: Int }

export query book(user: User, now: Now, db: State) -> Book {
  access.check_can_manage(user)
  players = access.players(db, user)

  // These only count positions, which comes out the same in any lineup.
  signed = squad.signed(players)
  current = Squad(signed)
  lines = players.filter_map(((id, player)) => {
    offer = try made_to(db, user, id, now).first_where(it => it.outcome is not :closed)
    some(BookLine {
      player_id: id,
      name: player.profile.name,
      terms: offer.terms,
      outcome: offer.outcome,
      is_spare: current.fit(id, player) is :not_needed,
    })
  })

  if_accepted = Squad(signed + players.filter(it => it.1.standing is :offered))
  Book { lines, filled: current.filled(), filled_if_accepted: if_accepted.filled() }
}

fn made_to(db: State, user: User, id: Str, now: Moment) -> List<MadeOffer> {
  player = access.player(db, user, id, :decide)
  access.offers(db, user, id).map(((offer_id, offer)) => MadeOffer {
    id: offer_id,
    made_at: offer.made_at,
    terms: offer.terms,
    outcome: outcome(player, offer_id, offer.terms, now),
  })
}

fn outcome(player: Player, offer_id: Str, terms: Terms, now: Moment) -> Outcome {
  if player.offer_id != offer_id { return :closed }
  if player.standing is :signed { return :accepted }
  if terms.answer_by is some(day) and day < calendar.date_at(now) { :overdue } else { :waiting }
}
