// A scout's own prospects, by when they should next be contacted.
import server/backend { Now, User }
import ./access
import ./calendar
import ./cards { Card }
import ./state { State }

// `due` has the follow-ups for today or earlier, and `unclaimed` the prospects who have no scout.
pub data Desk { due: List<Card>, later: List<Card>, unplanned: List<Card>, unclaimed: List<Card> }

export query mine(user: User, now: Now, db: State) -> Desk {
  claim succeeds and every card in result.due + result.later + result.unplanned + result.unclaimed {
    card.is_true_of(db)
  }

  today = calendar.date_at(now)
  own = prospects_of(db, user, user.id).sorted_by(card => card.follow_up else today)
  Desk {
    due: own.filter(card => card.follow_up is some(day) and day <= today),
    later: own.filter(card => card.follow_up is some(day) and day > today),
    unplanned: own.filter(card => card.follow_up is none),
    unclaimed: if access.can_scout(user) { prospects_of(db, user, none) } else { [] },
  }
}

// Gives those who are needed first.
fn prospects_of(db: State, user: User, scout_id: Text?) -> List<Card> {
  claim every card in result { card.is_true_of(db) }

  (players, current) = access.players_and_squad(db, user)
  found = players.filter(((_, it)) => it.standing.is_open() and it.scout_id == scout_id)
  cards.of(db, current, found).sorted_by(card => card.fit is not :needed(_))
}
