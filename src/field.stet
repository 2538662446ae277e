// Next season's field, and how each player fits it.
import server/backend { User }
import ./access
import ./cards { Card }
import ./squad { Spot, Squad }
import ./state { State }

// `players` leaves out those who have refused or been dropped.
pub data Overview { filled: Int, spots: List<Spot>, players: List<Card> }

export query overview(user: User, db: State) -> Overview {
  players = access.players(db, user)
  current = Squad(squad.signed(players))
  Overview {
    filled: current.filled(),
    spots: current.spots(),
    players: cards.of(db, current, players).filter(card => card.fit is not :out_of_talks),
  }
}
