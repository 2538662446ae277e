// A player as everyone in the club may see them.
import ../share/profile { Profile }
import ../share/standing { Standing }
import ./rows { Player }
import ./squad { Fit, Squad }
import ./state { State }

pub data Card { key id: Text, profile: Profile, standing: Standing, scout: Text?, fit: Fit }

pub fn Card.new(db: State, current: Squad, id: Str, player: Player) -> Card {
  Card {
    id,
    profile: player.profile,
    standing: player.standing,
    scout: player.scout_id.map(scout_id => db.name_of(scout_id)),
    fit: current.fit(id, player),
  }
}

pub fn of(db: State, current: Squad, players: [(Text, Player)]) -> List<Card> {
  players.map(((id, player)) => Card(db, current, id, player))
}
