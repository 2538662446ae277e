// A player as everyone in the club may see them.
import time { Date }
import ../share/profile { Profile }
import ../share/standing { Standing }
import ../share/talks { Interest }
import ./rows { Player }
import ./squad { Fit, Squad }
import ./state { State }

pub data Card {
  key id: Text,
  profile: Profile,
  standing: Standing,
  scout: Text?,
  interest: Interest,
  follow_up: Date?,
  fit: Fit,
}

pub fn Card.new(db: State, current: Squad, id: Str, player: Player) -> Card {
  Card {
    id,
    profile: player.profile,
    standing: player.standing,
    scout: player.scout_id.map(scout_id => db.name_of(scout_id)),
    interest: player.interest,
    follow_up: player.follow_up,
    fit: current.fit(id, player),
  }
}

pub fn of(db: State, current: Squad, players: [(Text, Player)]) -> List<Card> {
  players.map(((id, player)) => Card(db, current, id, player))
}
