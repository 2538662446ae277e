// A player as everyone in the club may see them.
import ../share/profile { Profile }
import ../share/standing { Standing }
import ./rows { Player }
import ./state { State }

pub data Card { key id: Text, profile: Profile, standing: Standing, scout: Text? }

pub fn Card.new(db: State, id: Str, player: Player) -> Card {
  Card {
    id,
    profile: player.profile,
    standing: player.standing,
    scout: player.scout_id.map(scout_id => db.name_of(scout_id)),
  }
}
