// A player as everyone in the club may see them.
import time { Date }
import ../share/profile { Profile }
import ../share/standing { Standing }
import ../share/talks { Interest }
import ./fielding { are_distinct, is_needed }
import ./places { Fit }
import ./rows { Player }
import ./squad { Squad }
import ./state { State }

pub data Card {
  key id: Text,
  profile: Profile,
  standing: Standing,
  scout: Text?,
  interest: Interest,
  follow_up: Date?,
  fit: Fit,
}

// The card is a listed player's, and is marked as needed exactly when they are.
pub spec fn Card.is_true_of(self, db: State) -> Bool {
  db.players.row(@id) is some(player)
    and @profile == player.profile
    and @standing == player.standing
    and (@fit is :needed(_)) == is_needed(db.players.entries(), @id, player)
}

pub fn Card.new(db: State, current: Squad, id: Str, player: Player) -> Card {
  claim result.id == id and result.fit == current.fit(id, player)
  claim if current.has_signed_of(db.players.entries()) and db.players.row(id) == player {
    result.is_true_of(db)
  } by {
    squad.tests_for_need(current, db.players.entries(), id, player)
  }

  Card {
    id,
    profile: player.profile,
    standing: player.standing,
    scout: player.scout_id.map(scout_id => db.name_of(scout_id)),
    interest: player.interest,
    follow_up: player.follow_up,
    fit: current.fit(id, player),
  }
}

pub fn of(db: State, current: Squad, players: [(Text, Player)]) -> List<Card> {
  claim result.size == players.size
  claim every i, card in result {
    card.id == players[i].0 and card.fit == current.fit(players[i].0, players[i].1)
  }

  claim if current.has_signed_of(db.players.entries())
      and every it in players { db.players.row(it.0) == it.1 } {
    every card in result { card.is_true_of(db) }
  }

  players.map(((id, player)) => Card(db, current, id, player))
}
