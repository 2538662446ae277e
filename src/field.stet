// Next season's field, and how each player fits it.
import server/backend { User }
import ../share/positions { Position }
import ./access
import ./cards { Card }
import ./fielding { can_field, can_fill_more, count_filled, is_full_lineup, signed_among }
import ./places { placing_in, Spot }
import ./state { State }

// `players` leaves out those who have refused or been dropped.
pub data Overview { filled: Int, spots: List<Spot>, players: List<Card> }

export query overview(user: User, db: State) -> Overview {
  spec signed = signed_among(db.players.entries())

  // Only signed players are on the field, once each, and they couldn't fill more of it.
  claim succeeds and result.spots.map(spot => spot.position) == Position.all
  claim succeeds and can_field(signed, placing_in(result.spots))
  claim succeeds and result.filled == count_filled(placing_in(result.spots))
  claim succeeds and not can_fill_more(signed, result.filled)
  claim succeeds and every spot in result.spots {
    if spot.player is some(named) { db.players.row(named.id)?.profile.name == named.name }
  }

  // Everyone who is signed or in talks has a card, whose marks agree with the field.
  claim succeeds and every (id, player) in db.players.entries() {
    result.players.any(card => card.id == id) == (player.standing is not :refused | :dropped)
  }

  claim succeeds and every card in result.players { card.is_true_of(db) }
  claim succeeds and every card in result.players {
    every spot in result.spots {
      (card.fit == :plays(spot.position)) == (spot.player?.id == card.id)
    }
  }

  // It's the lineup that was saved.
  claim succeeds and if is_full_lineup(signed, db.lineup) { placing_in(result.spots) == db.lineup }

  // It marks just the players who are kept.
  claim succeeds and every spot in result.spots {
    spot.is_kept == any it in db.kept {
      it.position == spot.position and spot.player?.id == it.player_id
    }
  }

  // signing.stet and lineup.stet compare two replies by way of their squads.
  claim succeeds and placing_in(result.spots) == access.current_squad(db, user).placing()
  claim succeeds and every card in result.players {
    db.players.row(card.id) is some(player)
      and card.fit == access.current_squad(db, user).fit(card.id, player)
  }

  (players, current) = access.players_and_squad(db, user)
  proof fielding.order_is_ignored(current.members, signed)
  Overview {
    filled: current.filled(),
    spots: current.spots(),
    players: cards.of(db, current, players).filter(card => card.fit is not :out_of_talks),
  }
}
