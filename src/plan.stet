// Tries out several signings together, and saves nothing. Two prospects who are each needed may
// only fill one position between them.
import server/backend { User }
import ../share/positions { Position }
import ./access
import ./cards { Card }
import ./fielding { are_distinct, can_field, can_fill_more, count_filled, signed_among }
import ./lineup { shown_in }
import ./places { Change, order_of, placing_in, Spot }
import ./rows { Keeping, Player }
import ./squad { Squad }
import ./state { State }

// `moves` has the signed players who would change position, by where they are today. Each
// prospect's fit is to the planned field. `suggested` has the ids of those to add, to fill all that
// the list can.
pub data Plan {
  picks: List<Text>,  // as they were asked for
  filled_now: Int,
  filled: Int,
  spots: List<Spot>,
  moves: List<Change>,
  prospects: List<Card>,
  suggested: List<Text>,
}

// `picks` may come from an old link, so any who are no longer prospects are left out.
export query outcome(user: User, db: State, picks: List<Text>) -> Plan {
  spec everyone = db.players.entries()
  spec tried = signed_among(everyone)
    + everyone.filter(it => it.1.standing is :prospect | :offered and picks.has(it.0))

  // The planned field obeys the real one's rules, for the signed players and the picked prospects.
  claim succeeds and can_field(tried, placing_in(result.spots))
  claim succeeds and result.filled == count_filled(placing_in(result.spots))
  claim succeeds and not can_fill_more(tried, result.filled)

  // Whoever is kept today is drawn as kept exactly when they finish at the same position.
  claim succeeds and every spot in result.spots {
    spot.is_kept == any it in db.kept {
      it.position == spot.position
        and it.holds_in(shown_in(db, user))
        and spot.player?.id == it.player_id
    }
  }

  (players, current) = access.players_and_squad(db, user)
  spec signed = current.members
  prospects = most_hopeful_first(players.filter(it => it.1.standing.is_open()))
  ticked = prospects.filter(it => picks.has(it.0)).sorted_by(it => picks.find(it.0) else 0)

  // Nobody is in the planned squad twice, since a prospect hasn't signed.
  prove are_distinct(prospects)
  prove are_distinct(ticked)
  prove every it in signed { players.has(it) and it.1.standing is :signed }
  prove every it in ticked { players.has(it) and it.1.standing is not :signed }

  // Sorting loses none of the picks.
  prove every it in players {
    if it.1.standing.is_open() { prospects.has(it) }
  }

  prove every it in prospects {
    if picks.has(it.0) { ticked.has(it) }
  }

  prove every it in tried { signed.has(it) or ticked.has(it) }
  planned = current.with_all_signed(ticked)
  proof fielding.order_is_ignored(planned.members, tried)
  spots = planned.spots()
  prove current.placing() == shown_in(db, user)
  proof keeps_those_who_stay(current, planned, db.kept, spots)
  Plan {
    picks,
    filled_now: current.filled(),
    filled: planned.filled(),
    spots,
    moves: current.changes_to(planned)
      .filter(it => it.from is not none)
      .sorted_by(it => order_of(it.from)),
    prospects: cards.of(db, planned, prospects),
    suggested: planned.gap_fillers(current, prospects),
  }
}

proof fn keeps_those_who_stay(current: Squad, planned: Squad, kept: [Keeping], spots: [Spot]) {
  require current.keeps(kept), current.kept() returns _, planned.keeps(current.kept())
  require spots.map(spot => spot.position) == Position.all, placing_in(spots) == planned.placing()
  require every spot in spots { spot.is_kept == planned.is_kept_at(spot.position) }
  claim every spot in spots {
    spot.is_kept == any it in kept {
      it.position == spot.position
        and it.holds_in(current.placing())
        and spot.player?.id == it.player_id
    }
  }

  prove every spot in spots { spot.player?.id == planned.placing()[Int(spot.position)] }
  prove every it: Keeping {
    current.kept().has(it) == (kept.has(it) and it.holds_in(current.placing()))
  }
}

fn most_hopeful_first(prospects: [(Text, Player)]) -> List<(Text, Player)> {
  prospects.sorted_by(it => (it.1.standing is not :offered, Int(it.1.interest)))
}
