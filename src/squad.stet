// The signed players in their lineup. It puts names to the matching's numbers, to say who is on the
// field, who is kept, and what each other player would do for it.
part squad_lineups
part squad_plans
part squad_proofs

import ../share/positions { Position }
import ../share/profile { Profile }
import ./arranging { Aim }
import ./fielding {
  are_distinct, can_field, can_fill_more, can_play, count_filled, has_nobody_twice, is_at,
  is_full_lineup, is_needed, Placing, signed_among,
}
import ./matching { Lineup, Room, Skills, Team }
import ./places { are_all_changes, Change, Fit, Named, order_of, placing_in, Reshuffle, Spot }
import ./rows { Keeping, Player }

pub type Squad { pub readonly members: List<(Text, Player)>, team: Team }
  claim are_skills_of(@members, @team.squad) and are_distinct(@members)

// Its members are just the signed players of this list. Every real list is within the limit.
pub spec fn Squad.has_signed_of(self, players: [(Text, Player)]) -> Bool {
  players.size <= Size.max_items() and is_permutation(@members, signed_among(players))
}

pub spec fn Squad.placing(self) -> Placing { placing_of(@members, @team.lineup) }

// Its kept players are just those of `kept` who are at their positions.
pub spec fn Squad.keeps(self, kept: [Keeping]) -> Bool {
  every position: Position {
    @is_kept_at(position) == any it in kept {
      it.position == position and @placing()[Int(position)] == it.player_id
    }
  }
}

// The field once this player has signed.
pub spec fn Squad.placing_with(self, id: Str, player: Player) -> Placing {
  lineup = @team.room_for(skills(player.profile))?.lineup else @team.lineup
  placing_of(@members + [(id, player)], lineup)
}

pub spec fn Squad.would_gain(self, id: Str, player: Player) -> Bool {
  player.standing is :prospect | :offered
    and not @members.any(it => it.0 == id)
    and can_fill_more(@members + [(id, player)], @filled())
}

// The signed players, in the order that they signed.
pub fn signed(players: [(Text, Player)]) -> List<(Text, Player)> {
  claim is_permutation(result, players.filter(it => it.1.standing is :signed))
  claim every i in 1..result.size { result[i - 1].1.revision <= result[i].1.revision }
  claim if are_distinct(players) { are_distinct(result) }

  players.filter(it => it.1.standing is :signed).sorted_by(it => it.1.revision[..])
}

// The signed players in the saved lineup. Data from before one was saved has the lineup that
// signing them in turn gives.
pub fn current(players: [(Text, Player)], saved: [Text?], kept: [Keeping]) -> Squad {
  proved require are_distinct(players)
  claim identical(result.members, signed(players))
  claim if is_full_lineup(result.members, saved) { result.placing() == saved }
  claim result.keeps(kept)

  in_turn = Squad(signed(players))
  (in_turn.lined_up(saved) else in_turn).keeping(kept)
}

// Keeps those of `kept` who are still at their positions.
fn Squad.keeping(take self, kept: [Keeping]) -> Squad {
  claim identical(result.members, @members) and result.placing() == @placing()
  claim result.keeps(kept)

  ids = @ids()
  @team.keep(kept.filter(it => it.holds_in(ids)).map(it => Int(it.position)))
  self
}

pub fn Squad.is_kept_at(self, position: Position) -> Bool { @team.kept.has(Int(position)) }

pub fn Squad.kept(self) -> List<Keeping> {
  claim every it: Keeping {
    result.has(it) == (@is_kept_at(it.position) and it.holds_in(@placing()))
  }

  Position.all.filter(it => @is_kept_at(it)).filter_map(position => {
    some(Keeping { player_id: (try @player_at(position)).id, position })
  })
}

// Signs them in turn.
pub fn Squad.new(members: [(Text, Player)]) -> Squad {
  proved require are_distinct(members)
  claim identical(result.members, members)
  claim result.team.squad == members.map(it => skills(it.1.profile))

  Squad { members, team: Team(skills_of(members)) }
}

// The same members in these places, or none if they can't play there or could fill more.
pub fn Squad.lined_up(self, placing: [Text?]) -> Squad? {
  claim (result is not none) == is_full_lineup(@members, placing)
  claim if result is some(squad) {
    identical(squad.members, @members) and squad.placing() == placing
  }

  lineup = @numbered(placing)
  proof is_full_alike(self, lineup, placing)
  squad = Squad { members: @members, team: try @team.lined_up(lineup) }
  proof has_full_lineup(squad, @members)
  if squad.ids() == placing { squad } else { none }
}

// Anyone who isn't a member leaves their position empty.
fn Squad.numbered(self, placing: [Text?]) -> Lineup {
  claim if can_field(@members, placing) { is_named(@members, result, placing) }

  placing.map(id => @number(try id))
}

fn Squad.number(self, id: Str) -> Int? { Int(try @members.find_where(it => it.0 == id)) }

// Makes the moves that `fit` shows.
pub fn Squad.sign(edit self, id: Str, player: Player) {
  proved require not @members.any(it => it.0 == id)
  claim identical(@members, old @members + [(id, player)])
  claim @placing() == (old self).placing_with(id, player)

  @team.sign(skills(player.profile))
  @members.push((id, player))
}

// The lineup as it's saved.
pub fn Squad.ids(self) -> Placing {
  claim result == @placing()

  @team.lineup.map(number => some(copy @members[try number].0))
}

fn skills_of(members: [(Text, Player)]) -> List<Skills> { members.map(it => skills(it.1.profile)) }

fn skills(profile: Profile) -> Skills {
  claim every position: Position {
    result.has(Int(position)) == profile.positions().has(position)
  }

  claim every at in 0..9 {
    result.has(at)
      == (Position.all[at] == profile.best_position
        or profile.other_positions.has(Position.all[at]))
  }

  profile.positions().map(position => Int(position))
}

pub fn Squad.filled(self) -> Int {
  claim can_fill_more(@members, result - 1) and not can_fill_more(@members, result)

  proof fill_more_alike(@members, @team.squad, matching.filled(@team.lineup))
  matching.filled(@team.lineup)
}

pub fn Squad.spots(self) -> List<Spot> {
  claim result.map(spot => spot.position) == Position.all and placing_in(result) == @placing()
  claim can_field(@members, placing_in(result)) and count_filled(placing_in(result)) == @filled()
  claim every spot in result {
    if spot.player is some(named) {
      any it in @members { it.0 == named.id and it.1.profile.name == named.name }
    }
  }

  claim every spot in result { spot.is_kept == @is_kept_at(spot.position) }

  spots = Position.all.map(position => Spot {
    position,
    player: @player_at(position),
    is_wanted: @team.room_for([Int(position)]) is not none,
    is_kept: @is_kept_at(position),
  })

  proof lineup_is_fielded(@members, @team.squad, @team.lineup, placing_in(spots))
  spots
}

fn Squad.player_at(self, position: Position) -> Named? {
  (id, player) = @members[try @team.lineup[Int(position)]]
  Named { id, name: player.profile.name }
}

pub fn Squad.position_of(self, id: Str) -> Position? {
  Position.all.first_where(position => @player_at(position)?.id == id)
}

// What becomes of the members of `after`, by their new positions, and then the reserve.
pub fn Squad.changes_to(self, after: Squad) -> List<Change> {
  claim every change in result {
    any it in after.members { it.0 == change.player.id }
  }

  claim every change in result {
    change.ends_keeping == (change.from is some(position) and @is_kept_at(position))
  }

  claim if every it in @members {
    any other in after.members { other.0 == it.0 }
  } {
    are_all_changes(result, @placing(), after.placing())
  }

  (was, now) = (@ids(), after.ids())
  proof has_full_lineup(self, @members)
  proof has_full_lineup(after, after.members)
  changes = after.members.filter_map(((id, player)) => {
    (from, to) = (place_in(was, id), place_in(now, id))
    if from == to { return none }
    ends_keeping = from is some(position) and @is_kept_at(position)
    some(Change { player: Named { id, name: player.profile.name }, from, to, ends_keeping })
  })

  changes.sorted_by(change => order_of(change.to))
}

fn place_in(placing: [Text?], id: Str) -> Position? {
  claim if has_nobody_twice(placing) { is_at(placing, id, result) }

  Position.all.first_where(position => placing[Int(position)] == id)
}

pub fn Squad.fit(self, id: Str, player: Player) -> Fit {
  claim (result is :needed(_))
    == (player.standing.is_open()
      and not @members.any(it => it.0 == id)
      and matching.can_beat(@team.squad + [skills(player.profile)], @filled()))
  claim (result is :needed(_)) == @would_gain(id, player)
  claim (result is :plays(_) | :reserve) == @members.any(it => it.0 == id)
  claim (result is :out_of_talks)
    == (player.standing is not :prospect | :offered and not @members.any(it => it.0 == id))
  claim every position: Position {
    (result == :plays(position)) == (@placing()[Int(position)] == id)
  }

  // The moves that are shown lead to the lineup that the matching found.
  claim match result {
    :needed(shown) => @team.room_for(skills(player.profile)) is some(room)
      and shown.turns(id, @placing(), placing_of(@members + [(id, player)], room.lineup))
    :not_needed => @team.room_for(skills(player.profile)) is none
    else => true
  }

  if @members.any(it => it.0 == id) {
    position = @position_of(id) else return :reserve
    return :plays(position)
  }

  if not player.standing.is_open() { return :out_of_talks }
  proof fill_more_alike_with(self, id, player, skills(player.profile), @filled())
  room = @team.room_for(skills(player.profile)) else return :not_needed
  path = room.path.map(at => Position.all[at])
  shown = @reshuffle(path)
  proof shows_the_room(self, id, player, room, path, shown)
  :needed(shown)
}

pub fn Squad.needs(self, id: Str, player: Player) -> Bool { @fit(id, player) is :needed(_) }

fn Squad.reshuffle(self, path: [Position]) -> Reshuffle {
  claim follows(self, path, result)

  moves = List.filled_by(path.size - 1, step => Change {
    player: @player_at(path[step]) else panic("only the end of a path is empty"),
    from: path[step],
    to: path[step + 1],
    ends_keeping: @is_kept_at(path[step]),
  })

  Reshuffle { takes: path[0], moves, fills: path[path.size - 1] }
}
