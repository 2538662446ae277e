// Carries the matching's claims, which are about numbers, over to players and positions.
part of squad

spec fn are_skills_of(players: [(Text, Player)], squad: [Skills]) -> Bool {
  squad.size == players.size and every i in 0..players.size {
    every at in 0..9 { squad[i].has(at) == can_play(players[i].1, Position.all[at]) }
  }
}

// `placing` has the ids of the players that `lineup` has the numbers of.
spec fn is_named(players: [(Text, Player)], lineup: [Int?], placing: [Text?]) -> Bool {
  lineup.size == 9 and placing.size == 9 and every at in 0..9 {
    match lineup[at] {
      some(i) => 0 <= i < players.size and placing[at] == players[i].0
      none => placing[at] is none
    }
  }
}

// A proof's lists can be longer than code's, as a squad with one more player may be.
spec fn is_within_limits(players: [(Text, Player)]) -> Bool {
  players.size <= Int.max_value() and every it in players { it.0.size <= Size.max_items() }
}

spec fn id_of(players: [(Text, Player)], number: Int?) -> Text? { players.get(try number)?.0 }

spec fn placing_of(players: [(Text, Player)], lineup: [Int?]) -> Placing {
  lineup.map(number => id_of(players, number))
}

proof fn lineup_is_fielded(
  players: [(Text, Player)],
  squad: [Skills],
  lineup: Lineup,
  placing: [Text?],
) {
  require are_skills_of(players, squad), are_distinct(players)
  require matching.is_playable(squad, lineup), is_named(players, lineup, placing)
  claim can_field(players, placing) and count_filled(placing) == matching.filled(lineup)
}

proof fn lineup_gives_placing(
  players: [(Text, Player)],
  squad: [Skills],
  lineup: Lineup,
  count: Int,
) {
  require are_skills_of(players, squad), are_distinct(players), is_within_limits(players)
  require matching.is_playable(squad, lineup), matching.filled(lineup) > count
  claim can_fill_more(players, count)

  placing = placing_of(players, lineup)
  lineup_is_fielded(players, squad, lineup, placing)
}

proof fn placing_gives_lineup(
  players: [(Text, Player)],
  squad: [Skills],
  placing: Placing,
  count: Int,
) {
  require are_skills_of(players, squad), is_within_limits(players)
  require can_field(players, placing), count_filled(placing) > count
  claim matching.can_beat(squad, count)

  lineup = range_list(0, 9).map(at => number_of(players, placing[at], Position.all[at]))
  prove is_named(players, lineup, placing)
  prove matching.is_playable(squad, lineup)
}

spec fn number_of(players: [(Text, Player)], id: Text?, position: Position) -> Int? {
  i = try players.find_where(it => id == it.0 and can_play(it.1, position))
  Int(i)
}

proof fn fill_more_alike(players: [(Text, Player)], squad: [Skills], count: Int) {
  require are_skills_of(players, squad), are_distinct(players), is_within_limits(players)
  claim can_fill_more(players, count) == matching.can_beat(squad, count)

  prove every lineup: Lineup {
    if matching.is_playable(squad, lineup) and matching.filled(lineup) > count {
      can_fill_more(players, count)
    }
  } by {
    lineup_gives_placing(players, squad, lineup, count)
  }

  prove every placing: Placing {
    if can_field(players, placing) and count_filled(placing) > count {
      matching.can_beat(squad, count)
    }
  } by {
    placing_gives_lineup(players, squad, placing, count)
  }
}

proof fn fill_more_alike_with(
  current: Squad,
  id: Str,
  player: Player,
  newcomer: Skills,
  count: Int,
) {
  require not current.members.any(it => it.0 == id)
  require every at in 0..9 { newcomer.has(at) == can_play(player, Position.all[at]) }
  claim can_fill_more(current.members + [(id, player)], count)
    == matching.can_beat(current.team.squad + [newcomer], count)

  fill_more_alike(current.members + [(id, player)], current.team.squad + [newcomer], count)
}

// A squad's own lineup is a full one, whatever the order of its members.
pub proof fn has_full_lineup(current: Squad, players: [(Text, Player)]) {
  require every it in current.members { players.has(it) }
  require every it in players { current.members.has(it) }
  claim is_full_lineup(players, current.placing())
  claim count_filled(current.placing()) == matching.filled(current.team.lineup)

  lineup_is_fielded(current.members, current.team.squad, current.team.lineup, current.placing())
  fill_more_alike(current.members, current.team.squad, matching.filled(current.team.lineup))
  fielding.order_is_ignored(current.members, players)
}

proof fn is_full_alike(current: Squad, lineup: Lineup, placing: [Text?]) {
  require if can_field(current.members, placing) { is_named(current.members, lineup, placing) }
  claim if is_full_lineup(current.members, placing) {
    matching.is_playable(current.team.squad, lineup)
      and matching.filled(lineup) == matching.filled(current.team.lineup)
      and placing_of(current.members, lineup) == placing
  }

  has_full_lineup(current, current.members)
  if is_full_lineup(current.members, placing) {
    prove matching.is_playable(current.team.squad, lineup)
    lineup_is_fielded(current.members, current.team.squad, lineup, placing)
  }
}

// For the squad of just the signed players, `Squad.fit`'s test is the brief's.
pub proof fn tests_for_need(current: Squad, players: [(Text, Player)], id: Str, player: Player) {
  require current.has_signed_of(players), are_distinct(players), players.has((id, player))
  claim is_needed(players, id, player) == current.would_gain(id, player)

  signed = signed_among(players)
  fielding.order_is_ignored(current.members, signed)
  fielding.order_is_ignored(current.members + [(id, player)], signed + [(id, player)])

  // So `filled` is the least count that the signed players can't beat.
  prove not can_fill_more(signed, current.filled())
  prove every count in 0..current.filled() { can_fill_more(signed, count) }
}

// ## The moves

spec fn follows(current: Squad, path: [Position], shown: Reshuffle) -> Bool {
  path.size == shown.moves.size + 1
    and shown.takes == path[0]
    and shown.fills == path[path.size - 1]
    and every i, move in shown.moves {
      move.from == path[i] and move.to == path[i + 1] and current.player_at(path[i]) == move.player
    }
}

proof fn shows_the_room(
  current: Squad,
  id: Str,
  player: Player,
  room: Room,
  path: List<Position>,
  shown: Reshuffle,
) {
  require matching.moves_along(room.path, current.team.squad.size, current.team.lineup, room.lineup)
  require path.size == room.path.size, every i in 0..path.size { Int(path[i]) == room.path[i] }
  require follows(current, path, shown)
  claim shown.turns(
    id,
    current.placing(),
    placing_of(current.members + [(id, player)], room.lineup),
  )

  prove every i in 1..path.size { shown.moves[i - 1].to == Position.all[room.path[i]] }
  prove every at in room.path {
    at == Int(shown.takes) or shown.moves.any(move => move.to == Position.all[at])
  }
}

pub proof fn moves_as_shown(before: Squad, id: Text, player: Player, signed: Player) {
  require identical(signed.profile, player.profile), not before.members.any(it => it.0 == id)
  require player.standing.is_open(), before.fit(id, player) returns _
  claim before.fit(id, player).foresees(id, before.placing(), before.placing_with(id, signed))

  prove before.team.room_for(skills(player.profile)) returns _
  prove identical(before.placing_with(id, signed), before.placing_with(id, player))
}
