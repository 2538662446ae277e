// The brief's rules for the field, in terms of players and positions. The claims in squad.stet and
// field.stet are stated in these, which share no code with the matching.
import ../share/positions { Position }
import ./rows { Player }

// The id of the player at each position, in the order of `Position.all`.
pub type Placing = List<Text?>

pub spec fn count_filled(placing: [Text?]) -> Int { placing.count(id => id is not none) }

pub spec fn can_play(player: Player, position: Position) -> Bool {
  player.profile.best_position == position or player.profile.other_positions.has(position)
}

// Only these players are on the field, each at a position that they can play, and none covers two.
pub spec fn can_field(players: [(Text, Player)], placing: [Text?]) -> Bool {
  placing.size == 9
    and (every at in 0..9 {
      if placing[at] is some(id) {
        any it in players { it.0 == id and can_play(it.1, Position.all[at]) }
      }
    })
    and has_nobody_twice(placing)
}

pub spec fn has_nobody_twice(placing: [Text?]) -> Bool {
  placing.size == 9 and every a in 0..9 {
    every b in 0..9 { a == b or placing[a] is none or placing[a] != placing[b] }
  }
}

// This is the player's place, where none is the reserve.
pub spec fn is_at(placing: [Text?], id: Str, place: Position?) -> Bool {
  placing.size == 9 and every at in 0..9 { (placing[at] == id) == (place == Position.all[at]) }
}

// There's some way for these players to fill more than `count` positions.
pub spec fn can_fill_more(players: [(Text, Player)], count: Int) -> Bool {
  any placing: Placing {
    can_field(players, placing) and count_filled(placing) > count
  }
}

// These players can field it, and no other way of placing them is fuller.
pub spec fn is_full_lineup(players: [(Text, Player)], placing: [Text?]) -> Bool {
  can_field(players, placing) and not can_fill_more(players, count_filled(placing))
}

pub spec fn signed_among(players: [(Text, Player)]) -> [(Text, Player)] {
  players.filter(it => it.1.standing is :signed)
}

// They're a prospect, and with them the signed players could fill more than they can without.
pub spec fn is_needed(players: [(Text, Player)], id: Str, player: Player) -> Bool {
  player.standing is :prospect | :offered and any count in 0..9 {
    can_fill_more(signed_among(players) + [(id, player)], count)
      and not can_fill_more(signed_among(players), count)
  }
}

pub spec fn are_distinct(players: [(Text, Player)]) -> Bool {
  every a in 0..players.size {
    every b in 0..a { players[a].0 != players[b].0 }
  }
}

pub proof fn order_is_ignored(a: [(Text, Player)], b: [(Text, Player)]) {
  require every it in a { b.has(it) }
  require every it in b { a.has(it) }
  claim every placing: Placing { can_field(a, placing) == can_field(b, placing) }
  claim every count: Int { can_fill_more(a, count) == can_fill_more(b, count) }
}
