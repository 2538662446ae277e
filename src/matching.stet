// Matches players to positions. Here a position is its number, from 0 to 8, and a player is their
// place in the order of signing. openings.stet has the search.
part openings

// The positions that one player can play, with their best first.
pub type Skills = List<Int>

// The player at each position, if there is one.
pub type Lineup = List<Int?>

pub const position_count = 9

pub fn filled(lineup: [Int?]) -> Int { lineup.count(player => player is not none) }

// Everyone on the field is in the squad and can play their position, and nobody covers two.
pub spec fn is_playable(squad: [Skills], lineup: [Int?]) -> Bool {
  lineup.size == 9
    and (every at in 0..9 {
      if lineup[at] is some(player) { 0 <= player < squad.size and squad[player].has(at) }
    })
    and every a in 0..9 {
      every b in 0..9 { a == b or lineup[a] is none or lineup[a] != lineup[b] }
    }
}

// There's some way for this squad to fill more than `count` positions.
pub spec fn can_beat(squad: [Skills], count: Int) -> Bool {
  any other: Lineup { is_playable(squad, other) and filled(other) > count }
}

// `after` is `before` once each player on `path` has moved one step along it, and `first` has taken
// its first position. Only its last was empty, and nobody else moves.
pub spec fn moves_along(path: [Int], first: Int?, before: [Int?], after: [Int?]) -> Bool {
  before.size == 9
    and after.size == 9
    and path.size > 0
    and (every i in 0..path.size {
      0 <= path[i] < 9 and every j in 0..i { path[j] != path[i] }
    })
    and after[path[0]] == first
    and (every i in 1..path.size {
      before[path[i - 1]] is not none and after[path[i]] == before[path[i - 1]]
    })
    and before[path[path.size - 1]] is none
    and every at in 0..9 { path.has(at) or after[at] == before[at] }
}

// A squad, and a lineup that fills as many positions as it possibly can.
pub type Team {
  pub readonly squad: List<Skills> = [],
  pub readonly lineup: Lineup = List.filled(position_count, none),
  pub readonly kept: List<Int> = [],  // the positions whose players are kept there
}
  claim is_playable(@squad, @lineup)
  claim not can_beat(@squad, filled(@lineup))

// Signs the players in turn.
pub fn Team.new(squad: [Skills]) -> Team {
  claim result.squad == squad

  var team = Team {}
  for player in squad { team.sign(player) }
  team
}

pub fn Team.keep(edit self, positions: List<Int>) {
  claim identical(self, Team { ..old self, kept: positions })

  @kept = positions
}

// The same squad in another lineup, with nobody kept. It's none if that isn't playable or isn't as
// full.
pub fn Team.lined_up(self, lineup: Lineup) -> Team? {
  claim (result is not none) == (is_playable(@squad, lineup) and filled(lineup) == filled(@lineup))
  claim if result is some(team) { identical(team.squad, @squad) and team.lineup == lineup }

  if lineup.size != position_count or filled(lineup) != filled(@lineup) { return none }
  for position in 0..position_count {
    player = lineup[position] else continue
    if not (try @squad.get(player)).has(position) or lineup[..position].has(some(player)) {
      return none
    }
  }

  Team { squad: @squad, lineup }
}

pub fn Team.sign(edit self, newcomer: Skills) {
  claim @squad == old @squad + [newcomer]
  claim @lineup == ((old self).room_for(newcomer)?.lineup else old @lineup)

  // A signing never puts anyone on the bench.
  claim every player: Int {
    if (old @lineup).has(some(player)) { @lineup.has(some(player)) }
  }

  proof adds_at_most_one(self, newcomer)
  if @room_for(newcomer) is some(room) {
    @lineup = room.lineup
    @kept.retain(position => not room.path.has(position))
  }

  @squad.push(newcomer)
}

// The newcomer takes the first position on `path`, whose player moves to the second, and so on. The
// last was empty. `lineup` is the outcome.
pub data Room { path: List<Int>, lineup: Lineup }

// Finds room for a newcomer, or none if they wouldn't fill one more position. It moves as few kept
// players as it can, and then makes the fewest moves.
pub fn Team.room_for(self, newcomer: Skills) -> Room? {
  claim (result is not none) == can_beat(@squad + [newcomer], filled(@lineup))
  claim if result is some(room) {
    is_playable(@squad + [newcomer], room.lineup)
      and filled(room.lineup) == filled(@lineup) + 1
      and every player: Int {
        if @lineup.has(some(player)) { room.lineup.has(some(player)) }
      }
  }

  claim if result is some(room) { moves_along(room.path, @squad.size, @lineup, room.lineup) }

  found = openings(@squad, @lineup, @kept)
  usable = found.filter(it => newcomer.has(it.position))
  best = usable.min_by(it => (it.cost(), newcomer.first() != it.position)) else {
    prove every other: Lineup {
      if is_playable(@squad + [newcomer], other) { filled(other) <= filled(@lineup) }
    } by {
      no_lineup_is_fuller(self, newcomer, found, other)
    }

    return none
  }

  var lineup = best.lineup
  lineup[best.position] = @squad.size
  prove is_playable(@squad + [newcomer], lineup) and filled(lineup) > filled(@lineup)
  Room { path: best.path, lineup }
}
