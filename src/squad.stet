// Puts names to the matching: who is on the field, and what each other player would do for it.
import ../share/positions { Position }
import ../share/profile { Profile }
import ./matching { Skills, Team }
import ./rows { Player }

pub data Named { key id: Text, name: Text }

// `is_wanted` says that signing anyone who can play here would fill one more position.
pub data Spot { key position: Position, player: Named?, is_wanted: Bool }

pub data Move { player: Named, from: Position, to: Position }

// How room is made for a prospect. They take the position `takes`, each move makes way for the one
// before it, and `fills` is the position that's no longer empty.
pub data Reshuffle { takes: Position, moves: List<Move>, fills: Position }

pub type Fit = plays(Position) | reserve | needed(Reshuffle) | not_needed | out_of_talks

pub type Squad { members: List<Named>, team: Team }
  claim @members.size == @team.squad.size

// The signed players, in the order that they signed.
pub fn signed(players: [(Text, Player)]) -> List<(Text, Player)> {
  claim is_permutation(result, players.filter(it => it.1.standing is :signed))

  players.filter(it => it.1.standing is :signed).sorted_by(it => it.1.revision[..])
}

pub fn Squad.new(members: [(Text, Player)]) -> Squad {
  claim result.team.squad == members.map(it => skills(it.1.profile))

  Squad {
    members: members.map(((id, player)) => Named { id, name: player.profile.name }),
    team: Team(members.map(it => skills(it.1.profile))),
  }
}

fn skills(profile: Profile) -> Skills {
  claim every position: Position {
    result.has(Int(position)) == profile.positions().has(position)
  }

  profile.positions().map(position => Int(position))
}

pub fn Squad.filled(self) -> Int { matching.filled(@team.lineup) }

pub fn Squad.spots(self) -> List<Spot> {
  Position.all.map(position => Spot {
    position,
    player: @player_at(position),
    is_wanted: @team.room_for([Int(position)]) is not none,
  })
}

fn Squad.player_at(self, position: Position) -> Named? { @members[try @team.lineup[Int(position)]] }

pub fn Squad.position_of(self, id: Str) -> Position? {
  Position.all.first_where(position => @player_at(position)?.id == id)
}

pub fn Squad.fit(self, id: Str, player: Player) -> Fit {
  claim (result is :needed(_))
    == (player.standing.is_open()
      and not @members.any(it => it.id == id)
      and matching.can_beat(@team.squad + [skills(player.profile)], @filled()))

  if @members.any(it => it.id == id) {
    position = @position_of(id) else return :reserve
    return :plays(position)
  }

  if not player.standing.is_open() { return :out_of_talks }
  room = @team.room_for(skills(player.profile)) else return :not_needed
  :needed(@reshuffle(room.path.map(at => Position.all[at])))
}

pub fn Squad.needs(self, id: Str, player: Player) -> Bool { @fit(id, player) is :needed(_) }

fn Squad.reshuffle(self, path: [Position]) -> Reshuffle {
  moves = List.filled_by(path.size - 1, step => Move {
    player: @player_at(path[step]) else panic("only the end of a path is empty"),
    from: path[step],
    to: path[step + 1],
  })

  Reshuffle { takes: path[0], moves, fills: path[path.size - 1] }
}
