// The claims cover the lineups. These tests cover the path of moves, and which one is chosen.

type Spot = Int where 0 <= it < 9

test "a newcomer is needed if a chain of moves reaches an empty position" {
  team = Team([[0, 1], [1, 2], [3]])
  expect team.room_for([0])?.path == [0, 1, 2]
  expect team.room_for([3]) is none
  expect team.room_for([]) is none
}

test "a chain can run through the whole field" {
  team = Team(List.filled_by(8, at => [at, at + 1]))
  expect team.room_for([0])?.path == [0, 1, 2, 3, 4, 5, 6, 7, 8]
}

test "the fewest moves win, and then the newcomer's best position" {
  team = Team([[0, 1]])
  expect team.room_for([0, 5])?.path == [5]
  expect team.room_for([7, 5])?.path == [7]
}

test "room is made around a kept player, and through as few as can be if there's no way round" {
  var team = Team([[0, 8], [1, 2], [2, 3], [3, 8]])
  expect team.room_for([0, 1])?.path == [0, 8]
  team.keep([0])
  expect team.room_for([0, 1])?.path == [1, 2, 3, 8]
  expect team.room_for([0])?.path == [0, 8]
  team.keep([0, 1, 2])
  team.sign([1, 0])
  expect team.lineup[0] == 4 and team.kept == [1, 2]
}

test "a full field needs nobody" {
  anywhere: Skills = [0, 1, 2, 3, 4, 5, 6, 7, 8]
  team = Team(List.filled(each(9, 12), anywhere))
  expect filled(team.lineup) == 9 and team.room_for(anywhere) is none
}

test "making the moves gives the new lineup, and no shorter chain would do" (
  players: List<(Spot, Spot, Spot)>,
) {
  var team = Team {}
  for (first, second, third) in players {
    newcomer: Skills = if third < 3 {
      [first]
    } else if third < 7 {
      [first, second]
    } else {
      [first, second, third]
    }

    room = team.room_for(newcomer)
    expect room?.path.size == shortest_chain(team, newcomer, [])
    expect room?.path == all_chains(team, newcomer, []).min_by(it => rank(newcomer, it))

    var expected = copy team.lineup, walking: Int? = team.squad.size
    for position in room?.path else [] { walking = replace(edit expected[position], walking) }
    team.sign(newcomer)
    expect team.lineup == expected
  }
}

// Everyone is on the field to begin with, and can play up to two other positions.
test "with players kept, it takes the best of all the chains that there are" (
  players: [(Spot, Spot, Bool); 7],
  newcomers: [(Spot, Spot); 4],
) {
  start = Team(List.filled_by(7, at => [at, players[at].0, players[at].1]))
  kept = List.filled_by(7, at => Int(at)).filter(at => players[at].2)
  for (best, other) in newcomers {
    newcomer: Skills = [best, other]
    var team = copy start
    team.keep(kept)
    chains = all_chains(team, newcomer, [])
    around = chains.filter(chain => not chain.any(at => kept.has(at)))
    path = team.room_for(newcomer)?.path
    if around.is_empty() {
      costs = chains.map(it => cost_through(kept, newcomer, it))
      expect path.map(it => cost_through(kept, newcomer, it)) == costs.min()
    } else {
      expect path == around.min_by(it => rank(newcomer, it))
    }

    team.sign(newcomer)
    expect team.kept == kept.filter(at => team.lineup[at] == start.lineup[at])
  }
}

fn cost_through(kept: [Int], newcomer: Skills, chain: [Int]) -> (Int, Int, Bool) {
  (chain.count(at => kept.has(at)), chain.size, chain[0] != newcomer[0])
}

// A slow model, which works forward from the newcomer and tries every chain.
fn shortest_chain(team: Team, mover: Skills, visited: List<Int>) -> Size? {
  var lengths = List<Size>()
  for position in mover {
    if visited.has(position) { continue }
    displaced = team.lineup[position] else return 1
    if shortest_chain(team, team.squad[displaced], visited + [position]) is some(rest) {
      lengths.push(rest + 1)
    }
  }

  lengths.min()
}

// The chain with the lowest rank wins. The last tie is in field order, from the empty position
// back.
fn rank(newcomer: Skills, chain: [Int]) -> (Int, Bool, List<Int>) {
  (chain.size, chain[0] != newcomer[0], chain.reversed())
}

fn all_chains(team: Team, mover: Skills, so_far: List<Int>) -> List<List<Int>> {
  mover.filter(position => not so_far.has(position)).flat_map(position => {
    chain = so_far + [position]
    displaced = team.lineup[position] else return List.filled(1, chain)
    all_chains(team, team.squad[displaced], chain)
  })
}
