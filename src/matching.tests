// The claims cover the lineups. These tests cover the path of moves, and which one is chosen.

type Spot = Int where 0 <= it < 9

test "a newcomer is needed if a chain of moves reaches an empty position" {
  team = Team([[0, 1], [1, 2], [3]])
  expect team.room_for([0])?.path == [0, 1, 2]
  expect team.room_for([3]) is none
  expect team.room_for([]) is none
}

test "a chain can run through the whole field" {
  team = Team(List.filled_by(8, at => [at, at + 1]))
  expect team.room_for([0])?.path == [0, 1, 2, 3, 4, 5, 6, 7, 8]
}

test "the fewest moves win, and then the newcomer's best position" {
  team = Team([[0, 1]])
  expect team.room_for([0, 5])?.path == [5]
  expect team.room_for([7, 5])?.path == [7]
}

test "a full field needs nobody" {
  anywhere: Skills = [0, 1, 2, 3, 4, 5, 6, 7, 8]
  team = Team(List.filled(each(9, 12), anywhere))
  expect filled(team.lineup) == 9 and team.room_for(anywhere) is none
}

test "making the moves gives the new lineup, and no shorter chain would do" (
  players: List<(Spot, Spot, Spot)>,
) {
  var team = Team {}
  for (first, second, third) in players {
    newcomer: Skills = if third < 3 {
      [first]
    } else if third < 7 {
      [first, second]
    } else {
      [first, second, third]
    }

    room = team.room_for(newcomer)
    expect room?.path.size == shortest_chain(team, newcomer, [])
    expect room?.path == all_chains(team, newcomer, []).min_by(it => rank(newcomer, it))

    var expected = copy team.lineup, walking: Int? = team.squad.size
    for position in room?.path else [] { walking = replace(edit expected[position], walking) }
    team.sign(newcomer)
    expect team.lineup == expected
  }
}

// A slow model, which works forward from the newcomer and tries every chain.
fn shortest_chain(team: Team, mover: Skills, visited: List<Int>) -> Size? {
  var lengths = List<Size>()
  for position in mover {
    if visited.has(position) { continue }
    displaced = team.lineup[position] else return 1
    if shortest_chain(team, team.squad[displaced], visited + [position]) is some(rest) {
      lengths.push(rest + 1)
    }
  }

  lengths.min()
}

// The chain with the lowest rank wins. The last tie is in field order, from the empty position
// back.
fn rank(newcomer: Skills, chain: [Int]) -> (Int, Bool, List<Int>) {
  (chain.size, chain[0] != newcomer[0], chain.reversed())
}

fn all_chains(team: Team, mover: Skills, so_far: List<Int>) -> List<List<Int>> {
  mover.filter(position => not so_far.has(position)).flat_map(position => {
    chain = so_far + [position]
    displaced = team.lineup[position] else return List.filled(1, chain)
    all_chains(team, team.squad[displaced], chain)
  })
}
