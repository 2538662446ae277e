import ./matching { filled }

fn lineup_of(players: [Int?]) -> Lineup { List.filled_by(9, at => players.get(at) else none) }

test "an empty squad has an empty field" {
  expect best_lineup([], lineup_of([]), each(Aim.fewest_changes, :best_positions)) == lineup_of([])
}

test "two players swap, if that's the only way to stay as full" {
  expect best_lineup([[0, 1], [1, 0]], lineup_of([0, 1]), :placing(0, 1)) == lineup_of([1, 0])
}

test "a tie goes to the best position, and then to whoever signed first" {
  expect best_lineup([[1, 0], [1], [0]], lineup_of([none, 1]), :fewest_changes) == lineup_of([2, 1])
  expect best_lineup([[0], [0]], lineup_of([]), :fewest_changes) == lineup_of([0])
}

test "everyone moves to reach their best, or leaves it to fill one more" {
  ring: List<Skills> = List.filled_by(9, at => [(at + 1) % 9, at])
  today = List.filled_by(9, at => some(Int(at)))
  expect best_lineup(ring, today, :fewest_changes) == today
  expect best_lineup(ring, today, :best_positions) == lineup_of([8, 0, 1, 2, 3, 4, 5, 6, 7])

  chain: List<Skills> = List.filled_by(8, at => [at, at + 1]) + [[0]]
  expect best_lineup(chain, lineup_of(today[..8]), each(Aim.fewest_changes, :best_positions))
    == lineup_of([8, 0, 1, 2, 3, 4, 5, 6, 7])
}

test "room is made around a kept player, however many changes that takes" {
  // Position 8 is filled by moving player 7, or else by moving the seven others.
  chain: List<Skills> = List.filled_by(7, at => [at, if at == 6 { 8 } else { at + 1 }])
  squad = chain + [[7, 8], [7, 0]]
  today = lineup_of([0, 1, 2, 3, 4, 5, 6, 7])
  aim = each(Aim.fewest_changes, :best_positions)
  expect best_lineup(squad, today, aim) == lineup_of([0, 1, 2, 3, 4, 5, 6, 8, 7])
  expect best_lineup(squad, today, aim, kept: [7]) == lineup_of([8, 0, 1, 2, 3, 4, 5, 7, 6])
}

test "eight kept players all move, if that's the only way to fill the ninth position" {
  chain: List<Skills> = List.filled_by(8, at => [at, at + 1]) + [[0]]
  expect best_lineup(chain, lineup_of([0, 1, 2, 3, 4, 5, 6, 7]), :fewest_changes, kept: range_of(8))
    == lineup_of([8, 0, 1, 2, 3, 4, 5, 6, 7])
}

// Up to eight players compete for five positions, so that there are many ties.
type Spot = Int where 0 <= it < 5
type Drawn = List<(Spot, Spot, Spot)> where 1 <= it.size <= 8

test "it's the best of all the lineups that there are" (
  drawn: Drawn,
  places: List<Spot?>,
  pick: u8,
  keeps: [Bool; 5],
) {
  squad: List<Skills> = drawn.map(((best, second, third)) => {
    [Int(best)] + range_of(5).filter(at => at != best and (at == second or at == third))
  })

  // Today's lineup needn't be full, or playable, as after a release or a change of positions.
  var today = lineup_of([])
  for player, place in places {
    if player < squad.size and place is some(position) { today[position] = player }
  }

  kept = range_of(5).filter(at => keeps[at] and today[at] is not none)
  player = Int(pick) % squad.size
  lineups = all_lineups(squad, 0, lineup_of([]))
  aims: List<Aim> = [:fewest_changes, :best_positions]
  for aim in aims + squad[player].map(position => Aim.placing(player, position)) {
    allowed = lineups.filter(it => aim is not :placing(_, position) or it[position] == player)
    expect best_lineup(squad, today, aim) == allowed.min_by(it => rank(squad, today, aim, it))
    expect best_lineup(squad, today, aim, kept: kept) == allowed.min_by(it => {
      (-filled(it), kept.count(at => it[at] != today[at]), rank(squad, today, aim, it))
    })
  }
}

fn range_of(count: Int) -> List<Int> { List.filled_by(count, at => Int(at)) }

// A slow model, from NOTES.md. The lineup with the lowest rank wins.
fn rank(squad: [Skills], today: [Int?], aim: Aim, lineup: [Int?]) -> (Int, Int, Int, List<Int>) {
  everyone = range_of(squad.size)
  changes = everyone.count(it => lineup.find(some(it)) != today.find(some(it)))
  at_best = everyone.count(it => lineup[squad[it][0]] == it)
  last_tie = everyone.map(it => match lineup.find(some(it)) {
    some(position) => if position == squad[it][0] { -1 } else { Int(position) }
    none => 9
  })

  if aim is :best_positions { return (-filled(lineup), -at_best, changes, last_tie) }
  (-filled(lineup), changes, -at_best, last_tie)
}

fn all_lineups(squad: [Skills], player: Int, so_far: Lineup) -> List<Lineup> {
  if player == squad.size { return [so_far] }
  var found = all_lineups(squad, player + 1, so_far)
  for position in squad[player] {
    if so_far[position] is not none { continue }
    var next = copy so_far
    next[position] = player
    found.append(all_lineups(squad, player + 1, next))
  }

  found
}
