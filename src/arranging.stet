// Finds the best lineup to go to from today's. Players and positions are numbers, as in
// matching.stet. A player's place is a position, or none for the reserve.
import ./matching { Lineup, Skills }

// Each of these first fills as many positions as it can, and then moves as few kept players as it
// can.
pub type Aim =
  | fewest_changes
  | placing(player: Int, position: Int)  // with the fewest changes that put them there
  | best_positions

// A set of positions has a bit for each.
const set_count = 512
const every_position = set_count - 1

// `today` may have a player at a position that they can no longer play. `kept` has the positions
// whose players are kept there.
pub fn best_lineup(squad: [Skills], today: [Int?], aim: Aim, kept: [Int] = []) -> Lineup {
  worth_most(
    List.filled_by(squad.size, player => options_of(player, squad[player], today, kept, aim))
  )
}

// The fewest prospects who fill the most with this squad, by their places in `prospects`. Of those,
// it chooses the ones that move the fewest kept players, and then the earliest.
pub fn best_recruits(
  squad: [Skills],
  prospects: [Skills],
  today: [Int?],
  kept: [Int],
) -> List<Int> {
  // Each amount outweighs all the smaller ones in a lineup, down to the prospects' own numbers.
  left_alone = 10 * Int(prospects.size)
  (signing, filling) = (10 * left_alone, 100 * left_alone)
  everyone = squad + prospects
  lineup = worth_most(List.filled_by(everyone.size, player => {
    cost = if player < squad.size { 0 } else { signing + player - squad.size }
    options_for(everyone[player], place => {
      position = place else return 0
      is_left_alone = kept.has(position) and today[position] == player
      filling - cost + (if is_left_alone { left_alone } else { 0 })
    })
  }))

  lineup.filter_map(player => some((try player) - squad.size)).filter(it => it >= 0).sorted()
}

// Gives each player one of their options, so that together they're worth the most.
fn worth_most(options: [List<Option>]) -> Lineup {
  // most[player][free] is the most that this player and the later ones are worth, given those
  // positions to share.
  var most = List.filled(options.size + 1, [0; set_count])
  for player in reverse 0..options.size {
    for free in 0..set_count {
      most[player][free] = best_option(options[player], free, most[player + 1]).1
    }
  }

  var lineup: Lineup = List.filled(matching.position_count, none), free = every_position
  for player in 0..options.size {
    (option, _) = best_option(options[player], free, most[player + 1])
    if option.place is some(position) { lineup[position] = player }
    free -= option.uses
  }

  lineup
}

data Option { place: Int?, uses: Int, worth: Int }

// Gives them in the order that settles a tie: their best position, their others, and the reserve.
fn options_for(skills: Skills, worth_at: fn(Int?) -> Int) -> List<Option> {
  places: List<Int?> = skills.map(position => some(position)) + [none]
  places.map(place => Option {
    place,
    uses: if place is some(position) { 1 << position } else { 0 },
    worth: worth_at(place),
  })
}

fn options_of(player: Int, skills: Skills, today: [Int?], kept: [Int], aim: Aim) -> List<Option> {
  was = today.find(some(player)).map(position => Int(position))
  is_kept = was is some(position) and kept.has(position)
  options_for(
    skills,
    place => worth(
      aim,
      player,
      place,
      is_change: place != was,
      is_kept: is_kept,
      is_best: place == skills.first(),
    ),
  )
}

// Each amount outweighs all the smaller ones in a lineup, which has at most 18 changes.
fn worth(aim: Aim, player: Int, place: Int?, is_change: Bool, is_kept: Bool, is_best: Bool) -> Int {
  (change_cost, best_bonus) = if aim is :best_positions { (1, 100) } else { (100, 1) }
  cost = if is_change { change_cost } else { 0 }
  position = place else return -cost
  asked_for = if aim == :placing(player, position) { 10_000_000 } else { 0 }
  left_alone = if is_kept and not is_change { 10_000 } else { 0 }
  asked_for + 100_000 + left_alone + (if is_best { best_bonus } else { 0 }) - cost
}

// Returns the first of the best options, and its worth together with the later players'.
fn best_option(options: [Option], free: Int, later: [Int]) -> (Option, Int) {
  var best: (Option, Int)? = none
  for option in options {
    if (option.uses & free) != option.uses { continue }
    total = option.worth + later[free - option.uses]
    if best is not some((_, most)) or total > most { best = (option, total) }
  }

  best else panic("there's always room in the reserve")
}
