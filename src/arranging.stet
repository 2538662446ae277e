// Finds the best lineup to go to from today's, and the best prospects to add to it. Players and
// positions are numbers, as in matching.stet. A player's place is a position, or none for the
// reserve.
import ./matching { Lineup, position_count, Skills }

// Each of these first fills as many positions as it can, and then moves as few kept players as it
// can.
pub type Aim =
  | fewest_changes
  | placing(player: Int, position: Int)  // with the fewest changes that put them there
  | best_positions

// `today` may have a player at a position that they can no longer play. `kept` has the positions
// whose players are kept there.
pub fn best_lineup(squad: [Skills], today: [Int?], aim: Aim, kept: [Int] = []) -> Lineup {
  worth_most(List.filled_by(squad.size, player => {
    was = today.find(some(player)).map(position => Int(position))
    options_for(squad[player], place => {
      is_asked_for = place is some(position) and aim == :placing(player, position)
      (fills, stays_kept) = (place is not none, is_left_alone(player, place, today, kept))
      (is_best, is_unchanged) = (place == squad[player].first(), place == was)
      if aim is :best_positions {
        weigh([fills, stays_kept, is_best, is_unchanged])
      } else {
        weigh([is_asked_for, fills, stays_kept, is_unchanged, is_best])
      }
    })
  }))
}

// The fewest prospects who fill the most with this squad, by their places in `prospects`. Of those,
// it chooses the ones that move the fewest kept players, and then the earliest.
pub fn best_recruits(
  squad: [Skills],
  prospects: [Skills],
  today: [Int?],
  kept: [Int],
) -> List<Int> {
  // The last tie goes to the lowest sum of the prospects' numbers, which is always less than this.
  number_limit = position_count * Int(prospects.size)
  everyone = squad + prospects
  lineup = worth_most(List.filled_by(everyone.size, player => {
    options_for(everyone[player], place => {
      is_recruited = player >= squad.size and place is not none
      worth =
        weigh([place is not none, not is_recruited, is_left_alone(player, place, today, kept)])
      worth * number_limit - (if is_recruited { player - squad.size } else { 0 })
    })
  }))

  lineup.filter_map(player => some((try player) - squad.size)).filter(it => it >= 0).sorted()
}

fn is_left_alone(player: Int, place: Int?, today: [Int?], kept: [Int]) -> Bool {
  place is some(position) and kept.has(position) and today[position] == player
}

// At most this many players have different places in two lineups.
const most_changes = 2 * position_count

// What a player's place is worth, given its merits with the most important first. Summed over a
// lineup, one more of any merit outweighs all those after it.
fn weigh(merits: [Bool]) -> Int {
  var worth = 0
  for has_merit in merits {
    worth = worth * (most_changes + 1) + (if has_merit { 1 } else { 0 })
  }

  worth
}

// A set of positions has a bit for each.
const set_count = 512
const every_position = set_count - 1

// Gives each player one of their options, so that together they're worth the most.
fn worth_most(options: [List<Option>]) -> Lineup {
  // most[player][free] is the most that this player and the later ones are worth, given those
  // positions to share.
  var most = List.filled(options.size + 1, [0; set_count])
  for player in reverse 0..options.size {
    for free in 0..set_count {
      most[player][free] = best_option(options[player], free, most[player + 1]).1
    }
  }

  var lineup: Lineup = List.filled(position_count, none), free = every_position
  for player in 0..options.size {
    (option, _) = best_option(options[player], free, most[player + 1])
    if option.place is some(position) { lineup[position] = player }
    free -= option.uses
  }

  lineup
}

data Option { place: Int?, uses: Int, worth: Int }

// Gives them in the order that settles a tie: their best position, their others, and the reserve.
fn options_for(skills: Skills, worth_at: fn(Int?) -> Int) -> List<Option> {
  places: List<Int?> = skills.map(position => some(position)) + [none]
  places.map(place => Option {
    place,
    uses: if place is some(position) { 1 << position } else { 0 },
    worth: worth_at(place),
  })
}

// Returns the first of the best options, and its worth together with the later players'.
fn best_option(options: [Option], free: Int, later: [Int]) -> (Option, Int) {
  var best: (Option, Int)? = none
  for option in options {
    if (option.uses & free) != option.uses { continue }
    total = option.worth + later[free - option.uses]
    if best is not some((_, most)) or total > most { best = (option, total) }
  }

  best else panic("there's always room in the reserve")
}
