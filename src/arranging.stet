// Finds the best lineup to go to from today's. Players and positions are numbers, as in
// matching.stet. A player's place is a position, or none for the reserve.
import ./matching { Lineup, Skills }

// Each of these first fills as many positions as it can, and then moves as few kept players as it
// can.
pub type Aim =
  | fewest_changes
  | placing(player: Int, position: Int)  // with the fewest changes that put them there
  | best_positions

// A set of positions has a bit for each.
const set_count = 512
const every_position = set_count - 1

// `today` may have a player at a position that they can no longer play. `kept` has the positions
// whose players are kept there.
pub fn best_lineup(squad: [Skills], today: [Int?], aim: Aim, kept: [Int] = []) -> Lineup {
  options =
    List.filled_by(squad.size, player => options_of(player, squad[player], today, kept, aim))

  // most[player][free] is the most that this player and the later ones are worth, given those
  // positions to share.
  var most = List.filled(squad.size + 1, [0; set_count])
  for player in reverse 0..squad.size {
    for free in 0..set_count {
      most[player][free] = best_option(options[player], free, most[player + 1]).1
    }
  }

  var lineup: Lineup = List.filled(matching.position_count, none), free = every_position
  for player in 0..squad.size {
    (option, _) = best_option(options[player], free, most[player + 1])
    if option.place is some(position) { lineup[position] = player }
    free -= option.uses
  }

  lineup
}

data Option { place: Int?, uses: Int, worth: Int }

// Gives them in the order that settles a tie: their best position, their others, and the reserve.
fn options_of(player: Int, skills: Skills, today: [Int?], kept: [Int], aim: Aim) -> List<Option> {
  was = today.find(some(player)).map(position => Int(position))
  is_kept = was is some(position) and kept.has(position)
  places: List<Int?> = skills.map(position => some(position)) + [none]
  places.map(place => Option {
    place,
    uses: if place is some(position) { 1 << position } else { 0 },
    worth: worth(
      aim,
      player,
      place,
      is_change: place != was,
      is_kept: is_kept,
      is_best: place == skills.first(),
    ),
  })
}

// Each amount outweighs all the smaller ones in a lineup, which has at most 18 changes.
fn worth(aim: Aim, player: Int, place: Int?, is_change: Bool, is_kept: Bool, is_best: Bool) -> Int {
  (change_cost, best_bonus) = if aim is :best_positions { (1, 100) } else { (100, 1) }
  cost = if is_change { change_cost } else { 0 }
  position = place else return -cost
  asked_for = if aim == :placing(player, position) { 10_000_000 } else { 0 }
  left_alone = if is_kept and not is_change { 10_000 } else { 0 }
  asked_for + 100_000 + left_alone + (if is_best { best_bonus } else { 0 }) - cost
}

// Returns the first of the best options, and its worth together with the later players'.
fn best_option(options: [Option], free: Int, later: [Int]) -> (Option, Int) {
  var best: (Option, Int)? = none
  for option in options {
    if (option.uses & free) != option.uses { continue }
    total = option.worth + later[free - option.uses]
    if best is not some((_, most)) or total > most { best = (option, total) }
  }

  best else panic("there's always room in the reserve")
}
