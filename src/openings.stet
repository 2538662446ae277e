// Works backward from the empty positions. A position can be opened if it's empty, or if its player
// can move to another that can be opened. A newcomer fills one more position exactly when they can
// play one that can be opened, and the lemmas at the end show why.
part of matching

// A way to open `position`. Each player on `path` has moved one step along it, to give `lineup`.
data Opening { position: Int, path: List<Int>, lineup: Lineup, kept_moved: Int = 0 }

// Any number of other moves costs less than moving one kept player.
fn Opening.cost(self) -> (Int, Int) { (@kept_moved, @path.size) }

fn is_open(found: [Opening], position: Int) -> Bool { found.any(it => it.position == position) }

// The search follows the cheapest opening first, so each position is opened as cheaply as it can
// be. While nobody is kept, that's breadth first.
fn openings(squad: [Skills], lineup: [Int?], kept: [Int]) -> List<Opening> {
  proved require is_playable(squad, lineup)
  claim are_sound(squad, lineup, result) and are_followed(squad, lineup, result, result.size)
  claim have_true_paths(lineup, result)

  var found = List<Opening>()
  for position in 0..position_count {
    if lineup[position] is none { found.push(Opening { position, path: [position], lineup }) }
  }

  var done: Size = 0
  while done < found.size {
    // Once `done` catches up with `found`, nobody else can move to an open position.
    invariant are_sound(squad, lineup, found) and are_followed(squad, lineup, found, done)
    invariant have_true_paths(lineup, found)

    gap = copy found[done]
    for position in 0..position_count {
      invariant done < found.size and found[done] == gap
      invariant are_sound(squad, lineup, found) and are_followed(squad, lineup, found, done)
      invariant have_true_paths(lineup, found)
      invariant every at in 0..position {
        if lineup[at] is some(other) and squad[other].has(gap.position) { is_open(found, at) }
      }

      player = lineup[position] else continue
      if is_open(found, position) or not squad[player].has(gap.position) { continue }
      after_move = swapped(gap.lineup, position, gap.position)
      proof extends_path(lineup, gap, position, after_move)
      kept_moved = gap.kept_moved + (if kept.has(position) { 1 } else { 0 })
      opening = Opening { position, path: [position] + gap.path, lineup: after_move, kept_moved }
      ahead = found[done + 1..].count(it => it.cost() <= opening.cost())
      found.insert(done + 1 + ahead, opening)
    }

    done += 1
  }

  found
}

fn swapped(lineup: [Int?], a: Int, b: Int) -> Lineup {
  proved require 0 <= a < lineup.size and 0 <= b < lineup.size
  claim has_same_players(lineup, result)
  claim result.size == lineup.size and result[a] == lineup[b] and result[b] == lineup[a]
  claim every at in 0..lineup.size { at == a or at == b or result[at] == lineup[at] }

  var changed: Lineup = lineup
  changed.swap(a, b)
  changed
}

// ## Why the search is right

spec fn has_same_players(a: [Int?], b: [Int?]) -> Bool {
  filled(a) == filled(b) and every player: Int { a.has(some(player)) == b.has(some(player)) }
}

// Each opening empties its position, leaves everyone on the field, and only touches open positions.
spec fn are_sound(squad: [Skills], lineup: [Int?], found: [Opening]) -> Bool {
  lineup.size == 9 and every it in found {
    is_playable(squad, it.lineup)
      and 0 <= it.position < 9
      and it.lineup[it.position] is none
      and has_same_players(lineup, it.lineup)
      and every at in 0..9 { is_open(found, at) or it.lineup[at] == lineup[at] }
  }
}

// Each opening's path leads to its lineup, and only crosses open positions.
spec fn have_true_paths(lineup: [Int?], found: [Opening]) -> Bool {
  every it in found {
    moves_along(it.path, none, lineup, it.lineup)
      and it.path[0] == it.position
      and every at in it.path { is_open(found, at) }
  }
}

proof fn extends_path(lineup: [Int?], gap: Opening, position: Int, after_move: Lineup) {
  require moves_along(gap.path, none, lineup, gap.lineup), gap.path[0] == gap.position
  require 0 <= position < 9, not gap.path.has(position), lineup[position] is not none
  require after_move.size == 9,
    after_move[position] is none,
    after_move[gap.position] == lineup[position]
  require every at in 0..9 {
    at == position or at == gap.position or after_move[at] == gap.lineup[at]
  }

  claim moves_along([position] + gap.path, none, lineup, after_move)
}

// Each position that isn't open has a player, who can't move to any of the first `done` openings.
spec fn are_followed(squad: [Skills], lineup: [Int?], found: [Opening], done: Int) -> Bool {
  is_playable(squad, lineup) and 0 <= done <= found.size and every at in 0..9 {
    is_open(found, at)
      or (lineup[at] is some(player)
        and every i in 0..done { not squad[player].has(found[i].position) })
  }
}

// Whoever can play an open position is at an open position now. If they were on the bench, the team
// could have filled one more. If they were anywhere else, the search would have opened that too.
proof fn is_at_open_position(team: Team, found: [Opening], opening: Opening, player: Int) {
  require are_sound(team.squad, team.lineup, found)
  require are_followed(team.squad, team.lineup, found, found.size)
  require found.has(opening),
    0 <= player < team.squad.size,
    team.squad[player].has(opening.position)
  claim any at in 0..9 { is_open(found, at) and team.lineup[at] == some(player) }

  if not team.lineup.has(some(player)) {
    fuller = opening.lineup.with_item_at(opening.position, some(player))
    prove is_playable(team.squad, fuller) and filled(fuller) > filled(team.lineup)
  }
}

// If the newcomer can't play an open position, then any other lineup has to fill those from the
// players who are at them now. So it fills no more of them, and the rest are all filled already.
proof fn no_lineup_is_fuller(team: Team, newcomer: Skills, found: [Opening], other: Lineup) {
  require are_sound(team.squad, team.lineup, found)
  require are_followed(team.squad, team.lineup, found, found.size)
  require every it in found { not newcomer.has(it.position) }
  require is_playable(team.squad + [newcomer], other)
  claim filled(other) <= filled(team.lineup)

  theirs = range_list(0, 9).filter(at => is_open(found, at) and other[at] is not none)
  ours = range_list(0, 9).filter(at => is_open(found, at) and team.lineup[at] is not none)
  our_players = ours.map(at => team.lineup[at])
  prove every it in found {
    if other[it.position] is not none { our_players.has(other[it.position]) }
  } by {
    is_at_open_position(team, found, it, other[it.position] else 0)
  }

  pigeonhole(theirs, at => other[at], our_players)
  prove theirs.size <= ours.size
  filled_in_two_parts(found, other)
  filled_in_two_parts(found, team.lineup)
}

proof fn filled_in_two_parts(found: [Opening], lineup: Lineup) {
  require lineup.size == 9
  claim filled(lineup)
    == range_list(0, 9).count(at => is_open(found, at) and lineup[at] is not none)
      + range_list(0, 9).count(at => not is_open(found, at) and lineup[at] is not none)
}

// Taking the newcomer out of a lineup leaves one that the team could already have played.
proof fn adds_at_most_one(team: Team, newcomer: Skills) {
  claim not can_beat(team.squad + [newcomer], filled(team.lineup) + 1)

  prove every other: Lineup {
    if is_playable(team.squad + [newcomer], other) { filled(other) <= filled(team.lineup) + 1 }
  } by {
    without_newcomer(team, newcomer, other)
  }
}

proof fn without_newcomer(team: Team, newcomer: Skills, other: Lineup) {
  require is_playable(team.squad + [newcomer], other)
  claim filled(other) <= filled(team.lineup) + 1

  if other.find(some(team.squad.size)) is some(at) {
    rest = other.with_item_at(at, none)
    prove is_playable(team.squad, rest) and filled(rest) == filled(other) - 1
  }
}
