// What the page is told about the field: who is where, who would change place, and how each player
// fits. The spec functions say what it means for that to be true.
import ../share/positions { Position }
import ./fielding { is_at, Placing }

pub data Named { key id: Text, name: Text }

// `is_wanted` says that signing anyone who can play here would fill one more position.
pub data Spot { key position: Position, player: Named?, is_wanted: Bool, is_kept: Bool }

// One player getting another place, where none is the reserve. `ends_keeping` says that they were
// kept at `from`. A change from one position to another is called a move.
pub data Change { player: Named, from: Position?, to: Position?, ends_keeping: Bool }

// Places sort as `Position.all` does, and then the reserve.
pub fn order_of(place: Position?) -> Int { place.map(it => Int(it)) else 9 }

// Each of these changes happens between `before` and `after`, and nobody else's place changes.
pub spec fn are_all_changes(changes: [Change], before: [Text?], after: [Text?]) -> Bool {
  before.size == 9
    and after.size == 9
    and (every change in changes {
      change.from != change.to
        and is_at(before, change.player.id, change.from)
        and is_at(after, change.player.id, change.to)
    })
    and every at in 0..9 {
      before[at] == after[at] or (is_among(changes, before[at]) and is_among(changes, after[at]))
    }
}

spec fn is_among(changes: [Change], id: Text?) -> Bool {
  id is none or any change in changes { id == change.player.id }
}

// How room is made for a prospect. They take the position `takes`, each move makes way for the one
// before it, and `fills` is the position that's no longer empty.
pub data Reshuffle { takes: Position, moves: List<Change>, fills: Position }

// Signing `id` and making these moves, and no others, turns `before` into `after`.
pub spec fn Reshuffle.turns(self, id: Str, before: [Text?], after: [Text?]) -> Bool {
  before.size == 9
    and after.size == 9
    and after[Int(@takes)] == id
    and (every i, move in @moves {
      move.from is some(from)
        and move.to is some(to)
        and move.from == @taken_after(i)
        and from != to
        and before[Int(from)] == move.player.id
        and after[Int(to)] == move.player.id
    })
    and @taken_after(@moves.size) == @fills
    and before[Int(@fills)] is none
    and every at in 0..9 {
      at == Int(@takes)
        or @moves.any(move => move.to == Position.all[at])
        or after[at] == before[at]
    }
}

// The position that was taken last, once `count` of the moves have been made.
pub spec fn Reshuffle.taken_after(self, count: Int) -> Position? {
  if count == 0 { @takes } else { @moves.get(count - 1)?.to }
}

pub type Fit = plays(Position) | reserve | needed(Reshuffle) | not_needed | out_of_talks

// If a prospect with this fit signs, the field goes from `before` to `after`.
pub spec fn Fit.foresees(self, id: Str, before: [Text?], after: [Text?]) -> Bool {
  match self {
    :needed(shown) => shown.turns(id, before, after)
    :not_needed => after == before
    else => false
  }
}

pub spec fn placing_in(spots: [Spot]) -> Placing { spots.map(spot => spot.player?.id) }
