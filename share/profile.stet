// What a scout enters about a player. A form shows the message that follows each `where`.
import unicode
import ./positions { Position }

pub type PlayerName = Text
  where not unicode.trim(it).is_empty() and it.char_count() <= 60,
    "Enter a name of up to 60 characters."

pub type ClubName = Text where it.char_count() <= 60, "Keep the club's name to 60 characters."
pub type Report = Text where it.char_count() <= 2_000, "Keep the report to 2,000 characters."

pub data Profile {
  name: PlayerName,
  club: ClubName = "",
  best_position: Position,
  other_positions: List<Position> = [],
  report: Report = "",
}

// Every position that they can play, once each, with their best first.
pub fn Profile.positions(self) -> List<Position> {
  claim every position: Position {
    result.has(position) == (position == @best_position or @other_positions.has(position))
  }

  [@best_position] + Position.all.filter(it => it != @best_position and @other_positions.has(it))
}

// The profile as it's saved, with no stray spaces and no position given twice.
pub fn Profile.tidied(self) -> Profile {
  claim result.best_position == @best_position
  claim every position: Position {
    result.other_positions.has(position)
      == (position != @best_position and @other_positions.has(position))
  }

  Profile {
    name: unicode.trim(@name),
    club: unicode.trim(@club),
    best_position: @best_position,
    other_positions: @positions()[1..],
    report: unicode.trim(@report),
  }
}
