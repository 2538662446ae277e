// A profile as it's edited. A form merges two people's changes a field at a time, and one's best
// position with the other's ticks would be what neither meant. So here those are one field.
import ./positions { Position }
import ./profile { ClubName, PlayerName, Profile, Report }

// The best is first.
pub type Positions = List<Position> where it.size >= 1, "Choose their best position."

pub data Details { name: PlayerName, club: ClubName, positions: Positions, report: Report }

pub fn Details.of(profile: Profile) -> Details {
  Profile { name, club, best_position, other_positions, report } = profile
  Details { name, club, positions: [best_position] + other_positions, report }
}

pub fn Details.profile(self) -> Profile {
  Profile {
    name: @name,
    club: @club,
    best_position: @positions[0],
    other_positions: @positions[1..],
    report: @report,
  }
}
