// The lineup that a squad goes to after a release, an edit or the manager's choice. arranging.stet
// has the search.
part of squad

// What was asked for would leave only this many positions filled.
pub data LessFull { filled: Int }

// The members in the best lineup to go to from `today`.
fn Squad.arranged(self, today: Squad, aim: Aim) -> Squad {
  claim if succeeds {
    identical(result.members, @members)
      and result.filled() == @filled()
      and result.keeps(today.kept())
  }

  lineup = arranging.best_lineup(@team.squad, @numbered(today.ids()), aim, kept: today.team.kept)
  filled = matching.filled(lineup)
  if filled < @filled() { fail LessFull { filled } }
  team = @team.lined_up(lineup) else panic("the search gives a playable lineup")
  Squad { members: @members, team }.keeping(today.kept())
}

// Fills all that the members can, with the fewest changes from a lineup that no longer fits them.
fn Squad.mended(self, today: Squad) -> Squad {
  claim identical(result.members, @members) and result.keeps(today.kept())

  @arranged(today, :fewest_changes) catch _ { panic("the search fills all that the squad can") }
}

// The squad once this member has been released.
pub fn Squad.without(self, id: Str) -> Squad {
  claim identical(result.members, @members.filter(it => it.0 != id))

  Squad(@members.filter(it => it.0 != id)).mended(self)
}

// The squad once this member has been edited.
pub fn Squad.with_profile(self, id: Str, profile: Profile) -> Squad {
  claim result.members.size == @members.size
  claim every i, (member_id, player) in @members {
    identical(
      result.members[i],
      (member_id, if member_id == id { Player { ..player, profile } } else { player }),
    )
  }

  edited = @members.map(it => if it.0 == id { (it.0, Player { ..it.1, profile }) } else { it })
  Squad(edited).mended(self)
}

pub fn Squad.at_best_positions(self) -> Squad {
  claim identical(result.members, @members) and result.filled() == @filled()

  @arranged(self, :best_positions) catch _ { panic("today's lineup is as full") }
}

// `id` is a member who can play there.
pub fn Squad.with_player_at(self, id: Str, position: Position) -> Squad {
  claim if succeeds {
    identical(result.members, @members) and result.filled() == @filled()
  }

  player = @number(id) else panic("only a member is placed")
  @arranged(self, :placing(player, Int(position)))
}

pub fn Squad.count_at_best(self) -> Int {
  Position.all.count(position => {
    @team.lineup[Int(position)] is some(player)
      and @members[player].1.profile.best_position == position
  })
}
