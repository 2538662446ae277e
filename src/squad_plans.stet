// The squad that What if draws, and the prospects whom Fill the gaps adds to it.
part of squad

// A plan follows the order of ticking, and ends as few keepings as it can. Neither way of making
// one does both. Signing in turn gives a gap to whoever was ticked first, but can't look ahead, so
// it may end a keeping for nothing. The search never does, but it goes by the fewest changes and
// not by the ticks. So the search is only used when it saves a keeping.
pub fn Squad.with_all_signed(self, ticked: [(Text, Player)]) -> Squad {
  proved require are_distinct(ticked)
  proved require every it in ticked { not @members.any(member => member.0 == it.0) }
  claim every it in result.members { @members.has(it) or ticked.has(it) }
  claim every it in @members { result.members.has(it) }
  claim every it in ticked { result.members.has(it) }
  claim result.keeps(@kept())

  in_turn = @signed_in_turn(@signing_order(ticked))
  if in_turn.kept() == @kept() { return in_turn }
  searched = in_turn.mended(self)
  if searched.kept().size > in_turn.kept().size { searched } else { in_turn }
}

// The order of ticking, with those who would move a kept player put off to the end. A later
// prospect may fill the same gap without that, and the plan then has no need of the search.
fn Squad.signing_order(self, ticked: [(Text, Player)]) -> List<(Text, Player)> {
  claim is_permutation(result, ticked)
  claim if are_distinct(ticked) { are_distinct(result) }

  if @kept().is_empty() { return ticked }
  var tried = copy self, kept_moved = Map<Text, Int>()
  for (id, prospect) in ticked {
    :needed(shown) = tried.fit(id, prospect) else continue
    count = shown.moves.count(move => move.ends_keeping)
    if count == 0 { tried.sign(id, prospect) } else { kept_moved[id] = count }
  }

  ticked.sorted_by(it => kept_moved.get(it.0) else 0)
}

// Unlike real signings, this still keeps a player who is moved away and then back.
fn Squad.signed_in_turn(self, prospects: [(Text, Player)]) -> Squad {
  proved require are_distinct(prospects)
  proved require every it in prospects { not @members.any(member => member.0 == it.0) }
  claim identical(result.members, @members + prospects) and result.keeps(@kept())

  var planned = copy self
  for done, (id, prospect) in prospects {
    invariant identical(planned.members, @members + prospects[..done])

    planned.sign(id, prospect)
  }

  planned.keeping(@kept())
}

// The ids of the prospects to add to this plan, which began from `today`. `prospects` has the most
// hopeful first, and `arranging.best_recruits` says which of them are chosen.
pub fn Squad.gap_fillers(self, today: Squad, prospects: [(Text, Player)]) -> List<Text> {
  // Another signing never makes someone needed who wasn't.
  needed = prospects.filter(((id, player)) => @needs(id, player))
  if needed.is_empty() { return [] }
  arranging.best_recruits(@team.squad, skills_of(needed), @numbered(today.ids()), today.team.kept)
    .map(number => needed[number].0)
}
