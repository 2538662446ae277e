// What it would do to the field to sign a player, or to release one who has signed.
import ./places { Change }
import ./rows { Player }
import ./squad { Squad }

// `before` and `after` count the positions filled. `rivals` names the prospects who are needed now,
// and then wouldn't be. `changes` has what a release would do to the other players, and
// `kept_moved` what a signing would do to those who are kept.
pub data Impact {
  before: Int,
  after: Int,
  rivals: List<Text>,
  changes: List<Change>,
  kept_moved: List<Change>,
}

pub fn Impact.new(players: [(Text, Player)], before: Squad, id: Str, player: Player) -> Impact {
  is_release = player.standing is :signed
  after = if is_release {
    before.without(id)
  } else {
    Squad(before.members.filter(it => it.0 != id) + [(Text(id), copy player)])
  }

  rivals = players.filter(((other_id, other)) => {
    other_id != id and before.needs(other_id, other) and not after.needs(other_id, other)
  })

  moves = if before.fit(id, player) is :needed(shown) { shown.moves } else { [] }
  Impact {
    before: before.filled(),
    after: after.filled(),
    rivals: rivals.map(it => it.1.profile.name),
    changes: if is_release { before.changes_to(after) } else { [] },
    kept_moved: moves.filter(it => it.ends_keeping),
  }
}
