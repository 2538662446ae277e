// What it would do to the field to sign a player, or to release one who has signed.
import ./fielding { are_distinct }
import ./rows { Player }
import ./squad { Squad }

// `before` and `after` count the positions filled. `rivals` names the prospects who are needed now,
// and then wouldn't be.
pub data Impact { before: Int, after: Int, rivals: List<Text> }

pub fn Impact.new(players: [(Text, Player)], id: Str, player: Player) -> Impact {
  proved require are_distinct(players)

  signed = squad.signed(players)
  var changed = signed.filter(it => it.0 != id)
  if player.standing is not :signed { changed.push((id, player)) }

  (before, after) = (Squad(signed), Squad(changed))
  rivals = players.filter(((other_id, other)) => {
    other_id != id and before.needs(other_id, other) and not after.needs(other_id, other)
  })

  Impact {
    before: before.filled(),
    after: after.filled(),
    rivals: rivals.map(it => it.1.profile.name),
  }
}
