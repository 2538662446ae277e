// A scout's record of their conversations with a player.
import time { Date }
import server/backend { Tx, User }
import server/private_rows { Private }
import ../share/talks { Channel, Interest, Summary }
import ./access
import ./calendar
import ./history
import ./rows { Conversation, Player }
import ./state { State }

pub data Logged {
  key id: Text,
  author: Text,
  at: Moment,
  channel: Channel,
  summary: Text,
  may_delete: Bool,
}

// Gives the newest first.
export query list(user: User, db: State, id: Text) -> List<Logged> {
  player = access.player(db, user, id, :read_talks)
  access.conversations(db, user, id).reversed().map(((conversation_id, saved)) => Logged {
    id: conversation_id,
    author: db.name_of(saved.author_id),
    at: saved.at,
    channel: saved.channel,
    summary: saved.summary,
    may_delete: access.may_delete(user, player, saved),
  })
}

// The whole club sees `interest` and `follow_up`, and the rest is private.
pub data Entry { channel: Channel, summary: Summary, interest: Interest, follow_up: Date? = none }

export mutation log(user: User, edit db: State, edit tx: Tx, id: Text, entry: Entry) {
  var player = access.player(db, user, id, :talk)
  if entry.follow_up is some(day) { calendar.check_not_past(day, tx.now, "follow_up") }
  player.interest = entry.interest
  player.follow_up = next_follow_up(player, entry, calendar.date_at(tx.now))
  db.players.put(id, player)

  said = Conversation {
    author_id: user.id,
    at: tx.now,
    channel: entry.channel,
    summary: entry.summary,
  }

  db.conversations.insert((id, tx.new_id()), Private(id, said))
  history.record(edit db, edit tx, id, :talked(entry.interest))
}

// A conversation settles a follow-up that was due, but not one that's still ahead.
fn next_follow_up(player: Player, entry: Entry, today: Date) -> Date? {
  if not player.standing.is_open() { return none }
  if entry.follow_up is not none { return entry.follow_up }
  planned = try player.follow_up
  if planned > today { planned } else { none }
}

// For one that was logged by mistake.
export mutation delete(user: User, edit db: State, edit tx: Tx, id: Text, conversation_id: Text) {
  access.check_can_delete(db, user, id, conversation_id)
  db.conversations.remove((id, conversation_id))
  history.record(edit db, edit tx, id, :deleted_conversation)
}
