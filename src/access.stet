// Who may see and do what. Queries and mutations get their rows from these functions, and don't
// test the user themselves.
import calls
import server/backend { User }
import server/private_rows { Private, Reader }
import server/store
import ../share/roles { Role }
import ../share/standing { Standing }
import ./fielding { are_distinct, is_full_lineup, signed_among }
import ./rows { Conversation, Event, Offer, Player }
import ./squad { Squad }
import ./state { State }

pub fn can_scout(user: User) -> Bool { user.role >= Role.scout.rank() }
pub fn can_manage(user: User) -> Bool { user.role >= Role.manager.rank() }

pub fn check_can_add(user: User) {
  if not can_scout(user) {
    fail calls.forbidden("Only scouts and the manager enter players.")
  }
}

pub fn check_can_manage(user: User) {
  if not can_manage(user) { fail calls.forbidden("Only the manager can see that.") }
}

pub type Action = read | update | rename | take_on | hand_over | read_talks | talk | decide

// Whose player this is, from the user's side.
type Tie = mine | theirs | nobodys

// The first row that matches wins.
table player_rules(action: Action, role: Role, tie: Tie, standing: Standing) -> Str? {
  :read    | _        | _                   | _                     => none
  :decide  | :manager | _                   | _                     => none
  :decide  | _        | _                   | _                     => "Only the manager can do that."
  _        | :coach   | _                   | _                     => "Only scouts and the manager can do that."
  :take_on | _        | :nobodys            | :prospect or :offered => none
  :take_on | _        | :nobodys            | _                     => "This player is no longer a prospect."
  :take_on | _        | :mine               | _                     => "You're already their scout."
  :take_on | _        | :theirs             | _                     => "Another scout has already taken them on."
  :talk    | _        | :theirs or :nobodys | _                     => "You aren't this player's scout."
  _        | :manager | _                   | _                     => none
  :update  | _        | _                   | :signed               => "Only the manager edits a signed player."
  :rename  | _        | :mine               | :prospect             => none
  :rename  | _        | :mine               | _                     => "Only the manager renames a player after an offer or a decision."
  _        | _        | :mine               | _                     => none
  _        | _        | _                   | _                     => "You aren't this player's scout."
}

// The table in NOTES.md, which `player_rules` has to match.
spec fn may(user: User, saved: Player, action: Action) -> Bool {
  is_manager = user.role >= Role.manager.rank()
  is_scout = user.role >= Role.scout.rank()
  is_their_scout = is_scout and saved.scout_id == user.id
  match action {
    :read => true
    :take_on => is_scout and saved.scout_id is none and saved.standing is :prospect | :offered
    :update => is_manager or (is_their_scout and saved.standing is not :signed)
    :rename => is_manager or (is_their_scout and saved.standing is :prospect)
    :hand_over | :read_talks => is_manager or is_their_scout
    :talk => is_their_scout
    :decide => is_manager
  }
}

// Returns why `user` may not do `action` to this player, or none if they may.
fn refusal(user: User, saved: Player, action: Action) -> Str? {
  claim if action is :decide { (result is none) == can_manage(user) }
  claim (result is none) == may(user, saved, action)

  tie: Tie = match saved.scout_id {
    some(id) => if id == user.id { :mine } else { :theirs }
    none => :nobodys
  }

  player_rules(action, roles.with_rank(user.role), tie, saved.standing)
}

// The page offers just these, so it has no rules of its own.
pub fn allowed(user: User, saved: Player) -> List<Action> {
  claim every action: Action { result.has(action) == may(user, saved, action) }

  Action.all.filter(action => refusal(user, saved, action) is none)
}

// Returns the player if `user` may do `action` to them. Otherwise the page shows why they may not.
pub fn player(db: State, user: User, id: Str, action: Action) -> Player {
  claim succeeds == (db.players.row(id) is some(row) and may(user, row, action))

  saved = db.players.get(id) else fail calls.not_found("That player isn't on the list.")
  if refusal(user, saved, action) is some(reason) { fail calls.forbidden(reason) }
  saved
}

// Everyone in the club may see the whole list.
pub fn players(db: State, _user: User) -> List<(Text, Player)> {
  claim identical(result, db.players.entries()) and are_distinct(result)

  db.players.all().to_list()
}

pub fn current_squad(db: State, user: User) -> Squad {
  spec signed = signed_among(db.players.entries())
  claim result.has_signed_of(db.players.entries()) and result.keeps(db.kept)
  claim if is_full_lineup(signed, db.lineup) { result.placing() == db.lineup } by {
    fielding.order_is_ignored(result.members, signed)
  }

  squad.current(players(db, user), db.lineup, db.kept)
}

// For a caller that needs both. Reading the list copies every row, so this only does that once.
pub fn players_and_squad(db: State, user: User) -> (List<(Text, Player)>, Squad) {
  claim identical(result.0, players(db, user)) and identical(result.1, current_squad(db, user))

  listed = players(db, user)
  current = squad.current(listed, db.lineup, db.kept)
  (listed, current)
}

pub fn squad_to_line_up(db: State, user: User) -> Squad {
  claim succeeds == can_manage(user)
  claim if succeeds { identical(result, current_squad(db, user)) }

  if not can_manage(user) { fail calls.forbidden("Only the manager chooses the lineup.") }
  current_squad(db, user)
}

// A player's events with their ids, oldest first.
pub fn history(db: State, user: User, id: Str) -> List<(Text, Event)> {
  _ = player(db, user, id, :read)
  db.history.all().under(id).to_list().map(((key, event)) => (key.1, event))
}

// A player's conversations with their ids, oldest first.
pub fn conversations(db: State, user: User, id: Str) -> List<(Text, Conversation)> {
  claim succeeds
    == (db.players.get(id) is some(saved)
      and (can_manage(user) or (can_scout(user) and saved.scout_id == user.id)))
  claim if succeeds { are_rows_under(db.conversations, id, result) }

  _ = player(db, user, id, :read_talks)
  open_rows(db.conversations, private_rows.read_as(id))
}

pub fn may_delete(user: User, saved: Player, said: Conversation) -> Bool {
  claim result == (can_scout(user) and saved.scout_id == user.id and said.author_id == user.id)

  refusal(user, saved, :talk) is none and said.author_id == user.id
}

pub fn check_can_delete(db: State, user: User, id: Str, conversation_id: Str) {
  saved = player(db, user, id, :talk)
  (_, said) = conversations(db, user, id).first_where(it => it.0 == conversation_id)
    else fail calls.not_found("That conversation is no longer there.")
  if not may_delete(user, saved, said) {
    fail calls.forbidden("Only its author can delete a conversation.")
  }
}

// The offers to a player with their ids, oldest first.
pub fn offers(db: State, user: User, id: Str) -> List<(Text, Offer)> {
  claim succeeds == (db.players.has(id) and can_manage(user))
  claim if succeeds { are_rows_under(db.offers, id, result) }

  _ = player(db, user, id, :decide)
  open_rows(db.offers, private_rows.read_as(id))
}

// `found` has all of this player's rows, and no others.
spec fn are_rows_under<T: Copy + Owned>(
  table: store.Table<(Text, Text), Private<T>>,
  id: Text,
  found: [(Text, T)],
) -> Bool {
  (every it in found { identical(table.row((id, it.0)), some(Private(id, it.1))) })
    and found.size == table.count_in(:under(id))
}

fn open_rows<T: Copy + Owned>(
  table: store.Table<(Text, Text), Private<T>>,
  reader: Reader,
) -> List<(Text, T)> {
  claim are_rows_under(table, reader.owner, result)

  table.all().under(reader.owner).to_list().map(((key, stored)) => {
    (key.1, copy (stored.read(reader) else panic("a row belongs to the player that it's under")))
  })
}
