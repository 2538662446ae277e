// Who did what about a player. The whole club reads this, so it has no terms and nothing that was
// said.
import server/backend { Tx, User }
import ../share/positions { Position }
import ./access
import ./rows { Deed, Event }
import ./state { State }

pub fn record(edit db: State, edit tx: Tx, player_id: Str, deed: Deed) {
  claim any key: (Text, Text) {
    key.0 == player_id and (old db).history.row(key) is none and db.history.row(key)?.deed == deed
  }

  added: (Text, Text) = (player_id, tx.new_id())
  db.history.insert(added, Event { at: tx.now, user_id: tx.user_id, deed })
  prove (old db).history.row(added) is none and db.history.row(added)?.deed == deed
}

pub data Line { key id: Text, at: Moment, text: Text }

// Gives the newest first.
export query of_player(user: User, db: State, id: Text) -> List<Line> {
  access.history(db, user, id).reversed().map(((event_id, event)) => Line {
    id: event_id,
    at: event.at,
    text: "{db.name_of(event.user_id)} {describe(db, event.deed)}",
  })
}

fn describe(db: State, deed: Deed) -> Text {
  match deed {
    :entered => "entered them"
    :edited => "edited their details"
    :set_positions(positions) => "set their positions to {positions.map(it => it.code).join(", ")}"
    :took_on => "took them on"
    :handed_to(scout_id) => "handed them to {db.name_of(scout_id)}"
    :freed => "left them for another scout"
    :talked(interest) => "talked with them ({interest.label.lower_ascii()})"
    :deleted_conversation => "deleted a conversation"
    :offered => "made an offer"
    :decided(:sign) => "recorded their signing"
    :decided(:refuse) => "recorded their refusal"
    :decided(:withdraw) => "withdrew the offer"
    :decided(:drop) => "stopped pursuing them"
    :decided(:release) => "released them"
    :decided(:reopen) => "reopened talks"
    :placed(from, to) => "moved them from {describe_place(from)} to {describe_place(to)}"
    :kept(position) => "kept them at {describe_place(position)}"
    :stopped_keeping(position) => "stopped keeping them at {describe_place(position)}"
  }
}

fn describe_place(place: Position?) -> Text { place?.label.lower_ascii() else "the reserve" }
