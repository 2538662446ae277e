// The rows that the server saves. The page has types of its own, so a field that's added here isn't
// sent to anyone until a query chooses to.
import json { Json }
import time { Date }
import ../share/positions { Position }
import ../share/profile { Profile }
import ../share/standing { Decision, Standing }
import ../share/talks { Channel, Interest, Summary }
import ../share/terms { Terms }

pub data Player {
  profile: Profile,
  scout_id: Text?,  // The one person whom their conversations belong to.
  interest: Interest = :not_contacted,
  follow_up: Date? = none,
  standing: Standing = :prospect,
  offer_id: Text? = none,  // The offer that's out, or the one that they signed.

  // This is new each time that their standing is set, and sorts after all earlier ones. So it tells
  // a screen that's out of date from one that isn't, and gives the order of signing.
  revision: Text,
} where standing is :signed or (standing is :offered) == (offer_id is not none)

// The manager keeps this player at this position.
pub data Keeping { player_id: Text, position: Position }

// This is the one row that the page sends whole, to say which keeping to start or stop. So the
// browser could set any field that's added to it.
pub Keeping is Json

pub fn Keeping.holds_in(self, lineup: [Text?]) -> Bool {
  Int(@position) < lineup.size and lineup[Int(@position)] == @player_id
}

pub data Conversation { author_id: Text, at: Moment, channel: Channel, summary: Summary }
pub data Offer { made_at: Moment, terms: Terms }

pub type Deed =
  | entered
  | edited
  | set_positions(List<Position>)
  | took_on
  | handed_to(scout_id: Text)
  | freed
  | talked(Interest)
  | deleted_conversation
  | offered
  | decided(Decision)
  | placed(from: Position?, to: Position?)  // None is the reserve.
  | kept(Position)
  | stopped_keeping(Position)

pub data Event { at: Moment, user_id: Text, deed: Deed }
