// Proves that no query's reply, or its refusal, depends on an offer or a conversation that the user
// may not read. Nothing calls this code. It doesn't ask access.stet who may read what, or a mistake
// there would change the rule along with the code.
import calls { CallError }
import error
import server/backend { Now, User }
import server/private_rows { Private }
import ../share/profile { Profile }
import ../share/roles { Role }
import ./account { Me }
import ./cards { Card }
import ./conversations { Logged }
import ./desk { Desk }
import ./field { Overview }
import ./history { Line }
import ./lineup { Choice, Preview }
import ./offers { Book, MadeOffer }
import ./places { Change }
import ./plan { Plan }
import ./players { PlayerFile }
import ./rows { Conversation, Offer }
import ./state { State }

// Adding, changing or removing an offer makes no difference to anyone but the manager.
pub fn hides_offers(
  edit db: State,
  user: User,
  now: Now,
  asked: Query,
  key: (Text, Text),
  other: Private<Offer>?,
) -> ProofOnly<Bool> fails nothing {
  claim result

  if user.role >= Role.manager.rank() { return proof_only(true) }
  before = outcome_of(db, user, now, asked)
  if other is some(row) { db.offers.put(key, row) } else { db.offers.remove(key) }
  after = outcome_of(db, user, now, asked)
  proof_only(identical(before, after))
}

// Nor does a conversation, to anyone but the manager and that player's scout.
pub fn hides_conversations(
  edit db: State,
  user: User,
  now: Now,
  asked: Query,
  key: (Text, Text),
  other: Private<Conversation>?,
) -> ProofOnly<Bool> fails nothing {
  claim result

  is_their_scout = db.players.get(key.0)?.scout_id == user.id
  if user.role >= Role.manager.rank() or is_their_scout { return proof_only(true) }

  // A proof can't tell that two walks of a changed table agree. So a scout's list for one of their
  // own players is left to `access.conversations`, which claims to give just that player's rows.
  if asked is :conversations(id) and db.players.get(id)?.scout_id == user.id {
    return proof_only(true)
  }

  before = outcome_of(db, user, now, asked)
  if other is some(row) { db.conversations.put(key, row) } else { db.conversations.remove(key) }
  after = outcome_of(db, user, now, asked)
  proof_only(identical(before, after))
}

// Every query that takes the State, with its arguments. Add a case for each new one.
pub type Query =
  | me
  | conversations(id: Text)
  | desk
  | field
  | history(id: Text)
  | lineup(Choice)
  | warning(id: Text, profile: Profile)
  | offers(id: Text)
  | book
  | plan(picks: List<Text>)
  | players
  | player(id: Text)

type Outcome =
  | me(Me)
  | conversations(List<Logged>)
  | desk(Desk)
  | field(Overview)
  | history(List<Line>)
  | lineup(Preview)
  | warning(List<Change>)
  | offers(List<MadeOffer>)
  | book(Book)
  | plan(Plan)
  | players(List<Card>)
  | player(PlayerFile)
  | refused(CallError)
  | failed(error.Error)

fn outcome_of(db: State, user: User, now: Now, asked: Query) -> Outcome {
  reply_to(db, user, now, asked) catch failure {
    match failure {
      CallError(refusal) => :refused(refusal)
      error.Error(fault) => :failed(fault)
    }
  }
}

fn reply_to(db: State, user: User, now: Now, asked: Query) -> Outcome {
  match asked {
    :me => :me(account.me(user, db))
    :conversations(id) => :conversations(conversations.list(user, db, id))
    :desk => :desk(desk.mine(user, now, db))
    :field => :field(field.overview(user, db))
    :history(id) => :history(history.of_player(user, db, id))
    :lineup(choice) => :lineup(lineup.preview(user, db, choice))
    :warning(id, profile) => :warning(lineup.warning(user, db, id, profile))
    :offers(id) => :offers(offers.to_player(user, now, db, id))
    :book => :book(offers.book(user, now, db))
    :plan(picks) => :plan(plan.outcome(user, db, picks))
    :players => :players(players.list(user, db))
    :player(id) => :player(players.get(user, db, id))
  }
}
