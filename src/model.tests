// Runs generated seasons on the server and on a plain model of NOTES.md, and compares them after
// each step. A rule would also be kept by a server that refused everything, and this wouldn't.
import calls { Edit, Seen }
import server/scenarios { TestClient, kill, move_clock, start }
import ../share/positions { Position }
import ../share/standing { Decision, Standing }
import ./account { manager, signed_in }
import ./club { file_of, history_of }
import ./conversations
import ./decisions { Status }
import ./field
import ./lineup { Choice }
import ./main { play }
import ./offers
import ./people { invited }
import ./places { Change, Named }
import ./players
import ./scouts

type Who = Int where 0 <= it < 3  // The manager is first.
const names = ["Manager", "sari", "timo"]

// Five players compete for four positions, so that signings often make others move.
type Slot = Int where 0 <= it < 5
type Base = Int where 0 <= it < 4

type Deed =
  | retrain(Base, Base)
  | rename
  | take_on
  | hand_over(Who?)
  | talk
  | delete_talk(u8)
  | offer(u8)
  | decide(Decision)
  | delete

type Step =
  | act(Who, Slot, Deed)
  | decide(Slot, Decision)
  | sign(Slot)
  | retrain(Slot, Base, Base)
  | place(Slot, choice: u8)
  | try_to_place(Who, Slot, Base)
  | use_best_positions
  | set_kept(Slot, is_kept: Bool)
  | try_to_set_kept(Who, Slot, Base, is_kept: Bool)
  | delete_talk(Slot, u8)
  | set_scouting(is_sari: Bool, is_scout: Bool)
  | suspend(is_sari: Bool)
  | restart_with_clock_behind

type Steps = List<Step> where 15 <= it.size <= 30

type Signings = List<Slot> where it.size <= 8

data Listed {
  id: Text,
  name: Text,
  positions: List<Position>,
  scout: Who?,
  standing: Standing = :prospect,
  talked_by: List<Text> = [],
  offers: List<Int> = [],
  has_offer: Bool = false,
  place: Position? = none,
  is_kept: Bool = false,
  placed: List<Text> = [],  // the history's entries about the lineup, newest first
}

data Model {
  clients: List<TestClient>,
  ids: List<Text>,
  is_scouting: [Bool; 3] = [true; 3],
  listed: List<Listed> = [],
  signed: List<Slot> = [],  // in the order of signing
}

test "the server agrees with a plain model of the club" (
  steps: Steps,
  signed_first: Signings,
  kept_first: [Bool; 5],
) with scenarios {
  set_time_limit(5m)
  play(() => {
    clients: List<TestClient> = [manager(), invited("sari").0, invited("timo").0]
    var model = Model { ids: clients.map(it => it.send(Server.account.me()).id), clients }
    for slot in 0..5 { model.listed.push(model.enter(slot, slot % 3)) }

    // Two players start with a conversation by each of two scouts, which steps seldom get to.
    for slot in 0..2 {
      model.act(slot, slot, :talk)
      model.act(slot, slot, :hand_over(slot + 1))
      model.act(slot + 1, slot, :talk)
    }

    // Some start signed, so that there's a lineup to choose.
    for slot in signed_first {
      model.act(0, slot, :decide(:sign))
      if kept_first[slot] { model.take_step(:set_kept(slot, true)) }
    }

    var earlier = model.questions()
    for step in steps {
      model.take_step(step)
      latest = model.questions()
      compare_questions(earlier, latest)
      earlier = latest
      model.compare_players()
      model.compare_field()
    }
  })
}

table first_positions(slot: Slot) -> List<Position> {
  0    => [:pitcher, :catcher]
  1    => [:catcher, :first_base]
  2    => [:pitcher]
  3    => [:first_base, :second_base]
  else => [:catcher]
}

fn Model.enter(self, slot: Slot, who: Who) -> Listed {
  (name, positions) = ("Player {slot}", first_positions(slot))
  Listed { id: club.enter(@clients[who], name, positions), name, positions, scout: who }
}

fn Model.take_step(edit self, step: Step) {
  match step {
    :act(who, slot, deed) => @act(who, slot, deed)
    :decide(slot, decision) => @act(0, slot, :decide(decision))
    :delete_talk(slot, choice) => @act(@listed[slot].scout else 0, slot, :delete_talk(choice))
    :sign(slot) => @act(0, slot, :decide(:sign))
    :retrain(slot, best, other) => @act(0, slot, :retrain(best, other))
    :place(slot, choice) => {
      positions = @listed[slot].positions
      @place(0, slot, positions[Int(choice) % positions.size])
    }
    :try_to_place(who, slot, base) => @place(who, slot, Position.all[base])
    :use_best_positions => {
      lineups = @full_lineups(@signed).filter(it => @kept_moved(it).is_empty())
      @choose(:best_positions, lineups.min_by(it => (-@at_best(it), @changes_to(it).size)))
    }
    :set_kept(slot, is_kept) => @set_kept(0, slot, @listed[slot].place else :pitcher, is_kept)
    :try_to_set_kept(who, slot, base, is_kept) => @set_kept(who, slot, Position.all[base], is_kept)
    :set_scouting(is_sari, is_scout) => {
      who = if is_sari { 1 } else { 2 }
      @clients[0].send(Server.people.set_role(@ids[who], if is_scout { :scout } else { :coach }))
      @is_scouting[who] = is_scout
      if not is_scout { @free_players_of(who) }
    }
    :suspend(is_sari) => {
      who = if is_sari { 1 } else { 2 }
      @clients[0].send(Server.people.set_disabled(@ids[who], true))
      @clients[0].send(Server.people.set_disabled(@ids[who], false))
      @clients[who] = signed_in(names[who])
      @free_players_of(who)
    }
    :restart_with_clock_behind => {
      kill()
      move_clock(-1h)
      start([])
    }
  }
}

fn Model.free_players_of(edit self, who: Who) {
  for edit player in @listed {
    if player.scout == who { player.scout = none }
  }
}

fn Model.act(edit self, who: Who, slot: Slot, deed: Deed) {
  if deed is :delete_talk(_) and @listed[slot].talked_by.is_empty() { return }
  if not @allows(who, @listed[slot], deed) {
    expect @send(who, @listed[slot].id, deed) fails e and e.kind is :forbidden | :invalid
    return
  }

  if deed is :decide(:sign) { @make_shown_moves(slot) }
  confirmed = if deed is :retrain(best, other) { @ask_first(slot, best, other) } else { [] }
  @send(who, @listed[slot].id, deed, confirmed: confirmed)
  if deed is :delete { @listed[slot] = @enter(slot, who) }
  edit player = @listed[slot]
  match deed {
    :retrain(best, other) => player.positions = [Position.all[best], Position.all[other]]
    :rename => player.name.add("x")
    :take_on => player.scout = who
    :hand_over(to) => player.scout = to
    :talk => player.talked_by.insert(0, names[who])
    :delete_talk(choice) => _ = player.talked_by.remove(Int(choice) % player.talked_by.size)
    :offer(pay) => {
      player.offers.insert(0, pay)
      (player.standing, player.has_offer) = (:offered, true)
    }
    :decide(decision) => {
      player.standing = standing_after(decision, player.standing) else never
      if decision is not :sign { player.has_offer = false }
    }
    :delete => {}
  }

  if deed is :decide(:release) { @signed.retain(it => it != slot) }
  if deed is :decide(:release) | :retrain(_, _) { @go_to(@mended(@signed)) }
}

// Returns the changes that the manager has to confirm, which is none unless one ends a keeping.
fn Model.ask_first(self, slot: Slot, best: Base, other: Base) -> List<Change> {
  var retrained = copy self
  (id, positions) = (@listed[slot].id, [Position.all[best], Position.all[other]])
  retrained.listed[slot].positions = positions
  changes = @changes_to(retrained.mended(@signed))
  shown = club.warning_for(@clients[0], id, positions)
  expect in_order(shown) == (if changes.any(it => it.ends_keeping) { changes } else { [] })
  if not shown.is_empty() {
    expect club.set_positions(@clients[0], id, positions) fails e and e.kind is :invalid
  }

  shown
}

table standing_after(decision: Decision, standing: Standing) -> Standing? {
  :sign     | :prospect or :offered => :signed
  :refuse   | :prospect or :offered => :refused
  :withdraw | :offered              => :prospect
  :drop     | :prospect             => :dropped
  :release  | :signed               => :dropped
  :reopen   | :refused or :dropped  => :prospect
  _         | _                     => none
}

fn Model.allows(self, who: Who, player: Listed, deed: Deed) -> Bool {
  (is_manager, is_theirs) = (who == 0, player.scout == who)
  is_prospect = player.standing is :prospect | :offered
  match deed {
    :retrain(_, _) => is_manager or (is_theirs and player.standing is not :signed)
    :rename => is_manager or (is_theirs and player.standing is :prospect)
    :take_on => @is_scouting[who] and player.scout is none and is_prospect
    :hand_over(none) => is_manager or is_theirs
    :hand_over(some(to)) => (is_manager or is_theirs) and @is_scouting[to]
    :talk => is_theirs
    :delete_talk(choice) =>
      is_theirs and player.talked_by[Int(choice) % player.talked_by.size] == names[who]
    :offer(_) => is_manager and is_prospect
    :decide(decision) => is_manager and standing_after(decision, player.standing) is not none
    :delete => is_manager and player.standing is :refused | :dropped
  }
}

fn Model.send(self, who: Who, id: Text, deed: Deed, confirmed: List<Change> = []) {
  client = @clients[who]
  match deed {
    :retrain(best, other) => club.set_positions(
      client,
      id,
      [Position.all[best], Position.all[other]],
      confirmed: confirmed,
    )
    :rename => club.rename(client, id, "{file_of(client, id).card.profile.name}x")
    :take_on => client.send(Server.scouts.take_on(id))
    :hand_over(to) => club.hand_over(client, id, to.map(it => copy @ids[it]))
    :talk => client.send(club.talk(id, "Hello"))
    :delete_talk(choice) => {
      logged = @clients[0].send(Server.conversations.list(id))
      client.send(Server.conversations.delete(id, logged[Int(choice) % logged.size].id))
    }
    :offer(pay) => client.send(club.offer(client, id, pay))
    :decide(decision) => club.decide(client, id, decision)
    :delete => client.send(Server.decisions.delete(Seen.of(file_of(client, id).status)))
  }
}

fn Model.compare_players(self) {
  cards = @clients[0].send(Server.players.list())
  expect cards.size == @listed.size
  for player in @listed {
    card = cards.first_where(it => it.id == player.id) else panic("a player is missing")
    expect card.standing == player.standing
      and card.scout == player.scout.map(who => Text(names[who]))

    history = history_of(@clients[0], player.id)
    expect history.filter(it => it.contains(" moved ") or it.contains(" them at ")) == player.placed

    offered = @clients[0].send(Server.offers.to_player(player.id))
    expect offered.map(it => Int(it.terms.pay)) == player.offers
    for i, offer in offered {
      expect (offer.outcome is not :closed) == (i == 0 and player.has_offer)
    }

    if player.talked_by.is_empty() { continue }
    for who, client in @clients {
      reading = Server.conversations.list(player.id)
      if who == 0 or player.scout == who {
        logged = client.send(reading)
        expect logged.map(it => it.author) == player.talked_by
        for it in logged {
          expect it.may_delete == (player.scout == who and it.author == names[who])
        }
      } else {
        expect client.send(reading) fails e and e.kind is :forbidden
      }
    }
  }
}

fn Model.compare_field(self) {
  overview = @clients[0].send(Server.field.overview())
  signed = @listed.filter(it => it.standing is :signed).map(it => it.positions)
  expect overview.filled == most_filled(signed, [])
  expect overview.spots.map(spot => spot.player?.name)
    == Position.all.map(position => @listed.first_where(it => it.place == position)?.name)
  for spot in overview.spots {
    expect spot.is_kept == @listed.any(it => it.place == spot.position and it.is_kept)
    expect spot.is_wanted == (most_filled(signed + [[spot.position]], []) > overview.filled)
  }

  for player in @listed {
    is_marked = overview.players.any(card => card.id == player.id and card.fit is :needed(_))
    adds_one = most_filled(signed + [player.positions], []) > overview.filled
    expect is_marked == (player.standing is :prospect | :offered and adds_one)
  }
}

// What the manager weighs in a decision about a player.
data Grounds {
  id: Text,
  name: Text,
  standing: Standing,
  offers: List<Int>,
  best_position: Position,
  can_play: List<Position>,
  adds_a_position: Bool,
  release_changes: List<Change>,
  kept_moved: List<Change>,
}

// For each player, the model's grounds, and what a decision would send to show that it saw them.
fn Model.questions(self) -> List<(Grounds, Status)> {
  List.filled_by(@listed.size, slot => {
    player = @listed[slot]
    after_release = @mended(@signed.filter(it => it != slot))
    others =
      @listed.filter(it => it.standing is :signed and it.id != player.id).map(it => it.positions)
    file = file_of(@clients[0], player.id)
    moves = if file.card.fit is :needed(shown) { shown.moves } else { [] }
    grounds = Grounds {
      id: player.id,
      name: player.name,
      standing: player.standing,
      offers: player.offers,
      best_position: player.positions[0],
      can_play: Position.all.filter(it => player.positions.has(it)),
      adds_a_position: most_filled(others + [player.positions], []) > most_filled(others, []),
      release_changes: @changes_to(after_release).filter(it => it.player.id != player.id),
      kept_moved: moves.filter(move => @listed.any(it => it.id == move.player.id and it.is_kept)),
    }

    expect file.is_kept == player.is_kept
    expect in_order(file.impact.changes) == grounds.release_changes
    (grounds, file.status)
  })
}

// A step makes a decision out of date exactly when it changes that decision's grounds.
fn compare_questions(before: [(Grounds, Status)], after: [(Grounds, Status)]) {
  for slot, (grounds, status) in before {
    expect (status == after[slot].1) == (grounds == after[slot].0)
  }
}

// Tries the first player on the bench and at each free position, and then the rest.
fn most_filled(squad: [List<Position>], taken: List<Position>) -> Int {
  first = squad.first() else return 0
  var most = most_filled(squad[1..], taken)
  for position in first {
    if not taken.has(position) {
      most = max(most, 1 + most_filled(squad[1..], taken + [position]))
    }
  }

  most
}

// A signing makes the moves that are shown on the player's screen, and no others.
fn Model.make_shown_moves(edit self, slot: Slot) {
  @signed.push(slot)
  :needed(shown) = file_of(@clients[0], @listed[slot].id).card.fit else return
  var places = @listed.map(it => it.place)
  places[slot] = shown.takes
  for move in shown.moves {
    for mover, player in @listed {
      if player.id != move.player.id { continue }
      expect player.place == move.from and player.is_kept == move.ends_keeping
      places[mover] = move.to
    }
  }

  expect @upset_by(places) == @full_lineups(@signed).map(it => @upset_by(it)).min()
  @go_to(places)
}

// Each slot's position, or none.
type Places = List<Position?>

fn Model.go_to(edit self, places: Places) {
  for slot, place in places {
    edit player = @listed[slot]
    if player.place != place { (player.place, player.is_kept) = (place, false) }
  }
}

fn Model.set_kept(edit self, who: Who, slot: Slot, position: Position, is_kept: Bool) {
  id = copy @listed[slot].id
  call = if is_kept { club.keep(id, position) } else { club.stop_keeping(id, position) }
  if who != 0 or @listed[slot].place != position {
    expect @clients[who].send(call) fails e
      and e.kind == (if who == 0 { :invalid } else { :forbidden })
    return
  }

  @clients[0].send(call)
  edit player = @listed[slot]
  if player.is_kept == is_kept { return }
  player.is_kept = is_kept
  deed = if is_kept { "kept" } else { "stopped keeping" }
  player.placed.insert(0, "Manager {deed} them at {words(position)}")
}

fn Model.kept_moved(self, places: Places) -> List<Change> {
  @changes_to(places).filter(it => it.ends_keeping)
}

// Moving one kept player is worse than any number of other changes.
fn Model.upset_by(self, places: Places) -> (Int, Int) {
  (@kept_moved(places).size, @changes_to(places).size)
}

fn Model.place(edit self, who: Who, slot: Slot, position: Position) {
  choice = Choice.place(@listed[slot].id, position)
  if who != 0 {
    expect @clients[who].send(club.choice_as_shown(@clients[0], choice)) fails e
      and e.kind is :forbidden
    return
  }

  ways = @full_lineups(@signed).filter(places => places[slot] == position)
  around = ways.filter(places => @kept_moved(places).all(it => it.player.id == @listed[slot].id))
  if @clients[0].send(Server.lineup.preview(choice)) is :refused(reason) {
    expect reason.contains("kept player is in the way") == not ways.is_empty()
  }

  @choose(choice, @nearest(around))
}

// `expected` is none if the choice should be refused.
fn Model.choose(edit self, choice: Choice, expected: Places?) {
  boss = copy @clients[0]
  shown = club.proposal_for(boss, choice)
  places = expected else {
    expect shown is none
    expect boss.send(club.choice_as_shown(boss, choice)) fails e and e.kind is :invalid
    return
  }

  expect in_order(shown?.changes else []) == @changes_to(places)
  expect shown?.gain == @at_best(places) - @at_best(@listed.map(it => it.place))
  boss.send(club.choice_as_shown(boss, choice))
  expect shown?.spots == boss.send(Server.field.overview()).spots
  for slot, place in places {
    edit player = @listed[slot]
    if player.place == place { continue }
    player.placed.insert(0, "Manager moved them from {words(player.place)} to {words(place)}")
  }

  @go_to(places)
}

fn words(place: Position?) -> Text { place?.name.replace("_", " ") else "the reserve" }

fn Model.changes_to(self, places: Places) -> List<Change> {
  var changes = List<Change>()
  for slot, it in @listed {
    player = Named { id: it.id, name: it.name }
    if it.place != places[slot] {
      changes.push(Change { player, from: it.place, to: places[slot], ends_keeping: it.is_kept })
    }
  }

  in_order(changes)
}

fn in_order(changes: [Change]) -> List<Change> { changes.sorted_by(it => it.player.id[..]) }

fn Model.at_best(self, places: Places) -> Int {
  @signed.count(slot => places[slot] == @listed[slot].positions[0])
}

// Every way for these players to fill all that they can, in the order that settles the last tie.
fn Model.full_lineups(self, slots: [Slot]) -> List<Places> {
  var found: List<Places> = [List.filled(@listed.size, none)]
  for slot in slots {
    positions = @listed[slot].positions
    others = Position.all.filter(it => it != positions[0] and positions.has(it))
    var longer = List<Places>()
    for places in found {
      for position in [positions[0]] + others {
        if places.has(some(position)) { continue }
        var next = copy places
        next[slot] = position
        longer.push(next)
      }

      longer.push(places)
    }

    found = longer
  }

  most = most_filled(slots.map(slot => @listed[slot].positions), [])
  found.filter(places => places.count(it => it is not none) == most)
}

fn Model.nearest(self, lineups: [Places]) -> Places? {
  lineups.min_by(places => (@upset_by(places), -@at_best(places)))
}

fn Model.mended(self, slots: [Slot]) -> Places {
  @nearest(@full_lineups(slots)) else panic("some lineup is the fullest")
}
