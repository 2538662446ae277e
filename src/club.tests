// Helpers that set up a club for a scene.
import calls { Edit, ExportCall, Seen }
import test_tabs { BrowserTab, css }
import time { Date }
import server/scenarios { TestClient }
import ../share/details { Details }
import ../share/positions { Position }
import ../share/profile { Profile }
import ../share/standing { Decision }
import ../share/talks { Interest }
import ../share/terms { Terms }
import ./account { manager }
import ./conversations { Entry }
import ./decisions
import ./field
import ./history
import ./keeping
import ./lineup { Choice, Proposal }
import ./offers
import ./people { invited }
import ./places { Change, Spot }
import ./players { PlayerFile }
import ./rows { Keeping }
import ./scouts

// Enters a player whose best position is the first, and returns their id.
pub fn enter(scout: TestClient, name: Str, positions: List<Position>, club: Str = "") -> Text {
  profile = Profile { name, club, best_position: positions[0], other_positions: positions[1..] }
  scout.send(Server.players.add(profile))
}

pub fn file_of(client: TestClient, id: Str) -> PlayerFile { client.send(Server.players.get(id)) }

// Gives the newest first.
pub fn history_of(client: TestClient, id: Str) -> List<Text> {
  client.send(Server.history.of_player(id)).map(line => line.text)
}

// What the form for editing a player would send.
pub fn edit_of(was: Profile, now: Profile) -> Edit<Details> {
  Edit.of(Details.of(was), Details.of(now))
}

pub fn rename(client: TestClient, id: Str, name: Str) {
  profile = file_of(client, id).card.profile
  _ = client.send(Server.players.update(id, edit_of(profile, Profile { ..profile, name })))
}

fn with_positions(profile: Profile, positions: [Position]) -> Profile {
  Profile { ..profile, best_position: positions[0], other_positions: positions[1..] }
}

// Their best position is the first.
pub fn set_positions(
  client: TestClient,
  id: Str,
  positions: List<Position>,
  confirmed: List<Change> = [],
) {
  was = file_of(client, id).card.profile
  change = edit_of(was, with_positions(was, positions))
  _ = client.send(Server.players.update(id, change, confirmed: confirmed))
}

// The changes that the manager would be asked to confirm for those positions.
pub fn warning_for(boss: TestClient, id: Str, positions: List<Position>) -> List<Change> {
  boss.send(Server.lineup.warning(id, with_positions(file_of(boss, id).card.profile, positions)))
}

// The filled positions, such as "L Juha, S Aleksi".
pub fn on_field(client: TestClient) -> Text { describe(client.send(Server.field.overview()).spots) }

pub fn describe(spots: [Spot]) -> Text {
  spots
    .filter_map(spot => spot.player.map(it => "{spot.position.code} {it.name.cut(' ').0}"))
    .join(", ")
}

pub fn hand_over(client: TestClient, id: Str, scout_id: Text?) {
  client.send(Server.scouts.hand_over(Seen.of(file_of(client, id).assignment), scout_id))
}

pub fn decide(client: TestClient, id: Str, decision: Decision) {
  client.send(Server.decisions.record(Seen.of(file_of(client, id).status), decision))
}

// This is none if the choice would be refused.
pub fn proposal_for(boss: TestClient, choice: Choice) -> Proposal? {
  :possible(proposal) = boss.send(Server.lineup.preview(choice)) else return none
  proposal
}

// The call that confirms a choice, given the changes that it would make now.
pub fn choice_as_shown(boss: TestClient, choice: Choice) -> ExportCall<()> {
  Server.lineup.choose(choice, Seen.of(proposal_for(boss, choice)?.changes else []))
}

pub fn place(boss: TestClient, id: Str, position: Position) {
  boss.send(choice_as_shown(boss, :place(id, position)))
}

pub fn keep(id: Str, position: Position) -> ExportCall<()> {
  Server.keeping.start(Seen.of(Keeping { player_id: id, position }))
}

pub fn stop_keeping(id: Str, position: Position) -> ExportCall<()> {
  Server.keeping.stop(Seen.of(Keeping { player_id: id, position }))
}

// The kept players, such as "L Juha, 2K Onni".
pub fn kept_on_field(client: TestClient) -> Text {
  describe(client.send(Server.field.overview()).spots.filter(spot => spot.is_kept))
}

// The names that have a pin, on the screen's own field and not a question's.
pub fn pinned(tab: BrowserTab) -> List<Text> { tab.texts(css(".field-column .spot:has(.pin) a")) }

// Enters a player and signs them.
pub fn sign(boss: TestClient, name: Str, positions: List<Position>) -> Text {
  id = enter(boss, name, positions)
  decide(boss, id, :sign)
  id
}

// A scene starts on March 1, 2027.
pub fn march(day: Int) -> Date { Date.of(2027, 3, day) else panic("not a day in March") }

pub fn talk(
  id: Str,
  summary: Str,
  interest: Interest = :keen,
  follow_up: Date? = none,
) -> ExportCall<()> {
  Server.conversations.log(id, Entry { channel: :call, summary, interest, follow_up })
}

// The call that `client`'s page would send, given the player as they are now.
pub fn offer(client: TestClient, id: Str, pay: Int, answer_by: Date? = none) -> ExportCall<()> {
  Server.offers.make(Seen.of(file_of(client, id).status), Terms { pay, answer_by })
}

pub data Club { boss: TestClient, sari: TestClient, timo: TestClient }

pub fn Club.id_of(self, surname: Str) -> Text {
  everyone = @boss.send(Server.players.list())
  everyone.first_where(it => it.profile.name.ends_with(surname))?.id else panic("not listed")
}

// The field of the sample club, as `on_field` gives it.
pub const at_first = "L Juha, S Aleksi, 1V Eetu, 2V Lauri, 2P Miika, 2K Onni"

// Seven signed players fill six positions. Third base, left shortstop and left field are empty.
pub fn sample_club() -> Club {
  (boss, sari, timo) = (manager(), invited("Sari").0, invited("Timo").0)
  _ = sign(boss, "Juha Rantanen", [:pitcher])
  _ = sign(boss, "Aleksi Koskela", [:catcher, :first_base])
  _ = sign(boss, "Eetu Mäkelä", [:first_base, :third_base])
  _ = sign(boss, "Lauri Heikkinen", [:second_base])
  _ = sign(boss, "Miika Salo", [:right_shortstop, :second_base])
  _ = sign(boss, "Onni Hämäläinen", [:right_field, :left_field])
  _ = sign(boss, "Topi Kinnunen", [:pitcher])

  _ = enter(sari, "Veeti Niemi", [:catcher], club: "Kuusjoen Kiri")
  _ = enter(sari, "Samu Lehtonen", [:right_field], club: "Harjun Maila")
  _ = enter(sari, "Roope Laine", [:pitcher], club: "Lakeuden Veto")
  _ = enter(timo, "Joonas Virtanen", [:third_base], club: "Harjun Maila")
  _ = enter(timo, "Elias Korhonen", [:right_shortstop, :left_shortstop], club: "Salmen Pesis")
  hand_over(timo, enter(timo, "Niko Järvinen", [:second_base, :right_shortstop]), none)
  decide(boss, enter(timo, "Arttu Peltola", [:left_field], club: "Lakeuden Veto"), :refuse)
  Club { boss, sari, timo }
}
