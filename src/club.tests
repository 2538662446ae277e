// Helpers that set up a club for a scene.
import calls { Seen }
import server/scenarios { TestClient }
import ../share/positions { Position }
import ../share/profile { Profile }
import ../share/standing { Decision }
import ./decisions
import ./players { PlayerFile }
import ./scouts

// Enters a player whose best position is the first, and returns their id.
pub fn enter(scout: TestClient, name: Str, positions: List<Position>, club: Str = "") -> Text {
  profile = Profile { name, club, best_position: positions[0], other_positions: positions[1..] }
  scout.send(Server.players.add(profile))
}

pub fn file_of(client: TestClient, id: Str) -> PlayerFile { client.send(Server.players.get(id)) }

pub fn hand_over(client: TestClient, id: Str, scout_id: Text?) {
  client.send(Server.scouts.hand_over(Seen.of(file_of(client, id).assignment), scout_id))
}

pub fn decide(client: TestClient, id: Str, decision: Decision) {
  client.send(Server.decisions.record(Seen.of(file_of(client, id).status), decision))
}

// Enters a player and signs them.
pub fn sign(boss: TestClient, name: Str, positions: List<Position>) -> Text {
  id = enter(boss, name, positions)
  decide(boss, id, :sign)
  id
}
