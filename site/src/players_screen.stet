// Everyone on the list.
import ../../src/players
import ./layout { Shell }

view PlayersScreen() at "/players" in Shell {
  live everyone = await Server.players.list()

  <title>"Players"</title>
  <main class="flow">
    <h1>"Players"</h1>
    <ul class="list">
      for player in @everyone { <li>{player.profile.name}</li> }
    </ul>
  </main>
}
