import calls { Edit }
import test_tabs { css }
import server/scenarios
import ../share/profile { Profile }
import ../share/standing { Decision }
import ./account { manager }
import ./club { decide, enter, file_of, hand_over, history_of, offer, talk }
import ./conversations
import ./main { play }
import ./people { invited }
import ./players
import ./scouts

test "a coach reads who did what about a player, and nothing about another"
    with scenarios, test_tabs {
  play(() => {
    (boss, (sari, _), (timo, timo_id)) = (manager(), invited("Sari"), invited("Timo"))
    (aho, _) = (enter(sari, "Aho", [:pitcher]), enter(timo, "Berg", [:catcher]))
    first = file_of(sari, aho).card.profile
    second = Profile { ..first, other_positions: [:left_field] }
    _ = sari.send(Server.players.update(aho, club.edit_of(first, first)))
    _ = sari.send(Server.players.update(aho, club.edit_of(first, second)))
    _ = sari.send(Server.players.update(aho, club.edit_of(second, Profile {
      ..second,
      club: "Veto",
    })))

    hand_over(sari, aho, timo_id)
    boss.send(Server.people.set_disabled(timo_id, true))
    sari.send(Server.scouts.take_on(aho))
    sari.send(talk(aho, "Wants a flat"))
    sari.send(Server.conversations.delete(aho, sari.send(Server.conversations.list(aho))[0].id))
    boss.send(offer(boss, aho, 900))
    decide(boss, aho, :sign)

    tab = invited("Kai", :coach).0.open_tab("/players/{aho}")
    expect tab.texts(css(".history span")) == [
      "Manager recorded their signing",
      "Manager made an offer",
      "Sari deleted a conversation",
      "Sari talked with them (keen)",
      "Sari took them on",
      "Manager left them for another scout",
      "Sari handed them to Timo",
      "Sari edited their details",
      "Sari set their positions to L, 3K",
      "Sari entered them",
    ]
  })
}

test "the history tells the manager's decisions apart" with scenarios {
  play(() => {
    boss = manager()
    aho = enter(boss, "Aho", [:pitcher])
    boss.send(offer(boss, aho, 900))
    career: List<(Decision, Text)> = [
      (:withdraw, "withdrew the offer"),
      (:refuse, "recorded their refusal"),
      (:reopen, "reopened talks"),
      (:sign, "recorded their signing"),
      (:release, "released them"),
      (:reopen, "reopened talks"),
      (:drop, "stopped pursuing them"),
    ]

    for (decision, words) in career {
      decide(boss, aho, decision)
      expect history_of(boss, aho)[0] == "Manager {words}"
    }
  })
}
