import server/scenarios { anonymous, kill, start }
import ./account { manager }
import ./main { play }
import ./people { invited }

with scenarios

const aho = Profile { name: "Aho", best_position: :pitcher }

test "a scout enters a player, and neither a coach nor a stranger can" {
  play(() => {
    (sari, kai) = (invited("sari").0, invited("kai", :coach).0)
    expect kai.send(Server.players.add(aho)) fails e
      and e.message == "Only scouts and the manager enter players."
    expect anonymous().send(Server.players.add(aho)) fails e and e.kind is :signed_out
    expect anonymous().send(Server.players.list()) fails e and e.kind is :signed_out

    untidy = Profile {
      ..aho,
      name: " Aho ",
      other_positions: [:left_field, :pitcher, :catcher, :catcher],
    }

    _ = sari.send(Server.players.add(untidy))
    expect kai.send(Server.players.list()).map(it => it.profile)
      == [Profile { ..aho, other_positions: [:catcher, :left_field] }]
  })
}

test "nobody is entered twice, however their name is typed" {
  play(() => {
    boss = manager()
    _ = boss.send(Server.players.add(Profile { ..aho, name: "Eetu Mäki" }))
    for name in ["Eetu Mäki", " eetu  MÄKI"] {
      expect boss.send(Server.players.add(Profile { ..aho, name })) fails e
        and e.message.starts_with("Eetu Mäki is already on the list.")
    }

    other = boss.send(Server.players.add(aho))
    renaming = Edit.of(aho, Profile { ..aho, name: "Eetu Mäki" })
    expect boss.send(Server.players.update(other, renaming)) fails e
      and e.message.starts_with("Eetu Mäki is already on the list.")
  })
}

test "a second scout can't get a prospect by pasting their name with a no-break space" {
  play(() => {
    (sari, timo) = (invited("sari").0, invited("timo").0)
    _ = sari.send(Server.players.add(Profile { ..aho, name: "Eetu Mäki" }))
    expect timo.send(Server.players.add(Profile { ..aho, name: "Eetu\u{a0}Mäki" })) fails e
      and e.message.starts_with("Eetu Mäki is already on the list.")
  })
}

test "a player is entered once, even if the call is sent again after the server is killed" {
  play(() => {
    same_call = manager().with_header("idempotency-key", "k1")
    id = same_call.send(Server.players.add(aho))
    kill()
    start([])
    expect same_call.send(Server.players.add(aho)) == id
    expect manager().send(Server.players.list()).size == 1
  })
}
