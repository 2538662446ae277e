// The names of accounts.
import calls { Edit, ExportCall }
import server/scenarios { TestClient, checkpoint, wait }
import ./account { UserName, address_of }
import ./club { sample_club }
import ./main { play }
import ./people { id_of }

with scenarios

fn my_name(client: TestClient) -> Text { client.send(Server.account.me()).name }

fn renaming(client: TestClient, name: Str) -> ExportCall<UserName> {
  Server.account.rename(Edit<UserName>.of(my_name(client), name))
}

test "a scout can't take the manager's name or a colleague's, but may respell their own" {
  play(() => {
    timo = sample_club().timo
    for name in ["Manager", "sari", "Sa ri", "Sa\u{ad}ri"] {
      expect timo.send(renaming(timo, name)) fails e and e.kind is :invalid
    }

    expect my_name(timo) == "Timo"
    expect timo.send(renaming(timo, "TIMO")) == "TIMO" and my_name(timo) == "TIMO"
  })
}

test "nobody is invited under another account's name, even a disabled one's" {
  play(() => {
    boss = sample_club().boss
    boss.send(Server.people.set_disabled(id_of(boss, "Sari"), each(false, true)))
    (everyone, since) = (boss.send(Server.people.list()), checkpoint())
    expect boss.send(Server.people.invite("Sari", address_of("new"), :scout)) fails e
      and e.kind is :invalid
    wait(1m)
    expect boss.send(Server.people.list()) == everyone and since.outgoing_calls("MAIL").is_empty()

    boss.send(Server.people.invite("Sari K", address_of("new"), :scout))
    expect boss.send(Server.people.list()).last()?.name == "Sari K"
  })
}
