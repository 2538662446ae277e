// The names of accounts.
import calls { Edit, ExportCall }
import tasks
import test_tabs { css }
import unicode
import server/scenarios { Reply, TestClient, anonymous, checkpoint, start, wait }
import ./account { UserName, address_of, manager, signed_in }
import ./club { Club, sample_club }
import ./conversations
import ./earlier_release { Invitee, play_after_upgrade }
import ./main { play }
import ./people { id_of, invited }
import ./reset

with scenarios

fn my_name(client: TestClient) -> Text { client.send(Server.account.me()).name }

fn renaming(client: TestClient, name: Str) -> ExportCall<UserName> {
  Server.account.rename(Edit<UserName>.of(my_name(client), name))
}

test "a scout can't take the manager's name or a colleague's, but may respell their own" {
  play(() => {
    timo = sample_club().timo
    for name in ["Manager", "sari", "Sa ri", "Sa\u{ad}ri"] {
      expect timo.send(renaming(timo, name)) fails e and e.kind is :invalid
    }

    expect my_name(timo) == "Timo"
    expect timo.send(renaming(timo, "TIMO")) == "TIMO" and my_name(timo) == "TIMO"
  })
}

test "a scout's new name is shown on all that they did under the old one" {
  play(() => {
    sample = club.sample_club()
    (sari, veeti) = (sample.sari, sample.id_of("Niemi"))
    sari.send(club.talk(veeti, "Wants a flat", interest: :keen))
    _ = sari.send(renaming(sari, "Sari Aalto"))
    expect club.history_of(sari, veeti)
      == ["Sari Aalto talked with them (keen)", "Sari Aalto entered them"]
    expect club.file_of(sari, veeti).card.scout == "Sari Aalto"
    expect sari.send(Server.conversations.list(veeti)).map(it => it.author) == ["Sari Aalto"]
  })
}

test "nobody is invited under another account's name, even a disabled one's" {
  play(() => {
    boss = sample_club().boss
    boss.send(Server.people.set_disabled(id_of(boss, "Sari"), each(false, true)))
    (everyone, since) = (boss.send(Server.people.list()), checkpoint())
    expect boss.send(Server.people.invite("Sari", address_of("new"), :scout)) fails e
      and e.kind is :invalid
    wait(1m)
    expect boss.send(Server.people.list()) == everyone and since.outgoing_calls("MAIL").is_empty()

    boss.send(Server.people.invite("Sari K", address_of("new"), :scout))
    expect boss.send(Server.people.list()).last()?.name == "Sari K"
  })
}

test "each form says beside the name that it's taken" with test_tabs {
  play(() => {
    tab = sample_club().boss.open_tab("/account")
    refusal = "Someone else has that name. Add a surname or an initial."
    tab.type("Your name", "sari")
    tab.click("Change name")
    expect tab.texts(css("fieldset[name=name] .field-error, fieldset[name=name] + .field-error"))
      == [refusal]
    tab.type("Your name", "Marja")
    tab.click("Change name")
    expect tab.is_visible("Your name has been changed.") and not tab.is_visible(refusal)

    tab.visit("/people")
    tab.type("Their name", "sari")
    tab.type("Their email", "new@example.com")
    tab.click(css("input[value=scout]"))
    tab.click("Invite")
    expect tab.texts(css("label:has(input[name=name]) + .field-error")) == [refusal]
  })
}

test "of three people who reach for a name at once, just one gets it" {
  play(() => {
    Club { boss, sari, timo } = sample_club()
    requests = [
      sari.new_call(renaming(sari, "Aino")),
      timo.new_call(renaming(timo, "Aino")),
      boss.new_call(Server.people.invite("Aino", address_of("Aino"), :coach)),
    ]
    simulate(only: [], () => {
      expect tasks.map_index(3, i => requests[i].send().status()).sorted() == [200, 400, 400]
      expect boss.send(Server.people.list()).count(it => it.name == "Aino") == 1
    })
  })
}

test "a manager who is added by ADMIN_EMAIL gets the first free name" {
  taken = [Invitee { login: "ann", name: "Manager" }, Invitee { login: "bo", name: "manager3" }]
  play_after_upgrade(taken, _ => {
    expect my_name(manager()) == "Manager 2"
    start(["ADMIN_EMAIL=next@example.com"])
    expect my_name(signed_in("next")) == "Manager 4"
  })
}

test "two accounts that already share a name keep working, and either can take a free one" {
  twins = [Invitee { login: "sari1", name: "Sari" }, Invitee { login: "sari2", name: "Sari" }]
  play_after_upgrade(twins, codes => {
    for code in codes {
      anonymous().send(Server.reset.set_password(code, "a-password"))
    }

    both = twins.map(it => signed_in(it.login))
    for i, sari in both {
      sari.send(club.talk(club.enter(sari, "Player {i}", [:pitcher]), "Hello"))
      expect sari.send(renaming(sari, "SARI")) == "SARI"
    }

    leaver = both[each(0, 1)]
    expect leaver.send(renaming(leaver, "Sari K")) == "Sari K"
    expect leaver.send(renaming(leaver, "Sari")) fails e and e.kind is :invalid
  })
}

const names = ["Manager", "Manager 2", "Manager 3", "Aino-Maija", "Äijälä", "Aijala"]

type NameIndex = Int where 0 <= it < 6
type Spelling = plain | upper | spaced | unseen | en_dash | decomposed

// Two of these are the same name exactly when they have the same `index`.
data Name { index: NameIndex, spelling: Spelling }

fn Name.text(self) -> Text {
  name = names[@index]
  match @spelling {
    :plain => name
    :upper => unicode.upper(name)
    :spaced => " {name.replace("a", "a\u{a0}")}"
    :unseen => name.replace("a", "\u{ad}a")
    :en_dash => name.replace("-", "\u{2013}")
    :decomposed => unicode.nfd(name)
  }
}

type Guest = Int where 0 <= it < 3

type Step = rename(is_manager: Bool, Name) | invite(Guest, Name) | withdraw(Guest) | add_admin

type Steps = List<Step> where 10 <= it.size <= 25

// Each account's name, by its login.
data Model { boss: TestClient, scout: TestClient, named: Map<Text, Name> }

test "every way of giving an account a name gives a free one, and refuses no other" (steps: Steps) {
  set_time_limit(5m)
  play(() => {
    var model = Model { boss: manager(), scout: invited("Aijala").0, named: Map() }
    model.named["manager"] = Name { index: 0, spelling: :plain }
    model.named["aijala"] = Name { index: 5, spelling: :plain }
    for step in steps {
      model.take_step(step)
      expect model.boss.send(Server.people.list()).map(it => (it.email, it.name)).sorted()
        == model.named.map((login, name) => (address_of(login), name.text())).sorted()
    }
  })
}

fn Model.is_free(self, index: Int, login: Str) -> Bool {
  not @named.any((other, name) => other != login and name.index == index)
}

fn Model.take_step(edit self, step: Step) {
  match step {
    :rename(is_manager, name) => {
      (client, login) = if is_manager { (copy @boss, "manager") } else { (copy @scout, "aijala") }
      @give(login, name, client.post_call(renaming(client, name.text())))
    }
    :invite(guest, name) => {
      login = "guest{guest}"
      @give(
        login,
        name,
        @boss.post_call(Server.people.invite(name.text(), address_of(login), :scout)),
      )
    }
    :withdraw(guest) => if @named.swap_remove("guest{guest}") is not none {
      @boss.send(Server.people.withdraw(id_of(@boss, "guest{guest}")))
    }
    :add_admin => {
      index = [0, 1, 2].first_where(it => @is_free(it, "")) else return
      login = "admin{index}"
      @named[login] = Name { index, spelling: :plain }
      start(["ADMIN_EMAIL={address_of(login)}"])
    }
  }
}

fn Model.give(edit self, login: Str, name: Name, reply: Reply) {
  is_free = @is_free(name.index, login)
  expect reply.status() == if is_free { 200 } else { 400 }
  if is_free { @named[login] = name }
}
