import calls { ExportCall }
import tasks
import test_tabs { css }
import server/scenarios { anonymous, checkpoint, TestClient, wait }
import ../share/roles { Role }
import ./account { address_of, mailed_code, manager, signed_in }
import ./club { sample_club }
import ./earlier_release { Invitee, play_after_upgrade }
import ./main { play, restart }
import ./people { id_of, invited }
import ./reset

with scenarios

// Returns the code in the link that they're sent.
fn invite(sender: TestClient, name: Str, role: Role = :scout) -> Text {
  since = checkpoint()
  sender.send(Server.people.invite(name, address_of(name), role))
  mailed_code(name, since)
}

fn can_join_by(code: Str) -> Bool {
  anonymous().send(Server.reset.set_password(code, "a-password")) catch _ { return false }
  true
}

test "a manager who has been removed can't come back under another address" {
  play(() => {
    (boss, (mia, mia_id)) = (manager(), invited("Mia", :manager))
    spare = invite(mia, "Spare", :manager)
    boss.send(each_removal(mia_id))
    expect not can_join_by(spare)
  })
}

fn names_listed(boss: TestClient) -> List<Text> {
  boss.send(Server.people.list()).map(it => it.name)
}

// The ways that a manager stops being one.
fn each_removal(id: Str) -> ExportCall<()> {
  each(
    Server.people.set_disabled(id, true),
    Server.people.set_role(id, :scout),
    Server.people.set_role(id, :coach),
  )
}

test "a removed manager's invitations end for good, and nobody else is touched" {
  play(() => {
    (boss, (mia, mia_id)) = (sample_club().boss, invited("Mia", :manager))
    expect can_join_by(invite(mia, "Olli"))
    ended = [invite(mia, "Spare", :manager), invite(mia, "Kai", :coach)]
    leena = invite(boss, "Leena")
    boss.send(each_removal(mia_id))
    if each(false, true) {
      boss.send(Server.people.set_disabled(mia_id, false))
      boss.send(Server.people.set_role(mia_id, :manager))
    }

    expect names_listed(boss) == ["Manager", "Sari", "Timo", "Mia", "Olli", "Leena"]
    expect not ended.any(code => can_join_by(code))

    // A second link is only sent ten minutes after the first.
    wait(11m)
    since = checkpoint()
    for name in ["Spare", "Kai"] { anonymous().send(Server.reset.send_link(address_of(name))) }
    wait(1m)
    expect since.outgoing_calls("MAIL").is_empty()
    expect can_join_by(leena) and signed_in("Olli").send(Server.account.me()).name == "Olli"
  })
}

test "an invitation belongs to whoever sent it last" {
  play(() => {
    (boss, (mia, mia_id)) = (sample_club().boss, invited("Mia", :manager))
    _ = invite(mia, "Kai")
    newest = invite(boss, "Kai")
    boss.send(Server.people.set_role(mia_id, :coach))
    expect can_join_by(newest)
  })
}

test "People says who sent each invitation that's still out" with test_tabs {
  play_after_upgrade([Invitee { login: "Ulla", name: "Ulla" }], _ => {
    (boss, (mia, _)) = (manager(), invited("Mia", :manager))
    expect can_join_by(invite(mia, "Olli"))
    _ = (invite(mia, "Spare", :manager), invite(mia, "Kai", :coach), invite(boss, "Leena"))
    expect boss.open_tab("/people").texts(css(".list li > div:has(.sender)")) == [
      "Ulla ulla@example.com Sender not known",
      "Spare spare@example.com Invited by Mia",
      "Kai kai@example.com Invited by Mia",
      "Leena leena@example.com Invited by Manager",
    ]
  })
}

test "an invitation ends with its sender even if it's disabled just then" {
  play(() => {
    (boss, (mia, mia_id)) = (manager(), invited("Mia", :manager))
    _ = invite(mia, "Spare", :manager)
    mia.send(Server.people.set_disabled(id_of(mia, "Spare"), true))
    boss.send(each_removal(mia_id))
    expect names_listed(boss) == ["Manager", "Mia"]
  })
}

test "a manager who is refused their own removal keeps their invitations" {
  play(() => {
    boss = manager()
    kai = invite(boss, "Kai")
    expect boss.send(each_removal(id_of(boss, "Manager"))) fails e and e.kind is :forbidden
    expect can_join_by(kai)
  })
}

test "an invitation with no known sender lasts until any manager is removed" {
  play_after_upgrade([Invitee { login: "Spare", name: "Spare", role: :manager }], codes => {
    boss = manager()
    ((_, mia_id), (_, sari_id)) = (invited("Mia", :manager), invited("Sari"))

    // Neither a scout nor someone who hasn't accepted can have sent it.
    _ = invite(boss, "Noa", :manager)
    boss.send(Server.people.set_role(id_of(boss, "Noa"), :coach))
    boss.send(Server.people.set_disabled(sari_id, true))
    boss.send(Server.people.set_role(mia_id, :manager))
    is_removed = each(false, true)
    if is_removed { boss.send(each_removal(mia_id)) }
    expect can_join_by(codes[0]) == not is_removed
    expect names_listed(boss).has("Spare") == not is_removed and names_listed(boss).has("Noa")
  })
}

test "an invitation that's sent just as its sender is removed doesn't outlast them" {
  play(() => {
    (boss, (mia, mia_id)) = (manager(), invited("Mia", :manager))
    racers = [
      (mia, Server.people.invite("Spare", address_of("Spare"), :manager)),
      (copy boss, each_removal(mia_id)),
    ]
    simulate(only: [], () => {
      replies = tasks.map_index(2, i => racers[i].0.post_call(racers[i].1).status())
      expect replies[0] is 200 | 401 | 403 and replies[1] == 200
      expect names_listed(boss) == ["Manager", "Mia"]
    })
  })
}

test "a link that's used just as its sender is removed either works or leaves no account" {
  play(() => {
    (boss, (mia, mia_id)) = (manager(), invited("Mia", :manager))
    racers = [
      (anonymous(), Server.reset.set_password(invite(mia, "Olli"), "a-password")),
      (copy boss, each_removal(mia_id)),
    ]
    simulate(only: [], () => {
      replies = tasks.map_index(2, i => racers[i].0.post_call(racers[i].1).status())
      expect replies[1] == 200 and names_listed(boss).has("Olli") == (replies[0] == 200)
      expect not boss.send(Server.people.list()).any(it => it.is_invited)
    })
  })
}

type Sender = Int where 0 <= it < 3
type Guest = Int where 0 <= it < 4
const senders = ["Manager", "Mia", "Noa"]

type Step =
  | invite(Guest, Role)
  | set_role(Sender, Role)
  | disable(Sender)
  | restore(Sender)
  | suspend(Guest)
  | withdraw(Guest)
  | accept(Guest)
  | restart

// Each step is taken by one of those who are managers just then.
type Steps = List<(u8, Step)> where 10 <= it.size <= 25

type Stage = absent | invited(by: Sender) | joined

data Model {
  clients: List<TestClient>,
  ids: List<Text>,
  is_manager: [Bool; 3] = [true; 3],
  is_disabled: [Bool; 3] = [false; 3],
  stages: [Stage; 4] = [Stage.absent; 4],
  codes: List<Text> = List.filled(4, ""),
}

test "an invitation lasts for just as long as its sender stays a manager" (steps: Steps) {
  set_time_limit(5m)
  play(() => {
    clients: List<TestClient> = [manager(), invited("Mia", :manager).0, invited("Noa", :manager).0]
    var model = Model { ids: senders.map(name => id_of(clients[0], name)), clients }
    for (choice, step) in steps {
      model.take_step(model.managers()[Int(choice) % model.managers().size], step)
      model.compare_people()
    }

    for guest in 0..4 { model.accept(guest) }
  })
}

fn guest_name(guest: Guest) -> Text { "Guest{guest}" }

fn Model.managers(self) -> List<Sender> {
  all: List<Sender> = [0, 1, 2]
  all.filter(who => @is_manager[who] and not @is_disabled[who])
}

fn Model.take_step(edit self, who: Sender, step: Step) {
  client = copy @clients[who]
  match step {
    :invite(guest, role) if @stages[guest] is not :joined => {
      @codes[guest] = invite(client, guest_name(guest), role)
      @stages[guest] = :invited(who)
    }
    :set_role(other, role) if other != who => {
      client.send(Server.people.set_role(@ids[other], role))
      @is_manager[other] = role is :manager
      if role is not :manager { @end_invitations_of(other) }
    }
    :disable(other) if other != who => {
      client.send(Server.people.set_disabled(@ids[other], true))
      @is_disabled[other] = true
      @end_invitations_of(other)
    }
    :restore(other) if other != who => {
      client.send(Server.people.set_role(@ids[other], :manager))
      client.send(Server.people.set_disabled(@ids[other], false))
      (@is_manager[other], @is_disabled[other]) = (true, false)
      @clients[other] = signed_in(senders[other])
    }
    :suspend(guest) if @stages[guest] is :joined => {
      client.send(Server.people.set_disabled(id_of(client, guest_name(guest)), true))
    }
    :withdraw(guest) if @stages[guest] is :invited(_) => {
      client.send(Server.people.withdraw(id_of(client, guest_name(guest))))
      @stages[guest] = :absent
    }
    :accept(guest) => @accept(guest)
    :restart => { restart() }
    else => {}
  }
}

fn Model.end_invitations_of(edit self, who: Sender) {
  for edit stage in @stages {
    if stage == :invited(who) { stage = :absent }
  }
}

fn Model.accept(edit self, guest: Guest) {
  is_invited = @stages[guest] is :invited(_)
  expect can_join_by(@codes[guest]) == is_invited
  if is_invited { @stages[guest] = :joined }
}

fn Model.compare_people(self) {
  everyone = @clients[@managers()[0]].send(Server.people.list())
  for guest, stage in @stages {
    listed = everyone.first_where(it => it.name == guest_name(guest))
    match stage {
      :absent => expect listed is none
      :invited(who) => expect listed?.is_invited == true and listed?.invited_by == senders[who]
      :joined => expect listed?.is_invited == false
    }
  }
}
