import server/scenarios { TestClient, anonymous, checkpoint, kill, start }
import ../share/roles { Role }
import ./account { address_of, mailed_code, manager, signed_in }
import ./main { play }
import ./people { id_of, invited }
import ./reset

with scenarios

// Returns the code in the link that they're sent.
fn invite(sender: TestClient, name: Str, role: Role = :scout) -> Text {
  since = checkpoint()
  sender.send(Server.people.invite(name, address_of(name), role))
  mailed_code(name, since)
}

fn can_join_by(code: Str) -> Bool {
  anonymous().send(Server.reset.set_password(code, "a-password")) catch _ { return false }
  true
}

test "a manager who has been removed can't come back under another address" {
  play(() => {
    (boss, (mia, mia_id)) = (manager(), invited("Mia", :manager))
    spare = invite(mia, "Spare", :manager)
    boss.send(
      each(Server.people.set_disabled(mia_id, true), Server.people.set_role(mia_id, :scout))
    )
    expect not can_join_by(spare)
  })
}

type Sender = Int where 0 <= it < 3
type Guest = Int where 0 <= it < 4
const senders = ["Manager", "Mia", "Noa"]

type Step =
  | invite(Guest, Role)
  | set_role(Sender, Role)
  | disable(Sender)
  | restore(Sender)
  | suspend(Guest)
  | withdraw(Guest)
  | accept(Guest)
  | restart

// Each step is taken by one of those who are managers just then.
type Steps = List<(u8, Step)> where 10 <= it.size <= 25

type Stage = absent | invited(by: Sender) | joined

data Model {
  clients: List<TestClient>,
  ids: List<Text>,
  is_manager: [Bool; 3] = [true; 3],
  is_disabled: [Bool; 3] = [false; 3],
  stages: [Stage; 4] = [Stage.absent; 4],
  codes: List<Text> = List.filled(4, ""),
}

test "an invitation lasts for just as long as its sender stays a manager" (steps: Steps) {
  set_time_limit(5m)
  play(() => {
    clients: List<TestClient> = [manager(), invited("Mia", :manager).0, invited("Noa", :manager).0]
    var model = Model { ids: senders.map(name => id_of(clients[0], name)), clients }
    for (choice, step) in steps {
      model.take_step(model.managers()[Int(choice) % model.managers().size], step)
      model.compare_people()
    }

    for guest in 0..4 { model.accept(guest) }
  })
}

fn guest_name(guest: Guest) -> Text { "Guest{guest}" }

fn Model.managers(self) -> List<Sender> {
  all: List<Sender> = [0, 1, 2]
  all.filter(who => @is_manager[who] and not @is_disabled[who])
}

fn Model.take_step(edit self, who: Sender, step: Step) {
  client = copy @clients[who]
  match step {
    :invite(guest, role) if @stages[guest] is not :joined => {
      @codes[guest] = invite(client, guest_name(guest), role)
      @stages[guest] = :invited(who)
    }
    :set_role(other, role) if other != who => {
      client.send(Server.people.set_role(@ids[other], role))
      @is_manager[other] = role is :manager
      if role is not :manager { @end_invitations_of(other) }
    }
    :disable(other) if other != who => {
      client.send(Server.people.set_disabled(@ids[other], true))
      @is_disabled[other] = true
      @end_invitations_of(other)
    }
    :restore(other) if other != who => {
      client.send(Server.people.set_role(@ids[other], :manager))
      client.send(Server.people.set_disabled(@ids[other], false))
      (@is_manager[other], @is_disabled[other]) = (true, false)
      @clients[other] = signed_in(senders[other])
    }
    :suspend(guest) if @stages[guest] is :joined => {
      client.send(Server.people.set_disabled(id_of(client, guest_name(guest)), true))
    }
    :withdraw(guest) if @stages[guest] is :invited(_) => {
      client.send(Server.people.withdraw(id_of(client, guest_name(guest))))
      @stages[guest] = :absent
    }
    :accept(guest) => @accept(guest)
    :restart => {
      kill()
      start([])
    }
    else => {}
  }
}

fn Model.end_invitations_of(edit self, who: Sender) {
  for edit stage in @stages {
    if stage == :invited(who) { stage = :absent }
  }
}

fn Model.accept(edit self, guest: Guest) {
  is_invited = @stages[guest] is :invited(_)
  expect can_join_by(@codes[guest]) == is_invited
  if is_invited { @stages[guest] = :joined }
}

fn Model.compare_people(self) {
  everyone = @clients[@managers()[0]].send(Server.people.list())
  for guest, stage in @stages {
    listed = everyone.first_where(it => it.name == guest_name(guest))
    match stage {
      :absent => expect listed is none
      :invited(_) => expect listed?.is_invited == true
      :joined => expect listed?.is_invited == false
    }
  }
}
