import server/scenarios { TestClient, anonymous, checkpoint }
import ../share/roles { Role }
import ./account { address_of, mailed_code, manager }
import ./main { play }
import ./people { id_of, invited }
import ./reset

with scenarios

// Returns the code in the link that they're sent.
fn invite(sender: TestClient, name: Str, role: Role = :scout) -> Text {
  since = checkpoint()
  sender.send(Server.people.invite(name, address_of(name), role))
  mailed_code(name, since)
}

fn can_join_by(code: Str) -> Bool {
  anonymous().send(Server.reset.set_password(code, "a-password")) catch _ { return false }
  true
}

test "a manager who has been removed can't come back under another address" {
  play(() => {
    (boss, (mia, mia_id)) = (manager(), invited("Mia", :manager))
    spare = invite(mia, "Spare", :manager)
    boss.send(
      each(Server.people.set_disabled(mia_id, true), Server.people.set_role(mia_id, :scout))
    )
    expect not can_join_by(spare)
  })
}
