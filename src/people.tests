import test_tabs { css, wait }
import server/scenarios { TestClient, anonymous, checkpoint }
import ./account { address_of, mailed_code, manager, signed_in }
import ./main { play }
import ./people
import ./reset

// Returns someone whom the manager has invited, and their account's id.
pub fn invited(name: Str, role: Role = :scout) -> (TestClient, Text) {
  (boss, since) = (manager(), checkpoint())
  boss.send(Server.people.invite(name, address_of(name), role))
  anonymous().send(Server.reset.set_password(mailed_code(name, since), "a-password"))
  (signed_in(name), id_of(boss, name))
}

pub fn id_of(staff: TestClient, name: Str) -> Text {
  everyone = staff.send(Server.people.list())
  copy (everyone.first_where(it => it.email == address_of(name)) else panic("not listed")).id
}

test "the manager invites another, demotes them, and disables them" with scenarios, test_tabs {
  play(() => {
    (office, since) = (manager().open_tab("/"), checkpoint())
    office.click("Account menu")
    office.click("People")
    office.type("Their name", "ann")
    office.type("Their email", "ann@example.com")
    office.click(css("input[value=manager]"))
    office.click("Invite")
    anonymous().send(Server.reset.set_password(mailed_code("ann", since), "a-password"))

    ann = signed_in("ann")
    expect ann.send(Server.people.list()).size == 2
    wait(3s)
    office.click("Change ann@example.com")
    office.click("Make scout")
    office.click("Make them a scout")
    expect ann.send(Server.people.list()) fails e and e.kind is :forbidden
    office.click("Change ann@example.com")
    office.click("Disable")
    office.click("Disable them")
    expect ann.send(Server.people.list()) fails e and e.kind is :signed_out
  })
}

test "a scout can't invite anyone, give a role or disable an account" with scenarios {
  play(() => {
    ((ann, _), _) = (invited("ann"), invited("bo", :coach))
    inviting = Server.people.invite("cy", "cy@example.com", :coach)
    expect ann.send(inviting) fails e and e.kind is :forbidden
    for person in manager().send(Server.people.list()) {
      expect ann.send(Server.people.set_role(person.id, :manager)) fails e and e.kind is :forbidden
      expect ann.send(Server.people.set_disabled(person.id, true)) fails e and e.kind is :forbidden
    }
  })
}

test "a manager can disable another, even the first, but not themselves" with scenarios {
  play(() => {
    ((ann, ann_id), first) = (invited("ann", :manager), manager())
    ann.send(Server.people.set_disabled(id_of(ann, "manager"), true))
    expect first.send(Server.people.list()) fails e and e.kind is :signed_out
    expect ann.send(Server.people.set_disabled(ann_id, true)) fails e and e.kind is :forbidden
  })
}

test "an invitation is withdrawn only until it's accepted, and its link then stops working"
    with scenarios {
  play(() => {
    (boss, (ann, ann_id), since) = (manager(), invited("ann"), checkpoint())
    expect boss.send(Server.people.withdraw(ann_id)) fails e and e.status == 409
    expect ann.send(Server.account.me()).name == "ann"

    boss.send(Server.people.invite("bo", address_of("bo"), :scout))
    code = mailed_code("bo", since)
    boss.send(Server.people.withdraw(id_of(boss, "bo")))
    expect boss.send(Server.people.list()).map(it => it.name) == ["Manager", "ann"]
    expect anonymous().send(Server.reset.set_password(code, "a-password")) fails _
  })
}
