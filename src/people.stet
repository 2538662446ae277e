// What the manager does to other people's accounts. Managers can demote or disable each other, but
// nobody can change their own account, so a manager is always left.
//
// Nothing here sets a password or an address, since whoever can do that can sign in as anyone, and
// read what's private to them. People choose their own passwords, by a link that's mailed to them.
import server/backend { After, Staff, Tx }
import server/members
import server/password_reset
import ../share/roles { Role }
import ./account { UserName }
import ./account_mail
import ./scouts
import ./state { database, State }

// If the role went to whoever joined first, a stranger could take over a new server. If no manager
// can sign in, a new ADMIN_EMAIL adds another, who can then disable the old ones.
pub fn add_first_manager() {
  members.add_admin_from_env_with(
    "ADMIN_EMAIL",
    "ADMIN_PASSWORD",
    database,
    Role.manager.rank(),
    (draft, manager) => {
      draft.state.names.insert(manager.id, free_manager_name(draft.state))
    },
  )
}

fn free_manager_name(db: State) -> UserName {
  claim not db.has_account_named(result)

  var name: UserName = "Manager", number = 1
  while db.has_account_named(name) {
    number += 1
    name = "Manager {number}"
  }

  name
}

pub data Person {
  key id: Text,
  name: Text,
  email: Text,
  role: Role,
  is_invited: Bool,
  invited_by: Text?,  // The sender's name, if that's known.
  is_disabled: Bool,
  may_change: Bool,
  players: Int,  // How many they're the scout of.
  has_prospects: Bool,
  invitations: Int,  // How many would end with their being a manager.
}

export query list(staff: Staff) -> List<Person> {
  (db, accounts) = (database.state(), database.members())
  accounts.list().items.map(member => {
    theirs = db.players.all_with_key(it => it.scout, member.id).values()
    Person {
      id: member.id,
      name: db.name_of(member.id),
      email: member.name,
      role: roles.with_rank(member.role),
      is_invited: member.invited,
      invited_by: db.senders.get(member.id).map(id => db.name_of(id)),
      is_disabled: member.disabled,
      may_change: member.id != staff.id,
      players: theirs.size,
      has_prospects: theirs.any(it => it.standing.is_open()),
      invitations: invitees_of(db, accounts, member.id).size,
    }
  })
}

// Adds a member, and mails them a link. Until they've used it, inviting them again sends a new one.
// Checking the mail settings needs a port, which a transaction can't use. So this returns `After`,
// and Invitation's `save` is the transaction.
export mutation invite(_: Staff, name: UserName, email: Text, role: Role) -> After<Invitation, ()> {
  account_mail.check_can_send()
  After(Invitation { name, email, role })
}

data Invitation { name: UserName, email: Text, role: Role }

Invitation is backend.Change {
  fn save(self, staff: Staff, edit db: State, edit tx: Tx) {
    member = password_reset.invite(edit tx, @email, members.as_staff(staff), database)
    members.set_role(edit tx, member.id, @role.rank(), members.as_staff(staff), database)
    account.set_name(edit db, member.id, @name)
    db.senders.put(member.id, tx.user_id)
  }
}

// Removes someone who hasn't accepted, which ends their link and frees their address.
export mutation withdraw(staff: Staff, edit db: State, edit tx: Tx, id: Text) {
  members.withdraw_invitation(edit tx, id, members.as_staff(staff), database)
  db.names.remove(id)
  db.senders.remove(id)
}

// Otherwise a manager who is removed could come back under another address.
fn withdraw_invitations_of(staff: Staff, edit db: State, edit tx: Tx, id: Str) {
  for invitee in invitees_of(db, tx.members, id) {
    // Names are only removed.
    invariant every other: Text {
      db.names.row(other) is none or db.names.row(other) == (old db).names.row(other)
    }

    withdraw(staff, edit db, edit tx, invitee)
  }
}

// Those whose invitations end if this account is disabled or demoted. One with no known sender may
// be from any manager, though not from one who has yet to accept their own.
fn invitees_of(db: State, accounts: members.Members, id: Str) -> List<Text> {
  sender = accounts.get(id) else return []
  if sender.role < Role.manager.rank() or sender.invited { return [] }
  invitees = accounts.list().items.filter(it => it.invited).map(it => it.id)
  invitees.filter(invitee => not db.senders.has(invitee) or db.senders.get(invitee) == id)
}

export mutation set_role(staff: Staff, edit db: State, edit tx: Tx, id: Text, role: Role) {
  claim if succeeds and role.rank() < Role.scout.rank() { db.has_no_players_of(id) }

  if role is not :manager { withdraw_invitations_of(staff, edit db, edit tx, id) }
  members.set_role(edit tx, id, role.rank(), members.as_staff(staff), database)
  if role is :coach { scouts.free_players_of(edit db, edit tx, id) }
}

// For someone who has left. They're signed out and can't sign in, and what they wrote stays.
export mutation set_disabled(
  staff: Staff,
  edit db: State,
  edit tx: Tx,
  id: Text,
  is_disabled: Bool,
) {
  claim if succeeds and is_disabled { db.has_no_players_of(id) }

  if is_disabled {
    withdraw_invitations_of(staff, edit db, edit tx, id)
    members.disable(edit tx, id, members.as_staff(staff), database)
    scouts.free_players_of(edit db, edit tx, id)
  } else {
    members.enable(edit tx, id, members.as_staff(staff), database)
  }
}
