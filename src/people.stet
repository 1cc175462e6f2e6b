// What a foreman does to other people's accounts. Foremen can also demote or disable each other.
// Nobody can change their own, so a foreman is always left.
//
// Nothing here sets a password or an address, since whoever can do that can sign in as anyone, and
// read what's private to them. People choose their own passwords, by a link that's mailed to them.
// With no mail, the foreman passes an invitation's link on, and so could use it first.
import calls
import settings
import server/backend { After, ShownOnce, Staff, Tx }
import server/config
import server/members
import server/password_reset
import ../share/roles { Role }
import ./account
import ./account { UserName }
import ./account_mail
import ./state { database, State }

// If the role went to whoever joined first, a stranger could take over a new server. If no foreman
// can sign in, a new ADMIN_EMAIL adds another, who can then disable the old ones.
pub fn add_first_foreman() {
  name = UserName.of("{settings.text("ADMIN_NAME") else "Foreman"}")
    else fail config.invalid("ADMIN_NAME", "set it to a name of up to 100 characters")

  members.add_admin_from_env_with(
    "ADMIN_EMAIL",
    "ADMIN_PASSWORD",
    database,
    Role.foreman.rank(),
    (draft, foreman) => { draft.state.names.insert(foreman.id, name) },
  )
}

pub data Person {
  key id: Text,
  name: Text,
  email: Text,
  role: Role,
  is_invited: Bool,
  is_disabled: Bool,
  may_change: Bool,
}

export query list(staff: Staff) -> List<Person> {
  database.members().list().items.map(member => Person {
    id: member.id,
    name: account.name_of(database.state(), member.id),
    email: member.name,
    role: roles.with_rank(member.role),
    is_invited: member.invited,
    is_disabled: member.disabled,
    may_change: member.id != staff.id,
  })
}

// Adds a member, and mails them a link. Until they've used it, inviting them again sends a new one.
// Checking the mail settings needs a port, which a transaction can't use. So this returns `After`,
// and Invitation's `save` is the transaction.
export mutation invite(_: Staff, name: UserName, email: Text, role: Role) -> After<Invitation, ()> {
  account_mail.check_can_send()
  After(Invitation { name, email, role })
}

data Invitation { name: UserName, email: Text, role: Role }

Invitation is backend.Change {
  fn save(self, staff: Staff, edit db: State, edit tx: Tx) {
    member = password_reset.invite(edit tx, @email, members.as_staff(staff), database)
    @give_name_and_job(member.id, staff, edit db, edit tx)
  }
}

fn Invitation.give_name_and_job(self, id: Text, staff: Staff, edit db: State, edit tx: Tx) {
  members.set_role(edit tx, id, @role.rank(), members.as_staff(staff), database)
  db.names.put(id, @name)
}

export query can_mail(_: Staff) -> Bool { account_mail.can_send() }

// For when no mail can be sent. This returns the link's code, which has to be the whole of a result
// to be kept off the disk.
export mutation invite_by_hand(
  _: Staff,
  name: UserName,
  email: Text,
  role: Role,
) -> After<ByHand, ShownOnce> {
  claim if succeeds { account_mail.can_send() returned false }

  if account_mail.can_send() {
    fail calls.forbidden("This site sends its invitations by email.")
  }

  After(ByHand { invitation: Invitation { name, email, role } })
}

data ByHand { invitation: Invitation }

ByHand is backend.Change {
  fn save(self, staff: Staff, edit db: State, edit tx: Tx) -> ShownOnce {
    permission = members.as_staff(staff)
    (member, code) = password_reset.invite_by_hand(edit tx, @invitation.email, permission, database)
    @invitation.give_name_and_job(member.id, staff, edit db, edit tx)
    backend.show_once(code)
  }
}

// Removes someone who hasn't accepted, which ends their link and frees their address.
export mutation withdraw(staff: Staff, edit db: State, edit tx: Tx, id: Text) {
  members.withdraw_invitation(edit tx, id, members.as_staff(staff), database)
  db.names.remove(id)
}

export mutation set_role(staff: Staff, edit _db: State, edit tx: Tx, id: Text, role: Role) {
  members.set_role(edit tx, id, role.rank(), members.as_staff(staff), database)
}

// For someone who has left. They're signed out and can't sign in, and their rows stay.
export mutation set_disabled(
  staff: Staff,
  edit _db: State,
  edit tx: Tx,
  id: Text,
  is_disabled: Bool,
) {
  if is_disabled {
    members.disable(edit tx, id, members.as_staff(staff), database)
  } else {
    members.enable(edit tx, id, members.as_staff(staff), database)
  }
}
