// What a foreman does to other people's accounts. Foremen can also demote or disable each other.
// Nobody can change their own, so a foreman is always left.
//
// Nothing here sets a password or an address, since whoever can do that can sign in as anyone.
import calls
import settings
import server/backend { After, ShownOnce, Staff, Tx }
import server/config
import server/members
import server/password_reset
import ../share/roles { Role }
import ./account { UserName }
import ./account_mail
import ./state { database, State }

part invitations

// If the role went to whoever joined first, a stranger could take over a new server. If no foreman
// can sign in, a new ADMIN_EMAIL adds another, who can then disable the old ones.
pub fn add_first_foreman() {
  name = UserName.of("{settings.text("ADMIN_NAME") else "Foreman"}")
    else fail config.invalid("ADMIN_NAME", "set it to a name of up to 100 characters")

  members.add_admin_from_env_with(
    "ADMIN_EMAIL",
    "ADMIN_PASSWORD",
    database,
    Role.foreman.rank(),
    (draft, foreman) => { draft.state.names.insert(foreman.id, name) },
  )
}

pub data Person {
  key id: Text,
  name: Text,
  email: Text,
  role: Role,
  is_invited: Bool,
  is_disabled: Bool,
  may_change: Bool,
}

export query list(staff: Staff) -> List<Person> {
  database.members().list().items.map(member => Person {
    id: member.id,
    name: account.name_of(database.state(), member.id),
    email: member.name,
    role: roles.with_rank(member.role),
    is_invited: member.invited,
    is_disabled: member.disabled,
    may_change: member.id != staff.id,
  })
}

export mutation set_role(staff: Staff, edit _db: State, edit tx: Tx, id: Text, role: Role) {
  members.set_role(edit tx, id, role.rank(), members.as_staff(staff), database)
}

// For someone who has left. They're signed out and can't sign in, and their rows stay.
export mutation set_disabled(
  staff: Staff,
  edit _db: State,
  edit tx: Tx,
  id: Text,
  is_disabled: Bool,
) {
  if is_disabled {
    members.disable(edit tx, id, members.as_staff(staff), database)
  } else {
    members.enable(edit tx, id, members.as_staff(staff), database)
  }
}
