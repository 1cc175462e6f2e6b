// Someone who is invited chooses their own password by a link. It reaches them in one of two ways:
// - If mail can be sent, it's mailed to them.
// - If not, it's shown to the foreman to pass on by hand, who could therefore use it first.
// Until they've used it, inviting them again replaces it.
//
// The page asks `can_mail`, and calls the export for that way. The two can't be one export, since a
// link's code is only kept off the disk if it's the whole of a result. Each reads the mail
// settings, which a transaction can't do, so it returns its transaction in an `After`.
part of people

export query can_mail(_: Staff) -> Bool { account_mail.can_send() }

export mutation invite(
  _: Staff,
  name: UserName,
  email: Text,
  role: Role,
) -> After<MailedInvitation, ()> {
  account_mail.check_can_send()
  After(MailedInvitation { invitee: Invitee { name, email, role } })
}

// Returns the link's code.
export mutation invite_by_hand(
  _: Staff,
  name: UserName,
  email: Text,
  role: Role,
) -> After<HandedInvitation, ShownOnce> {
  claim if succeeds { account_mail.can_send() returned false }

  if account_mail.can_send() {
    fail calls.forbidden("This site sends its invitations by email.")
  }

  After(HandedInvitation { invitee: Invitee { name, email, role } })
}

// Removes someone who hasn't accepted, which ends their link and frees their address.
export mutation withdraw(staff: Staff, edit db: State, edit tx: Tx, id: Text) {
  members.withdraw_invitation(edit tx, id, members.as_staff(staff), database)
  db.names.remove(id)
}

data Invitee { name: UserName, email: Text, role: Role }
data MailedInvitation { invitee: Invitee }
data HandedInvitation { invitee: Invitee }

MailedInvitation is backend.Change {
  fn save(self, staff: Staff, edit db: State, edit tx: Tx) {
    permission = members.as_staff(staff)
    member = password_reset.invite(edit tx, @invitee.email, permission, database)
    @invitee.give_name_and_job(member.id, staff, edit db, edit tx)
  }
}

HandedInvitation is backend.Change {
  fn save(self, staff: Staff, edit db: State, edit tx: Tx) -> ShownOnce {
    permission = members.as_staff(staff)
    (member, code) = password_reset.invite_by_hand(edit tx, @invitee.email, permission, database)
    @invitee.give_name_and_job(member.id, staff, edit db, edit tx)
    backend.show_once(code)
  }
}

fn Invitee.give_name_and_job(self, id: Text, staff: Staff, edit db: State, edit tx: Tx) {
  members.set_role(edit tx, id, @role.rank(), members.as_staff(staff), database)
  db.names.put(id, @name)
}
