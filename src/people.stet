// What managing editors do to other people's accounts. They can demote or disable each other, but
// not themselves, so one is always left.
//
// Nothing here sets a password or an address, since whoever can do that can sign in as anyone, and
// read what's private to them. People choose their own passwords, by a link that's mailed to them.
import calls
import settings
import server/backend { After, Staff, Tx, User }
import server/config
import server/members
import server/password_reset
import ./account { UserName }
import ./account_mail
import ../share/roles { Role }
import ./roster { Person }
import ./state { database, State }

// If the role went to whoever joined first, a stranger could take over a new server. If no admin
// can sign in, a new ADMIN_EMAIL adds another, who can then disable the old ones.
pub fn add_first_admin() {
  name = UserName.of("{settings.text("ADMIN_NAME") else "Managing Editor"}")
    else fail config.invalid("ADMIN_NAME", "set it to a name of up to 100 characters")

  members.add_admin_from_env_with(
    "ADMIN_EMAIL",
    "ADMIN_PASSWORD",
    database,
    Role.managing_editor.rank,
    (draft, admin) => { draft.state.names.insert(admin.id, name) },
  )
}

export query list(staff: Staff) -> List<Person> { roster.list(User.of_staff(staff)) }

export query find(staff: Staff, address: Text) -> Person? {
  roster.find(User.of_staff(staff), address)
}

// Adds a member, and mails them a link. Until they've used it, inviting them again sends a new one
// for the same account, even if the last was withdrawn.
// Checking the mail settings needs a port, which a transaction can't use. So this returns `After`,
// and Invitation's `save` is the transaction.
export mutation invite(_: Staff, name: UserName, email: Text, role: Role) -> After<Invitation, ()> {
  account_mail.check_can_send()
  After(Invitation { name, email, role })
}

data Invitation { name: UserName, email: Text, role: Role }

Invitation is backend.Change {
  fn save(self, staff: Staff, edit db: State, edit tx: Tx) {
    if tx.members.by_name(@email) is some(earlier) and earlier.invited and earlier.disabled {
      members.enable(edit tx, earlier.id, members.as_staff(staff), database)
    }

    member = password_reset.invite(edit tx, @email, members.as_staff(staff), database)
    members.set_role(edit tx, member.id, @role.rank, members.as_staff(staff), database)
    db.names.put(member.id, @name)
  }
}

// Ends the link of someone who hasn't accepted. Their account stays, since a slip may name it.
// Looking to see would tell a managing editor who is reviewing her own paper.
export mutation withdraw(staff: Staff, edit _db: State, edit tx: Tx, id: Text) {
  member = tx.members.get(id) else fail calls.not_found()
  if not member.invited { fail calls.invalid("They've already accepted.") }
  members.disable(edit tx, id, members.as_staff(staff), database)
}

export mutation set_role(staff: Staff, edit _db: State, edit tx: Tx, id: Text, role: Role) {
  members.set_role(edit tx, id, role.rank, members.as_staff(staff), database)
}

// For someone who has left. They're signed out and can't sign in, and their rows stay.
export mutation set_disabled(
  staff: Staff,
  edit _db: State,
  edit tx: Tx,
  id: Text,
  is_disabled: Bool,
) {
  if is_disabled {
    members.disable(edit tx, id, members.as_staff(staff), database)
  } else {
    members.enable(edit tx, id, members.as_staff(staff), database)
  }
}
