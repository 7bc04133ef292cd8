// What supervisors do to the staff's accounts. They can demote or disable each other, but nobody
// can change their own account, so a supervisor is always left.
//
// Nothing here sets a password or an address, since whoever can do that can sign in as anyone, and
// witness their own reading. People choose their own passwords, by a link that's mailed to them.
import calls
import settings
import server/backend { After, Tx }
import server/config
import server/members
import server/password_reset
import ./account
import ./account_mail
import ./consent_form { Name }
import ./roles { Role, Supervisor }
import ../share/same_words
import ./state { database, State }

// If the role went to whoever joined first, a stranger could take over a new server. If no
// supervisor can sign in, a new ADMIN_EMAIL adds another, who can then disable the old ones.
pub fn add_first_supervisor() {
  name = Name.of("{settings.text("ADMIN_NAME") else "Supervisor"}")
    else fail config.invalid("ADMIN_NAME", "set it to a name of up to 100 letters")

  members.add_admin_from_env_with(
    "ADMIN_EMAIL",
    "ADMIN_PASSWORD",
    database,
    Role.supervisor.rank(),
    (draft, admin) => { draft.state.names.insert(admin.id, name) },
  )
}

pub data Person {
  key id: Text,
  name: Text,
  email: Text,
  role: Role,
  is_invited: Bool,
  is_disabled: Bool,
  may_change: Bool,
}

export query list(supervisor: Supervisor) -> List<Person> {
  database.members().list().items.map(member => Person {
    id: member.id,
    name: account.name_of(database.state(), member.id),
    email: member.name,
    role: roles.with_rank(member.role),
    is_invited: member.invited,
    is_disabled: member.disabled,
    may_change: member.id != supervisor.id,
  })
}

// Adds a member, and mails them a link. Until they've used it, inviting them again sends a new one.
// Checking the mail settings needs a port, which a transaction can't use. So this returns `After`,
// and Invitation's `save` is the transaction.
export mutation invite(
  _: Supervisor,
  name: Name,
  email: Text,
  role: Role,
) -> After<Invitation, ()> {
  account_mail.check_can_send()
  After(Invitation { name, email, role })
}

data Invitation { name: Name, email: Text, role: Role }

Invitation is backend.Change {
  fn save(self, supervisor: Supervisor, edit db: State, edit tx: Tx) {
    member = password_reset.invite(edit tx, @email, members.as_staff(supervisor), database)
    members.set_role(edit tx, member.id, @role.rank(), members.as_staff(supervisor), database)
    check_name_is_free(db, member.id, @name)
    db.names.put(member.id, @name)
  }
}

// A child's form shows only names. Someone who already has a namesake can still be invited again.
fn check_name_is_free(db: State, id: Str, name: Str) {
  key = same_words.key(name)
  if db.names.get(id) is some(own) and same_words.key(own) == key { return }
  if db.names.all().values().any(other => same_words.key(other) == key) {
    fail calls.invalid(
      "Another staff member has that name. Add an initial to tell them apart.",
      field: "name",
    )
  }
}

// Removes someone who hasn't accepted, which ends their link and frees their address.
export mutation withdraw(supervisor: Supervisor, edit db: State, edit tx: Tx, id: Text) {
  members.withdraw_invitation(edit tx, id, members.as_staff(supervisor), database)
  db.names.remove(id)
}

export mutation set_role(
  supervisor: Supervisor,
  edit _db: State,
  edit tx: Tx,
  id: Text,
  role: Role,
) {
  members.set_role(edit tx, id, role.rank(), members.as_staff(supervisor), database)
}

// For someone who has left. They're signed out and can't sign in, and their rows stay.
export mutation set_disabled(
  supervisor: Supervisor,
  edit _db: State,
  edit tx: Tx,
  id: Text,
  is_disabled: Bool,
) {
  if is_disabled {
    members.disable(edit tx, id, members.as_staff(supervisor), database)
  } else {
    members.enable(edit tx, id, members.as_staff(supervisor), database)
  }
}
