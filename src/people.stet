// What organizers and admins do to other people's accounts. Each can change those of a lower rank,
// and admins can also demote or disable each other. Nobody can change their own, so an admin is
// always left.
//
// Nothing here sets a password or an address, since whoever can do that can sign in as anyone, and
// read what's private to them. People choose their own passwords, by a link that's mailed to them.
import calls
import server/backend { After, Staff, Tx }
import server/members
import server/password_reset
import ./access
import ./account
import ./account { UserName }
import ./account_mail
import ./roles
import ./roles { Role }
import ./state { database, State }

// If the role went to whoever joined first, a stranger could take over a new server. If no admin
// can sign in, a new ADMIN_EMAIL adds another, who can then disable the old ones.
pub fn add_first_admin() {
  members.add_admin_from_env_with(
    "ADMIN_EMAIL",
    "ADMIN_PASSWORD",
    database,
    Role.admin.rank(),
    (draft, admin) => { draft.state.names.insert(admin.id, "Admin") },
  )
}

pub data Person {
  key id: Text,
  name: Text,
  email: Text,
  role: Role,
  is_invited: Bool,
  is_disabled: Bool,
  may_change: Bool,
}

export query list(staff: Staff) -> List<Person> {
  database.members().list().items.map(member => Person {
    id: member.id,
    name: account.name_of(database.state(), member.id),
    email: member.name,
    role: roles.with_rank(member.role),
    is_invited: member.invited,
    is_disabled: member.disabled,
    may_change: access.may_change_account(staff, member),
  })
}

pub fn is_active(accounts: members.Members, id: Str) -> Bool { accounts.get(id)?.disabled == false }

// Refuses to appoint someone who couldn't sign in.
pub fn check_active(tx: Tx, id: Str) {
  if not is_active(tx.members, id) {
    fail calls.invalid("Choose someone who has an active account.")
  }
}

// An organizer who was also a captain could rig a match.
pub fn check_may_captain(tx: Tx, id: Str) {
  check_active(tx, id)
  if tx.members.get(id) is some(member) and member.role >= Role.organizer.rank() {
    fail calls.invalid(
      "An organizer or an admin can't be a captain. Choose a member.",
      field: "captain_id",
    )
  }
}

pub fn give_role(staff: Staff, db: State, edit tx: Tx, id: Str, role: Role) {
  claim if succeeds and role is not :member {
    every crew_id: Text { db.crews.row(crew_id)?.captain_id != id }
  }

  if role is not :member and db.crews.find(it => it.captain, id) is some((_, crew)) {
    fail calls.invalid(
      "They captain {crew.name}, and a captain can't be an organizer or an admin. Replace them there first."
    )
  }

  members.set_role(edit tx, id, role.rank(), members.as_staff(staff), database)
}

// Adds a member, and mails them a link. Until they've used it, inviting them again sends a new one.
// Checking the mail settings needs a port, which a transaction can't use. So this returns `After`,
// and Invitation's `save` is the transaction.
export mutation invite(_: Staff, name: UserName, email: Text, role: Role) -> After<Invitation, ()> {
  account_mail.check_can_send()
  After(Invitation { name, email, role })
}

data Invitation { name: UserName, email: Text, role: Role }

Invitation is backend.Change {
  fn save(self, staff: Staff, edit db: State, edit tx: Tx) {
    if @role is not :member { access.check_may_give_roles(staff) }
    member = password_reset.invite(edit tx, @email, members.as_staff(staff), database)
    if member.role != @role.rank() { give_role(staff, db, edit tx, member.id, @role) }
    db.names.put(member.id, @name)
  }
}

// Removes someone who hasn't accepted, which ends their link and frees their address.
export mutation withdraw(staff: Staff, edit db: State, edit tx: Tx, id: Text) {
  if is_appointed(db, id) {
    fail calls.invalid(
      "They're named as a captain or a referee. Replace them there, or disable them."
    )
  }

  members.withdraw_invitation(edit tx, id, members.as_staff(staff), database)
  db.names.remove(id)
}

fn is_appointed(db: State, id: Str) -> Bool {
  db.crews.count_by(it => it.captain, id) > 0
    or db.fixtures.all()
      .values()
      .any(fixture => fixture.plan.referee_id == id and not db.is_cancelled(fixture))
}

export mutation set_role(staff: Staff, edit db: State, edit tx: Tx, id: Text, role: Role) {
  access.check_may_give_roles(staff)
  give_role(staff, db, edit tx, id, role)
}

// For someone who has left. They're signed out and can't sign in, and their rows stay.
export mutation set_disabled(
  staff: Staff,
  edit db: State,
  edit tx: Tx,
  id: Text,
  is_disabled: Bool,
) {
  claim before members.disable(_, disabled_id, _, _) {
    not (old db).is_in_contest_with(disabled_id, staff.id)
  }

  if is_disabled {
    access.check_may_disable(db, staff.id, id)
    members.disable(edit tx, id, members.as_staff(staff), database)
  } else {
    members.enable(edit tx, id, members.as_staff(staff), database)
  }
}
