// What hosts and admins do to other people's accounts. Each can change those of a lower rank, and
// admins can also demote or disable each other. Nobody can change their own, so an admin is always
// left.
//
// Nothing here sets a password or an address, since whoever can do that can sign in as anyone, and
// read what's private to them. People choose their own passwords, by a link that's mailed to them.
import server/backend { After, Staff, Tx }
import server/members
import server/members { Member }
import server/password_reset
import ./account
import ./account { UserName }
import ./account_mail
import ./outbox
import ./roles
import ./roles { Role }
import ./state { database, State }

// If the role went to whoever joined first, a stranger could take over a new server. If no admin
// can sign in, a new ADMIN_EMAIL adds another, who can then disable the old ones.
pub fn add_first_admin() {
  members.add_admin_from_env_with(
    "ADMIN_EMAIL",
    "ADMIN_PASSWORD",
    database,
    Role.admin.rank(),
    (draft, admin) => { draft.state.names.insert(admin.id, "Admin") },
  )
}

pub data Person {
  key id: Text,
  name: Text,
  email: Text,
  role: Role,
  is_invited: Bool,
  is_disabled: Bool,
  may_change: Bool,
}

export query list(staff: Staff) -> List<Person> {
  database.members().list().items.map(member => Person {
    id: member.id,
    name: account.name_of(database.state(), member.id),
    email: member.name,
    role: roles.with_rank(member.role),
    is_invited: member.invited,
    is_disabled: member.disabled,
    may_change: member.role < staff.role
      or (member.role == staff.role and staff.role >= Role.admin.rank() and member.id != staff.id),
  })
}

// Adds a member, and mails them a link. Until they've used it, inviting them again sends a new one.
// Checking the mail settings needs a port, which a transaction can't use. So this returns `After`,
// and Invitation's `save` is the transaction.
export mutation invite(_: Staff, name: UserName, email: Text, role: Role) -> After<Invitation, ()> {
  account_mail.check_can_send()
  After(Invitation { name, email, role })
}

data Invitation { name: UserName, email: Text, role: Role }

Invitation is backend.Change {
  fn save(self, staff: Staff, edit db: State, edit tx: Tx) {
    if @role is not :player { roles.check_at_least(staff.role, :admin) }
    member = password_reset.invite(edit tx, @email, members.as_staff(staff), database)
    members.set_role(edit tx, member.id, @role.rank(), members.as_staff(staff), database)
    db.names.put(member.id, @name)
  }
}

// Removes someone who hasn't accepted, which ends their link and frees their address.
export mutation withdraw(staff: Staff, edit db: State, edit tx: Tx, id: Text) {
  remove_invitee(staff, edit db, edit tx, id)
}

fn remove_invitee(staff: Staff, edit db: State, edit tx: Tx, id: Str) {
  members.withdraw_invitation(edit tx, id, members.as_staff(staff), database)
  db.names.remove(id)
}

// An invitation that went because an admin was removed.
pub data Withdrawn { name: Text, email: Text }

export mutation set_role(
  staff: Staff,
  edit db: State,
  edit tx: Tx,
  id: Text,
  role: Role,
) -> List<Withdrawn> {
  roles.check_at_least(staff.role, :admin)
  before = tx.members.get(id)
  members.set_role(edit tx, id, role.rank(), members.as_staff(staff), database)
  withdraw_if_admin_was_removed(staff, edit db, edit tx, before)
}

export mutation set_disabled(
  staff: Staff,
  edit db: State,
  edit tx: Tx,
  id: Text,
  is_disabled: Bool,
) -> List<Withdrawn> {
  before = tx.members.get(id)
  if is_disabled { disable(staff, edit tx, id) } else { enable(staff, edit db, edit tx, id) }
  withdraw_if_admin_was_removed(staff, edit db, edit tx, before)
}

// For someone who has left. They're signed out, can't sign in and aren't emailed, and their rows
// stay.
fn disable(staff: Staff, edit tx: Tx, id: Str) {
  members.disable(edit tx, id, members.as_staff(staff), database)
  outbox.drop_unsent(edit tx, id)
}

fn enable(staff: Staff, edit db: State, edit tx: Tx, id: Str) {
  outbox.catch_up(edit db, edit tx, id)
  members.enable(edit tx, id, members.as_staff(staff), database)
}

// An admin who has joined is removed by losing their role or their account. So demoting one who is
// already disabled counts, and disabling them again, which takes nothing from them, doesn't.
fn is_admin_removed(before: Member, after: Member) -> Bool {
  was_admin = before.role >= Role.admin.rank() and not before.invited
  was_admin and (after.role < Role.admin.rank() or (after.disabled and not before.disabled))
}

// Any invitation to be a host or an admin may be a removed admin's way back in. Nothing says who
// sent one or gave it its role, so they all go. `before` is the account that has just been changed,
// as it was.
fn withdraw_if_admin_was_removed(
  staff: Staff,
  edit db: State,
  edit tx: Tx,
  before: Member?,
) -> List<Withdrawn> {
  old_account = before else return []
  new_account = tx.members.get(old_account.id) else panic("changing an account doesn't remove it")
  if not is_admin_removed(old_account, new_account) { return [] }

  waiting = tx.members.list().items.filter(it => it.invited and it.role >= Role.host.rank())
  withdrawn = waiting.map(it => Withdrawn { name: account.name_of(db, it.id), email: it.name })
  for invitee in waiting { remove_invitee(staff, edit db, edit tx, invitee.id) }
  withdrawn.sorted_by(it => it.email[..])
}
