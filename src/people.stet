// What editors and admins do to other people's accounts. Each can change those of a lower rank, and
// admins can also demote or disable each other. Nobody can change their own, so an admin is always
// left.
//
// Nothing here sets a password or an address, since whoever can do that can sign in as anyone, and
// read what's private to them. People choose their own passwords, by a link that's mailed to them.
import calls
import server/backend { After, Staff, Tx }
import server/members
import server/password_reset
import ./access
import ./account
import ./account { UserName }
import ./account_mail
import ./roles
import ./roles { Role }
import ./rows { Sender }
import ./state { database, State }

// If the role went to whoever joined first, a stranger could take over a new server. If no admin
// can sign in, a new ADMIN_EMAIL adds another, who can then disable the old ones.
pub fn add_first_admin() {
  members.add_admin_from_env_with(
    "ADMIN_EMAIL",
    "ADMIN_PASSWORD",
    database,
    Role.admin.rank(),
    (draft, admin) => { draft.state.names.insert(admin.id, "Admin") },
  )
}

pub data Person {
  key id: Text,
  name: Text,
  email: Text,
  role: Role,
  is_invited: Bool,
  is_disabled: Bool,
  are_sightings_hidden: Bool,
  may_change: Bool,
}

export query list(staff: Staff) -> List<Person> {
  db = database.state()
  database.members().list().items.map(member => Person {
    id: member.id,
    name: account.name_of(db, member.id),
    email: member.name,
    role: roles.with_rank(member.role),
    is_invited: member.invited,
    is_disabled: member.disabled,
    are_sightings_hidden: db.hidden_members.has(member.id),
    may_change: access.may_manage(staff, member),
  })
}

// Adds a member, and mails them a link. Until they've used it, inviting them again sends a new one.
// Checking the mail settings needs a port, which a transaction can't use. So this returns `After`,
// and Invitation's `save` is the transaction.
export mutation invite(_: Staff, name: UserName, email: Text, role: Role) -> After<Invitation, ()> {
  account_mail.check_can_send()
  After(Invitation { name, email, role })
}

data Invitation { name: UserName, email: Text, role: Role }

Invitation is backend.Change {
  fn save(self, staff: Staff, edit db: State, edit tx: Tx) {
    if @role is not :member { roles.check_at_least(staff.role, :admin) }
    member = password_reset.invite(edit tx, @email, members.as_staff(staff), database)
    members.set_role(edit tx, member.id, @role.rank(), members.as_staff(staff), database)
    db.names.put(member.id, @name)
    db.invitations.put(member.id, Sender { id: staff.id, rank: staff.role })
  }
}

// Removes someone who hasn't accepted, which ends their link and frees their address.
export mutation withdraw(staff: Staff, edit db: State, edit tx: Tx, id: Text) {
  delete_invitee(staff, edit db, edit tx, id)
}

fn delete_invitee(staff: Staff, edit db: State, edit tx: Tx, id: Str) {
  members.withdraw_invitation(edit tx, id, members.as_staff(staff), database)
  db.names.remove(id)
  db.hidden_members.remove(id)
  db.invitations.remove(id)
}

// Returns the addresses that they were sent to.
fn delete_invitations_from(
  staff: Staff,
  edit db: State,
  edit tx: Tx,
  sender_id: Str,
) -> List<Text> {
  claim only_invitees_differ(old db, db, sender_id)
  claim if succeeds { has_no_invitations(db, sender_id) }

  spec original = db
  var addresses = List<Text>()
  ids = db.invitations.all_with_key(it => it.sender, sender_id).keys()
  for i, id in ids {
    invariant only_invitees_differ(original, db, sender_id)
    invariant every done in 0..i { db.invitations.row(ids[done]) is none }

    // An account that has been taken up stays, however that was done.
    if tx.members.get(id) is some(invitee) and invitee.invited {
      addresses.push(invitee.name)
      delete_invitee(staff, edit db, edit tx, id)
    } else {
      db.invitations.remove(id)
    }
  }

  addresses
}

// Lowering a role deletes that person's unused invitations, and this returns their addresses.
export mutation set_role(
  staff: Staff,
  edit db: State,
  edit tx: Tx,
  id: Text,
  role: Role,
) -> List<Text> {
  spec lowers = (old tx.members).get(id) is some(was) and role.rank() < was.role
  claim if succeeds and lowers { has_no_invitations(db, id) }
  claim if lowers { only_invitees_differ(old db, db, id) } else { identical(db, old db) }

  roles.check_at_least(staff.role, :admin)
  is_lowered = tx.members.get(id) is some(member) and role.rank() < member.role
  members.set_role(edit tx, id, role.rank(), members.as_staff(staff), database)
  if is_lowered { delete_invitations_from(staff, edit db, edit tx, id) } else { [] }
}

// For someone who has left. They're signed out and can't sign in, and their rows stay. Their unused
// invitations are deleted, and this returns those addresses.
export mutation set_disabled(
  staff: Staff,
  edit db: State,
  edit tx: Tx,
  id: Text,
  is_disabled: Bool,
) -> List<Text> {
  // Disabling hides nothing, and enabling shows what was hidden.
  claim if is_disabled {
    only_invitees_differ(old db, db, id)
  } else {
    only_hiding_differs(old db, db, id)
  }

  claim if succeeds and is_disabled { has_no_invitations(db, id) }
  claim if succeeds and not is_disabled { db.hidden_members.row(id) is none }

  if is_disabled {
    members.disable(edit tx, id, members.as_staff(staff), database)
    delete_invitations_from(staff, edit db, edit tx, id)
  } else {
    members.enable(edit tx, id, members.as_staff(staff), database)
    db.hidden_members.remove(id)
    []
  }
}

// For a disabled account that has logged junk.
export mutation set_hidden(staff: Staff, edit db: State, edit tx: Tx, id: Text, is_hidden: Bool) {
  spec target = (old tx.members).get(id)
  claim succeeds == (target is some(it) and it.disabled and access.may_manage(staff, it))
  claim if succeeds { (db.hidden_members.row(id) is not none) == is_hidden }
  claim only_hiding_differs(old db, db, id)

  member = tx.members.get(id) else fail calls.not_found()
  if not access.may_manage(staff, member) { fail calls.forbidden("You aren't allowed to do that.") }
  if not member.disabled {
    fail calls.invalid("That account isn't disabled, so its sightings are always shown.")
  }

  if is_hidden { db.hidden_members.put(id, ()) } else { db.hidden_members.remove(id) }
}

// No season, history, sighting or note has changed, and nor has whether anyone else is hidden.
spec fn only_hiding_differs(before: State, after: State, id: Str) -> Bool {
  identical(after, State { ..before, hidden_members: after.hidden_members })
    and after.hidden_members.differs_only_at(before.hidden_members, id)
}

spec fn has_no_invitations(db: State, sender_id: Str) -> Bool {
  every id: Text { db.invitations.row(id)?.id != sender_id }
}

// Nothing has changed, except that rows for this sender's invitees may have gone.
spec fn only_invitees_differ(before: State, after: State, sender_id: Str) -> Bool {
  State { names, hidden_members, invitations, .. } = after
  identical(after, State { ..before, names, hidden_members, invitations }) and every id: Text {
    spec is_theirs = before.invitations.row(id)?.id == sender_id
    (names.row(id) == before.names.row(id) or (is_theirs and names.row(id) is none))
      and (hidden_members.row(id) == before.hidden_members.row(id)
        or (is_theirs and hidden_members.row(id) is none))
      and (invitations.row(id) == before.invitations.row(id)
        or (is_theirs and invitations.row(id) is none))
  }
}
