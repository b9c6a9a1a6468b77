// Inviting someone, and deleting an invitation that hasn't been used.
part of people

// Adds a member, and mails them a link. Until they've used it, inviting them again sends a new one.
// Checking the mail settings needs a port, which a transaction can't use. So this returns `After`,
// and Invitation's `save` is the transaction.
export mutation invite(_: Staff, name: UserName, email: Text, role: Role) -> After<Invitation, ()> {
  account_mail.check_can_send()
  After(Invitation { name, email, role })
}

data Invitation { name: UserName, email: Text, role: Role }

Invitation is backend.Change {
  fn save(self, staff: Staff, edit db: State, edit tx: Tx) {
    access.check_may_invite(staff, @role)
    member = password_reset.invite(edit tx, @email, members.as_staff(staff), database)
    members.set_role(edit tx, member.id, @role.rank(), members.as_staff(staff), database)
    db.names.put(member.id, @name)
    db.invitations.put(member.id, Sender { id: staff.id, rank: staff.role })
  }
}

// Removes someone who hasn't accepted, which ends their link and frees their address.
export mutation withdraw(staff: Staff, edit db: State, edit tx: Tx, id: Text) {
  delete_invitee(staff, edit db, edit tx, id)
}

fn delete_invitee(staff: Staff, edit db: State, edit tx: Tx, id: Str) {
  members.withdraw_invitation(edit tx, id, members.as_staff(staff), database)
  db.names.remove(id)
  db.hidden_members.remove(id)
  db.invitations.remove(id)
}

// Returns the addresses that they were sent to.
fn delete_invitations_from(
  staff: Staff,
  edit db: State,
  edit tx: Tx,
  sender_id: Str,
) -> List<Text> {
  claim only_invitees_differ(old db, db, sender_id)
  claim if succeeds { has_no_invitations(db, sender_id) }

  spec original = db
  var addresses = List<Text>()
  ids = db.invitations.all_with_key(it => it.sender, sender_id).keys()
  for i, id in ids {
    invariant only_invitees_differ(original, db, sender_id)
    invariant every done in 0..i { db.invitations.row(ids[done]) is none }

    // An account that has been taken up stays, however that was done.
    if tx.members.get(id) is some(invitee) and invitee.invited {
      addresses.push(invitee.name)
      delete_invitee(staff, edit db, edit tx, id)
    } else {
      db.invitations.remove(id)
    }
  }

  addresses
}

spec fn has_no_invitations(db: State, sender_id: Str) -> Bool {
  every id: Text { db.invitations.row(id)?.id != sender_id }
}

// Nothing has changed, except that rows for this sender's invitees may have gone.
spec fn only_invitees_differ(before: State, after: State, sender_id: Str) -> Bool {
  State { names, hidden_members, invitations, .. } = after
  identical(after, State { ..before, names, hidden_members, invitations }) and every id: Text {
    spec is_theirs = before.invitations.row(id)?.id == sender_id
    (names.row(id) == before.names.row(id) or (is_theirs and names.row(id) is none))
      and (hidden_members.row(id) == before.hidden_members.row(id)
        or (is_theirs and hidden_members.row(id) is none))
      and (invitations.row(id) == before.invitations.row(id)
        or (is_theirs and invitations.row(id) is none))
  }
}
