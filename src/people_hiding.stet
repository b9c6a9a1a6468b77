// Hiding the sightings of a disabled account that has logged junk, and showing them again.
part of people

export mutation set_hidden(staff: Staff, edit db: State, edit tx: Tx, id: Text, is_hidden: Bool) {
  spec target = (old tx.members).get(id)
  claim succeeds == (target is some(it) and it.disabled and access.may_manage(staff, it))
  claim if succeeds { (db.hidden_members.row(id) is not none) == is_hidden }
  claim only_hiding_differs(old db, db, id)

  if not access.managed_account(tx.members, staff, id).disabled {
    fail calls.invalid("That account isn't disabled, so its sightings are always shown.")
  }

  if is_hidden { db.hidden_members.put(id, ()) } else { db.hidden_members.remove(id) }
}

// No season, history, sighting or note has changed, and nor has whether anyone else is hidden.
spec fn only_hiding_differs(before: State, after: State, id: Str) -> Bool {
  identical(after, State { ..before, hidden_members: after.hidden_members })
    and after.hidden_members.differs_only_at(before.hidden_members, id)
}
