// Who may see and do what. Queries and mutations get their rows from these functions, and don't
// test the user themselves. An export that takes `Staff` is only for editors, and server/members
// also compares ranks in any change to an account that's made `as_staff`.
import calls
import server/backend { Staff, User }
import server/members { Member, Members }
import server/private_rows { Private }
import ./roles { Role }
import ./rows { Entry, FieldNotes, Sighting }
import ./state { State }

pub fn is_editor(user: User) -> Bool { user.role >= Role.editor.rank() }

pub fn is_admin(user: User) -> Bool { user.role >= Role.admin.rank() }

fn check_allowed(is_allowed: Bool) {
  if not is_allowed { fail calls.forbidden("You aren't allowed to do that.") }
}

pub fn check_may_give_roles(staff: Staff) { check_allowed(is_admin(User.of_staff(staff))) }

// Any editor may invite a member.
pub fn check_may_invite(staff: Staff, role: Role) {
  if role is not :member { check_may_give_roles(staff) }
}

// Whether they may disable or enable this account, and so hide or show its sightings.
pub fn may_manage(staff: Staff, member: Member) -> Bool {
  member.role < staff.role
    or (member.role == staff.role and staff.role >= Role.admin.rank() and member.id != staff.id)
}

pub fn managed_account(accounts: Members, staff: Staff, id: Str) -> Member {
  member = accounts.get(id) else fail calls.not_found()
  check_allowed(may_manage(staff, member))
  member
}

// Visitors aren't told anyone's name.
pub fn name_for(db: State, viewer: User?, member_id: Str) -> Text? {
  if viewer is none { none } else { db.names.get(member_id) }
}

// Anyone may read an entry.
pub fn entry(db: State, id: Str) -> Entry {
  db.entries.get(id) else fail calls.not_found("That species isn't in the guide.")
}

// A sighting's species and date are public, unless it's hidden. This finds hidden ones too.
pub fn sighting(db: State, id: Str) -> Sighting {
  db.sightings.get(id) else fail calls.not_found("That sighting has been withdrawn.")
}

pub fn may_correct(user: User, saved: Sighting) -> Bool { user.id == saved.member_id }

pub fn own_sighting(db: State, user: User, id: Str) -> Sighting {
  claim succeeds == (db.sightings.row(id) is some(saved) and saved.member_id == user.id)

  saved = sighting(db, id)
  if not may_correct(user, saved) {
    fail calls.forbidden("Only the member who logged a sighting can change it.")
  }

  saved
}

pub spec fn contents_of(row: Private<FieldNotes>) -> FieldNotes? {
  row.read(private_rows.read_as(row.owner))
}

// This is the only way to read a sighting's place and note. It takes a user, so visitors have none.
pub fn field_notes(db: State, user: User, id: Str) -> FieldNotes? {
  claim if result is some(shown) and shown.is_sensitive {
    db.field_notes.row(id)?.owner == user.id or user.role >= Role.editor.rank()
  }

  // Their author and the editors always get them, and any member does unless they're sensitive.
  claim if db.field_notes.row(id) is some(row) and contents_of(row) is some(written) {
    spec may_read =
      row.owner == user.id or user.role >= Role.editor.rank() or not written.is_sensitive
    if may_read { result == written } else { result is none }
  } else {
    result is none
  }

  stored = try db.field_notes.get(id)
  notes = try stored.read(private_rows.read_as(stored.owner))
  is_trusted = stored.owner == user.id or is_editor(user)
  if is_trusted or not notes.is_sensitive { notes } else { none }
}
