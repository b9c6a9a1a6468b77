// What editors and admins do to other people's accounts. Each can change those of a lower rank, and
// admins can also demote or disable each other. Nobody can change their own, so an admin is always
// left.
//
// Nothing here sets a password or an address, since whoever can do that can sign in as anyone, and
// read what's private to them. People choose their own passwords, by a link that's mailed to them.
//
// Invitations and hiding are parts, and not modules, since an export's address has its module's
// name and pages that are open during a deploy still call it.
part people_hiding, people_invitations

import calls
import server/backend { After, Staff, Tx }
import server/members
import server/password_reset
import ./access
import ./account
import ./account { UserName }
import ./account_mail
import ./roles
import ./roles { Role }
import ./rows { Sender }
import ./state { database, State }

// If the role went to whoever joined first, a stranger could take over a new server. If no admin
// can sign in, a new ADMIN_EMAIL adds another, who can then disable the old ones.
pub fn add_first_admin() {
  members.add_admin_from_env_with(
    "ADMIN_EMAIL",
    "ADMIN_PASSWORD",
    database,
    Role.admin.rank(),
    (draft, admin) => { draft.state.names.insert(admin.id, "Admin") },
  )
}

pub data Person {
  key id: Text,
  name: Text,
  email: Text,
  role: Role,
  is_invited: Bool,
  is_disabled: Bool,
  are_sightings_hidden: Bool,
  may_change: Bool,
}

export query list(staff: Staff) -> List<Person> {
  db = database.state()
  database.members().list().items.map(member => Person {
    id: member.id,
    name: account.name_of(db, member.id),
    email: member.name,
    role: roles.with_rank(member.role),
    is_invited: member.invited,
    is_disabled: member.disabled,
    are_sightings_hidden: db.hidden_members.has(member.id),
    may_change: access.may_manage(staff, member),
  })
}

// Lowering a role deletes that person's unused invitations, and this returns their addresses.
export mutation set_role(
  staff: Staff,
  edit db: State,
  edit tx: Tx,
  id: Text,
  role: Role,
) -> List<Text> {
  spec lowers = (old tx.members).get(id) is some(was) and role.rank() < was.role
  claim if succeeds and lowers { has_no_invitations(db, id) }
  claim if lowers { only_invitees_differ(old db, db, id) } else { identical(db, old db) }

  access.check_may_give_roles(staff)
  is_lowered = tx.members.get(id) is some(member) and role.rank() < member.role
  members.set_role(edit tx, id, role.rank(), members.as_staff(staff), database)
  if is_lowered { delete_invitations_from(staff, edit db, edit tx, id) } else { [] }
}

// For someone who has left. They're signed out and can't sign in, and their rows stay. Their unused
// invitations are deleted, and this returns those addresses.
export mutation set_disabled(
  staff: Staff,
  edit db: State,
  edit tx: Tx,
  id: Text,
  is_disabled: Bool,
) -> List<Text> {
  // Disabling hides nothing, and enabling shows what was hidden.
  claim if is_disabled {
    only_invitees_differ(old db, db, id)
  } else {
    only_hiding_differs(old db, db, id)
  }

  claim if succeeds and is_disabled { has_no_invitations(db, id) }
  claim if succeeds and not is_disabled { db.hidden_members.row(id) is none }

  if is_disabled {
    members.disable(edit tx, id, members.as_staff(staff), database)
    delete_invitations_from(staff, edit db, edit tx, id)
  } else {
    members.enable(edit tx, id, members.as_staff(staff), database)
    db.hidden_members.remove(id)
    []
  }
}
