// Proves that replies don't depend on what their reader may not see. Each function makes a reply,
// changes a secret, and makes the reply again. Nothing calls them. Add one for each new query.
import calls { CallError, Edit, Seen }
import error
import extra/data_table { Query }
import server/backend { Tx, User }
import server/private_rows { Private }
import ../share/sighting { Report }
import ./access
import ./guide
import ./logbook
import ./news
import ./records
import ./roles { Role }
import ./rows { FieldNotes }
import ./sightings
import ./state { State, UserName }

// A refusal can give a secret away too, so those are compared as well.
type Outcome<T> = replied(T) | refused(CallError) | failed(error.Error)

fn outcome<T>(query: fn() -> T fails CallError | error.Error) -> Outcome<T> {
  reply = query() catch e {
    return match e {
      CallError(refusal) => :refused(refusal)
      error.Error(failure) => :failed(failure)
    }
  }

  :replied(reply)
}

// A change to something that's hidden from some readers.
pub type Secret =
  | notes(sighting_id: Text, other: Private<FieldNotes>)
  | name(member_id: Text, other: UserName)

fn Secret.change(self, edit db: State) {
  match self {
    :notes(sighting_id, other) => db.field_notes.put(sighting_id, other)
    :name(member_id, other) => db.names.put(member_id, other)
  }
}

// ## The public pages tell nobody a place or a note, and tell visitors no name

pub fn guide_hides(edit db: State, secret: Secret, user: User?) -> ProofOnly<Bool> fails nothing {
  proved require user is none or secret is :notes(_, _)
  claim result

  before = outcome(() => guide.list(user, db))
  secret.change(edit db)
  after = outcome(() => guide.list(user, db))
  proof_only(identical(before, after))
}

pub fn entry_hides(edit db: State, secret: Secret, user: User?, id: Text) -> ProofOnly<Bool>
    fails nothing {
  proved require user is none or secret is :notes(_, _)
  claim result

  before = outcome(() => guide.one(user, db, id))
  secret.change(edit db)
  after = outcome(() => guide.one(user, db, id))
  proof_only(identical(before, after))
}

pub fn history_hides(edit db: State, secret: Secret, user: User?, id: Text) -> ProofOnly<Bool>
    fails nothing {
  proved require user is none or secret is :notes(_, _)
  claim result

  before = outcome(() => records.of_species(user, db, id))
  secret.change(edit db)
  after = outcome(() => records.of_species(user, db, id))
  proof_only(identical(before, after))
}

pub fn news_hides(edit db: State, secret: Secret, user: User?) -> ProofOnly<Bool> fails nothing {
  proved require user is none or secret is :notes(_, _)
  claim result

  before = outcome(() => news.latest(user, db))
  secret.change(edit db)
  after = outcome(() => news.latest(user, db))
  proof_only(identical(before, after))
}

// ## Members learn nothing of another's sensitive place or note

// This doesn't ask `access.field_notes`, or a mistake there would change the rule too.
spec fn is_hidden_from(user: User, row: Private<FieldNotes>) -> Bool {
  access.contents_of(row)?.is_sensitive == true
    and row.owner != user.id
    and user.role < Role.editor.rank()
}

pub fn own_report_hides(
  edit db: State,
  sighting_id: Text,
  other: Private<FieldNotes>,
  user: User,
  id: Text,
) -> ProofOnly<Bool> fails nothing {
  proved require db.field_notes.row(sighting_id) is some(row) and is_hidden_from(user, row)
  proved require is_hidden_from(user, other)
  claim result

  before = outcome(() => sightings.own_report(user, db, id))
  db.field_notes.put(sighting_id, other)
  after = outcome(() => sightings.own_report(user, db, id))
  proof_only(identical(before, after))
}

pub fn logbook_hides(
  edit db: State,
  sighting_id: Text,
  other: Private<FieldNotes>,
  user: User,
  scope: logbook.Scope,
  query: Query,
) -> ProofOnly<Bool> fails nothing {
  proved require db.field_notes.row(sighting_id) is some(row) and is_hidden_from(user, row)
  proved require is_hidden_from(user, other)
  claim result

  before = outcome(() => logbook.page(user, db, scope, query))
  db.field_notes.put(sighting_id, other)
  after = outcome(() => logbook.page(user, db, scope, query))
  proof_only(identical(before, after))
}

pub fn correction_hides(
  edit db: State,
  tx: Tx,
  sighting_id: Text,
  other: Private<FieldNotes>,
  user: User,
  id: Text,
  change: Edit<Report>,
) -> ProofOnly<Bool> fails nothing {
  proved require db.field_notes.row(sighting_id) is some(row) and is_hidden_from(user, row)
  proved require is_hidden_from(user, other)
  claim result

  before = outcome(() => try_correction(user, copy db, copy tx, id, change))
  db.field_notes.put(sighting_id, other)
  after = outcome(() => try_correction(user, copy db, copy tx, id, change))
  proof_only(identical(before, after))
}

pub fn withdrawal_hides(
  edit db: State,
  sighting_id: Text,
  other: Private<FieldNotes>,
  user: User,
  id: Text,
  seen: Seen<Report>,
) -> ProofOnly<Bool> fails nothing {
  proved require db.field_notes.row(sighting_id) is some(row) and is_hidden_from(user, row)
  proved require is_hidden_from(user, other)
  claim result

  before = outcome(() => try_withdrawal(user, copy db, id, seen))
  db.field_notes.put(sighting_id, other)
  after = outcome(() => try_withdrawal(user, copy db, id, seen))
  proof_only(identical(before, after))
}

// These work on copies, so that both runs start from the same rows.
fn try_correction(
  user: User,
  take db: State,
  take tx: Tx,
  id: Text,
  change: Edit<Report>,
) -> Report {
  // allow(lost-edit): only the reply is compared.
  sightings.correct(user, edit db, edit tx, id, change)
}

fn try_withdrawal(user: User, take db: State, id: Text, seen: Seen<Report>) {
  // allow(lost-edit): only the reply is compared.
  sightings.withdraw(user, edit db, id, seen)
}
