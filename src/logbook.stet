// The club's sightings, as members read them.
import calls
import fields
import text_search
import time
import extra/data_table { Query, ServerPage }
import server/backend { User }
import ../share/sighting { Status, status_of }
import ../share/species { Kind }
import ./access
import ./account
import ./rows { Sighting }
import ./state { State }

pub type Scope = everyone | mine | strays | species(Text)

// `place` and `note` are empty if the reader may not see them.
pub data Line {
  key id: Text,
  species_id: Text,
  species: Text,
  kind: Kind,
  date: time.Date,
  status: Status,
  member: Text,
  place: Text,
  note: Text,
  is_sensitive: Bool,
  may_correct: Bool,
  may_review: Bool,
}

pub Line is fields.Fields

pub fn Line.new(db: State, user: User, id: Str, saved: Sighting) -> Line {
  entry = db.entry_of(saved)
  notes = access.field_notes(db, user, id)
  Line {
    id,
    species_id: saved.species_id,
    species: entry.details.name,
    kind: entry.details.kind,
    date: saved.date,
    status: status_of(saved.date, saved.verdict, entry.season),
    member: account.name_of(db, saved.member_id),
    place: notes?.place else "",
    note: notes?.note else "",
    is_sensitive: notes?.is_sensitive else true,
    may_correct: access.may_correct(user, saved),
    may_review: access.is_editor(user),
  }
}

// The work of reading a query grows with the square of its size. A whole note fits in a search, and
// the page never sends a filter or an order that's near the limit.
type ShortQuery = Query
  where it.search.char_count() <= 500 and it.filter.size <= 500 and it.sort.size <= 500

export query page(user: User, db: State, scope: Scope, query: Query) -> ServerPage<Line> {
  short = ShortQuery.of(query) else fail calls.invalid("That search is too long.")
  lines = sightings_in(db, user, scope).map(((id, saved)) => Line(db, user, id, saved))
  arrange(lines, scope, short)
}

// This searches and sorts lines, and not saved rows, so it can't give away a sensitive place.
fn arrange(take lines: List<Line>, scope: Scope, query: ShortQuery) -> ServerPage<Line> {
  (words, statuses) = (query.search_words(), query.filter_values("status"))
  lines.retain(line => scope is not :strays or line.status is :stray)
  lines.retain(line => statuses.is_empty() or statuses.has(line.status.name))
  lines.retain(line => words.is_empty() or line.has_words(words))

  order = query.order("-date")
  match order.field {
    "species" => lines.sort_by(line => (text_search.fold(line.species), line.date))
    else => lines.sort_by(line => line.date)
  }

  if order.is_descending { lines.reverse() }
  query.page_of(lines)
}

fn sightings_in(db: State, user: User, scope: Scope) -> List<(Text, Sighting)> {
  match scope {
    :everyone | :strays => db.sightings.all().to_list()
    :mine => db.sightings.all_with_key(it => it.member, user.id).to_list()
    :species(id) => db.sightings.all_with_key(it => it.species, id).to_list()
  }
}

// The words have already been folded.
fn Line.has_words(self, words: [Text]) -> Bool {
  text = text_search.fold("{@species} {@member} {@place} {@note}")
  words.all(word => text.contains(word))
}
