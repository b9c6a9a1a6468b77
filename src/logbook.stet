// The club's sightings, as members read them.
import calls
import fields
import text_search
import time
import extra/data_table { Query, ServerPage }
import server/backend { User }
import ../share/sighting { Status, status_of }
import ../share/species { Kind }
import ./access
import ./account
import ./rows { Sighting }
import ./state { State }

pub type Scope = everyone | mine | strays | species(Text)

// `place` and `note` are empty if the reader may not see them.
pub data Line {
  key id: Text,
  species_id: Text,
  species: Text,
  kind: Kind,
  date: time.Date,
  status: Status,
  member: Text,
  place: Text,
  note: Text,
  is_sensitive: Bool,
  may_correct: Bool,
  may_review: Bool,
}

pub Line is fields.Fields

pub fn Line.new(db: State, user: User, id: Str, saved: Sighting) -> Line {
  entry = db.entry_of(saved)
  notes = access.field_notes(db, user, id)
  Line {
    id,
    species_id: saved.species_id,
    species: entry.details.name,
    kind: entry.details.kind,
    date: saved.date,
    status: status_of(saved.date, saved.verdict, entry.seasons),
    member: account.name_of(db, saved.member_id),
    place: notes?.place else "",
    note: notes?.note else "",
    is_sensitive: notes?.is_sensitive else true,
    may_correct: access.may_correct(user, saved),
    may_review: access.is_editor(user),
  }
}

// The work of reading a query grows with the square of its size. A whole note fits in a search, and
// the page never sends a filter or an order that's near the limit.
type ShortQuery = Query
  where it.search.char_count() <= 500 and it.filter.size <= 500 and it.sort.size <= 500

// All the club's notes may not fit in a request's memory, so only this much of a line is sorted.
data Stub { id: Text, folded_species: Text, date: time.Date }

export query page(user: User, db: State, scope: Scope, query: Query) -> ServerPage<Line> {
  short = ShortQuery.of(query) else fail calls.invalid("That search is too long.")
  (words, statuses) = (short.search_words(), short.filter_values("status"))
  matches =
    ids_in(db, user, scope).map(id => line_for(db, user, id).stub_if_wanted(scope, words, statuses))
  chosen = arrange(matches, short)
  rows = chosen.rows.map(stub => line_for(db, user, stub.id))
  ServerPage { rows, total: chosen.total, query: chosen.query }
}

fn line_for(db: State, user: User, id: Str) -> Line {
  saved = db.sightings.get(id) else panic("the id has just been read from this table")
  Line(db, user, id, saved)
}

// This searches a line, and not the saved rows, so it can't give away a sensitive place.
fn Line.stub_if_wanted(self, scope: Scope, words: [Text], statuses: [Text]) -> Stub? {
  if scope is :strays and @status is not :stray { return none }
  if not statuses.is_empty() and not statuses.has(@status.name) { return none }
  if not words.is_empty() and not @has_words(words) { return none }
  Stub { id: @id, folded_species: text_search.fold(@species), date: @date }
}

fn arrange(matches: [Stub?], query: ShortQuery) -> ServerPage<Stub> {
  var stubs = matches.filter_map(stub => stub)
  order = query.order("-date")
  match order.field {
    "species" => stubs.sort_by(stub => (stub.folded_species[..], stub.date))
    else => stubs.sort_by(stub => stub.date)
  }

  if order.is_descending { stubs.reverse() }
  query.page_of(stubs)
}

fn ids_in(db: State, user: User, scope: Scope) -> List<Text> {
  // The logbook goes through every sighting in its scope that isn't hidden, and no other.
  claim every id: Text {
    result.has(id)
      == (db.sightings.row(id) is some(saved)
        and db.hidden_members.row(saved.member_id) is none
        and (if scope is :mine { saved.member_id == user.id })
        and (if scope is :species(species_id) { saved.species_id == species_id }))
  }

  ids = match scope {
    :everyone | :strays => db.sightings.all().keys()
    :mine => db.sightings.all_with_key(it => it.member, user.id).keys()
    :species(id) => db.sightings.all_with_key(it => it.species, id).keys()
  }

  ids.filter(id => db.sightings.get(id) is some(saved) and not db.is_hidden(saved))
}

// The words have already been folded.
fn Line.has_words(self, words: [Text]) -> Bool {
  text = text_search.fold("{@species} {@member} {@place} {@note}")
  words.all(word => text.contains(word))
}
