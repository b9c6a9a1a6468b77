// Who may see and do what. Queries and mutations get their rows from these functions, and don't
// test the user themselves. An export that takes `Staff` is only for editors.
import calls
import ./state { Entry, State }

// Anyone may read an entry.
pub fn entry(db: State, id: Str) -> Entry {
  db.entries.get(id) else fail calls.not_found("That species isn't in the guide.")
}
