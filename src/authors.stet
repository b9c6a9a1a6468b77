// Two members may have the same name, so editors are also told whose account logged a sighting.
import server/backend { Staff }
import ./state { database }

// The addresses, by sighting. They're kept apart from the logbook's lines, so that no search and no
// reply to a member can have one. A query that takes `db` can't read the accounts at all.
export query emails(_: Staff, sighting_ids: List<Text>) -> Map<Text, Text> {
  (db, accounts) = (database.state(), database.members())
  var found = Map<Text, Text>()
  for id in sighting_ids {
    if db.sightings.get(id) is some(saved)
        and not db.is_hidden(saved)
        and accounts.get(saved.member_id) is some(author) {
      found[id] = author.name
    }
  }

  found
}
