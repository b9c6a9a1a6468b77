// What editors do to the guide's entries. The words and the seasons are saved separately, so that
// mending a description can't undo an extension.
import calls { Edit, Seen }
import server/backend { Staff, Tx }
import ../share/season { Season }
import ../share/seasons { Seasons }
import ../share/species { Details }
import ./access
import ./rows { Entry }
import ./starter_guide
import ./state { State }

pub data NewEntry { details: Details, seasons: List<Season> }

export mutation add(_: Staff, edit db: State, edit tx: Tx, entry: NewEntry) -> Text {
  claim if succeeds {
    db.entries.row(result) is some(added)
      and added.details == entry.details
      and is_permutation(added.seasons.list, entry.seasons)
      and db.entries.differs_only_at(old db.entries, result)
  }

  (details, seasons) = (entry.details, checked_seasons(entry.seasons))
  id = tx.new_id()
  check_name_is_free(db, id, details.name)
  db.entries.insert(id, Entry { details, printed: seasons, seasons })
  id
}

spec fn is_kept_or_fresh(was: Entry?, now: Entry?) -> Bool {
  if was is none { now?.printed == now?.seasons } else { now == was }
}

// This skips any species that the guide already has.
export mutation add_starter_guide(_: Staff, edit db: State, edit tx: Tx) {
  claim every id: Text {
    is_kept_or_fresh((old db.entries).row(id), db.entries.row(id))
  }

  spec original = db.entries
  for entry in starter_guide.entries {
    invariant every id: Text { is_kept_or_fresh(original.row(id), db.entries.row(id)) }

    if db.entries_named(entry.details.name).is_empty() { db.entries.insert(tx.new_id(), entry) }
  }
}

export mutation describe(_: Staff, edit db: State, id: Text, change: Edit<Details>) -> Details {
  claim every other: Text {
    db.entries.row(other)?.seasons == (old db.entries).row(other)?.seasons
  }

  // What the editor typed is saved, and only over the words that they saw.
  claim if succeeds {
    (old db.entries).row(id) is some(was)
      and change.over(was.details) returns typed
      and db.entries.row(id)?.details == typed
  }

  claim db.entries.differs_only_at(old db.entries, id)

  entry = access.entry(db, id)
  details = change.over(entry.details)
  if details.name != entry.details.name { check_name_is_free(db, id, details.name) }
  db.entries.put(id, Entry { ..entry, details })
  details
}

// This is the only way that a season gets shorter.
export mutation reprint(
  _: Staff,
  edit db: State,
  edit tx: Tx,
  id: Text,
  change: Edit<List<Season>>,
) -> List<Season> {
  claim if succeeds {
    db.entries.row(id) is some(now) and now.printed.list == result and now.seasons.list == result
  }

  // An editor whose screen is up to date can print any valid seasons, and no other can undo an
  // extension.
  claim if (old db.entries).row(id) is some(was)
      and change.over(was.seasons.list) returns typed
      and Seasons(typed) returns valid {
    succeeds and result == valid.list
  } else {
    fails
  }

  claim db.entries.differs_only_at(old db.entries, id)

  entry = access.entry(db, id)
  seasons = checked_seasons(change.over(entry.seasons.list))
  if seasons != entry.seasons or seasons != entry.printed {
    db.change_season(tx, id, entry, seasons, :reprint)
  }

  seasons.list
}

export query is_removable(_: Staff, db: State, id: Text) -> Bool {
  not db.has_shown_or_hidden_sightings(id)
}

export mutation remove(_: Staff, edit db: State, id: Text, seen: Seen<Details>) {
  claim if succeeds and (old db.entries).row(id) is some(was) {
    was.details == seen.value and db.entries.row(id) is none
  }

  claim db.entries.differs_only_at(old db.entries, id)

  entry = db.entries.get(id) else return
  seen.check_unchanged(entry.details)
  if db.has_shown_or_hidden_sightings(id) {
    fail calls.invalid("Members have logged sightings of it, so its entry has to stay.")
  }

  db.entries.remove(id)
}

fn checked_seasons(typed: [Season]) -> Seasons {
  Seasons(typed) catch flaw { fail calls.invalid(flaw.message) }
}

fn check_name_is_free(db: State, id: Str, name: Str) {
  if db.entries_named(name).first_where(it => it.0 != id) is some((_, other)) {
    fail calls.invalid("The guide already has an entry for {other.details.name}.", field: "name")
  }
}
