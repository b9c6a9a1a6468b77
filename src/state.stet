// What the server saves, and the rules that it follows. Rows are held in memory, and each change is
// synced to a log on disk before the reply is sent.
import time
import unicode
import server/members
import server/private_rows { Private }
import server/saved_state
import server/store
import ../share/month_day { MonthDay }
import ../share/season { Season }
import ../share/sighting { Note, Place, SightingDate, Verdict, has_begun }
import ../share/species { Details }
import ./roles { Role }

// A form shows the message that follows each `where`.
pub type UserName = Text
  where not it.is_blank() and it.char_count() <= 100, "Enter a name of up to 100 characters."

// `printed` is what an editor last typed, and `season` is that with the extensions since.
// `revision` counts the changes to the season.
pub data Entry { details: Details, printed: Season, season: Season, revision: Int = 0 }

pub data EntryIndexes { name: store.Index<Text> }

pub EntryIndexes is store.Indexes<Text, Entry> {
  fn add_keys(edit self, _id: Text, entry: Entry) {
    @name.add_unique(unicode.name_key(entry.details.name))
  }
}

pub type Cause = reprint | extension(Evidence)

// The sighting that an extension was accepted for, as it was then.
pub data Evidence { sighting_id: Text, date: time.Date }

pub data SeasonChange {
  before: Season,
  after: Season,
  cause: Cause,
  editor_id: Text,
  made_at: Moment,
}

pub data Sighting {
  member_id: Text,
  species_id: Text,
  date: SightingDate,
  verdict: Verdict = :undecided,
}

pub fn Sighting.has_same_facts(self, other: Sighting) -> Bool {
  @member_id == other.member_id and @species_id == other.species_id and @date == other.date
}

pub data SightingIndexes { species: store.Index<Text>, member: store.Index<Text> }

pub SightingIndexes is store.Indexes<Text, Sighting> {
  fn add_keys(edit self, _id: Text, row: Sighting) {
    @species.add(row.species_id)
    @member.add(row.member_id)
  }
}

// Sensitive notes, such as where an orchid grows, are only for their author and the editors.
pub data FieldNotes { place: Place, note: Note, is_sensitive: Bool }

pub type State {
  // By user id. Show these to others, and not email addresses.
  pub names: store.Table<Text, UserName> = store.Table(),
  pub entries: store.Table<Text, Entry, store.InMemory, EntryIndexes> = store.Table(),  // by id

  // By the entry's id, and the revision that the change gave it.
  pub history: store.Table<(Text, Int), SeasonChange> = store.Table(),

  // Both are by the sighting's id.
  pub sightings: store.Table<Text, Sighting, store.InMemory, SightingIndexes> = store.Table(),
  pub field_notes: store.Table<Text, Private<FieldNotes>> = store.Table(),
}

pub State is store.Tables

pub fn State.entry_named(self, name: Str) -> (Text, Entry)? {
  @entries.find(it => it.name, unicode.name_key(name))
}

pub fn State.entry_of(self, saved: Sighting) -> Entry {
  @entries.get(saved.species_id) else panic("a sighting always has an entry")
}

pub fn State.sightings_of(self, species_id: Str) -> List<Sighting> {
  @sightings.all_with_key(it => it.species, species_id).values()
}

pub fn State.sighting_count(self, species_id: Str) -> Int {
  @sightings.count_by(it => it.species, species_id)
}

// Saves an entry's new season, and its line in the history.
pub fn State.change_season(
  edit self,
  tx: saved_state.Tx,
  id: Str,
  entry: Entry,
  season: Season,
  cause: Cause,
) {
  revision = entry.revision + 1
  printed = if cause is :reprint { season } else { entry.printed }
  @entries.put(id, Entry { ..entry, printed, season, revision })
  change = SeasonChange {
    before: entry.season,
    after: season,
    cause,
    editor_id: tx.user_id,
    made_at: tx.now,
  }

  @history.insert((id, revision), change)
}

pub const database = saved_state.Database<State>.new()

// Users sign in with an email address that they've shown is theirs. Their session is in a cookie.
pub const store_options: saved_state.Options = saved_state.Options {
  members: members.Options {
    token_transport: :cookie,
    names: :confirmed_emails,
    // So that an admin who leaves can be removed by another. Any admin can then demote or disable
    // the rest, so say that in your README.
    top_role: Role.admin.rank(),
  },
}

pub State is saved_state.Stored {
  keeps_members = true
  keeps_jobs = true
  staff_role = Role.editor.rank()  // The lowest rank for an export that takes `Staff`.

  // This runs after every change, whichever mutation, job or sign-up made it. If a rule is broken,
  // nothing is saved. Each `proved require` has `stet prove` show that no mutation breaks its rule.
  fn rules(before: State, after: State, edit tx: saved_state.Tx) {
    State { names, entries, history, sightings, field_notes } = after
    is_editor = tx.role >= Role.editor.rank()

    only_own_name = names.all_changes(before.names, (member_id, _, _) => member_id == tx.user_id)
    tx.guard_rule("only an editor can set someone else's name", only_own_name or is_editor)

    only_editors_write = entries.all_changes(before.entries, (_, _, _) => is_editor)
    kept_entries = tx.keeps_rule("only an editor changes an entry", only_editors_write)
    proved require kept_entries

    is_recorded = entries.all_changes(before.entries, (id, old_entry, new_entry) => {
      (some(was), some(now)) = (old_entry, new_entry) else return true
      was.season == now.season or recorded_cause(before, after, id, was, now) is not none
    })

    kept_recorded = tx.keeps_rule("every change to a season is in its history", is_recorded)
    proved require kept_recorded

    never_shrinks = entries.all_changes(before.entries, (id, old_entry, new_entry) => {
      (some(was), some(now)) = (old_entry, new_entry) else return true
      now.season.includes(was.season)
        or recorded_cause(before, after, id, was, now) is some(:reprint)
    })

    kept_days = tx.keeps_rule("only a reprint takes a day from a season", never_shrinks)
    proved require kept_days

    adds_fewest = history.all_changes(before.history, (_, _, new_change) => {
      change = new_change else return true
      :extension(evidence) = change.cause else return true
      change.after == change.before.extended_to(MonthDay(evidence.date))
    })

    kept_fewest =
      tx.keeps_rule("an extension is the smallest that covers its sighting", adds_fewest)
    proved require kept_fewest

    history_is_fixed = history.all_old_rows(before.history, _ => false)
    kept_history = tx.keeps_rule("the history is never rewritten", history_is_fixed)
    proved require kept_history

    only_own_sightings = sightings.all_changes(before.sightings, (_, old_row, new_row) => {
      if (old_row, new_row) is (some(was), some(now)) and was.has_same_facts(now) { return true }
      (old_row is none or old_row?.member_id == tx.user_id)
        and (new_row is none or new_row?.member_id == tx.user_id)
    })

    kept_sightings =
      tx.keeps_rule("a member logs and corrects only their own sightings", only_own_sightings)
    proved require kept_sightings

    only_editors_decide = sightings.all_changes(before.sightings, (_, old_row, new_row) => {
      now = new_row else return true
      if old_row is some(was) and was.has_same_facts(now) {
        was.verdict == now.verdict or is_editor
      } else {
        now.verdict is :undecided
      }
    })

    kept_verdicts =
      tx.keeps_rule("a verdict is an editor's, on the sighting as it is", only_editors_decide)
    proved require kept_verdicts

    only_own_notes = field_notes.all_changes(before.field_notes, (id, _, notes) => {
      author_id = sightings.get(id)?.member_id else before.sightings.get(id)?.member_id
      author_id == tx.user_id and (notes is none or notes?.owner == tx.user_id)
    })

    kept_notes = tx.keeps_rule("a member writes only their own notes", only_own_notes)
    proved require kept_notes

    none_ahead =
      sightings.all_new_values(before.sightings, row => row.date, date => has_begun(date, tx.now))
    kept_dates = tx.keeps_rule("nothing is seen on a day that hasn't come", none_ahead)
    proved require kept_dates
  }

  fn invariants(before: State, after: State, edit checks: saved_state.Checks) {
    State { entries, sightings, .. } = after
    has_entry = sightings.all_new_values(
      before.sightings,
      row => row.species_id,
      id => entries.has(id),
    )
      and entries.all_changes(
        before.entries,
        (id, _, _) => entries.has(id) or after.sighting_count(id) == 0,
      )
    kept_has_entry = checks.keeps_rule("a sighting always has an entry", has_entry)
    proved require kept_has_entry
  }
}

// The reason in the line that this change added to the history, if that has the right seasons.
fn recorded_cause(before: State, after: State, id: Str, was: Entry, now: Entry) -> Cause? {
  change = try after.history.get((id, now.revision))
  is_new = not before.history.has((id, now.revision))
  if is_new and change.before == was.season and change.after == now.season {
    change.cause
  } else {
    none
  }
}
