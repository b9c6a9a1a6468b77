// What the server saves, and the rules that it follows. Rows are held in memory, and each change is
// synced to a log on disk before the reply is sent.
import time
import server/members
import server/private_rows { Private }
import server/saved_state
import server/store
import ../share/seasons { Seasons }
import ./account_rules
import ./roles { Role }
import ./rows {
  Cause, Entry, EntryIndexes, FieldNotes, SeasonChange, Sender, SenderIndexes, Sighting,
  SightingIndexes, look_of,
}
import ./season_rules
import ./sighting_rules

// A form shows the message that follows each `where`.
pub type UserName = Text
  where not it.is_blank() and it.char_count() <= 100, "Enter a name of up to 100 characters."

pub type State {
  // By user id. Show these to others, and not email addresses.
  pub names: store.Table<Text, UserName> = store.Table(),
  pub entries: store.Table<Text, Entry, store.InMemory, EntryIndexes> = store.Table(),  // by id

  // By the entry's id, and the revision that the change gave it.
  pub history: store.Table<(Text, Int), SeasonChange> = store.Table(),

  // Both are by the sighting's id.
  pub sightings: store.Table<Text, Sighting, store.InMemory, SightingIndexes> = store.Table(),
  pub field_notes: store.Table<Text, Private<FieldNotes>> = store.Table(),

  // The ids of the members whose sightings are hidden. The sightings themselves stay as they were.
  pub hidden_members: store.Table<Text, ()> = store.Table(),

  // The unused invitations, by the invitee's id. Those from early releases aren't here.
  pub invitations: store.Table<Text, Sender, store.InMemory, SenderIndexes> = store.Table(),
}

pub State is store.Tables

// What `State.invariants` keeps true of all the rows, so that other claims can rest on it.
pub spec fn State.is_valid(self) -> Bool {
  every id: Text {
    @sightings.row(id)?.member_id == @field_notes.row(id)?.owner
      and (if @sightings.row(id) is some(saved) { @entries.row(saved.species_id) is not none })
      and (if @entries.row(id) is some(entry) { entry.seasons.includes(entry.printed) })
  }
}

pub proof fn new_state_is_valid() { claim State {}.is_valid() }

pub fn State.entries_named(self, name: Str) -> List<(Text, Entry)> {
  @entries.all_with_key(it => it.look, look_of(name)).to_list()
}

pub fn State.entry_of(self, saved: Sighting) -> Entry {
  @entries.get(saved.species_id) else panic("a sighting always has an entry")
}

pub fn State.is_hidden(self, saved: Sighting) -> Bool { @hidden_members.has(saved.member_id) }

pub fn State.shown_sightings_of(self, species_id: Str) -> List<Sighting> {
  claim every saved in result {
    saved.species_id == species_id
      and @hidden_members.row(saved.member_id) is none
      and any id: Text { @sightings.row(id) == saved }
  }

  claim every id: Text {
    if @sightings.row(id) is some(saved)
        and saved.species_id == species_id
        and @hidden_members.row(saved.member_id) is none {
      result.has(saved)
    }
  }

  @sightings
    .all_with_key(it => it.species, species_id)
    .values()
    .filter(saved => not @is_hidden(saved))
}

pub fn State.has_shown_or_hidden_sightings(self, species_id: Str) -> Bool {
  @sightings.count_by(it => it.species, species_id) > 0
}

pub fn State.logged_count(self, member_id: Str, day: time.Date) -> Int {
  @sightings.count_by(it => it.logged, (member_id, day))
}

// Saves an entry's new seasons, and its line in the history.
pub fn State.change_season(
  edit self,
  tx: saved_state.Tx,
  id: Str,
  entry: Entry,
  seasons: Seasons,
  cause: Cause,
) {
  revision = entry.revision + 1
  printed = if cause is :reprint { seasons } else { entry.printed }
  @entries.put(id, Entry { ..entry, printed, seasons, revision })
  change = SeasonChange {
    before: entry.seasons,
    after: seasons,
    cause,
    editor_id: tx.user_id,
    made_at: tx.now,
  }

  @history.insert((id, revision), change)
}

pub const database = saved_state.Database<State>.new()

// Users sign in with an email address that they've shown is theirs. Their session is in a cookie.
pub const store_options: saved_state.Options = saved_state.Options {
  members: members.Options {
    token_transport: :cookie,
    names: :confirmed_emails,
    // So that an admin who leaves can be removed by another. Any admin can then demote or disable
    // the rest.
    top_role: Role.admin.rank(),
  },

  // Each change's reply is kept for a day, and may be 3 KB, so this limits what one account holds.
  max_idempotency_keys_per_caller: 5_000,
}

pub State is saved_state.Stored {
  keeps_members = true
  keeps_jobs = true
  staff_role = Role.editor.rank()  // The lowest rank for an export that takes `Staff`.

  // This runs after every change, whichever mutation, job or sign-up made it. If a rule is broken,
  // nothing is saved. Each `proved require` has `stet prove` show that no mutation breaks its rule.
  fn rules(before: State, after: State, edit tx: saved_state.Tx) {
    State {
      names,
      entries,
      history,
      sightings: _,
      field_notes: _,
      hidden_members,
      invitations: _,
    } = after

    is_editor = tx.role >= Role.editor.rank()

    only_own_name = names.all_changes(before.names, (member_id, _, _) => member_id == tx.user_id)
    kept_names =
      tx.keeps_rule("only an editor can set someone else's name", only_own_name or is_editor)
    proved require kept_names

    only_editors_write = entries.all_changes(before.entries, (_, _, _) => is_editor)
    kept_entries = tx.keeps_rule("only an editor changes an entry", only_editors_write)
    proved require kept_entries

    is_recorded = season_rules.changes_are_recorded(before, after)
    kept_recorded = tx.keeps_rule("every change to a season is in its history", is_recorded)
    proved require kept_recorded

    never_shrinks = season_rules.only_reprints_shorten(before, after)
    kept_days = tx.keeps_rule("only a reprint takes a day from a season", never_shrinks)
    proved require kept_days

    stays_printed = season_rules.only_reprints_print(before, after)
    kept_printed = tx.keeps_rule("the printed dates are those that were last typed", stays_printed)
    proved require kept_printed

    adds_fewest = season_rules.extensions_are_smallest(before, after)
    kept_fewest =
      tx.keeps_rule("an extension is the smallest that covers its sighting", adds_fewest)
    proved require kept_fewest

    is_one_day = season_rules.new_seasons_are_one_far_day(before, after)
    kept_one_day =
      tx.keeps_rule("a new season is just its sighting's day, far from the others", is_one_day)
    proved require kept_one_day

    history_is_fixed = history.all_old_rows(before.history, _ => false)
    kept_history = tx.keeps_rule("the history is never rewritten", history_is_fixed)
    proved require kept_history

    lines_are_true = season_rules.new_lines_are_true(before, after, tx.user_id, tx.now)
    kept_lines = tx.keeps_rule("the history says only what happened", lines_are_true)
    proved require kept_lines

    was_seen = season_rules.evidence_is_real(before, after)
    kept_seen = tx.keeps_rule("days are added for a real sighting that isn't a stray", was_seen)
    proved require kept_seen

    only_own_sightings = sighting_rules.only_own_change(before, after, tx.user_id)
    kept_sightings =
      tx.keeps_rule("a member logs and corrects only their own sightings", only_own_sightings)
    proved require kept_sightings

    only_editors_decide = sighting_rules.verdicts_are_sound(before, after, is_editor)
    kept_verdicts =
      tx.keeps_rule("a verdict is an editor's, on the sighting as it is", only_editors_decide)
    proved require kept_verdicts

    only_own_notes = sighting_rules.only_own_notes_change(before, after, tx.user_id)
    kept_notes = tx.keeps_rule("a member writes only their own notes", only_own_notes)
    proved require kept_notes

    none_ahead = sighting_rules.dates_have_begun(before, after, tx.now)
    kept_dates = tx.keeps_rule("nothing is seen on a day that hasn't come", none_ahead)
    proved require kept_dates

    no_flood = sighting_rules.are_within_daily_limit(before, after, time.date(tx.now))
    kept_limit = tx.keeps_rule("a member adds only so many sightings in a day", no_flood)
    proved require kept_limit

    only_editors_hide = hidden_members.all_changes(before.hidden_members, (_, _, _) => is_editor)
    kept_hiding = tx.keeps_rule("only an editor hides or shows sightings", only_editors_hide)
    proved require kept_hiding

    are_left_alone = sighting_rules.hidden_ones_are_not_decided(before, after)
    kept_hidden =
      tx.keeps_rule("a hidden sighting gets no verdict, and changes no season", are_left_alone)
    proved require kept_hidden

    are_disabled = account_rules.hidden_ones_are_disabled(after, tx.members)
    tx.guard_rule("only a disabled account's sightings are hidden", are_disabled)

    have_senders = account_rules.senders_keep_their_standing(after, tx.members)
    tx.guard_rule("an invitation goes once its sender is disabled or demoted", have_senders)
  }

  fn invariants(before: State, after: State, edit checks: saved_state.Checks) {
    has_entry = sighting_rules.all_have_entries(before, after)
    kept_has_entry = checks.keeps_rule("a sighting always has an entry", has_entry)
    proved require kept_has_entry

    has_printed = season_rules.printed_days_are_kept(before, after)
    kept_has_printed = checks.keeps_rule("a season always includes its printed dates", has_printed)
    proved require kept_has_printed

    has_notes = sighting_rules.all_have_notes(before, after)
    kept_has_notes = checks.keeps_rule("a sighting and its author's notes go together", has_notes)
    proved require kept_has_notes

    // Each check keeps its own part of `is_valid`.
    spec is_sound = before.is_valid() and checks.have_passed()
    prove every id: Text {
      if is_sound and after.sightings.row(id) is some(saved) {
        after.entries.row(saved.species_id) is not none
      }
    }

    prove every id: Text {
      if is_sound and after.entries.row(id) is some(entry) { entry.seasons.includes(entry.printed) }
    }

    prove every id: Text {
      if is_sound {
        after.sightings.row(id)?.member_id == after.field_notes.row(id)?.owner
      }
    }

    proved require if before.is_valid() and checks.have_passed() { after.is_valid() }
  }
}
