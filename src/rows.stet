// The rows that the server saves, and their indexes.
import time
import unicode
import server/store
import ../share/season { Season }
import ../share/seasons { Seasons }
import ../share/sighting { Note, Place, SightingDate, Verdict }
import ../share/species { Details }

// `printed` is what an editor last typed, and `seasons` is that with the extensions since.
// `revision` counts the changes to them.
pub data Entry { details: Details, printed: Seasons, seasons: Seasons, revision: Int = 0 }

// `look` isn't unique, or a guide that already has two such names couldn't start this release.
pub data EntryIndexes { name: store.Index<Text>, look: store.Index<Text> }

pub EntryIndexes is store.Indexes<Text, Entry> {
  fn add_keys(edit self, _id: Text, entry: Entry) {
    @name.add_unique(unicode.name_key(entry.details.name))
    @look.add(look_of(entry.details.name))
  }
}

// This is the same for names that differ only in capitals, spacing or typography.
pub fn look_of(name: Str) -> Text {
  var visible = ""

  // NFKD would make ´ a space with an accent. It takes the accent off ǽ, but doesn't split æ or œ.
  for letter in unicode.nfkd(name.replace("´", "'")).chars {
    match letter {
      '`' | 'ʼ' | '‘' | '’' | '′' => visible.add("'")
      'œ' | 'Œ' => visible.add("oe")
      'æ' | 'Æ' => visible.add("ae")
      else => if not unicode.is_default_ignorable(letter) { visible.push_char(letter) }
    }
  }

  unicode.name_key(unicode.words(visible).join(" "))
}

pub type Cause = reprint | extension(Evidence) | new_season(Evidence)

pub fn Cause.evidence(self) -> Evidence? {
  match self {
    :reprint => none
    :extension(evidence) | :new_season(evidence) => evidence
  }
}

// The sighting that extended or started a season, as it was then.
pub data Evidence { sighting_id: Text, date: time.Date }

pub data SeasonChange {
  before: Seasons,
  after: Seasons,
  cause: Cause,
  editor_id: Text,
  made_at: Moment,
}

// `logged_on` is the day in UTC when it was first saved. Rows from early releases don't have it.
pub data Sighting {
  member_id: Text,
  species_id: Text,
  date: SightingDate,
  verdict: Verdict = :undecided,
  logged_on: time.Date? = none,
}

pub fn Sighting.has_same_facts(self, other: Sighting) -> Bool {
  // The rules rely on this, so a field that's added later mustn't be left out.
  claim result == (Sighting { ..self, verdict: other.verdict } == other)

  @member_id == other.member_id
    and @species_id == other.species_id
    and @date == other.date
    and @logged_on == other.logged_on
}

pub data SightingIndexes {
  species: store.Index<Text>,
  member: store.Index<Text>,
  logged: store.Index<(Text, time.Date)>,
}

pub SightingIndexes is store.Indexes<Text, Sighting> {
  fn add_keys(edit self, _id: Text, row: Sighting) {
    @species.add(row.species_id)
    @member.add(row.member_id)
    if row.logged_on is some(day) { @logged.add((row.member_id, day)) }
  }
}

// Sensitive notes, such as where an orchid grows, are only for their author and the editors.
pub data FieldNotes { place: Place, note: Note, is_sensitive: Bool }

// Who last sent an invitation, and the rank that they had then.
pub data Sender { id: Text, rank: Int }

pub data SenderIndexes { sender: store.Index<Text> }

pub SenderIndexes is store.Indexes<Text, Sender> {
  fn add_keys(edit self, _invitee_id: Text, row: Sender) { @sender.add(row.id) }
}

// ## Rows from the releases in which a species had one season

data EntryV1 { details: Details, printed: Season, season: Season, revision: Int = 0 }

pub EntryV1 is store.Row

pub Entry is store.Row {
  version = 2

  fn upgrade(take old: EntryV1) -> Entry {
    Entry {
      details: old.details,
      printed: Seasons.one(old.printed),
      seasons: Seasons.one(old.season),
      revision: old.revision,
    }
  }
}

data SeasonChangeV1 {
  before: Season,
  after: Season,
  cause: Cause,
  editor_id: Text,
  made_at: Moment,
}

pub SeasonChangeV1 is store.Row

pub SeasonChange is store.Row {
  version = 2

  fn upgrade(take old: SeasonChangeV1) -> SeasonChange {
    SeasonChange {
      before: Seasons.one(old.before),
      after: Seasons.one(old.after),
      cause: old.cause,
      editor_id: old.editor_id,
      made_at: old.made_at,
    }
  }
}
