// These tests break each rule on purpose. The mutations never do, so nothing else would notice if a
// rule were weakened or removed.
import ../share/season { date }
import ../share/seasons { during }
import ../share/sighting { Verdict }
import ../share/species { Details }
import ./rows { Evidence }

// Ann and Bo are members, and Eve is an editor. Ann has seen a swift before its season, and Bo a
// stray.
fn sample_state() -> State {
  var sample = State {}
  sample.entries.insert("swift", entry_named("Swift"))
  change_swift(edit sample, summer(), :reprint)
  sample.sightings.insert("early", swift_seen_by("ann"))
  sample.field_notes.insert("early", notes_by("ann", "Mill Pond"))
  sample.sightings.insert("lost", Sighting { ..swift_seen_by("bo"), verdict: :stray })
  sample.field_notes.insert("lost", notes_by("bo", "Mill Pond"))
  sample.entries.insert("cuckoo", entry_named("Cuckoo"))
  sample
}

fn swift_seen_by(member_id: Str, day: Str = "2026-04-20") -> Sighting {
  Sighting { member_id, species_id: "swift", date: date(day), logged_on: time.date(this_morning()) }
}

fn notes_by(member_id: Str, place: Str) -> Private<FieldNotes> {
  Private(member_id, FieldNotes { place, note: "", is_sensitive: false })
}

fn log_new(edit db: State, row: Sighting) {
  db.sightings.insert("new", row)
  db.field_notes.insert("new", notes_by(row.member_id, "Weir"))
}

fn change_swift(edit db: State, seasons: Seasons, cause: Cause) {
  change_entry(edit db, "swift", seasons, cause)
}

fn change_entry(edit db: State, id: Str, seasons: Seasons, cause: Cause) {
  entry = db.entries.get(id) else panic("the sample has it")
  db.change_season(saved_state.fake_tx("eve", this_morning()), id, entry, seasons, cause)
}

fn entry_named(name: Str) -> Entry {
  Entry { details: Details { name, description: "A bird." }, printed: summer(), seasons: summer() }
}

fn summer() -> Seasons { during("05-01..08-15") }

fn this_morning() -> Moment { date("2027-03-01").start_of_day() }

// Returns the name of the rule that stops this person from making this edit, if one does.
fn broken_rule(user_id: Str, make_edit: fn(edit State)) -> Text? {
  rule_broken_from(sample_state(), user_id, make_edit)
}

fn rule_broken_from(before: State, user_id: Str, make_edit: fn(edit State)) -> Text? {
  role = if user_id == "eve" { Role.editor } else { Role.member }
  var after = copy before, tx = saved_state.fake_tx(user_id, this_morning(), role.rank())
  make_edit(edit after)
  saved_state.run_rules(before, after, edit tx)
  tx.broken_rule.map(rule => "{rule.text()}")
}

test "only an editor can set someone else's name" {
  expect broken_rule(each("ann", "eve"), db => db.names.put("ann", "Ann")) is none
  expect broken_rule("bo", db => db.names.put("ann", "Ann"))
    == "only an editor can set someone else's name"
}

test "only an editor changes an entry" {
  rule = "only an editor changes an entry"
  expect broken_rule("eve", db => db.entries.put("wren", entry_named("Wren"))) is none
  expect broken_rule("ann", db => db.entries.put(each("swift", "wren"), entry_named("Wren")))
    == rule
  expect broken_rule("ann", db => db.entries.remove("swift")) == rule
}

test "every change to a season is in its history" {
  longer = during("04-01..08-15")
  expect broken_rule("eve", db => change_swift(edit db, longer, :reprint)) is none
  unrecorded = Entry { ..entry_named("Swift"), seasons: longer, revision: each(1, 2) }
  expect broken_rule("eve", db => db.entries.put("swift", unrecorded))
    == "every change to a season is in its history"
}

fn seen_on(day: Str) -> Cause {
  :extension(Evidence { sighting_id: "early", date: date(day) })
}

test "only a reprint takes a day from a season" {
  moved = during("04-20..08-14")
  expect broken_rule("eve", db => change_swift(edit db, moved, :reprint)) is none
  expect broken_rule("eve", db => change_swift(edit db, moved, seen_on("2026-04-20")))
    == "only a reprint takes a day from a season"
}

test "the printed dates are those that were last typed" {
  (rule, june) = ("the printed dates are those that were last typed", during("06-01..06-30"))
  expect broken_rule("eve", db => db.entries.put("wren", Entry {
    ..entry_named("Wren"),
    printed: june,
  })) == rule

  cause: Cause? = each(none, some(seen_on("2026-04-20")), some(Cause.reprint))
  broken = broken_rule("eve", db => {
    if cause is some(given) { change_swift(edit db, during("04-20..08-15"), given) }
    _ = db.entries.update("swift", entry => { entry.printed = june })
  })

  expect broken == rule
}

// The rules above stop any change that would break this one, so it's for rows that are already
// saved.
test "a season always includes its printed dates" {
  (printed, is_allowed) = each((during("06-01..06-30"), true), (during("04-30..06-30"), false))
  empty = State {}
  var stored = copy empty
  stored.entries.insert("swift", Entry { ..entry_named("Swift"), printed })
  expect season_rules.printed_days_are_kept(empty, stored) == is_allowed
}

test "an extension is the smallest that covers its sighting" {
  cause = seen_on("2026-04-20")
  expect broken_rule("eve", db => change_swift(edit db, during("04-20..08-15"), cause)) is none
  wrong = each(during("04-19..08-15"), during("04-21..08-15"), during("05-01..04-20"))
  expect broken_rule("eve", db => change_swift(edit db, wrong, cause))
    == "an extension is the smallest that covers its sighting"
}

fn start_from(edit db: State, sighting_id: Str, day: Str, seasons: Str) {
  change_swift(edit db, during(seasons), :new_season(Evidence { sighting_id, date: date(day) }))
}

// Ann has also seen a swift long after its season.
fn with_late_swift(verdict: Verdict = :undecided) -> State {
  var db = sample_state()
  log_new(edit db, Sighting { ..swift_seen_by("ann", "2026-10-10"), verdict })
  db
}

const with_october = "05-01..08-15 10-10..10-10"

test "a new season is just its sighting's day, far from the others" {
  before = with_late_swift()
  expect rule_broken_from(
    before,
    "eve",
    db => start_from(edit db, "new", "2026-10-10", with_october),
  ) is none
  (id, day, wrong) = each(
    ("new", "2026-10-10", "05-01..08-15 10-10..10-11"),
    ("new", "2026-10-10", "05-01..10-10"),
    ("early", "2026-04-20", "04-20..04-20 05-01..08-15"),
  )
  expect rule_broken_from(before, "eve", db => start_from(edit db, id, day, wrong))
    == "a new season is just its sighting's day, far from the others"
}

test "a new season is for a real sighting that isn't a stray" {
  (id, day, verdict) = each(
    ("made-up", "2026-10-10", Verdict.undecided),
    ("new", "2025-10-10", Verdict.undecided),
    ("new", "2026-10-10", Verdict.stray),
  )
  expect rule_broken_from(
    with_late_swift(verdict: verdict),
    "eve",
    db => start_from(edit db, id, day, with_october),
  ) == "days are added for a real sighting that isn't a stray"
}

test "the history is never rewritten" {
  expect broken_rule("eve", db => db.history.remove(("swift", 1)))
    == "the history is never rewritten"
}

test "the history says only what happened" {
  longer = during("04-01..08-15")
  line = SeasonChange {
    before: summer(),
    after: longer,
    cause: :reprint,
    editor_id: "eve",
    made_at: this_morning(),
  }

  (key, false_line) = each(
    (("swift", 2), SeasonChange { ..line, editor_id: "flo" }),
    (("swift", 2), SeasonChange { ..line, made_at: Moment.epoch() }),
    (("swift", 3), line),
    (("cuckoo", 0), SeasonChange { ..line, after: summer() }),
    (("dragon", 1), line),
  )
  broken = broken_rule("eve", db => {
    change_swift(edit db, longer, :reprint)
    db.history.put(key, false_line)
  })

  expect broken == "the history says only what happened"
}

test "the history doesn't say that a season changed if it didn't" {
  other = during("04-01..08-15")
  (before, after) = each((summer(), other), (other, summer()))
  broken = broken_rule("eve", db => {
    db.entries.put("cuckoo", Entry { ..entry_named("Cuckoo"), revision: 1 })
    db.history.put(("cuckoo", 1), SeasonChange {
      before,
      after,
      cause: :reprint,
      editor_id: "eve",
      made_at: this_morning(),
    })
  })

  expect broken == "the history says only what happened"
}

// Ann has also seen swifts on 18 and 15 April.
fn with_earlier_swifts() -> State {
  var db = sample_state()
  for day in ["04-18", "04-15"] {
    db.sightings.insert(day, swift_seen_by("ann", "2026-{day}"))
    db.field_notes.insert(day, notes_by("ann", "Weir"))
  }

  db
}

// This adds the lines 2, 3 and 4.
fn extend_three_times(edit db: State) {
  for (sighting_id, day) in [("early", "04-20"), ("04-18", "04-18"), ("04-15", "04-15")] {
    cause = Cause.extension(Evidence { sighting_id, date: date("2026-{day}") })
    change_swift(edit db, during("{day}..08-15"), cause)
  }
}

test "one save may extend a season several times, if each has its line" {
  (missing, rule) = each(
    (2, "every change to a season is in its history"),
    (3, "the history says only what happened"),
    (4, "every change to a season is in its history"),
  )
  expect rule_broken_from(with_earlier_swifts(), "eve", extend_three_times) is none
  broken = rule_broken_from(with_earlier_swifts(), "eve", db => {
    extend_three_times(edit db)
    db.history.remove(("swift", missing))
  })

  expect broken == rule
}

test "a line between two others has to be an extension that joins them" {
  broken = rule_broken_from(with_earlier_swifts(), "eve", db => {
    extend_three_times(edit db)
    _ = db.history.update(("swift", 3), line => {
      if each(true, false) { line.before = summer() } else { line.cause = :reprint }
    })
  })

  expect broken == "the history says only what happened"
}

test "one extension doesn't get two lines" {
  broken = broken_rule("eve", db => {
    for _ in 0..2 {
      change_swift(edit db, during("04-20..08-15"), seen_on("2026-04-20"))
    }
  })

  expect broken == "the history says only what happened"
}

test "days are added for a real sighting that isn't a stray" {
  (species_id, sighting_id, day) = each(
    ("swift", "made-up", "2026-04-20"),
    ("swift", "early", "2025-04-20"),
    ("swift", "lost", "2026-04-20"),
    ("cuckoo", "early", "2026-04-20"),
  )
  cause = Cause.extension(Evidence { sighting_id, date: date(day) })
  expect broken_rule("eve", db => change_entry(edit db, species_id, during("04-20..08-15"), cause))
    == "days are added for a real sighting that isn't a stray"
}

test "a member logs and corrects only their own sightings" {
  (rule, other) = ("a member logs and corrects only their own sightings", each("bo", "eve"))
  corrected = swift_seen_by("ann", "2026-04-21")
  expect broken_rule("ann", db => db.sightings.put("early", corrected)) is none
  expect broken_rule(other, db => db.sightings.put(each("early", "new"), corrected)) == rule
  expect broken_rule(other, db => db.sightings.put("early", swift_seen_by(other))) == rule
  expect broken_rule(other, db => db.sightings.remove("early")) == rule
}

test "a verdict is an editor's, on the sighting as it is" {
  rule = "a verdict is an editor's, on the sighting as it is"
  decided = Sighting { ..swift_seen_by("ann"), verdict: each(:stray, :accepted) }
  expect broken_rule("eve", db => db.sightings.put("early", decided)) is none
  expect broken_rule("ann", db => db.sightings.put(each("early", "new"), decided)) == rule
  moved = Sighting { ..decided, date: date("2026-01-01") }
  expect broken_rule("ann", db => db.sightings.put("early", moved)) == rule
}

test "a member writes only their own notes" {
  rule = "a member writes only their own notes"
  expect broken_rule("ann", db => db.field_notes.put("early", notes_by("ann", "Weir"))) is none
  expect broken_rule("ann", db => db.field_notes.put("early", notes_by("bo", "Weir"))) == rule
  expect broken_rule("eve", db => db.field_notes.put("early", notes_by(each("ann", "eve"), "Weir")))
    == rule
  expect broken_rule("bo", db => db.field_notes.remove("early")) == rule
}

test "nothing is seen on a day that hasn't come" {
  expect broken_rule("bo", db => log_new(edit db, swift_seen_by("bo", "2027-03-01"))) is none
  expect broken_rule("bo", db => log_new(edit db, swift_seen_by("bo", "2027-03-02")))
    == "nothing is seen on a day that hasn't come"
}

test "a member adds only so many sightings in a day" {
  (rule, count) = ("a member adds only so many sightings in a day", each(500, 501))
  flood = broken_rule("eve", db => {
    for i in 0..count {
      db.sightings.insert("{i}", swift_seen_by("eve"))
      db.field_notes.insert("{i}", notes_by("eve", "Weir"))
    }
  })

  expect if count == 500 { flood is none } else { flood == rule }

  backdated = Sighting { ..swift_seen_by("ann"), logged_on: each(none, some(date("2027-02-28"))) }
  expect broken_rule("ann", db => log_new(edit db, backdated)) == rule
  expect broken_rule("ann", db => db.sightings.put("early", backdated)) == rule
}

test "only an editor hides or shows sightings" {
  expect broken_rule("ann", db => db.hidden_members.put(each("ann", "bo"), ()))
    == "only an editor hides or shows sightings"
}

test "a hidden sighting gets no verdict, and changes no season" {
  rule = "a hidden sighting gets no verdict, and changes no season"
  var hidden = with_late_swift()
  for id in ["ann", "bo"] { hidden.hidden_members.put(id, ()) }
  broken = rule_broken_from(hidden, "eve", db => match each(0..4) {
    0 => change_swift(edit db, during("04-20..08-15"), seen_on("2026-04-20"))
    1 => db.sightings.put("early", Sighting { ..swift_seen_by("ann"), verdict: :stray })
    2 => start_from(edit db, "new", "2026-10-10", with_october)
    else => db.sightings.put("lost", swift_seen_by("bo"))
  })

  expect broken == rule
}

test "only a disabled account's sightings are hidden" {
  rule = "only a disabled account's sightings are hidden"
  expect broken_rule("eve", db => db.hidden_members.put("nobody", ())) == rule

  // This is what a change would leave if it enabled an account and forgot its sightings.
  var db = sample_state(), tx = saved_state.fake_tx("eve", this_morning(), Role.editor.rank())
  enabled = members.add_account(edit tx, "cyril", members.no_password(), database)
  db.hidden_members.put(enabled.id, ())
  saved_state.run_rules(db, db, edit tx)
  expect tx.broken_rule.map(it => "{it.text()}") == rule
}

test "an invitation goes once its sender is disabled or demoted" {
  var db = sample_state(), tx = saved_state.fake_tx("eve", this_morning(), Role.editor.rank())
  sender = members.add_account(edit tx, "cyril", members.no_password(), database)
  (rank_then, is_disabled) = (each(0, 1), each(false, true))
  if is_disabled {
    members.disable(edit tx, sender.id, members.allowed_by_app(), database)
  }

  db.invitations.put("dora", Sender { id: sender.id, rank: rank_then })
  saved_state.run_rules(db, db, edit tx)
  expect tx.broken_rule.map(it => "{it.text()}")
    == if is_disabled or rank_then > sender.role {
      "an invitation goes once its sender is disabled or demoted"
    } else {
      none
    }
}

test "a sighting always has an entry" {
  rule = "a sighting always has an entry"
  expect broken_rule("eve", db => db.entries.remove("swift")) == rule
  dragon = Sighting { ..swift_seen_by("bo"), species_id: "dragon" }
  expect broken_rule("bo", db => db.sightings.put("new", dragon)) == rule
}

test "a sighting and its author's notes go together" {
  rule = "a sighting and its author's notes go together"
  expect broken_rule("ann", db => db.sightings.put("new", swift_seen_by("ann"))) == rule
  expect broken_rule("ann", db => db.field_notes.remove("early")) == rule
  expect broken_rule("ann", db => db.sightings.remove("early")) == rule
  withdrawn = broken_rule("ann", db => {
    db.sightings.remove("early")
    db.field_notes.remove("early")
  })

  expect withdrawn is none
}
