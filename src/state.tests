// These tests break each rule on purpose. The mutations never do, so nothing else would notice if a
// rule were weakened or removed.
import ../share/season { between }

// Ann and Bo are members, and Eve is an editor. The guide has an entry for the swift.
fn sample_state() -> State {
  var sample = State {}
  sample.entries.insert("swift", entry_named("Swift"))
  change_swift(edit sample, summer(), :reprint)
  sample
}

fn change_swift(edit db: State, season: Season, cause: Cause) {
  swift = db.entries.get("swift") else panic("the sample has it")
  db.change_season(saved_state.fake_tx("eve", Moment.epoch()), "swift", swift, season, cause)
}

fn entry_named(name: Str) -> Entry {
  Entry { details: Details { name, description: "A bird." }, printed: summer(), season: summer() }
}

fn summer() -> Season { between("05-01", "08-15") }

// Returns the name of the rule that stops this person from making this edit, if one does.
fn broken_rule(user_id: Str, make_edit: fn(edit State)) -> Text? {
  before = sample_state()
  role = if user_id == "eve" { Role.editor } else { Role.member }
  var after = copy before, tx = saved_state.fake_tx(user_id, Moment.epoch(), role.rank())
  make_edit(edit after)
  saved_state.run_rules(before, after, edit tx)
  tx.broken_rule.map(rule => "{rule.text()}")
}

test "only an editor can set someone else's name" {
  expect broken_rule(each("ann", "eve"), db => db.names.put("ann", "Ann")) is none
  expect broken_rule("bo", db => db.names.put("ann", "Ann"))
    == "only an editor can set someone else's name"
}

test "only an editor changes an entry" {
  rule = "only an editor changes an entry"
  expect broken_rule("eve", db => db.entries.put("wren", entry_named("Wren"))) is none
  expect broken_rule("ann", db => db.entries.put(each("swift", "wren"), entry_named("Wren")))
    == rule
  expect broken_rule("ann", db => db.entries.remove("swift")) == rule
}

test "every change to a season is in its history" {
  longer = between("04-01", "08-15")
  expect broken_rule("eve", db => change_swift(edit db, longer, :reprint)) is none
  unrecorded = Entry { ..entry_named("Swift"), season: longer, revision: each(1, 2) }
  expect broken_rule("eve", db => db.entries.put("swift", unrecorded))
    == "every change to a season is in its history"
}

test "the history is never rewritten" {
  expect broken_rule("eve", db => db.history.remove(("swift", 1)))
    == "the history is never rewritten"
}
