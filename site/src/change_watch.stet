// Stops a form once if what it edits has changed while its draft was put away.
//
// Stet does that for a change that comes while the form is on the screen. But it puts a stored
// draft back over whatever is saved by then, and only asks about the parts that were typed in. So
// beside each draft this stores a trail, which has the saved values that its form has been editing.
//
// From draft to press:
// 1. Someone types, and Stet begins a draft. Its trail starts with what's saved, and gains each
//    change that comes while the form is open.
// 2. The form is left, and comes back. If what's saved isn't all that the trail has had since the
//    last press, a stop is due.
// 3. A press uses up that stop. It saves nothing, and the form points out what has changed since
//    the draft was begun.
// 4. The next press saves, and the watch starts over. The stored trail goes with its draft.
//
// A form gives `draft_name` to `drafts.Autosave`, and submits with `send(@watch.press(), form)`.
// Its own function `send` makes the server's call inside `@watch.save`.
import calls
import drafts
import json { Json }
import storage

// `parts` is what's saved now.
pub helper watch_changes(name: Str, parts: List<Part>) {
  var trail = Trail {}
  var followed_id: Text? = none  // The draft that the trail is for.
  var is_stop_due = false
  var was_pressed = false
  live draft = own_draft(drafts.all, name)

  pub live draft_name: Text = name

  // Whether there's a change to point out, and the labels of the parts that it's known to be in.
  pub live has_news = @was_pressed and @trail.may_have_changed_since_start(parts)
  pub live changed_labels = @trail.changed_labels(parts)

  task follow_draft {
    restart on @draft?.id, parts

    held = @draft else return
    if held.id != @followed_id {
      if earlier_trail(held, drafts.all, @stored.value) is some(earlier) {
        @trail = earlier
        @is_stop_due = earlier.may_have_changed_since_press(parts)
      } else if not carries_on(held, @followed_id, drafts.all) {
        start_over()
      }

      @followed_id = held.id
    }

    @trail.add(parts)
    store_trail()
  }

  // Reading `form` ends the handler if Stet stops the press itself. So this comes before it, and
  // one change doesn't stop two presses.
  pub fn press() -> Press {
    if @draft is none { start_over() }  // It has been discarded, or nothing was typed.
    @was_pressed = true
    @trail.mark_press(parts)
    store_trail()
    Press { must_stop: replace(edit @is_stop_due, false) }
  }

  // Runs `send`, unless this press has to stop and point out a change.
  pub fn save<E>(pressed: Press, send: fn() fails E) {
    if pressed.must_stop {
      verb = if @changed_labels.is_empty() { "may have" } else { "has" }
      fail calls.invalid(
        "That wasn't saved, because this {verb} changed since you opened it. Please check it and try again."
      )
    }

    await send()
    start_over()
  }

  fn start_over() {
    @trail = Trail {}
    @is_stop_due = false
    @was_pressed = false
  }

  fn store_trail() {
    held = @draft else return
    latest = StoredTrail { draft_id: held.id, place: held.place, trail: @trail }
    listed = drafts.all
    @stored.change(all => {
      all.retain(it => it.draft_id != latest.draft_id and not it.is_left_at(latest.place, listed))
      all.push(latest)
    })
  }
}

// Only `press` makes one, so a form can't save without calling that first.
pub type Press { must_stop: Bool }

pub view ChangedFields(watch: watch_changes) {
  if not watch.has_news or watch.changed_labels.is_empty() { return }

  <div class="alert warning" role="status">
    for label in watch.changed_labels key label {
      <p>"“{label}” changed while you were editing."</p>
    }
  </div>
}

// ## Trails

// One part of the saved value that a form edits.
pub data Part { label: Text, value: Text }

pub Part is Json

// Each value that a draft's parts have had: since it was begun, and since its form's last press.
// There's a gap if some aren't known, as for a draft from before there were trails. An earlier
// release stored a gap as a blank part, which still works, since it matches nothing that's saved.
data Trail {
  since_start: List<Part> = [],
  since_press: List<Part> = [],
  has_gap_since_start: Bool = false,
  has_gap_since_press: Bool = false,
}

Trail is Json

const unknown_trail: Trail = Trail { has_gap_since_start: true, has_gap_since_press: true }

fn Trail.add(edit self, saved: [Part]) {
  @since_start.extend(saved.filter(it => not @since_start.has(it)))
  @since_press.extend(saved.filter(it => not @since_press.has(it)))
}

fn Trail.mark_press(edit self, take saved: List<Part>) {
  @since_press = saved
  @has_gap_since_press = false
}

fn Trail.may_have_changed_since_start(self, saved: [Part]) -> Bool {
  @has_gap_since_start or @since_start.any(it => not saved.has(it))
}

fn Trail.may_have_changed_since_press(self, saved: [Part]) -> Bool {
  @has_gap_since_press or @since_press.any(it => not saved.has(it))
}

fn Trail.changed_labels(self, saved: [Part]) -> List<Text> {
  saved
    .filter(now => @since_start.any(it => it.label == now.label and it != now))
    .map(it => it.label)
}

fn Trail.merged(trails: [Trail]) -> Trail {
  Trail {
    since_start: trails.flat_map(it => it.since_start),
    since_press: trails.flat_map(it => it.since_press),
    has_gap_since_start: trails.any(it => it.has_gap_since_start),
    has_gap_since_press: trails.any(it => it.has_gap_since_press),
  }
}

data StoredTrail { draft_id: Text, place: Text, trail: Trail }

StoredTrail is Json

// The drafts are in this area too, so a sign-out erases both.
live stored = storage.slot("draft trails", List<StoredTrail>(), area: :unsent, shows_notice: false)

// ## Matching trails to drafts
//
// This relies on details of `drafts.all` that Stet doesn't document. If one changes, a test in
// src/stale_forms.tests should fail.
// - A draft's `place` is its path, "#" and its name.
// - As the page opens, every stored draft is already listed, as `:editing` with no new edits.
// - A draft keeps its id until "Continue here", which gives it a new one and drops the old.
// - One that can't be put back in its form is `:restored`, and has `unshown` fields.
// - If a restored draft is typed back to what's saved, the next one is `:restored` too. After
//   "Discard", it isn't.

// A trail may have a sensitive place, so it goes with its form's last draft.
task erase_unused_trails {
  restart on drafts.all

  places = drafts.all.map(it => it.place)
  if @stored.value.any(it => not places.has(it.place)) {
    @stored.change(all => all.retain(it => places.has(it.place)))
  }
}

// The draft that this form is showing, or else one that couldn't be put back in it.
fn own_draft(all: [drafts.Summary], name: Str) -> drafts.Summary? {
  here = all.filter(it => it.has_form and it.place == "{it.path}#{name}" and not it.can_continue)
  here.first_where(it => it.unshown.is_empty() and is_in_hand(it))
    else here.first_where(it => it.status is :restored)
}

fn is_in_hand(draft: drafts.Summary) -> Bool {
  match draft.status {
    :restored | :not_saved | :may_be_saved => true
    :editing => draft.has_new_edits  // As the page opens, even another tab's has this status.
    :sending | :checking => false    // What has changed may be its own save.
    :elsewhere | :sending_elsewhere => false
  }
}

// This is none for a draft that has just been begun.
fn earlier_trail(draft: drafts.Summary, listed: [drafts.Summary], all: [StoredTrail]) -> Trail? {
  if all.first_where(it => it.draft_id == draft.id) is some(found) { return found.trail }
  if draft.has_new_edits { return none }

  // After "Continue here", its trail is one that has lost its draft.
  left = all.filter(it => it.is_left_at(draft.place, listed)).map(it => it.trail)
  if left.is_empty() { unknown_trail } else { Trail.merged(left) }
}

// Whether this is that form's, and its draft has gone.
fn StoredTrail.is_left_at(self, place: Str, listed: [drafts.Summary]) -> Bool {
  @place == place and not listed.any(it => it.id == @draft_id)
}

// A new draft takes on the last one's trail if that was typed back to what's saved, as by emptying
// a field, or is still listed.
fn carries_on(draft: drafts.Summary, last_id: Text?, listed: [drafts.Summary]) -> Bool {
  draft.status is :restored or listed.any(it => it.id == last_id)
}
