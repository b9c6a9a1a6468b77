// Stet stops a form once if what it edits changes while it's on the screen. But it puts a stored
// draft back over whatever is saved by then, and only asks about the parts that were typed in. So
// beside each draft this keeps what its form was editing, and stops the form for the rest.
import calls
import drafts
import json { Json }
import storage

// One part of the saved value that a form edits.
pub data Part { label: Text, value: Text }

pub Part is Json

// Each value that a draft's parts have had: since it was begun, and since its form's last press.
data Trail { since_start: List<Part> = [], since_press: List<Part> = [] }

Trail is Json

data StoredTrail { draft_id: Text, place: Text, trail: Trail }

StoredTrail is Json

// Whether this is that form's, and its draft has gone.
fn StoredTrail.is_left_at(self, place: Str, listed: [drafts.Summary]) -> Bool {
  @place == place and not listed.any(it => it.id == @draft_id)
}

// The drafts are in this area too, so a sign-out erases both.
live stored = storage.slot("draft trails", List<StoredTrail>(), area: :unsent, shows_notice: false)

// A trail may have a sensitive place, so it goes with its form's last draft.
task erase_unused_trails {
  restart on drafts.all

  places = drafts.all.map(it => it.place)
  if @stored.value.any(it => not places.has(it.place)) {
    @stored.change(all => all.retain(it => places.has(it.place)))
  }
}

// `name` is the one that the form gives `drafts.Autosave`, and `parts` is what's saved now.
pub helper watch_changes(name: Str, parts: List<Part>) {
  var draft_id: Text? = none
  var trail = Trail {}
  var is_stop_due = false
  var was_pressed = false
  pub live draft_name: Text = name
  live draft = own_draft(drafts.all, name)

  // Whether there's a change to point out, and the labels of the parts that it's known to be in.
  pub live has_news = @was_pressed and not are_all_in(@trail.since_start, parts)

  pub live changed_labels = parts
    .filter(now => @trail.since_start.any(it => it.label == now.label and it != now))
    .map(it => it.label)

  task follow_draft {
    restart on @draft?.id, parts

    held = @draft else return
    if held.id != @draft_id {
      if earlier_trail(held, drafts.all, @stored.value) is some(earlier) {
        @trail = earlier
        @is_stop_due = not are_all_in(earlier.since_press, parts)
      } else if not carries_on(held, @draft_id, drafts.all) {
        start_over()
      }

      @draft_id = held.id
    }

    @trail.since_start.extend(parts.filter(it => not @trail.since_start.has(it)))
    @trail.since_press.extend(parts.filter(it => not @trail.since_press.has(it)))
    store_trail()
  }

  fn store_trail() {
    held = @draft else return
    latest = StoredTrail { draft_id: held.id, place: held.place, trail: @trail }
    listed = drafts.all
    @stored.change(all => {
      all.retain(it => it.draft_id != latest.draft_id and not it.is_left_at(latest.place, listed))
      all.push(latest)
    })
  }

  // Reading `form` ends the handler if Stet stops the press itself. So this comes before it, and
  // one change doesn't stop two presses.
  pub fn press() -> Press {
    if @draft is none { start_over() }  // It has been discarded, or nothing was typed.
    @was_pressed = true
    @trail.since_press = parts
    store_trail()
    Press { must_stop: replace(edit @is_stop_due, false) }
  }

  // Runs `send`, unless this press has to stop and point out a change.
  pub fn save<E>(pressed: Press, send: fn() fails E) {
    if pressed.must_stop {
      verb = if @changed_labels.is_empty() { "may have" } else { "has" }
      fail calls.invalid(
        "That wasn't saved, because this {verb} changed since you opened it. Please check it and try again."
      )
    }

    await send()
    start_over()
  }

  fn start_over() {
    @trail = Trail {}
    @is_stop_due = false
    @was_pressed = false
  }
}

// Only `press` makes one, so a form can't save without calling that first.
pub type Press { must_stop: Bool }

fn are_all_in(shown: [Part], saved: [Part]) -> Bool { shown.all(it => saved.has(it)) }

// The draft that this form is showing, or else one that couldn't be put back in it.
fn own_draft(all: [drafts.Summary], name: Str) -> drafts.Summary? {
  here = all.filter(it => it.has_form and it.place == "{it.path}#{name}" and not it.can_continue)
  here.first_where(it => it.unshown.is_empty() and is_in_hand(it))
    else here.first_where(it => it.status is :restored)
}

fn is_in_hand(draft: drafts.Summary) -> Bool {
  match draft.status {
    :restored | :not_saved | :may_be_saved => true
    :editing => draft.has_new_edits  // As the page opens, even another tab's has this status.
    :sending | :checking => false    // What has changed may be its own save.
    :elsewhere | :sending_elsewhere => false
  }
}

// This is none for a draft that has just been begun.
fn earlier_trail(draft: drafts.Summary, listed: [drafts.Summary], all: [StoredTrail]) -> Trail? {
  if all.first_where(it => it.draft_id == draft.id) is some(found) { return found.trail }
  if draft.has_new_edits { return none }

  // "Continue here" gives a draft a new id, so its trail is one that has lost its draft.
  left = all.filter(it => it.is_left_at(draft.place, listed)).map(it => it.trail)
  if left.is_empty() { return unknown_trail }
  Trail {
    since_start: left.flat_map(it => it.since_start),
    since_press: left.flat_map(it => it.since_press),
  }
}

// A new draft takes on the last one's trail if that was typed back to what's saved, as by emptying
// a field, or is still listed. It doesn't after "Discard".
fn carries_on(draft: drafts.Summary, last_id: Text?, listed: [drafts.Summary]) -> Bool {
  draft.status is :restored or listed.any(it => it.id == last_id)
}

// For a draft that an earlier release stored. It matches no saved value, so its form is stopped.
const unknown_trail: Trail = Trail {
  since_start: [Part { label: "", value: "" }],
  since_press: [Part { label: "", value: "" }],
}

pub view ChangedFields(watch: watch_changes) {
  if not watch.has_news or watch.changed_labels.is_empty() { return }

  <div class="alert warning" role="status">
    for label in watch.changed_labels key label {
      <p>"“{label}” changed while you were editing."</p>
    }
  </div>
}
