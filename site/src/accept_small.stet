// The button that accepts every small extension in the queue, and its confirmation.
import calls { Seen }
import widgets/dialog
import widgets/toasts
import ../../share/seasons { small_days }
import ../../src/small_extensions { Outcome, Plan }
import ./wording { SeasonDates }

pub view AcceptSmall(count: Int, plan: Plan) {
  // This stays as it was when they pressed, so that it can't change while they read it.
  var asked: (Int, Plan)? = none

  action accept(confirmed: Plan) {
    skip if running

    @asked = none

    // allow(unchecked-edit): this is the plan in the confirmation, which no refresh changes
    outcome = await Server.small_extensions.accept_all(Seen.of(confirmed))
    toasts.show(outcome_text(outcome), kind: :success)
  }

  if count > 0 {
    <button
      class="primary accept-small"
      disabled={accept.running}
      on.click={@asked = (count, plan)}
    >
      "Accept small extensions ({count})"
    </button>
  }
  if @asked is some((counted, shown)) {
    <Confirmation
      count={counted}
      plan={shown}
      on.accept={accept(shown)}
      on.decline={@asked = none}
    />
  }
}

// The cards don't show every day that a press adds. There are only 30 of them, and one extension
// may bring a sighting nearer to another season. So this lists what each species would become.
view Confirmation(count: Int, plan: Plan, on.accept, on.decline) {
  <dialog.AlertDialog
    class="confirmation"
    aria-label="Accept the small extensions?"
    on.close={on.decline()}
  >
    <h2>"Accept the small extensions?"</h2>
    <p>
      "This covers {count.with_noun("sighting", "sightings")}. No extension adds more than {small_days} days."
    </p>
    <ul class="changes" tabindex="0" aria-label="The seasons that would change">
      for id, change in plan.changes key id {
        <li>
          <strong>{change.species}</strong>
          <div class="muted">"Now "<SeasonDates seasons={change.before}/></div>
          <div>"Becomes "<SeasonDates seasons={change.after}/></div>
        </li>
      }
    </ul>
    <footer>
      <button autofocus on.click={on.decline()}>"Cancel"</button>
      <button class="primary" on.click={on.accept()}>"Extend the seasons"</button>
    </footer>
  </dialog.AlertDialog>
}

fn outcome_text(outcome: Outcome) -> Text {
  made = outcome.extensions_made.with_noun("extension was", "extensions were")
  waiting = outcome.still_waiting.with_noun("sighting is", "sightings are")
  "{made} made, and {waiting} still waiting."
}
