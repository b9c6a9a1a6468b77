// The editors' list of accounts. For anyone else the query is refused, and they get the error page.
import widgets/toasts
import ../../src/account
import ../../src/people { Person }
import ../../src/roles { Role }
import ./layout { Field, Layout }

view PeopleScreen() at "/people" in Layout {
  live everyone = await Server.people.list()
  live member = await Server.account.member()
  live is_admin = @member.is_admin

  <title>"People"</title>
  <h1>"People"</h1>
  <div class="columns">
    <section class="wide">
      <h2>"In the club"</h2>
      <ul class="list">
        for person in @everyone { <PersonRow person={person} is_admin={@is_admin}/> }
      </ul>
    </section>
    <section>
      <h2>"Invite someone"</h2>
      <form
        on.submit={
          await Server.people.invite(form)
          form.reset()
        }
      >
        <Field label="Their name" name="name" required autocomplete="off"/>
        <Field label="Their email" name="email" type="email" required autocomplete="off"/>
        <label>
          "Their role"
          <select name="role">
            for role in Role.all.filter(it => @is_admin or it is :member) key role {
              <option value={role}>{role.name}</option>
            }
          </select>
        </label>
        if @is_admin {
          <p class="muted">"An admin can demote or disable any other admin, including you."</p>
        }
        <button class="primary">"Invite"</button>
      </form>
    </section>
  </div>
}

// The message stays until it's dismissed, since someone may want to invite those people again.
fn report_deleted(addresses: [Text]) {
  message = match addresses {
    [] => return
    [only] => "Their unused invitation to {only} has been deleted."
    else => "Their unused invitations to {addresses.join(", ")} have been deleted."
  }

  toasts.show(message, duration: 0s)
}

view PersonRow(person: Person, is_admin: Bool) {
  <li tabindex="-1">
    <div>
      "{person.name} ({person.email})"
      <small>
        {person.role.name}
        if person.is_invited { ", invited" }
        if person.is_disabled { ", disabled" }
        if person.are_sightings_hidden { ", sightings hidden" }
      </small>
    </div>
    if person.may_change {
      for role in Role.all.filter(it => is_admin and it != person.role) key role {
        <button
          aria-label="Make {person.email} {role.name}"
          on.click={report_deleted(await Server.people.set_role(person.id, role))}
        >
          "Make {role.name}"
        </button>
      }
      verb = if person.is_disabled { "Enable" } else { "Disable" }
      <button
        aria-label="{verb} {person.email}"
        on.click={report_deleted(
          await Server.people.set_disabled(person.id, not person.is_disabled)
        )}
      >
        {verb}
      </button>
      if person.is_disabled { <HideButton person={person}/> }
      if person.is_invited {
        <button
          aria-label="Delete {person.email}"
          on.click={await Server.people.withdraw(person.id)}
        >
          "Delete"
        </button>
      }
    }
  </li>
}

view HideButton(person: Person) {
  verb = if person.are_sightings_hidden { "Show" } else { "Hide" }

  <button
    aria-label="{verb} sightings by {person.email}"
    on.click={await Server.people.set_hidden(person.id, not person.are_sightings_hidden)}
  >
    "{verb} sightings"
  </button>
}
