// Hiding the sightings of a disabled account, and showing them again.
import server/scenarios { TestClient, anonymous }
import ./account { signed_in }
import ./main { play }
import ./people { id_of, invited }
import ./review { Club, new_club, race }
import ./roles { Role }

with scenarios

pub fn disable_and_hide(staff: TestClient, id: Str) {
  staff.send(Server.people.set_disabled(id, true))
  staff.send(Server.people.set_hidden(id, true))
}

fn hidden_names(staff: TestClient) -> List<Text> {
  staff.send(Server.people.list()).filter(it => it.are_sightings_hidden).map(it => it.name)
}

// ## Who may hide whose

test "a visitor and a member can't hide or show anyone's sightings" {
  play(() => {
    Club { ann, eve, .. } = new_club()
    (bob_id, is_hidden) = (invited("bob").1, each(true, false))
    eve.send(Server.people.set_disabled(bob_id, true))
    eve.send(Server.people.set_hidden(bob_id, is_hidden))
    for (caller, status) in [(ann, 403), (anonymous(), 401)] {
      expect caller.post_call(Server.people.set_hidden(bob_id, not is_hidden)).status() == status
    }

    expect hidden_names(eve).has("bob") == is_hidden
  })
}

test "just those who may enable an account may hide or show its sightings" {
  play(() => {
    (own_role, their_role) = (each(Role.editor, Role.admin), each(Role.all))
    ((staff, own_id), (_, id)) = (invited("eve", own_role), invited("bob", their_role))
    signed_in("admin").send(Server.people.set_disabled(id, true))
    status = if own_role is :admin or their_role is :member { 200 } else { 403 }
    for is_hidden in [true, false] {
      expect staff.post_call(Server.people.set_hidden(id, is_hidden)).status() == status
      expect hidden_names(staff).has("bob") == (is_hidden and status == 200)
      expect staff.post_call(Server.people.set_hidden(own_id, is_hidden)).status() == 403
    }

    expect staff.post_call(Server.people.set_disabled(id, false)).status() == status
  })
}

test "it's refused for an account that isn't disabled, or has been enabled since" {
  play(() => {
    (eve, bob_id) = (new_club().eve, invited("bob").1)
    disable_and_hide(eve, bob_id)
    eve.send(Server.people.set_disabled(bob_id, false))
    for id in [id_of(eve, "ann"), bob_id] {
      for is_hidden in [true, false] {
        expect eve.send(Server.people.set_hidden(id, is_hidden)) fails e
          and e.message == "That account isn't disabled, so its sightings are always shown."
        expect hidden_names(eve).is_empty()
      }
    }

    expect eve.send(Server.people.set_hidden("nobody", true)) fails e and e.kind is :not_found
  })
}

test "an account that's hidden and enabled at the same moment ends up shown" {
  play(() => {
    (eve, admin, bob_id) = (new_club().eve, signed_in("admin"), invited("bob").1)
    eve.send(Server.people.set_disabled(bob_id, true))
    simulate(only: [], () => {
      statuses = race(
        () => eve.post_call(Server.people.set_hidden(bob_id, true)),
        () => admin.post_call(Server.people.set_disabled(bob_id, false)),
      )
      expect statuses == [200, 200] or statuses == [400, 200]
      expect hidden_names(eve).is_empty()
    })
  })
}

test "an invitation that was disabled and hidden can still be deleted" {
  play(() => {
    admin = signed_in("admin")
    admin.send(Server.people.invite("bob", "bob@example.com", :member))
    bob_id = id_of(admin, "bob")
    disable_and_hide(admin, bob_id)
    admin.send(Server.people.withdraw(bob_id))
    expect admin.send(Server.people.list()).size == 1
  })
}
